// What the page's tests put straight into the browser's storage, or read from it.
import json { Json }
import test_tabs { BrowserTab }
import ./rules/job { Job }
import ./rules/quote { Prices }
import ./rules/ticket { Customer }

pub fn store_interview(tab: BrowserTab, job: Job) {
  tab.store(:tab, "interview", json.fill(`{"job": ?}`, job))
  tab.reload()
}

// Saves a book whose only ticket, number 1, is this JSON.
pub fn store_ticket(tab: BrowserTab, ticket: Str) {
  tab.store(:unsent, "tickets", "\{\"tickets\": [[1, {ticket}]], \"last_number\": 1}")
}

// A ticket's JSON from before pins were saved. `summary` has the members for its verdicts and
// total.
pub fn old_ticket(customer: Customer, job: Job, summary: Str) -> Text {
  head = `"written": "2026-05-04T09:00:00Z", "prices": {"own": []}`
  "\{{head}, \"customer\": {json.encode(customer)}, \"job\": {json.encode(job)}, {summary}}"
}

// The book as it's stored, with fields that a test can change.
pub data SavedTicket is Json { job: Job, prices: Prices, rest: json.Unknown }
pub data SavedBook is Json { tickets: List<(Int, SavedTicket)>, last_number: Int }

pub fn saved_book(tab: BrowserTab) -> SavedBook {
  json.decode<SavedBook>(tab.stored(:unsent, "tickets") else panic("nothing was saved"))
}
