// Tickets that earlier versions of the page wrote, which saved no pins.
import json
import test_tabs { BrowserTab, open_tab }
import ../clerk { go_to, shown }
import ../rules/job { Job }
import ../rules/samples { job_with, tight_body }

with test_tabs

// Opens the list of a book that has just this ticket. `saved` is the JSON of its answers and total.
fn list_of(job: Job, saved: Str) -> BrowserTab {
  head = `"written": "2027-03-01T09:00:00Z", "customer": {"name": "Ada"}, "prices": {"own": []}`
  ticket = "\{{head}, \"job\": {json.encode(job)}, {saved}}"
  tab = open_tab("/")
  tab.store(:unsent, "tickets", "\{\"tickets\": [[1, {ticket}]], \"last_number\": 1}")
  go_to(tab, "Tickets")
  tab
}

fn listed(tab: BrowserTab) -> List<Text> { shown(tab, "tbody tr > :nth-last-child(-n+2)") }

fn head(tab: BrowserTab) -> List<Text> { shown(tab, ".ticket .headline :is(h2, small, strong)") }

// Today this is a yes, with the center back 1/2" out, for $35.00.
fn tight_jacket() -> Job {
  job_with([tight_body(:jacket_waist, 4, 16, 16, 16)], features: [:lined])
}

test "a ticket that was quoted under other rules opens with the total that's in the list" {
  tab = list_of(tight_jacket(), `"verdicts": ["yes"], "total": 45.00`)
  expect listed(tab) == ["Yes", "$45.00"]
  tab.click("Ada, ticket 1")
  expect head(tab) == ["Yes", "Total", "$45.00"]
}
