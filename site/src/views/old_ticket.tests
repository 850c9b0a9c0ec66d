// Tickets that earlier versions of the page wrote, which saved no pins.
import test_tabs { BrowserTab, open_tab }
import ../clerk {
  click_each, go_to, headline, job_columns, listed, open_ticket, shown, take_in_waist, ticket_head,
  write_ticket,
}
import ../rules/job { Job }
import ../rules/samples { job_with, loose, tight_body }
import ../rules/ticket { Customer }
import ../stored { old_ticket, store_ticket }

with test_tabs

// Opens the list of a book that has just Ada's old ticket.
fn list_of(job: Job, summary: Str) -> BrowserTab {
  tab = open_tab("/")
  store_ticket(tab, old_ticket(Customer { name: "Ada" }, job, summary))
  go_to(tab, "Tickets")
  tab
}

const columns: List<Text> = ["Answers", "Quote"]

fn warning(tab: BrowserTab) -> Text { shown(tab, ".outdated").join("") }

// Today this is a yes, with the center back 1/2" out, for $35.00.
fn tight_jacket() -> Job {
  job_with([tight_body(:jacket_waist, 4, 16, 16, 16)], features: [:lined])
}

test "a ticket that was quoted under other rules opens with the total that's in the list" {
  tab = list_of(tight_jacket(), `"verdicts": ["yes"], "total": 45.00`)
  expect listed(tab, columns) == ["Yes | $45.00"]
  tab.click("Ada, ticket 1")
  expect ticket_head(tab) == "Yes Total $45.00"
}

test "an old ticket that today's rules agree with has no warning" {
  tab = list_of(tight_jacket(), `"verdicts": ["yes"], "total": 35.00`)
  tab.click("Ada, ticket 1")
  expect shown(tab, ".ticket :is(.outdated, .tag, .total)") == [`1/2" out`, "Total $35.00"]
}

test "an old ticket is headed by what it saved, and says how today differs until it's updated" {
  (saved, heading, told) = each(
    (`"verdicts": ["yes"], "total": 45.00`, "Yes Total $45.00", "“Yes” at $45.00"),
    (`"verdicts": ["no"]`, "No", "“No” with no price"),
    (
      `"verdicts": ["yes", "ask"], "total": 35.00`,
      "Ask the tailor Estimate $35.00",
      "“Yes” and “Ask the tailor” at $35.00",
    ),
  )
  tab = list_of(tight_jacket(), saved)
  tab.click("Ada, ticket 1")
  expect ticket_head(tab) == heading
  expect warning(tab).contains("The customer was told {told}. Today it's “Yes” at $35.00.")
  expect shown(tab, ".ticket :is(.tag, .total)") == [`1/2" out`, "Total by today's rules $35.00"]

  click_each(tab, ["Revise", "Update ticket 1"])
  expect ticket_head(tab) == "Yes Total $35.00" and warning(tab) == ""
}

test "trousers that were a yes before the seat and thighs were neighbors still say so, in print too" {
  set_time_limit(120s)
  job = job_with([tight_body(:trouser_seat, 8, 16, 16, 16), loose(:trouser_thighs, 6)])
  tab = list_of(job, `"verdicts": ["yes"], "total": 71.00`)
  expect listed(tab, columns) == ["Yes | $71.00"]
  tab.click("Ada, ticket 1")
  for is_printing in [true, false] {
    tab.set_printing(is_printing)
    expect ticket_head(tab) == "Yes Total $71.00"
    expect warning(tab).starts_with("Today's rules answer otherwise.")
  }

  tab.click("Revise")
  expect headline(tab) == "Ask the tailor"
  tab.click("Update ticket 1")
  expect ticket_head(tab) == "Ask the tailor Estimate $71.00" and warning(tab) == ""
  tab.click("Close")
  go_to(tab, "Tickets")
  expect listed(tab, columns) == ["Ask the tailor | $71.00"]
}

test "an old ticket that waits has to be updated before the tailor can answer, and says so" {
  job = job_with([tight_body(:jacket_waist, 4, 16, 16, 16)], features: [:lined, :delicate_cloth])
  tab = list_of(job, `"verdicts": ["ask"], "total": 35.00`)
  tab.click("Ada, ticket 1")
  expect shown(tab, ".update-first").join("").contains("before pins were saved")
  expect not tab.is_visible("Waist: Say no")

  click_each(tab, ["Revise", "Update ticket 1", "Waist: Say no"])
  expect ticket_head(tab) == "No" and shown(tab, ".update-first") == []
}

const first_book: Str = embed "first_book.json"

test "a book that the first version saved still has its pins, its prices and its last number" {
  tab = open_tab("/")
  tab.store(:unsent, "tickets", first_book)
  open_ticket(tab, "Ada", 1)
  expect shown(tab, ".ticket :is(.tag, .total)") == [`1/2" out`, "Total $37.50"]
  click_each(tab, ["Revise", "Update ticket 1", "Close"])
  take_in_waist(tab)
  write_ticket(tab, "Cy")
  go_to(tab, "Tickets")
  expect listed(tab, job_columns)
    == ["3 | Cy | Jacket: waist | Yes | $30.00", "1 | Ada | Jacket: waist | Yes | $37.50"]
}
