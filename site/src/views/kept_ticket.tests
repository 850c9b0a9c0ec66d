// A ticket goes on saying what it said, whatever would be worked out for it today.
import json
import test_tabs { BrowserTab, css, open_tab }
import ../clerk { click_each, go_to, listed, open_ticket, say_yes, set_price, shown, two_tickets }
import ../rules/garment { Garment }
import ../rules/samples { finished_interview }
import ../rules/work { Work }
import ../stored { saved_book, store_interview }

with test_tabs

const promised =
  ":is(.headline, .finding header, .reason, .pins li, .tag, .doubt, .piecing, .receipt)"

// A test can't change the rules, so this changes all that they'd go by: cloth, folds and prices.
fn change_grounds(tab: BrowserTab, seed: u32) {
  var book = saved_book(tab)
  edit ticket = book.tickets[0].1
  other = finished_interview(ticket.job.garment, seed)
  ticket.job.features = other.features
  for zone, entry in other.entries { ticket.job.entry(zone).readings = entry.readings }
  for work in Work.all { ticket.prices.own[work] = 1 }
  tab.store(:unsent, "tickets", json.encode(book))
}

test "a ticket says what the counter said, and its total is the one in the list" {
  (garment, seed) = (each(Garment.all), u32(each(0..8)))
  tab = open_tab("/")
  store_interview(tab, finished_interview(garment, seed))
  said = shown(tab, ".result {promised}")
  offers = shown(tab, ".finding button").map(it => it.replace("Settle for", "Offered instead:"))
  click_each(tab, ["Write the ticket", "Close"])
  change_grounds(tab, seed + 100)

  go_to(tab, "Tickets")
  listed_total = listed(tab, ["Quote"])
  tab.click("No name, ticket 1")
  expect shown(tab, ".ticket {promised}") == said and shown(tab, ".ticket .offer") == offers
  expect listed_total == [shown(tab, ".ticket .sum strong").first() else "Not priced"]
}

test "a ticket keeps the prices that it was quoted at" {
  tab = two_tickets()
  set_price(tab, "Open and close the lining", "20")
  open_ticket(tab, "Ada", 1)
  expect shown(tab, ".ticket .total") == ["Total $30.00"]
}

const promised_book: Str = embed "promised_book.json"

fn expect_side_seams(tab: BrowserTab) {
  go_to(tab, "Tickets")
  expect listed(tab, ["Quote"]) == ["$45.00"]
  tab.click("Ada, ticket 1")
  for is_printing in [true, false] {
    tab.set_printing(is_printing)
    expect shown(tab, ".ticket :is(.sum strong, .outdated, .tag, .pins li, .total)") == [
      "$45.00",
      `1/4" out`,
      `1/4" out`,
      `Each side seam, 1/4" out the pair adds 1"`,
      "Total $45.00",
    ]
  }
}

test "a ticket keeps pins that today's rules wouldn't choose, until the clerk updates it" {
  set_time_limit(120s)
  tab = open_tab("/")
  tab.store(:unsent, "tickets", promised_book)
  expect_side_seams(tab)
  tab.click("Revise")
  expect shown(tab, ".result :is(.tag, .total)") == [`1/2" out`, "Total $35.00"]
  tab.click("Stop revising")
  expect_side_seams(tab)
  expect tab.stored(:unsent, "tickets") == promised_book

  click_each(tab, ["Revise", "Update ticket 1"])
  expect shown(tab, ".ticket :is(.tag, .total)") == [`1/2" out`, "Total $35.00"]
}

// The saved ticket, as if it had been left to the tailor. Today's rules do that only for satin.
fn waiting_ticket(cloth: Str) -> BrowserTab {
  book = promised_book.replace(`"yes"`, `"ask"`).replace("everyday_cloth", cloth)
  tab = open_tab("/")
  tab.store(:unsent, "tickets", book.replace(`"reasons": []`, `"reasons": ["may_show_marks"]`))
  open_ticket(tab, "Ada", 1)
  tab
}

test "a ticket from before the tailor could answer is worked out afresh, and can be had back" {
  tab = waiting_ticket("delicate_cloth")
  said = shown(tab, ".ticket {promised}")
  say_yes(tab, "Waist", "0")
  expect shown(tab, ".ticket :is(.since p, .tag, .total)")
    == ["The total was $45.00.", "Pins moved at the waist.", `1/2" out`, "Total $35.00"]
  tab.click("Waist: Withdraw")
  expect shown(tab, ".ticket {promised}") == said and shown(tab, ".since") == []
}

test "a complaint that today's rules wouldn't leave to the tailor has to be updated first" {
  tab = waiting_ticket("everyday_cloth")
  expect tab.count(css(".controls")) == 0
  expect shown(tab, ".update-first").join("").contains("has to be updated")
}
