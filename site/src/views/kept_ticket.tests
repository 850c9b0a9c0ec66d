// A ticket goes on saying what it said, whatever would be worked out for it today.
import json
import test_tabs { BrowserTab, open_tab }
import ../clerk { click_each, go_to, shown }
import ../rules/book { Book }
import ../rules/garment { Garment }
import ../rules/samples { finished_interview }
import ../rules/work { Work }

with test_tabs

const promised = ":is(.headline, .finding header, .reason, .pins li, .tag, .doubt, .receipt)"

// A test can't change the rules, so this changes all that they'd go by: cloth, folds and prices.
fn change_grounds(tab: BrowserTab, seed: u32) {
  var book = json.decode<Book>(tab.stored(:unsent, "tickets") else panic("nothing was saved"))
  var ticket = book.remove(1) else panic("there's no ticket")
  other = finished_interview(ticket.job.garment, seed)
  ticket.job.answers = other.answers
  for zone, entry in other.entries { ticket.job.entry(zone).readings = entry.readings }
  for work in Work.all { ticket.prices.own[work] = 1 }
  _ = book.put(1, ticket, none)
  tab.store(:unsent, "tickets", json.encode(book))
}

test "a ticket says what the counter said, and its total is the one in the list" {
  (garment, seed) = (each(Garment.all), u32(each(0..8)))
  tab = open_tab("/")
  tab.store(:tab, "interview", json.fill(`{"job": ?}`, finished_interview(garment, seed)))
  tab.reload()
  said = shown(tab, ".result {promised}")
  click_each(tab, ["Write the ticket", "Close"])
  change_grounds(tab, seed + 100)

  go_to(tab, "Tickets")
  listed_total = shown(tab, "tbody tr > :last-child")
  tab.click("No name, ticket 1")
  expect shown(tab, ".ticket {promised}") == said
  expect listed_total == [shown(tab, ".ticket .sum strong").first() else "Not priced"]
}
