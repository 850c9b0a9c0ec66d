// "Another like this", which starts an interview from a ticket.
import json
import test_tabs { BrowserTab, css, open_tab, wait }
import ../clerk {
  click_each, go_to, headline, let_out_waist, listed, measure_all, open_ticket, say_yes, set_price,
  shown, ticket_head, wool, write_adas_trousers, write_satin_dress,
}
import ../rules/book { Book }
import ../rules/samples { job_with, loose }
import ../rules/ticket { Customer, Ticket }
import ../stored { old_ticket, store_ticket }

with test_tabs

const columns: List<Text> = ["No.", "Customer", "Quote"]

fn customer(tab: BrowserTab) -> List<Text> {
  ["Customer's name", "Phone", "Note for the tailor"].map(field => tab.value(field))
}

fn figures(tab: BrowserTab, within: Str) -> List<Text> { shown(tab, "{within} :is(.tag, .total)") }

const adas_details: List<Text> = ["Ada", "555 0142", "Worn with boots"]
const adas_figures: List<Text> = [`1 1/2" up`, `1 1/2" up`, "Total $14.00"]

test "another like a ticket is filled in from it, and only joins the list once it's written" {
  tab = write_adas_trousers()
  tab.click("Close")
  open_ticket(tab, "Ada", 1)
  tab.click("Another like this")
  expect shown(tab, ".ticket") == [] and headline(tab) == "Yes"
  expect figures(tab, ".result") == adas_figures and customer(tab) == adas_details
  go_to(tab, "Tickets")
  expect listed(tab, columns) == ["1 | Ada | $14.00"]

  go_to(tab, "Counter")
  tab.click("Write the ticket")
  expect shown(tab, ".ticket h2") == ["No. 2 · Ada", "Yes"]
  click_each(tab, ["Another like this", "Write the ticket", "Close"])
  go_to(tab, "Tickets")
  expect listed(tab, columns) == ["3 | Ada | $14.00", "2 | Ada | $14.00", "1 | Ada | $14.00"]
}

test "the clerk can change another before writing it, and the first stays as it was" {
  tab = write_adas_trousers()
  tab.click("Another like this")
  tab.type("Leg length: by how much", "8")
  click_each(tab, ["Turned-up cuffs", "Write the ticket"])
  expect shown(tab, ".ticket h2") == ["No. 2 · Ada", "Yes"]
  expect figures(tab, ".ticket") == [`2" up`, `2" up`, "Total $20.00"]

  tab.click("Close")
  open_ticket(tab, "Ada", 1)
  expect figures(tab, ".ticket") == adas_figures
  expect shown(tab, ".ticket .notes p").has("Legs' hems: Plain hems")
}

test "another has today's prices and date, and the first keeps its own" {
  tab = write_adas_trousers()
  tab.click("Close")
  wait(24h)
  set_price(tab, "Rehem both legs", "16")
  open_ticket(tab, "Ada", 1)
  click_each(tab, ["Another like this", "Write the ticket"])
  expect ticket_head(tab) == "Yes Total $16.00"
  expect shown(tab, ".ticket .facts span") == ["Trousers", "Mar 2, 2027", "555 0142"]

  tab.click("Close")
  open_ticket(tab, "Ada", 1)
  if each(false, true) { click_each(tab, ["Revise", "Update ticket 1"]) }
  expect ticket_head(tab) == "Yes Total $14.00"
  expect shown(tab, ".ticket .facts span") == ["Trousers", "Mar 1, 2027", "555 0142"]
}

test "another jacket has the same pins, and pays for opening its own lining" {
  tab = open_tab("/")
  click_each(tab, ["Waist: Too loose", "Sleeve length: Too long", wool])
  click_each(tab, ["Lined", "Buttons just for show", "Write the ticket"])
  for number in 1..=2 {
    expect shown(tab, ".ticket h2") == ["No. {number} · No name", "Yes"]
    expect figures(tab, ".ticket") == [`1/2" in`, `1" up`, `1" up`, "Total $72.00"]
    expect shown(tab, ".ticket :is(.work, .price)")[..2] == ["Open and close the lining", "$12.00"]
    click_each(tab, ["Another like this", "Write the ticket"])
  }
}

test "Undo brings back the interview that was on the counter" {
  tab = write_adas_trousers()
  click_each(tab, ["Close", "Skirt", "Hips: Too tight", "Lined"])
  tab.type("Hips: Center back seam", `1"`)
  tab.type("Customer's name", "Bo")
  bos = tab.stored(:tab, "interview")
  open_ticket(tab, "Ada", 1)
  tab.click("Another like this")
  expect customer(tab) == adas_details
  tab.click("Undo")
  expect customer(tab) == ["Bo", "", ""] and tab.is_checked("Skirt")
  expect bos is not none and tab.stored(:tab, "interview") == bos
}

test "another isn't the revision that was on the counter, which Undo brings back" {
  tab = write_adas_trousers()
  click_each(tab, ["Revise", "Turned-up cuffs"])
  open_ticket(tab, "Ada", 1)
  tab.click("Another like this")
  expect tab.is_visible("Write the ticket") and tab.is_checked("Plain hems")
  tab.click("Undo")
  expect tab.is_visible("Update ticket 1") and tab.is_checked("Turned-up cuffs")
}

test "another outlasts a reload, and giving it up uses no number and changes no ticket" {
  tab = write_adas_trousers()
  book = tab.stored(:unsent, "tickets")
  tab.click("Another like this")
  tab.reload()
  expect figures(tab, ".result") == adas_figures and customer(tab) == adas_details
  tab.click("Start over")
  expect book is not none and tab.stored(:unsent, "tickets") == book
  write_satin_dress(tab)
  expect shown(tab, ".ticket h2") == ["No. 2 · No name", "Ask the tailor"]
}

test "if another tab removes or revises the first meanwhile, another is written with no warning" {
  (tab, other) = (write_adas_trousers(), open_tab("/"))
  tab.click("Another like this")
  open_ticket(other, "Ada", 1)
  is_removed = each(true, false)
  if is_removed {
    other.click("Remove")
  } else {
    click_each(other, ["Revise", "Turned-up cuffs", "Update ticket 1"])
  }

  tab.click("Write the ticket")
  expect shown(tab, ".ticket h2") == ["No. 2 · Ada", "Yes"]
  expect not tab.screen().contains("has changed meanwhile")
  tab.click("Close")
  go_to(tab, "Tickets")
  expect listed(tab, columns).join(", ")
    == if is_removed { "2 | Ada | $14.00" } else { "2 | Ada | $14.00, 1 | Ada | $20.00" }
}

test "another is measured afresh before it's let out, whatever the first had inside" {
  (back, sides, verdict) = each(
    (`1"`, `1"`, "Yes"),
    (`3/8"`, `3/8"`, "No"),
    ("Can't get at it", "Can't get at it", "Ask the tailor"),
  )
  tab = open_tab("/")
  let_out_waist(tab, back, sides, sides)
  tab.click("Write the ticket")
  expect shown(tab, ".ticket h2") == ["No. 1 · No name", verdict]
  tab.click("Another like this")
  expect shown(tab, ".finding h3") == [`Waist: let out 1"`] and shown(tab, ".tag") == []
  expect tab.is_visible("Still to check: the folds.") and tab.is_disabled("Write the ticket")

  measure_all(tab, "Waist", `1/2"`)
  expect shown(tab, ".reason") == [`The spare cloth gives 3/4" at most.`]
}

test "nor does it get the folds of a zone that the first ticket left alone" {
  tab = open_tab("/")
  let_out_waist(tab, `1"`, `1"`, `1"`)
  click_each(tab, ["Waist: {each("Fits", "Too loose")}", "Chest: Too loose", "Write the ticket"])
  click_each(tab, ["Another like this", "Waist: Too tight"])
  expect tab.is_visible("Still to check: the folds.")
}

test "the tailor is asked afresh about another, and the first keeps its answer" {
  tab = open_tab("/")
  click_each(tab, ["Waist: Too loose", "Leather or suede", "Lined", "Write the ticket"])
  is_yes = each(true, false)
  if is_yes { say_yes(tab, "Waist", "15") } else { tab.click("Waist: Say no") }
  if each(false, true) { click_each(tab, ["Revise", "Update ticket 1"]) }
  tab.click("Another like this")
  expect shown(tab, ".lapsed, .ruling, .total") == ["Estimate $30.00"]
  tab.click("Write the ticket")
  expect ticket_head(tab) == "Ask the tailor Estimate $30.00"

  say_yes(tab, "Waist", "5")
  tab.click("Close")
  go_to(tab, "Tickets")
  expect listed(tab, columns) == [
    "2 | No name | $35.00",
    if is_yes { "1 | No name | $45.00" } else { "1 | No name | Not priced" },
  ]
}

fn saved(tab: BrowserTab, number: Int) -> Ticket {
  book = json.decode<Book>(tab.stored(:unsent, "tickets") else panic("no book was saved"))
  book.tickets.get(number) else panic("there's no such ticket")
}

test "writing another, and then revising or removing either, leaves the other as it was" {
  tab = write_adas_trousers()
  first = saved(tab, 1)
  click_each(tab, ["Another like this", "Write the ticket", "Close"])
  expect saved(tab, 1) == first

  (changed, other) = each((1, 2), (2, 1))
  before = saved(tab, other)
  open_ticket(tab, "Ada", changed)
  click_each(tab, ["Revise", "Turned-up cuffs", "Update ticket {changed}"])
  expect saved(tab, changed).total == some(20) and saved(tab, other) == before
  tab.click("Remove")
  go_to(tab, "Tickets")
  expect listed(tab, columns) == ["{other} | Ada | $14.00"] and saved(tab, other) == before
}

test "a ticket from before pins were saved needn't be updated first, and isn't" {
  // Today's rules disagree with the second.
  total = each("14.00", "11.00")
  ada = Customer { name: "Ada", phone: "555 0142", note: "Worn with boots" }
  job = job_with([loose(:trouser_legs, 6)])
  tab = open_tab("/")
  store_ticket(tab, old_ticket(ada, job, `"verdicts": ["yes"], "total": ` + total))
  first = saved(tab, 1)

  open_ticket(tab, "Ada", 1)
  tab.click("Another like this")
  expect headline(tab) == "Yes" and customer(tab) == adas_details
  tab.click("Write the ticket")
  expect ticket_head(tab) == "Yes Total $14.00" and figures(tab, ".ticket") == adas_figures
  expect saved(tab, 2).promised is some(kept) and kept.outcomes.sum(it => it.pins.size) == 2
  expect saved(tab, 1) == first and first.promised is none
}

test "two clerks who each start another like the same ticket get a ticket each" {
  (tab, other) = (write_adas_trousers(), open_tab("/"))
  open_ticket(other, "Ada", 1)
  tab.click("Another like this")
  click_each(other, ["Another like this", "Turned-up cuffs", "Write the ticket"])
  click_each(tab, ["Write the ticket", "Close"])
  go_to(tab, "Tickets")
  expect listed(tab, columns) == ["3 | Ada | $14.00", "2 | Ada | $20.00", "1 | Ada | $14.00"]
}

test "on a phone all five of a ticket's buttons show whole, and its printout has none" {
  set_time_limit(120s)
  tab = write_adas_trousers()
  labels: List<Text> = ["Remove", "Revise", "Another like this", "Print", "Close"]
  for width in [390, 320] {
    tab.resize(width, 640)
    expect shown(tab, ".ticket button") == labels
    sheet = tab.bounding_box(css(".ticket"))
    expect sheet.x >= 0.0 and sheet.x + sheet.width <= F64(width)
    expect not tab.overflows_horizontally(css(".ticket"))
    for label in labels {
      button = tab.bounding_box(label)
      expect button.x >= sheet.x and button.x + button.width <= sheet.x + sheet.width
      expect button.y >= sheet.y
        and button.y + button.height <= tab.bounding_box(css(".more span")).y
      expect not tab.overflows_horizontally(label)
    }
  }

  tab.set_printing(true)
  expect not labels.any(label => tab.is_visible(label)) and figures(tab, ".ticket") == adas_figures
}
