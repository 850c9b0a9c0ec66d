import test_tabs { BrowserTab, becomes_true, css, open_tab }
import ../clerk {
  click_each, go_to, listed, open_ticket, set_price, shown, take_in_waist, write_ticket,
}

with test_tabs

fn two_tickets() -> BrowserTab {
  tab = open_tab("/")
  take_in_waist(tab)
  write_ticket(tab, "Ada")
  tab.click("A bridesmaid's satin dress")
  write_ticket(tab, "Bea")
  go_to(tab, "Tickets")
  tab
}

const columns: List<Text> = ["No.", "Customer", "Job", "Answers", "Quote"]
const ada = "1 | Ada | Jacket: waist | Yes | $30.00"
const bea = "2 | Bea | Dress: bust, waist and length | Yes Ask the tailor | $77.00"

test "with no tickets, the list says how to write one" {
  tab = open_tab("/")
  go_to(tab, "Tickets")
  expect tab.screen().contains("No tickets yet.")
}

test "tickets are kept, newest first, and can be searched" {
  tab = two_tickets()
  tab.reload()
  go_to(tab, "Tickets")
  expect listed(tab, columns) == [bea, ada]
  tab.type(css("input[type=search]"), "ada")
  expect becomes_true(2s, () => listed(tab, columns) == [ada])
}

test "a ticket keeps the prices that it was quoted at" {
  tab = two_tickets()
  set_price(tab, "Open and close the lining", "20")
  open_ticket(tab, "Ada", 1)
  expect shown(tab, ".ticket .total") == ["Total $30.00"]
}

const first_book: Str = embed "first_book.json"

test "a book that the first version saved still has its pins, its prices and its last number" {
  tab = open_tab("/")
  tab.store(:unsent, "tickets", first_book)
  open_ticket(tab, "Ada", 1)
  expect shown(tab, ".ticket :is(.tag, .total)") == [`1/2" out`, "Total $37.50"]
  click_each(tab, ["Revise", "Update ticket 1", "Close"])
  take_in_waist(tab)
  write_ticket(tab, "Cy")
  go_to(tab, "Tickets")
  expect listed(tab, columns)
    == ["3 | Cy | Jacket: waist | Yes | $30.00", "1 | Ada | Jacket: waist | Yes | $37.50"]
}

test "a removed ticket can be brought back" {
  tab = two_tickets()
  click_each(tab, ["Ada, ticket 1", "Remove"])
  expect listed(tab, columns) == [bea]
  tab.click("Undo")
  expect listed(tab, columns) == [bea, ada]
}

test "a revised ticket keeps its number and its prices, and the next customer gets neither" {
  tab = two_tickets()
  set_price(tab, "Open and close the lining", "20")
  go_to(tab, "Tickets")
  click_each(tab, ["Ada, ticket 1", "Revise", "Chest: Too loose", "Update ticket 1", "Close"])
  take_in_waist(tab)
  write_ticket(tab, "Cy")
  go_to(tab, "Tickets")
  expect listed(tab, columns) == [
    "3 | Cy | Jacket: waist | Yes | $38.00",
    bea,
    "1 | Ada | Jacket: chest and waist | Yes | $40.00",
  ]
}

test "if two tabs revise a ticket, both revisions are kept, and the later clerk is told" {
  first = two_tickets()
  second = open_tab("/")
  go_to(second, "Tickets")
  click_each(first, ["Ada, ticket 1", "Revise", "Chest: Too loose"])
  click_each(second, ["Ada, ticket 1", "Revise", "No lining", "Update ticket 1", "Close"])
  take_in_waist(second)
  write_ticket(second, "Cy")
  first.click("Update ticket 1")
  expect shown(first, ".ticket h2") == ["No. 4 · Ada", "Yes"]
  expect first.screen().contains("Ticket 1 has changed meanwhile, so this one is now ticket 4.")
  go_to(second, "Tickets")
  expect listed(second, columns) == [
    "4 | Ada | Jacket: chest and waist | Yes | $40.00",
    "3 | Cy | Jacket: waist | Yes | $30.00",
    bea,
    "1 | Ada | Jacket: waist | Yes | $18.00",
  ]
}

test "a revision keeps its number through a reload, and through other tabs' saves" {
  tab = two_tickets()
  click_each(tab, ["Bea, ticket 2", "Revise"])
  other = open_tab("/")
  take_in_waist(other)
  write_ticket(other, "Cy")
  if each(false, true) { tab.reload() }
  tab.click("Update ticket 2")
  expect shown(tab, ".ticket h2") == ["No. 2 · Bea", "Ask the tailor"]
}

test "a revision that's given up leaves the ticket alone" {
  tab = two_tickets()
  click_each(tab, ["Ada, ticket 1", "Revise", "Chest: Too loose", "Stop revising"])
  take_in_waist(tab)
  expect tab.is_visible("Write the ticket")
  go_to(tab, "Tickets")
  expect listed(tab, columns) == [bea, ada]
}

test "the tailor finds a question even on a ticket that's partly a no, and it doesn't look free" {
  tab = two_tickets()
  go_to(tab, "Counter")
  click_each(tab, ["Waist: Too tight", "Upper arms: Too loose", "Leather or suede", "Lined"])
  tab.type("Upper arms: by how much", "12")
  write_ticket(tab, "Cy")
  go_to(tab, "Tickets")
  tab.click("Filter by Answers")
  tab.click(css("[role=menuitemcheckbox], [role=option], label", showing: "Ask the tailor"))
  expect listed(tab, columns)
    == ["3 | Cy | Jacket: waist and upper arms | Ask the tailor No | Not priced", bea]
}

const revised_ada = "Ada | Jacket: chest and waist | Yes | $40.00"

test "undoing a removal doesn't erase a revision that was saved meanwhile" {
  tab = two_tickets()
  click_each(tab, ["Ada, ticket 1", "Revise", "Chest: Too loose"])
  go_to(tab, "Tickets")
  click_each(tab, ["Ada, ticket 1", "Remove"])
  go_to(tab, "Counter")
  click_each(tab, ["Update ticket 1", "Close", "Undo"])
  go_to(tab, "Tickets")
  expect listed(tab, columns)
    == ["3 | Ada | Jacket: waist | Yes | $30.00", bea, "1 | {revised_ada}"]
}
