// Numbering, revising and removing tickets.
import test_tabs { open_tab, wait }
import ./clerk {
  adas_row, beas_row, click_each, go_to, job_columns, listed, set_price, shown, take_in_waist,
  two_tickets, write_ticket,
}

with test_tabs

test "two clerks who are interviewing at once get different numbers" {
  (first, second) = (open_tab("/"), open_tab("/"))
  take_in_waist(first)
  take_in_waist(second)
  write_ticket(first, "Ada")
  second.click("Write the ticket")
  expect shown(second, ".ticket h2") == ["No. 2 · No name", "Yes"]
}

test "a removed ticket's number isn't given again, even after a reload" {
  tab = open_tab("/")
  take_in_waist(tab)
  click_each(tab, ["Write the ticket", "Remove"])
  tab.reload()
  take_in_waist(tab)
  tab.click("Write the ticket")
  expect shown(tab, ".ticket h2") == ["No. 2 · No name", "Yes"]
}

test "a revised ticket keeps its number and its prices, and the next customer gets neither" {
  tab = two_tickets()
  set_price(tab, "Open and close the lining", "20")
  go_to(tab, "Tickets")
  click_each(tab, ["Ada, ticket 1", "Revise", "Chest: Too loose", "Update ticket 1", "Close"])
  take_in_waist(tab)
  write_ticket(tab, "Cy")
  go_to(tab, "Tickets")
  expect listed(tab, job_columns) == [
    "3 | Cy | Jacket: waist | Yes | $38.00",
    beas_row,
    "1 | Ada | Jacket: chest and waist | Yes | $40.00",
  ]
}

test "a ticket that's revised days later keeps its date" {
  tab = open_tab("/")
  take_in_waist(tab)
  tab.click("Write the ticket")
  facts = shown(tab, ".ticket .facts span")
  expect facts.size == 2
  wait(72h)
  tab.click("Revise")
  tab.click("Update ticket 1")
  expect shown(tab, ".ticket .facts span") == facts
}

test "a revision keeps its number through a reload, and through other tabs' saves" {
  tab = two_tickets()
  click_each(tab, ["Bea, ticket 2", "Revise"])
  other = open_tab("/")
  take_in_waist(other)
  write_ticket(other, "Cy")
  if each(false, true) { tab.reload() }
  tab.click("Update ticket 2")
  expect shown(tab, ".ticket h2") == ["No. 2 · Bea", "Ask the tailor"]
}

test "a revision that's given up leaves the ticket alone" {
  tab = two_tickets()
  click_each(tab, ["Ada, ticket 1", "Revise", "Chest: Too loose", "Stop revising"])
  take_in_waist(tab)
  expect tab.is_visible("Write the ticket")
  go_to(tab, "Tickets")
  expect listed(tab, job_columns) == [beas_row, adas_row]
}

test "if two tabs revise a ticket, both revisions are kept, and the later clerk is told" {
  first = two_tickets()
  second = open_tab("/")
  go_to(second, "Tickets")
  click_each(first, ["Ada, ticket 1", "Revise", "Chest: Too loose"])
  click_each(second, ["Ada, ticket 1", "Revise", "No lining", "Update ticket 1", "Close"])
  take_in_waist(second)
  write_ticket(second, "Cy")
  first.click("Update ticket 1")
  expect shown(first, ".ticket h2") == ["No. 4 · Ada", "Yes"]
  expect first.screen().contains("Ticket 1 has changed meanwhile, so this one is now ticket 4.")
  go_to(second, "Tickets")
  expect listed(second, job_columns) == [
    "4 | Ada | Jacket: chest and waist | Yes | $40.00",
    "3 | Cy | Jacket: waist | Yes | $30.00",
    beas_row,
    "1 | Ada | Jacket: waist | Yes | $18.00",
  ]
}

test "a removed ticket can be brought back" {
  tab = two_tickets()
  click_each(tab, ["Ada, ticket 1", "Remove"])
  expect listed(tab, job_columns) == [beas_row]
  tab.click("Undo")
  expect listed(tab, job_columns) == [beas_row, adas_row]
}

test "undoing a removal doesn't erase a revision that was saved meanwhile" {
  tab = two_tickets()
  click_each(tab, ["Ada, ticket 1", "Revise", "Chest: Too loose"])
  go_to(tab, "Tickets")
  click_each(tab, ["Ada, ticket 1", "Remove"])
  go_to(tab, "Counter")
  click_each(tab, ["Update ticket 1", "Close", "Undo"])
  go_to(tab, "Tickets")
  expect listed(tab, job_columns) == [
    "3 | Ada | Jacket: waist | Yes | $30.00",
    beas_row,
    "1 | Ada | Jacket: chest and waist | Yes | $40.00",
  ]
}
