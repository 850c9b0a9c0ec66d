// The list of tickets.
import test_tabs { becomes_true, css, open_tab }
import ../clerk {
  adas_row, beas_row, click_each, go_to, job_columns, listed, two_tickets, write_ticket,
}

with test_tabs

test "with no tickets, the list says how to write one" {
  tab = open_tab("/")
  go_to(tab, "Tickets")
  expect tab.screen().contains("No tickets yet.")
}

test "tickets are kept, newest first, and can be searched" {
  tab = two_tickets()
  tab.reload()
  go_to(tab, "Tickets")
  expect listed(tab, job_columns) == [beas_row, adas_row]
  tab.type(css("input[type=search]"), "ada")
  expect becomes_true(2s, () => listed(tab, job_columns) == [adas_row])
}

test "the tailor finds a question even on a ticket that's partly a no, and it doesn't look free" {
  tab = two_tickets()
  go_to(tab, "Counter")
  click_each(tab, ["Waist: Too tight", "Upper arms: Too loose", "Leather or suede", "Lined"])
  tab.type("Upper arms: by how much", "12")
  write_ticket(tab, "Cy")
  go_to(tab, "Tickets")
  tab.click("Filter by Answers")
  tab.click(css("[role=menuitemcheckbox], [role=option], label", showing: "Ask the tailor"))
  expect listed(tab, job_columns)
    == ["3 | Cy | Jacket: waist and upper arms | Ask the tailor No | Not priced", beas_row]
}
