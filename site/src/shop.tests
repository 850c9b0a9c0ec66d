import test_tabs { open_tab }
import ./clerk { go_to }

with test_tabs

test "tickets that can't be read aren't passed off as none" {
  tab = open_tab("/")
  tab.store(:unsent, "tickets", `{"tickets": [[1, {"writ`)
  go_to(tab, "Tickets")
  expect tab.screen().contains("The saved tickets can't be read")
}
