// Tickets and updates that couldn't be saved.
import test_tabs { BrowserTab, open_tab }
import ../clerk { click_each, enter_adas_trousers, go_to, shown }

with test_tabs

// Each ticket's number, customer, phone and quote.
fn listed(tab: BrowserTab) -> List<Text> {
  go_to(tab, "Tickets")
  shown(tab, "tbody tr > :is(:nth-child(-n+3), :last-child)").chunks(4).map(row => row.join(" "))
}

// Ada's trousers are ticket 1, and an update that gives them cuffs has just failed.
fn failed_update() -> BrowserTab {
  tab = open_tab("/")
  enter_adas_trousers(tab)
  click_each(tab, ["Write the ticket", "Revise", "Turned-up cuffs"])
  tab.set_storage_full(true)
  click_each(tab, ["Update ticket 1", "Close"])
  tab
}

fn file_again(tab: BrowserTab) {
  go_to(tab, "Counter")
  tab.press_in("Customer's name", "enter")
  tab.click("Close")
}

test "an update that's corrected and tried again leaves one ticket" {
  tab = failed_update()
  tab.set_storage_full(false)
  tab.type("Phone", "555 0199")
  file_again(tab)
  expect listed(open_tab("/")) == ["1 Ada 555 0199 $20.00"]
  expect not tab.screen().contains("changed meanwhile")
}
