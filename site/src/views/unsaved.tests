// Tickets and updates that couldn't be saved.
import test_tabs { BrowserTab, open_tab }
import ../clerk { click_each, enter_adas_trousers, go_to, say_yes, shown, write_satin_dress }

with test_tabs

// Each ticket's number, customer, phone and quote.
fn listed(tab: BrowserTab) -> List<Text> {
  go_to(tab, "Tickets")
  shown(tab, "tbody tr > :is(:nth-child(-n+3), :last-child)").chunks(4).map(row => row.join(" "))
}

// Ada's trousers are ticket 1, and an update that gives them cuffs has just failed.
fn failed_update() -> BrowserTab {
  tab = open_tab("/")
  enter_adas_trousers(tab)
  click_each(tab, ["Write the ticket", "Revise", "Turned-up cuffs"])
  tab.set_storage_full(true)
  click_each(tab, ["Update ticket 1", "Close"])
  tab
}

fn file_again(tab: BrowserTab) {
  go_to(tab, "Counter")
  tab.press_in("Customer's name", "enter")
  tab.click("Close")
}

test "an update that's corrected and tried again leaves one ticket" {
  tab = failed_update()
  tab.set_storage_full(false)
  tab.type("Phone", "555 0199")
  file_again(tab)
  expect listed(open_tab("/")) == ["1 Ada 555 0199 $20.00"]
  expect not tab.screen().contains("changed meanwhile")
}

test "however often it's corrected and tried again, a garment has one ticket, as last filed" {
  (is_revision, corrections) = (each(false, true), each(0..8))
  tab = open_tab("/")
  enter_adas_trousers(tab)
  if is_revision { click_each(tab, ["Write the ticket", "Revise"]) }
  tab.click("Turned-up cuffs")

  // Each bit of `corrections` says whether one of the three tries has a new phone number.
  var phone = "555 0142"
  for attempt in 0..3 {
    tab.set_storage_full(attempt < 2)
    if (corrections >> attempt) % 2 == 1 {
      phone = "555 019{attempt}"
      go_to(tab, "Counter")
      tab.type("Phone", phone)
    }

    file_again(tab)
    expect not tab.screen().contains("changed meanwhile")
    expect listed(tab).size == 1
  }

  expect listed(open_tab("/")) == ["1 Ada {phone} $20.00"]
}

test "trying again with nothing changed keeps an answer that the tailor has given since" {
  tab = open_tab("/")
  tab.set_storage_full(true)
  write_satin_dress(tab)
  tab.set_storage_full(each(false, true))
  say_yes(tab, "Bust", "15")
  tab.set_storage_full(false)
  tab.click("Close")
  file_again(tab)
  expect listed(open_tab("/")) == ["1 No name  $92.00"]
}
