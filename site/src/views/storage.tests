// What the browser keeps: how much, through what, and what if it can't be read.
import json
import test_tabs { BrowserTab, TabStorageArea, css, open_tab, role }
import ../clerk { click_each, go_to, set_price, shown, take_in_waist, write_ticket }
import ../rules/work { Work }
import ../stored { SavedBook, saved_book }

with test_tabs

test "tickets that can't be read aren't passed off as none" {
  tab = open_tab("/")
  tab.store(:unsent, "tickets", `{"tickets": [[1, {"writ`)
  go_to(tab, "Tickets")
  expect tab.screen().contains("The saved tickets can't be read")

  go_to(tab, "Counter")
  take_in_waist(tab)
  write_ticket(tab, "Ada")
  expect tab.stored(:unsent, "tickets.unread") == `{"tickets": [[1, {"writ`
}

test "each screen warns of anything of the shop's that can't be read, for as long as it can't" {
  key = each("tickets", "prices")
  tab = open_tab("/")
  set_price(tab, "Open and close the lining", "20")
  take_in_waist(tab)
  write_ticket(tab, "Ada")
  sound = tab.stored(:unsent, key) else panic("nothing was saved")
  cut_short: Text = sound[..sound.size / 2]
  from_a_later_version = sound.replace("open_lining", "reline")
  out_of_range = sound.replace("20.00", "-20.00")

  for saved in [cut_short, from_a_later_version, out_of_range, sound] {
    tab.store(:unsent, key, saved)
    for screen in ["Tickets", "Prices", "Counter"] {
      go_to(tab, screen)
      expect tab.screen().contains("The saved {key} can't be read") == (saved != sound)
    }
  }
}

fn all_that_is_kept(tab: BrowserTab) -> List<Text> {
  go_to(tab, "Prices")
  prices = Work.all.map(work => tab.value(role(:field, work.label)))
  go_to(tab, "Tickets")
  prices + shown(tab, "tbody tr")
}

// A killed browser can undo the last minute's saves in every lasting area but :unsent.
test "whatever the shop has just saved, a crash takes none of it back" {
  tab = open_tab("/")
  for step in ["price", "ticket", "reset", "price"] {
    areas = [TabStorageArea.local, :device]
    on_disk =
      areas.flat_map(area => tab.stored_keys(area).map(key => (area, key, tab.stored(area, key))))
    go_to(tab, if step == "ticket" { "Counter" } else { "Prices" })
    match step {
      "price" => for work in Work.all[..3] { set_price(tab, work.label, "7") }
      "reset" => click_each(tab, ["Reset prices", "Reset"])
      else => click_each(tab, ["A jacket that won't button", "Write the ticket", "Close"])
    }

    kept = all_that_is_kept(tab)
    for area in areas {
      for key in tab.stored_keys(area) { tab.store(area, key, none) }
    }

    for (area, key, text) in on_disk { tab.store(area, key, text) }
    tab.reload()
    expect all_that_is_kept(tab) == kept
  }
}

test "the browser has room for 2,000 tickets like the first example" {
  set_time_limit(5m)
  tab = open_tab("/")
  _ = tab.bounding_box(css("main"))  // This moves the test to Chromium, whose storage can fill up.
  tab.click("A jacket that won't button")
  tab.type("Phone", "555 0142")
  tab.type("Note for the tailor", "Wedding on Saturday")
  write_ticket(tab, "Ada Okafor")
  (_, ticket) = saved_book(tab).tickets[0]
  book = SavedBook { tickets: List.filled_by(1999, at => (at + 1, ticket)), last_number: 1999 }
  tab.store(:unsent, "tickets", json.encode(book))

  tab.click("A jacket that won't button")
  write_ticket(tab, "Bea")
  expect saved_book(tab).tickets.size == 2000
}
