import test_tabs { TabStorageArea, open_tab }
import ./clerk { go_to, take_in_waist, write_ticket }

with test_tabs

test "tickets that can't be read aren't passed off as none" {
  tab = open_tab("/")
  tab.store(:unsent, "tickets", `{"tickets": [[1, {"writ`)
  go_to(tab, "Tickets")
  expect tab.screen().contains("The saved tickets can't be read")

  go_to(tab, "Counter")
  take_in_waist(tab)
  write_ticket(tab, "Ada")
  expect tab.stored(:unsent, "tickets.unread") == `{"tickets": [[1, {"writ`
}

test "each screen warns of anything of the shop's that can't be read, for as long as it can't" {
  (area, key) = each((TabStorageArea.unsent, "tickets"), (TabStorageArea.local, "prices"))
  tab = open_tab("/")
  clerk.set_price(tab, "Open and close the lining", "20")
  take_in_waist(tab)
  write_ticket(tab, "Ada")
  sound = tab.stored(area, key) else panic("nothing was saved")
  cut_short: Text = sound[..sound.size / 2]
  from_a_later_version = sound.replace("open_lining", "reline")
  out_of_range = sound.replace("20.00", "-20.00")

  for saved in [cut_short, from_a_later_version, out_of_range, sound] {
    tab.store(area, key, saved)
    for screen in ["Tickets", "Prices", "Counter"] {
      go_to(tab, screen)
      expect tab.screen().contains("The saved {key} can't be read") == (saved != sound)
    }
  }
}
