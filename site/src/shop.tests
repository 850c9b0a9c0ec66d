import json
import test_tabs { BrowserTab, TabStorageArea, open_tab, role }
import ./clerk {
  click_each, enter_adas_trousers, go_to, set_price, shown, take_in_waist, write_ticket,
}
import ./rules/quote { Prices }
import ./rules/work { Work }

with test_tabs

test "tickets that can't be read aren't passed off as none" {
  tab = open_tab("/")
  tab.store(:unsent, "tickets", `{"tickets": [[1, {"writ`)
  go_to(tab, "Tickets")
  expect tab.screen().contains("The saved tickets can't be read")

  go_to(tab, "Counter")
  take_in_waist(tab)
  write_ticket(tab, "Ada")
  expect tab.stored(:unsent, "tickets.unread") == `{"tickets": [[1, {"writ`
}

test "each screen warns of anything of the shop's that can't be read, for as long as it can't" {
  key = each("tickets", "prices")
  tab = open_tab("/")
  set_price(tab, "Open and close the lining", "20")
  take_in_waist(tab)
  write_ticket(tab, "Ada")
  sound = tab.stored(:unsent, key) else panic("nothing was saved")
  cut_short: Text = sound[..sound.size / 2]
  from_a_later_version = sound.replace("open_lining", "reline")
  out_of_range = sound.replace("20.00", "-20.00")

  for saved in [cut_short, from_a_later_version, out_of_range, sound] {
    tab.store(:unsent, key, saved)
    for screen in ["Tickets", "Prices", "Counter"] {
      go_to(tab, screen)
      expect tab.screen().contains("The saved {key} can't be read") == (saved != sound)
    }
  }
}

fn all_that_is_kept(tab: BrowserTab) -> List<Text> {
  go_to(tab, "Prices")
  prices = Work.all.map(work => tab.value(role(:field, work.label)))
  go_to(tab, "Tickets")
  prices + shown(tab, "tbody tr")
}

// A killed browser can undo the last minute's saves in every lasting area but :unsent.
test "whatever the shop has just saved, a crash takes none of it back" {
  tab = open_tab("/")
  for step in ["price", "ticket", "reset", "price"] {
    areas = [TabStorageArea.local, :device]
    on_disk =
      areas.flat_map(area => tab.stored_keys(area).map(key => (area, key, tab.stored(area, key))))
    go_to(tab, if step == "ticket" { "Counter" } else { "Prices" })
    match step {
      "price" => for work in Work.all[..3] { set_price(tab, work.label, "7") }
      "reset" => click_each(tab, ["Reset prices", "Reset"])
      else => click_each(tab, ["A jacket that won't button", "Write the ticket", "Close"])
    }

    kept = all_that_is_kept(tab)
    for area in areas {
      for key in tab.stored_keys(area) { tab.store(area, key, none) }
    }

    for (area, key, text) in on_disk { tab.store(area, key, text) }
    tab.reload()
    expect all_that_is_kept(tab) == kept
  }
}

test "prices that an earlier version saved are kept, until they're reset" {
  tab = open_tab("/")
  tab.store(:local, "prices", json.encode(Prices { own: Map.of([Work.leg_hems], it => (it, 16)) }))
  tab.reload()
  if each(false, true) { set_price(tab, "Resew both side seams", "30") }
  enter_adas_trousers(tab)
  tab.reload()
  expect shown(tab, ".total") == ["Total $16.00"]
  go_to(tab, "Prices")
  expect tab.value(role(:field, "Rehem both legs")) == "16.00"

  click_each(tab, ["Reset prices", "Reset"])
  tab.reload()
  expect shown(tab, ".total") == ["Total $14.00"]
  set_price(tab, "Resew both side seams", "31")
  expect shown(tab, ".total") == ["Total $14.00"]
}

test "an earlier version's prices that can't be read are warned of, and left where they are" {
  tab = open_tab("/")
  tab.store(:local, "prices", `{"own": [["leg`)
  expect tab.screen().contains("The saved prices can't be read")
  set_price(tab, "Rehem both legs", "16")
  expect not tab.screen().contains("The saved prices can't be read")
  expect tab.stored(:local, "prices") == `{"own": [["leg`
}
