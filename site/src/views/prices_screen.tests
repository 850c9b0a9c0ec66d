// The shop's prices.
import json
import test_tabs { open_tab, role }
import ../clerk { click_each, enter_adas_trousers, go_to, set_price, shown, take_in_waist }
import ../rules/quote { Prices }
import ../rules/work { Work }

with test_tabs

test "the shop's own prices are quoted, in every tab, until they're reset" {
  tab = open_tab("/")
  set_price(tab, "Open and close the lining", "14.50")
  other = open_tab("/")
  take_in_waist(other)
  expect shown(other, ".total") == ["Total $32.50"]

  go_to(tab, "Prices")
  click_each(tab, ["Reset prices", "Cancel"])
  expect shown(other, ".total") == ["Total $32.50"]
  click_each(tab, ["Reset prices", "Reset"])
  expect shown(other, ".total") == ["Total $30.00"]
}

test "what isn't a price is turned down" {
  tab = open_tab("/")
  take_in_waist(tab)
  set_price(tab, "Open and close the lining", each("-3", "ten", "", "10000"))
  expect shown(tab, ".total") == ["Total $30.00"]
}

test "prices that an earlier version saved are kept, until they're reset" {
  tab = open_tab("/")
  tab.store(:local, "prices", json.encode(Prices { own: Map.of([Work.leg_hems], it => (it, 16)) }))
  tab.reload()
  if each(false, true) { set_price(tab, "Resew both side seams", "30") }
  enter_adas_trousers(tab)
  tab.reload()
  expect shown(tab, ".total") == ["Total $16.00"]
  go_to(tab, "Prices")
  expect tab.value(role(:field, "Rehem both legs")) == "16.00"

  click_each(tab, ["Reset prices", "Reset"])
  tab.reload()
  expect shown(tab, ".total") == ["Total $14.00"]
  set_price(tab, "Resew both side seams", "31")
  expect shown(tab, ".total") == ["Total $14.00"]
}

test "an earlier version's prices that can't be read are warned of, and left where they are" {
  tab = open_tab("/")
  tab.store(:local, "prices", `{"own": [["leg`)
  expect tab.screen().contains("The saved prices can't be read")
  set_price(tab, "Rehem both legs", "16")
  expect not tab.screen().contains("The saved prices can't be read")
  expect tab.stored(:local, "prices") == `{"own": [["leg`
}
