import test_tabs { open_tab }
import ../clerk { click_each, go_to, set_price, shown, take_in_waist }

with test_tabs

test "the shop's own prices are quoted, in every tab, until they're reset" {
  tab = open_tab("/")
  set_price(tab, "Open and close the lining", "14.50")
  other = open_tab("/")
  take_in_waist(other)
  expect shown(other, ".total") == ["Total $32.50"]

  go_to(tab, "Prices")
  click_each(tab, ["Reset prices", "Cancel"])
  expect shown(other, ".total") == ["Total $32.50"]
  click_each(tab, ["Reset prices", "Reset"])
  expect shown(other, ".total") == ["Total $30.00"]
}

test "what isn't a price is turned down" {
  tab = open_tab("/")
  take_in_waist(tab)
  set_price(tab, "Open and close the lining", each("-3", "ten", "", "10000"))
  expect shown(tab, ".total") == ["Total $30.00"]
}
