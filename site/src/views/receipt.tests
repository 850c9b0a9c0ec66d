import test_tabs { open_tab }
import ../clerk { click_each, let_out_waist, shown, take_in_waist }

with test_tabs

test "the pins add up to each change, and the quote charges shared work once" {
  tab = open_tab("/")
  let_out_waist(tab, `5/8"`, `1"`, `1/2"`)
  click_each(tab, ["Upper arms: Too loose", "Upper arms: less"])
  expect shown(tab, ".pins li") == [
    `Center back seam, 1/4" out adds 1/2"`,
    `Each side seam, 1/8" out the pair adds 1/2"`,
    `Each outer sleeve seam, 3/8" in removes 3/4"`,
  ]
  expect shown(tab, ".receipt li :is(.work, small, .price)").chunks(3).map(row => row.join(" | "))
    == [
      "Open and close the lining | Once for the waist and upper arms | $12.00",
      "Resew the center back seam | For the waist | $18.00",
      "Resew both side seams | For the waist | $28.00",
      "Resew both outer sleeve seams | For the upper arms | $22.00",
      "Press out the old creases | Follows from the waist | $5.00",
    ]
  expect shown(tab, ".total") == ["Total $85.00"] and shown(tab, ".sum strong") == ["$85.00"]
}

test "a price isn't called a total until it's certain" {
  tab = open_tab("/")
  tab.click("Waist: Too loose")
  expect shown(tab, ".total") == ["So far $18.00"]
  click_each(tab, ["Beaded", "Lined"])
  expect shown(tab, ".total") == ["Estimate $30.00"]
}

test "a quote says what it leaves out" {
  tab = open_tab("/")
  take_in_waist(tab)
  expect shown(tab, ".left-out") == []
  tab.click("Sleeve length: Too short")
  tab.type("Sleeve length: Left sleeve hem", `1/2"`)
  expect tab.is_visible("“We can't do all of it, but we can do part.”")
  expect shown(tab, ".total") == ["Total $30.00"]
  expect shown(tab, ".left-out") == ["This doesn't cover the sleeve length."]
}

test "a no has no pins and no quote" {
  tab = open_tab("/")
  let_out_waist(tab, `1"`, `1"`, `1"`)
  expect shown(tab, ".total") == ["Total $35.00"]
  tab.click("Leather or suede")
  expect shown(tab, ".total, .sum, .pins li") == []
}
