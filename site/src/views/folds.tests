// Measuring the cloth that's folded inside.
import test_tabs { open_tab }
import ../clerk { click_each, headline, shown, wool }

with test_tabs

test "measuring one more fold can find a cheaper seam" {
  tab = open_tab("/")
  click_each(tab, ["Waist: Too tight", wool, "No lining"])
  for side in ["Left", "Right"] { tab.type("Waist: {side} side seam", `1"`) }
  expect headline(tab) == "Yes"
  expect shown(tab, ".pins li > :first-child, .total")
    == [`Each side seam, 1/4" out`, "Total $33.00"]
  tab.type("Waist: Center back seam", `1"`)
  expect shown(tab, ".pins li > :first-child, .total")
    == [`Center back seam, 1/2" out`, "Total $23.00"]
}
