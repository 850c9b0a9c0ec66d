// What the customer is told about a lining or a waistband.
import test_tabs { open_tab }
import ../clerk { click_each, headline, let_out_waist, measure_all, shown, wool }

with test_tabs

const lining = "The lining may need a piece of other cloth, at no extra charge."
const waistband = "The waistband may need a piece of other cloth, at no extra charge."

test "a lined skirt's waist has both notices if it's let out, and neither if it's taken in" {
  set_time_limit(120s)
  tab = open_tab("/")
  click_each(tab, ["Skirt", "Waist: Too loose", wool, "Lined", "No zipper"])
  expect shown(tab, ".piecing") == []
  tab.click("Write the ticket")
  expect shown(tab, ".piecing") == []

  click_each(tab, ["Close", "Skirt", "Waist: Too tight", wool, "Lined", "No zipper"])
  measure_all(tab, "Waist", `1"`)
  told: List<Text> = [lining, waistband, "Total $45.00"]
  expect headline(tab) == "Yes" and shown(tab, ".piecing, .total") == told
  tab.click("Write the ticket")
  expect shown(tab, ".ticket :is(.piecing, .total)") == told
  tab.set_printing(true)
  expect shown(tab, ".piecing, .total") == told
}

test "two zones that are let out share one notice, and a jacket has no waistband" {
  tab = open_tab("/")
  tab.click("A jacket that won't button")
  expect shown(tab, ".piecing") == [lining]
}

test "a lined hem that's let down has the notice once it's pinned" {
  tab = open_tab("/")
  click_each(tab, ["Skirt", "Length: Too short", "Waist: Too loose", wool, "Lined"])
  expect shown(tab, ".piecing") == []
  tab.type("Length: Hem", `2"`)
  expect shown(tab, ".piecing") == [lining]
}

test "a waist that's refused has no notice until the offer is taken" {
  tab = open_tab("/")
  tab.click("Trousers a size too small")
  expect shown(tab, ".piecing") == []
  tab.click("Settle for 1\u{a0}1/4\"")
  expect shown(tab, ".piecing") == [waistband]
}

test "a pinned change has its notice even while it waits for the tailor" {
  tab = open_tab("/")
  let_out_waist(tab, `1"`, `1"`, `1"`)
  tab.click("Beaded")
  expect headline(tab) == "Ask the tailor" and shown(tab, ".piecing") == [lining]
}
