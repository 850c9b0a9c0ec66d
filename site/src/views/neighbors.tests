// Changes that go against each other, as the clerk sees them.
import test_tabs { BrowserTab, open_tab }
import ../clerk { click_each, headline, measure_all, shown, wool }

with test_tabs

// Each answer from the top of the garment down, followed by its offer if it has one.
fn answers(tab: BrowserTab) -> List<Text> { shown(tab, ".finding :is(.verdict, button)") }

fn tight_waist_and_loose_hips(fold: Str) -> BrowserTab {
  tab = open_tab("/")
  click_each(tab, ["Waist: Too tight", "Hips: Too loose", "Hips: more", wool, "Lined", "No vent"])
  measure_all(tab, "Waist", fold)
  tab
}

test "the hips don't wait for the tailor because of a waist that's refused" {
  tab = tight_waist_and_loose_hips(`3/8"`)
  expect answers(tab) == ["No", "Yes"]
  expect headline(tab) == "No" and shown(tab, ".piecing, .total") == ["Total $40.00"]
}

test "a neighbor that waits for the tailor, or is unfinished, still counts" {
  (fold, waist) = each(("Can't get at it", "Ask the tailor"), ("Not measured", "No answer yet"))
  expect answers(tight_waist_and_loose_hips(fold)) == [waist, "Ask the tailor", `Settle for 1"`]
}

// The cloth would give 1 1/2".
test "what's offered for a refused zone keeps within two inches of its neighbor" {
  tab = open_tab("/")
  click_each(tab, ["Chest: Too loose", "Waist: Too tight", wool, "Lined"])
  tab.type("Waist: by how much", "8")
  measure_all(tab, "Waist", `5/8"`)
  expect answers(tab) == ["Yes", "No", `Settle for 1"`]
  tab.click(`Settle for 1"`)
  expect answers(tab) == ["Yes", "Yes"]
  expect shown(tab, ".piecing, .total")
    == ["The lining may need a piece of other cloth, at no extra charge.", "Total $45.00"]
}

test "the seat's change and one thigh's can come to two inches, and no more" {
  tab = open_tab("/")
  click_each(tab, ["Trousers", "Seat: Too tight", "Thighs: Too loose", wool, "No lining"])
  measure_all(tab, "Seat", `1"`)
  expect answers(tab) == ["Yes", "Yes"] and shown(tab, ".total") == ["Total $43.00"]
  tab.click("Thighs: more")
  expect answers(tab) == ["Ask the tailor", `Settle for 3/4"`, "Ask the tailor", `Settle for 1"`]
  expect shown(tab, ".reason, .total") == [
    "This goes sharply against the change at the thighs.",
    "This goes sharply against the change at the seat.",
    "Estimate $53.00",
  ]
}
