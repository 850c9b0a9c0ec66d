import test_tabs { css, open_tab }
import ../clerk { click_each }

with test_tabs

test "the diagram shows the garment, and what the interview has found on it" {
  tab = open_tab("/")
  click_each(tab, ["Skirt", "Hips: Too loose", "Side zipper"])
  expect tab.name_of(css(".diagram svg")) == "Pinning diagram: Skirt, from behind"
  expect tab.attribute(css(".diagram .detail"), "data-feature") == "side_zipper"
  click_each(tab, ["No zipper", "Center vent"])
  expect tab.attribute(css(".diagram .detail"), "data-feature") == "center_vent"
}
