// Which questions are asked, and when they're all answered.
import test_tabs { open_tab }
import ../clerk { click_each, headline, shown, take_in_waist, wool }

with test_tabs

test "there's no answer until every question that matters has one" {
  tab = open_tab("/")
  expect headline(tab) == "No answer yet" and shown(tab, "legend") == []
  tab.click("Hips: Too loose")
  expect shown(tab, "legend")
    == ["What's it made of?", "Is there a lining?", "Are there vents or slits at the hem?"]
  expect tab.is_visible("Still to check: the material, lining and vents.")
  click_each(tab, [wool, "Lined"])
  expect headline(tab) == "No answer yet"
  expect tab.is_visible("Still to check: the vents.") and shown(tab, ".reason") == []
  tab.click("No vent")
  expect headline(tab) == "Yes" and shown(tab, ".finding h3") == [`Hips: take in 1"`]
  tab.click("Hips: Fits")
  expect headline(tab) == "No answer yet" and shown(tab, ".finding h3") == []
}

test "a dress's vents are asked about for its length, and their work is quoted" {
  tab = open_tab("/")
  click_each(tab, ["Dress", "Length: Too long", wool, "Lined"])
  expect tab.is_visible("Still to check: the vents.")
  tab.click("Side vents")
  expect shown(tab, ".receipt .work") == [
    "Sew a new hem",
    "Rebuild both side vents",
    "Refit the lining at the vents",
    "Rehem the lining",
  ]
  expect shown(tab, ".total") == ["Total $65.00"]
}

test "another garment doesn't inherit the last one's answers" {
  tab = open_tab("/")
  take_in_waist(tab)
  click_each(tab, ["Trousers", "Waist: Too loose"])
  expect headline(tab) == "No answer yet" and not tab.is_checked("Lined")
}
