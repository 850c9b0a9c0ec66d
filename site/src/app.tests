import test_tabs { css, open_tab }
import ./clerk { click_each, headline, shown, take_in_waist }

with test_tabs

test "there's no answer until every question that matters has one" {
  tab = open_tab("/")
  expect headline(tab) == "No answer yet" and shown(tab, "legend") == []
  tab.click("Hips: Too loose")
  expect shown(tab, "legend")
    == ["What's it made of?", "Is there a lining?", "Are there vents or slits at the hem?"]
  click_each(tab, ["Wool, cotton or a blend", "Lined"])
  expect headline(tab) == "No answer yet"
  expect shown(tab, ".reason") == ["Answer the question about the vents."]
  tab.click("No vent")
  expect headline(tab) == "Yes" and shown(tab, ".finding h3") == [`Hips: take in 1"`]
  tab.click("Hips: Fits")
  expect headline(tab) == "No answer yet" and shown(tab, ".finding h3") == []
}

test "the tape and its buttons set the amount, and stop at its ends" {
  tab = open_tab("/")
  click_each(tab, ["Waist: Too loose", "Waist: more"])
  expect shown(tab, "output") == [`1 1/4"`]
  tab.type("Waist: by how much", "24")
  expect shown(tab, "output") == [`6"`] and tab.is_disabled("Waist: more")
  tab.type("Waist: by how much", "2")
  tab.click("Waist: less")
  expect shown(tab, "output") == [`1/4"`] and tab.is_disabled("Waist: less")
}

test "working buttonholes send a sleeve to the tailor, unless the customer settles for less" {
  tab = open_tab("/")
  take_in_waist(tab)
  click_each(tab, ["Sleeve length: Too long", "Working buttonholes"])
  expect headline(tab) == "Ask the tailor"
  expect shown(tab, ".finding .verdict") == ["Yes", "Ask the tailor"]
  tab.click(`Settle for 1/2"`)
  expect headline(tab) == "Yes"
  expect shown(tab, ".finding h3") == [`Waist: take in 1"`, `Sleeve length: take up 1/2"`]
}

test "another garment doesn't inherit the last one's answers" {
  tab = open_tab("/")
  take_in_waist(tab)
  click_each(tab, ["Trousers", "Waist: Too loose"])
  expect headline(tab) == "No answer yet" and not tab.is_checked("Lined")
}
