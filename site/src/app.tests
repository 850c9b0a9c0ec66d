import test_tabs { css, open_tab }
import ./clerk { click_each, go_to, headline, let_out_waist, shown, take_in_waist, wool }
import ./rules/garment { Direction, Garment }
import ./words/interview_words { complaint_label }

with test_tabs

test "there's no answer until every question that matters has one" {
  tab = open_tab("/")
  expect headline(tab) == "No answer yet" and shown(tab, "legend") == []
  tab.click("Hips: Too loose")
  expect shown(tab, "legend")
    == ["What's it made of?", "Is there a lining?", "Are there vents or slits at the hem?"]
  expect tab.is_visible("Still to check: the material, lining and vents.")
  click_each(tab, [wool, "Lined"])
  expect headline(tab) == "No answer yet"
  expect tab.is_visible("Still to check: the vents.") and shown(tab, ".reason") == []
  tab.click("No vent")
  expect headline(tab) == "Yes" and shown(tab, ".finding h3") == [`Hips: take in 1"`]
  tab.click("Hips: Fits")
  expect headline(tab) == "No answer yet" and shown(tab, ".finding h3") == []
}

test "a dress's vents are asked about for its length, and their work is quoted" {
  tab = open_tab("/")
  click_each(tab, ["Dress", "Length: Too long", wool, "Lined"])
  expect tab.is_visible("Still to check: the vents.")
  tab.click("Side vents")
  expect shown(tab, ".receipt .work") == [
    "Sew a new hem",
    "Rebuild both side vents",
    "Refit the lining at the vents",
    "Rehem the lining",
  ]
  expect shown(tab, ".total") == ["Total $65.00"]
}

test "the tape and its buttons set the amount, and stop at its ends" {
  tab = open_tab("/")
  click_each(tab, ["Waist: Too loose", "Waist: more"])
  expect shown(tab, "output") == [`1 1/4"`]
  tab.type("Waist: by how much", "24")
  expect shown(tab, "output") == [`6"`] and tab.is_disabled("Waist: more")
  tab.type("Waist: by how much", "2")
  tab.click("Waist: less")
  expect shown(tab, "output") == [`1/4"`] and tab.is_disabled("Waist: less")
}

test "working buttonholes send a sleeve to the tailor, unless the customer settles for less" {
  tab = open_tab("/")
  take_in_waist(tab)
  click_each(tab, ["Sleeve length: Too long", "Working buttonholes"])
  expect headline(tab) == "Ask the tailor"
  expect shown(tab, ".finding .verdict") == ["Yes", "Ask the tailor"]
  tab.click(`Settle for 1/2"`)
  expect headline(tab) == "Yes"
  expect shown(tab, ".finding h3") == [`Waist: take in 1"`, `Sleeve length: take up 1/2"`]
}

test "another garment doesn't inherit the last one's answers" {
  tab = open_tab("/")
  take_in_waist(tab)
  click_each(tab, ["Trousers", "Waist: Too loose"])
  expect headline(tab) == "No answer yet" and not tab.is_checked("Lined")
}

test "each fold says how much of its spare cloth the change uses" {
  tab = open_tab("/")
  let_out_waist(tab, `5/8"`, `1"`, `1/2"`)
  expect headline(tab) == "Yes"
  expect shown(tab, ".gauge small")
    == [`Uses 1/4" of 1/4" spare`, `Uses 1/8" of 5/8" spare`, `Uses 1/8" of 1/8" spare`]
}

test "too little cloth is a no, with the most that it can give" {
  tab = open_tab("/")
  let_out_waist(tab, `1/4"`, `1"`, `1/2"`)
  expect headline(tab) == "No"
  expect shown(tab, ".reason") == [`The spare cloth gives 1/2" at most.`]
  expect shown(tab, ".gauge small") == ["Nothing to spare", `5/8" spare`, `1/8" spare`]
  tab.click(`Settle for 1/2"`)
  expect headline(tab) == "Yes" and shown(tab, "output") == [`1/2"`]
}

test "a yes is withdrawn with the measurement that it rested on" {
  tab = open_tab("/")
  let_out_waist(tab, `5/8"`, `1"`, `1/2"`)
  tab.type("Waist: Right side seam", "Can't get at it")
  expect headline(tab) == "Ask the tailor"
  tab.type("Waist: Right side seam", "Not measured")
  expect headline(tab) == "No answer yet" and tab.is_visible("Still to check: the folds.")
}

test "measurements outlast a slip of the finger, and belong to their own zone" {
  tab = open_tab("/")
  let_out_waist(tab, `5/8"`, `1"`, `1/2"`)
  tab.click("Waist: Fits")
  expect tab.count(css(".fold")) == 0
  click_each(tab, ["Waist: Too tight", "Chest: Too tight"])
  expect shown(tab, ".finding .verdict") == ["No answer yet", "Yes"]
}

test "on a phone, the answer stays in sight and nothing runs off the side" {
  set_time_limit(120s)
  tab = open_tab("/")
  tab.resize(360, 740)
  let_out_waist(tab, `5/8"`, `1"`, `1/2"`)
  expect shown(tab, ".answer-bar :is(.verdict, strong)") == ["Yes", "Total $63.00"]
  expect 0.0 < tab.bounding_box(css(".answer-bar")).y < 700.0
  expect not tab.overflows_horizontally(css("html"))
  tab.click("See why")
  expect -1.0 < tab.bounding_box(css(".result")).y < 200.0

  tab.click("Write the ticket")
  expect not tab.overflows_horizontally(css(".ticket"))
  tab.click("Close")
  for screen in ["Tickets", "Prices"] {
    go_to(tab, screen)
    expect not tab.overflows_horizontally(css("html"))
  }
}

test "no run of clicks makes the page panic" {
  set_time_limit(120s)
  tab = open_tab("/")
  tab.click(
    each("A jacket that won't button", "Trousers a size too small", "A bridesmaid's satin dress")
  )
  tab.run_random_steps(80)
}

test "a fold's bar is split into what's kept, what's used and what's left" {
  tab = open_tab("/")
  let_out_waist(tab, `1"`, "Not measured", "Not measured")
  sixteenth = tab.bounding_box(css(".bar")).width / 16.0
  expect tab.bounding_boxes(css(".bar span")).map(part => (part.width / sixteenth).round())
    == [6.0, 8.0, 2.0]
}

const round_down = "If a fold is between two sizes, choose the smaller."

// Entered as 1 1/2", this hem would be let down 1", though it has only 7/8" to spare.
test "a clerk who finds 1 3/8 inches in a hem is told to round it down" {
  tab = open_tab("/")
  click_each(tab, ["Skirt", "Length: Too short"])
  expect tab.screen().contains(round_down)
}

test "wherever a fold is asked for, the clerk is told to round it down" {
  garment = each(Garment.all)
  tab = open_tab("/")
  tab.click(garment.label)
  for zone in garment.zones() {
    for direction in [Direction.let_out, Direction.take_in] {
      tab.click("{zone.label}: {complaint_label(zone.measure, direction)}")
      expect tab.screen().contains(round_down) == (tab.count(css(".fold select")) > 0)
    }
  }
}
