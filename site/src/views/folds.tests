// Measuring the cloth that's folded inside.
import test_tabs { css, open_tab }
import ../clerk { click_each, headline, let_out_waist, shown, wool }
import ../rules/garment { Direction, Garment }
import ../words/interview_words { complaint_label }

with test_tabs

test "each fold says how much of its spare cloth the change uses" {
  tab = open_tab("/")
  let_out_waist(tab, `5/8"`, `1"`, `1/2"`)
  expect headline(tab) == "Yes"
  expect shown(tab, ".gauge small")
    == [`Uses 1/4" of 1/4" spare`, `Uses 1/8" of 5/8" spare`, `Uses 1/8" of 1/8" spare`]
}

test "a fold's bar is split into what's kept, what's used and what's left" {
  tab = open_tab("/")
  let_out_waist(tab, `1"`, "Not measured", "Not measured")
  sixteenth = tab.bounding_box(css(".bar")).width / 16.0
  expect tab.bounding_boxes(css(".bar span")).map(part => (part.width / sixteenth).round())
    == [6.0, 8.0, 2.0]
}

test "too little cloth is a no, with the most that it can give" {
  tab = open_tab("/")
  let_out_waist(tab, `1/4"`, `1"`, `1/2"`)
  expect headline(tab) == "No"
  expect shown(tab, ".reason") == [`The spare cloth gives 1/2" at most.`]
  expect shown(tab, ".gauge small") == ["Nothing to spare", `5/8" spare`, `1/8" spare`]
  tab.click(`Settle for 1/2"`)
  expect headline(tab) == "Yes" and shown(tab, "output") == [`1/2"`]
}

test "a yes is withdrawn with the measurement that it rested on" {
  tab = open_tab("/")
  let_out_waist(tab, `5/8"`, `1"`, `1/2"`)
  tab.type("Waist: Right side seam", "Can't get at it")
  expect headline(tab) == "Ask the tailor"
  tab.type("Waist: Right side seam", "Not measured")
  expect headline(tab) == "No answer yet" and tab.is_visible("Still to check: the folds.")
}

test "measurements outlast a slip of the finger, and belong to their own zone" {
  tab = open_tab("/")
  let_out_waist(tab, `5/8"`, `1"`, `1/2"`)
  tab.click("Waist: Fits")
  expect tab.count(css(".fold")) == 0
  click_each(tab, ["Waist: Too tight", "Chest: Too tight"])
  expect shown(tab, ".finding .verdict") == ["No answer yet", "Yes"]
}

test "measuring one more fold can find a cheaper seam" {
  tab = open_tab("/")
  click_each(tab, ["Waist: Too tight", wool, "No lining"])
  for side in ["Left", "Right"] { tab.type("Waist: {side} side seam", `1"`) }
  expect headline(tab) == "Yes"
  expect shown(tab, ".pins li > :first-child, .total")
    == [`Each side seam, 1/4" out`, "Total $33.00"]
  tab.type("Waist: Center back seam", `1"`)
  expect shown(tab, ".pins li > :first-child, .total")
    == [`Center back seam, 1/2" out`, "Total $23.00"]
}

const round_down = "If a fold is between two sizes, choose the smaller."

// Entered as 1 1/2", this hem would be let down 1", though it has only 7/8" to spare.
test "a clerk who finds 1 3/8 inches in a hem is told to round it down" {
  tab = open_tab("/")
  click_each(tab, ["Skirt", "Length: Too short"])
  expect tab.screen().contains(round_down)
}

test "wherever a fold is asked for, the clerk is told to round it down" {
  garment = each(Garment.all)
  tab = open_tab("/")
  tab.click(garment.label)
  for zone in garment.zones() {
    for direction in [Direction.let_out, Direction.take_in] {
      tab.click("{zone.label}: {complaint_label(zone.measure, direction)}")
      expect tab.screen().contains(round_down) == (tab.count(css(".fold select")) > 0)
    }
  }
}
