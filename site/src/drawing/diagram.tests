import test_tabs { BoundingBox, BrowserTab, css, open_tab }
import ../clerk { click_each, let_out_waist, shown }
import ../rules/feature { Feature, Question, choices, matters }
import ../rules/garment { Garment, Seam, shape_limit }
import ../words/interview_words { complaint_label }

with test_tabs

test "the diagram shows the garment, and what the interview has found on it" {
  tab = open_tab("/")
  click_each(tab, ["Skirt", "Hips: Too loose", "Side zipper"])
  expect tab.name_of(css(".diagram svg")) == "Pinning diagram: Skirt, from behind"
  expect tab.attribute(css(".diagram .detail"), "data-feature") == "side_zipper"
  click_each(tab, ["No zipper", "Center vent"])
  expect tab.attribute(css(".diagram .detail"), "data-feature") == "center_vent"
}

test "each seam's tag has its own distance, and the sides mirror each other" {
  tab = open_tab("/")
  let_out_waist(tab, `5/8"`, `1"`, `1/2"`)
  expect shown(tab, ".mark.let_out .tag") == [`1/4" out`, `1/8" out`, `1/8" out`]
  places = ["middle", "left", "right"].filter_map(
    side => tab.attribute(css("[data-side={side}] .tag"), "transform")
  )
  expect places == ["translate(0 243)", "translate(-66 243)", "translate(66 243)"]
}

test "a change that can't be pinned is marked, but gets no tags" {
  tab = open_tab("/")
  tab.click("Waist: Too tight")
  expect shown(tab, ".doubt, .tag") == ["?", "?", "?"]
  tab.click("Leather or suede")
  expect shown(tab, ".doubt, .tag") == ["✕", "✕", "✕"]
}

test "hems are chalked above the edge to go up, and below it to go down" {
  tab = open_tab("/")
  tab.set_reduced_motion(true)
  click_each(tab, ["Trousers", "Leg length: Too long"])
  expect shown(tab, ".tag") == [`1" up`, `1" up`]
  expect chalk_below_edge(tab) == [false, false]

  tab.click("Leg length: Too short")
  tab.type("Leg length: Left leg hem", `2"`)
  tab.type("Leg length: Right leg hem", `2"`)
  expect shown(tab, ".tag") == [`1" down`, `1" down`]
  expect chalk_below_edge(tab) == [true, true]
}

fn chalk_below_edge(tab: BrowserTab) -> List<Bool> {
  leg = tab.bounding_boxes(css(".diagram .piece"))[0]
  tab.bounding_boxes(css(".chalk")).map(chalk => chalk.y + chalk.height / 2.0 > leg.y + leg.height)
}

test "no tag covers another, even with every seam pinned" {
  set_time_limit(120s)
  tab = open_tab("/")
  tab.set_reduced_motion(true)
  for garment in Garment.all {
    tab.click(garment.label)
    for zone in garment.zones() {
      tab.click("{zone.label}: {complaint_label(zone.measure, :take_in)}")
      tab.type(
        "{zone.label}: by how much",
        "{Seam.all.sum(seam => shape_limit(zone, seam, :take_in))}",
      )
    }

    tags = tab.bounding_boxes(css(".tag rect"))
    expect tags.size == [15, 12, 9, 12][Int(garment)]
    for at, tag in tags { expect not tags[..at].any(other => other.overlaps(tag)) }
  }
}

test "the left pins are on the left, and lean the other way from the right ones" {
  tab = open_tab("/")
  click_each(tab, ["Upper arms: Too loose", "Upper arms: less"])
  expect tab.attribute(css("[data-side=left] .line"), "transform")
    == "translate(-126 124) rotate(17) scale(-1 1)"
  expect tab.attribute(css("[data-side=right] .line"), "transform")
    == "translate(126 124) rotate(-17) scale(1 1)"
}

test "a skirt's side zipper stays at its side" {
  tab = open_tab("/")
  click_each(tab, ["Skirt", "Hips: Too loose", "Side zipper"])
  (mat, zipper) = (tab.bounding_box(css(".diagram svg")), tab.bounding_box(css(".diagram .detail")))
  expect zipper.x + zipper.width < mat.x + mat.width / 2.0
}

type Position = center_back | left_side | both_sides | astray

table proper_position(feature: Feature) -> Position? {
  :center_vent or :back_zipper => :center_back
  :side_zipper                 => :left_side
  :side_vents or :cuff_buttons or :buttonholes or :cuffed_hems => :both_sides
  _                            => none
}

fn position_on(mat: BoundingBox, detail: BoundingBox) -> Position {
  is_narrow = detail.width < mat.width / 10.0
  off_center = (detail.x + detail.width / 2.0 - mat.x) / mat.width - 0.5
  if is_narrow and off_center.abs() < 0.02 { return :center_back }
  if is_narrow and -0.3 < off_center < -0.1 { return :left_side }
  if off_center.abs() < 0.001 { :both_sides } else { :astray }
}

test "every vent, zipper and cuff is drawn where the garment has it" {
  set_time_limit(120s)
  garment = each(Garment.all)
  tab = open_tab("/")
  tab.click(garment.label)
  for zone in garment.zones() {
    tab.click("{zone.label}: {complaint_label(zone.measure, :take_in)}")
  }

  for question in Question.all.filter(it => garment.zones().any(zone => matters(it, zone))) {
    for feature in choices(question) {
      position = proper_position(feature) else continue
      tab.click(feature.label)
      (mat, detail) =
        (tab.bounding_box(css(".diagram svg")), tab.bounding_box(css(".diagram .detail")))
      expect position_on(mat, detail) == position
      tab.click(choices(question)[0].label)
    }
  }
}
