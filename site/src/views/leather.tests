// Leather and suede keep a pin's holes.
import json
import test_tabs { BrowserTab, css, open_tab }
import ../clerk { click_each, headline, open_ticket, say_yes, shown, ticket_head, wool }
import ../rules/garment { Garment }
import ../rules/quote { Prices }
import ../rules/samples { doubtful_interview, job_with, loose }
import ../rules/ticket { Customer, Ticket }
import ../stored { store_interview, store_ticket }

with test_tabs

const warning = "Don't pin leather or suede, since the holes stay. Use clips."

fn text_of(tab: BrowserTab, part: Str) -> Text { shown(tab, part).join(" ") }

fn warnings(tab: BrowserTab, part: Str) -> Int { text_of(tab, part).split_text(warning).size - 1 }

fn expect_clips(tab: BrowserTab, part: Str) {
  expect not text_of(tab, part).contains("Pin inside")
  expect not text_of(tab, part).contains("Let me pin it for you")
  expect warnings(tab, part) == 1 and shown(tab, "{part} .tag") == [`1/2" in`]
}

test "a leather jacket isn't to be pinned, at the counter, on its ticket or in print" {
  set_time_limit(120s)
  tab = open_tab("/")
  click_each(tab, ["Waist: Too loose", "Leather or suede", "Lined"])
  expect headline(tab) == "Ask the tailor" and shown(tab, ".total") == ["Estimate $30.00"]
  expect_clips(tab, ".result")
  tab.click("Write the ticket")
  expect_clips(tab, ".ticket")

  say_yes(tab, "Waist", "20")
  for is_printing in [true, false] {
    tab.set_printing(is_printing)
    expect ticket_head(tab) == "Yes Total $50.00"
    expect_clips(tab, ".ticket")
  }

  tab.click("Revise")
  expect headline(tab) == "Yes"
  expect_clips(tab, ".result")
}

test "nor is one whose ticket was saved earlier, with or without its pins" {
  job = job_with([loose(:jacket_waist, 4)], features: [:leather, :lined])
  with_pins = json.encode(Ticket(Moment.epoch(), Customer {}, job, Prices {}))
  without_pins = with_pins.cut_text(`,"promised"`).0 + "}"
  tab = open_tab("/")
  store_ticket(tab, each(with_pins, without_pins))
  open_ticket(tab, "No name", 1)
  expect ticket_head(tab) == "Ask the tailor Estimate $30.00"
  expect_clips(tab, ".ticket")
}

test "the tailor's no takes the clips off leather sleeves, and the warning with them" {
  tab = open_tab("/")
  click_each(tab, ["Sleeve length: Too long", "Leather or suede", "Lined", "No buttons"])
  tab.click("Write the ticket")
  expect ticket_head(tab) == "Ask the tailor Estimate $34.00" and warnings(tab, ".ticket") == 1
  expect shown(tab, ".ticket :is(.tag, .doubt)") == [`1" up`, `1" up`]
  tab.click("Sleeve length: Say no")
  expect shown(tab, ".since p") == ["The total was $34.00.", "Clips removed at the sleeve length."]
  expect shown(tab, ".ticket :is(.tag, .doubt)") == ["✕", "✕"] and warnings(tab, ".ticket") == 0
}

test "a material of “Not sure” is pinned, with no warning" {
  tab = open_tab("/")
  click_each(tab, ["Waist: Too loose", "Lined", css("label:last-child > [name=question-cloth]")])
  expect headline(tab) == "Ask the tailor"
  expect shown(tab, ".pins li > :first-child, .total")
    == [`Center back seam, 1/2" in`, "Estimate $30.00"]
  expect text_of(tab, ".result").contains("Pin inside, through both layers")
  expect warnings(tab, ".result") == 0
}

test "a wool jacket is pinned" {
  tab = open_tab("/")
  click_each(tab, ["Waist: Too loose", wool, "Lined"])
  for part in [".result", ".ticket"] {
    if part == ".ticket" { tab.click("Write the ticket") }
    expect shown(tab, "{part} .headline")
      == ["Yes “We can alter this. Let me pin it for you.” Total $30.00"]
    expect text_of(tab, part).contains("Pin inside, through both layers, measuring from the old")
    expect warnings(tab, part) == 0
  }
}

// Whatever its wording, a sentence can't say to pin without a word that begins with "pin".
fn expect_no_pinning(tab: BrowserTab, part: Str) {
  rest = text_of(tab, part).replace(warning, "").replace("“", "").lower_ascii()
  expect rest.words().list().filter(it => it.starts_with("pin") and it != "pinch") == []

  expect warnings(tab, part) == if shown(tab, "{part} .tag").is_empty() { 0 } else { 1 }
}

test "nothing says to pin any leather garment, and each that's marked has the warning once" {
  (garment, seed) = (each(Garment.all), u32(each(0..3)))
  var job = doubtful_interview(garment, seed)
  job.features[:cloth] = :leather
  tab = open_tab("/")
  store_interview(tab, job)
  expect_no_pinning(tab, "main")
  tab.click("Write the ticket")
  expect_no_pinning(tab, ".ticket")

  for zone in garment.zones() {
    if not tab.is_visible("{zone.label}: Say no") { continue }
    if seed > 0 and tab.is_enabled("{zone.label}: Say yes") {
      say_yes(tab, zone.label, "5")
    } else {
      tab.click("{zone.label}: Say no")
    }

    expect_no_pinning(tab, ".ticket")
  }

  tab.click("Revise")
  expect_no_pinning(tab, "main")
}

test "beside the interview, the warning stays in view at either end of the page" {
  set_time_limit(120s)
  tab = open_tab("/")
  tab.resize(1280, 700)
  click_each(tab, ["Waist: Too loose", "Hips: Too loose", "Leather or suede", "Lined", "No vent"])
  for distance in [-9000.0, 9000.0] {
    tab.scroll_by(css(".interview"), 0.0, distance)
    line = tab.bounding_box(css(".result p", text: warning))
    top = tab.bounding_box(css(".headline"))
    expect line.y >= top.y + top.height - 1.0 and 0.0 <= line.y and line.y + line.height <= 700.0
  }
}
