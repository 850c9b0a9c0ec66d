// No claim says what the page shows, so these read it back. The figures were worked out by hand.
import test_tabs { css, open_tab }
import ../clerk { click_each, headline, let_out_waist, shown, take_in_waist, wool }

with test_tabs

test "each zone's largest change has its pins at their limits, in the list and on the diagram" {
  (garment, complaint, quarters, moves) = each(
    ("Jacket", "Chest: Too loose", 6, `Center back seam, 1/4" in; Each side seam, 1/4" in`),
    ("Jacket", "Waist: Too loose", 12, `Center back seam, 1/2" in; Each side seam, 1/2" in`),
    ("Jacket", "Hips: Too loose", 12, `Center back seam, 1/2" in; Each side seam, 1/2" in`),
    (
      "Jacket",
      "Upper arms: Too loose",
      5,
      `Each outer sleeve seam, 3/8" in; Each inner sleeve seam, 1/4" in`,
    ),
    ("Jacket", "Sleeve length: Too long", 8, `Each sleeve hem, 2" up`),
    ("Trousers", "Waist: Too loose", 12, `Center back seam, 1" in; Each side seam, 1/4" in`),
    ("Trousers", "Seat: Too loose", 8, `Center back seam, 1/2" in; Each side seam, 1/4" in`),
    ("Trousers", "Thighs: Too loose", 6, `Each side seam, 1/4" in; Each inseam, 1/2" in`),
    ("Trousers", "Leg length: Too long", 20, `Each leg hem, 5" up`),
    (
      "Skirt",
      "Waist: Too loose",
      16,
      `Center back seam, 1/2" in; Each side seam, 1/2" in; Each back dart, 1/4" in`,
    ),
    ("Skirt", "Hips: Too loose", 12, `Center back seam, 1/2" in; Each side seam, 1/2" in`),
    ("Skirt", "Length: Too long", 24, `Hem, 6" up`),
    ("Dress", "Bust: Too loose", 8, `Center back seam, 1/4" in; Each side seam, 3/8" in`),
    (
      "Dress",
      "Waist: Too loose",
      16,
      `Center back seam, 1/2" in; Each side seam, 1/2" in; Each back dart, 1/4" in`,
    ),
    ("Dress", "Hips: Too loose", 12, `Center back seam, 1/2" in; Each side seam, 1/2" in`),
    ("Dress", "Length: Too long", 24, `Hem, 6" up`),
  )
  tab = open_tab("/")
  tape = "{complaint.cut(':').0}: by how much"
  click_each(tab, [garment, complaint])
  tab.type(tape, "{quarters}")
  lines = shown(tab, ".pins li > :first-child")
  expect lines.join("; ") == moves
  expect shown(tab, ".tag") == lines.flat_map(line => tags_for(line))

  if quarters < 24 {
    tab.type(tape, "{quarters + 1}")
    expect shown(tab, ".pins li, .tag") == []
  }
}

fn tags_for(line: Str) -> List<Text> {
  move: Text = line.cut_text(", ").1 else panic("the line has no distance")
  if line.starts_with("Each") { [move, move] } else { [move] }
}

test "each leg is let out by the whole change, and the leg with less cloth decides" {
  tab = open_tab("/")
  click_each(tab, ["Trousers", "Thighs: Too tight", wool, "No lining"])
  expect tab.screen().contains(`A seam has to keep 3/8", and a hem 1/2".`)
  tab.type("Thighs: Left side seam", `1/2"`)
  tab.type("Thighs: Right side seam", `1"`)
  tab.type("Thighs: Left inseam", `1"`)
  tab.type("Thighs: Right inseam", `5/8"`)
  expect headline(tab) == "No"
  expect tab.is_visible("“It won't go that far, but it may go part of the way.”")
  tab.click(`Settle for 3/4"`)
  expect shown(tab, ".finding h3") == [`Thighs: let out 3/4" each`]
  expect shown(tab, ".pins li")
    == [`Each side seam, 1/8" out adds 1/4"`, `Each inseam, 1/4" out adds 1/2"`]
}

test "a hem gives just what it's let down by" {
  tab = open_tab("/")
  click_each(tab, ["Skirt", "Length: Too short"])
  tab.type("Length: Hem", `2"`)
  expect shown(tab, ".finding h3, .pins li") == [`Length: let down 1"`, `Hem, 1" down adds 1"`]
  expect shown(tab, ".gauge small") == [`Uses 1" of 1 1/2" spare`]
}

const acceptance = "“We can alter this. Let me pin it for you.”"
const referral = "“Our tailor needs to see this before we promise.”"
const refusal = "“I'm sorry, this can't be altered that way.”"

test "the clerk only promises a yes, and is given the reason for anything else" {
  (answer, said, reason) = each(
    ("No lining", acceptance, ""),
    ("Silk, satin or velvet", referral, "The old stitch lines may show in this cloth."),
    ("Beaded", referral, "Leather and beading are special work, which the tailor has to price."),
    ("Leather or suede", refusal, "Leather keeps its old needle holes, so it can't be let out."),
  )
  tab = open_tab("/")
  let_out_waist(tab, `1"`, `1"`, `1"`)
  tab.click(answer)
  expect tab.is_visible(said) and shown(tab, ".reason").join(" ") == reason
}

test "a clerk who isn't sure gets an estimate, and is told what the tailor has to check" {
  tab = open_tab("/")
  take_in_waist(tab)
  tab.click(css("label:last-child > [name=question-lining]"))
  expect headline(tab) == "Ask the tailor" and shown(tab, ".total") == ["Estimate $18.00"]
  expect shown(tab, ".reason") == ["The tailor needs to check the lining."]
}

test "working buttonholes send a sleeve to the tailor, unless the customer settles for less" {
  tab = open_tab("/")
  take_in_waist(tab)
  click_each(tab, ["Sleeve length: Too long", "Working buttonholes"])
  expect headline(tab) == "Ask the tailor"
  expect shown(tab, ".finding .verdict") == ["Yes", "Ask the tailor"]
  tab.click(`Settle for 1/2"`)
  expect headline(tab) == "Yes"
  expect shown(tab, ".finding h3") == [`Waist: take in 1"`, `Sleeve length: take up 1/2"`]
}

test "a seam that's out of reach isn't mistaken for a change that's too large" {
  tab = open_tab("/")
  let_out_waist(tab, `1/2"`, `2"`, "Can't get at it")
  expect shown(tab, ".reason") == ["It depends on cloth that you couldn't get at."]
  tab.type("Waist: by how much", "10")
  expect shown(tab, ".reason")
    == ["That's more than it can take and keep its shape, so it would need recutting."]
}

test "a job that's partly a no is still an estimate while the rest waits for the tailor" {
  tab = open_tab("/")
  click_each(tab, ["Waist: Too tight", "Upper arms: Too loose", "Leather or suede", "No lining"])
  expect tab.is_visible("“We can't do all of it, and I'd have to ask about the rest.”")
  expect headline(tab) == "No" and shown(tab, ".total") == ["Estimate $46.00"]
}
