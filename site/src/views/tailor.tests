import test_tabs { BrowserTab, css, open_tab }
import ../clerk {
  click_each, go_to, let_out_waist, listed, measure_all, open_ticket, say_yes, set_price, shown,
  ticket_head, wool, write_satin_dress,
}

with test_tabs

// All that the ticket says, apart from its controls.
fn sheet(tab: BrowserTab) -> List<Text> {
  parts = ".headline, .alert, .since, .tag, .doubt, .finding > :not(.controls), .piecing, .receipt"
  shown(tab, ".ticket :is({parts})")
}

fn pins(tab: BrowserTab) -> List<Text> { shown(tab, ".ticket .pins li > :first-child") }

fn answers(tab: BrowserTab) -> List<Text> { shown(tab, ".ticket :is(.verdict, .offer)") }

fn changes(tab: BrowserTab) -> List<Text> { shown(tab, ".since p") }

fn extras(tab: BrowserTab) -> List<Text> {
  lines =
    shown(tab, ".ticket .receipt :is(.work, small, .price)").chunks(3).map(it => it.join(", "))
  lines.filter(line => line.starts_with("Tailor's work"))
}

const columns: List<Text> = ["Answers", "Quote"]

test "a yes without a proper price is refused with a reason, and saves nothing" {
  tab = open_tab("/")
  write_satin_dress(tab)
  written = tab.stored(:unsent, "tickets")
  expect shown(tab, ".no-price") == []
  say_yes(tab, "Bust", each("", "-1", "10000", "9999.01", "abc"))
  expect shown(tab, ".no-price") == ["A yes needs an extra price, from $0 to $9,999."]
  expect tab.stored(:unsent, "tickets") == written
  expect ticket_head(tab) == "Ask the tailor Estimate $77.00"

  say_yes(tab, "Bust", "9,999")
  expect ticket_head(tab) == "Yes Total $10,076.00"
}

test "a yes is quoted at the ticket's own prices, and withdrawing it gives the ticket back" {
  tab = open_tab("/")
  write_satin_dress(tab)
  (written, stored, pinned) = (sheet(tab), tab.stored(:unsent, "tickets"), pins(tab))
  expect tab.count(css(".controls")) == 1
  set_price(open_tab("/"), "Resew both side seams", "50")
  say_yes(tab, "Bust", "15")
  expect ticket_head(tab) == "Yes Total $92.00" and pins(tab) == pinned
  expect extras(tab) == ["Tailor's work, For the bust, $15.00"]
  expect changes(tab) == ["The total was $77.00."]
  expect shown(tab, ".ticket :is(.ruling, .reason)") == ["The tailor says yes."]
  tab.click("Close")
  go_to(tab, "Tickets")
  expect listed(tab, columns) == ["Yes | $92.00"]

  tab.reload()
  open_ticket(tab, "No name", 1)
  tab.click("Close")
  go_to(tab, "Tickets")
  expect listed(tab, columns) == ["Yes | $92.00"]
  click_each(tab, ["No name, ticket 1", "Bust: Withdraw"])
  expect sheet(tab) == written and tab.stored(:unsent, "tickets") == stored
}

test "the list's filter leaves a ticket out once nothing waits" {
  tab = open_tab("/")
  write_satin_dress(tab)
  say_yes(tab, "Bust", "15")
  tab.click("Close")
  write_satin_dress(tab)
  tab.click("Close")
  go_to(tab, "Tickets")
  expect listed(tab, columns) == ["Yes Ask the tailor | $77.00", "Yes | $92.00"]
  tab.click("Filter by Answers")
  tab.click(css("[role=menuitemcheckbox], [role=option], label", showing: "Ask the tailor"))
  expect listed(tab, ["Quote"]) == ["$77.00"]
}

test "a no takes away its pins, its charges and its notice, and the rest is pinned afresh" {
  tab = open_tab("/")
  write_satin_dress(tab)
  expect tab.count(css(".ticket .piecing")) == 1
  tab.type("Bust: Extra price", each("", "abc", "15"))
  tab.type("Bust: Remark", " The satin is too worn ")
  tab.click("Bust: Say no")
  expect ticket_head(tab) == "No Total $64.00" and answers(tab) == ["No", "Yes", "Yes"]
  expect pins(tab) == [`Each back dart, 3/16" in`, `Hem, 2 1/2" up`]
  expect shown(tab, ".ticket :is(.doubt, .tag)")
    == ["✕", "✕", "✕", `3/16" in`, `3/16" in`, `2 1/2" up`]
  expect shown(tab, ".ticket :is(.ruling, .piecing, .work)") == [
    "The tailor says no. “The satin is too worn”",
    "Open and close the lining",
    "Deepen both back darts",
    "Sew a new hem",
    "Rehem the lining",
  ]
}

test "an answer is changed from what it was, with its reasons in sight" {
  tab = open_tab("/")
  write_satin_dress(tab)
  tab.type("Bust: Remark", "Steam it first")
  say_yes(tab, "Bust", "15")
  tab.click("Bust: Change the answer")
  expect (tab.value("Bust: Extra price"), tab.value("Bust: Remark")) == ("15.00", "Steam it first")
  expect shown(tab, ".asked")
    == ["First asked because: The old stitch lines may show in this cloth."]
  tab.type("Bust: Extra price", "99")
  tab.click("Cancel")
  expect ticket_head(tab) == "Yes Total $92.00"
  tab.click("Bust: Change the answer")
  say_yes(tab, "Bust", "20.50")
  expect shown(tab, ".ticket :is(.ruling, .total)")
    == ["The tailor says yes. “Steam it first”", "Total $97.50"]
}

test "a yes leaves its neighbor waiting, and a no frees it, though it can still be refused" {
  tab = open_tab("/")
  click_each(tab, ["Trousers", "Seat: Too tight", "Thighs: Too loose", "Thighs: more", wool])
  measure_all(tab, "Seat", `1"`)
  click_each(tab, ["No lining", "Write the ticket"])
  expect ticket_head(tab) == "Ask the tailor Estimate $53.00"
  say_yes(tab, "Thighs", "0")
  expect answers(tab) == ["Ask the tailor", `Offered instead: 3/4"`, "Yes"]
  expect ticket_head(tab) == "Ask the tailor Estimate $53.00" and extras(tab) == []
  expect tab.count(css(".since")) == 0

  click_each(tab, ["Thighs: Change the answer", "Thighs: Say no"])
  expect answers(tab) == ["Yes", "No", `Offered instead: 1"`]
  expect pins(tab) == [`Center back seam, 1/2" out`] and ticket_head(tab) == "No Total $23.00"
  click_each(tab, ["Seat: Answer anyway", "Seat: Say no"])
  expect changes(tab) == ["The total was $53.00.", "Pins removed at the seat and thighs."]
  tab.click("Close")
  go_to(tab, "Tickets")
  expect listed(tab, columns) == ["No | Not priced"]
}

fn long_loose_jacket(browser: Str) -> BrowserTab {
  tab = open_tab("/", browser: browser)
  click_each(tab, ["Waist: Too loose", "Sleeve length: Too long", wool, "Lined"])
  tab.type("Waist: by how much", "18")
  click_each(tab, ["Working buttonholes", "Write the ticket"])
  tab
}

test "a yes is pinned past the limits and beside buttonholes, in either order" {
  tab = long_loose_jacket("one")
  expect ticket_head(tab) == "Ask the tailor" and pins(tab) == []
  say_yes(tab, "Waist", "40")
  expect pins(tab) == [`Center back seam, 3/4" in`, `Each side seam, 3/4" in`]
  expect ticket_head(tab) == "Ask the tailor Estimate $98.00"
  say_yes(tab, "Sleeve length", "60")
  expect shown(tab, ".ticket .tag") == [`3/4" in`, `3/4" in`, `3/4" in`, `1" up`, `1" up`]
  expect ticket_head(tab) == "Yes Total $206.00" and answers(tab) == ["Yes", "Yes"]
  expect extras(tab)
    == ["Tailor's work, For the waist, $40.00", "Tailor's work, For the sleeve length, $60.00"]
  expect changes(tab) == ["It wasn't priced.", "Pins added at the waist and sleeve length."]

  other = long_loose_jacket("another")
  say_yes(other, "Sleeve length", "60")
  say_yes(other, "Waist", "40")
  expect sheet(other) == sheet(tab)
}

test "a yes goes past the limits only where there's cloth, and the page's no can't be answered" {
  tab = open_tab("/")
  click_each(tab, ["Trousers", "Waist: Too tight", wool, "No lining"])
  tab.type("Waist: by how much", "14")
  tab.type("Waist: Center back seam", `2"`)
  tab.type("Waist: Left side seam", `5/8"`)
  tab.type("Waist: Right side seam", `1"`)
  tab.click("Write the ticket")
  say_yes(tab, "Waist", "20")
  expect pins(tab) == [`Center back seam, 1 1/4" out`, `Each side seam, 1/4" out`]
  expect shown(tab, ".ticket :is(.piecing, .total)")
    == ["The waistband may need a piece of other cloth, at no extra charge.", "Total $81.00"]

  tab.click("Revise")
  tab.type("Waist: by how much", "18")
  tab.click("Update ticket 1")
  expect ticket_head(tab) == "No" and tab.count(css(".controls, .update-first, .ruling")) == 0
}

test "a yes waits for the folds to be measured, and for what's “Not sure”, but a no doesn't" {
  (fold, lining, missing) = each(
    (
      "Can't get at it",
      "Lined",
      "The folds need measuring at the center back seam, left side seam and right side seam.",
    ),
    (`1"`, "Not sure", "The answer about the lining is “Not sure”."),
  )
  tab = open_tab("/")
  let_out_waist(tab, fold, fold, fold)
  tab.click(css("fieldset:nth-of-type(2) label", text: lining))
  tab.click("Write the ticket")
  expect tab.is_disabled("Waist: Say yes")
  expect shown(tab, ".missing")
    == ["A yes can't be given yet. {missing} Choose Revise to fill that in."]
  tab.click("Waist: Say no")
  expect ticket_head(tab) == "No"

  click_each(tab, ["Waist: Withdraw", "Revise", "Lined"])
  measure_all(tab, "Waist", `1"`)
  tab.click("Update ticket 1")
  expect ticket_head(tab) == "Yes Total $35.00" and tab.count(css(".controls")) == 0
}

test "two tabs that answer different complaints keep both answers" {
  (first, second) = (open_tab("/"), open_tab("/"))
  click_each(first, ["A bridesmaid's satin dress", "Beaded", "Write the ticket"])
  open_ticket(second, "No name", 1)
  second.type("Waist: Extra price", "5")
  say_yes(first, "Bust", "15")
  second.click("Waist: Say yes")
  expect shown(first, ".ticket :is(.verdict, .total)")
    == ["Yes", "Yes", "Ask the tailor", "Estimate $97.00"]
}

test "the printout has the tailor's answer and what it changed, but none of the controls" {
  set_time_limit(120s)
  tab = open_tab("/")
  write_satin_dress(tab)
  tab.set_printing(true)
  expect not tab.is_visible("Bust: Say no") and not tab.is_visible("Bust: Remark")
  tab.set_printing(false)
  tab.type("Bust: Remark", "The satin is too worn")
  tab.click("Bust: Say no")
  for is_printing in [true, false] {
    tab.set_printing(is_printing)
    expect tab.is_visible("Bust: Withdraw") != is_printing
    expect shown(tab, ".ticket :is(.since p, .ruling, .total)") == [
      "The total was $77.00.",
      "Pins moved at the waist.",
      "Pins removed at the bust.",
      "The tailor says no. “The satin is too worn”",
      "Total $64.00",
    ]
  }
}

test "the tailor can answer on a phone, and nothing runs off the side" {
  set_time_limit(120s)
  tab = long_loose_jacket("phone")
  tab.resize(320, 640)
  tab.type("Waist: Remark", "recut".repeat(40))
  say_yes(tab, "Waist", "abc")
  expect tab.count(css(".no-price")) == 1 and not tab.overflows_horizontally(css(".ticket"))
  say_yes(tab, "Waist", "40")
  expect ticket_head(tab) == "Ask the tailor Estimate $98.00"
  expect not tab.overflows_horizontally(css(".ticket"))
  tab.click("Waist: Withdraw")
  expect ticket_head(tab) == "Ask the tailor"
}

test "the sign that there's more below doesn't cover the control that has the focus" {
  set_time_limit(120s)
  tab = open_tab("/")
  write_satin_dress(tab)
  for height in 500..=700 by 20 {
    tab.resize(1280, height)
    tab.scroll_by(css(".ticket"), 0.0, -9000.0)
    tab.focus("Bust: Extra price")
    tab.press("tab")
    expect tab.is_focused("Bust: Say yes")
    button = tab.bounding_box("Bust: Say yes")
    expect button.y + button.height <= tab.bounding_box(css(".more span")).y
  }
}
