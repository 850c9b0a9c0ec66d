// Leather and suede keep a pin's holes.
import json
import test_tabs { BrowserTab, css, open_tab }
import ../clerk { click_each, go_to, headline, say_yes, shown, ticket_head }
import ../rules/book { Customer, Ticket }
import ../rules/quote { Prices }
import ../rules/samples { job_with, loose }

with test_tabs

const warning = "Don't pin leather or suede, since the holes stay. Use clips."

fn text_of(tab: BrowserTab, part: Str) -> Text { shown(tab, part).join(" ") }

fn warnings(tab: BrowserTab, part: Str) -> Int { text_of(tab, part).split_text(warning).size - 1 }

fn expect_clips(tab: BrowserTab, part: Str) {
  expect not text_of(tab, part).contains("Pin inside")
  expect not text_of(tab, part).contains("Let me pin it for you")
  expect warnings(tab, part) == 1 and shown(tab, "{part} .tag") == [`1/2" in`]
}

test "a leather jacket isn't to be pinned, at the counter, on its ticket or in print" {
  set_time_limit(120s)
  tab = open_tab("/")
  click_each(tab, ["Waist: Too loose", "Leather or suede", "Lined"])
  expect headline(tab) == "Ask the tailor" and shown(tab, ".total") == ["Estimate $30.00"]
  expect_clips(tab, ".result")
  tab.click("Write the ticket")
  expect_clips(tab, ".ticket")

  say_yes(tab, "Waist", "20")
  for is_printing in [true, false] {
    tab.set_printing(is_printing)
    expect ticket_head(tab) == "Yes Total $50.00"
    expect_clips(tab, ".ticket")
  }

  tab.click("Revise")
  expect headline(tab) == "Yes"
  expect_clips(tab, ".result")
}

test "nor is one whose ticket was saved earlier, with or without its pins" {
  job = job_with([loose(:jacket_waist, 4)], features: [:leather, :lined])
  with_pins = json.encode(Ticket(Moment.epoch(), Customer {}, job, Prices {}))
  without_pins = with_pins.cut_text(`,"promised"`).0 + "}"
  tab = open_tab("/")
  ticket = each(with_pins, without_pins)
  tab.store(:unsent, "tickets", "\{\"tickets\": [[1, {ticket}]], \"last_number\": 1}")
  go_to(tab, "Tickets")
  tab.click("No name, ticket 1")
  expect ticket_head(tab) == "Ask the tailor Estimate $30.00"
  expect_clips(tab, ".ticket")
}

test "a wool jacket is pinned" {
  tab = open_tab("/")
  click_each(tab, ["Waist: Too loose", "Wool, cotton or a blend", "Lined"])
  for part in [".result", ".ticket"] {
    if part == ".ticket" { tab.click("Write the ticket") }
    expect shown(tab, "{part} .headline")
      == ["Yes “We can alter this. Let me pin it for you.” Total $30.00"]
    expect text_of(tab, part).contains("Pin inside, through both layers, measuring from the old")
    expect warnings(tab, part) == 0
  }
}
