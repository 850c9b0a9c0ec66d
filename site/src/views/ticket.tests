// Writing a ticket, and what it shows and prints.
import test_tabs { css, open_tab }
import ../clerk { click_each, headline, let_out_waist, shown, take_in_waist }

with test_tabs

test "a ticket has all that the tailor needs, and the counter is cleared" {
  tab = open_tab("/")
  let_out_waist(tab, `1"`, "Can't get at it", "Not measured")
  tab.type("Customer's name", "Ada Okafor")
  tab.type("Phone", "555 0142")
  tab.type("Note for the tailor", "Wedding on Saturday")
  tab.click("Write the ticket")

  expect shown(tab, ".ticket h2") == ["No. 1 · Ada Okafor", "Yes"]
  expect shown(tab, ".ticket .facts span").last() == "555 0142"
  expect shown(tab, ".ticket .tag") == [`1/2" out`]
  expect shown(tab, ".ticket .total") == ["Total $35.00"]
  expect shown(tab, ".ticket .notes p")
    == ["Material: Wool, cotton or a blend", "Lining: Lined", "Wedding on Saturday"]
  expect shown(tab, ".ticket .found") == [
    `Folded inside: center back seam 1", left side seam out of reach, right side seam not measured.`,
  ]

  tab.click("Close")
  expect headline(tab) == "No answer yet"
  take_in_waist(tab)
  expect tab.value("Customer's name") == ""
}

test "a ticket can't be written before there's an answer" {
  tab = open_tab("/")
  tab.click("Waist: Too tight")
  tab.press_in("Customer's name", "enter")
  expect tab.is_disabled("Write the ticket") and shown(tab, ".ticket h2") == []
}

test "a printed ticket has neither its buttons nor the page behind it" {
  tab = open_tab("/")
  take_in_waist(tab)
  tab.click("Write the ticket")
  expect tab.is_visible("Print") and tab.is_visible(css(".interview"))
  tab.set_printing(true)
  expect not tab.is_visible("Print") and not tab.is_visible(css(".interview"))
  expect shown(tab, ".ticket .total") == ["Total $30.00"]
}

test "a ticket says that there's more below just while its end is out of sight" {
  set_time_limit(120s)
  tab = open_tab("/")
  click_each(tab, ["A jacket that won't button", "Write the ticket"])
  expect tab.bounding_box(css(".ticket .total")).y > 800.0 and tab.is_visible("More below")
  tab.set_printing(true)
  expect not tab.is_visible("More below")
  tab.set_printing(false)

  tab.scroll_by(css(".ticket"), 0.0, 9000.0)
  expect tab.bounding_box(css(".ticket .total")).y < 750.0 and not tab.is_visible("More below")
  tab.resize(360, 740)
  expect tab.is_visible("More below")
  tab.resize(1280, 1200)
  expect not tab.is_visible("More below")
}
