// The page as a whole.
import test_tabs { css, open_tab }
import ./clerk { click_each, go_to, headline, let_out_waist, listed, shown, wool }

with test_tabs

test "README.md's example runs as shown" {
  tab = open_tab("/")
  click_each(tab, ["Trousers", "Leg length: Too long", "Leg length: more", "Leg length: more"])
  expect shown(tab, "output") == [`1 1/2"`]
  click_each(tab, [wool, "No lining", "Plain hems"])
  expect headline(tab) == "Yes"
  expect shown(tab, ".pins li > :first-child, .total")
    == [`Each leg hem, 1 1/2" up`, "Total $14.00"]

  tab.type("Customer's name", "Ada")
  tab.click("Write the ticket")
  expect shown(tab, ".ticket h2") == ["No. 1 · Ada", "Yes"] and tab.is_visible("Print")
  tab.click("Close")
  go_to(tab, "Tickets")
  expect listed(tab, ["No.", "Customer", "Quote"]) == ["1 | Ada | $14.00"]
}

test "on a phone, the answer stays in sight and nothing runs off the side" {
  set_time_limit(120s)
  tab = open_tab("/")
  tab.resize(360, 740)
  let_out_waist(tab, `5/8"`, `1"`, `1/2"`)
  expect shown(tab, ".answer-bar :is(.verdict, strong)") == ["Yes", "Total $63.00"]
  expect 0.0 < tab.bounding_box(css(".answer-bar")).y < 700.0
  expect not tab.overflows_horizontally(css("html"))
  tab.click("See why")
  expect -1.0 < tab.bounding_box(css(".result")).y < 200.0

  tab.click("Write the ticket")
  expect not tab.overflows_horizontally(css(".ticket"))
  tab.click("Close")
  for screen in ["Tickets", "Prices"] {
    go_to(tab, screen)
    expect not tab.overflows_horizontally(css("html"))
  }
}

test "no run of clicks makes the page panic" {
  set_time_limit(120s)
  tab = open_tab("/")
  tab.click(
    each("A jacket that won't button", "Trousers a size too small", "A bridesmaid's satin dress")
  )
  tab.run_random_steps(80)
}
