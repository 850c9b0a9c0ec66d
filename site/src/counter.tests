import test_tabs { open_tab, role, wait }
import ./clerk { click_each, headline, let_out_waist, open_ticket, shown, take_in_waist }

with test_tabs

test "the examples give a yes, a no and a question for the tailor" {
  (label, verdict, total) = each(
    ("A jacket that won't button", "Yes", "Total $127.00"),
    ("Trousers a size too small", "No", "Total $20.00"),
    ("A bridesmaid's satin dress", "Ask the tailor", "Estimate $77.00"),
  )
  tab = open_tab("/")
  tab.click(label)
  expect headline(tab) == verdict and shown(tab, ".total") == [total]
}

test "an interview outlasts a reload, and stays in its own tab" {
  tab = open_tab("/")
  let_out_waist(tab, `5/8"`, `1"`, `1/2"`)
  tab.reload()
  expect shown(tab, ".total") == ["Total $63.00"] and tab.is_checked("Lined")
  expect headline(open_tab("/")) == "No answer yet"
}

test "an interview that's cleared by mistake can be brought back" {
  tab = open_tab("/")
  take_in_waist(tab)
  tab.click(each("Start over", "Dress"))
  expect headline(tab) == "No answer yet"
  tab.click("Undo")
  expect headline(tab) == "Yes" and tab.is_checked("Jacket") and not tab.is_visible("Undo")
}

test "undoing doesn't lose what was entered since" {
  tab = open_tab("/")
  take_in_waist(tab)
  click_each(tab, ["Dress", "Bust: Too loose", "Undo"])
  expect shown(tab, ".finding h3") == [`Waist: take in 1"`]
  tab.click("Undo")
  expect shown(tab, ".finding h3") == [`Bust: take in 1"`]
}

test "a customer who leaves after a change of garment can be cleared from the counter" {
  tab = open_tab("/")
  take_in_waist(tab)
  tab.type("Phone", "555 0142")
  click_each(tab, ["Dress", "Start over"])
  take_in_waist(tab)
  expect tab.value("Phone") == ""
}

test "whatever clears the counter, anything that was typed there can be brought back" {
  field = each("Customer's name", "Phone", "Note for the tailor")
  clearing = each("Revise", "A jacket that won't button", "Start over")
  tab = open_tab("/")
  take_in_waist(tab)
  click_each(tab, ["Write the ticket", "Close"])
  take_in_waist(tab)
  tab.type(field, "555")
  tab.click("Dress")
  wait(1m)

  if clearing == "Revise" { open_ticket(tab, "No name", 1) }

  click_each(tab, [clearing, role(:button, "Undo"), "Bust: Too loose"])
  expect tab.value(field) == "555"
}

test "a revision that an earlier version began without recording its ticket replaces nothing" {
  tab = open_tab("/")
  take_in_waist(tab)
  click_each(tab, ["Write the ticket", "Revise", "Chest: Too loose"])
  interview = tab.stored(:tab, "interview") else panic("no interview was saved")
  tab.store(:tab, "interview", interview.cut_text(`,"seen"`).0 + "}}")
  tab.reload()
  tab.click("Update ticket 1")
  expect tab.screen().contains("Ticket 1 has changed meanwhile, so this one is now ticket 2.")
}
