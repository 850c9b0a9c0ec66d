// What becomes of the tailor's answers when the clerk changes the ticket.
import test_tabs { BrowserTab, css, open_tab }
import ../clerk {
  click_each, headline, listed, open_ticket, say_yes, shown, ticket_head, wool, write_satin_dress,
}

with test_tabs

const lapse =
  "The tailor's answer for the bust no longer stands, and updating the ticket will drop it."

fn approved_dress() -> BrowserTab {
  tab = open_tab("/")
  write_satin_dress(tab)
  say_yes(tab, "Bust", "15")
  tab
}

test "a yes stands through a revision of something else, and is then what the clerk last saved" {
  tab = approved_dress()
  tab.click("Revise")
  tab.type("Phone", "555 0142")
  tab.type("Length: by how much", "12")
  if each(false, true) { tab.reload() }
  expect headline(tab) == "Yes"
  expect shown(tab, ".lapsed, .ruling, .total") == ["The tailor says yes.", "Total $92.00"]
  tab.click("Update ticket 1")
  expect shown(tab, ".ticket :is(.since, .ruling, .total)")
    == ["The tailor says yes.", "Total $92.00"]

  updated = tab.stored(:unsent, "tickets")
  tab.click("Bust: Withdraw")
  expect ticket_head(tab) == "Ask the tailor Estimate $77.00"
  expect shown(tab, ".since p") == ["The total was $92.00."]
  say_yes(tab, "Bust", "15")
  expect tab.stored(:unsent, "tickets") == updated
}

test "a yes lapses with its amount, but only once the ticket is updated, and then for good" {
  tab = approved_dress()
  click_each(tab, ["Revise", "Bust: less"])
  expect shown(tab, ".result .lapsed") == [lapse] and shown(tab, "form .lapsed") == [lapse]
  expect shown(tab, ".ruling, .total") == ["Estimate $77.00"]
  tab.click("Bust: more")
  expect shown(tab, ".lapsed, .total") == ["Total $92.00"]
  click_each(tab, ["Bust: less", "Stop revising"])
  expect shown(tab, ".lapsed") == []
  open_ticket(tab, "No name", 1)
  expect ticket_head(tab) == "Yes Total $92.00"

  click_each(tab, ["Revise", "Bust: less", "Update ticket 1"])
  expect ticket_head(tab) == "Ask the tailor Estimate $77.00"
    and shown(tab, ".since, .ruling") == []
  click_each(tab, ["Revise", "Bust: more"])
  expect shown(tab, ".lapsed, .ruling, .total") == ["Estimate $77.00"]
}

test "the counter says that an answer has lapsed even if its complaint no longer waits, or has gone" {
  tab = approved_dress()
  click_each(tab, ["Revise", each(wool, "Bust: Fits", "Skirt")])
  expect shown(tab, ".result :is(.lapsed, .ruling)") == [lapse]
}

test "the next customer's dress doesn't get the tailor's answer for the last one" {
  tab = approved_dress()
  click_each(tab, ["Revise", "Update ticket 1", "Close"])
  write_satin_dress(tab)
  expect ticket_head(tab) == "Ask the tailor Estimate $77.00"
}

test "if the tailor answers during a revision, both tickets are kept, and the clerk is told" {
  (clerks, tailors) = (open_tab("/"), open_tab("/"))
  write_satin_dress(clerks)
  clerks.click("Revise")
  open_ticket(tailors, "No name", 1)
  say_yes(tailors, "Bust", "15")
  clerks.click("Update ticket 1")
  expect clerks.screen().contains("Ticket 1 has changed meanwhile, so this one is now ticket 2.")
  expect ticket_head(clerks) == "Ask the tailor Estimate $77.00"

  tailors.click("Close")
  expect listed(tailors, ["No.", "Quote"]) == ["2 | $77.00", "1 | $92.00"]
  tailors.click("No name, ticket 1")
  expect shown(tailors, ".ruling") == ["The tailor says yes."]
}

test "what the tailor has typed is cleared if the clerk changes that complaint, and only then" {
  (clerks, tailors) = (open_tab("/"), open_tab("/"))
  write_satin_dress(clerks)
  open_ticket(tailors, "No name", 1)
  tailors.type("Bust: Extra price", "15")
  click_each(clerks, ["Revise", "Length: more", "Update ticket 1"])
  expect tailors.value("Bust: Extra price") == "15"
  click_each(clerks, ["Revise", "Bust: less", "Update ticket 1"])
  tailors.click("Bust: Say yes")
  expect tailors.count(css(".no-price")) == 1
    and ticket_head(tailors) == "Ask the tailor Estimate $77.00"
}

test "a removed ticket comes back with its answers" {
  tab = approved_dress()
  click_each(tab, ["Remove", "Undo"])
  open_ticket(tab, "No name", 1)
  expect shown(tab, ".since p, .ruling") == ["The total was $77.00.", "The tailor says yes."]
}
