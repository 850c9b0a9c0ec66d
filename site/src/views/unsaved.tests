// All that happens when a save fails.
//
// Most of these tests call `set_storage_full`, which is quick. But it also refuses a removal and
// what a tab keeps for itself, as no full browser does, so a reload loses the tab's unsaved
// tickets. A test that needs those to work calls `fill_browser` instead.
import json
import random
import test_tabs { BrowserTab, css, open_tab, wait }
import ../clerk {
  click_each, enter_adas_trousers, file_interview, go_to, headline, job_columns, listed,
  open_ticket, say_yes, set_price, shown, take_in_waist, ticket_head, write_adas_trousers,
  write_satin_dress, write_ticket,
}
import ../rules/book { Book }
import ../rules/quote { Prices }
import ../rules/samples { job_with, loose }
import ../rules/ticket { Customer, Ticket }

with test_tabs

const columns: List<Text> = ["No.", "Customer", "Phone", "Quote"]
const revised_ada = "Ada | Jacket: chest and waist | Yes | $40.00"

// The list in a new tab, which has only what has really been saved.
fn saved_tickets() -> List<Text> {
  tab = open_tab("/")
  go_to(tab, "Tickets")
  listed(tab, columns)
}

// Ada's trousers are ticket 1, which couldn't be saved and is still open. There's room now.
fn failed_ticket() -> BrowserTab {
  tab = open_tab("/")
  enter_adas_trousers(tab)
  tab.set_storage_full(true)
  tab.click("Write the ticket")
  tab.set_storage_full(false)
  tab
}

// Ada's trousers are ticket 1, and an update that gives them cuffs has just failed.
fn failed_update() -> BrowserTab {
  tab = open_tab("/")
  enter_adas_trousers(tab)
  click_each(tab, ["Write the ticket", "Revise", "Turned-up cuffs"])
  tab.set_storage_full(true)
  click_each(tab, ["Update ticket 1", "Close"])
  tab
}

fn write_bos() -> BrowserTab {
  tab = open_tab("/")
  take_in_waist(tab)
  write_ticket(tab, "Bo")
  tab
}

// Fills Chromium's own storage, leaving less room than a ticket or a long note needs.
fn fill_browser(tab: BrowserTab) {
  _ = tab.bounding_box(css("main"))  // This moves the test to Chromium.
  (quota, room_for_keys) = (5 * 1024 * 1024, 300)
  tickets = tab.stored(:unsent, "tickets") else ""
  tab.store(:local, "filler", "x".repeat(quota - room_for_keys - tickets.size))
}

fn jacket_for(name: Str) -> Ticket {
  job = job_with([loose(:jacket_waist, 4)], features: [:lined])
  Ticket(Moment.epoch(), Customer { name }, job, Prices {})
}

// The browser is full, and has tickets 1996 to 2000.
fn full_shop() -> BrowserTab {
  var book = Book()
  for number in 1996..=2000 { _ = book.put(number, jacket_for("Old")) }
  tab = open_tab("/")
  tab.store(:unsent, "tickets", json.encode(book))
  fill_browser(tab)
  tab
}

fn remove_old_tickets(tab: BrowserTab) {
  for number in 1996..=2000 {
    open_ticket(tab, "Old", number)
    tab.click("Remove")
    wait(11s)  // Its Undo would cover the list.
  }
}

// Being told

test "the clerk is told if a ticket couldn't be saved, and can still print it" {
  tab = open_tab("/")
  take_in_waist(tab)
  tab.set_storage_full(true)
  tab.click("Write the ticket")
  expect tab.screen().contains("couldn't be saved") and tab.is_visible("Print")
  expect tab.has_text(css(".ticket"), "The latest tickets aren't saved")

  tab.set_storage_full(false)
  click_each(tab, ["Close", "Update ticket 1"])
  expect not tab.has_text(css(".ticket"), "The latest tickets aren't saved")
}

test "an interview stays on the counter if its ticket couldn't be saved" {
  tab = open_tab("/")
  take_in_waist(tab)
  tab.set_storage_full(true)
  write_ticket(tab, "Ada")
  expect headline(tab) == "Yes"
}

test "the tailor is told if an answer couldn't be saved" {
  tab = open_tab("/")
  write_satin_dress(tab)
  tab.set_storage_full(true)
  say_yes(tab, "Bust", "15")
  expect tab.has_text(css(".ticket"), "The latest tickets aren't saved")

  tab.set_storage_full(false)
  click_each(tab, ["Bust: Change the answer", "Bust: Say yes"])
  expect not tab.has_text(css(".ticket"), "The latest tickets aren't saved")
  tab.reload()
  open_ticket(tab, "No name", 1)
  expect ticket_head(tab) == "Yes Total $92.00"
}

test "the interview still works if the browser can't save it" {
  tab = open_tab("/")
  tab.set_storage_full(true)
  take_in_waist(tab)
  expect headline(tab) == "Yes"
}

test "a price that couldn't be saved is quoted all the same, and the clerk is told" {
  tab = open_tab("/")
  take_in_waist(tab)
  tab.set_storage_full(true)
  set_price(tab, "Open and close the lining", "14.50")
  expect shown(tab, ".total") == ["Total $32.50"] and tab.screen().contains("couldn't be saved")
}

test "a long name doesn't hide the mark" {
  set_time_limit(120s)
  tab = failed_ticket()
  tab.click("Close")
  tab.type("Customer's name", "Adaeze Okafor-Williamson, of the Riverside Amateur Dramatic Society")
  tab.set_storage_full(true)
  file_interview(tab)
  go_to(tab, "Tickets")
  (mark, cell) = (tab.bounding_box(css(".badge")), tab.bounding_box(css("tbody tr > :has(.badge)")))
  expect cell.x <= mark.x and mark.x + mark.width <= cell.x + cell.width
}

// Trying again from the counter

test "an update that's corrected and tried again leaves one ticket" {
  tab = failed_update()
  tab.set_storage_full(false)
  tab.type("Phone", "555 0199")
  file_interview(tab)
  expect saved_tickets() == ["1 | Ada | 555 0199 | $20.00"]
  expect not tab.screen().contains("changed meanwhile")
}

test "however often it's corrected and tried again, a garment has one ticket, as last filed" {
  (is_revision, corrections) = (each(false, true), each(0..8))
  tab = open_tab("/")
  enter_adas_trousers(tab)
  if is_revision { click_each(tab, ["Write the ticket", "Revise"]) }
  tab.click("Turned-up cuffs")

  // Each bit of `corrections` says whether one of the three tries has a new phone number.
  var phone = "555 0142"
  for attempt in 0..3 {
    tab.set_storage_full(attempt < 2)
    if (corrections >> attempt) % 2 == 1 {
      phone = "555 019{attempt}"
      go_to(tab, "Counter")
      tab.type("Phone", phone)
    }

    file_interview(tab)
    expect not tab.screen().contains("changed meanwhile")
    go_to(tab, "Tickets")
    expect listed(tab, columns).size == 1
  }

  expect saved_tickets() == ["1 | Ada | {phone} | $20.00"]
}

test "trying again with nothing changed keeps an answer that the tailor has given since" {
  tab = open_tab("/")
  tab.set_storage_full(true)
  write_satin_dress(tab)
  tab.set_storage_full(each(false, true))
  say_yes(tab, "Bust", "15")
  tab.set_storage_full(false)
  tab.click("Close")
  file_interview(tab)
  expect saved_tickets() == ["1 | No name |  | $92.00"]
}

type Sequel = nothing | another_try | reload | other_tab_saves

test "whatever follows a failed save, the work can be filed from the counter, and just once" {
  (is_revision, sequel) = (each(false, true), each(Sequel.all))
  tab = open_tab("/")
  take_in_waist(tab)
  if is_revision { click_each(tab, ["Write the ticket", "Revise"]) }
  tab.click("Chest: Too loose")
  tab.type("Customer's name", "Ada")
  tab.set_storage_full(true)
  for _ in 0..if sequel == :another_try { 2 } else { 1 } {
    file_interview(tab)
    expect tab.value("Customer's name") == "Ada"
  }

  tab.set_storage_full(false)
  if sequel == :other_tab_saves {
    other = open_tab("/")
    take_in_waist(other)
    write_ticket(other, "Cy")
  }

  if sequel is :reload | :other_tab_saves { tab.reload() }
  expect tab.is_visible("Customer's name") and tab.value("Customer's name") == "Ada"
  file_interview(tab)
  expect not tab.is_visible("Customer's name")

  tailor = open_tab("/")
  go_to(tailor, "Tickets")
  cy = "Cy | Jacket: waist | Yes | $30.00"
  expected: List<Text> = match sequel {
    :other_tab_saves if is_revision => ["2 | {cy}", "1 | {revised_ada}"]
    :other_tab_saves => ["2 | {revised_ada}", "1 | {cy}"]
    else => ["1 | {revised_ada}"]
  }

  expect listed(tailor, job_columns) == expected
}

test "if another can't be saved, trying again files it once, and not over the first" {
  tab = write_adas_trousers()
  click_each(tab, ["Another like this", "Turned-up cuffs"])
  tab.set_storage_full(true)
  click_each(tab, ["Write the ticket", "Close"])
  tab.set_storage_full(false)
  is_reloaded = each(false, true)
  if is_reloaded { tab.reload() }
  tab.press_in("Customer's name", "enter")
  tab.click("Close")
  tab.reload()
  go_to(tab, "Tickets")
  expect listed(tab, ["No.", "Customer", "Quote"]) == ["2 | Ada | $20.00", "1 | Ada | $14.00"]
}

test "another like a ticket that couldn't be saved doesn't take its place" {
  tab = write_adas_trousers()
  tab.click("Another like this")
  tab.set_storage_full(true)
  click_each(tab, ["Write the ticket", "Another like this", "Turned-up cuffs"])
  tab.set_storage_full(false)
  tab.click("Write the ticket")
  tab.reload()
  go_to(tab, "Tickets")
  expect listed(tab, ["No.", "Customer", "Quote"])
    == ["3 | Ada | $20.00", "2 | Ada | $14.00", "1 | Ada | $14.00"]
}

// Saving once there's room

test "the warning's button saves a ticket once there's room, and so does a change of price" {
  tab = failed_ticket()
  tab.set_storage_full(true)
  tab.click(css(".ticket .unsaved button"))
  expect tab.is_visible("That didn't work. Make more room.")
  expect tab.has_text(css(".ticket .unsaved"), "Reloading or closing this tab loses")

  tab.set_storage_full(false)
  tab.click("Close")
  if each(false, true) { tab.click("Save now") } else { set_price(tab, "Rehem both legs", "16") }
  expect saved_tickets() == ["1 | Ada | 555 0142 | $14.00"] and shown(tab, ".unsaved") == []
}

fn expect_adas_hems(tab: BrowserTab) {
  for (number, hem) in [(2001, `1 1/2" up`), (2002, `2" up`)] {
    open_ticket(tab, "Ada", number)
    tab.set_printing(true)
    expect shown(tab, ".ticket :is(.pins strong, .unsaved)") == [hem]
    tab.set_printing(false)
    tab.click("Close")
  }
}

test "tickets that couldn't be saved outlast a reload, and are saved once there's room" {
  set_time_limit(5m)
  tab = full_shop()
  enter_adas_trousers(tab)
  click_each(tab, ["Write the ticket", "Another like this"])
  tab.type("Leg length: by how much", "8")
  tab.click("Write the ticket")
  tab.reload()
  go_to(tab, "Tickets")
  expect listed(tab, columns)[..3] == [
    "2002 | Ada Not saved | 555 0142 | $14.00",
    "2001 | Ada Not saved | 555 0142 | $14.00",
    "2000 | Old |  | $30.00",
  ]
  expect tab.has_text(css(".unsaved"), "Closing this tab loses a ticket")
  expect_adas_hems(tab)

  remove_old_tickets(tab)
  other = open_tab("/")
  for either in [tab, other] {
    go_to(either, "Tickets")
    expect listed(either, columns)
      == ["2002 | Ada | 555 0142 | $14.00", "2001 | Ada | 555 0142 | $14.00"]
    expect shown(either, "[role=alert]") == []
  }

  expect_adas_hems(other)
}

test "tickets that can't be read are still warned of, and set aside, after a failed save" {
  tab = failed_ticket()
  tab.store(:unsent, "tickets", `{"tickets": [[1, {"writ`)
  tab.click("Close")
  expect tab.screen().contains("The saved tickets can't be read")
  tab.click("Save now")
  expect tab.stored(:unsent, "tickets.unread") == `{"tickets": [[1, {"writ`
  go_to(tab, "Tickets")
  expect listed(tab, columns) == ["1 | Ada | 555 0142 | $14.00"] and shown(tab, ".alert") == []
}

// When another tab has saved meanwhile

test "once another tab has made room, the next save keeps every ticket, and undoes nothing" {
  set_time_limit(5m)
  (first, second) = (full_shop(), open_tab("/"))
  enter_adas_trousers(first)
  click_each(first, ["Write the ticket", "Another like this", "Turned-up cuffs"])
  remove_old_tickets(second)
  go_to(second, "Counter")
  take_in_waist(second)
  write_ticket(second, "Bo")

  first.click("Write the ticket")
  told = first.screen()
  for tab in [first, second] {
    tab.reload()
    go_to(tab, "Tickets")
    expect listed(tab, columns) == [
      "2003 | Ada | 555 0142 | $20.00",
      "2002 | Ada | 555 0142 | $14.00",
      "2001 | Bo |  | $30.00",
    ]
  }

  expect told.contains("Number 2001 was taken meanwhile, so Ada's ticket is now ticket 2002.")
}

test "a failed update of a ticket that another tab then changes is kept once, under a new number" {
  (first, second) = (failed_update(), open_tab("/"))
  first.set_storage_full(false)
  open_ticket(second, "Ada", 1)
  second.click("Revise")
  second.type("Note for the tailor", "Worn with boots")
  click_each(second, ["Update ticket 1", "Close"])

  first.type("Phone", "555 0199")
  file_interview(first)
  go_to(second, "Tickets")
  expect listed(second, columns) == ["2 | Ada | 555 0199 | $20.00", "1 | Ada | 555 0142 | $14.00"]
  expect first.screen().contains("Ticket 1 has changed meanwhile, so your update is now ticket 2.")
  open_ticket(second, "Ada", 1)
  expect shown(second, ".ticket .note") == ["Worn with boots"]
}

test "an open ticket and its interview follow it to a new number, even from behind an Undo" {
  tab = failed_ticket()
  is_cleared = each(false, true)
  if is_cleared { tab.click("Another like this") }
  bos = write_bos()
  if is_cleared {
    tab.click("Undo")
  } else {
    expect shown(tab, ".ticket h2") == ["No. 2 · Ada", "Yes"]
    tab.click("Close")
  }

  click_each(tab, ["Turned-up cuffs", "Update ticket 2"])
  go_to(bos, "Tickets")
  expect listed(bos, columns) == ["2 | Ada | 555 0142 | $20.00", "1 | Bo |  | $30.00"]
}

test "removing an unsaved ticket spares one that has its number, even if that wasn't heard of" {
  tab = failed_ticket()
  var book = Book()
  _ = book.add(jacket_for("Bo"))
  tab.store(:unsent, "tickets", json.encode(book), is_heard: false)
  tab.click("Remove")
  go_to(tab, "Tickets")
  expect listed(tab, columns) == ["1 | Bo |  | $30.00"] and shown(tab, ".unsaved") == []
  tab.click("Undo")
  expect saved_tickets() == ["2 | Ada | 555 0142 | $14.00", "1 | Bo |  | $30.00"]
}

test "an answer that couldn't be saved joins another tab's update, on the one ticket" {
  (tailors, clerks) = (open_tab("/"), open_tab("/"))
  write_satin_dress(tailors)
  tailors.set_storage_full(true)
  say_yes(tailors, "Bust", "15")
  tailors.set_storage_full(false)
  open_ticket(clerks, "No name", 1)
  clerks.click("Revise")
  clerks.type("Phone", "555 0199")
  file_interview(clerks)
  tailors.click(css(".ticket .unsaved button"))
  go_to(clerks, "Tickets")
  expect listed(clerks, columns) == ["1 | No name | 555 0199 | $92.00"]
}

test "an answer that couldn't be saved is dropped if another tab changes its complaint" {
  (tailors, clerks) = (open_tab("/"), open_tab("/"))
  write_satin_dress(tailors)
  tailors.set_storage_full(true)
  say_yes(tailors, "Bust", "15")
  expect ticket_head(tailors) == "Yes Total $92.00" and tailors.is_visible(css(".ticket .unsaved"))

  tailors.set_storage_full(false)
  open_ticket(clerks, "No name", 1)
  click_each(clerks, ["Revise", "Bust: less", "Update ticket 1", "Close"])
  expect tailors.screen()
    .contains("Ticket 1 has changed meanwhile, so that answer wasn't saved. Check it again.")
  expect shown(tailors, ".unsaved") == []
  expect ticket_head(tailors) == "Ask the tailor Estimate $77.00"
  go_to(clerks, "Tickets")
  expect listed(clerks, columns) == ["1 | No name |  | $77.00"]
}

test "a failed update of a ticket that another tab then removes waits under a new number" {
  (first, second) = (failed_update(), open_tab("/"))
  first.set_storage_full(false)
  open_ticket(second, "Ada", 1)
  second.click("Remove")
  expect first.screen()
    .contains("Ticket 1 has changed meanwhile, so your update is now ticket 2. Check them both.")
  expect first.is_visible("Update ticket 2") and second.screen().contains("No tickets yet.")
  first.click("Save now")
  go_to(second, "Tickets")
  expect listed(second, columns) == ["2 | Ada | 555 0142 | $20.00"]
}

test "of two unsaved tickets, only the one whose number was taken gets a new one" {
  first = open_tab("/")
  first.set_storage_full(true)
  enter_adas_trousers(first)
  click_each(first, [
    "Write the ticket", "Another like this", "Turned-up cuffs", "Write the ticket",
  ])
  expect first.has_text(css(".ticket .unsaved"), "aren't saved: No. 1 and No. 2.")

  first.set_storage_full(false)
  second = write_bos()
  expect first.screen().contains("Number 1 was taken meanwhile, so Ada's ticket is now ticket 3.")
  expect shown(first, ".ticket h2") == ["No. 2 · Ada", "Yes"]
  first.click("Close")
  expect first.is_visible("Update ticket 2")
  first.click("Save now")
  go_to(second, "Tickets")
  expect listed(second, columns)
    == ["3 | Ada | 555 0142 | $14.00", "2 | Ada | 555 0142 | $20.00", "1 | Bo |  | $30.00"]
}

test "a revision doesn't erase another customer's ticket that has since been given its number" {
  (first, second) = (open_tab("/"), open_tab("/"))
  take_in_waist(first)
  first.type("Customer's name", "Ada")
  first.set_storage_full(true)
  click_each(first, ["Write the ticket", "Revise"])
  first.set_storage_full(false)
  first.click("Chest: Too loose")
  first.reload()
  take_in_waist(second)
  write_ticket(second, "Cy")
  first.click("Update ticket 1")
  go_to(second, "Tickets")
  expect listed(second, job_columns)
    == ["2 | {revised_ada}", "1 | Cy | Jacket: waist | Yes | $30.00"]
}

// What an earlier version left unsaved

// These were taken from the storage of tabs that ran an earlier version of the page.
const adas_unsaved_tab: Str = embed "adas_unsaved_tab.json"
const busy_unsaved_tab: Str = embed "busy_unsaved_tab.json"

fn reload_from(tab: BrowserTab, storage: Str) {
  kept = json.parse(storage).root()
  if kept.get("tickets") is some(book) { tab.store(:unsent, "tickets", book.json()) }
  for key in ["backlog", "interview"] { tab.store(:tab, key, kept.at(key).json()) }
  tab.reload()
}

test "an earlier version's unsaved ticket is still marked, and its interview still updates it" {
  set_time_limit(120s)
  tab = open_tab("/")
  fill_browser(tab)
  reload_from(tab, adas_unsaved_tab)
  go_to(tab, "Tickets")
  expect listed(tab, columns) == ["1 | Ada Not saved | 555 0142 | $14.00"]

  tab.store(:local, "filler", none)
  go_to(tab, "Counter")
  tab.type("Phone", "555 0199")
  click_each(tab, ["Update ticket 1", "Close"])
  for either in [tab, open_tab("/")] {
    go_to(either, "Tickets")
    expect listed(either, columns) == ["1 | Ada | 555 0199 | $14.00"]
  }
}

// It has removed 1, updated 2, put back 3, answered 4, and written 5, whose number Flo then took.
test "every kind of change that an earlier version left unsaved is kept, and can be saved" {
  tab = open_tab("/")
  reload_from(tab, busy_unsaved_tab)
  expect tab.is_visible("Update ticket 6")
  unsaved: List<Text> = [
    "6 | Ada Not saved | 555 0142 | $14.00",
    "5 | Flo | 555 0142 | $14.00",
    "4 | Ed Not saved |  | $45.00",
    "3 | Di Not saved | 555 0142 | $14.00",
    "2 | Cy Not saved | 555 0142 | $20.00",
  ]
  go_to(tab, "Tickets")
  expect listed(tab, columns) == unsaved
  tab.click("Ed, ticket 4")
  expect shown(tab, ".since p, .ruling") == ["The total was $30.00.", "The tailor says yes."]
  click_each(tab, ["Waist: Change the answer", "Cancel", "Close", "Save now"])
  expect saved_tickets() == unsaved.map(row => row.replace(" Not saved", ""))
}

// All of it at random

type Step = write | revise | remove | reload | fill | make_room

// A garment that has a ticket, whose customer's name is its own. Only one tab deals with it.
data Garment { tab: Int, name: Text, phone: Text = "0" }

// Each listed ticket's customer and phone, apart from the old ones.
fn customers(tab: BrowserTab) -> List<Text> {
  go_to(tab, "Tickets")
  rows = listed(tab, ["Customer", "Phone"]).map(it => it.replace(" Not saved", ""))
  rows.filter(it => not it.starts_with("Old")).sorted()
}

fn open_customers(tab: BrowserTab, name: Str) {
  go_to(tab, "Tickets")
  tab.click(css(".row-link", text: name))
}

fn write_for(tab: BrowserTab, garment: Garment) {
  open_ticket(tab, "Old", 2000)
  tab.click("Another like this")
  tab.type("Customer's name", garment.name)
  tab.type("Phone", garment.phone)
  click_each(tab, ["Write the ticket", "Close"])
}

test "whatever two tabs do as the browser fills and empties, each garment keeps one ticket" {
  set_time_limit(10m)
  var rng = random.new(each(1..=4)), garments = List<Garment>()
  tabs = [full_shop(), open_tab("/")]
  for count in 0..16 {
    at = rng.below(2)
    (tab, own) = (tabs[at], garments.find_last_where(it => it.tab == at))
    match (if count < 3 { Step.write } else { Step.all[rng.below(Step.all.size)] }, own) {
      (:reload, _) => tab.reload()
      (:fill, _) => fill_browser(tab)
      (:make_room, _) => tab.store(:local, "filler", none)
      (:remove, some(index)) => {
        open_customers(tab, garments.remove(index).name)
        tab.click("Remove")
      }
      (:revise, some(index)) => {
        garments[index].phone = "{count}"
        open_customers(tab, garments[index].name)
        tab.click("Revise")
        tab.type("Phone", garments[index].phone)
        tab.paste("Note for the tailor", "x".repeat(300))
        file_interview(tab)
      }
      else => {
        garments.push(Garment { tab: at, name: "C{count}" })
        write_for(tab, garments[garments.size - 1])
      }
    }

    // Toasts would cover the list.
    wait(11s)
    while tab.is_visible(css("[data-kind] button")) {
      tab.click(css("[data-kind]:first-child button"))
    }

    names = customers(tab)
    for garment in garments.filter(it => it.tab == at) {
      expect names.filter(it => it.starts_with("{garment.name} "))
        == ["{garment.name} | {garment.phone}"]
    }
  }

  tabs[0].store(:local, "filler", none)
  for at, tab in tabs {
    garments.push(Garment { tab: at, name: "Last{at}" })
    write_for(tab, garments[garments.size - 1])
  }

  expected = garments.map(it => "{it.name} | {it.phone}").sorted()
  for tab in [tabs[0], tabs[1], open_tab("/")] {
    expect customers(tab) == expected and shown(tab, ".unsaved") == []
  }
}
