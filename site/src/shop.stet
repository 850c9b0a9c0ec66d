// The shop's tickets. Every tab shares them, once they're saved.
import storage
import widgets/toasts
import ./rules/backlog { Backlog, Bookmark }
import ./rules/book { Book, Ticket }
import ./rules/garment { Zone }
import ./rules/ruling { Ruling }
import ./shelf
import ./words/ticket_words { upset_label }

// A tab's own storage outlasts a reload, and has room even when the shared storage is full.
live backlog = storage.slot("backlog", Backlog(), area: :tab, shows_notice: false)

pub live tickets = if @unsaved.is_empty() { shelf.book.tickets } else { own_book().tickets }
pub live unsaved = @backlog.value.changes.keys().sorted()
pub live would_reload_lose_tickets = @backlog.has_failed
pub live are_tickets_unreadable = shelf.is_unreadable

pub fn bookmark(number: Int) -> Bookmark { @backlog.value.bookmark(number) }

pub fn number_at(bookmark: Bookmark) -> Int { @backlog.value.number_at(bookmark) }

fn own_book() -> Book { @backlog.value.over(shelf.book) }

pub fn add_ticket(ticket: Ticket) -> Int {
  catch_up()
  var book = own_book()
  number = book.add(ticket)
  keep(number, ticket)
  number
}

pub fn put_ticket(at: Bookmark, ticket: Ticket, seen: Ticket?) -> Int {
  catch_up()
  number = number_at(at)
  var book = own_book()
  given = book.put(number, ticket, seen)
  keep(given, ticket)
  if given != number {
    warn(
      "Ticket {number} has changed meanwhile, so this one is now ticket {given}. Check them both."
    )
  }

  given
}

pub fn answer_ticket(at: Bookmark, zone: Zone, ruling: Ruling?) {
  catch_up()
  number = number_at(at)
  var book = own_book()
  if book.answer(number, zone, ruling) {
    keep(number, book.tickets.get(number), is_answer: true)
  } else {
    warn(upset_label(number, :answer_dropped))
  }
}

pub action remove_ticket(at: Bookmark) {
  overlap if running

  catch_up()
  number = number_at(at)
  ticket = copy @tickets.get(number) else return
  keep(number, none)
  if await toasts.show_with_button("Ticket {number} was removed.", "Undo") {
    _ = put_ticket(bookmark(number), ticket, none)
  }
}

pub fn save_tickets() {
  catch_up()
  save_backlog(@backlog.value)
}

fn keep(number: Int, take now: Ticket?, is_answer: Bool = false) {
  var waiting = copy @backlog.value
  waiting.note(number, now, shelf.book, is_answer)
  save_backlog(waiting)
}

// Removals go first, since they make room. Then it saves as many tickets as fit.
fn save_backlog(take waiting: Backlog) {
  numbers = waiting.changes.keys().sorted()
  _ = save_changes(waiting, numbers.filter(it => not waiting.has_ticket(it)))
  for number in numbers.filter(it => waiting.has_ticket(it)) {
    // Saving a new ticket would count the numbers below it as given, so those can't be passed over.
    if not save_changes(waiting, [number]) and number > shelf.book.last_number { break }
  }

  settle(waiting)
}

fn save_changes(waiting: Backlog, numbers: [Int]) -> Bool {
  if numbers.is_empty() { return true }
  var book = copy shelf.book
  for number in numbers { waiting.apply(number, edit book) }
  shelf.save(book)
}

// Nothing is saved here. Tabs that all heard of the same room would save at the same instant.
task follow_other_tabs {
  restart on shelf.book

  settle(@backlog.value)
}

fn catch_up() {
  shelf.read_again()
  settle(@backlog.value)
}

// Keeps what's still to be saved, and says what another tab's saves have done to it.
fn settle(take waiting: Backlog) {
  for (number, upset) in waiting.catch_up(shelf.book) { warn(upset_label(number, upset)) }
  if waiting != @backlog.value or @backlog.has_failed { @backlog.set(waiting) }
}

fn warn(text: Str) { toasts.show(text, kind: :warning, duration: 0s) }
