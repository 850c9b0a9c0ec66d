// The shop's tickets. Every tab shares them, once they're saved.
import storage
import widgets/toasts
import ./rules/backlog { Backlog }
import ./rules/book { Book, Ticket }
import ./rules/garment { Zone }
import ./rules/ruling { Ruling }
import ./screens
import ./shelf
import ./words/ticket_words { upset_label }

// A tab's own storage outlasts a reload, and has room even when the shared storage is full.
live backlog = storage.slot("backlog", Backlog(), area: :tab, shows_notice: false)

pub live tickets = if @unsaved.is_empty() { shelf.book.tickets } else { own_book().tickets }
pub live unsaved = @backlog.value.changes.keys().sorted()
pub live would_reload_lose_tickets = @backlog.has_failed
pub live are_tickets_unreadable = shelf.is_unreadable

// An unsaved ticket's number can change. To keep track of one, note `move_count` with its number.
pub live move_count = @backlog.value.moves.size

pub fn number_now(number: Int, move_count_then: Int) -> Int {
  @backlog.value.follow(number, move_count_then)
}

fn own_book() -> Book { @backlog.value.over(shelf.book) }

pub fn add_ticket(ticket: Ticket) -> Int {
  catch_up()
  var book = own_book()
  number = book.add(ticket)
  keep(number, ticket)
  number
}

pub fn put_ticket(shown: Int, ticket: Ticket, seen: Ticket?) -> Int {
  number = catch_up_with(shown)
  var book = own_book()
  given = book.put(number, ticket, seen)
  keep(given, ticket)
  if given != number {
    warn(
      "Ticket {number} has changed meanwhile, so this one is now ticket {given}. Check them both."
    )
  }

  given
}

pub fn answer_ticket(shown: Int, zone: Zone, ruling: Ruling?) {
  number = catch_up_with(shown)
  var book = own_book()
  if book.answer(number, zone, ruling) {
    keep(number, book.tickets.get(number), is_answer: true)
  } else {
    warn(upset_label(number, :answer_dropped))
  }
}

pub action remove_ticket(shown: Int) {
  overlap if running

  number = catch_up_with(shown)
  ticket = copy @tickets.get(number) else return
  keep(number, none)
  if await toasts.show_with_button("Ticket {number} was removed.", "Undo") {
    _ = put_ticket(number, ticket, none)
  }
}

pub fn save_tickets() {
  catch_up()
  save_backlog(@backlog.value)
}

fn keep(number: Int, take now: Ticket?, is_answer: Bool = false) {
  var waiting = copy @backlog.value
  waiting.note(number, now, shelf.book, is_answer)
  save_backlog(waiting)
}

// Removals go first, since they make room. Then it saves as many tickets as fit.
fn save_backlog(take waiting: Backlog) {
  numbers = waiting.changes.keys().sorted()
  _ = save_changes(waiting, numbers.filter(it => not waiting.has_ticket(it)))
  for number in numbers.filter(it => waiting.has_ticket(it)) {
    // Saving a new ticket would count the numbers below it as given, so those can't be passed over.
    if not save_changes(waiting, [number]) and number > shelf.book.last_number { break }
  }

  settle(waiting)
}

fn save_changes(waiting: Backlog, numbers: [Int]) -> Bool {
  if numbers.is_empty() { return true }
  var book = copy shelf.book
  for number in numbers { waiting.apply(number, edit book) }
  shelf.save(book)
}

// Nothing is saved here. Tabs that all heard of the same room would save at the same instant.
task follow_other_tabs {
  restart on shelf.book

  settle(@backlog.value)
}

fn catch_up() {
  shelf.read_again()
  settle(@backlog.value)
}

// Returns the number that the ticket which was shown under this one then has.
fn catch_up_with(shown: Int) -> Int {
  before = copy @move_count
  catch_up()
  number_now(shown, before)
}

// Keeps what's still to be saved, and says what another tab's saves have done to it.
fn settle(take waiting: Backlog) {
  for (number, upset) in waiting.catch_up(shelf.book) { warn(upset_label(number, upset)) }

  if screens.open_ticket is some(number) {
    screens.show_ticket(waiting.follow(number, @move_count))
  }

  if waiting != @backlog.value or @backlog.has_failed { @backlog.set(waiting) }
}

fn warn(text: Str) { toasts.show(text, kind: :warning, duration: 0s) }
