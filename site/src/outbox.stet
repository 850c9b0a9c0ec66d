// This tab's changes to the tickets, which wait here until the shelf has room for them.
// To make one, call `refresh`, work it out from `book`, and `submit` it.
import storage
import widgets/toasts
import ./rules/backlog { Backlog, Bookmark, Upset }
import ./rules/book { Book }
import ./shelf
import ./words/saving_words { upset_label }

// A tab's own storage outlasts a reload, and has room even when the shared storage is full.
live backlog = storage.slot("backlog", Backlog(), area: :tab, shows_notice: false)

// The numbers of the tickets whose changes are waiting.
pub live unsaved = @backlog.value.changes.keys().sorted()
pub live would_reload_lose_tickets = @backlog.has_failed

// The saved book, with this tab's changes made in it.
pub fn book() -> Book { @backlog.value.over(shelf.book) }

pub fn bookmark(number: Int) -> Bookmark { @backlog.value.bookmark(number) }

pub fn number_at(bookmark: Bookmark) -> Int { @backlog.value.number_at(bookmark) }

// Takes in what other tabs have saved, even if this one hasn't heard yet. It may renumber tickets.
pub fn refresh() {
  shelf.read_again()
  hold_unsaved(@backlog.value)
}

// Has `note` add a change to the backlog, given the saved book, and then saves all that fits.
pub fn submit(note: fn(edit Backlog, Book)) {
  var waiting = copy @backlog.value
  note(edit waiting, shelf.book)
  save_what_fits(waiting)
}

// Saves all that now fits, with no new change.
pub fn retry() {
  refresh()
  save_what_fits(@backlog.value)
}

// Nothing is saved here. Tabs that all heard of the same room would save at the same instant.
task follow_other_tabs {
  restart on shelf.book

  hold_unsaved(@backlog.value)
}

// Removals go first, since they make room. Then it saves as many tickets as fit.
fn save_what_fits(take waiting: Backlog) {
  numbers = waiting.changes.keys().sorted()
  _ = shelve(waiting, numbers.filter(it => waiting.is_removal(it)))
  for number in numbers.filter(it => not waiting.is_removal(it)) {
    // Saving a new ticket would count the numbers below it as given, so those can't be passed over.
    if not shelve(waiting, [number]) and number > shelf.book.last_number { break }
  }

  hold_unsaved(waiting)
}

// Saves the changes to these tickets, all or none, and returns whether it did.
fn shelve(waiting: Backlog, numbers: [Int]) -> Bool {
  if numbers.is_empty() { return true }
  var changed = copy shelf.book
  for number in numbers { waiting.apply(number, edit changed) }
  shelf.save(changed)
}

// Holds on to what the shelf still lacks, and says what another tab's saves have done to it.
fn hold_unsaved(take waiting: Backlog) {
  for (number, upset) in waiting.catch_up(shelf.book) { warn(number, upset) }
  if waiting != @backlog.value or @backlog.has_failed { @backlog.set(waiting) }
}

// It stays until it's dismissed, since a ticket may have to be checked or printed again.
pub fn warn(number: Int, upset: Upset) {
  toasts.show(upset_label(number, upset), kind: :warning, duration: 0s)
}
