// The book of tickets as the browser has saved it, which every tab shares.
import json
import storage
import ./rules/book { Book }

const key = "tickets"

live slot = storage.slot(key, Book(), area: :unsent, shows_notice: false)  // It outlasts a crash.
live other_tabs = storage.watch(key, on.outside_change: read_again())

// After a failed save, a slot holds on to the value that wasn't saved, and stops hearing other
// tabs. So until a save works, what's really there is read into these.
var stored_text: Text? = none
var stored_book: Book? = none

pub live book = if @slot.has_failed { @stored_book else Book() } else { @slot.value }

pub live is_unreadable = if @slot.has_failed {
  @stored_text is not none and @stored_book is none
} else {
  @slot.is_unreadable
}

pub fn read_again() {
  if not @slot.has_failed { return @slot.read_again() }
  text = Storage.get(:unsent, key)
  if text == @stored_text { return }
  @stored_book = if text is some(found) { json.try_decode<Book>(found) } else { none }
  @stored_text = text
}

// Returns false if it couldn't be saved. It replaces whatever is there, so call `read_again` first.
pub fn save(changed: Book) -> Bool {
  @slot.set(changed)
  if @slot.has_failed { read_again() }
  not @slot.has_failed
}
