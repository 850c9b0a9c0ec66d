// The shop's tickets as this tab has them, and what a clerk or the tailor can do to them.
import widgets/toasts
import ./outbox
import ./rules/backlog { Bookmark }
import ./rules/garment { Zone }
import ./rules/ruling { Ruling }
import ./rules/ticket { Ticket }
import ./shelf
import ./words/saving_words { ticket_was_removed }

pub live tickets = if outbox.unsaved.is_empty() {
  shelf.book.tickets
} else {
  outbox.book().tickets
}

pub fn add_ticket(ticket: Ticket) -> Int {
  outbox.refresh()
  var book = outbox.book()
  number = book.add(ticket)
  outbox.submit((backlog, saved) => backlog.note_ticket(number, ticket, saved))
  number
}

// Files a ticket under a number that it has had before, as `Book.put` does, and returns its number.
pub fn put_ticket(at: Bookmark, ticket: Ticket, replacing: read Ticket? = none) -> Int {
  outbox.refresh()
  number = outbox.number_at(at)
  var book = outbox.book()
  given = book.put(number, ticket, replacing: replacing)
  outbox.submit((backlog, saved) => backlog.note_ticket(given, ticket, saved))
  if given != number { outbox.warn(number, :filed_apart(given)) }
  given
}

// Files a ticket again, unchanged, after its save has failed. If it's still listed, it's filed as
// it is there, so as to keep any rulings that the tailor has given since.
pub fn retry_ticket(at: Bookmark, tried: Ticket) -> Int {
  if @tickets.get(outbox.number_at(at)) is some(listed) and listed.written == tried.written {
    return put_ticket(at, listed)
  }

  put_ticket(at, tried)
}

pub fn set_ruling(at: Bookmark, zone: Zone, ruling: Ruling?) {
  outbox.refresh()
  number = outbox.number_at(at)
  var book = outbox.book()
  if book.set_ruling(number, zone, ruling) {
    outbox.submit((backlog, saved) => backlog.note_ruling(number, book.tickets[number], saved))
  } else {
    outbox.warn(number, :ruling_dropped)
  }
}

pub action remove_ticket(at: Bookmark) {
  overlap if running

  outbox.refresh()
  number = outbox.number_at(at)
  ticket = copy @tickets.get(number) else return
  outbox.submit((backlog, saved) => backlog.note_removal(number, saved))
  if await toasts.show_with_button(ticket_was_removed(number), "Undo") {
    _ = put_ticket(outbox.bookmark(number), ticket)
  }
}
