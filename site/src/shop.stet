// The shop's tickets as this tab has them, and what a clerk or the tailor can do to them.
import widgets/toasts
import ./outbox
import ./rules/backlog { Bookmark }
import ./rules/book { Ticket }
import ./rules/garment { Zone }
import ./rules/ruling { Ruling }
import ./shelf
import ./words/ticket_words { upset_label }

pub live tickets = if outbox.unsaved.is_empty() {
  shelf.book.tickets
} else {
  outbox.book().tickets
}

pub fn add_ticket(ticket: Ticket) -> Int {
  outbox.refresh()
  var book = outbox.book()
  number = book.add(ticket)
  outbox.submit((backlog, saved) => backlog.note_ticket(number, ticket, saved))
  number
}

pub fn put_ticket(at: Bookmark, ticket: Ticket, seen: Ticket?) -> Int {
  outbox.refresh()
  number = outbox.number_at(at)
  var book = outbox.book()
  given = book.put(number, ticket, seen)
  outbox.submit((backlog, saved) => backlog.note_ticket(given, ticket, saved))
  if given != number {
    outbox.warn(
      "Ticket {number} has changed meanwhile, so this one is now ticket {given}. Check them both."
    )
  }

  given
}

pub fn answer_ticket(at: Bookmark, zone: Zone, ruling: Ruling?) {
  outbox.refresh()
  number = outbox.number_at(at)
  var book = outbox.book()
  if book.answer(number, zone, ruling) {
    outbox.submit((backlog, saved) => backlog.note_ruling(number, book.tickets[number], saved))
  } else {
    outbox.warn(upset_label(number, :answer_dropped))
  }
}

pub action remove_ticket(at: Bookmark) {
  overlap if running

  outbox.refresh()
  number = outbox.number_at(at)
  ticket = copy @tickets.get(number) else return
  outbox.submit((backlog, saved) => backlog.note_removal(number, saved))
  if await toasts.show_with_button("Ticket {number} was removed.", "Undo") {
    _ = put_ticket(outbox.bookmark(number), ticket, none)
  }
}
