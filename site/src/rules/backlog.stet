// What one tab has done to the tickets and hasn't yet been able to save.
import json { Json }
import ./book { Book, Customer, Ticket, keeps_others }

// `was` is what the saved book had under the number, and `now` is what this tab has in its place.
pub data Change is Json {
  was: Ticket?,
  now: Ticket?,
  is_new: Bool,     // The saved book hadn't given this number yet.
  is_answer: Bool,  // Only the tailor's answers have changed.
}

// What became of a change that another tab's save had overtaken.
pub type Upset =
  | number_taken(to: Int, customer: Customer)
  | updated_apart(to: Int)
  | answer_dropped
  | removal_dropped

// An unsaved ticket's number can change, so whatever keeps track of a ticket holds one of these.
// It's the number that the ticket had when its backlog had made `move_count` moves.
pub data Bookmark { number: Int, move_count: Int }

// `moves` has the old and the new number of each ticket that it has renumbered, in order.
pub type Backlog {
  pub readonly changes: Map<Int, Change> = Map(),
  pub readonly moves: List<(Int, Int)> = [],
  last_number: Int = 0,
}
  claim every number, _ in @changes { number <= @last_number }

pub Backlog is Json

pub fn Backlog.new() -> Backlog { Backlog {} }

// Whether saving it would replace just what this tab had seen, and take nobody else's number.
fn Change.fits(self, number: Int, saved: Book) -> Bool {
  @was == saved.tickets.get(number) and not (@is_new and number <= saved.last_number)
}

pub fn Backlog.has_ticket(self, number: Int) -> Bool { @changes.get(number)?.now is not none }

// Notes that this tab now has `now` under a number.
pub fn Backlog.note(edit self, number: Int, now: Ticket?, saved: Book, is_answer: Bool) {
  claim if @changes.get(number) is some(change) {
    identical(change.now, now) and change.fits(number, saved)
  } else {
    saved.tickets.get(number) == now
  }

  claim every other: Int {
    other == number or identical(@changes.get(other), (old @changes).get(other))
  }

  was = copy saved.tickets.get(number)
  if now == was {
    _ = @changes.swap_remove(number)
    return
  }

  were_answers = @changes.get(number)?.is_answer else true
  is_new = number > saved.last_number
  @last_number = max(@last_number, number)
  @changes[number] = Change { was, now, is_new, is_answer: is_answer and were_answers }
}

// Makes one of its changes in a book, if it fits.
pub fn Backlog.apply(self, number: Int, edit book: Book) {
  spec found = (old book.tickets).get(number)
  claim if @changes.get(number) is some(change) and change.fits(number, old book) {
    identical(book.tickets.get(number), change.now)
  }

  // It undoes nothing that this tab hadn't seen, and doesn't give a number for a second time.
  claim keeps_others(number, old book.tickets, book.tickets)
  claim if @changes.get(number) is some(change)
      and (change.was != found or (change.is_new and number <= old book.last_number)) {
    identical(book, old book)
  }

  change = @changes.get(number) else return
  if not change.fits(number, book) { return }
  if change.now is some(ticket) {
    _ = book.put(number, ticket, change.was)
  } else {
    _ = book.remove(number)
  }
}

// The book as this tab has it.
pub fn Backlog.over(self, saved: Book) -> Book {
  var book = copy saved
  for number in @changes.keys().sorted() { @apply(number, edit book) }
  book.skip_to(@last_number)
  book
}

// Forgets what has been saved, and makes the rest fit the saved book as it now is.
pub fn Backlog.catch_up(edit self, saved: Book) -> List<(Int, Upset)> {
  // No ticket or update is lost, and whatever is left can be saved.
  claim every _, change in old @changes { is_kept(change, self, saved) }
  claim every number, change in @changes { change.fits(number, saved) }
  claim @changes.size <= old @changes.size

  var upsets = List<(Int, Upset)>()
  numbers = @changes.keys().sorted()
  for at, number in numbers {
    invariant every _, change in old @changes { is_kept(change, self, saved) }
    invariant every other, change in @changes {
      change.fits(other, saved) or numbers[at..].has(other)
    }

    invariant @changes.size <= old @changes.size

    if @settle(number, saved) is some(upset) { upsets.push((number, upset)) }
  }

  // Its own count only matters while it's ahead of the book's.
  if @changes.is_empty() and @last_number <= saved.last_number { @last_number = 0 }
  upsets
}

fn Backlog.settle(edit self, number: Int, saved: Book) -> Upset? {
  claim every _, change in old @changes { is_kept(change, self, saved) }
  claim @changes.size <= old @changes.size
  claim every other, change in @changes {
    change.fits(other, saved)
      or (other != number and identical((old @changes).get(other), some(change)))
  }

  change = copy @changes.get(number) else return none
  is_saved = saved.tickets.get(number) == change.now
  if change.fits(number, saved) and not is_saved { return none }
  _ = @changes.swap_remove(number)
  if is_saved { return none }
  ticket = change.now else return :removal_dropped

  if change.is_answer and change.was is some(unanswered) {
    var current = copy saved.tickets.get(number) else return :answer_dropped
    are_all_given = give_answers(edit current, unanswered, ticket)
    @note(number, current, saved, true)
    return if are_all_given { none } else { :answer_dropped }
  }

  to = max(@last_number, saved.last_number) + 1
  @note(to, ticket, saved, false)
  @moves.push((number, to))
  if change.was is none { :number_taken(to, ticket.customer) } else { :updated_apart(to) }
}

// A new or updated ticket is kept if it has been saved, or is still to be.
spec fn is_kept(change: Change, backlog: Backlog, saved: Book) -> Bool {
  change.now is none
    or change.is_answer
    or (any number: Int { saved.tickets.get(number) == change.now })
    or any _, kept in backlog.changes { identical(kept.now, change.now) and not kept.is_answer }
}

// Gives a ticket the answers that turned `was` into `now`, but not in place of someone else's.
fn give_answers(edit ticket: Ticket, was: Ticket, now: Ticket) -> Bool {
  var are_all_given = true
  for zone in now.job.garment.zones() {
    (before, wanted, found) = (was.ruling(zone), now.ruling(zone), ticket.ruling(zone))
    if wanted == before or wanted == found { continue }
    if found != before or not ticket.answer(zone, wanted) { are_all_given = false }
  }

  are_all_given
}

pub fn Backlog.bookmark(self, number: Int) -> Bookmark {
  Bookmark { number, move_count: @moves.size }
}

// The number that a bookmark's ticket has now.
pub fn Backlog.number_at(self, bookmark: Bookmark) -> Int {
  var found = bookmark.number
  for at, (from, to) in @moves {
    if at >= bookmark.move_count and from == found { found = to }
  }

  found
}
