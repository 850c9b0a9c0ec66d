// What one tab has done to the tickets and hasn't yet been able to save.
import json { Json }
import ./book { Book, keeps_others }
import ./ticket { Customer, Ticket }

// What this tab has done under one number. `was` is what the saved book had there. It had nothing
// for a `new` ticket, whose number it had yet to give, or a `restored` one, which had been removed.
// A `ruled` ticket differs from the saved one only by the tailor's rulings.
pub type Change =
  | new(Ticket)
  | restored(Ticket)
  | updated(was: Ticket, now: Ticket)
  | ruled(was: Ticket, now: Ticket)
  | removed(was: Ticket?)

// A tab's storage has always had a change in this form, and a reload has to go on reading it.
data StoredChange is Json { was: Ticket?, now: Ticket?, is_new: Bool, is_answer: Bool }

Change is StandIn {
  fn stand_in(self) -> StoredChange {
    StoredChange {
      was: @was(),
      now: @now(),
      is_new: self is :new(_),
      is_answer: self is :ruled(_, _),
    }
  }

  fn from_stand_in(take stored: StoredChange) -> Change? {
    match (stored.was, stored.now) {
      (none, some(now)) => if stored.is_new { :new(now) } else { :restored(now) }
      (some(was), some(now)) => if stored.is_answer { :ruled(was, now) } else { :updated(was, now) }
      (was, none) => :removed(was)
    }
  }
}

fn Change.was(self) -> read Ticket? {
  match self {
    :new(_) | :restored(_) => none
    :updated(was, _) | :ruled(was, _) => was
    :removed(was) => was
  }
}

fn Change.now(self) -> read Ticket? {
  match self {
    :new(now) | :restored(now) | :updated(_, now) | :ruled(_, now) => now
    :removed(_) => none
  }
}

// Whether saving it would replace just what this tab had seen, and take nobody else's number.
fn Change.fits(self, number: Int, saved: Book) -> Bool {
  @was() == saved.tickets.get(number) and not (self is :new(_) and number <= saved.last_number)
}

// What became of a change that another had overtaken. `updated_apart` is for an update that was
// waiting to be saved, and `filed_apart` for a ticket that was only just being filed.
pub type Upset =
  | number_taken(to: Int, customer: Customer)
  | updated_apart(to: Int)
  | filed_apart(to: Int)
  | ruling_dropped
  | removal_dropped

// An unsaved ticket's number can change, so whatever keeps track of a ticket holds one of these.
// It's the number that the ticket had when its backlog had made `move_count` moves.
pub data Bookmark { number: Int, move_count: Int }

// `moves` has the old and the new number of each ticket that it has renumbered, in order.
pub type Backlog {
  pub readonly changes: Map<Int, Change> = Map(),
  pub readonly moves: List<(Int, Int)> = [],
  last_number: Int = 0,
}
  claim every number, _ in @changes { number <= @last_number }

pub Backlog is Json

pub fn Backlog.new() -> Backlog { Backlog {} }

pub fn Backlog.is_removal(self, number: Int) -> Bool { @changes.get(number) is some(:removed(_)) }

// Notes that a clerk has written, updated or put back a ticket.
pub fn Backlog.note_ticket(edit self, number: Int, ticket: Ticket, saved: Book) {
  claim is_noted(number, some(ticket), saved, old self, self)

  if saved.tickets.get(number) is some(was) {
    @record(number, :updated(was, ticket))
  } else {
    @record(number, if number > saved.last_number { :new(ticket) } else { :restored(ticket) })
  }
}

// Notes a ticket as the tailor's ruling has left it. If a clerk's change to it is still waiting,
// the ruling becomes part of that.
pub fn Backlog.note_ruling(edit self, number: Int, ticket: Ticket, saved: Book) {
  claim is_noted(number, some(ticket), saved, old self, self)

  if saved.tickets.get(number) is some(was) and @changes.get(number) is none | some(:ruled(_, _)) {
    @record(number, :ruled(was, ticket))
  } else {
    @note_ticket(number, ticket, saved)
  }
}

pub fn Backlog.note_removal(edit self, number: Int, saved: Book) {
  claim is_noted(number, none, saved, old self, self)

  @record(number, :removed(saved.tickets.get(number)))
}

// A change that leads back to what's saved leaves nothing waiting.
fn Backlog.record(edit self, number: Int, take change: Change) {
  if change.was() == change.now() {
    _ = @changes.swap_remove(number)
  } else {
    @last_number = max(@last_number, number)
    @changes[number] = change
  }
}

// The tab has `now` under the number, saved or ready to be, and its other changes are as they were.
spec fn is_noted(number: Int, now: Ticket?, saved: Book, before: Backlog, after: Backlog) -> Bool {
  has_it = if after.changes.get(number) is some(change) {
    identical(change.now(), now) and change.fits(number, saved)
  } else {
    saved.tickets.get(number) == now
  }

  has_it and every other: Int {
    other == number or identical(after.changes.get(other), before.changes.get(other))
  }
}

// Makes one of its changes in a book, if it fits.
pub fn Backlog.apply(self, number: Int, edit book: Book) {
  spec found = (old book.tickets).get(number)
  claim if @changes.get(number) is some(change) and change.fits(number, old book) {
    identical(book.tickets.get(number), change.now())
  }

  // It undoes nothing that this tab hadn't seen, and doesn't give a number for a second time.
  claim keeps_others(number, old book.tickets, book.tickets)
  claim if @changes.get(number) is some(change)
      and (change.was() != found or (change is :new(_) and number <= old book.last_number)) {
    identical(book, old book)
  }

  change = @changes.get(number) else return
  if not change.fits(number, book) { return }
  if change.now() is some(ticket) {
    _ = book.put(number, ticket, replacing: change.was())
  } else {
    _ = book.remove(number)
  }
}

// The book as this tab has it.
pub fn Backlog.over(self, saved: Book) -> Book {
  var book = copy saved
  for number in @changes.keys().sorted() { @apply(number, edit book) }
  book.skip_to(@last_number)
  book
}

// Forgets what has been saved, and makes the rest fit the saved book as it now is.
pub fn Backlog.catch_up(edit self, saved: Book) -> List<(Int, Upset)> {
  // No ticket or update is lost, and whatever is left can be saved.
  claim every _, change in old @changes { is_kept(change, self, saved) }
  claim every number, change in @changes { change.fits(number, saved) }
  claim @changes.size <= old @changes.size

  var upsets = List<(Int, Upset)>()
  numbers = @changes.keys().sorted()
  for at, number in numbers {
    invariant every _, change in old @changes { is_kept(change, self, saved) }
    invariant every other, change in @changes {
      change.fits(other, saved) or numbers[at..].has(other)
    }

    invariant @changes.size <= old @changes.size

    if @settle(number, saved) is some(upset) { upsets.push((number, upset)) }
  }

  // Its own count only matters while it's ahead of the book's.
  if @changes.is_empty() and @last_number <= saved.last_number { @last_number = 0 }
  upsets
}

fn Backlog.settle(edit self, number: Int, saved: Book) -> Upset? {
  claim every _, change in old @changes { is_kept(change, self, saved) }
  claim @changes.size <= old @changes.size
  claim every other, change in @changes {
    change.fits(other, saved)
      or (other != number and identical((old @changes).get(other), some(change)))
  }

  change = copy @changes.get(number) else return none
  is_saved = saved.tickets.get(number) == change.now()
  if change.fits(number, saved) and not is_saved { return none }
  _ = @changes.swap_remove(number)
  if is_saved { return none }

  match change {
    :new(ticket) | :restored(ticket) =>
      :number_taken(@renumber(number, ticket, saved), ticket.customer)
    :updated(_, ticket) => :updated_apart(@renumber(number, ticket, saved))
    :ruled(was, now) => {
      var current = copy saved.tickets.get(number) else return :ruling_dropped
      are_all_given = carry_rulings(edit current, was, now)
      @note_ruling(number, current, saved)
      if are_all_given { none } else { :ruling_dropped }
    }
    :removed(_) => :removal_dropped
  }
}

// Gives a ticket the next free number in place of `from`, and returns it.
fn Backlog.renumber(edit self, from: Int, ticket: Ticket, saved: Book) -> Int {
  to = max(@last_number, saved.last_number) + 1
  @note_ticket(to, ticket, saved)
  @moves.push((from, to))
  to
}

// A new or updated ticket is kept if it has been saved, or is still to be.
spec fn is_kept(change: Change, backlog: Backlog, saved: Book) -> Bool {
  change is :removed(_) | :ruled(_, _)
    or (any number: Int { saved.tickets.get(number) == change.now() })
    or any _, kept in backlog.changes {
      identical(kept.now(), change.now()) and kept is not :ruled(_, _)
    }
}

// Gives a ticket the rulings that turned `was` into `now`, but not in place of someone else's.
fn carry_rulings(edit ticket: Ticket, was: Ticket, now: Ticket) -> Bool {
  var are_all_given = true
  for zone in now.job.garment.zones() {
    (before, wanted, found) = (was.ruling(zone), now.ruling(zone), ticket.ruling(zone))
    if wanted == before or wanted == found { continue }
    if found != before or not ticket.set_ruling(zone, wanted) { are_all_given = false }
  }

  are_all_given
}

pub fn Backlog.bookmark(self, number: Int) -> Bookmark {
  Bookmark { number, move_count: @moves.size }
}

// The number that a bookmark's ticket has now.
pub fn Backlog.number_at(self, bookmark: Bookmark) -> Int {
  var found = bookmark.number
  for at, (from, to) in @moves {
    if at >= bookmark.move_count and from == found { found = to }
  }

  found
}
