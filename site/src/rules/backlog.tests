import ./garment { Zone }
import ./job { Job }
import ./quote { Prices }
import ./ruling { Decision }
import ./samples { job_with, loose, ruled }

// Both of its complaints are for the tailor.
fn beaded() -> Job {
  job_with([loose(:dress_bust, 2), loose(:dress_length, 4)], features: [:beaded_cloth])
}

fn ticket_for(name: Str) -> Ticket {
  Ticket(Moment.epoch(), Customer { name }, beaded(), Prices {})
}

fn answered(take ticket: Ticket, zone: Zone, decision: Decision) -> Ticket {
  expect ticket.set_ruling(zone, ruled(beaded(), zone, decision))
  ticket
}

fn book_of(tickets: [Ticket]) -> Book {
  var book = Book()
  for ticket in tickets { _ = book.add(ticket) }
  book
}

fn taken(to: Int, name: Str) -> Upset { :number_taken(to, Customer { name }) }

fn names(book: Book) -> Text {
  book.tickets.map((number, ticket) => "{number} {ticket.customer.name}").sorted().join(", ")
}

test "only a ticket whose number was given meanwhile gets a new one, even if that one has gone" {
  var backlog = Backlog(), saved = book_of([ticket_for("Bo")])
  backlog.note_ticket(1, ticket_for("Ada"), Book())
  backlog.note_ticket(2, ticket_for("Cy"), Book())
  _ = saved.remove(1)
  adas = backlog.bookmark(1)
  expect backlog.catch_up(saved) == [(1, taken(3, "Ada"))]
  expect names(backlog.over(saved)) == "2 Cy, 3 Ada"
  (cys, bos) = (backlog.bookmark(2), backlog.bookmark(1))

  for name in ["Di", "Ed"] { _ = saved.add(ticket_for(name)) }
  expect backlog.catch_up(saved) == [(2, taken(4, "Cy")), (3, taken(5, "Ada"))]
  expect names(backlog.over(saved)) == "2 Di, 3 Ed, 4 Cy, 5 Ada"
  expect (backlog.number_at(adas), backlog.number_at(cys), backlog.number_at(bos)) == (5, 4, 1)
}

test "an update neither goes with a ticket that's removed meanwhile, nor brings it back" {
  var backlog = Backlog(), saved = book_of([ticket_for("Ada")])
  backlog.note_ticket(1, ticket_for("Ada Okafor"), saved)
  _ = saved.remove(1)
  expect backlog.catch_up(saved) == [(1, :updated_apart(2))]
  expect names(backlog.over(saved)) == "2 Ada Okafor"
}

test "a removal gives way to an update that's saved meanwhile" {
  var backlog = Backlog()
  backlog.note_removal(1, book_of([ticket_for("Ada")]))
  saved = book_of([ticket_for("Ada Okafor")])
  expect backlog.catch_up(saved) == [(1, :removal_dropped)] and backlog.over(saved) == saved
}

test "a ticket that a copy of this tab has saved isn't saved again" {
  var backlog = Backlog()
  backlog.note_ticket(1, ticket_for("Ada"), Book())
  expect backlog.catch_up(book_of([ticket_for("Ada")])) == [] and backlog == Backlog()
}

test "a removed ticket's number isn't given again, though it was never saved" {
  var backlog = Backlog()
  backlog.note_ticket(1, ticket_for("Ada"), Book())
  backlog.note_removal(1, Book())
  expect backlog.catch_up(Book()) == [] and backlog.changes.is_empty()
  var book = backlog.over(Book())
  expect book.add(ticket_for("Bo")) == 2
}

test "an answer joins what's saved meanwhile, or is dropped, and never makes a second ticket" {
  ada = ticket_for("Ada")
  shorter = job_with([loose(:dress_bust, 1)], features: [:beaded_cloth])
  (theirs, is_given) = each(
    (ticket_for("Ada Okafor"), true),
    (answered(ada, :dress_length, :no), true),
    (answered(ada, :dress_bust, :no), false),
    (Ticket(ada.written, ada.customer, shorter, Prices {}), false),
  )
  var backlog = Backlog()
  backlog.note_ruling(1, answered(ada, :dress_bust, :yes(15)), book_of([ada]))
  saved = book_of([theirs])
  expect backlog.catch_up(saved) == if is_given { [] } else { [(1, :ruling_dropped)] }
  expect backlog.over(saved)
    == book_of([if is_given { answered(theirs, :dress_bust, :yes(15)) } else { theirs }])
}

test "an update isn't dropped for having been answered since" {
  var backlog = Backlog()
  before = book_of([ticket_for("Ada")])
  backlog.note_ticket(1, ticket_for("Ada Okafor"), before)
  backlog.note_ruling(1, answered(ticket_for("Ada Okafor"), :dress_bust, :no), before)
  expect backlog.catch_up(book_of([ticket_for("Ada O.")])) == [(1, :updated_apart(2))]
}

test "each kind of change reads back from storage as it was" {
  (was, now) = (ticket_for("Ada"), ticket_for("Ada Okafor"))
  change =
    each(Change.new(now), :restored(now), :updated(was, now), :ruled(was, now), :removed(was))
  expect json.try_decode<Change>(json.encode(change)) == change
}
