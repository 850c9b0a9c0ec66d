import ./job { Job }
import ./samples { ruled, satin, ticket_for }

test "a removed ticket's number isn't given again" {
  ticket = ticket_for(Job {})
  var book = Book()
  expect book.add(ticket) == 1
  expect book.add(ticket) == 2
  expect book.remove(2) == ticket
  expect book.put(1, ticket, replacing: ticket) == 1
  expect book.add(ticket) == 3
}

test "an answer is refused if it's for another change, another zone or a ticket that has gone" {
  var book = Book()
  number = book.add(ticket_for(satin(3)))
  before = copy book
  expect not book.set_ruling(number, :dress_bust, ruled(satin(4), :dress_bust, :yes(15)))
  expect not book.set_ruling(number, :dress_length, ruled(satin(3), :dress_bust, :no))
  expect not book.set_ruling(number + 1, :dress_bust, ruled(satin(3), :dress_bust, :no))
  expect book == before
  expect book.set_ruling(number, :dress_bust, ruled(satin(3), :dress_bust, :no)) and book != before
}
