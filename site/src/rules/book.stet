// The tickets that have been written, and their numbers.
import json { Json }
import ./garment { Zone }
import ./ruling { Ruling }
import ./ticket { Ticket }

pub type Book { pub readonly tickets: Map<Int, Ticket> = Map(), pub readonly last_number: Int = 0 }
  claim every number, _ in @tickets { number <= @last_number }
  // It never forgets a number that it has given, even in a method that's added later.
  claim every method { @last_number >= old @last_number }
  // Only these can change a ticket or take one out, and each says which.
  claim every method except [put, set_ruling, remove] {
    every number, ticket in old @tickets { identical(@tickets.get(number), some(ticket)) }
  }

pub Book is Json

pub fn Book.new() -> Book { Book {} }

// Returns the ticket's number. None is given twice, since the first may still be on a garment.
pub fn Book.add(edit self, ticket: Ticket) -> Int {
  claim result > old @last_number and not (old @tickets).has(result)
  claim @last_number == result and @tickets.has(result)
  claim identical(@tickets.get(result), some(ticket))
    and keeps_others(result, old @tickets, @tickets)

  @last_number += 1
  @tickets[@last_number] = ticket
  @last_number
}

// Puts a ticket under a number, and returns the number that it gets. That's a new one if some other
// ticket is there, unless it's the one that this is `replacing`.
pub fn Book.put(edit self, number: Int, ticket: Ticket, replacing: read Ticket? = none) -> Int {
  // No ticket is lost but the one that the clerk meant to replace.
  claim every at, earlier in old @tickets {
    (at == number and replacing == earlier) or @tickets.get(at) == earlier
  }

  spec found = (old @tickets).get(number)
  spec is_own = if found is some(there) { replacing == there or ticket == there } else { true }
  claim if is_own { result == number } else { result > old @last_number }
  claim identical(@tickets.get(result), some(ticket))
    and keeps_others(result, old @tickets, @tickets)

  prove every at, earlier in @tickets { @tickets.get(at) == earlier }
  if @tickets.get(number) is some(current) and replacing != current and ticket != current {
    return @add(ticket)
  }

  @tickets[number] = ticket
  @last_number = max(@last_number, number)
  number
}

// Rules on the ticket as it is now, so that a ruling given in another tab meanwhile is kept.
pub fn Book.set_ruling(edit self, number: Int, zone: Zone, ruling: Ruling?) -> Bool {
  claim @last_number == old @last_number
  claim @tickets.has(number) == (old @tickets).has(number)
  claim keeps_others(number, old @tickets, @tickets)
  claim if not result { identical(@tickets.get(number), (old @tickets).get(number)) }

  if edit @tickets.get(number) is some(ticket) { ticket.set_ruling(zone, ruling) } else { false }
}

pub fn Book.remove(edit self, number: Int) -> Ticket? {
  claim @last_number == old @last_number
  claim identical(result, (old @tickets).get(number))
  claim not @tickets.has(number) and keeps_others(number, old @tickets, @tickets)

  @tickets.swap_remove(number)
}

// Counts every number up to this one as given.
pub fn Book.skip_to(edit self, number: Int) {
  claim identical(@tickets, old @tickets) and @last_number == max(old @last_number, number)

  @last_number = max(@last_number, number)
}

pub spec fn keeps_others(number: Int, earlier: Map<Int, Ticket>, later: Map<Int, Ticket>) -> Bool {
  every other: Int {
    other == number or identical(later.get(other), earlier.get(other))
  }
}
