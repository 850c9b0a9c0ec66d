// The tickets that have been written.
import json { Json }
import ./concern { Verdict }
import ./deserved { stands }
import ./garment { Zone }
import ./job { Job }
import ./plan { Plan }
import ./promise { Promise, Summary, tells_plan }
import ./quote { Dollars, Prices, cents_in }
import ./ruling { Referral, Ruling }
import ./work { Work }

pub data Customer is Json { name: Text = "", phone: Text = "", note: Text = "" }

// A ticket keeps its job and prices for revising, and its verdicts and total for the list. Those
// from earlier versions of the page have no `promised`. While the tailor's answers differ from
// those that the clerk last saved, `clerks` is what it promised then.
pub type Ticket {
  pub readonly written: Moment,
  pub readonly customer: Customer,
  pub readonly job: Job,
  pub readonly prices: Prices,
  pub readonly verdicts: List<Verdict>,
  pub readonly total: Dollars?,
  pub readonly promised: Promise? = none,
  pub readonly clerks: Promise? = none,
}
  // The list has the same answers and total as the ticket itself.
  claim if @promised is some(kept) {
    every verdict in Verdict.all {
      @verdicts.has(verdict) == any outcome in kept.outcomes { outcome.verdict == verdict }
    }
  }
  claim if @promised is some(kept) {
    (@total is none) == kept.charges.is_empty()
      and if @total is some(total) { total.units == cents_in(kept.charges, kept.extras) }
  }

pub Ticket is Json

pub fn Ticket.new(
  written: Moment,
  customer: Customer,
  job: Job,
  prices: Prices,
  rulings: [Ruling] = [],
) -> Ticket {
  claim result.written == written and result.customer == customer and identical(result.job, job)

  // Every price is written down, so that a change to the usual ones can't reach the ticket.
  claim every work: Work { result.prices.own.get(work) == prices.price(work) }

  // The list of tickets has the answers and the total that were given at the counter.
  spec quoted = Plan(job, prices, rulings: rulings)
  claim every verdict: Verdict {
    result.verdicts.has(verdict) == any finding in quoted.findings { finding.verdict == verdict }
  }

  claim result.total
    == if quoted.quote.charges.is_empty() { none } else { some(quoted.quote.total()) }

  // It keeps all that the customer was told.
  claim result.promised is some(kept) and tells_plan(kept, quoted)
  claim result.clerks is none

  promised = Promise(Plan(job, prices, rulings: rulings))
  Summary { verdicts, total } = promised.summary()
  Ticket { written, customer, job, prices: prices.in_full(), verdicts, total, promised }
}

pub fn Ticket.summary(self) -> Summary { Summary { verdicts: @verdicts, total: @total } }

// What an opened ticket shows. It's only worked out again if it wasn't saved.
pub fn Ticket.details(self) -> Promise {
  claim if @promised is some(kept) { identical(result, kept) }

  @promised else Promise(Plan(@job, @prices))
}

// Whether the details have come out otherwise than the answers and total that were saved.
pub fn Ticket.is_outdated(self) -> Bool { @promised is none and @details().summary() != @summary() }

pub fn Ticket.rulings(self) -> List<Ruling> { @promised?.rulings() else [] }

pub fn Ticket.ruling(self, zone: Zone) -> Ruling? { @promised?.outcome(zone)?.ruling }

// What the tailor is asked about a zone, if they can answer it. They can't where the ticket says
// otherwise than today's rules, since they'd be answering what it doesn't show.
pub fn Ticket.referral(self, zone: Zone) -> Referral? {
  kept = try @promised
  referral = try Referral.of(try @job.complaint(zone), @job)
  today = Promise(Plan(@job, @prices, rulings: kept.rulings()))
  if today.rulings() != kept.rulings() { return none }
  if today.outcome(zone)?.verdict == kept.outcome(zone)?.verdict { referral } else { none }
}

// Gives, changes or withdraws the tailor's answer for a zone. Returns false if it can't be taken.
pub fn Ticket.answer(edit self, zone: Zone, ruling: Ruling?) -> Bool {
  claim if not result { identical(self, old self) }
  claim if result and ruling is some(given) {
    @job.complaint(zone) is some(complaint) and stands(given, complaint, @job)
  }

  // Nothing that the clerk saved is lost.
  claim @written == old @written and @customer == old @customer
  claim identical(@job, old @job) and identical(@prices, old @prices)
  claim identical(last_saved(self), last_saved(old self))

  // What it now promises goes by that and the answers alone, and not by how they came about.
  claim if result {
    old @promised is some(before)
      and follows(self, before.outcomes.filter_map(it => if it.zone == zone {
        ruling
      } else {
        it.ruling
      }))
  }

  kept = copy @promised else return false
  referral = @referral(zone) else return false
  if ruling is some(given) and not given.settles(referral) { return false }

  rulings = kept.outcomes.filter_map(it => if it.zone == zone { ruling } else { it.ruling })
  clerks = copy @clerks else kept
  if rulings == clerks.rulings() {
    @promise(clerks, none)
  } else {
    @promise(Promise(Plan(@job, @prices, rulings: rulings)), clerks)
  }

  true
}

spec fn last_saved(ticket: Ticket) -> Promise? {
  if ticket.clerks is none { ticket.promised } else { ticket.clerks }
}

// With the clerk's own answers it's as the clerk saved it, and with others it's worked out afresh.
spec fn follows(ticket: Ticket, rulings: [Ruling]) -> Bool {
  (some(saved), some(now)) = (last_saved(ticket), ticket.promised) else return false
  if rulings == saved.rulings() { return ticket.clerks is none }
  ticket.clerks is not none and tells_plan(now, Plan(ticket.job, ticket.prices, rulings: rulings))
}

fn Ticket.promise(edit self, promised: Promise, clerks: Promise?) {
  Summary { verdicts, total } = promised.summary()
  self = Ticket { ..self, verdicts, total, promised, clerks }
}

pub type Book { pub readonly tickets: Map<Int, Ticket> = Map(), pub readonly last_number: Int = 0 }
  claim every number, _ in @tickets { number <= @last_number }
  // It never forgets a number that it has given, even in a method that's added later.
  claim every method { @last_number >= old @last_number }
  // Only these can change a ticket or take one out, and each says which.
  claim every method except [put, answer, remove] {
    every number, ticket in old @tickets { identical(@tickets.get(number), some(ticket)) }
  }

pub Book is Json

pub fn Book.new() -> Book { Book {} }

// Returns the ticket's number. None is given twice, since the first may still be on a garment.
pub fn Book.add(edit self, ticket: Ticket) -> Int {
  claim result > old @last_number and not (old @tickets).has(result)
  claim @last_number == result and @tickets.has(result)
  claim identical(@tickets.get(result), some(ticket))
    and keeps_others(result, old @tickets, @tickets)

  @last_number += 1
  @tickets[@last_number] = ticket
  @last_number
}

// Puts a ticket under a number, and returns the number that it gets. That's a new one if some other
// ticket is there, unless it's the one that this is `replacing`.
pub fn Book.put(edit self, number: Int, ticket: Ticket, replacing: read Ticket? = none) -> Int {
  // No ticket is lost but the one that the clerk meant to replace.
  claim every at, earlier in old @tickets {
    (at == number and replacing == earlier) or @tickets.get(at) == earlier
  }

  spec found = (old @tickets).get(number)
  spec is_own = if found is some(there) { replacing == there or ticket == there } else { true }
  claim if is_own { result == number } else { result > old @last_number }
  claim identical(@tickets.get(result), some(ticket))
    and keeps_others(result, old @tickets, @tickets)

  prove every at, earlier in @tickets { @tickets.get(at) == earlier }
  if @tickets.get(number) is some(current) and replacing != current and ticket != current {
    return @add(ticket)
  }

  @tickets[number] = ticket
  @last_number = max(@last_number, number)
  number
}

// Answers the ticket as it is now, so that an answer given in another tab meanwhile is kept.
pub fn Book.answer(edit self, number: Int, zone: Zone, ruling: Ruling?) -> Bool {
  claim @last_number == old @last_number
  claim @tickets.has(number) == (old @tickets).has(number)
  claim keeps_others(number, old @tickets, @tickets)
  claim if not result { identical(@tickets.get(number), (old @tickets).get(number)) }

  if edit @tickets.get(number) is some(ticket) { ticket.answer(zone, ruling) } else { false }
}

pub fn Book.remove(edit self, number: Int) -> Ticket? {
  claim @last_number == old @last_number
  claim identical(result, (old @tickets).get(number))
  claim not @tickets.has(number) and keeps_others(number, old @tickets, @tickets)

  @tickets.swap_remove(number)
}

// Counts every number up to this one as given.
pub fn Book.skip_to(edit self, number: Int) {
  claim identical(@tickets, old @tickets) and @last_number == max(old @last_number, number)

  @last_number = max(@last_number, number)
}

pub spec fn keeps_others(number: Int, earlier: Map<Int, Ticket>, later: Map<Int, Ticket>) -> Bool {
  every other: Int {
    other == number or identical(later.get(other), earlier.get(other))
  }
}

test "a removed ticket's number isn't given again" {
  ticket = Ticket(Moment.epoch(), Customer {}, Job {}, Prices {})
  var book = Book()
  expect book.add(ticket) == 1
  expect book.add(ticket) == 2
  expect book.remove(2) == ticket
  expect book.put(1, ticket, replacing: ticket) == 1
  expect book.add(ticket) == 3
}
