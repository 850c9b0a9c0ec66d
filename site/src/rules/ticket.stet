// One garment's ticket: what the clerk wrote down, what was promised, and the tailor's rulings.
import json { Json }
import ./concern { Verdict }
import ./deserved { stands }
import ./garment { Zone }
import ./job { Job }
import ./plan { Plan }
import ./promise { Promise, Summary, tells_plan }
import ./quote { Dollars, Prices, cents_in }
import ./ruling { Referral, Ruling }
import ./work { Work }

pub data Customer is Json { name: Text = "", phone: Text = "", note: Text = "" }

// A ticket keeps its job and prices for revising, and its verdicts and total for the list. While
// the tailor's rulings differ from those that the clerk last saved, `promised_by_clerk` is what it
// promised then.
pub type Ticket {
  pub readonly written: Moment,
  pub readonly customer: Customer,
  pub readonly job: Job,
  pub readonly prices: Prices,
  pub readonly verdicts: List<Verdict>,
  pub readonly total: Dollars?,
  pub readonly promised: Promise? = none,
  pub readonly promised_by_clerk: Promise? = none,
}
  // The list has the same answers and total as the ticket itself.
  claim if @promised is some(kept) {
    every verdict in Verdict.all {
      @verdicts.has(verdict) == any outcome in kept.outcomes { outcome.verdict == verdict }
    }
  }
  claim if @promised is some(kept) {
    (@total is none) == kept.charges.is_empty()
      and if @total is some(total) { total.units == cents_in(kept.charges, kept.extras) }
  }

pub Ticket is Json { promised_by_clerk as "clerks" }

pub fn Ticket.new(
  written: Moment,
  customer: Customer,
  job: Job,
  prices: Prices,
  rulings: [Ruling] = [],
) -> Ticket {
  claim result.written == written and result.customer == customer and identical(result.job, job)

  // Every price is written down, so that a change to the usual ones can't reach the ticket.
  claim every work: Work { result.prices.own.get(work) == prices.price(work) }

  // The list of tickets has the answers and the total that were given at the counter.
  spec quoted = Plan(job, prices, rulings: rulings)
  claim every verdict: Verdict {
    result.verdicts.has(verdict) == any finding in quoted.findings { finding.verdict == verdict }
  }

  claim result.total
    == if quoted.quote.charges.is_empty() { none } else { some(quoted.quote.total()) }

  // It keeps all that the customer was told.
  claim result.promised is some(kept) and tells_plan(kept, quoted)
  claim result.promised_by_clerk is none

  promised = Promise(Plan(job, prices, rulings: rulings))
  Summary { verdicts, total } = promised.summary()
  Ticket { written, customer, job, prices: prices.in_full(), verdicts, total, promised }
}

// The earliest versions of the page saved only a ticket's verdicts and total, with no `promised`.
pub fn Ticket.predates_saved_pins(self) -> Bool { @promised is none }

pub fn Ticket.summary(self) -> Summary { Summary { verdicts: @verdicts, total: @total } }

// What an opened ticket shows. It's only worked out again if it wasn't saved.
pub fn Ticket.details(self) -> Promise {
  claim if @promised is some(kept) { identical(result, kept) }

  @promised else Promise(Plan(@job, @prices))
}

// Whether the details have come out otherwise than the answers and total that were saved.
pub fn Ticket.is_outdated(self) -> Bool {
  @predates_saved_pins() and @details().summary() != @summary()
}

pub fn Ticket.rulings(self) -> List<Ruling> { @promised?.rulings() else [] }

pub fn Ticket.ruling(self, zone: Zone) -> Ruling? { @promised?.outcome(zone)?.ruling }

// What the tailor is asked about a zone, if they can rule on it. They can't where the ticket says
// otherwise than today's rules, since they'd be ruling on what it doesn't show.
pub fn Ticket.referral(self, zone: Zone) -> Referral? {
  kept = try @promised
  referral = try Referral.of(try @job.complaint(zone), @job)
  today = Promise(Plan(@job, @prices, rulings: kept.rulings()))
  if today.rulings() != kept.rulings() { return none }
  if today.outcome(zone)?.verdict == kept.outcome(zone)?.verdict { referral } else { none }
}

// Gives, changes or withdraws the tailor's ruling for a zone. Returns false if it can't be taken.
pub fn Ticket.set_ruling(edit self, zone: Zone, ruling: Ruling?) -> Bool {
  claim if not result { identical(self, old self) }
  claim if result and ruling is some(given) {
    @job.complaint(zone) is some(complaint) and stands(given, complaint, @job)
  }

  // Nothing that the clerk saved is lost.
  claim @written == old @written and @customer == old @customer
  claim identical(@job, old @job) and identical(@prices, old @prices)
  claim identical(last_saved(self), last_saved(old self))

  // What it now promises goes by that and the rulings alone, and not by how they came about.
  claim if result {
    old @promised is some(before)
      and follows(self, before.outcomes.filter_map(it => if it.zone == zone {
        ruling
      } else {
        it.ruling
      }))
  }

  kept = copy @promised else return false
  referral = @referral(zone) else return false
  if ruling is some(given) and not given.settles(referral) { return false }

  rulings = kept.outcomes.filter_map(it => if it.zone == zone { ruling } else { it.ruling })
  by_clerk = copy @promised_by_clerk else kept
  if rulings == by_clerk.rulings() {
    @promise(by_clerk, none)
  } else {
    @promise(Promise(Plan(@job, @prices, rulings: rulings)), by_clerk)
  }

  true
}

spec fn last_saved(ticket: Ticket) -> Promise? {
  if ticket.promised_by_clerk is none { ticket.promised } else { ticket.promised_by_clerk }
}

// With the clerk's own rulings it's as the clerk saved it, and with others it's worked out afresh.
spec fn follows(ticket: Ticket, rulings: [Ruling]) -> Bool {
  (some(saved), some(now)) = (last_saved(ticket), ticket.promised) else return false
  if rulings == saved.rulings() { return ticket.promised_by_clerk is none }
  ticket.promised_by_clerk is not none
    and tells_plan(now, Plan(ticket.job, ticket.prices, rulings: rulings))
}

fn Ticket.promise(edit self, promised: Promise, promised_by_clerk: Promise?) {
  Summary { verdicts, total } = promised.summary()
  self = Ticket { ..self, verdicts, total, promised, promised_by_clerk }
}
