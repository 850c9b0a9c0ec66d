// What a customer is told, as a ticket saves it. These types mustn't have claims about tailoring,
// or a ticket couldn't be read once the rules had changed.
import json { Json }
import ./concern { Concern, Verdict }
import ./finding { Finding }
import ./garment { Direction, Zone }
import ./length { Quarters }
import ./notice { Notice }
import ./plan { Plan }
import ./quote { Charge, Dollars, Extra, cents_in, total_of }
import ./ruling { Ruling }
import ./spread { Pin }

// The answer to one complaint. It has no pins if the change isn't pinned.
pub data Outcome is Json {
  key zone: Zone,
  direction: Direction,
  quarters: Quarters,
  verdict: Verdict,
  reasons: List<Concern>,
  offer: Quarters?,
  pins: List<Pin>,
  ruling: Ruling? = none,
}

pub data Promise is Json {
  outcomes: List<Outcome>,
  notices: List<Notice>,
  charges: List<Charge>,
  extras: List<Extra> = [],
}

// The answers that were given, once each, and the total if anything is charged.
pub data Summary { verdicts: List<Verdict>, total: Dollars? }

pub type PinChange = added | moved | removed

pub fn Promise.new(plan: Plan) -> Promise {
  claim tells_plan(result, plan)

  Promise {
    outcomes: plan.findings.map(outcome_of),
    notices: plan.notices,
    charges: plan.quote.charges,
    extras: plan.quote.extras,
  }
}

fn outcome_of(finding: Finding) -> Outcome {
  claim tells_finding(result, finding)

  Outcome {
    zone: finding.complaint.zone,
    direction: finding.complaint.direction,
    quarters: finding.complaint.quarters,
    verdict: finding.verdict,
    reasons: finding.reasons(),
    offer: finding.offer,
    pins: if finding.spread is some(spread) { spread.pins } else { [] },
    ruling: finding.ruling,
  }
}

pub fn Promise.summary(self) -> Summary {
  claim every verdict: Verdict {
    result.verdicts.has(verdict) == any outcome in @outcomes { outcome.verdict == verdict }
  }

  claim (result.total is none) == @charges.is_empty()
  claim if result.total is some(total) { total.units == cents_in(@charges, @extras) }

  Summary {
    verdicts: Verdict.all.filter(verdict => @outcomes.any(outcome => outcome.verdict == verdict)),
    total: if @charges.is_empty() { none } else { total_of(@charges, @extras) },
  }
}

pub fn Promise.outcome(self, zone: Zone) -> Outcome? {
  @outcomes.first_where(it => it.zone == zone)
}

pub fn Promise.rulings(self) -> List<Ruling> { @outcomes.filter_map(outcome => outcome.ruling) }

// The zones whose pins have changed in one way since an `earlier` promise about the same job.
pub fn Promise.repinned(self, earlier: Promise, change: PinChange) -> List<Zone> {
  claim every zone: Zone {
    (before, now) = (earlier.pins_at(zone), @pins_at(zone))
    result.has(zone) == match change {
      :added => before.size == 0 and now.size > 0
      :moved => before.size > 0 and now.size > 0 and before != now
      :removed => before.size > 0 and now.size == 0
    }
  }

  Zone.all.filter(zone => pin_change(earlier.pins_at(zone), @pins_at(zone)) == change)
}

fn Promise.pins_at(self, zone: Zone) -> List<Pin> { @outcome(zone)?.pins else [] }

fn pin_change(before: [Pin], now: [Pin]) -> PinChange? {
  if before == now { return none }
  if before.is_empty() { :added } else if now.is_empty() { :removed } else { :moved }
}

// Nothing is added to the plan, and nothing is left out.
pub spec fn tells_plan(promise: Promise, plan: Plan) -> Bool {
  identical(promise.charges, plan.quote.charges)
    and identical(promise.extras, plan.quote.extras)
    and promise.notices == plan.notices
    and promise.outcomes.size == plan.findings.size
    and every at, finding in plan.findings { tells_finding(promise.outcomes[at], finding) }
}

spec fn tells_finding(outcome: Outcome, finding: Finding) -> Bool {
  outcome.zone == finding.complaint.zone
    and outcome.direction == finding.complaint.direction
    and outcome.quarters == finding.complaint.quarters
    and outcome.verdict == finding.verdict
    and outcome.reasons == finding.reasons()
    and outcome.offer == finding.offer
    and identical(outcome.ruling, finding.ruling)
    and if finding.spread is some(spread) {
      outcome.pins == spread.pins
    } else {
      outcome.pins.is_empty()
    }
}
