// Turns a whole interview into an answer, pins and a quote.
import ./complaint { Complaint }
import ./concern { Verdict, concerns_about }
import ./deserved { fits }
import ./finding { Finding, can_be_pinned, is_answered }
import ./garment { Seam, Zone }
import ./job { Job }
import ./notice { Notice, are_the_notices, notices_for }
import ./quote { Prices, Quote, times_charged, times_due }
import ./ruling { Ruling, ruling_on, without_tailors_refusals }
import ./spread { Spread, has_room }
import ./work { Work }

pub type Plan {
  pub readonly findings: List<Finding>,
  pub readonly notices: List<Notice>,
  pub readonly quote: Quote,
}

// Of the tailor's `rulings`, it counts those that stand.
pub fn Plan.new(job: Job, prices: Prices, rulings: [Ruling] = []) -> Plan {
  // Each complaint is answered, and the quote is for just those that get pins.
  claim result.findings.size == job.complaints().size
  claim every at, finding in result.findings { identical(finding.complaint, job.complaints()[at]) }
  claim every work: Work {
    pinned = result.findings.filter_map(finding => finding.spread)
    times_charged(work, result.quote.charges) == times_due(work, pinned, job.features)
  }

  claim every charge in result.quote.charges { charge.price == prices.price(charge.work) }
  claim are_the_notices(
    result.notices,
    result.findings.filter_map(finding => finding.spread),
    job.features,
  )

  claim identical(result.quote.extras, result.findings.filter_map(finding => finding.extra()))

  // Each gets the answer that it deserves, whatever the prices are. That's the tailor's if one
  // stands, and no complaint that the tailor has refused counts as a neighbor.
  claim every finding in result.findings {
    identical(finding.ruling, ruling_on(finding.complaint, job, rulings))
      and is_answered(finding, without_tailors_refusals(job, rulings))
  }

  // Only the tailor can take a seam past its limit.
  claim every finding in result.findings {
    if finding.spread is not none and finding.ruling is none { fits(finding.complaint) }
  }

  cheapest = cheapest_spreads(job, prices, rulings)
  counted = without_tailors_refusals(job, rulings)
  findings = job.complaints().map(complaint => {
    preferred = seams_at(complaint.zone, cheapest)
    ruling = ruling_on(complaint, job, rulings) else return Finding(complaint, counted, preferred)
    Finding.ruled(complaint, counted, preferred, ruling)
  })

  spreads = findings.filter_map(finding => finding.spread)
  Plan {
    findings,
    notices: notices_for(spreads, job.features),
    quote: Quote(spreads, job.features, prices, extras: findings.filter_map(it => it.extra())),
  }
}

// The whole job has no answer until each of its complaints has one.
pub fn Plan.verdict(self) -> Verdict {
  claim (result == :yes)
    == (@findings.size > 0 and every finding in @findings { finding.verdict == :yes })
  spec is_finished = @findings.size > 0
    and every finding in @findings { finding.verdict != :unfinished }
  claim (result != :unfinished) == is_finished
  claim (result == :no) == (is_finished and any finding in @findings { finding.verdict == :no })

  overall(@findings.map(finding => finding.verdict))
}

pub fn overall(verdicts: [Verdict]) -> Verdict {
  if verdicts.is_empty() or verdicts.has(:unfinished) { return :unfinished }
  if verdicts.has(:no) { :no } else if verdicts.has(:ask) { :ask } else { :yes }
}

// Work is shared between zones, so their seams have to be chosen together. No garment has a hundred
// ways to choose them, so this tries them all. At the same price, it takes the gentler change.
fn cheapest_spreads(job: Job, prices: Prices, rulings: [Ruling]) -> List<Spread> {
  var combinations: List<List<Spread>> = [[]]
  for complaint in job.complaints() {
    is_pinned = match ruling_on(complaint, job, rulings) {
      some(ruling) => ruling.decision != :no
      none => can_be_pinned(concerns_about(complaint, job))
    }

    if not is_pinned { continue }
    ways = ways_to_spread(complaint)
    combinations = combinations.flat_map(chosen => ways.map(way => chosen + [way]))
  }

  combinations.min_by(
    spreads => (Quote(spreads, job.features, prices).total(), spreads.sum(longest_move))
  ) else panic("a complaint that can be pinned has at least one way")
}

// Past the limits, there's no choice of seams.
fn ways_to_spread(complaint: Complaint) -> List<Spread> {
  if has_room(complaint, Seam.all) {
    return subsets(complaint.seams()).filter_map(seams => Spread.over(complaint, seams))
  }

  if Spread.past_limits(complaint) is some(spread) { [spread] } else { [] }
}

fn subsets(seams: [Seam]) -> List<List<Seam>> {
  var found: List<List<Seam>> = [[]]
  for seam in seams { found += found.map(others => others + [seam]) }
  found
}

fn longest_move(spread: Spread) -> Int { spread.pins.map(pin => pin.distance).max() else 0 }

fn seams_at(zone: Zone, spreads: [Spread]) -> List<Seam> {
  spread = spreads.first_where(it => it.complaint.zone == zone) else return []
  spread.pins.map(pin => pin.spot.seam)
}
