// The answer to one complaint.
import ./complaint { Complaint }
import ./concern { Concern, Verdict, concerns_about, room_needs_cloth, verdict_on }
import ./deserved {
  are_the_concerns, can_offer, gets_pins, has_measured_cloth, is_the_most, is_the_offer,
  is_too_large, verdict_due,
}
import ./feature { Question }
import ./garment { Seam, Spot }
import ./job { Job }
import ./length { Quarters, Sixteenths }
import ./quote { Extra }
import ./ruling { Ruling }
import ./spread { Spread, has_cloth_for, has_room }

part proofs/finding

// `offer` is a smaller change that can be made, if the trouble is the size of this one.
pub type Finding {
  pub readonly complaint: Complaint,
  pub readonly concerns: List<Concern>,
  pub readonly verdict: Verdict,
  pub readonly spread: Spread?,
  pub readonly offer: Quarters?,
  pub readonly ruling: Ruling? = none,
}
  // A customer who's told yes gets pins, and one who's told no has none to pay for.
  claim if @verdict == :yes { @spread is not none }
  claim if @verdict == :no { @spread is none }
  // The pins are for the change that was asked for, and the cloth that was measured.
  claim if @spread is some(spread) { identical(spread.complaint, @complaint) }

pub fn Finding.new(complaint: Complaint, job: Job, preferred: [Seam]) -> Finding {
  claim identical(result.complaint, complaint)
  claim result.verdict == verdict_due(complaint, job)
  claim (result.spread is not none) == gets_pins(complaint, job)
  claim are_the_concerns(result.concerns, complaint, job)
  claim is_the_offer(result.offer, complaint, job)
  claim result.ruling is none

  concerns = concerns_about(complaint, job)
  proof concerns_decide(concerns, complaint, job)
  verdict = verdict_on(concerns)
  spread = if can_be_pinned(concerns) { spread_preferring(complaint, preferred) } else { none }
  offer = if concerns.any(is_about_size) { largest_possible(complaint, job) } else { none }
  Finding { complaint, concerns, verdict, spread, offer }
}

// The answer to a complaint that the tailor has ruled on. A no keeps the page's own offer.
pub fn Finding.ruled(complaint: Complaint, job: Job, preferred: [Seam], ruling: Ruling) -> Finding {
  proved require ruling.decision == :no or has_measured_cloth(complaint)
  claim identical(result.complaint, complaint) and identical(result.ruling, some(ruling))
  claim is_answered(result, job)

  if ruling.decision == :no {
    return Finding { ..Finding(complaint, job, preferred), verdict: :no, spread: none, ruling }
  }

  var spread = Spread.over(complaint, preferred)
  if spread is none { spread = Spread.past_limits(complaint) }
  Finding { complaint, concerns: [], verdict: :yes, spread, offer: none, ruling }
}

// A finding follows the tailor's ruling if it has one, and otherwise the page's own rules.
pub spec fn is_answered(finding: Finding, job: Job) -> Bool {
  complaint = finding.complaint
  match finding.ruling?.decision {
    none => finding.verdict == verdict_due(complaint, job)
      and (finding.spread is not none) == gets_pins(complaint, job)
      and are_the_concerns(finding.concerns, complaint, job)
      and is_the_offer(finding.offer, complaint, job)
    some(:no) => finding.verdict == :no and is_the_offer(finding.offer, complaint, job)
    some(:yes(_)) =>
      finding.verdict == :yes and finding.concerns.is_empty() and finding.offer is none
  }
}

// Another garment never gets pins or a yes for a let-out on the strength of the first one's cloth,
// whoever gave the answer.
pub proof fn another_is_measured_first(first: Job, at: Int, finding: Finding) {
  require identical(first.unmeasured().complaints().get(at), some(finding.complaint))
  require finding.complaint.direction == :let_out
  claim finding.spread is none and finding.verdict != :yes

  // A spread has at least one pin, and that would need a measured fold.
  if finding.spread is some(spread) { prove has_cloth_for(spread.complaint, spread.pins[0]) }
}

// A yes that costs nothing more has no line in the quote.
pub fn Finding.extra(self) -> Extra? {
  claim match @ruling?.decision {
    some(:yes(price)) if price.units > 0 => result == Extra { zone: @complaint.zone, price }
    else => result is none
  }

  :yes(price) = (try @ruling).decision else return none
  if price > 0 { Extra { zone: @complaint.zone, price } } else { none }
}

// Uses the `preferred` seams if they have room, so a slip in choosing them can't break a promise.
fn spread_preferring(complaint: Complaint, preferred: [Seam]) -> Spread? {
  claim if has_room(complaint, Seam.all) { result is not none }
  claim if result is some(spread) { identical(spread.complaint, complaint) }

  if Spread.over(complaint, preferred) is some(spread) { return spread }
  Spread.over(complaint, Seam.all)
}

// The concerns that are worth telling. Once it's a no, the lesser ones no longer matter.
// An unanswered question holds up the whole garment, so it's told there.
pub fn Finding.reasons(self) -> List<Concern> {
  claim every concern: Concern {
    is_told = if @verdict == :no {
      concern is :short_of_cloth(_) | :needle_holes
    } else {
      concern is not :unanswered(_)
    }

    result.has(concern) == (is_told and @concerns.has(concern))
  }

  if @verdict == :no { return @concerns.filter(concern => concern.verdict == :no) }
  @concerns.filter(concern => concern is not :unanswered(_))
}

// How far a line of stitches moves, which is 0 if it's left alone.
pub fn Finding.distance_at(self, spot: Spot) -> Sixteenths {
  spread = @spread else return 0
  spread.pins.first_where(pin => pin.spot == spot)?.distance else 0
}

pub fn can_be_pinned(concerns: [Concern]) -> Bool {
  not concerns.any(concern => concern.stops_pinning)
}

fn is_about_size(concern: Concern) -> Bool {
  concern is :short_of_cloth(_)
    | :hidden_cloth
    | :needs_recut
    | :near_buttonholes
    | :swings_against(_)
}

fn largest_possible(complaint: Complaint, job: Job) -> Quarters? {
  claim is_the_most(result, complaint, job)

  var smaller = copy complaint
  for quarters in reverse 1..complaint.quarters {
    // It counts down, so the first change that will do is the largest.
    invariant every larger: Quarters {
      if quarters <= larger < complaint.quarters { not can_offer(larger, complaint, job) }
    }

    smaller.quarters = quarters
    concerns = concerns_about(smaller, job)
    proof concerns_decide(concerns, smaller, job)
    if can_be_pinned(concerns) and not concerns.any(is_about_size) { return quarters }
  }

  none
}
