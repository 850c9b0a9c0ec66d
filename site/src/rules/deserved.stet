// The answer that README.md says a complaint deserves. Like the rulebook, this is only for claims,
// and calls none of the code that it judges.
import ./complaint { Complaint }
import ./concern { Concern, Verdict }
import ./feature { Question }
import ./garment { Seam, Side, Spot, Zone }
import ./job { Job }
import ./length { Quarters }
import ./ruling { Referral, Ruling }
import ./rulebook { furthest, has_line, is_asked, is_length, is_limb, least_fold, quarter }

// Six inches of spare cloth, which is as good as any amount, since no change is larger.
pub const plenty = 24 * quarter

pub spec fn verdict_due(complaint: Complaint, job: Job) -> Verdict {
  if deserves_no(complaint, job) { return :no }
  if needs_measuring(complaint) or any question: Question { is_open(question, complaint, job) } {
    return :unfinished
  }

  is_plain = fits(complaint)
    and not is_near_buttonholes(complaint, job)
    and not may_show_marks(complaint, job)
    and not is_special_work(complaint, job)
    and not has_swing(complaint, job)
    and every question: Question { not is_unsure(question, complaint, job) }
  if is_plain { :yes } else { :ask }
}

pub spec fn deserves_no(complaint: Complaint, job: Job) -> Bool {
  is_short_of_cloth(complaint) or lets_out_leather(complaint, job)
}

// Each reason that's given is true, and none that's true is left out.
pub spec fn are_the_concerns(concerns: [Concern], complaint: Complaint, job: Job) -> Bool {
  opaque
  every concern: Concern {
    concerns.has(concern) == is_deserved(concern, complaint, job)
  }
}

pub spec fn is_deserved(concern: Concern, complaint: Complaint, job: Job) -> Bool {
  match concern {
    :short_of_cloth(_) | :unmeasured | :hidden_cloth | :needs_recut =>
      not fits(complaint) and concern == why_it_does_not_fit(complaint)
    :needle_holes => lets_out_leather(complaint, job)
    :unanswered(question) => is_open(question, complaint, job)
    :near_buttonholes => is_near_buttonholes(complaint, job)
    :swings_against(zone) =>
      job.complaints().any(other => other.zone == zone and is_held_up_by(complaint, other, job))
    :may_show_marks => may_show_marks(complaint, job)
    :specialist_cloth => is_special_work(complaint, job)
    :unsure(question) => is_unsure(question, complaint, job)
  }
}

// The page leaves the complaint to the tailor, and this is just what it asks them.
pub spec fn is_referred(referral: Referral, complaint: Complaint, job: Job) -> Bool {
  verdict_due(complaint, job) == :ask
    and referral.complaint == complaint
    and are_the_concerns(referral.reasons, complaint, job)
    and every question: Question {
      given = if is_asked(question, complaint.zone) { job.features.get(question) } else { none }
      referral.features.get(question) == given
    }
}

// The tailor saw the complaint as it is now, and didn't say yes while something was missing.
pub spec fn stands(ruling: Ruling, complaint: Complaint, job: Job) -> Bool {
  is_referred(ruling.referral, complaint, job)
    and (ruling.decision == :no or may_get_yes(complaint, job))
}

pub spec fn may_get_yes(complaint: Complaint, job: Job) -> Bool {
  has_measured_cloth(complaint)
    and every question: Question { not is_unsure(question, complaint, job) }
}

// A change that goes to the tailor for any other reason is still pinned and priced.
pub spec fn gets_pins(complaint: Complaint, job: Job) -> Bool {
  fits(complaint)
    and not lets_out_leather(complaint, job)
    and not is_near_buttonholes(complaint, job)
}

// If the trouble is a change's size, the offer is the largest change that's free of it.
pub spec fn is_the_offer(offer: Quarters?, complaint: Complaint, job: Job) -> Bool {
  opaque
  if is_too_large(complaint, job) { is_the_most(offer, complaint, job) } else { offer is none }
}

pub spec fn is_the_most(offer: Quarters?, complaint: Complaint, job: Job) -> Bool {
  if offer is some(most) and (most >= complaint.quarters or not can_offer(most, complaint, job)) {
    return false
  }

  every larger: Quarters {
    if Int(offer else 0) < larger < complaint.quarters { not can_offer(larger, complaint, job) }
  }
}

pub spec fn can_offer(quarters: Quarters, complaint: Complaint, job: Job) -> Bool {
  opaque
  smaller = Complaint { ..complaint, quarters }
  gets_pins(smaller, job) and not has_swing(smaller, job)
}

pub spec fn is_too_large(complaint: Complaint, job: Job) -> Bool {
  not (fits(complaint) or needs_measuring(complaint))
    or is_near_buttonholes(complaint, job)
    or has_swing(complaint, job)
}

// Whether the seams have room for the change, without counting on a fold that isn't known.
pub spec fn fits(complaint: Complaint) -> Bool { most_room(complaint, 0) >= complaint.quarters }

pub spec fn is_short_of_cloth(complaint: Complaint) -> Bool {
  complaint.direction == :let_out and most_cloth(complaint) < complaint.quarters
}

// Whether the cloth that was measured gives the change, whatever became of the shape.
pub spec fn has_measured_cloth(complaint: Complaint) -> Bool {
  complaint.direction == :take_in
    or Seam.all.sum(seam => measured_cloth_in(complaint, seam)) >= complaint.quarters
}

pub spec fn measured_cloth_in(complaint: Complaint, seam: Seam) -> Int {
  opaque
  if furthest(complaint.zone, seam, complaint.direction) == 0 { return 0 }
  change_from(complaint.zone, seam, spare_in(complaint, seam, 0)) / quarter
}

pub spec fn needs_measuring(complaint: Complaint) -> Bool {
  complaint.direction == :let_out
    and not fits(complaint)
    and not is_short_of_cloth(complaint)
    and any spot: Spot {
      is_in_zone(spot, complaint) and not complaint.readings.has(spot)
    }
}

pub spec fn is_in_zone(spot: Spot, complaint: Complaint) -> Bool {
  opaque
  has_line(spot.seam, spot.side) and furthest(complaint.zone, spot.seam, complaint.direction) > 0
}

pub spec fn why_it_does_not_fit(complaint: Complaint) -> Concern {
  if is_short_of_cloth(complaint) { return :short_of_cloth(most_cloth(complaint)) }
  if needs_measuring(complaint) { return :unmeasured }
  if most_room(complaint, plenty) >= complaint.quarters { :hidden_cloth } else { :needs_recut }
}

// The quarter inches that the cloth might give, whatever became of the shape.
pub spec fn most_cloth(complaint: Complaint) -> Int {
  opaque

  claim result >= 0

  Seam.all.sum(seam => cloth_in(complaint, seam))
}

pub spec fn cloth_in(complaint: Complaint, seam: Seam) -> Int {
  opaque
  if furthest(complaint.zone, seam, complaint.direction) == 0 { return 0 }
  change_from(complaint.zone, seam, spare_in(complaint, seam, plenty)) / quarter
}

// The quarter inches that the seams give within their limits, if each fold that isn't known has
// `unknown` to spare.
pub spec fn most_room(complaint: Complaint, unknown: Int) -> Int {
  opaque

  Seam.all.sum(seam => room_in(complaint, seam, unknown))
}

pub spec fn room_in(complaint: Complaint, seam: Seam, unknown: Int) -> Int {
  opaque
  limit = furthest(complaint.zone, seam, complaint.direction)
  spare = if complaint.direction == :let_out { spare_in(complaint, seam, unknown) } else { limit }
  change_from(complaint.zone, seam, min(limit, spare)) / quarter
}

// How much the fit changes when a seam, or both of a pair, moves by `distance`.
pub spec fn change_from(zone: Zone, seam: Seam, distance: Int) -> Int {
  if is_length(zone) { return distance }
  if is_limb(zone) or has_line(seam, :middle) { 2 * distance } else { 4 * distance }
}

spec fn spare_in(complaint: Complaint, seam: Seam, unknown: Int) -> Int {
  if has_line(seam, :middle) { return spare_at(complaint, seam, :middle, unknown) }
  min(spare_at(complaint, seam, :left, unknown), spare_at(complaint, seam, :right, unknown))
}

spec fn spare_at(complaint: Complaint, seam: Seam, side: Side, unknown: Int) -> Int {
  some(:measured(fold)) = complaint.readings.get(Spot { seam, side }) else return unknown
  max(0, fold - least_fold(seam))
}

pub spec fn lets_out_leather(complaint: Complaint, job: Job) -> Bool {
  complaint.direction == :let_out and job.features.get(:cloth) == :leather
}

spec fn may_show_marks(complaint: Complaint, job: Job) -> Bool {
  complaint.direction == :let_out and job.features.get(:cloth) == :delicate_cloth
}

spec fn is_special_work(complaint: Complaint, job: Job) -> Bool {
  job.features.get(:cloth) == :beaded_cloth
    or (job.features.get(:cloth) == :leather and complaint.direction == :take_in)
}

spec fn is_near_buttonholes(complaint: Complaint, job: Job) -> Bool {
  complaint.zone == :jacket_sleeves
    and job.features.get(:cuffs) == :buttonholes
    and complaint.quarters > 2
}

pub spec fn has_swing(complaint: Complaint, job: Job) -> Bool {
  job.complaints().any(other => is_held_up_by(complaint, other, job))
}

pub spec fn is_held_up_by(complaint: Complaint, other: Complaint, job: Job) -> Bool {
  swings(complaint, other) and not deserves_no(other, job)
}

pub spec fn swings(one: Complaint, other: Complaint) -> Bool {
  (zone_below(one.zone) == other.zone or zone_below(other.zone) == one.zone)
    and one.direction != other.direction
    and one.quarters + other.quarters > 8
}

table zone_below(zone: Zone) -> Zone? {
  :jacket_chest  => :jacket_waist
  :jacket_waist  => :jacket_hips
  :trouser_waist => :trouser_seat
  :trouser_seat  => :trouser_thighs
  :skirt_waist   => :skirt_hips
  :dress_bust    => :dress_waist
  :dress_waist   => :dress_hips
  _              => none
}

pub spec fn is_open(question: Question, complaint: Complaint, job: Job) -> Bool {
  is_asked(question, complaint.zone) and not job.features.has(question)
}

pub spec fn is_unsure(question: Question, complaint: Complaint, job: Job) -> Bool {
  is_asked(question, complaint.zone) and job.features.get(question) == :unsure
}
