// The reasons why a clerk can't just say yes.
import json { Json }
import ./complaint { Complaint, max_fold }
import ./deserved { are_the_concerns, cloth_in, fits, is_deserved, swings, room_in, plenty }
import ./feature { Feature, Question, matters }
import ./garment { Direction, Seam, Zone, shape_limit }
import ./job { Job }
import ./length { max_quarters }
import ./spread { has_room }

part proofs/concern

// Working buttonholes can't be moved, so the cuff can only go this many quarter inches from them.
const most_beside_buttonholes = 2

// A seam can swing this many quarter inches from out to in, between one zone and the next.
const most_swing = 8

// It's `unfinished` while the clerk still has something to measure or answer.
pub type Verdict = yes | ask | unfinished | no
Verdict is Json

pub table Concern           | verdict: Verdict | stops_pinning: Bool {
  short_of_cloth(most: Int) | :no              | true
  needle_holes              | :no              | true
  unmeasured                | :unfinished      | true
  unanswered(Question)      | :unfinished      | false
  hidden_cloth              | :ask             | true
  needs_recut               | :ask             | true
  near_buttonholes          | :ask             | true
  swings_against(Zone)      | :ask             | false
  may_show_marks            | :ask             | false
  specialist_cloth          | :ask             | false
  unsure(Question)          | :ask             | false
}

Concern is Json

pub fn concerns_about(complaint: Complaint, job: Job) -> List<Concern> {
  claim has_room(complaint, Seam.all) or not result.is_empty()
  claim are_the_concerns(result, complaint, job)

  about_room(complaint)
    + about_features(complaint, job)
    + about_neighbors(complaint, job)
    + about_gaps(complaint, job)
}

pub fn verdict_on(concerns: [Concern]) -> Verdict {
  claim (result == :yes) == concerns.is_empty()

  if concerns.is_empty() { return :yes }
  if concerns.any(concern => concern.verdict == :no) { return :no }
  if concerns.any(concern => concern.verdict == :unfinished) { :unfinished } else { :ask }
}

fn about_room(complaint: Complaint) -> List<Concern> {
  if has_room(complaint, Seam.all) { [] } else { [why_no_room(complaint)] }
}

// It's only a no if the cloth would fall short however deep the unknown folds turned out to be.
fn why_no_room(complaint: Complaint) -> Concern {
  proved require not fits(complaint)
  claim result == deserved.why_it_does_not_fit(complaint)

  if complaint.direction == :take_in { return :needs_recut }

  proof deepest_folds_are_plenty(complaint, Seam.all)
  seams = complaint.seams()
  most_cloth = seams.sum(seam => complaint.cloth(seam, max_fold))
  if most_cloth < complaint.quarters { return :short_of_cloth(most_cloth) }
  if complaint.spots().any(spot => not complaint.readings.has(spot)) { return :unmeasured }

  most_room = seams.sum(
    seam => min(complaint.cloth(seam, max_fold), shape_limit(complaint.zone, seam, :let_out))
  )
  proof nothing_is_left_to_measure(complaint)
  prove most_room == deserved.most_room(complaint, plenty)
  prove not deserved.is_short_of_cloth(complaint)
  if most_room < complaint.quarters { :needs_recut } else { :hidden_cloth }
}

fn about_features(complaint: Complaint, job: Job) -> List<Concern> {
  claim every concern: Concern {
    is_feature = concern is :needle_holes | :specialist_cloth | :may_show_marks | :near_buttonholes
    result.has(concern) == (is_feature and is_deserved(concern, complaint, job))
  }

  var concerns = List<Concern>()
  if about_cloth(job.features.get(:cloth), complaint.direction) is some(concern) {
    concerns.push(concern)
  }

  has_buttonholes = matters(:cuffs, complaint.zone) and job.features.get(:cuffs) == :buttonholes
  if has_buttonholes and complaint.quarters > most_beside_buttonholes {
    concerns.push(:near_buttonholes)
  }

  concerns
}

table about_cloth(cloth: Feature?, direction: Direction) -> Concern? {
  some(:leather)                        | :let_out => :needle_holes
  some(:leather) or some(:beaded_cloth) | _        => :specialist_cloth
  some(:delicate_cloth)                 | :let_out => :may_show_marks
  _                                     | _        => none
}

fn about_neighbors(complaint: Complaint, job: Job) -> List<Concern> {
  claim every concern: Concern {
    result.has(concern) == (concern is :swings_against(_) and is_deserved(concern, complaint, job))
  }

  job.complaints()
    .filter(other => swings_too_far(complaint, other) and not page_refuses(other, job))
    .map(other => Concern.swings_against(other.zone))
}

// A no never depends on a neighbor, so it can be found without looking at them.
fn page_refuses(complaint: Complaint, job: Job) -> Bool {
  claim result == deserved.deserves_no(complaint, job)

  concerns = about_room(complaint) + about_features(complaint, job)
  proof room_needs_cloth(complaint)
  prove concerns.has(:needle_holes) == deserved.lets_out_leather(complaint, job)
  concerns.any(concern => concern.verdict == :no)
}

fn swings_too_far(one: Complaint, other: Complaint) -> Bool {
  claim result == swings(one, other)

  one.zone.is_next_to(other.zone)
    and one.direction != other.direction
    and one.quarters + other.quarters > most_swing
}

fn about_gaps(complaint: Complaint, job: Job) -> List<Concern> {
  claim every concern: Concern {
    is_gap = concern is :unanswered(_) | :unsure(_)
    result.has(concern) == (is_gap and is_deserved(concern, complaint, job))
  }

  Question.all
    .filter(question => matters(question, complaint.zone))
    .filter_map(question => about_gap(question, job))
}

fn about_gap(question: Question, job: Job) -> Concern? {
  feature = job.features.get(question) else return :unanswered(question)
  if feature == :unsure { :unsure(question) } else { none }
}
