// Complaints and jobs for the rules' tests.
import random
import ./complaint { Complaint, Fold, Reading }
import ./feature { Features, Feature, Question, choices }
import ./garment { Garment, Seam, Side, Spot, Zone }
import ./job { Entry, Job }
import ./length { Quarters, max_quarters }
import ./quote { Dollars, Prices }
import ./rulebook { is_hem }
import ./ruling { Decision, Referral, Ruling }
import ./ticket { Customer, Ticket }

pub fn tight(zone: Zone, quarters: Quarters, folds: [(Seam, Side, Fold)]) -> Complaint {
  var readings = Map<Spot, Reading>()
  for (seam, side, fold) in folds { readings[Spot { seam, side }] = :measured(fold) }
  Complaint { zone, direction: :let_out, quarters, readings }
}

// A complaint about a zone whose seams are the center back and the two sides.
pub fn tight_body(
  zone: Zone,
  quarters: Quarters,
  back: Fold,
  left: Fold,
  right: Fold,
) -> Complaint {
  tight(zone, quarters, [
    (:center_back, :middle, back),
    (:side, :left, left),
    (:side, :right, right),
  ])
}

pub fn loose(zone: Zone, quarters: Quarters) -> Complaint {
  Complaint { zone, direction: :take_in, quarters }
}

// Answers every question, with its first and plainest choice unless one of `features` answers it.
pub fn made_with(features: [Feature]) -> Features {
  Map.of(Question.all, question => {
    offered = choices(question)
    (question, features.first_where(it => offered.has(it)) else offered[0])
  })
}

pub fn job_with(complaints: [Complaint], features: [Feature] = []) -> Job {
  entries = Map.of(
    complaints,
    it => (
      it.zone,
      Entry { direction: it.direction, quarters: it.quarters, readings: it.readings },
    ),
  )
  Job { garment: complaints[0].zone.garment, entries, features: made_with(features) }
}

// Any complaint that the page could take down, though it leans toward small changes and folds.
pub fn random_complaint(zone: Zone, edit rng: random.Rng) -> Complaint {
  var complaint = loose(zone, 1 + mostly_below(6, max_quarters, edit rng))
  if rng.below(4) > 0 { complaint.direction = :let_out }
  for spot in zone.spots(:let_out) {
    fold = if is_hem(spot.seam) {
      4 * mostly_below(10, 29, edit rng)
    } else {
      2 * mostly_below(9, 25, edit rng)
    }

    match rng.below(8) {
      0 => continue
      1 => complaint.readings[spot] = :hidden
      else => complaint.readings[spot] = :measured(fold)
    }
  }

  complaint
}

fn mostly_below(usual: Int, limit: Int, edit rng: random.Rng) -> Int {
  bound = if rng.below(3) == 0 { limit } else { usual }
  rng.below(bound)
}

// A complaint about every zone, and an answer to every question.
pub fn random_interview(garment: Garment, edit rng: random.Rng) -> Job {
  var complaints = List<Complaint>()
  for zone in garment.zones() { complaints.push(random_complaint(zone, edit rng)) }
  var job = job_with(complaints)
  for question in Question.all {
    job.features[question] = choices(question)[rng.below(choices(question).size)]
  }

  job
}

// The same, with every seam looked at, so that the whole job has an answer.
pub fn finished_interview(garment: Garment, seed: u32) -> Job {
  var rng = random.new(seed), job = random_interview(garment, edit rng)
  for zone in garment.zones() {
    for spot in zone.spots(:let_out) { _ = job.entry(zone).readings.get_or_insert(spot, :hidden) }
  }

  job
}

pub fn ruled(job: Job, zone: Zone, decision: Decision) -> Ruling {
  complaint = job.complaint(zone) else panic("there's no such complaint")
  Ruling { referral: Referral.of(complaint, job) else panic("the tailor isn't asked"), decision }
}

// A finished interview that leaves much to the tailor, and little of that "Not sure".
pub fn doubtful_interview(garment: Garment, seed: u32) -> Job {
  var rng = random.new(seed), job = finished_interview(garment, seed)
  for question in Question.all {
    if job.features[question] == :unsure and rng.below(4) > 0 {
      job.features[question] = choices(question)[0]
    }
  }

  for zone in garment.zones() {
    if rng.below(2) == 0 { job.entry(zone).direction = :take_in }
    if rng.below(2) == 0 { job.entry(zone).quarters = 1 + rng.below(max_quarters) }
  }

  job
}

// Answers to most of what the tailor is asked, each of which the page would take.
pub fn random_rulings(job: Job, edit rng: random.Rng) -> List<Ruling> {
  var rulings = List<Ruling>()
  for complaint in job.complaints() {
    referral = Referral.of(complaint, job) else continue
    if rng.below(4) == 0 { continue }
    is_yes = referral.allows_yes() and rng.below(3) > 0
    decision: Decision = if is_yes { :yes(Dollars.units(1250 * rng.below(3))) } else { :no }
    rulings.push(Ruling { referral, decision })
  }

  rulings
}

// The bust is for the tailor, and the length is a yes.
pub fn satin(quarters: Quarters) -> Job {
  job_with([tight_body(:dress_bust, quarters, 16, 16, 16), loose(:dress_length, 4)], features: [
    :delicate_cloth,
  ])
}

pub fn ticket_for(job: Job, rulings: [Ruling] = []) -> Ticket {
  Ticket(Moment.epoch(), Customer {}, job, Prices {}, rulings: rulings)
}
