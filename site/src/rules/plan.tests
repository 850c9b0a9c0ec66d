import random
import ./feature { Question, choices }
import ./garment { Garment }
import ./job { Entry }
import ./samples { finished_interview, job_with, loose, tight_body }

fn work_in(plan: Plan) -> List<Work> { plan.quote.charges.map(charge => charge.work) }

test "the change goes around a vent if that's cheaper, at the shop's own prices" {
  job = job_with([loose(:jacket_hips, 4)], features: [:center_vent])
  expect work_in(Plan(job, Prices {})) == [:side_seams]

  var prices = Prices {}
  prices.own[:center_vent] = 5
  expect work_in(Plan(job, prices)) == [:center_back, :center_vent]
}

test "a seam that one zone has to open is used for another" {
  waist = loose(:jacket_waist, 4)
  expect work_in(Plan(job_with([waist]), Prices {})) == [:center_back]
  expect work_in(Plan(job_with([loose(:jacket_chest, 4), waist]), Prices {})) == [:side_seams]
}

test "a change is spread over all the seams that are open anyway" {
  plan = Plan(job_with([loose(:jacket_chest, 6), loose(:jacket_waist, 3)]), Prices {})
  expect plan.findings[1].spread.map(it => it.pins.map(pin => pin.distance)) == [2, 2, 2]
}

test "a refused change costs nothing, and the most that can be done is offered" {
  plan =
    Plan(job_with([tight_body(:jacket_waist, 8, 8, 8, 8), loose(:jacket_sleeves, 2)]), Prices {})
  expect plan.verdict() == :no
  expect plan.findings.map(it => (it.verdict, it.offer)) == [(:no, some(3)), (:yes, none)]
  expect work_in(plan) == [:sleeve_hems]
}

test "nothing smaller is offered if that would be refused too" {
  job = job_with([tight_body(:jacket_waist, 8, 8, 8, 8)], features: [:leather])
  expect Plan(job, Prices {}).findings[0].offer is none
}

expect Plan(Job {}, Prices {}).verdict() == :unfinished

// A finished interview, with sizes that are near the limits of the cloth.
fn random_job(garment: Garment, seed: u32) -> Job {
  var rng = random.new(seed), job = Job { garment }
  for question in Question.all {
    job.features[question] = choices(question)[rng.below(choices(question).size)]
  }

  for zone in garment.zones() {
    edit entry = job.entry(zone)
    entry.direction = if rng.below(3) == 0 { :take_in } else { :let_out }
    entry.quarters = 1 + rng.below(6)
    for spot in zone.spots(:let_out) {
      entry.readings[spot] = if rng.below(8) == 0 { :hidden } else { :measured(rng.below(24)) }
    }
  }

  job
}

test "a finished interview has an answer, and any offer can be pinned" (
  garment: Garment,
  seed: u32,
) {
  job = random_job(garment, seed)
  plan = Plan(job, Prices {})
  expect plan.verdict() != :unfinished
  expect plan.findings.map(it => it.complaint.zone) == garment.zones()

  for at, finding in plan.findings {
    var settled = copy job
    settled.entry(finding.complaint.zone).quarters = finding.offer else continue
    expect Plan(settled, Prices {}).findings[at].spread is not none
  }
}

test "no other choice of seams is cheaper" (garment: Garment, seed: u32, seams: List<Seam>) {
  job = random_job(garment, seed)
  others = job.complaints().filter_map(complaint => Finding(complaint, job, seams).spread)
  expect Plan(job, Prices {}).quote.total() <= Quote(others, job.features, Prices {}).total()
}

test "the rest of a job is answered as if its refused complaints had never been made" (seed: u32) {
  for garment in Garment.all {
    var job = finished_interview(garment, seed)
    whole = Plan(job, Prices {})
    for finding in whole.findings {
      if finding.verdict == :no { job.entry(finding.complaint.zone).direction = none }
    }

    rest = Plan(job, Prices {})
    expect whole.findings.filter(it => it.verdict != :no) == rest.findings
    expect whole.quote == rest.quote
  }
}
