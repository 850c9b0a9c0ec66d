import random
import ./concern { Verdict }
import ./garment { Garment, Spot }
import ./plan { Plan }
import ./quote { Prices }
import ./samples { doubtful_interview, job_with, loose, random_rulings, ruled, tight, tight_body }

fn planned(job: Job, rulings: [Ruling]) -> Plan { Plan(job, Prices {}, rulings: rulings) }

fn answers(job: Job, rulings: [Ruling]) -> List<(Verdict, Int?)> {
  planned(job, rulings).findings.map(it => (it.verdict, it.offer.map(offer => Int(offer))))
}

fn seat_and_thighs() -> Job {
  job_with([tight_body(:trouser_seat, 4, 16, 16, 16), loose(:trouser_thighs, 5)])
}

test "a yes doesn't settle its neighbor, but a no frees it" {
  job = seat_and_thighs()
  expect answers(job, [ruled(job, :trouser_thighs, :yes(0))]) == [(:ask, some(3)), (:yes, none)]
  expect answers(job, [ruled(job, :trouser_thighs, :no)]) == [(:yes, none), (:no, some(4))]
}

test "the tailor's answer for a freed neighbor still counts" {
  job = seat_and_thighs()
  refusal = ruled(job, :trouser_thighs, :no)
  expect answers(job, [refusal, ruled(job, :trouser_seat, :no)]) == [(:no, none), (:no, none)]
  expect planned(job, [refusal, ruled(job, :trouser_seat, :yes(20))]).quote.total() == 43
}

test "the page's own answer isn't referred, and nor is an unfinished one" {
  complaint = each(
    loose(:jacket_waist, 4),
    tight_body(:jacket_waist, 4, 6, 6, 6),
    tight(:jacket_waist, 4, []),
  )
  expect Referral.of(complaint, job_with([complaint])) is none
}

test "a yes doesn't count without measured cloth, or beside a “Not sure” for its own zone" {
  var job = job_with([tight_body(:jacket_waist, 4, 16, 16, 16)], features: [:delicate_cloth])
  job.features[:cuffs] = :unsure
  expect answers(job, [ruled(job, :jacket_waist, :yes(0))]) == [(:yes, none)]

  if each(false, true) {
    job.features[:lining] = :unsure
  } else {
    for _, edit reading in job.entry(:jacket_waist).readings { reading = :hidden }
  }

  expect answers(job, [ruled(job, :jacket_waist, :yes(0))]) == [(:ask, none)]
  expect answers(job, [ruled(job, :jacket_waist, :no)]) == [(:no, none)]
}

table Revision   | keeps_answer: Bool {
  direction      | false
  amount         | false
  fold           | false
  own_question   | false
  new_reason     | false
  other_question | true
  other_zone     | true
}

test "an answer stands just while all that the tailor was asked is unchanged" {
  var job = job_with([tight_body(:dress_bust, 4, 16, 16, 16)], features: [:beaded_cloth])
  given = ruled(job, :dress_bust, each(Decision.no, Decision.yes(15)))
  revision = each(Revision.all)
  match revision {
    :direction => job.entry(:dress_bust).direction = :take_in
    :amount => job.entry(:dress_bust).quarters = 3
    :fold => job.entry(:dress_bust).readings[Spot { seam: :side, side: :left }] = :measured(18)
    :own_question => job.features[:zipper] = :side_zipper
    :other_question => job.features[:vents] = :side_vents
    :new_reason | :other_zone => {
      job.entry(:dress_waist).direction = :take_in
      job.entry(:dress_waist).quarters = if revision == :new_reason { 5 } else { 4 }
    }
  }

  bust = planned(job, [given]).findings[0]
  expect (bust.ruling == given) == revision.keeps_answer
  expect (bust.verdict == :ask) != revision.keeps_answer
}

test "the rest of a job comes out as if what the tailor refused had never been made" (seed: u32) {
  var rng = random.new(seed)
  for garment in Garment.all {
    var job = doubtful_interview(garment, seed)
    refusals = random_rulings(job, edit rng).filter(it => it.decision == :no)
    whole = planned(job, refusals)
    for refusal in refusals { job.entry(refusal.zone()).direction = none }
    rest = planned(job, [])
    expect whole.findings.filter(it => it.ruling is none) == rest.findings
    expect whole.quote == rest.quote and whole.notices == rest.notices
  }
}
