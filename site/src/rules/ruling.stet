// The tailor's rulings, and which of them count.
import json { Json }
import ./complaint { Complaint }
import ./concern { Concern, concerns_about, verdict_on }
import ./deserved { is_referred, may_get_yes, stands, verdict_due }
import ./feature { Features, Question, matters }
import ./finding { concerns_decide }
import ./garment { Zone }
import ./job { Job }
import ./quote { Price }

// What the tailor is asked: a complaint, the features that are asked for its zone, and its reasons
// for asking when no tailor's ruling is counted.
pub data Referral { complaint: Complaint, features: Features, reasons: List<Concern> }
pub Referral is Json { features as "answers" }

// Returns none unless the page leaves the complaint to the tailor.
pub fn Referral.of(complaint: Complaint, job: Job) -> Referral? {
  claim (result is not none) == (verdict_due(complaint, job) == :ask)
  claim if result is some(referral) {
    is_referred(referral, complaint, job) and referral.allows_yes() == may_get_yes(complaint, job)
  }

  reasons = concerns_about(complaint, job)
  proof concerns_decide(reasons, complaint, job)
  if verdict_on(reasons) != :ask { return none }
  features = job.features.filter((question, _) => matters(question, complaint.zone))
  Referral { complaint, features, reasons }
}

pub fn Referral.unsure(self) -> List<Question> {
  Question.all.filter(question => @features.get(question) == :unsure)
}

pub fn Referral.allows_yes(self) -> Bool { @complaint.has_cloth() and @unsure().is_empty() }

pub type Decision = yes(extra: Price) | no
Decision is Json

// A ruling keeps what it was given for, so that it can't be taken to cover anything else.
pub data Ruling is Json { referral: Referral, decision: Decision, remark: Text = "" }

pub fn Ruling.zone(self) -> Zone { @referral.complaint.zone }

pub fn Ruling.settles(self, referral: Referral) -> Bool {
  @referral == referral and (@decision == :no or referral.allows_yes())
}

// The tailor's ruling on a complaint, if one of `rulings` stands.
pub fn ruling_on(complaint: Complaint, job: Job, rulings: [Ruling]) -> Ruling? {
  // A ruling never covers a change that the tailor didn't see, or the page's own yes or no.
  claim if result is some(ruling) { rulings.has(ruling) and stands(ruling, complaint, job) }

  // Nor is one passed over that was given for just what's asked now.
  claim every ruling in rulings {
    is_allowed = ruling.decision == :no or may_get_yes(complaint, job)
    if Referral.of(complaint, job) == ruling.referral and is_allowed { result is not none }
  }

  rulings.first_where(
    ruling => Referral.of(complaint, job) is some(asked) and ruling.settles(asked)
  )
}

// The job as if the complaints that the tailor has refused had never been made.
pub fn without_tailors_refusals(job: Job, rulings: [Ruling]) -> Job {
  claim result.garment == job.garment and identical(result.features, job.features)
  claim every zone: Zone {
    is_gone = job.complaint(zone) is some(made) and ruling_on(made, job, rulings)?.decision == :no
    identical(result.complaint(zone), if is_gone { none } else { job.complaint(zone) })
  }

  entries = job.entries.filter((zone, _) => not tailor_refuses(zone, job, rulings))
  Job { ..job, entries }
}

fn tailor_refuses(zone: Zone, job: Job, rulings: [Ruling]) -> Bool {
  complaint = job.complaint(zone) else return false
  ruling_on(complaint, job, rulings)?.decision == :no
}
