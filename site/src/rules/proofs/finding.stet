// Shows that the right concerns lead to the right verdict, pins and offer.
part of finding

pub proof fn concerns_decide(concerns: [Concern], complaint: Complaint, job: Job) {
  require are_the_concerns(concerns, complaint, job)
  claim verdict_on(concerns) == verdict_due(complaint, job)
  claim can_be_pinned(concerns) == gets_pins(complaint, job)
  claim concerns.any(is_about_size) == is_too_large(complaint, job)

  room_needs_cloth(complaint)
  prove every concern in concerns { deserved.is_deserved(concern, complaint, job) }
  prove deserved.fits(complaint) or concerns.has(deserved.why_it_does_not_fit(complaint))
  prove concerns.has(:needle_holes) == deserved.is_deserved(:needle_holes, complaint, job)
  prove concerns.has(:near_buttonholes) == deserved.is_deserved(:near_buttonholes, complaint, job)
  prove concerns.has(:may_show_marks) == deserved.is_deserved(:may_show_marks, complaint, job)
  prove concerns.has(:specialist_cloth) == deserved.is_deserved(:specialist_cloth, complaint, job)
  prove every question: Question {
    concerns.has(:unanswered(question)) == deserved.is_open(question, complaint, job)
  }

  prove every question: Question {
    concerns.has(:unsure(question)) == deserved.is_unsure(question, complaint, job)
  }

  prove every other in job.complaints() {
    if deserved.is_held_up_by(complaint, other, job) { concerns.has(:swings_against(other.zone)) }
  }

  prove every concern in concerns { verdict_due(complaint, job) != :yes } by {
    a_concern_rules_out_yes(concern, complaint, job)
  }

  prove concerns.any(concern => concern.verdict == :no) == (verdict_due(complaint, job) == :no)
}

proof fn a_concern_rules_out_yes(concern: Concern, complaint: Complaint, job: Job) {
  require deserved.is_deserved(concern, complaint, job)
  claim verdict_due(complaint, job) != :yes
}
