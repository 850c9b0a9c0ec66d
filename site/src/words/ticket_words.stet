// What a ticket tells the tailor about the interview.
import ../rules/book { Customer }
import ../rules/complaint { Complaint, Reading }
import ../rules/job { Job }
import ../rules/length { inches }
import ./answer_words { subject }
import ./interview_words { capitalized, spot_label }

pub fn customer_name(customer: Customer) -> Text {
  if customer.name.is_blank() { "No name" } else { customer.name.trim() }
}

pub fn answers_given(job: Job) -> List<Text> {
  job.questions().filter_map(question => {
    answer = try job.answers.get(question)
    "{capitalized(subject(question))}: {answer.label}"
  })
}

pub fn folds_found(complaint: Complaint) -> Text {
  folds = complaint.spots().map(spot => {
    "{spot_label(spot).lower_ascii()} {reading_label(complaint.readings.get(spot))}"
  })

  "Folded inside: {folds.join(", ")}."
}

fn reading_label(reading: Reading?) -> Text {
  match reading {
    none => "not measured"
    some(:hidden) => "out of reach"
    some(:measured(fold)) => inches(fold)
  }
}
