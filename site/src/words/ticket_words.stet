// How a ticket is put: whose it is, what the interview found, and how today's rules differ.
import ../rules/complaint { Complaint, Reading }
import ../rules/job { Job }
import ../rules/length { inches }
import ../rules/promise { Summary }
import ../rules/ticket { Customer }
import ./answer_words { subject, verdict_label }
import ./phrases { capitalized, listed, spot_label }
import ./quote_words { money }

pub fn customer_name(customer: Customer) -> Text {
  if customer.name.is_blank() { "No name" } else { customer.name.trim() }
}

pub fn features_found(job: Job) -> List<Text> {
  job.questions().filter_map(question => {
    feature = try job.features.get(question)
    "{capitalized(subject(question))}: {feature.label}"
  })
}

pub fn folds_found(complaint: Complaint) -> Text {
  folds = complaint.spots().map(spot => {
    "{spot_label(spot).lower_ascii()} {reading_label(complaint.readings.get(spot))}"
  })

  "Folded inside: {folds.join(", ")}."
}

fn reading_label(reading: Reading?) -> Text {
  match reading {
    none => "not measured"
    some(:hidden) => "out of reach"
    some(:measured(fold)) => inches(fold)
  }
}

pub fn what_has_changed(saved: Summary, today: Summary) -> Text {
  "Today's rules answer otherwise. The customer was told {summary_label(saved)}. "
    + "Today it's {summary_label(today)}. The answers, pins and charges below are today's, "
    + "and may not be what was promised."
}

fn summary_label(summary: Summary) -> Text {
  answers = listed(summary.verdicts.map(verdict => "“{verdict_label(verdict)}”"))
  if summary.total is some(total) {
    "{answers} at {money(total)}"
  } else {
    "{answers} with no price"
  }
}
