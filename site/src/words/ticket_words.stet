// What a ticket tells the tailor about the interview.
import ../rules/backlog { Upset }
import ../rules/complaint { Complaint, Reading }
import ../rules/job { Job }
import ../rules/length { inches }
import ../rules/promise { Summary }
import ../rules/ticket { Customer }
import ./answer_words { subject, verdict_label }
import ./interview_words { capitalized, listed, spot_label }
import ./quote_words { money }

pub fn customer_name(customer: Customer) -> Text {
  if customer.name.is_blank() { "No name" } else { customer.name.trim() }
}

pub fn upset_label(number: Int, upset: Upset) -> Text {
  changed = "Ticket {number} has changed meanwhile"
  match upset {
    :number_taken(to, customer) => "Number {number} was taken meanwhile, so {customer_name(customer)}'s ticket is now ticket {to}. "
      + "If it was printed, print it again."
    :updated_apart(to) => "{changed}, so your update is now ticket {to}. Check them both."
    :ruling_dropped => "{changed}, so that answer wasn't saved. Check it again."
    :removal_dropped => "{changed}, so it wasn't removed."
  }
}

pub fn features_found(job: Job) -> List<Text> {
  job.questions().filter_map(question => {
    feature = try job.features.get(question)
    "{capitalized(subject(question))}: {feature.label}"
  })
}

pub fn folds_found(complaint: Complaint) -> Text {
  folds = complaint.spots().map(spot => {
    "{spot_label(spot).lower_ascii()} {reading_label(complaint.readings.get(spot))}"
  })

  "Folded inside: {folds.join(", ")}."
}

fn reading_label(reading: Reading?) -> Text {
  match reading {
    none => "not measured"
    some(:hidden) => "out of reach"
    some(:measured(fold)) => inches(fold)
  }
}

pub fn what_has_changed(saved: Summary, today: Summary) -> Text {
  "Today's rules answer otherwise. The customer was told {summary_label(saved)}. "
    + "Today it's {summary_label(today)}. The answers, pins and charges below are today's, "
    + "and may not be what was promised."
}

fn summary_label(summary: Summary) -> Text {
  answers = listed(summary.verdicts.map(verdict => "“{verdict_label(verdict)}”"))
  if summary.total is some(total) {
    "{answers} at {money(total)}"
  } else {
    "{answers} with no price"
  }
}
