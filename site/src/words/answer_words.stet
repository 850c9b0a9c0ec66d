// How an answer is put, in words that the clerk can say to the customer.
import ../rules/concern { Concern, Verdict }
import ../rules/feature { Question }
import ../rules/garment { Direction, Measure }
import ../rules/length { quarter_inches }
import ../rules/notice { Notice }
import ../rules/plan { Plan, overall }
import ../rules/promise { Outcome }
import ./phrases { listed, zone_in_sentence }
import ./pin_words { Fastener }

pub table verdict_label(verdict: Verdict) -> Str {
  :yes        => "Yes"
  :ask        => "Ask the tailor"
  :unfinished => "No answer yet"
  :no         => "No"
}

pub fn what_to_say(
  verdicts: [Verdict],
  outcomes: [Outcome],
  to_check: [Text],
  fastener: Fastener,
) -> Text {
  match overall(verdicts) {
    :unfinished if verdicts.is_empty() => "Start by asking where it pulls or sags."
    :unfinished => "Still to check: the {listed(to_check)}."
    :yes => "“We can alter this. {fastener.clerk_says}.”"
    :ask => "“Our tailor needs to see this before we promise.”"
    :no if verdicts.has(:yes) => "“We can't do all of it, but we can do part.”"
    :no if verdicts.has(:ask) => "“We can't do all of it, and I'd have to ask about the rest.”"
    :no if outcomes.any(it => it.offer is not none) =>
      "“It won't go that far, but it may go part of the way.”"
    :no => "“I'm sorry, this can't be altered that way.”"
  }
}

pub fn left_to_check(plan: Plan) -> List<Text> {
  concerns = plan.findings.filter(it => it.verdict == :unfinished).flat_map(it => it.concerns)
  var subjects = List<Text>()
  if concerns.has(:unmeasured) { subjects.push("folds") }
  for question in Question.all {
    if concerns.has(:unanswered(question)) { subjects.push(subject(question)) }
  }

  subjects
}

pub table verb(measure: Measure, direction: Direction) -> Str {
  :length | :let_out => "let down"
  :length | :take_in => "take up"
  _       | :let_out => "let out"
  _       | :take_in => "take in"
}

pub fn change_label(outcome: Outcome) -> Text {
  zone = outcome.zone
  suffix = if zone.measure == :limb { " each" } else { "" }
  "{zone.label}: {verb(zone.measure, outcome.direction)} {quarter_inches(outcome.quarters)}{suffix}"
}

pub fn explain(concern: Concern) -> Text {
  match concern {
    :short_of_cloth(0) => "There's no spare cloth that can be used."
    :short_of_cloth(most) => "The spare cloth gives {quarter_inches(most)} at most."
    :needle_holes => "Leather keeps its old needle holes, so it can't be let out."
    :unmeasured => "Measure the cloth that's folded inside."
    :unanswered(question) => "Answer the question about the {subject(question)}."
    :hidden_cloth => "It depends on cloth that you couldn't get at."
    :needs_recut => "That's more than it can take and keep its shape, so it would need recutting."
    :near_buttonholes =>
      "Buttonholes can't be moved, so this may have to be done from the shoulder."
    :swings_against(zone) => "This goes sharply against the change at the {zone_in_sentence(zone)}."
    :may_show_marks => "The old stitch lines may show in this cloth."
    :specialist_cloth => "Leather and beading are special work, which the tailor has to price."
    :unsure(question) => "The tailor needs to check the {subject(question)}."
  }
}

pub table notice_label(notice: Notice) -> Str {
  :lining    => "The lining may need a piece of other cloth, at no extra charge."
  :waistband => "The waistband may need a piece of other cloth, at no extra charge."
}

pub table subject(question: Question) -> Str {
  :cloth    => "material"
  :lining   => "lining"
  :vents    => "vents"
  :zipper   => "zipper"
  :cuffs    => "cuffs"
  :leg_hems => "legs' hems"
}
