// How the tailor's rulings are put.
import ../rules/garment { Zone }
import ../rules/promise { PinChange, Promise }
import ../rules/ruling { Decision, Referral }
import ./answer_words { subject }
import ./phrases { listed, spot_label, zone_in_sentence, zone_list }
import ./pin_words { Fastener }
import ./quote_words { money }

pub const rules_have_changed =
  "The rules have changed, so the ticket has to be updated before the tailor can answer this. "
    + how_to_update

pub const ticket_is_too_old =
  "This ticket is from before pins were saved, so it has to be updated before the tailor can "
    + "answer. {how_to_update}"

const how_to_update = "Choose Revise, and then update it."

pub const price_is_needed = "A yes needs an extra price, from $0 to $9,999."

pub table decision_label(decision: Decision) -> Str {
  :yes(_) => "The tailor says yes."
  :no     => "The tailor says no."
}

pub fn what_is_missing(referral: Referral) -> Text {
  var sentences: List<Text> = ["A yes can't be given yet."]
  complaint = referral.complaint
  if not complaint.has_cloth() {
    unknown = complaint.spots().filter(spot => complaint.fold(spot) is none)
    places = listed(unknown.map(spot => spot_label(spot).lower_ascii()))
    sentences.push("The folds need measuring at the {places}.")
  }

  if not referral.unsure().is_empty() {
    sentences.push(
      "The answer about the {listed(referral.unsure().map(it => Text(subject(it))))} is “Not sure”."
    )
  }

  sentences.push("Choose Revise to fill that in.")
  sentences.join(" ")
}

pub fn what_has_lapsed(zone: Zone) -> Text {
  "The tailor's answer for the {zone_in_sentence(zone)} no longer stands, and updating the ticket "
    + "will drop it."
}

// What the clerk may have to ring the customer about, or pin again.
pub fn changes_since(earlier: Promise, now: Promise, fastener: Fastener) -> List<Text> {
  var lines = List<Text>()
  total_then = earlier.summary().total
  if total_then != now.summary().total {
    lines.push(
      if total_then is some(total) { "The total was {money(total)}." } else { "It wasn't priced." }
    )
  }

  for change in PinChange.all {
    zones = now.repinned(earlier, change)
    if not zones.is_empty() {
      lines.push("{fastener.plural} {change.name} at the {zone_list(zones)}.")
    }
  }

  lines
}
