// How a quote is put.
import locale
import ../rules/concern { Verdict }
import ../rules/garment { Zone }
import ../rules/plan { overall }
import ../rules/quote { Charge, Dollars }
import ./phrases { zone_list }

pub fn money(amount: Dollars) -> Text { locale.money(amount, "USD") }

pub fn total_label(verdicts: [Verdict]) -> Str {
  if overall(verdicts) == :unfinished {
    "So far"
  } else if verdicts.has(:ask) {
    "Estimate"
  } else {
    "Total"
  }
}

pub fn why_charged(charge: Charge) -> Text {
  zones = zone_list(charge.zones)
  if charge.zones.size > 1 { return "Once for the {zones}" }
  if charge.work.is_extra { "Follows from the {zones}" } else { "For the {zones}" }
}

pub fn what_is_left_out(zones: [Zone]) -> Text { "This doesn't cover the {zone_list(zones)}." }
