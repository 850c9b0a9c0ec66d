// The pieces that sentences of every kind are made from.
import ../rules/garment { Spot, Zone }

pub fn listed(names: [Text]) -> Text {
  if names.size < 2 { return names.join("") }
  "{names[..names.size - 1].join(", ")} and {names[names.size - 1]}"
}

expect listed(["bust", "waist", "hips"]) == "bust, waist and hips"

pub fn capitalized(text: Str) -> Text { text[..1].upper_ascii() + text[1..] }

pub fn spot_label(spot: Spot) -> Text {
  capitalized(
    if spot.side == :middle { "{spot.seam.label}" } else { "{spot.side.name} {spot.seam.label}" }
  )
}

pub fn zone_in_sentence(zone: Zone) -> Text { zone.label.lower_ascii() }

pub fn zone_list(zones: [Zone]) -> Text { listed(zones.map(zone_in_sentence)) }
