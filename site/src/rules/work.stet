// The tailor's jobs, and which of them a pin sets off.
import json { Json }
import ./complaint { Complaint }
import ./feature { Features, Feature, Question, matters }
import ./garment { Seam, Zone }
import ./length { inch }
import ./rulebook { is_due, is_length }
import ./spread { Pin, Spread }

// A hem that's left with a shallower fold than this needs a strip of other cloth behind it.
const least_unfaced_hem = inch

// They're in the order in which a tailor does them. `is_extra` marks the work that follows from a
// change, as opposed to the change itself.
pub table Work   | label: Str                      | is_extra: Bool | usual_dollars: u8 {
  open_lining    | "Open and close the lining"     | true           | 12
  open_waistband | "Open and refit the waistband"  | true           | 10
  center_back    | "Resew the center back seam"    | false          | 18
  side_seams     | "Resew both side seams"         | false          | 28
  darts          | "Deepen both back darts"        | false          | 20
  outer_sleeves  | "Resew both outer sleeve seams" | false          | 22
  inner_sleeves  | "Resew both inner sleeve seams" | false          | 24
  inseams        | "Resew both inseams"            | false          | 20
  sleeve_hems    | "Rehem both sleeves"            | false          | 24
  leg_hems       | "Rehem both legs"               | false          | 14
  hem            | "Sew a new hem"                 | false          | 22
  face_hem       | "Face the shallow hem"          | true           | 12
  zipper         | "Reset the zipper"              | true           | 16
  center_vent    | "Rebuild the center vent"       | true           | 15
  side_vents     | "Rebuild both side vents"       | true           | 26
  vent_lining    | "Refit the lining at the vents" | true           | 7
  hem_lining     | "Rehem the lining"              | true           | 10
  cuff_buttons   | "Move the cuff buttons"         | true           | 8
  buttonholes    | "Work around the buttonholes"   | true           | 14
  leg_cuffs      | "Remake the turned-up cuffs"    | true           | 6
  press          | "Press out the old creases"     | true           | 5
}

Work is Json

pub fn Work.is_needed_for(self, spread: Spread, features: Features) -> Bool {
  claim result == is_due(self, spread.complaint, spread.pins, features)

  // Nobody pays for a lining that isn't there, and the shop never opens one for nothing.
  claim if result and self is :open_lining | :vent_lining | :hem_lining {
    features.get(:lining) == :lined
  }

  claim if self == :open_lining and features.get(:lining) == :lined {
    result == not is_length(spread.complaint.zone)
  }

  spread.pins.any(pin => sets_off(pin, self, spread.complaint, features))
}

fn sets_off(pin: Pin, work: Work, complaint: Complaint, features: Features) -> Bool {
  (seam, zone) = (pin.spot.seam, complaint.zone)
  is_hem = zone.measure == :length
  is_let_out = complaint.direction == :let_out
  is_lined = found_at(zone, :lining, features) == :lined
  vents = found_at(zone, :vents, features)
  meets_vent = is_vent_in(vents, seam)

  match work {
    :center_back => seam == :center_back
    :side_seams => seam == :side
    :darts => seam == :dart
    :outer_sleeves => seam == :outer_sleeve
    :inner_sleeves => seam == :inner_sleeve
    :inseams => seam == :inseam
    :sleeve_hems => seam == :sleeve_hem
    :leg_hems => seam == :leg_hem
    :hem => seam == :hem
    :open_lining => is_lined and not is_hem
    :hem_lining => is_lined and is_hem
    :open_waistband => zone.has_waistband()
    :face_hem => is_hem and is_let_out and leaves_shallow_hem(pin, complaint)
    :zipper => is_zipper_in(found_at(zone, :zipper, features), seam)
    :center_vent => meets_vent and vents == :center_vent
    :side_vents => meets_vent and vents == :side_vents
    :vent_lining => meets_vent and is_lined
    :cuff_buttons => found_at(zone, :cuffs, features) == :cuff_buttons
    :buttonholes => found_at(zone, :cuffs, features) == :buttonholes
    :leg_cuffs => found_at(zone, :leg_hems, features) == :cuffed_hems
    :press => is_let_out
  }
}

// A vent that was asked about for the hips isn't in the way at the chest.
fn found_at(zone: Zone, question: Question, features: Features) -> Feature? {
  if matters(question, zone) { features.get(question) } else { none }
}

table is_vent_in(vents: Feature?, seam: Seam) -> Bool {
  some(:center_vent) | :center_back or :hem => true
  some(:side_vents)  | :side or :hem        => true
  _                  | _                    => false
}

table is_zipper_in(zipper: Feature?, seam: Seam) -> Bool {
  some(:back_zipper) | :center_back => true
  some(:side_zipper) | :side        => true
  _                  | _            => false
}

fn leaves_shallow_hem(pin: Pin, complaint: Complaint) -> Bool {
  complaint.fold(pin.spot) is some(fold) and fold - pin.distance < least_unfaced_hem
}
