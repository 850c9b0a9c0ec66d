// The tailoring rules as README.md gives them, for claims and tests to judge the code by.
//
// This repeats the code's tables on purpose. It reads none of their columns, and the page calls
// nothing here, so a rule can't change unless it's changed in both places.
import ./complaint { Complaint }
import ./feature { Features, Feature, Question }
import ./garment { Direction, Garment, Seam, Side, Zone }
import ./notice { Notice }
import ./spread { Pin }
import ./work { Work }

// Lengths are in sixteenths of an inch.
pub const quarter = 4

pub fn is_hem(seam: Seam) -> Bool { seam is :sleeve_hem | :leg_hem | :hem }

// A seam keeps 3/8" folded inside, and a hem 1/2".
pub fn least_fold(seam: Seam) -> Int {
  if is_hem(seam) { 8 } else { 6 }
}

// A garment has one center back and one hem. It has a left and a right of everything else.
pub fn has_line(seam: Seam, side: Side) -> Bool {
  (side == :middle) == (seam is :center_back | :hem)
}

pub fn is_limb(zone: Zone) -> Bool { zone is :jacket_arms | :trouser_thighs }

pub fn is_length(zone: Zone) -> Bool {
  zone is :jacket_sleeves | :trouser_legs | :skirt_length | :dress_length
}

// How far a line of stitches may move before the garment loses its shape.
pub table furthest(zone: Zone, seam: Seam, direction: Direction) -> Int {
  :jacket_chest                  | :center_back or :side     | _        => 4
  :jacket_waist or :jacket_hips  | :center_back or :side     | _        => 8
  :jacket_arms                   | :outer_sleeve             | _        => 6
  :jacket_arms                   | :inner_sleeve             | _        => 4
  :jacket_sleeves                | :sleeve_hem               | _        => 32
  :trouser_waist                 | :center_back              | _        => 16
  :trouser_seat                  | :center_back              | _        => 8
  :trouser_waist or :trouser_seat or :trouser_thighs | :side | _        => 4
  :trouser_thighs                | :inseam                   | _        => 8
  :trouser_legs                  | :leg_hem                  | _        => 80
  :dress_bust                    | :center_back              | _        => 4
  :dress_bust                    | :side                     | _        => 6
  :skirt_waist or :dress_waist   | :center_back or :side     | _        => 8
  :skirt_waist or :dress_waist   | :dart                     | :take_in => 4
  :skirt_hips or :dress_hips     | :center_back or :side     | _        => 8
  :skirt_length or :dress_length | :hem                      | _        => 96
  _                              | _                         | _        => 0
}

pub table garment_of(zone: Zone) -> Garment {
  :jacket_chest or :jacket_waist or :jacket_hips or :jacket_arms or :jacket_sleeves => :jacket
  :trouser_waist or :trouser_seat or :trouser_thighs or :trouser_legs               => :trousers
  :skirt_waist or :skirt_hips or :skirt_length                                      => :skirt
  :dress_bust or :dress_waist or :dress_hips or :dress_length                       => :dress
}

pub fn is_asked(question: Question, zone: Zone) -> Bool {
  is_skirted = garment_of(zone) is :skirt | :dress
  match question {
    :cloth | :lining => true
    :vents => zone is :jacket_hips | :skirt_hips | :dress_hips or (is_skirted and is_length(zone))
    :zipper => is_skirted and not is_length(zone)
    :cuffs => zone == :jacket_sleeves
    :leg_hems => zone == :trouser_legs
  }
}

// Whether a change that's pinned this way needs a piece of work.
pub fn is_due(work: Work, complaint: Complaint, pins: [Pin], features: Features) -> Bool {
  zone = complaint.zone
  is_let_out = complaint.direction == :let_out
  is_lined = features.get(:lining) == :lined
  (vents, zipper) = (feature_for(zone, :vents, features), feature_for(zone, :zipper, features))
  meets_center_vent = vents == :center_vent and (moves(pins, :center_back) or moves(pins, :hem))
  meets_side_vents = vents == :side_vents and (moves(pins, :side) or moves(pins, :hem))

  match work {
    :center_back => moves(pins, :center_back)
    :side_seams => moves(pins, :side)
    :darts => moves(pins, :dart)
    :outer_sleeves => moves(pins, :outer_sleeve)
    :inner_sleeves => moves(pins, :inner_sleeve)
    :inseams => moves(pins, :inseam)
    :sleeve_hems => zone == :jacket_sleeves
    :leg_hems => zone == :trouser_legs
    :hem => zone is :skirt_length | :dress_length
    :open_lining => is_lined and not is_length(zone)
    :hem_lining => is_lined and is_length(zone)
    :open_waistband => zone is :trouser_waist | :skirt_waist
    :face_hem => is_let_out and pins.any(pin => is_hem_under_an_inch(pin, complaint))
    :zipper => (zipper == :back_zipper and moves(pins, :center_back))
      or (zipper == :side_zipper and moves(pins, :side))
    :center_vent => meets_center_vent
    :side_vents => meets_side_vents
    :vent_lining => is_lined and (meets_center_vent or meets_side_vents)
    :cuff_buttons => feature_for(zone, :cuffs, features) == :cuff_buttons
    :buttonholes => feature_for(zone, :cuffs, features) == :buttonholes
    :leg_cuffs => feature_for(zone, :leg_hems, features) == :cuffed_hems
    :press => is_let_out
  }
}

// Whether a pinned change calls for a notice.
pub fn is_notice_due(notice: Notice, complaint: Complaint, features: Features) -> Bool {
  if complaint.direction == :take_in { return false }
  match notice {
    :lining => features.get(:lining) == :lined
    :waistband => complaint.zone is :trouser_waist | :skirt_waist
  }
}

fn feature_for(zone: Zone, question: Question, features: Features) -> Feature? {
  if is_asked(question, zone) { features.get(question) } else { none }
}

fn moves(pins: [Pin], seam: Seam) -> Bool { pins.any(pin => pin.spot.seam == seam) }

fn is_hem_under_an_inch(pin: Pin, complaint: Complaint) -> Bool {
  some(:measured(fold)) = complaint.readings.get(pin.spot) else return false
  is_hem(pin.spot.seam) and pin.distance > fold - 4 * quarter
}
