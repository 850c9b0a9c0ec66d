// The tailoring rules as README.md gives them, for claims and tests to judge the code by.
//
// This repeats the code's tables on purpose. It reads none of their columns, and the page calls
// nothing here, so a rule can't change unless it's changed in both places.
import ./feature { Question }
import ./garment { Direction, Garment, Seam, Side, Zone }

// Lengths are in sixteenths of an inch.
pub const quarter = 4

pub fn is_hem(seam: Seam) -> Bool { seam is :sleeve_hem | :leg_hem | :hem }

// A seam keeps 3/8" folded inside, and a hem 1/2".
pub fn least_fold(seam: Seam) -> Int {
  if is_hem(seam) { 8 } else { 6 }
}

// A garment has one center back and one hem. It has a left and a right of everything else.
pub fn has_line(seam: Seam, side: Side) -> Bool {
  (side == :middle) == (seam is :center_back | :hem)
}

pub fn is_limb(zone: Zone) -> Bool { zone is :jacket_arms | :trouser_thighs }

pub fn is_length(zone: Zone) -> Bool {
  zone is :jacket_sleeves | :trouser_legs | :skirt_length | :dress_length
}

// How far a line of stitches may move before the garment loses its shape.
pub table furthest(zone: Zone, seam: Seam, direction: Direction) -> Int {
  :jacket_chest                  | :center_back or :side     | _        => 4
  :jacket_waist or :jacket_hips  | :center_back or :side     | _        => 8
  :jacket_arms                   | :outer_sleeve             | _        => 6
  :jacket_arms                   | :inner_sleeve             | _        => 4
  :jacket_sleeves                | :sleeve_hem               | _        => 32
  :trouser_waist                 | :center_back              | _        => 16
  :trouser_seat                  | :center_back              | _        => 8
  :trouser_waist or :trouser_seat or :trouser_thighs | :side | _        => 4
  :trouser_thighs                | :inseam                   | _        => 8
  :trouser_legs                  | :leg_hem                  | _        => 80
  :dress_bust                    | :center_back              | _        => 4
  :dress_bust                    | :side                     | _        => 6
  :skirt_waist or :dress_waist   | :center_back or :side     | _        => 8
  :skirt_waist or :dress_waist   | :dart                     | :take_in => 4
  :skirt_hips or :dress_hips     | :center_back or :side     | _        => 8
  :skirt_length or :dress_length | :hem                      | _        => 96
  _                              | _                         | _        => 0
}

pub table garment_of(zone: Zone) -> Garment {
  :jacket_chest or :jacket_waist or :jacket_hips or :jacket_arms or :jacket_sleeves => :jacket
  :trouser_waist or :trouser_seat or :trouser_thighs or :trouser_legs               => :trousers
  :skirt_waist or :skirt_hips or :skirt_length                                      => :skirt
  :dress_bust or :dress_waist or :dress_hips or :dress_length                       => :dress
}

pub fn is_asked(question: Question, zone: Zone) -> Bool {
  is_skirted = garment_of(zone) is :skirt | :dress
  match question {
    :cloth | :lining => true
    :vents => zone is :jacket_hips | :skirt_hips | :dress_hips or (is_skirted and is_length(zone))
    :zipper => is_skirted and not is_length(zone)
    :cuffs => zone == :jacket_sleeves
    :leg_hems => zone == :trouser_legs
  }
}
