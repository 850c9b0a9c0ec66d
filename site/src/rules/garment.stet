// What the shop knows about garments: where each can fit badly, and which seams can mend that.
import json { Json }
import ./length { Sixteenths }
import ./rulebook { garment_of }

pub table Garment | label: Str {
  jacket          | "Jacket"
  trousers        | "Trousers"
  skirt           | "Skirt"
  dress           | "Dress"
}

Garment is Json

// A hem is let down or taken up, which for the cloth is the same as letting out or taking in.
pub type Direction = let_out | take_in
Direction is Json

// A zone is measured around the body, around each arm or leg, or down to a hem.
pub type Measure = body | limb | length

pub table Zone   | garment: Garment | label: Str      | measure: Measure {
  jacket_chest   | :jacket          | "Chest"         | :body
  jacket_waist   | :jacket          | "Waist"         | :body
  jacket_hips    | :jacket          | "Hips"          | :body
  jacket_arms    | :jacket          | "Upper arms"    | :limb
  jacket_sleeves | :jacket          | "Sleeve length" | :length
  trouser_waist  | :trousers        | "Waist"         | :body
  trouser_seat   | :trousers        | "Seat"          | :body
  trouser_thighs | :trousers        | "Thighs"        | :limb
  trouser_legs   | :trousers        | "Leg length"    | :length
  skirt_waist    | :skirt           | "Waist"         | :body
  skirt_hips     | :skirt           | "Hips"          | :body
  skirt_length   | :skirt           | "Length"        | :length
  dress_bust     | :dress           | "Bust"          | :body
  dress_waist    | :dress           | "Waist"         | :body
  dress_hips     | :dress           | "Hips"          | :body
  dress_length   | :dress           | "Length"        | :length
}

Zone is Json

pub fn Garment.zones(self) -> List<Zone> {
  claim result == Zone.all.filter(zone => garment_of(zone) == self)

  Zone.all.filter(zone => zone.garment == self)
}

// The table lists the zones along a garment's side seams together, from the top down.
pub fn Zone.is_next_to(self, other: Zone) -> Bool {
  @is_on_side_seam() and other.is_on_side_seam() and (Int(self) - Int(other)).abs() == 1
}

fn Zone.is_on_side_seam(self) -> Bool { @measure == :body or self == :trouser_thighs }

pub fn Zone.has_waistband(self) -> Bool { self is :trouser_waist | :skirt_waist }

// `must_keep` is the cloth that has to stay folded inside, or the stitches would pull out.
pub table Seam | label: Str          | is_pair: Bool | must_keep: Sixteenths {
  center_back  | "center back seam"  | false         | 6
  side         | "side seam"         | true          | 6
  dart         | "back dart"         | true          | 6
  outer_sleeve | "outer sleeve seam" | true          | 6
  inner_sleeve | "inner sleeve seam" | true          | 6
  inseam       | "inseam"            | true          | 6
  sleeve_hem   | "sleeve hem"        | true          | 8
  leg_hem      | "leg hem"           | true          | 8
  hem          | "hem"               | false         | 8
}

Seam is Json

// Left and right are the wearer's.
pub type Side = left | middle | right
Side is Json

// One line of stitches that a clerk can put a finger on.
pub data Spot is Json { seam: Seam, side: Side }

fn Seam.spots(self) -> List<Spot> {
  if not @is_pair { return [Spot { seam: self, side: :middle }] }
  [Spot { seam: self, side: :left }, Spot { seam: self, side: :right }]
}

// How many quarter inches of a change a seam, or a pair together, can take before the garment
// loses its shape. It's 0 where the seam doesn't suit the change at all.
pub table shape_limit(zone: Zone, seam: Seam, direction: Direction) -> Int {
  :jacket_chest                  | :center_back                             | _        => 2
  :jacket_chest                  | :side                                    | _        => 4
  :jacket_waist or :jacket_hips  | :center_back                             | _        => 4
  :jacket_waist or :jacket_hips  | :side                                    | _        => 8
  :jacket_arms                   | :outer_sleeve                            | _        => 3
  :jacket_arms                   | :inner_sleeve                            | _        => 2
  :jacket_sleeves                | :sleeve_hem                              | _        => 8
  :trouser_waist                 | :center_back                             | _        => 8
  :trouser_waist                 | :side                                    | _        => 4
  :trouser_seat                  | :center_back or :side                    | _        => 4
  :trouser_thighs                | :inseam                                  | _        => 4
  :trouser_thighs                | :side                                    | _        => 2
  :trouser_legs                  | :leg_hem                                 | _        => 20
  :dress_bust                    | :side                                    | _        => 6
  :dress_bust                    | :center_back                             | _        => 2
  :skirt_waist or :skirt_hips or :dress_waist or :dress_hips | :side        | _        => 8
  :skirt_waist or :skirt_hips or :dress_waist or :dress_hips | :center_back | _        => 4
  :skirt_waist or :dress_waist   | :dart                                    | :take_in => 4
  :skirt_length or :dress_length | :hem                                     | _        => 24
  _                              | _                                        | _        => 0
}

pub fn Zone.seams(self, direction: Direction) -> List<Seam> {
  Seam.all.filter(seam => shape_limit(self, seam, direction) > 0)
}

pub fn Zone.spots(self, direction: Direction) -> List<Spot> {
  @seams(direction).flat_map(seam => seam.spots())
}

// Whatever the complaint, there's a seam to try.
claim every zone: Zone {
  every direction: Direction {
    any seam: Seam { shape_limit(zone, seam, direction) > 0 }
  }
}

expect Garment.skirt.zones() == [:skirt_waist, :skirt_hips, :skirt_length]
expect Zone.dress_waist.seams(:take_in) == [:center_back, :side, :dart]
expect Zone.dress_waist.seams(:let_out) == [:center_back, :side]
