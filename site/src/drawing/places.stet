// Where each seam's pins go on the patterns.
import ../rules/garment { Direction, Seam, Spot, Zone, shape_limit }

// The pins run for `reach` each way from (x, y), along an upright line that's been turned clockwise
// by `turn` degrees. Their measurement is on a tag at (tag_x, tag_y).
pub data Place { x: Int, y: Int, turn: Int, reach: Int, tag_x: Int, tag_y: Int }

pub fn place_of(zone: Zone, spot: Spot) -> Place? {
  // No seam that can be altered is missing from the diagram.
  claim every direction: Direction {
    if shape_limit(zone, spot.seam, direction) > 0 { result is not none }
  }

  (x, y, turn, reach, tag_x, tag_y) = try on_the_right(zone, spot.seam)
  if spot.side != :left { return Place { x, y, turn, reach, tag_x, tag_y } }
  Place { x: -x, y, turn: -turn, reach, tag_x: -tag_x, tag_y }
}

table on_the_right(zone: Zone, seam: Seam) -> (Int, Int, Int, Int, Int, Int)? {
  :jacket_chest   | :center_back  => (0, 135, 0, 22, 0, 168)
  :jacket_chest   | :side         => (68, 135, 5, 22, 66, 168)
  :jacket_waist   | :center_back  => (0, 210, 0, 22, 0, 243)
  :jacket_waist   | :side         => (63, 210, 0, 22, 66, 243)
  :jacket_hips    | :center_back  => (0, 290, 0, 22, 0, 323)
  :jacket_hips    | :side         => (68, 290, -4, 22, 70, 323)
  :jacket_arms    | :outer_sleeve => (126, 124, -17, 22, 178, 112)
  :jacket_arms    | :inner_sleeve => (113, 170, -19, 22, 134, 204)
  :jacket_sleeves | :sleeve_hem   => (169, 314, 75, 24, 178, 356)
  :trouser_waist  | :center_back  => (0, 36, 0, 22, 0, 70)
  :trouser_waist  | :side         => (70, 38, -18, 22, 122, 34)
  :trouser_seat   | :center_back  => (0, 106, 0, 22, 0, 139)
  :trouser_seat   | :side         => (84, 106, -4, 22, 134, 106)
  :trouser_thighs | :inseam       => (20, 194, -10, 22, 44, 229)
  :trouser_thighs | :side         => (87, 194, 0, 22, 137, 194)
  :trouser_legs   | :leg_hem      => (61, 346, 90, 29, 142, 344)
  :skirt_waist    | :center_back  => (0, 58, 0, 26, 0, 96)
  :skirt_waist    | :dart         => (54, 64, -5, 22, 58, 118)
  :skirt_waist    | :side         => (102, 56, -21, 26, 154, 50)
  :skirt_hips     | :center_back  => (0, 176, 0, 28, 0, 216)
  :skirt_hips     | :side         => (128, 176, -3, 28, 178, 176)
  :skirt_length   | :hem          => (0, 332, 90, 132, 0, 374)
  :dress_bust     | :center_back  => (0, 88, 0, 22, 0, 120)
  :dress_bust     | :side         => (88, 92, 6, 22, 138, 92)
  :dress_waist    | :center_back  => (0, 153, 0, 22, 0, 186)
  :dress_waist    | :dart         => (40, 153, 0, 22, 62, 186)
  :dress_waist    | :side         => (81, 150, -5, 22, 132, 150)
  :dress_hips     | :center_back  => (0, 228, 0, 22, 0, 261)
  :dress_hips     | :side         => (105, 228, -13, 22, 156, 226)
  :dress_length   | :hem          => (0, 340, 90, 132, 0, 378)
  _               | _             => none
}
