import random
import ./complaint { Fold }
import ./samples { loose, random_complaint, tight, tight_body }

fn pinned(complaint: Complaint, seams: [Seam] = Seam.all) -> Text? {
  spread = try Spread.over(complaint, seams)
  spread.pins.map(pin => "{pin.spot.side.name} {pin.spot.seam.name} {pin.distance}").join(", ")
}

test "each seam gives twice what it's moved by, down to the last of its spare cloth" {
  // The spare is 4, 4 and 4 sixteenths, which gives 24, or six quarters.
  expect pinned(tight_body(:jacket_waist, 6, 10, 10, 10))
    == "middle center_back 4, left side 4, right side 4"
  expect pinned(tight_body(:jacket_waist, 7, 10, 10, 10)) is none
}

test "the side with less cloth limits both" {
  expect pinned(tight_body(:jacket_waist, 2, 6, 16, 8)) == "left side 2, right side 2"
  expect pinned(tight_body(:jacket_waist, 3, 6, 16, 8)) is none
  expect pinned(tight_body(:jacket_waist, 3, 6, 8, 16)) is none
}

test "a pair isn't let out until both sides are measured" {
  expect pinned(tight(:jacket_waist, 1, [(:side, :left, 16)])) is none
}

test "seams share a change in proportion to their room" {
  expect pinned(loose(:skirt_waist, 4))
    == "middle center_back 2, left side 2, right side 2, left dart 1, right dart 1"
  expect pinned(loose(:skirt_waist, 4), seams: [:side]) == "left side 4, right side 4"
}

test "each seam's share is within a quarter inch of its proportion" (zone: Zone, seed: u32) {
  var rng = random.new(seed)
  complaint = random_complaint(zone, edit rng)
  spread = Spread.over(complaint, Seam.all) else return
  all_room = Seam.all.sum(seam => complaint.room(seam))
  for seam in Seam.all {
    distance = spread.pins.first_where(pin => pin.spot.seam == seam)?.distance else 0
    share = distance / step(zone.measure, seam.is_pair)
    expect (share * all_room - complaint.quarters * complaint.room(seam)).abs() < all_room
  }
}

test "trousers aren't let out to the cut edge" {
  inseams: List<(Seam, Side, Fold)> = [(:inseam, :left, 8), (:inseam, :right, 8)]
  expect pinned(tight(:trouser_thighs, 1, inseams)) == "left inseam 2, right inseam 2"
  expect pinned(tight(:trouser_thighs, 2, inseams)) is none

  hems: List<(Seam, Side, Fold)> = [(:leg_hem, :left, 12), (:leg_hem, :right, 12)]
  expect pinned(tight(:trouser_legs, 1, hems)) == "left leg_hem 4, right leg_hem 4"
  expect pinned(tight(:trouser_legs, 2, hems)) is none
}

test "each leg gets the whole change, and so does each hem" {
  expect pinned(loose(:trouser_thighs, 4), seams: [:inseam]) == "left inseam 8, right inseam 8"
  expect pinned(loose(:trouser_legs, 4)) == "left leg_hem 16, right leg_hem 16"
  expect pinned(loose(:dress_length, 4)) == "middle hem 16"
}

test "plenty of cloth doesn't let a seam lose its shape" {
  expect pinned(tight_body(:jacket_chest, 6, 32, 32, 32)) is not none
  expect pinned(tight_body(:jacket_chest, 7, 32, 32, 32)) is none
}

fn stretched(complaint: Complaint) -> List<Int>? {
  Spread.past_limits(complaint).map(spread => spread.pins.map(pin => pin.distance))
}

test "past the limits, the rest of a change is shared in proportion to them" {
  expect stretched(loose(:jacket_waist, 18)) == [12, 12, 12]
  expect stretched(loose(:jacket_sleeves, 24)) == [96, 96]

  // Two thirds of the odd quarter inch are the center back's, so it gets all of it.
  expect stretched(loose(:trouser_waist, 13)) == [18, 4, 4]

  // The seat's limits are equal, so this is a tie.
  expect stretched(loose(:trouser_seat, 9)) == [8, 5, 5]
}

test "past the limits, a seam still stops where its measured cloth does" {
  expect stretched(tight_body(:trouser_waist, 14, 32, 10, 16)) == [20, 4, 4]
  expect stretched(tight_body(:trouser_waist, 18, 32, 10, 16)) is none
  expect stretched(tight(:jacket_waist, 5, [(:center_back, :middle, 16)])) == [10]
  expect stretched(tight(:jacket_waist, 6, [(:center_back, :middle, 16)])) is none
}
