// Spreads one change across seams. The claims on Spread are the brief's rules about cloth.
import ./complaint { Complaint, step }
import ./deserved { fits, has_measured_cloth }
import ./garment { Seam, Side, Spot, Zone, shape_limit }
import ./length { Sixteenths }
import ./rulebook { furthest, has_line, is_length, is_limb, least_fold, quarter }

// A new line of stitches, `distance` away from the old one.
pub data Pin { spot: Spot, distance: Sixteenths }

// It's saved without its fields' names, to leave room for more tickets.
pub Pin is StandIn {
  fn stand_in(self) -> (Seam, Side, Sixteenths) { (@spot.seam, @spot.side, @distance) }

  fn from_stand_in(take saved: (Seam, Side, Sixteenths)) -> Pin? {
    (seam, side, distance) = saved
    Pin { spot: Spot { seam, side }, distance }
  }
}

pub type Spread { pub readonly complaint: Complaint, pub readonly pins: List<Pin> }
  // No seam is let out beyond its spare cloth.
  claim every pin in @pins { has_cloth_for(@complaint, pin) }
  // Nor is any line pinned twice, which would use its cloth twice.
  claim are_distinct(@pins)
  // Left and right change equally.
  claim every seam: Seam { moved(@pins, seam, :left) == moved(@pins, seam, :right) }
  // The seams' changes add up to exactly what was asked for, on each arm or leg if there are two.
  claim @pins.sum(pin => gain(@complaint.zone, :left, pin)) == @complaint.quarters * quarter
  claim @pins.sum(pin => gain(@complaint.zone, :right, pin)) == @complaint.quarters * quarter
  // Every pin is on a line that the zone has, and moves it the way that was asked.
  claim every pin in @pins { is_on_line(@complaint, pin) }
  // None goes past its limit, if the change can be made within the limits.
  claim if fits(@complaint) {
    every pin in @pins { suits(@complaint, pin) }
  }

pub spec fn has_cloth_for(complaint: Complaint, pin: Pin) -> Bool {
  if complaint.direction == :take_in { return true }
  some(:measured(fold)) = complaint.readings.get(pin.spot) else return false
  fold - pin.distance >= least_fold(pin.spot.seam)
}

pub spec fn are_distinct(pins: [Pin]) -> Bool {
  every later in 0..pins.size {
    every earlier in 0..later { pins[earlier].spot != pins[later].spot }
  }
}

spec fn is_on_line(complaint: Complaint, pin: Pin) -> Bool {
  pin.distance > 0
    and furthest(complaint.zone, pin.spot.seam, complaint.direction) > 0
    and has_line(pin.spot.seam, pin.spot.side)
}

pub spec fn suits(complaint: Complaint, pin: Pin) -> Bool {
  0 < pin.distance <= furthest(complaint.zone, pin.spot.seam, complaint.direction)
    and has_line(pin.spot.seam, pin.spot.side)
}

pub spec fn moved(pins: [Pin], seam: Seam, side: Side) -> Int {
  pins.sum(pin => if pin.spot.seam == seam and pin.spot.side == side { pin.distance } else { 0 })
}

// What a pin adds to a tape that's around the body, or else on the arm, leg or hem of one side.
pub spec fn gain(zone: Zone, side: Side, pin: Pin) -> Int {
  is_on_side = pin.spot.side == side or pin.spot.side == :middle
  if is_length(zone) {
    return if is_on_side { pin.distance } else { 0 }
  }

  if is_on_side or not is_limb(zone) { 2 * pin.distance } else { 0 }
}

// Spreads the whole change over `seams`, or returns none if they haven't room for it.
pub fn Spread.over(complaint: Complaint, seams: [Seam]) -> Spread? {
  claim (result is not none) == has_room(complaint, seams)
  claim if result is some(spread) { identical(spread.complaint, complaint) and fits(complaint) }

  with_shares(complaint, try share_out(complaint.quarters, rooms(complaint, seams)))
}

// Spreads a change that the tailor has agreed to over all of its seams, past their limits if need
// be. Returns none if the measured cloth falls short.
pub fn Spread.past_limits(complaint: Complaint) -> Spread? {
  claim (result is not none) == has_measured_cloth(complaint)
  claim if result is some(spread) { identical(spread.complaint, complaint) }

  first = rooms(complaint, Seam.all)
  most = Seam.all.map(seam => complaint.utmost(seam))
  prove every at in 0..first.size {
    0 <= first[at] <= most[at] or first[at] >= complaint.quarters
  }

  prove (most.sum() >= complaint.quarters) == has_measured_cloth(complaint)
  prove (first.sum() >= complaint.quarters) == fits(complaint)
  if first.sum() >= complaint.quarters { return Spread.over(complaint, Seam.all) }

  limits = Seam.all.map(seam => shape_limit(complaint.zone, seam, complaint.direction))
  with_shares(complaint, try top_up(complaint.quarters, first, most, limits))
}

// `shares` are the quarter inches that each of `Seam.all` takes.
fn with_shares(complaint: Complaint, shares: [Int]) -> Spread {
  proved require shares.size == Seam.all.size and shares.sum() == complaint.quarters
  proved require every at, seam in Seam.all { 0 <= shares[at] <= complaint.utmost(seam) }
  proved require if fits(complaint) {
    every at, seam in Seam.all { shares[at] <= complaint.room(seam) }
  }

  claim identical(result.complaint, complaint)

  var pins = List<Pin>()
  for at, seam in Seam.all {
    invariant every pin in pins { has_cloth_for(complaint, pin) and is_on_line(complaint, pin) }
    invariant if fits(complaint) {
      every pin in pins { suits(complaint, pin) }
    }

    invariant are_distinct(pins) and every pin in pins { Int(pin.spot.seam) < at }
    invariant every other: Seam { moved(pins, other, :left) == moved(pins, other, :right) }
    invariant pins.sum(pin => gain(complaint.zone, :left, pin)) == shares[..at].sum() * quarter
    invariant pins.sum(pin => gain(complaint.zone, :right, pin)) == shares[..at].sum() * quarter

    if shares[at] == 0 { continue }
    distance = shares[at] * step(complaint.zone.measure, seam.is_pair)
    if seam.is_pair {
      pins.push(Pin { spot: Spot { seam, side: :left }, distance })
      pins.push(Pin { spot: Spot { seam, side: :right }, distance })
    } else {
      pins.push(Pin { spot: Spot { seam, side: :middle }, distance })
    }
  }

  Spread { complaint, pins }
}

pub fn has_room(complaint: Complaint, seams: [Seam]) -> Bool {
  claim if seams == Seam.all { result == fits(complaint) }

  rooms(complaint, seams).sum() >= complaint.quarters
}

// The room in each of `Seam.all`, which is 0 for those that are to be left alone.
fn rooms(complaint: Complaint, seams: [Seam]) -> List<Int> {
  Seam.all.map(seam => if seams.has(seam) { complaint.room(seam) } else { 0 })
}

// Shares out a total in proportion to the room that each has. Each share is rounded down, and those
// that come after it make up the difference.
fn share_out(total: Int, rooms: [Int]) -> List<Int>? {
  proved require total >= 0 and every room in rooms { room >= 0 }
  claim (result is none) == (rooms.sum() < total)
  claim if result is some(shares) {
    shares.size == rooms.size
      and shares.sum() == total
      and every at in 0..rooms.size { 0 <= shares[at] <= rooms[at] }
  }

  var shares = List<Int>(), unshared = total, room_left = rooms.sum()
  if room_left < total { return none }
  for at, room in rooms {
    invariant 0 <= unshared <= room_left and room_left == rooms[at..].sum()
    invariant shares.size == at and shares.sum() + unshared == total

    share = if room == 0 { 0 } else { unshared * room / room_left }
    shares.push(share)
    unshared -= share
    room_left -= room
  }

  shares
}

// Tops the `first` shares up to a total. Each quarter inch goes to the share that's under its
// `most` and furthest behind its proportion of the rest, or to the later of two.
fn top_up(total: Int, first: [Int], most: [Int], weights: [Int]) -> List<Int>? {
  proved require first.size == most.size and first.sum() <= total
  proved require every at in 0..first.size { 0 <= first[at] <= most[at] }
  claim (result is none) == (most.sum() < total)
  claim if result is some(shares) {
    shares.size == first.size
      and shares.sum() == total
      and every at in 0..first.size { first[at] <= shares[at] <= most[at] }
  }

  rest = total - first.sum()
  var shares: List<Int> = first
  for given in 0..rest {
    invariant shares.size == first.size and shares.sum() == first.sum() + given
    invariant every at in 0..first.size { first[at] <= shares[at] <= most[at] }

    open = List.filled_by(shares.size, at => at).filter(at => shares[at] < most[at])
    next =
      try open.max_by(at => (rest * weights[at] - (shares[at] - first[at]) * weights.sum(), at))
    shares[next] += 1
  }

  shares
}
