// What's wrong with one zone, and how much of that each seam has room to mend.
import json { Json }
import ./deserved { has_measured_cloth, is_in_zone, measured_cloth_in, room_in }
import ./garment { Direction, Seam, Spot, Zone, shape_limit }
import ./length { Quarters, Sixteenths }
import ./rulebook { least_fold }

// Seven inches, which is enough for the largest change that can be asked for.
pub const max_fold = 112
pub type Fold = Int where 0 <= it <= max_fold

// What the clerk found inside a seam: the cloth from the stitches to the nearer cut edge.
pub type Reading = hidden | measured(Fold)
Reading is Json

// A spot that has no reading hasn't been looked at yet.
pub data Complaint is Json {
  zone: Zone,
  direction: Direction,
  quarters: Quarters,
  readings: Map<Spot, Reading> = Map(),
}

pub fn Complaint.seams(self) -> List<Seam> { @zone.seams(@direction) }

pub fn Complaint.spots(self) -> List<Spot> {
  claim every spot: Spot { result.has(spot) == is_in_zone(spot, self) }

  @zone.spots(@direction)
}

pub fn Complaint.fold(self, spot: Spot) -> Fold? {
  if @readings.get(spot) is some(:measured(fold)) { fold } else { none }
}

// Cloth that nobody has measured is never counted on.
pub fn Complaint.spare(self, spot: Spot) -> Sixteenths {
  claim result == match @readings.get(spot) {
    some(:measured(fold)) => max(0, fold - least_fold(spot.seam))
    else => 0
  }

  @spare_assuming(spot, 0)
}

fn Complaint.spare_assuming(self, spot: Spot, unknown: Fold) -> Sixteenths {
  max(0, (@fold(spot) else unknown) - spot.seam.must_keep)
}

// How far a seam's stitches move to change the fit by a quarter inch. A seam joins two pieces, so
// it gives twice what it's moved by. Both seams of a pair add to the way around the body, but each
// arm or leg has only one of them.
pub table step(measure: garment.Measure, is_pair: Bool) -> Sixteenths {
  :length | _     => 4
  :limb   | _     => 2
  :body   | false => 2
  :body   | true  => 1
}

// The quarter inches that a seam has cloth for, if each fold that isn't known is `unknown` deep.
// The two sides move together, so the one with less cloth decides.
pub fn Complaint.cloth(self, seam: Seam, unknown: Fold) -> Int {
  spare = if seam.is_pair {
    left = @spare_assuming(Spot { seam, side: :left }, unknown)
    min(left, @spare_assuming(Spot { seam, side: :right }, unknown))
  } else {
    @spare_assuming(Spot { seam, side: :middle }, unknown)
  }

  spare / step(@zone.measure, seam.is_pair)
}

// The quarter inches that a seam is sure to be able to take.
pub fn Complaint.room(self, seam: Seam) -> Int {
  claim result == room_in(self, seam, 0)

  limit = shape_limit(@zone, seam, @direction)
  match @direction {
    :let_out => min(limit, @cloth(seam, 0))
    :take_in => limit
  }
}

// The same, if the tailor lets it go past its limit.
pub fn Complaint.utmost(self, seam: Seam) -> Int {
  claim if @direction == :let_out { result == measured_cloth_in(self, seam) }

  if shape_limit(@zone, seam, @direction) == 0 { return 0 }
  match @direction {
    :let_out => @cloth(seam, 0)
    :take_in => @quarters
  }
}

// Whether the cloth that has been measured is enough, whatever becomes of the shape.
pub fn Complaint.has_cloth(self) -> Bool {
  claim result == has_measured_cloth(self)

  @direction == :take_in or Seam.all.sum(seam => @utmost(seam)) >= @quarters
}
