import ./plan { Plan }
import ./quote { Prices }
import ./samples { finished_interview }

test "another garment has no pins to let it out until it's measured, and lacks only its folds" (
  garment: Garment,
  seed: u32,
) {
  first = finished_interview(garment, seed)
  var another = first.unmeasured()
  for finding in Plan(another, Prices {}).findings {
    if finding.complaint.direction == :let_out {
      expect finding.spread is none and finding.verdict is :unfinished | :no
    }
  }

  for zone, entry in first.entries { another.entry(zone).readings = entry.readings }
  expect another == first
}
