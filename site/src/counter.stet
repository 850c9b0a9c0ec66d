// The interview that's under way.
import ./rules/complaint { Reading }
import ./rules/feature { Feature, Question }
import ./rules/garment { Direction, Garment, Spot, Zone }
import ./rules/job { Job }
import ./rules/length { Quarters }
import ./rules/plan { Plan }
import ./rules/quote { Prices }

pub var job = Job {}
pub live plan = Plan(@job, Prices {})

pub fn choose_garment(garment: Garment) { @job = Job { garment } }

pub fn set_direction(zone: Zone, direction: Direction?) { @job.entry(zone).direction = direction }

pub fn set_amount(zone: Zone, quarters: Quarters) { @job.entry(zone).quarters = quarters }

pub fn answer(question: Question, feature: Feature) { @job.answers[question] = feature }

pub fn set_reading(zone: Zone, spot: Spot, reading: Reading?) {
  edit readings = @job.entry(zone).readings
  if reading is some(found) { readings[spot] = found } else { _ = readings.swap_remove(spot) }
}
