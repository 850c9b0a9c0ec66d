// How the pins are put.
import ../rules/complaint { step }
import ../rules/garment { Direction, Measure }
import ../rules/job { Job }
import ../rules/length { inches, quarter_inches }
import ../rules/promise { Outcome }
import ../rules/spread { Pin }
import ./phrases { spot_label }

// What holds a change in place until it's sewn. Leather and suede would keep a pin's holes.
// "Clip" is only used as a noun, since to a tailor the verb means to cut.
pub table Fastener | plural: Str | clerk_says: Str             | placing: Str {
  pin              | "Pins"      | "Let me pin it for you"     | "Pin inside, through both layers"
  clip             | "Clips"     | "Let me mark it with clips" | "Put the clips inside, over both layers"
}

pub fn fastener_for(job: Job) -> Fastener {
  if job.features.get(:cloth) == :leather { :clip } else { :pin }
}

// Nothing needs saying until a change is marked.
pub fn warning_about(fastener: Fastener, outcomes: [Outcome]) -> Str? {
  if fastener == :pin or outcomes.all(it => it.pins.is_empty()) { return none }
  "Don't pin leather or suede, since the holes stay. Use clips."
}

pub fn how_to_place(fastener: Fastener) -> Text {
  "{fastener.placing}, measuring from the old stitches. “Out” is toward the cut edge."
}

// Such as `1/4" out`.
pub fn move_label(pin: Pin, outcome: Outcome) -> Text {
  "{inches(pin.distance)} {way(outcome.zone.measure, outcome.direction)}"
}

// The next two describe a pin together with its twin on the other side, if it has one.
pub fn seams_label(pin: Pin) -> Text {
  if pin.spot.seam.is_pair { "Each {pin.spot.seam.label}" } else { spot_label(pin.spot) }
}

pub fn effect_label(pin: Pin, outcome: Outcome) -> Text {
  amount = quarter_inches(pin.distance / step(outcome.zone.measure, pin.spot.seam.is_pair))
  effect = if outcome.direction == :let_out { "adds {amount}" } else { "removes {amount}" }
  if pin.spot.seam.is_pair and outcome.zone.measure == :body { "the pair {effect}" } else { effect }
}

table way(measure: Measure, direction: Direction) -> Str {
  :length | :let_out => "down"
  :length | :take_in => "up"
  _       | :let_out => "out"
  _       | :take_in => "in"
}
