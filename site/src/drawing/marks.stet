// The chalk, pins and tags for one complaint.
import ../rules/promise { Outcome }
import ../rules/spread { Pin }
import ../words/pin_words { move_label }
import ./places { Place, place_of }

// Chalk is wider for a larger move, up to this. It isn't to scale, or it would be too thin to see.
const widest_chalk = 24

pub view Marks(outcome: Outcome) {
  if not outcome.pins.is_empty() {
    for pin in outcome.pins key "{pin.spot.seam.name} {pin.spot.side.name}" {
      place = place_of(outcome.zone, pin.spot) else continue
      <g class="mark {outcome.direction.name}" data-side={pin.spot.side.name}>
        <PinnedLine pin={pin} outcome={outcome} place={place}/>
        <Tag label={move_label(pin, outcome)} place={place}/>
      </g>
    }
  } else {
    for at, spot in outcome.zone.spots(outcome.direction) key at {
      place = place_of(outcome.zone, spot) else continue
      <g class="doubt {outcome.verdict.name}" transform="translate({place.x} {place.y})">
        <circle r="10"/>
        <text y="4.5">
          if outcome.verdict == :no { "✕" } else { "?" }
        </text>
      </g>
    }
  }
}

view PinnedLine(pin: Pin, outcome: Outcome, place: Place) {
  reach = place.reach
  width = min(8 + pin.distance, widest_chalk)
  mirror = if pin.spot.side == :left { -1 } else { 1 }
  pins_each_way = max(1, reach / 30)

  <g class="line" transform="translate({place.x} {place.y}) rotate({place.turn}) scale({mirror} 1)">
    if outcome.zone.measure == :length {
      new_edge = if outcome.direction == :let_out { width } else { -width }
      <path class="chalk" d="M0 {-reach}H{new_edge}V{reach}H0Z"/>
      for at in -pins_each_way..=pins_each_way {
        <Needle x={new_edge} y={at * reach / (pins_each_way + 1)}/>
      }
    } else {
      <path class="chalk" d="M0 {-reach}Q{width} 0 0 {reach}Q{-width} 0 0 {-reach}Z"/>
      for at in -1..=1 { <Needle x={0} y={at * reach / 2}/> }
    }
  </g>
}

view Needle(x: Int, y: Int) {
  <path class="needle" d="M{x - 10} {y + 2}l20 -4"/>
  <circle class="head" cx={x + 10} cy={y - 2} r="2.8"/>
}

view Tag(label: Str, place: Place) {
  half_width = 3 * label.char_count() + 5

  <g class="tag" transform="translate({place.tag_x} {place.tag_y})">
    <rect x={-half_width} y="-9" width={2 * half_width} height="18" rx="4"/>
    <text y="4">{label}</text>
  </g>
}
