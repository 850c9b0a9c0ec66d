// Asks how much cloth is folded inside each seam that could be let out.
import ../counter
import ../rules/complaint { Complaint, Fold, Reading, max_fold }
import ../rules/finding { Finding }
import ../rules/garment { Measure, Seam, Spot }
import ../rules/length { inch, inches, quarter_inch }
import ../words/phrases { spot_label }

const eighth_inch = 2

pub view HowToMeasure() {
  <figure class="how">
    <svg
      viewBox="0 0 180 70"
      role="img"
      aria-label="A seam from its end, with a flap of cloth folded back on each side"
    >
      <path class="cloth" d="M4 56H80a7 7 0 0 0 0-14H26M176 56H100a7 7 0 0 1 0-14h42"/>
      <path class="thread" d="M82 49h16"/>
      <path class="rule" d="M90 22v12M90 28h54M144 22v12"/>
      <text x="117" y="16">"measure this"</text>
    </svg>
    <figcaption>
      "Turn it inside out, and measure from the stitches to the cut edge of the narrower flap. "
      "For a hem, measure from the fold. If a fold is between two sizes, choose the smaller. "
      "A seam has to keep {inches(Seam.side.must_keep)}, and a hem {inches(Seam.hem.must_keep)}."
    </figcaption>
  </figure>
}

pub view Folds(finding: Finding) {
  <div class="folds">
    <h3>{finding.complaint.zone.label}</h3>
    for at, spot in finding.complaint.spots() key at {
      <FoldRow complaint={finding.complaint} spot={spot} used={finding.distance_at(spot)}/>
    }
  </div>
}

view FoldRow(complaint: Complaint, spot: Spot, used: Int) {
  <div class="fold">
    <span>{spot_label(spot)}</span>
    <select
      aria-label="{complaint.zone.label}: {spot_label(spot)}"
      value={option_for(complaint.readings.get(spot))}
      on.change={counter.set_reading(complaint.zone, spot, reading_for(value))}
    >
      <option value="">"Not measured"</option>
      <option value="hidden">"Can't get at it"</option>
      for depth in depths(complaint.zone.measure) {
        <option value="{depth}">{inches(depth)}</option>
      }
    </select>
    if complaint.fold(spot) is some(fold) {
      <Gauge fold={fold} spare={complaint.spare(spot)} used={used}/>
    }
  </div>
}

// The fold as a bar: what has to stay, what the change uses, and what's left over.
view Gauge(fold: Int, spare: Int, used: Int) {
  <div class="gauge">
    <div class="bar" aria-hidden="true">
      <span class="kept" style.flex-grow="{fold - spare}"></span>
      <span class="used" style.flex-grow="{used}"></span>
      <span class="left-over" style.flex-grow="{spare - used}"></span>
    </div>
    <small class="muted">
      if spare == 0 {
        "Nothing to spare"
      } else if used == 0 {
        "{inches(spare)} spare"
      } else {
        "Uses {inches(used)} of {inches(spare)} spare"
      }
    </small>
  </div>
}

// Seams are read to an eighth of an inch. Hems are deeper, and a quarter is close enough for them.
fn depths(measure: Measure) -> List<Int> {
  (deepest, interval) = if measure == :length {
    (max_fold, quarter_inch)
  } else {
    (3 * inch, eighth_inch)
  }

  List.filled_by(deepest / interval + 1, at => at * interval)
}

// rules/fairness.stet relies on this. Odd sixteenths on two seams of an arm could add up to a
// quarter inch that the rules wouldn't find.
expect depths(each(Measure.body, Measure.limb)).all(depth => depth % 2 == 0)
expect depths(:length).all(depth => depth % 4 == 0)

fn option_for(reading: Reading?) -> Text {
  match reading {
    none => ""
    some(:hidden) => "hidden"
    some(:measured(fold)) => "{fold}"
  }
}

fn reading_for(option: Str) -> Reading? {
  if option == "hidden" { :hidden } else { :measured(try Fold.of(try option.to_int())) }
}
