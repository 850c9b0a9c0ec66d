// Asks what's wrong with one zone, and by how much.
import icons { Icon }
import ../counter
import ../rules/complaint { Complaint }
import ../rules/garment { Direction, Zone }
import ../rules/length { Quarters, max_quarters, quarter_inches }
import ../words/interview_words { amount_hint, complaint_label }
import ./chips { Chip }
import ./tape { Tape }

const directions: List<Direction?> = [:let_out, none, :take_in]

pub view FitRow(zone: Zone) {
  live found = counter.job.complaint(zone)

  <div class="fit" class.fits={@found is none}>
    <strong>{zone.label}</strong>
    <div class="directions" role="radiogroup" aria-label={zone.label}>
      for at, direction in directions key at {
        label = complaint_label(zone.measure, direction)
        <Chip
          group="fit-{zone.name}"
          label={label}
          full_label="{zone.label}: {label}"
          is_chosen={@found?.direction == direction}
          on.choose={counter.set_direction(zone, direction)}
        />
      }
    </div>
    if @found is some(complaint) {
      <Amount complaint={complaint}/>
      <small class="hint muted">{amount_hint(zone.measure, complaint.direction)}</small>
    }
  </div>
}

view Amount(complaint: Complaint) {
  live zone = complaint.zone
  live quarters = Int(complaint.quarters)

  fn set(wanted: Int) { counter.set_amount(@zone, Quarters.of(wanted) else return) }

  <div class="amount">
    <Tape label="{@zone.label}: by how much" quarters={@quarters} on.set={set(value)}/>
    <button
      class="icon"
      aria-label="{@zone.label}: less"
      disabled={@quarters == 1}
      on.click={set(@quarters - 1)}
    >
      <Icon name={icons.minus}/>
    </button>
    <output>{quarter_inches(@quarters)}</output>
    <button
      class="icon"
      aria-label="{@zone.label}: more"
      disabled={@quarters == max_quarters}
      on.click={set(@quarters + 1)}
    >
      <Icon name={icons.plus}/>
    </button>
  </div>
}
