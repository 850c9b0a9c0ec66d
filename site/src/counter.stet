// The interview that's under way.
import storage
import widgets/toasts
import ./rules/complaint { Reading }
import ./rules/feature { Feature, Question }
import ./rules/garment { Direction, Garment, Spot, Zone }
import ./rules/job { Job }
import ./rules/length { Quarters }
import ./rules/plan { Plan }
import ./shop

// Each tab has an interview of its own, which outlasts a reload.
live saved = storage.slot("interview", Job {}, area: :tab)

pub live job = @saved.value
pub live plan = Plan(@job, shop.prices)

pub fn choose_garment(garment: Garment) { begin(Job { garment }) }

pub fn set_direction(zone: Zone, direction: Direction?) {
  @saved.change(it => it.entry(zone).direction = direction)
}

pub fn set_amount(zone: Zone, quarters: Quarters) {
  @saved.change(it => it.entry(zone).quarters = quarters)
}

pub fn answer(question: Question, feature: Feature) {
  @saved.change(it => it.answers[question] = feature)
}

pub fn set_reading(zone: Zone, spot: Spot, reading: Reading?) {
  @saved.change(it => {
    edit readings = it.entry(zone).readings
    if reading is some(found) { readings[spot] = found } else { _ = readings.swap_remove(spot) }
  })
}

// Puts another interview on the counter. Undo swaps the two, so that it can't lose work either.
pub action begin(next: Job) {
  overlap if running

  var incoming = copy next
  loop {
    outgoing = @saved.value
    @saved.set(incoming)
    if outgoing.entries.is_empty() { return }
    if not await toasts.show_with_button("The last interview was cleared.", "Undo") { return }
    incoming = outgoing
  }
}
