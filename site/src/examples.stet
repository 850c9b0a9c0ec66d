// Finished interviews, one for each answer, for someone who has no garment to hand.
import ./rules/complaint { Fold }
import ./rules/feature { Feature }
import ./rules/garment { Zone }
import ./rules/job { Entry, Job }
import ./rules/length { Quarters }

pub table Example | label: Str {
  jacket          | "A jacket that won't button"
  trousers        | "Trousers a size too small"
  dress           | "A bridesmaid's satin dress"
}

pub fn Example.job(self) -> Job {
  match self {
    :jacket => interview(
      [
        let_out(:jacket_waist, 6, [12, 10, 12]),
        let_out(:jacket_hips, 4, [10, 8, 10]),
        take_in(:jacket_sleeves, 3),
      ],
      [:everyday_cloth, :lined, :center_vent, :cuff_buttons],
    )
    :trousers => interview(
      [let_out(:trouser_waist, 8, [16, 6, 8]), take_in(:trouser_legs, 6)],
      [:everyday_cloth, :unlined, :cuffed_hems],
    )
    :dress => interview(
      [let_out(:dress_bust, 4, [10, 12, 12]), take_in(:dress_waist, 3), take_in(:dress_length, 10)],
      [:delicate_cloth, :lined, :no_vent, :back_zipper],
    )
  }
}

// The features and the folds are given in the order in which the page asks for them.
fn interview(entries: [(Zone, Entry)], features: [Feature]) -> Job {
  var job = Job { garment: entries[0].0.garment, entries: Map.of(entries, it => it) }
  for at, question in job.questions() { job.features[question] = features[at] }
  job
}

fn let_out(zone: Zone, quarters: Quarters, folds: [Fold]) -> (Zone, Entry) {
  var entry = Entry { direction: :let_out, quarters }
  for at, spot in zone.spots(:let_out) { entry.readings[spot] = :measured(folds[at]) }
  (zone, entry)
}

fn take_in(zone: Zone, quarters: Quarters) -> (Zone, Entry) {
  (zone, Entry { direction: :take_in, quarters })
}
