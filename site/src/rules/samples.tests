// Complaints and jobs for the rules' tests.
import ./complaint { Complaint, Fold, Reading }
import ./feature { Answers, Feature, Question, choices }
import ./garment { Seam, Side, Spot, Zone }
import ./job { Entry, Job }
import ./length { Quarters }

pub fn tight(zone: Zone, quarters: Quarters, folds: [(Seam, Side, Fold)]) -> Complaint {
  var readings = Map<Spot, Reading>()
  for (seam, side, fold) in folds { readings[Spot { seam, side }] = :measured(fold) }
  Complaint { zone, direction: :let_out, quarters, readings }
}

// A complaint about a zone whose seams are the center back and the two sides.
pub fn tight_body(
  zone: Zone,
  quarters: Quarters,
  back: Fold,
  left: Fold,
  right: Fold,
) -> Complaint {
  tight(zone, quarters, [
    (:center_back, :middle, back),
    (:side, :left, left),
    (:side, :right, right),
  ])
}

pub fn loose(zone: Zone, quarters: Quarters) -> Complaint {
  Complaint { zone, direction: :take_in, quarters }
}

// Answers every question, with its first and plainest choice unless one of `features` answers it.
pub fn made_with(features: [Feature]) -> Answers {
  Map.of(Question.all, question => {
    offered = choices(question)
    (question, features.first_where(it => offered.has(it)) else offered[0])
  })
}

pub fn job_with(complaints: [Complaint], features: [Feature] = []) -> Job {
  entries = Map.of(
    complaints,
    it => (
      it.zone,
      Entry { direction: it.direction, quarters: it.quarters, readings: it.readings },
    ),
  )
  Job { garment: complaints[0].zone.garment, entries, answers: made_with(features) }
}
