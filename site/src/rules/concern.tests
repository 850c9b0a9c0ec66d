import ./garment { Spot }
import ./length { Quarters }
import ./samples { job_with, loose, tight, tight_body }

fn concerns(complaint: Complaint, features: [Feature] = []) -> List<Concern> {
  concerns_about(complaint, job_with([complaint], features: features))
}

test "the answer turns from yes to no exactly where the cloth runs out" {
  expect concerns(tight_body(:jacket_waist, 6, 10, 10, 10)) == []
  expect concerns(tight_body(:jacket_waist, 7, 10, 10, 10)) == [:short_of_cloth(6)]
}

test "measuring can stop as soon as the answer is certain" {
  expect concerns(tight(:jacket_waist, 2, [(:center_back, :middle, 10)])) == []
  expect concerns(tight(:jacket_waist, 3, [(:center_back, :middle, 10)])) == [:unmeasured]
  expect concerns(tight(:jacket_waist, 3, [(:center_back, :middle, 10), (:side, :left, 4)]))
    == [:short_of_cloth(2)]
}

test "nothing is refused for want of cloth before it's measured" (zone: Zone) {
  expect concerns(tight(zone, 24, [])) == [:unmeasured]
}

test "a seam that can't be reached goes to the tailor, but only if it's needed" {
  var complaint = tight_body(:jacket_waist, 2, 10, 10, 10)
  complaint.readings[Spot { seam: :side, side: :right }] = :hidden
  expect concerns(complaint) == []
  complaint.quarters = 3
  expect concerns(complaint) == [:hidden_cloth]
}

test "a change that would spoil the shape goes to the tailor" {
  expect concerns(loose(:jacket_chest, 6)) == []
  expect concerns(loose(:jacket_chest, 7)) == [:needs_recut]
  expect concerns(tight_body(:jacket_chest, 7, 32, 32, 32)) == [:needs_recut]
}

test "the kind of cloth matters more for letting out than for taking in" {
  (out, taken_in) = (tight_body(:dress_waist, 2, 16, 16, 16), loose(:dress_waist, 2))
  expect concerns(out, features: [:leather]) == [:needle_holes]
  expect concerns(taken_in, features: [:leather]) == [:specialist_cloth]
  expect concerns(out, features: [:delicate_cloth]) == [:may_show_marks]
  expect concerns(taken_in, features: [:delicate_cloth]) == []
  expect concerns(taken_in, features: [:beaded_cloth]) == [:specialist_cloth]
}

test "working buttonholes allow half an inch at the cuff, and don't matter elsewhere" {
  expect concerns(loose(:jacket_sleeves, 2), features: [:buttonholes]) == []
  expect concerns(loose(:jacket_sleeves, 3), features: [:buttonholes]) == [:near_buttonholes]
  expect concerns(loose(:jacket_waist, 3), features: [:buttonholes]) == []
}

test "neighbors can't go more than two inches in opposite directions" {
  hips = tight_body(:dress_hips, 4, 16, 16, 16)
  expect concerns_about(hips, job_with([hips, loose(:dress_waist, 4)])) == []
  expect concerns_about(hips, job_with([hips, loose(:dress_waist, 5)]))
    == [:swings_against(:dress_waist)]
  expect concerns_about(hips, job_with([hips, loose(:dress_bust, 5)])) == []
}

test "the waist and the thighs aren't neighbors, and arms and lengths have none" {
  (let_out, taken_in) = each(
    (Zone.trouser_waist, Zone.trouser_thighs),
    (Zone.trouser_thighs, Zone.trouser_legs),
    (Zone.jacket_chest, Zone.jacket_arms),
    (Zone.jacket_hips, Zone.jacket_arms),
    (Zone.skirt_hips, Zone.skirt_length),
  )
  complaint = tight(let_out, 6, [])
  expect concerns_about(complaint, job_with([complaint, loose(taken_in, 6)])) == [:unmeasured]
}

test "only the questions that matter to a zone hold it up" {
  waist = loose(:jacket_waist, 2)
  var job = Job { ..job_with([waist]), features: Map() }
  job.features[:lining] = :unsure
  job.features[:vents] = :unsure
  expect concerns_about(waist, job) == [:unanswered(:cloth), :unsure(:lining)]
}

test "a no needs no more answers, but a question for the tailor does" {
  expect verdict_on([:unanswered(:lining), :needle_holes]) == :no
  expect verdict_on([:needs_recut, :unanswered(:lining)]) == :unfinished
  expect verdict_on([:needs_recut]) == :ask
}

// Up to an inch and a half, which is past the point where more cloth stops helping a waist.
type Depth = Int where 0 <= it <= 24

test "the answer agrees with trying every way to pin a waist" (
  quarters: Quarters,
  back: Depth,
  left: Depth,
  right: Depth,
) {
  var has_cloth = false, keeps_shape = false
  for back_move in 0..=max(0, back - 6) {
    for side_move in 0..=max(0, min(left, right) - 6) {
      if 2 * back_move + 4 * side_move != 4 * quarters { continue }
      has_cloth = true
      if back_move <= 8 and side_move <= 8 { keeps_shape = true }
    }
  }

  expected: Verdict = if keeps_shape { :yes } else if has_cloth { :ask } else { :no }
  expect verdict_on(concerns(tight_body(:jacket_waist, quarters, back, left, right))) == expected
}
