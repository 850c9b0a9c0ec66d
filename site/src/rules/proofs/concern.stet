// Shows that `why_no_room` gives the reason that deserved.stet does.
part of concern

// Supposing that each unknown fold is `max_fold` deep comes to the same as supposing that it has
// plenty to spare, for any change that can be asked for.
proof fn deepest_folds_are_plenty(complaint: Complaint, seams: [Seam]) {
  require complaint.direction == :let_out

  spec suitable = seams.filter(seam => shape_limit(complaint.zone, seam, complaint.direction) > 0)
  spec cloth = suitable.sum(seam => complaint.cloth(seam, max_fold))
  claim cloth >= 0
  claim min(cloth, max_quarters) == min(seams.sum(seam => cloth_in(complaint, seam)), max_quarters)
  claim seams.sum(seam => room_in(complaint, seam, plenty)) == suitable.sum(
    seam => min(complaint.cloth(seam, max_fold), shape_limit(complaint.zone, seam, :let_out))
  )

  if seams.last() is some(last) {
    deepest_fold_is_plenty(complaint, last)
    deepest_folds_are_plenty(complaint, seams[..seams.size - 1])
  }
}

proof fn deepest_fold_is_plenty(complaint: Complaint, seam: Seam) {
  require complaint.direction == :let_out

  spec cloth = complaint.cloth(seam, max_fold)
  spec limit = shape_limit(complaint.zone, seam, :let_out)
  claim cloth >= 0 and limit >= 0
  claim room_in(complaint, seam, plenty) == min(cloth, limit)
  claim min(cloth_in(complaint, seam), max_quarters)
    == if limit > 0 { min(cloth, max_quarters) } else { 0 }
}

proof fn nothing_is_left_to_measure(complaint: Complaint) {
  require every spot in complaint.spots() { complaint.readings.has(spot) }
  claim not deserved.needs_measuring(complaint)

  prove every spot: garment.Spot {
    if deserved.is_in_zone(spot, complaint) {
      complaint.spots().has(spot) and complaint.readings.has(spot)
    }
  }
}

pub proof fn room_needs_cloth(complaint: Complaint) {
  claim not (deserved.fits(complaint) and deserved.is_short_of_cloth(complaint))

  if complaint.direction == :let_out {
    prove every seam: Seam {
      deserved.room_in(complaint, seam, 0) <= deserved.cloth_in(complaint, seam)
    }
  }
}
