// No customer is turned away, or kept waiting, for a change that could have been pinned.
//
// deserved.stet works out each seam's room much as the code does, so the two could share a mistake.
// These claims start from the other end, with any pins at all that a tailor might place.
import ./complaint { Complaint }
import ./deserved {
  change_from, cloth_in, fits, is_deserved, is_in_zone, lets_out_leather, most_cloth, most_room,
  plenty, room_in, verdict_due,
}
import ./garment { Seam, Side, Spot, Zone }
import ./job { Job }
import ./rulebook { has_line, is_hem, least_fold, quarter }
import ./spread { Pin, are_distinct, gain, has_cloth_for, moved, suits }

part proofs/fairness

// If the cloth might allow some pins, even ones that would spoil the shape, it isn't a no.
pub proof fn a_no_is_deserved(complaint: Complaint, job: Job, pins: [Pin]) {
  require is_read_from_the_page(complaint) and might_mend(pins, complaint)
  claim verdict_due(complaint, job) != :no or lets_out_leather(complaint, job)

  seams_give_enough(complaint, pins)
}

// If some pins keep the shape too, nobody is told that it needs recutting. And if they use only
// cloth that was measured, the size of the change is no reason to hold it up.
pub proof fn a_question_is_deserved(complaint: Complaint, job: Job, pins: [Pin]) {
  require is_read_from_the_page(complaint) and might_mend(pins, complaint)
  require every pin in pins { suits(complaint, pin) }
  claim not is_deserved(:needs_recut, complaint, job)
  claim if every pin in pins { has_cloth_for(complaint, pin) } { fits(complaint) }

  seams_give_enough(complaint, pins)
}

// A complaint that's refused never holds up its neighbor, whatever size that is or is offered.
pub proof fn a_no_holds_up_nothing(complaint: Complaint, job: Job, zone: Zone) {
  require job.complaint(zone) is some(refused) and verdict_due(refused, job) == :no
  claim not is_deserved(:swings_against(zone), complaint, job)
}

// The page takes a seam's fold to an eighth of an inch, and a hem's to a quarter.
spec fn is_read_from_the_page(complaint: Complaint) -> Bool {
  every spot: Spot {
    if complaint.readings.get(spot) is some(:measured(fold)) {
      if is_hem(spot.seam) { fold % 4 == 0 } else { fold % 2 == 0 }
    }
  }
}

// The pins make the whole change, alike on both sides, and no fold that was measured forbids one.
spec fn might_mend(pins: [Pin], complaint: Complaint) -> Bool {
  pins.sum(pin => gain(complaint.zone, :left, pin)) == complaint.quarters * quarter
    and are_distinct(pins)
    and every seam: Seam { moved(pins, seam, :left) == moved(pins, seam, :right) }
    and every pin in pins { might_hold(pin, complaint) }
}

spec fn might_hold(pin: Pin, complaint: Complaint) -> Bool {
  if pin.distance <= 0 or not is_in_zone(pin.spot, complaint) { return false }
  if complaint.direction == :take_in { return true }
  some(:measured(fold)) = complaint.readings.get(pin.spot) else return true
  fold - pin.distance >= least_fold(pin.spot.seam)
}
