// Adds the pins up seam by seam, and shows that no seam gives more than deserved.stet allows for
// it.
part of fairness

spec fn given_by(seam: Seam, pins: [Pin], zone: Zone) -> Int {
  opaque
  pins.sum(pin => if pin.spot.seam == seam { gain(zone, :left, pin) } else { 0 })
}

proof fn seams_give_enough(complaint: Complaint, pins: [Pin]) {
  require is_read_from_the_page(complaint) and might_mend(pins, complaint)

  spec keeps_shape = every pin in pins { suits(complaint, pin) }
  spec is_measured = every pin in pins { has_cloth_for(complaint, pin) }
  claim if complaint.direction == :let_out { most_cloth(complaint) >= complaint.quarters }
  claim if keeps_shape { most_room(complaint, plenty) >= complaint.quarters }
  claim if keeps_shape and is_measured { most_room(complaint, 0) >= complaint.quarters }

  adds_up_by_seam(pins, complaint.zone)
  some_seams_give_enough(complaint, pins, Seam.all)
}

proof fn some_seams_give_enough(complaint: Complaint, pins: [Pin], seams: [Seam]) {
  require is_read_from_the_page(complaint) and might_mend(pins, complaint)

  spec given = seams.sum(seam => given_by(seam, pins, complaint.zone))
  spec keeps_shape = every pin in pins { suits(complaint, pin) }
  spec is_measured = every pin in pins { has_cloth_for(complaint, pin) }
  claim if complaint.direction == :let_out {
    given <= quarter * seams.sum(seam => cloth_in(complaint, seam))
  }

  claim if keeps_shape {
    given <= quarter * seams.sum(seam => room_in(complaint, seam, plenty))
  }

  claim if keeps_shape and is_measured {
    given <= quarter * seams.sum(seam => room_in(complaint, seam, 0))
  }

  if seams.last() is some(last) {
    a_seam_gives_enough(complaint, pins, last)
    some_seams_give_enough(complaint, pins, seams[..seams.size - 1])
  }
}

proof fn a_seam_gives_enough(complaint: Complaint, pins: [Pin], seam: Seam) {
  require is_read_from_the_page(complaint) and might_mend(pins, complaint)

  spec given = given_by(seam, pins, complaint.zone)
  spec keeps_shape = every pin in pins { suits(complaint, pin) }
  spec is_measured = every pin in pins { has_cloth_for(complaint, pin) }
  claim if complaint.direction == :let_out { given <= quarter * cloth_in(complaint, seam) }
  claim if keeps_shape { given <= quarter * room_in(complaint, seam, plenty) }
  claim if keeps_shape and is_measured { given <= quarter * room_in(complaint, seam, 0) }

  gives_by_side(pins, complaint.zone, seam)
  moves_by_one_pin(pins, seam, :left)
  moves_by_one_pin(pins, seam, :middle)
  moves_by_one_pin(pins, seam, :right)
  prove moved(pins, seam, :left) == moved(pins, seam, :right)
  prove given <= plenty
  prove every side: Side { moved(pins, seam, side) >= 0 }
  prove every side: Side {
    moved(pins, seam, side) == 0 or is_in_zone(Spot { seam, side }, complaint)
  }

  spec distance = moved(pins, seam, if has_line(seam, :middle) { :middle } else { :left })
  prove given == change_from(complaint.zone, seam, distance)
  prove distance <= plenty
}

proof fn adds_up_by_seam(pins: [Pin], zone: Zone) {
  claim pins.sum(pin => gain(zone, :left, pin)) == Seam.all.sum(seam => given_by(seam, pins, zone))

  if pins.size > 0 { adds_up_by_seam(pins[..pins.size - 1], zone) }
}

proof fn gives_by_side(pins: [Pin], zone: Zone, seam: Seam) {
  require every pin in pins { pin.distance > 0 }

  spec near = moved(pins, seam, :left) + moved(pins, seam, :middle)
  claim given_by(seam, pins, zone)
    == if rulebook.is_length(zone) {
      near
    } else if rulebook.is_limb(zone) {
      2 * near
    } else {
      2 * (near + moved(pins, seam, :right))
    }

  claim given_by(seam, pins, zone) <= pins.sum(pin => gain(zone, :left, pin))

  if pins.size > 0 { gives_by_side(pins[..pins.size - 1], zone, seam) }
}

proof fn moves_by_one_pin(pins: [Pin], seam: Seam, side: Side) {
  require are_distinct(pins)

  spec spot = Spot { seam, side }
  claim every pin in pins {
    if pin.spot == spot { moved(pins, seam, side) == pin.distance }
  }

  claim moved(pins, seam, side) == 0 or any pin in pins { pin.spot == spot }

  if pins.size > 0 { moves_by_one_pin(pins[..pins.size - 1], seam, side) }
}
