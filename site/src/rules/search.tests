// Compares the plan with a plain search, which tries every pin to a sixteenth of an inch. The
// search goes by the rulebook, and by none of the code that plans.
import random
import ./complaint { Complaint }
import ./concern { Verdict }
import ./garment { Garment, Seam, Side, Spot, Zone }
import ./job { Job }
import ./plan { Plan }
import ./quote { Dollars, Prices }
import ./rulebook { furthest, has_line, is_due, is_hem, is_limb, least_fold, quarter }
import ./samples {
  doubtful_interview, job_with, random_complaint, random_interview, random_rulings,
}
import ./spread { Pin, Spread, has_room }
import ./work { Work }

// Each kind of search allows more than the one before. The tailor's has any shape, but only the
// cloth that was measured.
type Allowance = measured_cloth | unknown_cloth | any_shape | tailors

fn lines_of(seam: Seam, complaint: Complaint) -> List<Spot> {
  if furthest(complaint.zone, seam, complaint.direction) == 0 { return [] }
  Side.all.filter(side => has_line(seam, side)).map(side => Spot { seam, side })
}

fn allows(allowance: Allowance, pin: Pin, complaint: Complaint) -> Bool {
  limit = furthest(complaint.zone, pin.spot.seam, complaint.direction)
  if allowance is :measured_cloth | :unknown_cloth and pin.distance > limit { return false }
  if complaint.direction == :take_in { return true }
  some(:measured(fold)) =
    complaint.readings.get(pin.spot) else return allowance is :unknown_cloth | :any_shape

  fold - pin.distance >= least_fold(pin.spot.seam)
}

fn ways_to_pin(complaint: Complaint, allowance: Allowance) -> List<List<Pin>> {
  // Each way that has been begun, with what's left of the change.
  var ways: List<(List<Pin>, Int)> = [([], complaint.quarters * quarter)]
  for seam in Seam.all {
    lines = lines_of(seam, complaint)
    if lines.is_empty() { continue }
    layers = if is_hem(seam) { 1 } else if is_limb(complaint.zone) { 2 } else { 2 * lines.size }
    for (pins, left) in copy ways {
      for distance in 1..=left / layers {
        more = lines.map(spot => Pin { spot, distance })
        if not more.all(pin => allows(allowance, pin, complaint)) { break }
        ways.push((pins + more, left - layers * distance))
      }
    }
  }

  ways.filter(((_, left)) => left == 0).map(((pins, _)) => pins)
}

fn can_pin(complaint: Complaint, allowance: Allowance) -> Bool {
  not ways_to_pin(complaint, allowance).is_empty()
}

fn plain_verdict(complaint: Complaint) -> Verdict {
  if can_pin(complaint, :measured_cloth) { return :yes }
  if complaint.direction == :take_in { return :ask }
  if not can_pin(complaint, :any_shape) { return :no }
  lines = Seam.all.flat_map(seam => lines_of(seam, complaint))
  if lines.all(spot => complaint.readings.has(spot)) { :ask } else { :unfinished }
}

fn plain_offer(complaint: Complaint) -> Int? {
  for quarters in reverse 1..complaint.quarters {
    if can_pin(Complaint { ..complaint, quarters }, :measured_cloth) { return quarters }
  }

  none
}

test "each zone's answer, reason and offer agree with a plain search" {
  zone = each(Zone.all)
  var rng = random.new(u32(Int(zone))), seen = Set<Verdict>()
  for _ in 0..300 {
    complaint = random_complaint(zone, edit rng)
    finding = Plan(job_with([complaint]), Prices {}).findings[0]
    expect finding.verdict == plain_verdict(complaint)
    expect finding.offer.map(it => Int(it))
      == if finding.verdict is :no | :ask { plain_offer(complaint) } else { none }
    if finding.verdict == :ask {
      expect finding.concerns
        == [if can_pin(complaint, :unknown_cloth) { :hidden_cloth } else { :needs_recut }]
    }

    if finding.spread is some(spread) {
      expect ways_to_pin(complaint, :measured_cloth).has(spread.pins)
    }

    _ = seen.add(finding.verdict)
  }

  expect seen.size == Verdict.all.size
}

// The sixteenths by which a seam changes the fit when it's moved by `distance`.
fn change_by(seam: Seam, distance: Int, complaint: Complaint) -> Int {
  if is_hem(seam) { return distance }
  distance * if is_limb(complaint.zone) { 2 } else { 2 * lines_of(seam, complaint).size }
}

// How far the pins are from sharing the rest in proportion to the limits. It's none if a seam stops
// short of its limit and its cloth, or takes part of a quarter inch.
fn unevenness(pins: [Pin], complaint: Complaint) -> Int? {
  var parts = List<(Int, Int)>()
  for seam in Seam.all {
    lines = lines_of(seam, complaint)
    limit = furthest(complaint.zone, seam, complaint.direction)
    var first = 0
    for distance in 1..=limit {
      is_allowed = lines.all(spot => allows(:measured_cloth, Pin { spot, distance }, complaint))
      if is_allowed and change_by(seam, distance, complaint) % quarter == 0 { first = distance }
    }

    distance = pins.first_where(pin => pin.spot.seam == seam)?.distance else 0
    if distance < first or change_by(seam, distance, complaint) % quarter != 0 { return none }
    parts.push((change_by(seam, distance - first, complaint), change_by(seam, limit, complaint)))
  }

  (rest, limits) = (parts.sum(it => it.0), parts.sum(it => it.1))
  parts.sum(((more, limit)) => (more * limits - rest * limit).pow(2))
}

test "past the limits, no pins that the measured cloth allows share the rest more evenly" {
  zone = each(Zone.all)
  var rng = random.new(u32(Int(zone)))
  for _ in 0..150 {
    complaint = random_complaint(zone, edit rng)
    if has_room(complaint, Seam.all) { continue }
    ways = ways_to_pin(complaint, :tailors)
    spread = Spread.past_limits(complaint)
    expect (spread is none) == ways.is_empty()
    pins = spread?.pins else continue
    least = ways.filter_map(way => unevenness(way, complaint)).min()
    expect ways.has(pins) and least is not none and unevenness(pins, complaint) == least
  }
}

// Within the limits that's any pins at all, and past them the most even.
fn proper_ways(complaint: Complaint) -> List<List<Pin>> {
  within = ways_to_pin(complaint, :measured_cloth)
  if not within.is_empty() { return within }
  ways = ways_to_pin(complaint, :tailors)
  least = ways.filter_map(way => unevenness(way, complaint)).min()
  ways.filter(way => unevenness(way, complaint) == least)
}

fn least_cents(complaints: [Complaint], job: Job, prices: Prices) -> Int? {
  var bills: List<List<Work>> = [[]]
  for complaint in complaints {
    var longer = Set<List<Work>>()
    for pins in proper_ways(complaint) {
      due = Work.all.filter(it => is_due(it, complaint, pins, job.features))
      for bill in bills {
        _ = longer.add(Work.all.filter(it => bill.has(it) or due.has(it)))
      }
    }

    bills = longer.map(bill => bill)
  }

  bills.map(bill => bill.sum(it => prices.price(it).units)).min()
}

test "no way to pin a whole job is cheaper, at any prices" (seed: u32) {
  var rng = random.new(seed), prices = Prices {}
  for work in Work.all { prices.own[work] = Dollars.units(725 * rng.below(6)) }
  for garment in Garment.all {
    job = random_interview(garment, edit rng)
    plan = Plan(job, prices)
    pinned = plan.findings.filter(it => it.spread is not none).map(it => it.complaint)
    expect least_cents(pinned, job, prices) == plan.quote.total().units

    // A ticket is planned again from these when it's revised.
    expect Plan(job, prices.in_full()) == plan
  }
}

test "nor is any cheaper once the tailor has answered, whose prices come on top" (seed: u32) {
  var rng = random.new(seed), prices = Prices {}
  for work in Work.all { prices.own[work] = Dollars.units(725 * rng.below(6)) }
  for garment in Garment.all {
    job = doubtful_interview(garment, seed)
    rulings = random_rulings(job, edit rng)
    plan = Plan(job, prices, rulings: rulings)
    spreads = plan.findings.filter_map(it => it.spread)
    expect spreads.all(it => proper_ways(it.complaint).has(it.pins))
    extra = rulings.sum(it => if it.decision is :yes(price) { price.units } else { 0 })
    expect least_cents(spreads.map(it => it.complaint), job, prices)
      == plan.quote.total().units - extra
  }
}
