// Prices the work that a set of changes needs.
import json { Json }
import ./feature { Features }
import ./garment { Zone }
import ./rulebook { is_due }
import ./spread { Spread }
import ./work { Work }

pub type Dollars = Decimal(2)
pub type Price = Dollars where 0 <= it <= 9999, "Enter a price from 0 to 9,999."

// Work that the shop hasn't given a price of its own has the usual one.
pub data Prices is Json { own: Map<Work, Price> = Map() }

pub fn Prices.price(self, work: Work) -> Price {
  claim if @own.get(work) is some(own) {
    result == own
  } else {
    result.units == 100 * work.usual_dollars
  }

  @own.get(work) else Dollars.units(100 * Int(work.usual_dollars))
}

// The same prices, with the usual ones written down too.
pub fn Prices.in_full(self) -> Prices {
  claim every work: Work { result.own.get(work) == @price(work) }

  var own = Map<Work, Price>()
  for at, work in Work.all {
    invariant every done: Work {
      if Int(done) < at { own.get(done) == @price(done) }
    }

    own[work] = @price(work)
  }

  Prices { own }
}

// `zones` are those whose changes need this work.
pub data Charge { key work: Work, price: Price, zones: List<Zone> }

// It's saved without its fields' names, to leave room for more tickets.
pub Charge is StandIn {
  fn stand_in(self) -> (Work, Price, List<Zone>) { (@work, @price, @zones) }

  fn from_stand_in(take saved: (Work, Price, List<Zone>)) -> Charge? {
    (work, price, zones) = saved
    Charge { work, price, zones }
  }
}

// What the tailor charges for one zone, on top of the usual work.
pub data Extra is Json { key zone: Zone, price: Price }

pub type Quote { pub readonly charges: List<Charge>, pub readonly extras: List<Extra> }

pub fn Quote.new(
  spreads: [Spread],
  features: Features,
  prices: Prices,
  extras: [Extra] = [],
) -> Quote {
  claim identical(result.extras, extras)

  // Work is charged once however many changes need it, and not at all if none does.
  claim every work: Work {
    times_charged(work, result.charges) == times_due(work, spreads, features)
  }

  claim every charge in result.charges { charge.price == prices.price(charge.work) }

  // The reason that's given for a charge names just the zones that need it.
  claim every charge in result.charges { names_its_causes(charge, spreads, features) }

  var charges = List<Charge>()
  for at, work in Work.all {
    invariant every other: Work {
      times_charged(other, charges)
        == if Int(other) < at { times_due(other, spreads, features) } else { 0 }
    }

    causes = spreads.filter(spread => work.is_needed_for(spread, features))
    if causes.is_empty() { continue }
    zones = causes.map(spread => spread.complaint.zone)
    charges.push(Charge { work, price: prices.price(work), zones })
  }

  Quote { charges, extras }
}

pub spec fn times_charged(work: Work, charges: [Charge]) -> Int {
  charges.count(charge => charge.work == work)
}

pub spec fn times_due(work: Work, spreads: [Spread], features: Features) -> Int {
  if spreads.any(spread => is_due(work, spread.complaint, spread.pins, features)) { 1 } else { 0 }
}

spec fn names_its_causes(charge: Charge, spreads: [Spread], features: Features) -> Bool {
  causes = spreads.filter(spread => is_due(charge.work, spread.complaint, spread.pins, features))
  charge.zones == causes.map(spread => spread.complaint.zone)
}

pub fn Quote.total(self) -> Dollars {
  claim result.units == cents_in(@charges, @extras)

  total_of(@charges, @extras)
}

pub spec fn cents_in(charges: [Charge], extras: [Extra]) -> Int {
  charges.sum(charge => charge.price.units) + extras.sum(extra => extra.price.units)
}

pub fn total_of(charges: [Charge], extras: [Extra]) -> Dollars {
  Dollars.units(charges.sum(charge => charge.price.units) + extras.sum(extra => extra.price.units))
}
