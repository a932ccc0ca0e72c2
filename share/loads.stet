// How much water a carry takes on a trip.
import ./stretches { Span }
import ./trips { Liters, Trip }

// `excess` is how much more that is than the hiker can hold, which is 0 if it fits.
pub data Load { carry: Span, liters: Liters, dry_camps: Size, excess: Liters }

pub fn Load.new(carry: Span, dry_camps: Size, trip: Trip) -> Load {
  claim result.carry == carry and result.dry_camps == dry_camps and is_just_enough(result, trip)

  for_walking =
    Liters.units((carry.length().units * trip.per_day.units).ceil_div(trip.days_walk.units))
  liters = for_walking + trip.per_dry_camp * dry_camps
  excess = if trip.room is some(room) and liters > room { liters - room } else { 0.0 }
  Load { carry, liters, dry_camps, excess }
}

pub fn Load.is_too_heavy(self) -> Bool { @excess > 0 }

// Of several that tie, this is the first.
pub fn heaviest(loads: [Load]) -> Load? {
  claim (result is none) == loads.is_empty()
  claim if result is some(found) {
    (every other in loads { other.liters <= found.liters }) and any at in 0..loads.size {
      loads[at] == found and every i in 0..at { loads[i].liters < found.liters }
    }
  }

  loads.max_by(load => load.liters)
}

// It lasts, a tenth of a liter less wouldn't, and what the hiker can hold only decides the excess.
pub spec fn is_just_enough(load: Load, trip: Trip) -> Bool {
  lasts(load.liters.units, load.carry, load.dry_camps, trip)
    and not lasts(load.liters.units - 1, load.carry, load.dry_camps, trip)
    and if trip.room is some(room) {
      load.excess.units == max(0, load.liters.units - room.units)
    } else {
      load.excess == 0
    }
}

// Whether so many tenths of a liter are enough. This has no division, so nothing is rounded.
spec fn lasts(tenths: Int, carry: Span, dry_camps: Int, trip: Trip) -> Bool {
  (tenths - dry_camps * trip.per_dry_camp.units) * trip.days_walk.units
    >= (carry.high.units - carry.low.units) * trip.per_day.units
}
