// The new version's estimate of the oil in a tank.
part proofs/tank

import ./account { Gallons, Household, Volume }
import ./diary { Day }
import ./learning { Rate }

// Whether a delivery that didn't fill the tank would have done so by our estimate, which shows that
// the estimate was too high.
fn is_refuted(level: Gallons, day: Day, capacity: Volume) -> Bool {
  not day.is_filled and day.delivered > 0 and level + day.delivered >= capacity
}

// The degree days from the last known level, the opening or a fill, to the end of these days.
pub spec fn cold_since_known(days: [Day]) -> Int {
  days[(days.find_last_where(day => day.is_filled) else 0)..].sum(day => day.cold)
}

// What `after_deliveries` returns, in tenths of a gallon.
pub spec fn morning_level(level: Int, day: Day, capacity: Int) -> Int {
  delivered = day.delivered.units
  if day.is_filled { return capacity }
  if delivered == 0 or level + delivered < capacity { return level + delivered }
  min(delivered, capacity * 9 / 10)
}

// Whether `left` has the level before each day's deliveries, and then at the end of the last day.
pub spec fn are_levels(left: [Gallons], household: Household, days: [Day], rate: Rate) -> Bool {
  left.size == days.size + 1
    and left[0] == household.opening_gallons
    and (every level in left { 0 <= level <= household.tank_gallons })
    and every at, day in days {
      left[at + 1].units == max(
        morning_level(left[at].units, day, household.tank_gallons.units)
          - rate.tenths_for(day.cold),
        0,
      )
    }
}

pub fn after_deliveries(level: Gallons, day: Day, capacity: Volume) -> Gallons {
  claim result.units == morning_level(level.units, day, capacity.units)
  claim if day.is_filled { result == capacity }
  claim if not day.is_filled and level + day.delivered < capacity {
    result == level + day.delivered
  }

  if day.is_filled { return capacity }

  // Stopping at the brim here would treat a partial delivery as a full tank. Only the oil that was
  // just delivered is sure to be there.
  if is_refuted(level, day, capacity) { return min(day.delivered, (capacity * 9).div(10, :down)) }
  level + day.delivered
}

// Returns the level before each day's deliveries, and then at the end of the last day.
pub fn levels(household: Household, days: [Day], rate: Rate) -> List<Gallons> {
  claim result.size == days.size + 1 and result[0] == household.opening_gallons
  claim every level in result { 0 <= level <= household.tank_gallons }
  claim every at, day in days {
    result[at + 1]
      == max(after_deliveries(result[at], day, household.tank_gallons) - rate.burn(day.cold), 0)
  }

  claim are_levels(result, household, days, rate)

  // Soon after a known level, a small delivery takes away no oil but the top tenth of the tank.
  claim every at, day in days {
    capacity = household.tank_gallons.units
    if 5 * day.delivered.units <= capacity and cold_since_known(days[..at]) < 300 {
      result[at + 1].units >= min(result[at].units, capacity * 9 / 10) - rate.tenths_for(day.cold)
    }
  }

  var found: List<Gallons> = [household.opening_gallons]
  for at, day in days {
    morning = after_deliveries(found[at], day, household.tank_gallons)
    found.push(max(morning - rate.burn(day.cold), 0))
  }

  found
}

// The most oil that the records allow for on the last of these days, once its deliveries are in.
pub spec fn oil_on_record(household: Household, days: [Day], rate: Rate) -> Int {
  fill = days.find_last_where(day => day.is_filled)
  known = if fill is none { household.opening_gallons } else { household.tank_gallons }
  burned = days[(fill else 0)..max(days.size - 1, 0)].sum(day => rate.tenths_for(day.cold))
  delivered = days[if fill is some(at) { at + 1 } else { 0 }..].sum(day => day.delivered.units)
  max(known.units - burned, 0) + delivered
}

pub proof fn partial_is_never_full(level: Gallons, day: Day, capacity: Volume) {
  require not day.is_filled

  claim if day.delivered > 0 { after_deliveries(level, day, capacity) < capacity }
  claim after_deliveries(level, day, capacity) <= level + day.delivered
}
