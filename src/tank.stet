// The new version's estimate of the oil in a tank.
import ./account { Gallons, Household, Volume }
import ./diary { Day }
import ./learning { Rate }

// Whether a delivery that didn't fill the tank would have done so by our estimate, which shows that
// the estimate was too high.
fn is_refuted(level: Gallons, day: Day, capacity: Volume) -> Bool {
  not day.is_filled and day.delivered > 0 and level + day.delivered >= capacity
}

pub fn after_deliveries(level: Gallons, day: Day, capacity: Volume) -> Gallons {
  claim if day.is_filled { result == capacity }
  claim if not day.is_filled and level + day.delivered < capacity {
    result == level + day.delivered
  }

  if day.is_filled { return capacity }

  // Stopping at the brim here would treat a partial delivery as a full tank. Only the oil that was
  // just delivered is sure to be there.
  if is_refuted(level, day, capacity) { return min(day.delivered, (capacity * 9).div(10, :down)) }
  level + day.delivered
}

// Returns the level before each day's deliveries, and then at the end of the last day.
pub fn levels(household: Household, days: [Day], rate: Rate) -> List<Gallons> {
  claim result.size == days.size + 1 and result[0] == household.opening_gallons
  claim every level in result { 0 <= level <= household.tank_gallons }
  claim every at, day in days {
    result[at + 1]
      == max(after_deliveries(result[at], day, household.tank_gallons) - rate.burn(day.cold), 0)
  }

  var found: List<Gallons> = [household.opening_gallons]
  for at, day in days {
    morning = after_deliveries(found[at], day, household.tank_gallons)
    found.push(max(morning - rate.burn(day.cold), 0))
  }

  found
}

pub proof fn partial_is_never_full(level: Gallons, day: Day, capacity: Volume) {
  require not day.is_filled

  claim if day.delivered > 0 { after_deliveries(level, day, capacity) < capacity }
  claim after_deliveries(level, day, capacity) <= level + day.delivered
}
