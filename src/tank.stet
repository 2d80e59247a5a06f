// The new version's estimate of the oil in a tank.
part proofs/tank

import ./account { Gallons, Household, Volume }
import ./diary { Day }
import ./learning { Rate }

// In degree days: about a week of midwinter.
const fresh_for = 300

// Whether a delivery that didn't fill the tank would have done so by our estimate, which shows that
// the estimate was too high.
fn is_refuted(level: Gallons, day: Day, capacity: Volume) -> Bool {
  not day.is_filled and day.delivered > 0 and level + day.delivered >= capacity
}

// The last of these days with a fill or a reading, or else day 0, which begins with the opening.
pub spec fn last_known_day(days: [Day]) -> Int {
  days.find_last_where(day => day.has_known_level()) else 0
}

// The degree days from the last known level to the end of these days.
pub spec fn cold_since_known(days: [Day]) -> Int {
  days[last_known_day(days)..].sum(day => day.cold)
}

// What `after_deliveries` returns, in tenths of a gallon.
pub spec fn morning_level(level: Int, day: Day, capacity: Int, age: Int) -> Int {
  delivered = day.delivered.units
  if day.is_filled { return capacity }
  if delivered == 0 or level + delivered < capacity { return level + delivered }
  if 5 * delivered <= capacity and age < 300 { return capacity * 9 / 10 }

  min(delivered, capacity * 9 / 10)
}

// The tenths of a gallon in the tank on one of these days, once its deliveries are in.
pub spec fn level_on(left: [Gallons], household: Household, days: [Day], at: Int) -> Int {
  morning_level(
    (days[at].reading else left[at]).units,
    days[at],
    household.tank_gallons.units,
    if days[at].reading is none { cold_since_known(days[..at]) } else { 0 },
  )
}

pub spec fn readings_fit(days: [Day], household: Household) -> Bool {
  every day in days {
    if day.reading is some(gallons) { 0 <= gallons <= household.tank_gallons }
  }
}

// Whether `left` has the estimate that each day begins with, and then the last day's end.
pub spec fn are_levels(left: [Gallons], household: Household, days: [Day], rate: Rate) -> Bool {
  left.size == days.size + 1
    and readings_fit(days, household)
    and left[0] == household.opening_gallons
    and (every level in left { 0 <= level <= household.tank_gallons })
    and every at, day in days {
      left[at + 1].units == max(level_on(left, household, days, at) - rate.tenths_for(day.cold), 0)
    }
}

// `level` is the oil before this day's deliveries, and `age` is the degree days since it was known.
fn after_deliveries(level: Gallons, day: Day, capacity: Volume, age: Int) -> Gallons {
  claim result.units == morning_level(level.units, day, capacity.units, age)
  claim if day.is_filled { result == capacity }
  claim if not day.is_filled and level + day.delivered < capacity {
    result == level + day.delivered
  }

  if day.is_filled { return capacity }
  if not is_refuted(level, day, capacity) { return level + day.delivered }

  // Stopping at the brim here would treat a partial delivery as a full tank.
  nearly_full = (capacity * 9).div(10, :down)

  // A fresh estimate is seldom far out. Otherwise, only the oil just delivered is sure to be there.
  is_top_up = day.delivered * 5 <= capacity and age < fresh_for
  if is_top_up { nearly_full } else { min(day.delivered, nearly_full) }
}

pub data Estimate {
  levels: List<Gallons>,   // before each day's reading and deliveries, and at the end of the last
  gallons_today: Gallons,  // once today's deliveries are in
  last_known_day: Size,
  cold_since_known: Size,  // by the end of the last day
}

// Follows the tank through these days. `today` is the round's place among them.
pub fn estimate(household: Household, days: [Day], rate: Rate, today: Int) -> Estimate {
  require 0 <= today < days.size
  proved require readings_fit(days, household)

  claim result.levels.size == days.size + 1 and result.levels[0] == household.opening_gallons
  claim every level in result.levels { 0 <= level <= household.tank_gallons }
  claim every at, day in days {
    result.levels[at + 1].units
      == max(level_on(result.levels, household, days, at) - rate.burn(day.cold).units, 0)
  }

  claim are_levels(result.levels, household, days, rate)
  claim result.gallons_today.units == level_on(result.levels, household, days, today)
  claim result.last_known_day == last_known_day(days)
  claim result.cold_since_known == cold_since_known(days)

  // Soon after a known level, a small delivery takes away no oil but the top tenth of the tank.
  claim every at, day in days {
    capacity = household.tank_gallons.units
    is_fresh = day.reading is not none or cold_since_known(days[..at]) < 300
    if 5 * day.delivered.units <= capacity and is_fresh {
      result.levels[at + 1].units
        >= min((day.reading else result.levels[at]).units, capacity * 9 / 10)
          - rate.tenths_for(day.cold)
    }
  }

  var levels: List<Gallons> = [household.opening_gallons], gallons_today = household.opening_gallons
  var last_known = 0, age = 0
  for at, day in days {
    invariant last_known == last_known_day(days[..at]) and age == cold_since_known(days[..at])
    invariant at <= today or gallons_today.units == level_on(levels, household, days, today)

    if day.has_known_level() { (last_known, age) = (at, 0) }
    morning = after_deliveries(day.reading else levels[at], day, household.tank_gallons, age)
    if at == today { gallons_today = morning }
    levels.push(max(morning - rate.burn(day.cold), 0))
    age += day.cold
  }

  Estimate { levels, gallons_today, last_known_day: last_known, cold_since_known: age }
}

// The most oil that the records allow for on the last of these days, once its deliveries are in.
pub spec fn oil_on_record(household: Household, days: [Day], rate: Rate) -> Int {
  if days.is_empty() { return household.opening_gallons.units }
  at = days.find_last_where(day => day.has_known_level()) else 0
  is_fill = days[at].is_filled
  known = if is_fill {
    household.tank_gallons
  } else {
    days[at].reading else household.opening_gallons
  }

  burned = days[at..days.size - 1].sum(day => rate.tenths_for(day.cold))
  delivered = days[if is_fill { at + 1 } else { at }..].sum(day => day.delivered.units)
  max(known.units - burned, 0) + delivered
}

pub proof fn partial_is_never_full(level: Gallons, day: Day, capacity: Volume, age: Int) {
  require not day.is_filled

  claim if day.delivered > 0 { after_deliveries(level, day, capacity, age) < capacity }
  claim after_deliveries(level, day, capacity, age) <= level + day.delivered
}
