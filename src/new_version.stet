// The replacement's forecast, and its rule for who is urgent.
import time { Date }
import ./account { Account, Gallons, Slip, Volume }
import ./diary
import ./learning
import ./round { Forecast, Round }
import ./tank
import ./weather { Weather }

// The oil that should still be in the tank at the next round. It's a tenth of the tank, and more as
// the estimate ages: 15% of what's been burned since the level was last known, up to a quarter
// tank.
fn reserve(capacity: Volume, burned: Gallons) -> Gallons {
  proved require burned >= 0

  claim result > 0

  capacity.div(10, :up) + min((burned * 15).div(100, :up), capacity.div(4, :up))
}

spec fn is_since_last_full_tank(slip: Slip, account: Account, round: Round) -> Bool {
  opened = account.household.opened
  slip.received <= round.date
    and account.slips.values().all(other => {
      other.received > round.date or other.fill == :partial or other.delivered < slip.delivered
    })
    and every day in time.days_between(opened, slip.delivered) + 1
        ..=time.days_between(opened, round.date) {
          account.readings.get(day) != account.household.tank_gallons
        }
}

// Whether the round knows this day's reading, but no later one, and no delivery on that day or
// since.
spec fn is_last_word(day: Int, account: Account, round: Round) -> Bool {
  opened = account.household.opened
  today = time.days_between(opened, round.date)
  day <= today
    and (every later in day + 1..=today { not account.readings.has(later) })
    and account.slips.values()
      .all(slip => slip.received > round.date or time.days_between(opened, slip.delivered) < day)
}

// A forecast, with the figures that say how far it can be trusted.
pub data Projection {
  forecast: Forecast,
  at_next_round: Gallons,
  last_known: Date,
  burned_since_known: Gallons,  // by the next round
}

pub fn forecast(account: Account, weather: Weather, round: Round) -> Forecast {
  // So all that `project` claims is true of this too.
  claim result == project(account, weather, round).forecast

  project(account, weather, round).forecast
}

pub fn project(account: Account, weather: Weather, round: Round) -> Projection {
  claim if result.forecast.dry_on is not none { result.forecast.is_listed }

  // A tank that's thought to be empty already is never passed over, even in a warm week.
  claim if result.forecast.gallons == 0 { result.forecast.dry_on is not none }

  // After a partial delivery, the tank isn't full again until a slip or a later reading says so.
  claim every partial in account.slips.values() {
    if is_since_last_full_tank(partial, account, round) {
      result.forecast.gallons < account.household.tank_gallons
    }
  }

  // A home that has never been filled or read has no more than its opening and its slips show.
  claim if account.slips.values().all(slip => slip.received > round.date or slip.fill == :partial)
      and (every day, _ in account.readings { diary.reading_on(account, round, day) is none }) {
    result.forecast.gallons.units
      <= account.household.opening_gallons.units
        + account.slips.values()
          .sum(slip => if slip.received <= round.date { slip.gallons.units } else { 0 })
  }

  // Nor has any home more than is left of its last known level, and the oil delivered since.
  claim {
    history = diary.write(account, weather, round)
    learned = learning.learn(account.household, history)
    start = time.days_between(account.household.opened, round.date)
    0 <= result.forecast.gallons <= account.household.tank_gallons
      and result.forecast.gallons.units
        <= tank.oil_on_record(account.household, history[..start + 1], learned)
      and result.forecast.k_factor == learned.k_factor()
  }

  // Oil delivered before a reading's day is never added on top of it, whenever its slip came.
  claim every day, shown in account.readings {
    if is_last_word(day, account, round) { result.forecast.gallons <= shown }
  }

  // The level is that of the round's morning, and the dry date is the first day of the round that
  // ends with an empty tank.
  claim {
    history = diary.write(account, weather, round)
    learned = learning.learn(account.household, history)
    start = time.days_between(account.household.opened, round.date)
    left = tank.estimate(account.household, history, learned, start).levels
    end = time.days_between(account.household.opened, result.forecast.dry_on else round.next)
    start <= end <= history.size
      and result.forecast.gallons.units == tank.level_on(left, account.household, history, start)
      and (every at in start..end { left[at + 1] > 0 })
      and (result.forecast.dry_on is none or (end < history.size and left[end + 1] == 0))
  }

  // A household is only expected to last if its oil covers all of the round's cold, at its rate.
  claim if result.forecast.dry_on is none {
    learned = learning.learn(account.household, diary.write(account, weather, round))
    cold = weather.total_at(round.next, 0) - weather.total_at(round.date, 0)
    result.forecast.gallons.units * learned.degree_days > learned.gallons.units * cold
  }

  household = account.household
  days = diary.write(account, weather, round)
  rate = learning.learn(household, days)
  today = time.days_between(household.opened, round.date)
  estimate = tank.estimate(household, days, rate, today)
  levels = estimate.levels
  dry_on = round.first_day_where(elapsed => levels[today + elapsed + 1] == 0)
  proof tank.level_is_on_record(household, days, rate, levels, today)
  prove every partial in account.slips.values() {
    if is_since_last_full_tank(partial, account, round) {
      tank.level_on(levels, household, days, today) < household.tank_gallons.units
    }
  } by {
    start = time.days_between(household.opened, partial.delivered)
    prove 0 <= start <= today
    prove days[start].delivered > 0
    prove every at in start..=today { not days[at].is_filled }
    prove every at in start + 1..=today { days[at].reading != household.tank_gallons }
    tank.stays_below_full(household, days, rate, levels, start, today)
  }

  prove every day, shown in account.readings {
    if is_last_word(day, account, round) {
      tank.level_on(levels, household, days, today) <= shown.units
    }
  } by {
    prove days[day].reading == shown
    prove every at in day..=today { days[at].delivered == 0 and not days[at].is_filled }
    prove every at in day + 1..=today { days[at].reading is none }
    tank.only_deliveries_add_oil(household, days, rate, levels, day, today)
  }

  proof if dry_on is none {
    tank.lasting_oil_covers_the_cold(household, days, rate, levels, today, days.size)
    rate.daily_burns_cover_the_cold(days[today..])
    prove levels[days.size] > 0
    prove tank.level_on(levels, household, days, today) * rate.degree_days
      > rate.gallons.units * days[today..].sum(day => day.cold)
  }

  at_next_round = levels[days.size]
  burned = rate.burn(estimate.cold_since_known)
  Projection {
    forecast: Forecast {
      gallons: estimate.gallons_today,
      k_factor: rate.k_factor(),
      dry_on,
      is_listed: dry_on is not none or at_next_round < reserve(household.tank_gallons, burned),
    },
    at_next_round,
    last_known: round.day(estimate.last_known_day - today),
    burned_since_known: burned,
  }
}

// Once a slip is in, it makes no difference how late it came.
pub proof fn arrival_changes_no_forecast(a: Account, b: Account, weather: Weather, round: Round) {
  require diary.differ_only_in_arrival(a, b, round), a.household.opened <= round.date

  claim if forecast(a, weather, round) returns ours and forecast(b, weather, round) returns theirs {
    ours == theirs
  }

  diary.arrival_changes_no_day(a, b, weather, round)
}

// Readings never make a home seem to burn less than it would without them.
pub proof fn readings_never_slow_the_rate(account: Account, weather: Weather, round: Round) {
  require account.household.opened <= round.date

  claim if diary.write(account, weather, round) returns days
      and diary.write(account.without_readings(), weather, round) returns unread
      and learning.learn(account.household, days) returns ours
      and learning.learn(account.household, unread) returns theirs {
    not ours.is_slower_than(theirs)
  }

  if diary.write(account, weather, round) returns days
      and diary.write(account.without_readings(), weather, round) returns unread {
    learning.readings_can_only_speed_up(account.household, days, unread)
  }
}

// Whether `reported` is `account` with a run-out entered, so many days after the opening.
spec fn adds_run_out(account: Account, reported: Account, day: Int) -> Bool {
  reported.household == account.household
    and identical(reported.slips, account.slips)
    and reported.absences == account.absences
    and reported.readings.get(day) == 0
    and every other: Int {
      other == day or reported.readings.get(other) == account.readings.get(other)
    }
}

// Entering a run-out that's later than the last known level never makes a home seem to burn less.
pub proof fn run_out_never_slows_the_rate(
  account: Account,
  reported: Account,
  day: Int,
  weather: Weather,
  round: Round,
) {
  require adds_run_out(account, reported, day), account.household.opened <= round.date

  claim if diary.write(account, weather, round) returns days
      and diary.write(reported, weather, round) returns with_run_out
      and (every at, past in days { at < day or not past.has_known_level() })
      and learning.learn(account.household, days) returns was
      and learning.learn(account.household, with_run_out) returns now {
    not now.is_slower_than(was)
  }

  if diary.write(account, weather, round) returns days
      and diary.write(reported, weather, round) returns with_run_out
      and (every at, past in days { at < day or not past.has_known_level() }) {
    learning.later_run_outs_undo_no_rate(account.household, days, with_run_out)
  }
}
