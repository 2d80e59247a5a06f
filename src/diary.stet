// A household's history, day by day, as it's known at one round. It's written afresh for every
// round, which is how a late slip takes its place in the past.
part proofs/diary

import time { Date }
import ./account { Account, Gallons, Slip }
import ./round { Round }
import ./weather { Weather }

// How far the thermostat is taken to be turned down in an empty home, in degrees.
const setback = 10

// `cold` is the degree days that the home was heated against. A reading comes before the day's
// deliveries, and they come before its burn.
pub data Day {
  cold: Size,
  delivered: Gallons,
  is_filled: Bool,
  reading: Gallons? = none,
  is_away: Bool = false,
} where delivered >= 0

pub fn Day.has_known_level(self) -> Bool { @is_filled or @reading is not none }

spec fn counts_on(slip: Slip, account: Account, round: Round, day: Int) -> Bool {
  slip.received <= round.date and time.days_between(account.household.opened, slip.delivered) == day
}

spec fn was_away_on(account: Account, round: Round, day: Int) -> Bool {
  opened = account.household.opened
  day < time.days_between(opened, round.date) and account.absences.any(away => {
    time.days_between(opened, away.first_day) <= day <= time.days_between(opened, away.last_day)
  })
}

// The cold that the home was heated against, so many days after its opening.
pub spec fn cold_on(account: Account, weather: Weather, round: Round, day: Int) -> Int {
  opened = account.household.opened
  outdoors = weather.total_at(opened, day + 1) - weather.total_at(opened, day)
  if was_away_on(account, round, day) { max(outdoors - 10, 0) } else { outdoors }
}

pub spec fn reading_on(account: Account, round: Round, day: Int) -> Gallons? {
  if day > time.days_between(account.household.opened, round.date) { return none }
  account.readings.get(day)
}

// Returns the days from the account's opening to the eve of the next round.
pub fn write(account: Account, weather: Weather, round: Round) -> List<Day> {
  require account.household.opened <= round.date

  claim result.size == time.days_between(account.household.opened, round.next)
  claim every at, day in result { day.cold == cold_on(account, weather, round, at) }
  claim every at, day in result { day.reading == reading_on(account, round, at) }
  claim every at, day in result { day.is_away == was_away_on(account, round, at) }

  // Each slip that has arrived counts on its delivery date, and on no other.
  claim every at, day in result {
    day.delivered.units
      == account.slips.values()
        .sum(slip => if counts_on(slip, account, round, at) { slip.gallons.units } else { 0 })
  }

  // Only a slip that says "full" fills the tank.
  claim every at, day in result {
    day.is_filled == account.slips.values()
      .any(slip => counts_on(slip, account, round, at) and slip.fill == :full)
  }

  // From the round on, the home takes the full cold, and no more oil is counted on.
  claim result[time.days_between(account.household.opened, round.date)..].sum(day => day.cold)
    == weather.total_at(round.next, 0) - weather.total_at(round.date, 0)
  claim every at in time.days_between(account.household.opened, round.date) + 1..result.size {
    result[at].delivered == 0 and not result[at].has_known_level()
  }

  // No oil is lost, and none is made up.
  claim result.sum(day => day.delivered.units)
    == account.slips.values()
      .sum(slip => if slip.received <= round.date { slip.gallons.units } else { 0 })

  var days = days_without_deliveries(account, weather, round)
  today = time.days_between(account.household.opened, round.date)
  for at, gallons in account.readings {
    invariant every number, day in days {
      day.reading == if _rest.has(number) { none } else { reading_on(account, round, number) }
    }

    if at <= today { days[at].reading = gallons }
  }

  slips = account.slips.values()
  for done, slip in slips {
    invariant every at, day in days {
      day.delivered.units == slips[..done].sum(seen => if counts_on(seen, account, round, at) {
        seen.gallons.units
      } else {
        0
      })
    }

    invariant every at, day in days {
      day.is_filled
        == slips[..done].any(seen => counts_on(seen, account, round, at) and seen.fill == :full)
    }

    invariant days.sum(day => day.delivered.units)
      == slips[..done].sum(seen => if seen.received <= round.date { seen.gallons.units } else { 0 })

    if slip.received > round.date { continue }
    edit day = days[time.days_between(account.household.opened, slip.delivered)]
    day.delivered += slip.gallons
    if slip.fill == :full { day.is_filled = true }
  }

  proof cold_adds_up(days, weather, account.household.opened, today, days.size)
  days
}

// Whether two accounts differ only in when their slips came in, and the same ones are in by the
// round.
pub spec fn differ_only_in_arrival(a: Account, b: Account, round: Round) -> Bool {
  (ours, theirs) = (a.slips.values(), b.slips.values())
  a.household == b.household
    and a.absences == b.absences
    and a.readings == b.readings
    and ours.size == theirs.size
    and every at, slip in ours {
      slip.delivered == theirs[at].delivered
        and slip.gallons == theirs[at].gallons
        and slip.fill == theirs[at].fill
        and (slip.received <= round.date) == (theirs[at].received <= round.date)
    }
}

fn days_without_deliveries(account: Account, weather: Weather, round: Round) -> List<Day> {
  claim result.size == time.days_between(account.household.opened, round.next)
  claim every at, day in result {
    day.cold == cold_on(account, weather, round, at)
      and day.is_away == was_away_on(account, round, at)
      and day.delivered == 0
      and not day.has_known_level()
  }

  opened = account.household.opened
  outdoors = weather.each_day(opened, round.next)
  List.filled_by(outdoors.size, at => {
    date = Date.from_day_number(opened.day_number() + at)

    // People come home early, so an absence only counts once it has happened.
    is_away = date < round.date and account.is_away(date)
    cold = if is_away { max(outdoors[at] - setback, 0) } else { outdoors[at] }
    Day { cold, delivered: 0, is_filled: false, is_away }
  })
}
