// Checks each version's whole forecast against a plain one, which is written from the rules in
// NOTES.md and legacy/oilcast.h, and calls none of the code.
import random
import time { Date }
import ./account { Gallons, KFactor }
import ./cases { Case, Delivery }
import ./new_version
import ./old_version
import ./ringing
import ./round { Forecast }

fn Case.known(self) -> List<Delivery> { @deliveries.filter(one => one.arrival() <= @today) }

fn Case.is_away(self, number: Int) -> Bool {
  number < @today and @absences.any(((first, more)) => first <= number <= first + more)
}

fn Case.cold(self, start: Int, end: Int) -> Int {
  var total = 0
  for number in start..end {
    total += max(@outdoors(number) - if @is_away(number) { 10 } else { 0 }, 0)
  }

  total
}

fn Case.last_fill(self, is_wanted: fn(Int) -> Bool) -> Int? {
  @known().filter(one => one.fill == :full and is_wanted(one.on)).map(one => Int(one.on)).max()
}

fn Case.reading_on(self, number: Int) -> Int? {
  @readings.filter(one => one.on == number and one.on <= @today).map(one => @shown(one)).min()
}

// The day of the last level that's known before this day's deliveries.
fn Case.known_on(self, number: Int) -> Int {
  read_on = @readings.map(one => Int(one.on)).filter(on => on <= min(number, @today)).max()
  max(@last_fill(on => on < number) else 0, read_on else 0)
}

fn Case.oil_on(self, number: Int) -> Int {
  @known().sum(one => if one.on == number { @oil(one) } else { 0 })
}

// Returns some oil, and the degree days that it lasts.
fn Case.first_rate(self) -> (Int, Int) {
  end = @last_fill(_ => true) else return (1000, @k_factor)
  start = @last_fill(on => @cold(on, end) >= 1500)
  var burned = @known().sum(one => if (start else -1) < one.on <= end { @oil(one) } else { 0 })
  if start is none { burned -= @capacity - @opening() }
  cold = @cold(start else 0, end)
  missing = max(300 - cold, 0)
  slowest = (500 * (cold + missing)).ceil_div(@k_factor)
  (oil, lasts) = (max(burned + (1000 * missing).ceil_div(@k_factor), slowest), cold + missing)
  nearly_empty = @last_fill(on => on > (start else -1) and 10 * @oil_on(on) >= 9 * @capacity)
  ran_out = @readings.any(one => (start else 0) < one.on <= end and @shown(one) == 0)
  var days_away = 0
  for number in (start else 0)..end {
    if @is_away(number) { days_away += 1 }
  }

  may_slow = cold >= 1500 and nearly_empty is none and not ran_out and days_away < 7
  if may_slow or oil * @k_factor >= 1000 * lasts { (oil, lasts) } else { (1000, @k_factor) }
}

// `adds_from` is the first day whose deliveries aren't in `oil`.
data Level { on: Int, oil: Int, adds_from: Int, is_reading: Bool = false }

fn Case.known_levels(self) -> List<Level> {
  var levels: List<Level> = [Level { on: 0, oil: @opening(), adds_from: 0 }]
  for on in 0..=@today {
    if @reading_on(on) is some(oil) {
      levels.push(Level { on, oil, adds_from: on, is_reading: true })
    }

    if @last_fill(filled => filled == on) is not none {
      levels.push(Level { on, oil: @capacity, adds_from: on + 1 })
    }
  }

  levels
}

fn Case.rate(self) -> (Int, Int) {
  var rate = @first_rate()
  levels = @known_levels()
  var end = levels[levels.size - 1]
  loop {
    start = levels.last_where(one => @cold(one.on, end.on) >= 600) else return rate
    added =
      @known().sum(one => if start.adds_from <= one.on < end.adds_from { @oil(one) } else { 0 })
    (burned, cold) = (start.oil + added - end.oil, @cold(start.on, end.on))
    if (start.is_reading or end.is_reading) and burned * rate.1 > rate.0 * cold {
      rate = (burned, cold)
    }

    ran_out = @readings.any(one => start.on < one.on <= end.on and @shown(one) == 0)
    nearly_empty =
      @last_fill(on => start.adds_from <= on < end.adds_from and 10 * @oil_on(on) >= 9 * @capacity)
    if not ran_out and nearly_empty is none { return rate }
    end = levels.last_where(one => one.on < end.on) else return rate
  }
}

pub data Outlook { forecast: Forecast, next_level: Int, last_known: Date, is_rung: Bool }

fn newer(case: Case) -> Forecast { outlook(case).forecast }

pub fn outlook(case: Case) -> Outlook {
  (oil, lasts) = case.rate()
  capacity = case.capacity
  var level = case.opening(), level_today = 0
  var dry_on: Int? = none
  for number in 0..case.next() {
    deliveries = case.known().filter(one => one.on == number)
    added = deliveries.sum(one => case.oil(one))
    level = (case.reading_on(number) else level) + added
    if added > 0 and level >= capacity {
      is_top_up = 5 * added <= capacity and case.cold(case.known_on(number), number) < 300
      level = if is_top_up { capacity * 9 / 10 } else { min(added, capacity * 9 / 10) }
    }

    if deliveries.any(one => one.fill == :full) { level = capacity }
    if number == case.today { level_today = level }
    level = max(level - (case.cold(number, number + 1) * oil).ceil_div(lasts), 0)
    if level == 0 and number >= case.today and dry_on is none { dry_on = number }
  }

  known_on = case.known_on(case.next())
  unsure = (case.cold(known_on, case.next()) * oil).ceil_div(lasts)
  reserve = capacity.ceil_div(10) + min((unsure * 15).ceil_div(100), capacity.ceil_div(4))
  forecast = Forecast {
    gallons: Gallons.units(level_today),
    k_factor: KFactor.units((2000 * lasts + oil) / (2 * oil)),
    dry_on: dry_on.map(number => case.date(number)),
    is_listed: level < reserve,
  }

  is_rung = level >= reserve and known_on < case.today and level <= unsure / 2
  Outlook { forecast, next_level: level, last_known: case.date(known_on), is_rung }
}

pub fn has_unexplained_oil(case: Case) -> Bool {
  latest = case.readings.map(one => Int(one.on)).filter(on => on <= case.today).max()
  earlier = Case { ..case, readings: case.readings.filter(one => one.on != latest) }
  newer(case).dry_on is none
    and (newer(Case { ..case, readings: [] }).dry_on is not none
      or newer(earlier).dry_on is not none)
}

// Lives through the days as the office did, and posts each slip on the morning that it arrives.
pub fn older(case: Case) -> Forecast {
  var level = case.opening(), k_factor = Int(case.k_factor), cold_since = 0
  for number in 0..=case.today {
    for one in case.deliveries.filter(one => one.arrival() == number).sorted_by(one => one.on) {
      if cold_since > 0 {
        seen = (cold_since * 1000 / case.oil(one)).clamp(k_factor / 2, k_factor * 2)
        k_factor = (k_factor + seen).ceil_div(2)
      }

      level = case.capacity
      cold_since = 0
    }

    if number < case.today { cold_since += case.outdoors(number) }
  }

  level_today = max(level - cold_since * 1000 / k_factor, 0)
  var dry_on: Int? = none
  for number in case.today..case.next() {
    cold_since += case.outdoors(number)
    if cold_since >= level * k_factor / 1000 and dry_on is none { dry_on = number }
  }

  Forecast {
    gallons: Gallons.units(level_today),
    k_factor: KFactor.units(k_factor),
    dry_on: dry_on.map(number => case.date(number)),
    is_listed: level_today * 4 <= case.capacity,
  }
}

fn check(case: Case) {
  (account, weather, round) = (case.account(), case.weather(), case.round())
  expect new_version.forecast(account, weather, round) == newer(case)
  expect old_version.forecast(account, weather, round) == older(case)

  (call, expected) = (ringing.call_for(account, weather, round), outlook(case))
  expect (call is not none) == expected.is_rung
  if call is some(made) {
    expect made.gallons == expected.forecast.gallons and made.last_known == expected.last_known
    expect made.at_next_round.units == expected.next_level
  }
}

test "each forecast agrees with its plain model" (case: Case) {
  check(case)
  check(Case { ..case, readings: [] })
}

test "each forecast agrees with its plain model for ordinary homes" {
  var rng = random.new(1)
  for _ in 0..1000 { check(cases.ordinary(edit rng)) }
}

test "each forecast agrees with its plain model at the edges of the rules" {
  var rng = random.new(1)
  for _ in 0..2000 { check(cases.borderline(edit rng)) }
}

test "each forecast agrees with its plain model when gauges are read" {
  var rng = random.new(1)
  for _ in 0..1000 {
    check(cases.ordinary(edit rng).with_readings(edit rng))
    check(cases.borderline(edit rng).with_readings(edit rng))
  }
}
