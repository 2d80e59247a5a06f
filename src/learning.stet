// How the new version learns a home's burn rate.
part proofs/learning

import ./account { Gallons, Household, KFactor }
import ./diary { Day }

// The home burns `gallons` in every `degree_days`.
pub data Rate { gallons: Gallons, degree_days: Int } where gallons > 0 and degree_days > 0

// The tenths of a gallon that this much cold burns.
pub spec fn Rate.tenths_for(self, cold: Int) -> Int {
  claim if cold >= 0 { result >= 0 }

  (@gallons.units * cold).ceil_div(@degree_days)
}

// Rounds up, so that rounding never credits a household with oil.
pub fn Rate.burn(self, cold: Size) -> Gallons {
  claim result >= 0 and result.units == @tenths_for(cold)
  claim 0 <= result.units * @degree_days - @gallons.units * cold < @degree_days

  @gallons.mul_div(cold, @degree_days, :up)
    else panic("the ranges on the records keep a burn in range")
}

// Rounding each day's burn never makes the total smaller.
pub proof fn Rate.daily_burns_cover_the_cold(self, days: [Day]) {
  claim days.sum(day => @tenths_for(day.cold)) * @degree_days
    >= @gallons.units * days.sum(day => day.cold)

  if days.last() is some(last) { @daily_burns_cover_the_cold(days[..days.size - 1]) }
}

pub fn Rate.k_factor(self) -> KFactor { KFactor(@degree_days * 10).div(@gallons.units, :half_up) }

fn starting_rate(household: Household) -> Rate {
  Rate { gallons: 100, degree_days: household.k_factor.units }
}

// In degree days: about six weeks of midwinter, about one, and about two.
const memory = 1500
const least_evidence = 300
const least_for_gauge = 600

// In days.
const long_absence = 7

// Running totals since the opening, on a morning when the level was known and not just estimated.
// `large_fills` counts those that found the tank nearly empty, and `last_run_out` is the latest day
// so far with a reading of 0, or else the opening's.
data Mark {
  day: Size,
  is_reading: Bool,
  cold: Size,
  burned: Gallons,
  large_fills: Size,
  last_run_out: Size,
}

const opening = Mark {
  day: 0,
  is_reading: false,
  cold: 0,
  burned: 0,
  large_fills: 0,
  last_run_out: 0,
}

fn Mark.may_have_stood_dry_since(self, earlier: Mark) -> Bool {
  @large_fills > earlier.large_fills or @last_run_out > earlier.day
}

spec fn cold_before(days: [Day], at: Int) -> Int {
  days.first_items(max(at, 0)).sum(day => day.cold)
}

// All the oil that has come, in fills and partial deliveries alike, less what a full tank still
// holds.
spec fn burned_before_fill(household: Household, days: [Day], at: Int) -> Int {
  household.opening_gallons.units
    + days.first_items(max(at + 1, 0)).sum(day => day.delivered.units)
    - household.tank_gallons.units
}

spec fn shows_nearly_empty(day: Day, household: Household) -> Bool {
  day.is_filled and 10 * day.delivered.units >= 9 * household.tank_gallons.units
}

spec fn large_fills_through(household: Household, days: [Day], at: Int) -> Int {
  days.first_items(max(at + 1, 0)).count(day => shows_nearly_empty(day, household))
}

// A span counts every large fill that's later than its first day, and not after its last.
proof fn span_counts_large_fill(household: Household, days: [Day], at: Int, last: Int) {
  require 0 <= at <= last < days.size, shows_nearly_empty(days[at], household)

  claim large_fills_through(household, days, last) > 0
  claim every first in 0..days.size {
    if cold_before(days, first) < cold_before(days, at) {
      large_fills_through(household, days, first) < large_fills_through(household, days, last)
    }
  }
}

// The tenths of a gallon burned from the opening to a day's last known level.
spec fn burned_before_known(household: Household, days: [Day], at: Int) -> Int {
  day = days.get(at) else return 0
  if day.is_filled { return burned_before_fill(household, days, at) }
  household.opening_gallons.units
    + days[..at].sum(past => past.delivered.units)
    - (day.reading?.units else 0)
}

spec fn is_mark_of(mark: Mark, household: Household, days: [Day]) -> Bool {
  days.get(mark.day) is some(day)
    and day.has_known_level()
    and mark.is_reading != day.is_filled
    and mark.cold == cold_before(days, mark.day)
    and mark.burned.units == burned_before_known(household, days, mark.day)
    and mark.large_fills == large_fills_through(household, days, mark.day)
    and mark.last_run_out
      == (days[..mark.day + 1].find_last_where(past => past.reading == 0) else 0)
}

spec fn are_marks(known: [Mark], household: Household, days: [Day]) -> Bool {
  known.first() == opening
    and (every number in 1..known.size { is_mark_of(known[number], household, days) })
    and (every later in 1..known.size {
      every number in 1..later { known[number].day < known[later].day }
    })
    and every at, day in days {
      if day.has_known_level() {
        any number in 1..known.size { known[number].day == at }
      }
    }
}

// The level is only known at the opening, after a fill and at a reading. A partial delivery makes
// no mark, but its oil counts as burned by the time of the next one. A day with a reading and a
// fill has just the fill's mark, since that's the later.
fn marks(household: Household, days: [Day]) -> List<Mark> {
  claim result.size == 1 + days.count(day => day.has_known_level())
  claim are_marks(result, household, days)

  var found: List<Mark> = [opening]
  var cold = 0, supplied = household.opening_gallons, large_fills = 0, last_run_out = 0
  for done, day in days {
    invariant cold == days[..done].sum(seen => seen.cold)
    invariant supplied.units
      == household.opening_gallons.units + days[..done].sum(seen => seen.delivered.units)

    invariant large_fills == days[..done].count(seen => shows_nearly_empty(seen, household))
    invariant last_run_out == (days[..done].find_last_where(seen => seen.reading == 0) else 0)
    invariant every number in 1..found.size {
      found[number].day < done and is_mark_of(found[number], household, days)
    }

    if day.reading == 0 { last_run_out = done }
    if day.is_filled {
      if day.delivered * 10 >= household.tank_gallons * 9 { large_fills += 1 }
      burned = supplied + day.delivered - household.tank_gallons
      found.push(Mark { day: done, is_reading: false, cold, burned, large_fills, last_run_out })
    } else if day.reading is some(level) {
      burned = supplied - level
      found.push(Mark { day: done, is_reading: true, cold, burned, large_fills, last_run_out })
    }

    supplied += day.delivered
    cold += day.cold
  }

  found
}

// The tenths of a gallon that the starting K-factor allows for this much cold.
spec fn starting_burn(household: Household, cold: Int) -> Int {
  (1000 * cold).ceil_div(household.k_factor.units)
}

proof fn compare_with_starting_burn(household: Household, cold: Int) {
  claim every tenths: Int {
    (tenths < starting_burn(household, cold)) == (tenths * household.k_factor.units < 1000 * cold)
  }

  claim if cold >= 300 { starting_burn(household, cold) >= 3 }
  claim every tenths: Int {
    if tenths >= starting_burn(household, cold).ceil_div(2) {
      2 * tenths * household.k_factor.units >= 1000 * cold
    }
  }
}

pub spec fn Rate.is_slower_than(self, other: Rate) -> Bool {
  @gallons.units * other.degree_days < other.gallons.units * @degree_days
}

spec fn Rate.is_slower_than_start(self, household: Household) -> Bool {
  @gallons.units * household.k_factor.units < 1000 * @degree_days
}

// Whether this is the rate to learn from `burned` tenths of a gallon in `cold` degree days, during
// which the home may have gone unheated, for want of oil or of people.
spec fn Rate.is_learned_from(
  self,
  household: Household,
  burned: Int,
  cold: Int,
  was_unheated: Bool,
) -> Bool {
  degree_days = max(cold, 300)
  tenths = max(
    burned + starting_burn(household, degree_days - cold),
    starting_burn(household, degree_days).ceil_div(2),
  )

  if (cold < 1500 or was_unheated) and tenths * household.k_factor.units < 1000 * degree_days {
    @gallons == 100 and @degree_days == household.k_factor.units
  } else {
    @gallons.units == tenths and @degree_days == degree_days
  }
}

spec fn is_fill_long_before(days: [Day], at: Int, last: Int) -> Bool {
  days.get(at)?.is_filled == true and cold_before(days, last) - cold_before(days, at) >= 1500
}

// Here and below, day -1 is the opening.
spec fn span_start(days: [Day], last: Int) -> Int {
  claim result == -1 or is_fill_long_before(days, result, last)
  claim every at in result + 1..days.size { not is_fill_long_before(days, at, last) }

  range_list(0, days.size).find_last_where(at => is_fill_long_before(days, at, last)) else -1
}

spec fn may_have_stood_dry(household: Household, days: [Day], first: Int, last: Int) -> Bool {
  large_fills_through(household, days, last) > large_fills_through(household, days, first)
    or any at, day in days { max(first, 0) < at <= last and day.reading == 0 }
}

spec fn has_week_away(days: [Day], first: Int, last: Int) -> Bool {
  0 <= last < days.size
    and first < last
    and days[max(first, 0)..last].count(day => day.is_away) >= 7
}

spec fn burned_in_span(household: Household, days: [Day], first: Int, last: Int) -> Int {
  burned_before_known(household, days, last) - burned_before_known(household, days, first)
}

// The span ends at the last fill, and begins at the opening or another fill, never at a partial
// delivery or a reading. All the oil delivered within it counts as burned, and none from after it.
spec fn Rate.is_from_fills(self, household: Household, days: [Day]) -> Bool {
  last = days.find_last_where(day => day.is_filled)
    else return @gallons == 100 and @degree_days == household.k_factor.units
  first = span_start(days, last)
  @is_learned_from(
    household,
    burned_in_span(household, days, first, last),
    cold_before(days, last) - cold_before(days, first),
    may_have_stood_dry(household, days, first, last) or has_week_away(days, first, last),
  )
}

fn rate_from_fills(household: Household, days: [Day], known: [Mark]) -> Rate {
  proved require are_marks(known, household, days)

  claim result.is_from_fills(household, days)

  start = starting_rate(household)
  latest = known[1..].last_where(mark => not mark.is_reading) else return start
  earlier = known.last_where(mark => not mark.is_reading and latest.cold - mark.cold >= memory)
    else known[0]
  cold = latest.cold - earlier.cold

  // A few mild days say little, so the starting rate makes up the evidence that's missing.
  degree_days = max(cold, least_evidence)
  gallons = latest.burned - earlier.burned + start.burn(degree_days - cold)

  at_starting_rate = start.burn(degree_days)
  proof compare_with_starting_burn(household, degree_days)

  // A gauge that read low looks like thrift over a short span. Over any span, so does a tank that
  // stood dry, or an empty home with its heat turned well down.
  was_long_away = days[earlier.day..latest.day].count(day => day.is_away) >= long_absence
  is_doubtful = cold < memory or latest.may_have_stood_dry_since(earlier) or was_long_away

  spec first = span_start(days, latest.day)
  prove days.find_last_where(day => day.is_filled) == latest.day
  prove if first == -1 {
    earlier == opening
  } else {
    earlier.day == first and is_mark_of(earlier, household, days)
  }

  prove burned_in_span(household, days, first, latest.day)
    == latest.burned.units - earlier.burned.units
  prove cold == cold_before(days, latest.day) - cold_before(days, first)
  prove latest.may_have_stood_dry_since(earlier)
    == may_have_stood_dry(household, days, first, latest.day)
  prove was_long_away == has_week_away(days, first, latest.day)

  if is_doubtful and gallons < at_starting_rate { return start }

  // A home that seems to burn next to nothing has more likely been empty, or out of oil.
  Rate { gallons: max(gallons, at_starting_rate.div(2, :up)), degree_days }
}

spec fn is_known_long_before(days: [Day], at: Int, last: Int) -> Bool {
  days.get(at) is some(day)
    and day.has_known_level()
    and cold_before(days, last) - cold_before(days, at) >= 600
}

spec fn second_start(days: [Day], last: Int) -> Int {
  claim result == -1 or is_known_long_before(days, result, last)
  claim every at in result + 1..days.size { not is_known_long_before(days, at, last) }

  range_list(0, days.size).find_last_where(at => is_known_long_before(days, at, last)) else -1
}

spec fn second_burn(household: Household, days: [Day], last: Int) -> Int {
  burned_in_span(household, days, second_start(days, last), last)
}

spec fn second_cold(days: [Day], last: Int) -> Int {
  cold_before(days, last) - cold_before(days, second_start(days, last))
}

spec fn is_stepped_back_from(household: Household, days: [Day], last: Int) -> Bool {
  may_have_stood_dry(household, days, second_start(days, last), last)
}

// Whether a second span ends on this day, has a reading at either end, and is reached by stepping
// back from every later known level.
spec fn gives_second_rate(household: Household, days: [Day], last: Int) -> Bool {
  days.get(last) is some(day)
    and day.has_known_level()
    and cold_before(days, last) >= 600
    and (not day.is_filled or days.get(second_start(days, last))?.is_filled == false)
    and every later in last + 1..days.size {
      if days[later].has_known_level() { is_stepped_back_from(household, days, later) }
    }
}

spec fn Rate.is_second_rate(self, household: Household, days: [Day], last: Int) -> Bool {
  gives_second_rate(household, days, last)
    and @gallons.units == second_burn(household, days, last)
    and @degree_days == second_cold(days, last)
}

// Whether this is at least as fast as any second rate whose span ends on this day.
spec fn Rate.keeps_up_with(self, household: Household, days: [Day], last: Int) -> Bool {
  not gives_second_rate(household, days, last)
    or @gallons.units * second_cold(days, last) >= second_burn(household, days, last) * @degree_days
}

// Whether this is the fastest of `first` and all the second rates.
spec fn Rate.is_fastest(self, first: Rate, household: Household, days: [Day]) -> Bool {
  not @is_slower_than(first)
    and (every last in 0..days.size { @keeps_up_with(household, days, last) })
    and (self == first or any last in 0..days.size { @is_second_rate(household, days, last) })
}

// Gauges stick, so readings can only speed the rate up.
fn sped_up(first: Rate, household: Household, days: [Day], known: [Mark]) -> Rate {
  proved require are_marks(known, household, days)

  claim result.is_fastest(first, household, days)

  var fastest = first, start = known.size - 1
  for end in reverse 1..known.size {
    invariant 0 <= start < known.size

    // A span's start only moves back, since the marks after it are too near every earlier end too.
    invariant every number in start + 1..known.size {
      known[end - 1].cold - known[number].cold < 600
    }

    invariant every number in end..known.size {
      is_stepped_back_from(household, days, known[number].day)
    }

    invariant every number in end..known.size {
      fastest.keeps_up_with(household, days, known[number].day)
    }

    invariant not fastest.is_slower_than(first)
    invariant fastest == first
      or any last in 0..days.size { fastest.is_second_rate(household, days, last) }

    latest = known[end]
    proof marks_grow_colder(household, days, known)
    start = known[..start + 1].find_last_where(mark => latest.cold - mark.cold >= least_for_gauge)
      else break
    earlier = known[start]
    proof marks_give_second_span(household, days, known, start, end)

    (gallons, degree_days) = (latest.burned - earlier.burned, latest.cold - earlier.cold)
    if (latest.is_reading or earlier.is_reading) and gallons >= fastest.burn(degree_days) {
      second = Rate { gallons, degree_days }
      proof second.stays_ahead(fastest, household, days)
      prove second.is_second_rate(household, days, latest.day)
      fastest = second
    }

    prove fastest.keeps_up_with(household, days, latest.day)

    // Days without oil look like thrift, so such a span mustn't undo what the one before it showed.
    if not latest.may_have_stood_dry_since(earlier) { break }
  }

  fastest
}

pub fn learn(household: Household, days: [Day]) -> Rate {
  // Partial deliveries alone teach nothing.
  claim if days.all(day => not day.has_known_level()) {
    result.gallons == 100 and result.degree_days == household.k_factor.units
  }

  // Only a reading can replace the rate from the fills, and never with a slower one.
  claim {
    first = rate_from_fills(household, days, marks(household, days))
    result == first
      or (days.any(day => day.reading is not none) and not result.is_slower_than(first))
  }

  // No rate that stepping back reaches is passed over, and no other is used.
  claim result.is_fastest(rate_from_fills(household, days, marks(household, days)), household, days)

  // No records can make a home seem to burn less than half of what was first thought.
  claim 2 * result.gallons.units * household.k_factor.units >= 1000 * result.degree_days

  // Nor does it seem to burn any less, until it's filled 1,500 degree days or more after its
  // opening.
  claim if result.is_slower_than_start(household) {
    days.find_last_where(day => day.is_filled) is some(last) and cold_before(days, last) >= 1500
  }

  // The same goes after any fill that found the tank nearly empty.
  claim every at, day in days {
    if shows_nearly_empty(day, household) and result.is_slower_than_start(household) {
      days.find_last_where(later => later.is_filled) is some(last)
        and cold_before(days, last) - cold_before(days, at) >= 1500
    }
  }

  // Nor does it seem to burn any less for a span with seven or more days away.
  claim if result.is_slower_than_start(household) {
    days.find_last_where(day => day.is_filled) is some(last)
      and days[max(span_start(days, last), 0)..last].count(day => day.is_away) < 7
  }

  known = marks(household, days)
  from_fills = rate_from_fills(household, days, known)
  proof from_fills.is_cautious(household, days)
  fastest = sped_up(from_fills, household, days, known)
  proof fastest.stays_ahead_of_start(from_fills, household)
  fastest
}
