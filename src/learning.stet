// How the new version learns a home's burn rate. The fill span, which ends at the last fill, gives
// one rate. Gauge spans, which have a reading at one end or both, may then give a faster one.
part specs/learning, proofs/learning

import ./account { Gallons, Household, KFactor }
import ./diary { Day }

// The home burns `gallons` in every `degree_days`.
pub data Rate { gallons: Gallons, degree_days: Int } where gallons > 0 and degree_days > 0

// Rounds up, so that rounding never credits a household with oil.
pub fn Rate.burn(self, cold: Size) -> Gallons {
  claim result >= 0 and result.units == @tenths_for(cold)
  claim 0 <= result.units * @degree_days - @gallons.units * cold < @degree_days

  @gallons.mul_div(cold, @degree_days, :up)
    else panic("the ranges on the records keep a burn in range")
}

pub fn Rate.k_factor(self) -> KFactor { KFactor(@degree_days * 10).div(@gallons.units, :half_up) }

fn starting_rate(household: Household) -> Rate {
  Rate { gallons: 100, degree_days: household.k_factor.units }
}

// How far back each kind of span reaches, in degree days: about six weeks of midwinter, and two.
const fill_span_reach = 1500
const gauge_span_reach = 600

// A shorter fill span is made up to this many degree days, about a week of midwinter.
const least_fill_span = 300

// In days.
const long_absence = 7

pub fn learn(household: Household, days: [Day]) -> Rate {
  // Partial deliveries alone teach nothing.
  claim if days.all(day => not day.has_known_level()) {
    result.gallons == 100 and result.degree_days == household.k_factor.units
  }

  // The rate from the fills or a gauge rate is used, and none that's faster is passed over.
  claim result.is_fastest(rate_from_fills(household, days, marks(household, days)), household, days)

  // No records can make a home seem to burn less than half of what was first thought.
  claim 2 * result.gallons.units * household.k_factor.units >= 1000 * result.degree_days

  // Nor does it seem to burn any less, until it's filled 1,500 degree days or more after its
  // opening.
  claim if result.is_slower_than_start(household) {
    days.find_last_where(day => day.is_filled) is some(last) and cold_before(days, last) >= 1500
  }

  // The same goes after any fill that found the tank nearly empty.
  claim every at, day in days {
    if shows_nearly_empty(day, household) and result.is_slower_than_start(household) {
      days.find_last_where(later => later.is_filled) is some(last)
        and cold_before(days, last) - cold_before(days, at) >= 1500
    }
  }

  // Nor does it seem to burn any less for a span with seven or more days away.
  claim if result.is_slower_than_start(household) {
    days.find_last_where(day => day.is_filled) is some(last)
      and days[max(fill_span_start(days, last), 0)..last].count(day => day.is_away) < 7
  }

  known = marks(household, days)
  from_fills = rate_from_fills(household, days, known)
  proof from_fills.is_cautious(household, days)
  fastest = sped_up_by_readings(from_fills, household, days, known)
  proof fastest.stays_ahead_of_start(from_fills, household)
  fastest
}

// Running totals since the opening, on a morning when the level was known and not just estimated.
data Mark {
  day: Int,
  is_reading: Bool,
  cold: Size,
  burned: Gallons,
  large_fills: Size,    // those that found the tank nearly empty
  last_run_out: Size?,  // the latest day so far with a reading of 0
}

// The opening comes before any fill on day 0, so it's day -1, here and in the specs.
const opening = Mark {
  day: -1,
  is_reading: false,
  cold: 0,
  burned: 0,
  large_fills: 0,
  last_run_out: none,
}

fn Mark.may_have_stood_dry_since(self, earlier: Mark) -> Bool {
  @large_fills > earlier.large_fills or (@last_run_out is some(day) and day > earlier.day)
}

// The level is only known at the opening, after a fill and at a reading. A partial delivery makes
// no mark, but its oil counts as burned by the time of the next one. A day with a reading and a
// fill has just the fill's mark, since that's the later.
fn marks(household: Household, days: [Day]) -> List<Mark> {
  claim result.size == 1 + days.count(day => day.has_known_level())
  claim are_marks(result, household, days)

  var found: List<Mark> = [opening]
  var cold = 0, supplied = household.opening_gallons, large_fills = 0
  var last_run_out: Size? = none
  for done, day in days {
    invariant cold == days[..done].sum(seen => seen.cold)
    invariant supplied.units
      == household.opening_gallons.units + days[..done].sum(seen => seen.delivered.units)

    invariant large_fills == days[..done].count(seen => shows_nearly_empty(seen, household))
    invariant last_run_out == days[..done].find_last_where(seen => seen.reading == 0)
    invariant every number in 1..found.size {
      found[number].day < done and is_mark_of(found[number], household, days)
    }

    if day.reading == 0 { last_run_out = done }
    if day.is_filled {
      if day.delivered * 10 >= household.tank_gallons * 9 { large_fills += 1 }
      burned = supplied + day.delivered - household.tank_gallons
      found.push(Mark { day: done, is_reading: false, cold, burned, large_fills, last_run_out })
    } else if day.reading is some(level) {
      burned = supplied - level
      found.push(Mark { day: done, is_reading: true, cold, burned, large_fills, last_run_out })
    }

    supplied += day.delivered
    cold += day.cold
  }

  found
}

fn rate_from_fills(household: Household, days: [Day], known: [Mark]) -> Rate {
  proved require are_marks(known, household, days)

  claim result.is_from_fills(household, days)

  starting = starting_rate(household)
  latest = known[1..].last_where(mark => not mark.is_reading) else return starting
  earlier = known.last_where(
    mark => not mark.is_reading and latest.cold - mark.cold >= fill_span_reach
  ) else known[0]
  cold = latest.cold - earlier.cold

  // A few mild days say little, so the starting rate makes up the evidence that's missing.
  degree_days = max(cold, least_fill_span)
  gallons = latest.burned - earlier.burned + starting.burn(degree_days - cold)

  at_starting_rate = starting.burn(degree_days)
  proof compare_with_starting_burn(household, degree_days)

  // A gauge that read low looks like thrift over a short span. Over any span, so does a tank that
  // stood dry, or an empty home with its heat turned well down.
  days_away = days[max(earlier.day, 0)..latest.day].count(day => day.is_away)
  is_doubtful =
    cold < fill_span_reach or latest.may_have_stood_dry_since(earlier) or days_away >= long_absence

  prove days.find_last_where(day => day.is_filled) == latest.day
  prove earlier.day == fill_span_start(days, latest.day)
  proof marks_give_span(household, days, earlier, latest)
  prove (days_away >= long_absence) == has_week_away(days, earlier.day, latest.day)

  if is_doubtful and gallons < at_starting_rate { return starting }

  // A home that seems to burn next to nothing has more likely been empty, or out of oil.
  Rate { gallons: max(gallons, at_starting_rate.div(2, :up)), degree_days }
}

// Gauges stick, so readings can only speed the rate up.
fn sped_up_by_readings(from_fills: Rate, household: Household, days: [Day], known: [Mark]) -> Rate {
  proved require are_marks(known, household, days)

  claim result.is_fastest(from_fills, household, days)

  var fastest = from_fills, start = known.size - 1
  for end in reverse 1..known.size {
    invariant 0 <= start < known.size

    // A span's start only moves back, since the marks after it are too near every earlier end too.
    invariant every number in start + 1..known.size {
      known[end - 1].cold - known[number].cold < 600
    }

    invariant every number in end..known.size {
      is_stepped_back_from(household, days, known[number].day)
    }

    invariant every number in end..known.size {
      fastest.keeps_up_with(household, days, known[number].day)
    }

    invariant not fastest.is_slower_than(from_fills)
    invariant fastest == from_fills
      or any last in 0..days.size { fastest.is_gauge_rate(household, days, last) }

    latest = known[end]
    proof marks_grow_colder(household, days, known)
    start = known[..start + 1].find_last_where(mark => latest.cold - mark.cold >= gauge_span_reach)
      else break
    earlier = known[start]
    proof marks_give_gauge_span(household, days, known, start, end)

    (gallons, degree_days) = (latest.burned - earlier.burned, latest.cold - earlier.cold)
    if (latest.is_reading or earlier.is_reading) and gallons >= fastest.burn(degree_days) {
      gauged = Rate { gallons, degree_days }
      proof gauged.stays_ahead(fastest, household, days)
      prove gauged.is_gauge_rate(household, days, latest.day)
      fastest = gauged
    }

    prove fastest.keeps_up_with(household, days, latest.day)

    // Days without oil look like thrift, so such a span mustn't undo what the one before it showed.
    if not latest.may_have_stood_dry_since(earlier) { break }
  }

  fastest
}
