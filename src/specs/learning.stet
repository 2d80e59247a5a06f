// What the claims in learning.stet mean. None of this runs. It states the rules a second time, with
// its own numbers, so that one slip can't change both the code and its check. Days are numbered
// by their place in `days`, and day -1 is the opening.
part of learning

// Rates.

// The tenths of a gallon that this much cold burns.
pub spec fn Rate.tenths_for(self, cold: Int) -> Int {
  claim if cold >= 0 { result >= 0 }

  (@gallons.units * cold).ceil_div(@degree_days)
}

pub spec fn Rate.is_slower_than(self, other: Rate) -> Bool {
  @gallons.units * other.degree_days < other.gallons.units * @degree_days
}

spec fn Rate.is_slower_than_start(self, household: Household) -> Bool {
  @gallons.units * household.k_factor.units < 1000 * @degree_days
}

// The tenths of a gallon that the starting K-factor allows for this much cold.
spec fn starting_burn(household: Household, cold: Int) -> Int {
  (1000 * cold).ceil_div(household.k_factor.units)
}

// Totals, and the marks that record them.

spec fn cold_before(days: [Day], at: Int) -> Int {
  days.first_items(max(at, 0)).sum(day => day.cold)
}

// All the oil that has come, in fills and partial deliveries alike, less what a full tank still
// holds.
spec fn burned_before_fill(household: Household, days: [Day], at: Int) -> Int {
  household.opening_gallons.units
    + days.first_items(max(at + 1, 0)).sum(day => day.delivered.units)
    - household.tank_gallons.units
}

// The tenths of a gallon burned from the opening to a day's last known level.
spec fn burned_before_known(household: Household, days: [Day], at: Int) -> Int {
  day = days.get(at) else return 0
  if day.is_filled { return burned_before_fill(household, days, at) }
  household.opening_gallons.units
    + days[..at].sum(past => past.delivered.units)
    - (day.reading?.units else 0)
}

spec fn shows_nearly_empty(day: Day, household: Household) -> Bool {
  day.is_filled and 10 * day.delivered.units >= 9 * household.tank_gallons.units
}

spec fn large_fills_through(household: Household, days: [Day], at: Int) -> Int {
  days.first_items(max(at + 1, 0)).count(day => shows_nearly_empty(day, household))
}

spec fn is_mark_of(mark: Mark, household: Household, days: [Day]) -> Bool {
  days.get(mark.day) is some(day)
    and day.has_known_level()
    and mark.is_reading != day.is_filled
    and mark.cold == cold_before(days, mark.day)
    and mark.burned.units == burned_before_known(household, days, mark.day)
    and mark.large_fills == large_fills_through(household, days, mark.day)
    and mark.last_run_out == days[..mark.day + 1].find_last_where(past => past.reading == 0)
}

spec fn are_marks(known: [Mark], household: Household, days: [Day]) -> Bool {
  known.first() == opening
    and (every number in 1..known.size { is_mark_of(known[number], household, days) })
    and (every later in 1..known.size {
      every number in 1..later { known[number].day < known[later].day }
    })
    and every at, day in days {
      if day.has_known_level() {
        any number in 1..known.size { known[number].day == at }
      }
    }
}

// Spans of either kind, which run from the day `first` to the day `last`.

spec fn burned_in_span(household: Household, days: [Day], first: Int, last: Int) -> Int {
  burned_before_known(household, days, last) - burned_before_known(household, days, first)
}

spec fn may_have_stood_dry(household: Household, days: [Day], first: Int, last: Int) -> Bool {
  large_fills_through(household, days, last) > large_fills_through(household, days, first)
    or any at, day in days { first < at <= last and day.reading == 0 }
}

spec fn has_week_away(days: [Day], first: Int, last: Int) -> Bool {
  0 <= last < days.size
    and first < last
    and days[max(first, 0)..last].count(day => day.is_away) >= 7
}

// The fill span.

spec fn is_fill_long_before(days: [Day], at: Int, last: Int) -> Bool {
  days.get(at)?.is_filled == true and cold_before(days, last) - cold_before(days, at) >= 1500
}

spec fn fill_span_start(days: [Day], last: Int) -> Int {
  claim result == -1 or is_fill_long_before(days, result, last)
  claim every at in result + 1..days.size { not is_fill_long_before(days, at, last) }

  range_list(0, days.size).find_last_where(at => is_fill_long_before(days, at, last)) else -1
}

// Whether this is the rate to learn from `burned` tenths of a gallon in `cold` degree days, during
// which the home may have gone unheated, for want of oil or of people.
spec fn Rate.is_learned_from(
  self,
  household: Household,
  burned: Int,
  cold: Int,
  was_unheated: Bool,
) -> Bool {
  degree_days = max(cold, 300)
  tenths = max(
    burned + starting_burn(household, degree_days - cold),
    starting_burn(household, degree_days).ceil_div(2),
  )

  if (cold < 1500 or was_unheated) and tenths * household.k_factor.units < 1000 * degree_days {
    @gallons == 100 and @degree_days == household.k_factor.units
  } else {
    @gallons.units == tenths and @degree_days == degree_days
  }
}

// The span ends at the last fill, and begins at the opening or another fill, never at a partial
// delivery or a reading. All the oil delivered within it counts as burned, and none from after it.
spec fn Rate.is_from_fills(self, household: Household, days: [Day]) -> Bool {
  last = days.find_last_where(day => day.is_filled)
    else return @gallons == 100 and @degree_days == household.k_factor.units
  first = fill_span_start(days, last)
  @is_learned_from(
    household,
    burned_in_span(household, days, first, last),
    cold_before(days, last) - cold_before(days, first),
    may_have_stood_dry(household, days, first, last) or has_week_away(days, first, last),
  )
}

// Gauge spans.

spec fn is_known_long_before(days: [Day], at: Int, last: Int) -> Bool {
  days.get(at) is some(day)
    and day.has_known_level()
    and cold_before(days, last) - cold_before(days, at) >= 600
}

spec fn gauge_span_start(days: [Day], last: Int) -> Int {
  claim result == -1 or is_known_long_before(days, result, last)
  claim every at in result + 1..days.size { not is_known_long_before(days, at, last) }

  range_list(0, days.size).find_last_where(at => is_known_long_before(days, at, last)) else -1
}

spec fn gauge_span_burn(household: Household, days: [Day], last: Int) -> Int {
  burned_in_span(household, days, gauge_span_start(days, last), last)
}

spec fn gauge_span_cold(days: [Day], last: Int) -> Int {
  cold_before(days, last) - cold_before(days, gauge_span_start(days, last))
}

spec fn is_stepped_back_from(household: Household, days: [Day], last: Int) -> Bool {
  may_have_stood_dry(household, days, gauge_span_start(days, last), last)
}

// Whether a gauge span ends on this day, has a reading at either end, and is reached by stepping
// back from every later known level.
spec fn gives_gauge_rate(household: Household, days: [Day], last: Int) -> Bool {
  days.get(last) is some(day)
    and day.has_known_level()
    and cold_before(days, last) >= 600
    and (not day.is_filled or days.get(gauge_span_start(days, last))?.is_filled == false)
    and every later in last + 1..days.size {
      if days[later].has_known_level() { is_stepped_back_from(household, days, later) }
    }
}

spec fn Rate.is_gauge_rate(self, household: Household, days: [Day], last: Int) -> Bool {
  gives_gauge_rate(household, days, last)
    and @gallons.units == gauge_span_burn(household, days, last)
    and @degree_days == gauge_span_cold(days, last)
}

// Whether this is at least as fast as any gauge rate whose span ends on this day.
spec fn Rate.keeps_up_with(self, household: Household, days: [Day], last: Int) -> Bool {
  not gives_gauge_rate(household, days, last)
    or @gallons.units * gauge_span_cold(days, last)
      >= gauge_span_burn(household, days, last) * @degree_days
}

// Whether this is the fastest of `from_fills` and all the gauge rates.
spec fn Rate.is_fastest(self, from_fills: Rate, household: Household, days: [Day]) -> Bool {
  not @is_slower_than(from_fills)
    and (every last in 0..days.size { @keeps_up_with(household, days, last) })
    and (self == from_fills or any last in 0..days.size { @is_gauge_rate(household, days, last) })
}
