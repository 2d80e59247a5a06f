// The lemmas behind the claims in learning.stet, and those that compare what two histories teach.
part of learning

// Arithmetic on rates.

// Rounding each day's burn never makes the total smaller.
pub proof fn Rate.daily_burns_cover_the_cold(self, days: [Day]) {
  claim days.sum(day => @tenths_for(day.cold)) * @degree_days
    >= @gallons.units * days.sum(day => day.cold)

  if days.last() is some(last) { @daily_burns_cover_the_cold(days[..days.size - 1]) }
}

proof fn compare_with_starting_burn(household: Household, cold: Int) {
  claim every tenths: Int {
    (tenths < starting_burn(household, cold)) == (tenths * household.k_factor.units < 1000 * cold)
  }

  claim if cold >= 300 { starting_burn(household, cold) >= 3 }
  claim every tenths: Int {
    if tenths >= starting_burn(household, cold).ceil_div(2) {
      2 * tenths * household.k_factor.units >= 1000 * cold
    }
  }
}

proof fn Rate.stays_ahead_of_start(self, slower: Rate, household: Household) {
  require not @is_slower_than(slower)

  claim if @is_slower_than_start(household) { slower.is_slower_than_start(household) }
  claim if 2 * slower.gallons.units * household.k_factor.units >= 1000 * slower.degree_days {
    2 * @gallons.units * household.k_factor.units >= 1000 * @degree_days
  }
}

proof fn Rate.stays_ahead(self, slower: Rate, household: Household, days: [Day]) {
  require not @is_slower_than(slower)

  claim every other: Rate {
    if not slower.is_slower_than(other) { not @is_slower_than(other) }
  }

  claim every last in 0..days.size {
    if slower.keeps_up_with(household, days, last) { @keeps_up_with(household, days, last) }
  }
}

// What one history teaches.

// A span counts every large fill that's later than its first day, and not after its last.
proof fn span_counts_large_fill(household: Household, days: [Day], at: Int, last: Int) {
  require 0 <= at <= last < days.size, shows_nearly_empty(days[at], household)

  claim large_fills_through(household, days, last) > 0
  claim every first in 0..days.size {
    if cold_before(days, first) < cold_before(days, at) {
      large_fills_through(household, days, first) < large_fills_through(household, days, last)
    }
  }
}

proof fn Rate.is_cautious(self, household: Household, days: [Day]) {
  require @is_from_fills(household, days)

  claim 2 * @gallons.units * household.k_factor.units >= 1000 * @degree_days
  claim if @is_slower_than_start(household) {
    days.find_last_where(day => day.is_filled) is some(last)
      and cold_before(days, last) >= 1500
      and fill_span_start(days, last) < last
      and not has_week_away(days, fill_span_start(days, last), last)
      and every at, day in days {
        if shows_nearly_empty(day, household) {
          cold_before(days, last) - cold_before(days, at) >= 1500
        }
      }
  }

  last = days.find_last_where(day => day.is_filled) else return
  prove every at, day in days {
    if shows_nearly_empty(day, household) and @is_slower_than_start(household) {
      cold_before(days, last) - cold_before(days, at) >= 1500
    }
  } by {
    span_counts_large_fill(household, days, at, last)
  }
}

// Only a reading can replace the rate from the fills, and never with a slower one. Nothing calls
// this. It's a check on `is_fastest`, which `learn` claims of its result.
pub proof fn only_readings_replace_the_rate(
  from_fills: Rate,
  learned: Rate,
  household: Household,
  days: [Day],
) {
  require learned.is_fastest(from_fills, household, days)

  claim learned == from_fills
    or (days.any(day => day.reading is not none) and not learned.is_slower_than(from_fills))
}

proof fn marks_grow_colder(household: Household, days: [Day], known: [Mark]) {
  require are_marks(known, household, days)

  claim every later in 0..known.size {
    every number in 0..later { known[number].cold <= known[later].cold }
  }
}

proof fn marks_give_span(household: Household, days: [Day], earlier: Mark, latest: Mark) {
  require earlier == opening or is_mark_of(earlier, household, days)
  require is_mark_of(latest, household, days)

  claim burned_in_span(household, days, earlier.day, latest.day)
    == latest.burned.units - earlier.burned.units
  claim cold_before(days, latest.day) - cold_before(days, earlier.day) == latest.cold - earlier.cold
  claim may_have_stood_dry(household, days, earlier.day, latest.day)
    == latest.may_have_stood_dry_since(earlier)
}

proof fn marks_give_gauge_span(
  household: Household,
  days: [Day],
  known: [Mark],
  start: Int,
  end: Int,
) {
  require are_marks(known, household, days), 0 <= start < known.size, 1 <= end < known.size
  require known[end].cold - known[start].cold >= 600
  require every number in start + 1..known.size { known[end].cold - known[number].cold < 600 }

  spec latest = known[end]
  spec earlier = known[start]
  claim gauge_span_burn(household, days, latest.day) == latest.burned.units - earlier.burned.units
  claim gauge_span_cold(days, latest.day) == latest.cold - earlier.cold
  claim is_stepped_back_from(household, days, latest.day)
    == latest.may_have_stood_dry_since(earlier)
  claim (days.get(gauge_span_start(days, latest.day))?.is_filled == false) == earlier.is_reading

  prove gauge_span_start(days, latest.day) == earlier.day
}

// Two histories that differ in their readings.

spec fn differ_only_in_readings(days: [Day], other: [Day]) -> Bool {
  days.size == other.size and every at, day in other {
    day.cold == days[at].cold
      and day.delivered == days[at].delivered
      and day.is_filled == days[at].is_filled
      and day.is_away == days[at].is_away
  }
}

// Whether `days` has every run-out that `other` has.
spec fn has_all_run_outs(days: [Day], other: [Day]) -> Bool {
  every at, day in other { day.reading != 0 or days.get(at)?.reading == 0 }
}

spec fn has_same_totals(household: Household, days: [Day], other: [Day], at: Int) -> Bool {
  cold_before(days, at) == cold_before(other, at)
    and burned_before_fill(household, days, at) == burned_before_fill(household, other, at)
    and days.first_items(max(at, 0)).sum(day => day.delivered.units)
      == other.first_items(max(at, 0)).sum(day => day.delivered.units)
    and days.first_items(max(at, 0)).count(day => day.is_away)
      == other.first_items(max(at, 0)).count(day => day.is_away)
    and large_fills_through(household, days, at) == large_fills_through(household, other, at)
}

proof fn totals_ignore_readings(household: Household, days: [Day], other: [Day], at: Int) {
  require differ_only_in_readings(days, other), -1 <= at < days.size

  claim has_same_totals(household, days, other, at)

  if at >= 0 { totals_ignore_readings(household, days, other, at - 1) }
}

// More run-outs leave the fill span where it is, so the rate from the fills is no slower.
proof fn run_outs_only_cast_doubt_on_fills(
  household: Household,
  days: [Day],
  other: [Day],
  ours: Rate,
  theirs: Rate,
) {
  require differ_only_in_readings(days, other), has_all_run_outs(days, other)
  require ours.is_from_fills(household, days), theirs.is_from_fills(household, other)

  claim not ours.is_slower_than(theirs)

  prove days.find_last_where(day => day.is_filled) == other.find_last_where(day => day.is_filled)

  last = days.find_last_where(day => day.is_filled) else return
  prove every at in -1..days.size { has_same_totals(household, days, other, at) } by {
    totals_ignore_readings(household, days, other, at)
  }

  first = fill_span_start(days, last)
  prove first == fill_span_start(other, last)
  prove burned_in_span(household, days, first, last)
    == burned_in_span(household, other, first, last)
  prove has_week_away(days, first, last) == has_week_away(other, first, last)

  // So the span is the same, and a run-out can only add to the doubt about it.
  prove if may_have_stood_dry(household, other, first, last) {
    may_have_stood_dry(household, days, first, last)
  }
}

pub spec fn are_same_but_unread(days: [Day], unread: [Day]) -> Bool {
  differ_only_in_readings(days, unread) and every day in unread { day.reading is none }
}

// The learned rate is no slower than with all the readings left out.
pub proof fn readings_can_only_speed_up(household: Household, days: [Day], unread: [Day]) {
  require are_same_but_unread(days, unread)

  claim if learn(household, days) returns ours and learn(household, unread) returns theirs {
    not ours.is_slower_than(theirs)
  }

  if learn(household, days) returns ours and learn(household, unread) returns theirs {
    prove every from_fills: Rate {
      if from_fills.is_from_fills(household, days) and not ours.is_slower_than(from_fills) {
        not ours.is_slower_than(theirs)
      }
    } by {
      run_outs_only_cast_doubt_on_fills(household, days, unread, from_fills, theirs)
    }
  }
}

// Whether `reported` is `days`, but for any run-outs that are later than the last known level.
pub spec fn adds_later_run_outs(days: [Day], reported: [Day]) -> Bool {
  differ_only_in_readings(reported, days) and every at, day in reported {
    day.reading == days[at].reading
      or (day.reading == 0 and every later in at..days.size { not days[later].has_known_level() })
  }
}

// Every gauge rate is still reached after such run-outs, so the learned rate is no slower.
pub proof fn later_run_outs_undo_no_rate(household: Household, days: [Day], reported: [Day]) {
  require adds_later_run_outs(days, reported)

  claim if learn(household, days) returns was and learn(household, reported) returns now {
    not now.is_slower_than(was)
  }

  if learn(household, days) returns was and learn(household, reported) returns _ {
    prove every ours: Rate, theirs: Rate {
      if ours.is_from_fills(household, reported) and theirs.is_from_fills(household, days) {
        not ours.is_slower_than(theirs)
      }
    } by {
      run_outs_only_cast_doubt_on_fills(household, reported, days, ours, theirs)
    }

    prove every last in 0..days.size {
      if was.is_gauge_rate(household, days, last) { was.is_gauge_rate(household, reported, last) }
    } by {
      was.stays_a_gauge_rate(household, days, reported, last)
    }
  }
}

proof fn Rate.stays_a_gauge_rate(
  self,
  household: Household,
  days: [Day],
  reported: [Day],
  last: Int,
) {
  require adds_later_run_outs(days, reported), @is_gauge_rate(household, days, last)

  claim @is_gauge_rate(household, reported, last)

  prove every at in -1..days.size { has_same_totals(household, reported, days, at) } by {
    totals_ignore_readings(household, reported, days, at)
  }

  gauge_span_stays(household, days, reported, last)
  prove every later in last + 1..days.size {
    if reported[later].has_known_level() { is_stepped_back_from(household, reported, later) }
  } by {
    if days[later].has_known_level() { gauge_span_stays(household, days, reported, later) }
  }
}

proof fn gauge_span_stays(household: Household, days: [Day], reported: [Day], last: Int) {
  require adds_later_run_outs(days, reported), 0 <= last < days.size, days[last].has_known_level()

  claim gauge_span_start(reported, last) == gauge_span_start(days, last)
  claim gauge_span_burn(household, reported, last) == gauge_span_burn(household, days, last)
  claim is_stepped_back_from(household, reported, last)
    == is_stepped_back_from(household, days, last)

  prove every at in -1..days.size { has_same_totals(household, reported, days, at) } by {
    totals_ignore_readings(household, reported, days, at)
  }

  prove every at in 0..=last { reported[at].reading == days[at].reading }
  prove every at in 0..days.size {
    is_known_long_before(reported, at, last) == is_known_long_before(days, at, last)
  }
}
