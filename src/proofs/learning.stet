// Lemmas that compare one rate with another.
part of learning

proof fn Rate.is_cautious(self, household: Household, days: [Day]) {
  require @is_from_fills(household, days)

  claim 2 * @gallons.units * household.k_factor.units >= 1000 * @degree_days
  claim if @is_slower_than_start(household) {
    days.find_last_where(day => day.is_filled) is some(last)
      and cold_before(days, last) >= 1500
      and every at, day in days {
        if shows_nearly_empty(day, household) {
          cold_before(days, last) - cold_before(days, at) >= 1500
        }
      }
  }

  last = days.find_last_where(day => day.is_filled) else return
  prove every at, day in days {
    if shows_nearly_empty(day, household) and @is_slower_than_start(household) {
      cold_before(days, last) - cold_before(days, at) >= 1500
    }
  } by {
    span_counts_large_fill(household, days, at, last)
  }
}

proof fn Rate.stays_ahead_of_start(self, slower: Rate, household: Household) {
  require not @is_slower_than(slower)

  claim if @is_slower_than_start(household) { slower.is_slower_than_start(household) }
  claim if 2 * slower.gallons.units * household.k_factor.units >= 1000 * slower.degree_days {
    2 * @gallons.units * household.k_factor.units >= 1000 * @degree_days
  }
}

pub spec fn are_same_but_unread(days: [Day], unread: [Day]) -> Bool {
  days.size == unread.size and every at, day in unread {
    day.reading is none
      and day.cold == days[at].cold
      and day.delivered == days[at].delivered
      and day.is_filled == days[at].is_filled
  }
}

pub proof fn readings_never_slow(household: Household, days: [Day], unread: [Day]) {
  require are_same_but_unread(days, unread)

  claim if learn(household, days) returns ours and learn(household, unread) returns theirs {
    not ours.is_slower_than(theirs)
  }

  if learn(household, days) returns ours and learn(household, unread) returns theirs {
    prove every first: Rate {
      if first.is_from_fills(household, days) and not ours.is_slower_than(first) {
        not ours.is_slower_than(theirs)
      }
    } by {
      run_outs_never_slow(household, days, unread, first, theirs)
    }
  }
}

proof fn run_outs_never_slow(
  household: Household,
  days: [Day],
  unread: [Day],
  ours: Rate,
  theirs: Rate,
) {
  require are_same_but_unread(days, unread)
  require ours.is_from_fills(household, days), theirs.is_from_fills(household, unread)

  claim not ours.is_slower_than(theirs)

  prove days.find_last_where(day => day.is_filled) == unread.find_last_where(day => day.is_filled)

  last = days.find_last_where(day => day.is_filled) else return
  prove every at in -1..days.size { has_same_totals(household, days, unread, at) } by {
    totals_ignore_readings(household, days, unread, at)
  }

  first = span_start(days, last)
  prove first == span_start(unread, last)
  prove burned_in_span(household, days, first, last)
    == burned_in_span(household, unread, first, last)

  // So the span is the same, and a run-out can only add to the doubt about it.
  prove if may_have_stood_dry(household, unread, first, last) {
    may_have_stood_dry(household, days, first, last)
  }
}

spec fn has_same_totals(household: Household, days: [Day], unread: [Day], at: Int) -> Bool {
  cold_before(days, at) == cold_before(unread, at)
    and burned_before_fill(household, days, at) == burned_before_fill(household, unread, at)
    and large_fills_through(household, days, at) == large_fills_through(household, unread, at)
}

proof fn totals_ignore_readings(household: Household, days: [Day], unread: [Day], at: Int) {
  require are_same_but_unread(days, unread), -1 <= at < days.size

  claim has_same_totals(household, days, unread, at)

  if at >= 0 { totals_ignore_readings(household, days, unread, at - 1) }
}
