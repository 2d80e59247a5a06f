// Lemmas that compare one rate with another.
part of learning

proof fn Rate.is_cautious(self, household: Household, days: [Day]) {
  require @is_from_fills(household, days)

  claim 2 * @gallons.units * household.k_factor.units >= 1000 * @degree_days
  claim if @is_slower_than_start(household) {
    days.find_last_where(day => day.is_filled) is some(last)
      and cold_before(days, last) >= 1500
      and every at, day in days {
        if shows_nearly_empty(day, household) {
          cold_before(days, last) - cold_before(days, at) >= 1500
        }
      }
  }

  last = days.find_last_where(day => day.is_filled) else return
  first = span_start(days, last)
  compare_with_starting_burn(
    household,
    max(cold_before(days, last) - cold_before(days, first), 300),
  )
  prove every at, day in days {
    if shows_nearly_empty(day, household) and @is_slower_than_start(household) {
      cold_before(days, last) - cold_before(days, at) >= 1500
    }
  } by {
    span_counts_large_fill(household, days, at, last)
  }
}

proof fn Rate.stays_ahead_of_start(self, slower: Rate, household: Household) {
  require not @is_slower_than(slower)

  claim if @is_slower_than_start(household) { slower.is_slower_than_start(household) }
  claim if 2 * slower.gallons.units * household.k_factor.units >= 1000 * slower.degree_days {
    2 * @gallons.units * household.k_factor.units >= 1000 * @degree_days
  }
}
