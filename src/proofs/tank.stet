// Lemmas that carry the rule for one day across many.
part of tank

pub proof fn level_is_on_record(
  household: Household,
  days: [Day],
  rate: Rate,
  left: [Gallons],
  today: Int,
) {
  require are_levels(left, household, days, rate), 0 <= today < days.size

  claim level_on(left, household, days, today) <= oil_on_record(household, days[..today + 1], rate)
  claim if days.all(day => not day.has_known_level()) {
    level_on(left, household, days, today)
      <= household.opening_gallons.units + days.sum(day => day.delivered.units)
  }

  start = days[..today + 1].find_last_where(day => day.has_known_level()) else 0
  only_deliveries_add_oil(household, days, rate, left, start, today)
}

pub proof fn only_deliveries_add_oil(
  household: Household,
  days: [Day],
  rate: Rate,
  left: [Gallons],
  start: Int,
  end: Int,
) {
  require are_levels(left, household, days, rate), 0 <= start <= end < days.size
  require every at in start + 1..=end { not days[at].has_known_level() }

  claim level_on(left, household, days, end)
    <= max(
      level_on(left, household, days, start)
        - days[start..end].sum(day => rate.tenths_for(day.cold)),
      0,
    ) + days[start + 1..end + 1].sum(day => day.delivered.units)

  if end > start {
    only_deliveries_add_oil(household, days, rate, left, start, end - 1)
  }
}

pub proof fn stays_below_full(
  household: Household,
  days: [Day],
  rate: Rate,
  left: [Gallons],
  start: Int,
  end: Int,
) {
  require are_levels(left, household, days, rate), 0 <= start <= end < days.size
  require days[start].delivered > 0, every at in start..=end { not days[at].is_filled }
  require every at in start + 1..=end { days[at].reading != household.tank_gallons }

  claim level_on(left, household, days, end) < household.tank_gallons.units

  if end > start {
    stays_below_full(household, days, rate, left, start, end - 1)
  }
}

// With no more deliveries, a tank that never empties must have held all that it burns.
pub proof fn lasting_oil_covers_the_cold(
  household: Household,
  days: [Day],
  rate: Rate,
  left: [Gallons],
  start: Int,
  end: Int,
) {
  require are_levels(left, household, days, rate), 0 <= start < end <= days.size
  require every at in start + 1..end { days[at].delivered == 0 and not days[at].has_known_level() }
  require every at in start..end { left[at + 1] > 0 }

  claim level_on(left, household, days, start) - left[end].units
    == days[start..end].sum(day => rate.tenths_for(day.cold))

  if end > start + 1 {
    lasting_oil_covers_the_cold(household, days, rate, left, start, end - 1)
  }
}
