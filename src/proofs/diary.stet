// Lemmas about the days that `write` returns.
part of diary

pub proof fn arrival_changes_no_day(a: Account, b: Account, weather: Weather, round: Round) {
  require differ_only_in_arrival(a, b, round), a.household.opened <= round.date

  claim if write(a, weather, round) returns ours and write(b, weather, round) returns theirs {
    ours == theirs
  }

  prove every day: Int {
    cold_on(a, weather, round, day) == cold_on(b, weather, round, day)
      and was_away_on(a, round, day) == was_away_on(b, round, day)
      and reading_on(a, round, day) == reading_on(b, round, day)
      and same_deliveries_on(a, b, round, day, a.slips.size)
  } by {
    same_slips_count(a, b, round, day, a.slips.size)
  }
}

spec fn same_deliveries_on(a: Account, b: Account, round: Round, day: Int, size: Int) -> Bool {
  (ours, theirs) =
    (a.slips.values().first_items(max(size, 0)), b.slips.values().first_items(max(size, 0)))
  ours.sum(slip => if counts_on(slip, a, round, day) { slip.gallons.units } else { 0 })
      == theirs.sum(slip => if counts_on(slip, b, round, day) { slip.gallons.units } else { 0 })
    and ours.any(slip => counts_on(slip, a, round, day) and slip.fill == :full)
      == theirs.any(slip => counts_on(slip, b, round, day) and slip.fill == :full)
}

proof fn same_slips_count(a: Account, b: Account, round: Round, day: Int, size: Int) {
  require differ_only_in_arrival(a, b, round), 0 <= size <= a.slips.size

  claim same_deliveries_on(a, b, round, day, size)

  if size > 0 { same_slips_count(a, b, round, day, size - 1) }
}

proof fn cold_adds_up(days: [Day], weather: Weather, opened: Date, start: Int, end: Int) {
  require 0 <= start <= end <= days.size
  require every at in start..end {
    days[at].cold == weather.total_at(opened, at + 1) - weather.total_at(opened, at)
  }

  claim days[start..end].sum(day => day.cold)
    == weather.total_at(opened, end) - weather.total_at(opened, start)

  if start < end { cold_adds_up(days, weather, opened, start, end - 1) }
}
