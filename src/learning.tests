import random
import ./account { Slip }
import ./cases
import ./diary
import ./samples { absence, account_with, slip, steady_cold, weather_of, week_from }

// The K-factor that's learned by day 100, from a start of 5, at 30 degree days a day.
fn learned(opening_gallons: Gallons, slips: [Slip], readings: [(Int, Gallons)] = []) -> KFactor {
  var account = account_with(opening_gallons, slips)
  for (on, gallons) in readings { account.add_reading(samples.day(on), gallons) }
  learn(account.household, diary.write(account, steady_cold(), week_from(100))).k_factor()
}

test "a fill shows what was burned since the opening reading" {
  expect learned(200, [slip(1, 20, 150, :full)]) == 4
  expect learned(150, [slip(1, 20, 200, :full)]) == 4
  expect learned(150, [slip(1, 20, 125, :partial), slip(2, 50, 175, :full)]) == 6
}

test "a partial delivery counts toward the next fill, and isn't taken for one" {
  expect learned(200, []) == 5
  expect learned(200, [slip(1, 20, 50, :partial)]) == 5
  expect learned(200, [slip(1, 20, 50, :partial), slip(2, 30, 175, :full)]) == 4
}

test "a home that's never filled keeps its starting K-factor exactly" {
  account = account_with(200, [slip(1, 20, 50, :partial)])
  household = Household { ..account.household, k_factor: each(0.01, 7, 700, 1000) }
  days = diary.write(account, steady_cold(), week_from(100))
  expect learn(household, days).k_factor() == household.k_factor
}

test "old habits are forgotten" {
  expect learned(200, [slip(1, 10, 190, :full), slip(2, 35, 125, :full), slip(3, 60, 125, :full)])
    == 6
}

test "one day's evidence only nudges the rate" { expect learned(200, [slip(1, 1, 21, :full)]) == 4 }

test "the rate never falls below half of the starting one" {
  expect learned(200, [slip(1, 50, 1, :full)]) == 10

  // The gauge must have been wrong, since this tank would have gained oil by itself.
  expect learned(20, [slip(1, 50, 100, :full)]) == 10
}

test "a short span that would slow the rate leaves it exactly as it started" {
  expect learned(150, [slip(1, 20, 150, :full)]) == 5
  expect learned(20, [slip(1, 20, 100, :full)]) == 5

  account = account_with(20, [slip(1, each(0, 9, 49), 100, :full)])
  household = Household { ..account.household, k_factor: each(0.01, 7, 700, 1000) }
  days = diary.write(account, steady_cold(), week_from(100))
  expect learn(household, days).k_factor() == household.k_factor
}

test "an absence isn't mistaken for thrift" {
  var account = account_with(200, [slip(1, 30, 120, :full)])
  account.absences.push(absence(0, 29))
  expect learn(account.household, diary.write(account, steady_cold(), week_from(40))).k_factor()
    == 5
}

test "days away are counted from a span's first day to the eve of its last, however mild" {
  // The span is from day 10 to day 70, and the days away have no degree days to lose.
  weather = weather_of(List.filled_by(110, on => if on < 17 or on > 62 { 0 } else { 40 }))
  first_day = each(9, 10, 63, 64)
  var account =
    account_with(200, [slip(1, 10, 10, :full), slip(2, 40, 100, :partial), slip(3, 70, 100, :full)])
  account.absences.push(absence(first_day, first_day + 6))
  learned_rate = learn(account.household, diary.write(account, weather, week_from(100)))
  expect learned_rate.k_factor() == if first_day is 10 | 63 { 5 } else { 9.2 }
}

test "a reading speeds the rate up over 600 degree days or more, and never slows it" {
  expect learned(200, [], [(20, 50)]) == 4
  expect learned(200, [], [(19, 50)]) == 5
  expect learned(100, [], [(20, each(50, 100, 200))]) == 5
}

test "the gauge rate is from the latest pair of known levels, if either is a reading" {
  expect learned(200, [], [(9, 200), (10, 170), (11, 200), (30, 20)]) == 4
  expect learned(200, [slip(1, 30, 150, :full)], [(10, 200)]) == 4

  // A fill comes after its day's reading, so these pairs are of two fills.
  fills = [slip(1, 10, 30, :full), slip(2, 30, 150, :full)]
  expect learned(200, fills, [(each(10, 20, 30), 10)]) == 5
}

test "a span can't slow the rate if the home ran out after its first day, and by its last" {
  fills = [slip(1, 10, 60, :full), slip(2, 60, 160, :full)]
  expect learned(200, fills, [(each(11, 60), 0)]) == 5
  expect learned(200, fills, [(each(9, 10), 0)]) == 9.38
  expect learned(200, fills, [(each(11, 60), 0.1)]) == 9.38

  // This is the gauge rate: 360 gallons in 51 days.
  expect learned(200, fills, [(61, 0)]) == 4.25
}

test "a span that may have stood dry is stepped back from, even if it gives no rate" {
  // The reading shows a K-factor of 3. The later spans are from fill to fill, or show less.
  fills = [slip(1, 21, 200, :full), slip(2, 60, 180, :full), slip(3, 95, 180, :full)]
  expect learned(200, fills, [(20, 0)]) == 3
  expect learned(200, fills[..2] + [slip(3, 95, 179.9, :full)], [(20, 0)]) == 5
}

test "however often a home runs out, reporting it never makes it seem to burn less" {
  var rng = random.new(1)
  for _ in 0..500 {
    case = cases.ordinary(edit rng).with_readings(edit rng)
    (weather, round) = (case.weather(), case.round())
    var account = case.account()
    days = diary.write(account, weather, round)
    var rate = learn(account.household, days)
    last_known = days.find_last_where(day => day.has_known_level()) else 0
    for on in last_known + 1..=case.today {
      if not rng.chance(0.2) { continue }
      account.add_reading(case.date(on), 0)
      was = replace(edit rate, learn(account.household, diary.write(account, weather, round)))
      expect rate.gallons * was.degree_days >= was.gallons * rate.degree_days
    }
  }
}

test "an absurd rate over an absurd span doesn't overflow" {
  expect Rate { gallons: 3_000_000_000, degree_days: 300 }.burn(800_000_000)
    == 8_000_000_000_000_000
}
