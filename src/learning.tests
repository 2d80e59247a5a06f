import ./account { Slip }
import ./diary
import ./samples { absence, account_with, slip, steady_cold, week_from }

// The K-factor that's learned by day 100, from a start of 5, at 30 degree days a day.
fn learned(opening_gallons: Gallons, slips: [Slip]) -> KFactor {
  account = account_with(opening_gallons, slips)
  learn(account.household, diary.write(account, steady_cold(), week_from(100))).k_factor()
}

test "a fill shows what was burned since the opening reading" {
  expect learned(200, [slip(1, 20, 150, :full)]) == 4
  expect learned(150, [slip(1, 20, 200, :full)]) == 4
  expect learned(150, [slip(1, 20, 125, :partial), slip(2, 50, 175, :full)]) == 6
}

test "a partial delivery counts toward the next fill, and isn't taken for one" {
  expect learned(200, []) == 5
  expect learned(200, [slip(1, 20, 50, :partial)]) == 5
  expect learned(200, [slip(1, 20, 50, :partial), slip(2, 30, 175, :full)]) == 4
}

test "a home that's never filled keeps its starting K-factor exactly" {
  account = account_with(200, [slip(1, 20, 50, :partial)])
  household = Household { ..account.household, k_factor: each(0.01, 7, 700, 1000) }
  days = diary.write(account, steady_cold(), week_from(100))
  expect learn(household, days).k_factor() == household.k_factor
}

test "old habits are forgotten" {
  expect learned(200, [slip(1, 10, 190, :full), slip(2, 35, 125, :full), slip(3, 60, 125, :full)])
    == 6
}

test "one day's evidence only nudges the rate" { expect learned(200, [slip(1, 1, 21, :full)]) == 4 }

test "the rate never falls below half of the starting one" {
  expect learned(200, [slip(1, 50, 1, :full)]) == 10

  // The gauge must have been wrong, since this tank would have gained oil by itself.
  expect learned(20, [slip(1, 50, 100, :full)]) == 10
}

test "a short span that would slow the rate leaves it exactly as it started" {
  expect learned(150, [slip(1, 20, 150, :full)]) == 5
  expect learned(20, [slip(1, 20, 100, :full)]) == 5

  account = account_with(20, [slip(1, each(0, 9, 49), 100, :full)])
  household = Household { ..account.household, k_factor: each(0.01, 7, 700, 1000) }
  days = diary.write(account, steady_cold(), week_from(100))
  expect learn(household, days).k_factor() == household.k_factor
}

test "an absence isn't mistaken for thrift" {
  var account = account_with(200, [slip(1, 30, 120, :full)])
  account.absences.push(absence(0, 29))
  expect learn(account.household, diary.write(account, steady_cold(), week_from(40))).k_factor()
    == 5
}

test "an absurd rate over an absurd span doesn't overflow" {
  expect Rate { gallons: 3_000_000_000, degree_days: 300 }.burn(800_000_000)
    == 8_000_000_000_000_000
}
