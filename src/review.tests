import random
import ./account { Gallons }
import ./cases
import ./samples { account_with, day, household, slip, steady_cold, weather_of, week_from }

test "the list has the dry and the disputed, most urgent first" {
  accounts = [
    account_with(200, []),                        // Neither lists it.
    account_with(60, []),                         // Only the new version lists it.
    account_with(45, []),                         // Both list it, and it will last.
    account_with(40, []),                         // Both expect it to run dry.
    account_with(1, [slip(1, 0, 10, :partial)]),  // Only the new version does.
  ]

  found = review_list(compare_all(accounts, steady_cold(), week_from(0)), week_from(0))
  expect found.map(home => home.household.opening_gallons) == [1, 40, 60]
}

test "a household is reviewed if only the old version expects it to run dry, and neither lists it" {
  // The fill shows a K-factor of 10, and the old version only gets as far as 7.5.
  weather = weather_of(List.filled(100, 50))
  round = Round { date: day(30), next: day(60) }
  comparisons = compare_all([account_with(200, [slip(1, 30, 150, :full)])], weather, round)
  [home] = review_list(comparisons, round) else panic("it should be reviewed")
  expect home.older.dry_on == day(59) and home.newer.dry_on is none
  expect not home.older.is_listed and not home.newer.is_listed
}

test "an account that opens later isn't compared yet" {
  accounts = [Account(Household { ..household(0), opened: day(1) })]
  expect compare_all(accounts, steady_cold(), week_from(0)).is_empty()
  expect compare_all(accounts, steady_cold(), week_from(1)).size == 1
}

test "a stuck gauge doesn't take a household off the review list" {
  // The old version takes the delivery for a fill.
  var account = account_with(60, [slip(1, 10, 50, :partial)])
  for on in [11, 12] { account.add_reading(day(on), 150) }
  [home] = review_list(compare_all([account], steady_cold(), week_from(12)), week_from(12))
    else panic("it should be reviewed")
  expect home.has_unexplained_oil and not home.has_dry_date()
  expect not home.older.is_listed and not home.newer.is_listed
}

test "no one reading takes a home with a dry date off even the shortest review list" {
  var rng = random.new(1)
  for _ in 0..1000 {
    case = cases.ordinary(edit rng).with_readings(edit rng)
    (weather, round) = (case.weather(), case.round())
    var account = case.account()
    last_read = account.readings.keys().filter(on => on <= case.today).max() else 0
    if last_read == case.today or not compare(account, weather, round).has_dry_date() { continue }

    account.add_reading(
      case.date(rng.between(last_read + 1, case.today)),
      Gallons.units(rng.between(0, case.capacity)),
    )
    expect shortened(review_list([compare(account, weather, round)], round), 0).size == 1
  }
}

test "unexplained oil takes one of a shortened list's places, and the most urgent get the rest" {
  var stuck = account_with(60, [slip(1, 10, 50, :partial)])
  stuck.add_reading(day(12), 200)
  accounts = [stuck, account_with(130, []), account_with(125, []), account_with(80, [])]
  whole = review_list(compare_all(accounts, steady_cold(), week_from(12)), week_from(12))
  kept = List.filled_by(5, n => shortened(whole, n + 1).map(home => home.household.opening_gallons))
  expect kept == [[80, 60], [80, 60], [80, 125, 60], [80, 125, 130, 60], [80, 125, 130, 60]]
}
