import ./samples { absence, account_with, day, slip }

test "of two copies of a slip, the one that arrived first is kept" {
  (prompt, late) = (slip(1, 3, 100, :full), slip(1, 3, 100, :full, days_late: 9))
  expect account_with(50, [prompt, late]).slips.values() == [prompt]
  expect account_with(50, [late, prompt]).slips.values() == [prompt]
}

test "two deliveries can't share a number" {
  other = each(slip(1, 4, 100, :full), slip(1, 3, 99, :full), slip(1, 3, 100, :partial))
  expect account_with(50, [slip(1, 3, 100, :full), other]) fails :number_reused
}

test "a slip has to suit the household" {
  expect account_with(50, [slip(1, -1, 100, :full)]) fails :before_opening
  expect account_with(50, [slip(1, 0, 200.1, :full)]) fails :exceeds_tank
  expect account_with(50, [slip(1, 0, 200, :full)]).slips.size == 1
}

test "an absence includes its first and last days" {
  var account = account_with(50, [])
  account.absences.push(absence(2, 3))
  expect [1, 2, 3, 4].map(number => account.is_away(day(number))) == [false, true, true, false]
}

test "of one day's readings, the lowest counts" {
  var account = account_with(50, [])
  for gallons in [90, 60, 75] { account.add_reading(day(3), Gallons(gallons)) }
  account.add_reading(day(2), 80)
  expect account.readings == Map.of_pairs([(2, 80), (3, 60)])
}

test "the latest reading goes by its date, and one that's still to come is passed over" {
  var account = account_with(50, [])
  for on in [5, 9, 2] { account.add_reading(day(on), 40) }
  left = [1, 4, 5, 8, 9].map(on => account.without_latest_reading(day(on)).readings.keys().sorted())
  expect left == [[2, 5, 9], [5, 9], [2, 9], [2, 9], [2, 5]]
}
