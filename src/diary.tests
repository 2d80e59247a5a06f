import ./samples { absence, account_with, slip, steady_cold, weather_of, week_from }

test "a late slip is unknown until it arrives, and then counts on its delivery date" {
  account = account_with(50, [slip(1, 2, 100, :full, days_late: 5)])
  expect write(account, steady_cold(), week_from(6)).all(day => day.delivered == 0)

  days = write(account, steady_cold(), week_from(7))
  expect days[2] == Day { cold: 30, delivered: 100, is_filled: true }
  expect days.count(day => day.delivered > 0 or day.is_filled) == 1
}

test "two deliveries on one day add up, and a copy adds nothing" {
  slips = [slip(1, 2, 40, :partial), slip(2, 2, 40, :partial), slip(1, 2, 40, :partial, 3)]
  days = write(account_with(50, slips), steady_cold(), week_from(7))
  expect days[2] == Day { cold: 30, delivered: 80, is_filled: false }
}

test "absences lower the cold once, and only on days before the round" {
  var account = account_with(50, [])
  account.absences = [absence(1, 2), absence(2, 30)]
  days = write(account, weather_of([30, 4, 30, 30, 30, 30, 30, 30, 30, 30]), week_from(3))
  expect days.map(day => day.cold) == [30, 0, 20, 30, 30, 30, 30, 30, 30, 30]
}
