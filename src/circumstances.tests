import ./samples { absence, account_with, slip, week_from }

test "a circumstance is noted once it's known, until two fills have passed" {
  var account = account_with(100, [
    slip(1, 2, 50, :partial, days_late: 2),
    slip(2, 20, 90, :full, days_late: 1),
    slip(3, 40, 90, :full),
  ])
  account.absences.push(absence(5, 9))
  expect recent(account, week_from(3)).is_empty()
  expect recent(account, week_from(5)) == [:partial_fill, :late_slip]
  expect recent(account, week_from(39)) == [:partial_fill, :late_slip, :absence]
  expect recent(account, week_from(40)).is_empty()
}

test "a reading is noted from its own day, until it's from before the last fill but one" {
  var account =
    account_with(100, [slip(1, 10, 90, :full), slip(2, 20, 90, :full), slip(3, 40, 90, :full)])
  account.add_reading(samples.day(10), 50)
  noted = [9, 10, 39, 40].map(number => recent(account, week_from(number)) == [:reading])
  expect noted == [false, true, true, false]
}
