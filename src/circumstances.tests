import ./samples { absence, account_with, slip, week_from }

test "a circumstance is noted once it's known, until two fills have passed" {
  var account = account_with(100, [
    slip(1, 2, 50, :partial, days_late: 2),
    slip(2, 20, 90, :full, days_late: 1),
    slip(3, 40, 90, :full),
  ])
  account.absences.push(absence(5, 9))
  expect recent(account, week_from(3)).is_empty()
  expect recent(account, week_from(5)) == [:partial_fill, :late_slip]
  expect recent(account, week_from(39)) == [:partial_fill, :late_slip, :absence]
  expect recent(account, week_from(40)).is_empty()
}
