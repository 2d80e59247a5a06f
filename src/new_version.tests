import ./samples { account_with, day, slip, steady_cold, weather_of, week_from }

test "a tank is dry on the day that its last oil is burned" {
  expect forecast(account_with(42, []), steady_cold(), week_from(0))
    == Forecast { gallons: 42, k_factor: 5, dry_on: day(6), is_listed: true }
  expect forecast(account_with(42.1, []), steady_cold(), week_from(0)).dry_on is none
}

test "a household is listed if the week would eat into its reserve" {
  // The week burns 42 gallons, so the reserve is 20 + 6.3.
  expect forecast(account_with(68.2, []), steady_cold(), week_from(0)).is_listed
  expect not forecast(account_with(68.3, []), steady_cold(), week_from(0)).is_listed
}

test "the reserve stops growing" { expect reserve(200, burned: 600) == 70 }

test "a cold snap makes a comfortable level urgent" {
  expect forecast(account_with(80, []), weather_of(List.filled(7, 70)), week_from(0)).dry_on
    == day(5)
}

test "once a late slip has arrived, it's as if it had been on time" {
  (prompt, late) = (slip(1, 10, 90, :full), slip(1, 10, 90, :full, days_late: each(1..=10)))
  expect forecast(account_with(200, [late]), steady_cold(), week_from(20))
    == forecast(account_with(200, [prompt]), steady_cold(), week_from(20))
}

test "a slip from the day of the round counts" {
  expect forecast(account_with(10, [slip(1, 0, 50, :partial)]), steady_cold(), week_from(0)).gallons
    == 60
}

test "oil delivered before a reading isn't added to it, whenever its slip comes" {
  var account = account_with(100, [slip(1, 4, 50, each(:partial, :full), days_late: each(0..6))])
  account.add_reading(day(5), 70)
  expect forecast(account, weather_of(List.filled(20, 0)), week_from(8)).gallons == 70
}
