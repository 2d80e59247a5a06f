import ./samples { household }

const rate = Rate { gallons: 1, degree_days: 5 }

fn partial(delivered: Gallons) -> Day { Day { cold: 30, delivered, is_filled: false } }

fn levels(home: Household, days: [Day], burning: Rate) -> List<Gallons> {
  estimate(home, days, burning, today: 0).levels
}

test "a partial delivery adds its gallons, and a fill fills the tank" {
  days = [partial(0), partial(50), Day { ..partial(50), is_filled: true }]
  expect levels(household(40), days, rate) == [40, 34, 78, 194]
}

test "a dry tank burns nothing, so it owes nothing to the next delivery" {
  expect levels(household(4), [partial(0), partial(0), partial(50)], rate) == [4, 0, 0, 44]
}

test "when a partial delivery wouldn't have fit, only its own oil is trusted" {
  age = each(0, 300)
  expect after_deliveries(149.9, partial(50), 200, age) == 199.9
  expect after_deliveries(150, partial(50), 200, age) == 50
  expect after_deliveries(0, partial(260), 200, age) == 180
  expect after_deliveries(200, partial(0), 200, age) == 200
}

test "a top-up that wouldn't have fit leaves nine tenths of the tank" {
  expect after_deliveries(160, partial(40), 200, 299) == 180
  expect after_deliveries(200.1, partial(0.1), 200.1, 0) == 180

  // These are too large, too late, and small enough to fit.
  expect after_deliveries(160, partial(40.1), 200, 299) == 40.1
  expect after_deliveries(160, partial(40), 200, 300) == 40
  expect after_deliveries(159.9, partial(40), 200, 299) == 199.9
}

test "a top-up doesn't make the level known, as a fill does" {
  top_up = Day { ..partial(40), cold: 150 }
  fill = Day { ..top_up, is_filled: true }
  expect levels(household(200), [top_up, top_up, fill, top_up, top_up], Rate {
    gallons: 1,
    degree_days: 15,
  }) == [200, 170, 170, 190, 170, 30]
}

test "a reading replaces the estimate, up or down, before the day's deliveries" {
  days = [Day { ..partial(0), reading: 200 }, Day { ..partial(50), reading: 0 }]
  expect levels(household(40), days, rate) == [40, 194, 44]
}

test "a reading is a known level for a top-up, from its own day on" {
  (long_wait, gauged) = (Day { ..partial(0), cold: 300 }, Day { ..partial(0), reading: 190 })
  expect levels(household(100), [long_wait, gauged, partial(40)], rate) == [100, 40, 184, 174]
  expect levels(household(100), [long_wait, Day { ..gauged, delivered: 40 }], rate)
    == [100, 40, 174]
}
