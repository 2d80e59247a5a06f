import ./samples { household }

const rate = Rate { gallons: 1, degree_days: 5 }

fn partial(delivered: Gallons) -> Day { Day { cold: 30, delivered, is_filled: false } }

test "a partial delivery adds its gallons, and a fill fills the tank" {
  days = [partial(0), partial(50), Day { ..partial(50), is_filled: true }]
  expect levels(household(40), days, rate) == [40, 34, 78, 194]
}

test "a dry tank burns nothing, so it owes nothing to the next delivery" {
  expect levels(household(4), [partial(0), partial(0), partial(50)], rate) == [4, 0, 0, 44]
}

test "when a partial delivery wouldn't have fit, only its own oil is trusted" {
  expect after_deliveries(149.9, partial(50), 200) == 199.9
  expect after_deliveries(150, partial(50), 200) == 50
  expect after_deliveries(0, partial(260), 200) == 180
  expect after_deliveries(200, partial(0), 200) == 200
}
