// These tests call the real C code, and pin down its faults as well as its arithmetic.
import random
import ./account { Gallons, Slip }
import ./cases { Case }
import ./samples { account_with, day, slip, steady_cold, weather_of, week_from }

fn on_day(number: Int, opening_gallons: Gallons, slips: [Slip]) -> Forecast {
  forecast(account_with(opening_gallons, slips), steady_cold(), week_from(number))
}

test "a delivery is due at a quarter of a tank" {
  expect on_day(25, 200, []) == Forecast { gallons: 50, k_factor: 5, dry_on: none, is_listed: true }
  expect not on_day(0, 50.1, []).is_listed
  expect on_day(0, 42, []).dry_on == day(6)
  expect on_day(50, 42, [])
    == Forecast { gallons: 0, k_factor: 5, dry_on: day(50), is_listed: true }
}

test "the K-factor moves halfway to what a delivery shows, within limits" {
  expect on_day(20, 200, [slip(1, 20, 150, :full)]).k_factor == 4.5
  expect on_day(20, 200, [slip(1, 20, 1, :full)]).k_factor == 7.5
  expect on_day(20, 200, [slip(1, 1, 200, :full)]).k_factor == 3.75
  expect on_day(20, 200, [slip(1, 0, 10, :full)]).k_factor == 5
}

test "it takes a partial delivery for a fill" {
  expect on_day(5, 40, [slip(1, 5, 30, :partial)]).gallons == 200
}

test "it posts a late slip on the day that it arrives" {
  late = slip(1, 10, 120, :full, days_late: 10)
  expect on_day(19, 200, [late]).gallons == 86
  expect on_day(20, 200, [late]).gallons == 200
}

test "it posts slips in order of arrival, and not of delivery" {
  overtaken = [slip(1, 5, 100, :full, days_late: 15), slip(2, 10, 50, :full)]
  expect on_day(20, 200, overtaken)
    == Forecast { gallons: 200, k_factor: 4.25, dry_on: none, is_listed: false }
}

test "of slips that arrive together, it learns from the earliest delivery, then the lowest number" {
  expect on_day(20, 200, [slip(1, 20, 100, :full), slip(2, 5, 150, :full, 15)]).k_factor == 4.5
  expect on_day(20, 200, [slip(2, 20, 100, :full), slip(1, 20, 150, :full)]).k_factor == 4.5
}

// Digits, a run of them that fits no Int, and characters that sort on either side of them.
const pieces: List<Text> = [
  "0", "00", "1", "2", "9", "10", "99", "99999999999999999999", "A", "S", " ", "/", ":", "É", "٢",
]

// Pads each run of the digits 0 to 9 with zeros, to more than any that's drawn.
fn padded(number: Str) -> Text {
  var whole = "", run = ""
  for c in number.chars {
    if c is '0'..='9' {
      run.push_char(c)
      continue
    }

    if not run.is_empty() { whole += replace(edit run, "").pad_start(300, '0') }
    whole.push_char(c)
  }

  if run.is_empty() { whole } else { whole + run.pad_start(300, '0') }
}

test "a day's slips are posted as if their numbers' digits were padded, and then as they're spelled" {
  var rng = random.new(1)
  for _ in 0..300 {
    numbers = List.filled_by(rng.between(2, 40), _ => {
      List.filled_by(rng.between(1, 5), _ => pieces[rng.below(pieces.size)]).join("")
    })

    account = account_with(200, numbers.map(number => Slip { ..slip(0, 5, 10, :full), number }))
    expect arrivals(account, week_from(5)).map(posted => Text(posted.number))
      == account.slips.keys().sorted_by(number => (padded(number), number[..]))
  }
}

// Otherwise the C could think a tank empty, and still give it no dry date.
test "a tank that it finds empty at the next round has a dry date at this one" (case: Case) {
  next_round = Round { date: case.round().next, next: case.date(case.next() + 1) }
  weather = weather_of(List.filled_by(200, number => case.outdoors(number - case.lead)))
  account = Case {
    ..case,
    deliveries: case.deliveries.filter(one => one.arrival() <= case.today),
  }.account()

  if forecast(account, weather, next_round).gallons == 0 {
    expect forecast(account, weather, case.round()).dry_on is not none
  }
}

test "it can pass over a household that it expects to run dry" {
  expect forecast(account_with(80, []), weather_of(List.filled(7, 70)), week_from(0))
    == Forecast { gallons: 80, k_factor: 5, dry_on: day(5), is_listed: false }
}
