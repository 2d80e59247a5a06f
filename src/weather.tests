// These tests call the real C code.
import ./samples { day, weather_of }

test "a day adds the degrees by which its rounded mean is below 65" (days: List<Temperatures>) {
  weather = Weather(day(0), days)
  var total = 0
  for number, temperatures in days {
    mean = (temperatures.high + temperatures.low + 1).floor_div(2)
    total += max(65 - mean, 0)
    expect weather.total_before(day(number + 1)) == total
  }
}

test "a warm day takes nothing off the total" {
  weather = weather_of([30, -10, 0, 41])
  expect weather.each_day(day(0), day(4)) == [30, 0, 0, 41]
  expect weather.each_day(day(2), day(2)).is_empty()
  expect weather.total_before(day(4)) == 71
}

test "the totals run from the first morning to the one after the last day" {
  weather = weather_of([30, 30])
  expect [-1, 0, 2, 3].map(number => weather.reaches(day(number))) == [false, true, true, false]
}
