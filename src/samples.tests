// Values that the tests of several modules share.
import time { Date }
import ./legacy { Temperatures }
import ./weather { Weather }

// Day 0 is 2027-01-01.
pub fn day(number: Int) -> Date {
  Date { year: 2027, month: 1, day: 1 }.plus_days(number) else panic("tests stay near 2027")
}

// Weather that begins on day 0, and has these degree days.
pub fn weather_of(degree_days: [Int]) -> Weather {
  Weather(day(0), degree_days.map(cold => Temperatures { high: 65 - cold, low: 65 - cold }))
}
