// Values that the tests of several modules share.
import time { Date }
import ./account { Absence, Account, Fill, Gallons, Household, Slip, Volume }
import ./legacy { Temperatures }
import ./round { Round }
import ./weather { Weather }

// Day 0 is 2027-01-01.
pub fn day(number: Int) -> Date {
  Date { year: 2027, month: 1, day: 1 }.plus_days(number) else panic("tests stay near 2027")
}

// Weather that begins on day 0, and has these degree days.
pub fn weather_of(degree_days: [Int]) -> Weather {
  Weather(day(0), degree_days.map(cold => Temperatures { high: 65 - cold, low: 65 - cold }))
}

// A 200-gallon tank that's opened on day 0, and burns a gallon every 5 degree days.
pub fn household(opening_gallons: Gallons) -> Household {
  Household {
    id: "H1",
    name: "Ames",
    tank_gallons: 200,
    opened: day(0),
    opening_gallons,
    k_factor: 5,
  }
}

pub fn slip(number: Int, delivered: Int, gallons: Volume, fill: Fill, days_late: Int = 0) -> Slip {
  Slip {
    number: "S{number}",
    household: "H1",
    delivered: day(delivered),
    received: day(delivered + days_late),
    gallons,
    fill,
  }
}

pub fn account_with(opening_gallons: Gallons, slips: [Slip]) -> Account {
  var account = Account(household(opening_gallons))
  for each_slip in slips { account.file(each_slip) }
  account
}

pub fn absence(first_day: Int, last_day: Int) -> Absence {
  Absence { household: "H1", first_day: day(first_day), last_day: day(last_day) }
}

pub fn week_from(number: Int) -> Round { Round { date: day(number), next: day(number + 7) } }

// The sample household burns 6 gallons on each of these days.
pub fn steady_cold() -> Weather { weather_of(List.filled(200, 30)) }
