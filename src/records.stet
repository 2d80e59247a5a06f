// Files each sheet's rows under their households, and refuses records that don't fit together.
import csv
import time { Date }
import ./account { Absence, Account, Household, Reading, Slip, SlipProblem }
import ./legacy { Fahrenheit, Temperatures }
import ./retyped { find_retyped_slip, has_no_retyped_slip }
import ./round { Round }
import ./sheet { Invalid, Sheet, Sheets, rows }
import ./spelling { as_seen, slip_number }
import ./weather { Weather }

pub data WeatherRow { date: Date, high: Fahrenheit, low: Fahrenheit }
  where low <= high, "low is above high"

pub WeatherRow is csv.Csv

pub data Records { accounts: List<Account>, weather: Weather }

// One bad row refuses them all, since a row that's skipped could hide an empty tank.
pub fn parse(sheets: Sheets) -> Records {
  // Every household's row has an account, and every slip's row is in its household's.
  claim if succeeds {
    every (_, row) in rows<Household>(:households, sheets.households) {
      any account in result.accounts { account.household == row }
    }
  }

  claim if succeeds {
    every (_, row) in rows<Slip>(:slips, sheets.slips) {
      any account in result.accounts {
        account.household.id == row.household and has_slip(account, row)
      }
    }
  }

  // So is every reading, unless one from the same day is lower.
  claim if succeeds and sheets.readings is some(text) {
    every (_, row) in rows<Reading>(:readings, text) {
      any account in result.accounts {
        account.household.id == row.household and has_reading(account, row)
      }
    }
  }

  // No household has two slips with the same date, gallons and digits.
  claim if succeeds {
    every account in result.accounts { has_no_retyped_slip(account) }
  }

  var accounts = parse_households(sheets.households)
  weather = parse_weather(sheets.weather)
  add_slips(edit accounts, sheets.slips)
  add_absences(edit accounts, sheets.absences)
  if sheets.readings is some(text) { add_readings(edit accounts, text) }
  Records { accounts: accounts.values(), weather }
}

// Fails unless there's weather for every day that the round's forecasts depend on.
pub fn Records.check_weather(self, round: Round) {
  if not @weather.reaches(round.date) or not @weather.reaches(round.next) {
    fail Invalid {
      sheet: :weather,
      reason: "needs the weather or a forecast for each day from {round.date} to the eve of {round.next}",
    }
  }

  for account in @accounts {
    household = account.household
    if household.opened < @weather.first {
      fail Invalid {
        sheet: :weather,
        reason: "has to begin by {household.opened}, when {household.id} opens",
      }
    }
  }
}

fn parse_households(text: Str) -> Map<Text, Account> {
  claim if succeeds {
    every id, account in result { account.household.id == id and account.slips.is_empty() }
  }

  claim if succeeds {
    every (_, row) in rows<Household>(:households, text) { result.get(row.id)?.household == row }
  }

  var accounts = Map<Text, Account>(), seen = Set<Text>()
  households = rows<Household>(:households, text)
  for done, (line, household) in households {
    invariant every (_, row) in households[..done] {
      seen.has(as_seen(row.id)) and accounts.get(row.id)?.household == row
    }

    if not seen.add(as_seen(household.id)) {
      fail Sheet.households.invalid(line, "{household.id} is listed twice")
    }

    accounts[household.id] = Account(household)
  }

  accounts
}

fn parse_weather(text: Str) -> Weather {
  days = rows<WeatherRow>(:weather, text).sorted_by(((_, row)) => row.date)
  (_, first) = days.first() else fail Invalid { sheet: :weather, reason: "has no days" }
  for at in 1..days.size {
    (line, row) = days[at]
    previous = days[at - 1].1.date
    if row.date == previous {
      fail Sheet.weather.invalid(line, "{row.date} is listed twice")
    }

    if time.days_between(previous, row.date) > 1 {
      fail Sheet.weather.invalid(line, "there's a gap between {previous} and {row.date}")
    }
  }

  Weather(first.date, days.map(((_, row)) => Temperatures { high: row.high, low: row.low }))
}

// The account of the household that's named on this line of a sheet.
fn account_named(accounts: Map<Text, Account>, id: Str, sheet: Sheet, line: Int) -> edit Account
    fails Invalid {
  accounts.get(id) else fail sheet.invalid(line, "there's no household {id}")
}

spec fn is_with_its_household(row: Slip, accounts: Map<Text, Account>) -> Bool {
  accounts.get(row.household) is some(account) and has_slip(account, row)
}

// Whether the account has this row's delivery, under its number, and knew of it no later.
spec fn has_slip(account: Account, row: Slip) -> Bool {
  slip_number(row.number) is some(number)
    and account.slips.get(number) is some(filed)
    and filed.delivered == row.delivered
    and filed.gallons == row.gallons
    and filed.fill == row.fill
    and filed.received <= row.received
}

spec fn every_number_is_from_a_row(accounts: Map<Text, Account>, slips: [(Int, Slip)]) -> Bool {
  every _, account in accounts {
    every number, _ in account.slips {
      any (_, row) in slips { slip_number(row.number) == number }
    }
  }
}

fn add_slips(edit accounts: Map<Text, Account>, text: Str) {
  proved require every _, account in accounts { account.slips.is_empty() }

  claim every id: Text {
    accounts.get(id)?.household == (old accounts).get(id)?.household
  }

  // No row is dropped, filed with another household, or taken for a slip with another number.
  claim if succeeds {
    every (_, row) in rows<Slip>(:slips, text) { is_with_its_household(row, accounts) }
  }

  // Nothing is filed under a number that no row has, so rows that share one make a single slip.
  claim if succeeds {
    every_number_is_from_a_row(accounts, rows<Slip>(:slips, text))
  }

  // No slip number counts for two households.
  claim if succeeds {
    every id, account in accounts {
      every other_id, other in accounts {
        id == other_id or every number, _ in account.slips { not other.slips.has(number) }
      }
    }
  }

  claim if succeeds {
    every _, account in accounts { has_no_retyped_slip(account) }
  }

  var owners = Map<Text, Text>()
  slips = rows<Slip>(:slips, text)
  for done, (line, row) in slips {
    invariant every (_, seen) in slips[..done] { is_with_its_household(seen, accounts) }
    invariant every_number_is_from_a_row(accounts, slips)
    invariant every id, account in accounts {
      every number, _ in account.slips { owners.get(number) == id }
    }

    number = slip_number(row.number) else fail Sheet.slips.invalid(line, "the number is blank")
    slip = Slip { ..row, number }
    edit account = account_named(edit accounts, slip.household, :slips, line)

    {
      // An account only knows its own slips, so this keeps one from counting for two households.
      if owners.get_or_insert(slip.number, slip.household) != slip.household {
        fail SlipProblem.number_reused
      }

      account.file(slip)
    } catch problem {
      fail Sheet.slips.invalid(line, "slip {slip.number} {problem.message}")
    }
  }

  for _, account in accounts {
    (first, second) = find_retyped_slip(account) else continue
    (line, _) = slips.first_where(((_, row)) => slip_number(row.number) == second)
      else panic("every slip that's filed has a row")
    fail Sheet.slips.invalid(line, "slip {second} seems to be slip {first}, retyped")
  }
}

fn add_absences(edit accounts: Map<Text, Account>, text: Str) {
  claim every id: Text {
    accounts.get(id)?.household == (old accounts).get(id)?.household
  }

  claim every id: Text {
    identical(accounts.get(id)?.slips, (old accounts).get(id)?.slips)
  }

  for (line, absence) in rows<Absence>(:absences, text) {
    edit account = account_named(edit accounts, absence.household, :absences, line)
    account.absences.push(absence)
  }
}

spec fn has_reading(account: Account, row: Reading) -> Bool {
  account.readings.get(time.days_between(account.household.opened, row.date)) is some(lowest)
    and lowest <= row.gallons
}

fn add_readings(edit accounts: Map<Text, Account>, text: Str) {
  claim every id: Text {
    accounts.get(id)?.household == (old accounts).get(id)?.household
  }

  claim every id: Text {
    identical(accounts.get(id)?.slips, (old accounts).get(id)?.slips)
  }

  claim if succeeds {
    every (_, row) in rows<Reading>(:readings, text) {
      accounts.get(row.household) is some(account) and has_reading(account, row)
    }
  }

  readings = rows<Reading>(:readings, text)
  for done, (line, reading) in readings {
    invariant every (_, row) in readings[..done] {
      accounts.get(row.household) is some(owner) and has_reading(owner, row)
    }

    edit account = account_named(edit accounts, reading.household, :readings, line)
    account.add_reading(reading.date, reading.gallons) catch problem {
      fail Sheet.readings.invalid(line, problem.message)
    }
  }
}
