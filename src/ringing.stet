// Whom to ring for a gauge reading: those whom the new version passes over, on an estimate that
// would leave them dry if they'd burned half as much again.
import time { Date }
import ./account { Account, Gallons, Household }
import ./new_version { Projection }
import ./round { Round }
import ./weather { Weather }

pub data Call { household: Household, gallons: Gallons, at_next_round: Gallons, last_known: Date }

// This asks the records and not the forecast, so that none is made for a home that was just read.
fn is_level_known_on(account: Account, date: Date) -> Bool {
  opened = account.household.opened
  opened == date
    or account.readings.has(time.days_between(opened, date))
    or account.slips.any(
      (_, slip) => slip.fill == :full and slip.delivered == date and slip.received == date
    )
}

pub fn call_for(account: Account, weather: Weather, round: Round) -> Call? {
  household = account.household
  if household.opened > round.date or is_level_known_on(account, round.date) { return none }

  Projection { forecast, at_next_round, last_known, burned_since_known } =
    new_version.project(account, weather, round)
  if forecast.is_listed or at_next_round * 2 > burned_since_known { return none }
  Call { household, gallons: forecast.gallons, at_next_round, last_known }
}

// The lowest level at the next round comes first, and ties keep their order.
pub fn calls(accounts: [Account], weather: Weather, round: Round) -> List<Call> {
  accounts
    .filter_map(account => call_for(account, weather, round))
    .sorted_by(call => call.at_next_round)
}
