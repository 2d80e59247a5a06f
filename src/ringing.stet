// Whom to ring for a gauge reading: those whom the new version passes over, on an estimate that
// would leave them dry if they'd burned half as much again.
import time { Date }
import ./account { Account, Gallons, Household }
import ./diary
import ./learning
import ./new_version
import ./round { Round }
import ./tank
import ./weather { Weather }

pub data Call { household: Household, gallons: Gallons, at_next_round: Gallons, last_known: Date }

pub fn call_for(account: Account, weather: Weather, round: Round) -> Call? {
  household = account.household
  if household.opened > round.date { return none }
  days = diary.write(account, weather, round)
  today = time.days_between(household.opened, round.date)
  if today == 0 or days[today].has_known_level() { return none }

  rate = learning.learn(household, days)
  estimate = tank.estimate(household, days, rate, today)
  at_next_round = estimate.levels[days.size]
  if at_next_round * 2 > rate.burn(estimate.cold_since_known) { return none }

  forecast = new_version.forecast(account, weather, round)
  if forecast.is_listed { return none }
  Call {
    household,
    gallons: forecast.gallons,
    at_next_round,
    last_known: round.day(estimate.last_known_day - today),
  }
}

// The lowest level at the next round comes first, and ties keep their order.
pub fn calls(accounts: [Account], weather: Weather, round: Round) -> List<Call> {
  accounts
    .filter_map(account => call_for(account, weather, round))
    .sorted_by(call => call.at_next_round)
}
