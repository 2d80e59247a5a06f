// The replacement's forecast, and its rule for who is urgent.
import time
import ./account { Account, Gallons, Volume }
import ./diary { Day }
import ./learning { Rate }
import ./round { Forecast, Round }
import ./tank
import ./weather { Weather }

// The oil that should still be in the tank at the next round. It's a tenth of the tank, and more as
// the estimate ages: 15% of what's been burned since the level was last known, up to a quarter
// tank.
fn reserve(capacity: Volume, days: [Day], rate: Rate) -> Gallons {
  claim result > 0

  known_at = days.find_last_where(day => day.is_filled) else 0
  burned = rate.burn(days[known_at..].sum(day => day.cold))
  capacity.div(10, :up) + min((burned * 15).div(100, :up), capacity.div(4, :up))
}

pub fn forecast(account: Account, weather: Weather, round: Round) -> Forecast {
  claim if result.dry_on is not none { result.is_listed }

  // A tank that's thought to be empty already is never passed over, even in a warm week.
  claim if result.gallons == 0 { result.dry_on is not none }

  household = account.household
  days = diary.write(account, weather, round)
  rate = learning.learn(household, days)
  levels = tank.levels(household, days, rate)
  today = time.days_between(household.opened, round.date)
  dry_on = round.first_day_where(elapsed => levels[today + elapsed + 1] == 0)
  Forecast {
    gallons: tank.after_deliveries(levels[today], days[today], household.tank_gallons),
    k_factor: rate.k_factor(),
    dry_on,
    is_listed: dry_on is not none
      or levels[days.size] < reserve(household.tank_gallons, days, rate),
  }
}
