// The C module's forecast, fed as the office used to feed it: each slip is posted on the day that
// it arrives, and there's nowhere to enter a partial fill or an absence.
import time { Date }
import ./account { Account }
import ./legacy { Legacy, Opening, Posting }
import ./round { Forecast, Round }
import ./weather { Weather }

pub fn forecast(account: Account, weather: Weather, round: Round) -> Forecast {
  household = account.household
  opening = Opening {
    at: weather.total_before(household.opened),
    tank: household.tank_gallons,
    gallons: household.opening_gallons,
    k_factor: household.k_factor,
  }

  var arrived = account.slips.values().filter(slip => slip.received <= round.date)
  arrived.sort_by(slip => (slip.received, slip.delivered, slip.number[..]))
  postings =
    arrived.map(slip => Posting { at: weather.total_before(slip.received), gallons: slip.gallons })

  estimate = Legacy.estimate(opening, postings, weather.total_before(round.date))
  dry_on = round.first_day_where(elapsed => {
    next_morning = Date.from_day_number(round.date.day_number() + elapsed + 1)
    weather.total_before(next_morning) >= estimate.empty_at
  })

  Forecast {
    gallons: estimate.gallons,
    k_factor: estimate.k_factor,
    dry_on,
    is_listed: estimate.is_due,
  }
}
