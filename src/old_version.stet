// The C module's forecast, fed as the office used to feed it: each slip is posted on the day that
// it arrives, and there's nowhere to enter a partial fill or an absence.
import time { Date }
import ./account { Account, Slip }
import ./legacy { Legacy, Opening, Posting }
import ./round { Forecast, Round }
import ./weather { Weather }

// Returns each slip that has arrived by the round, once, in order of arrival.
fn arrivals(account: Account, round: Round) -> List<Slip> {
  claim is_permutation(result, account.slips.values().filter(slip => slip.received <= round.date))
  claim every at in 1..result.size { result[at - 1].received <= result[at].received }

  var arrived = account.slips.values().filter(slip => slip.received <= round.date)
  arrived.sort_by(slip => (slip.received, slip.delivered, slip.number[..]))
  arrived
}

pub fn forecast(account: Account, weather: Weather, round: Round) -> Forecast {
  claim before Legacy.estimate(opening, _, now) {
    opening.at == weather.total_at(account.household.opened, 0)
      and opening.tank == account.household.tank_gallons
      and opening.gallons == account.household.opening_gallons
      and opening.k_factor == account.household.k_factor
      and now == weather.total_at(round.date, 0)
  }

  claim before Legacy.estimate(_, posted, _) {
    slips = arrivals(account, round)
    posted.size == slips.size and every at, slip in slips {
      posted[at].at == weather.total_at(slip.received, 0) and posted[at].gallons == slip.gallons
    }
  }

  household = account.household
  opening = Opening {
    at: weather.total_before(household.opened),
    tank: household.tank_gallons,
    gallons: household.opening_gallons,
    k_factor: household.k_factor,
  }

  postings = arrivals(account, round)
    .map(slip => Posting { at: weather.total_before(slip.received), gallons: slip.gallons })

  estimate = Legacy.estimate(opening, postings, weather.total_before(round.date))
  dry_on = round.first_day_where(elapsed => {
    next_morning = Date.from_day_number(round.date.day_number() + elapsed + 1)
    weather.total_before(next_morning) >= estimate.empty_at
  })

  Forecast {
    gallons: estimate.gallons,
    k_factor: estimate.k_factor,
    dry_on,
    is_listed: estimate.is_due,
  }
}
