// The C module's forecast, fed as the office used to feed it: each slip is posted on the day that
// it arrives, and there's nowhere to enter a partial fill or an absence.
import time { Date }
import ./account { Account, Slip }
import ./legacy { Legacy, Opening, Posting }
import ./round { Forecast, Round }
import ./weather { Weather }

const digits = ascii_set("0123456789")

// Sorts as a slip's number would if all its runs of digits were padded with zeros to one length.
// Each run becomes a 0, how many digits it has after its leading zeros, and then those digits.
fn number_key(number: [u8]) -> List<u8> {
  var key = List<u8>(), at = 0
  while at < number.size {
    if not number[at].is_digit() {
      key.push(number[at])
      at += 1
      continue
    }

    start = number.skip(at, "0")
    at = number.skip(start, digits)
    key.push('0')
    key.put_be64(u64(at - start))
    key.extend(number[start..at])
  }

  key
}

// Returns each slip that has arrived by the round, once, in order of arrival.
fn arrivals(account: Account, round: Round) -> List<Slip> {
  claim is_permutation(result, account.slips.values().filter(slip => slip.received <= round.date))
  claim every at in 1..result.size { result[at - 1].received <= result[at].received }

  var arrived = account.slips.values().filter(slip => slip.received <= round.date)
  arrived.sort_by(slip => (slip.received, slip.delivered, number_key(slip.number), slip.number[..]))
  arrived
}

// Returns the first day of the round that takes the weather's total to `empty_at`.
fn dry_date(weather: Weather, round: Round, empty_at: Size) -> Date? {
  require weather.reaches(round.date) and weather.reaches(round.next)

  claim (result is not none) == (weather.total_at(round.next, 0) >= empty_at)
  claim if weather.total_at(round.date, 0) >= empty_at { result is not none }

  spec length = time.days_between(round.date, round.next)
  proof weather.totals_never_fall(round.date, length)
  found = round.first_day_where(elapsed => weather.total_before(round.day(elapsed + 1)) >= empty_at)
  prove (found is none)
    == every elapsed in 0..length { weather.total_at(round.date, elapsed + 1) < empty_at }
  found
}

pub fn forecast(account: Account, weather: Weather, round: Round) -> Forecast {
  claim before Legacy.estimate(opening, _, now) {
    opening.at == weather.total_at(account.household.opened, 0)
      and opening.tank == account.household.tank_gallons
      and opening.gallons == account.household.opening_gallons
      and opening.k_factor == account.household.k_factor
      and now == weather.total_at(round.date, 0)
  }

  claim before Legacy.estimate(_, posted, _) {
    slips = arrivals(account, round)
    posted.size == slips.size and every at, slip in slips {
      posted[at].at == weather.total_at(slip.received, 0) and posted[at].gallons == slip.gallons
    }
  }

  // The forecast is the C module's, and has a dry date just when the weather's total will reach the
  // one at which that expects the tank to be empty.
  claim Legacy.estimate.calls.size == 1
  claim any Legacy.estimate(_, _, _) returned answer {
    result.gallons == answer.gallons
      and result.k_factor == answer.k_factor
      and result.is_listed == answer.is_due
      and (result.dry_on is not none) == (weather.total_at(round.next, 0) >= answer.empty_at)
  }

  claim if result.gallons == 0 { result.dry_on is not none }

  household = account.household
  opening = Opening {
    at: weather.total_before(household.opened),
    tank: household.tank_gallons,
    gallons: household.opening_gallons,
    k_factor: household.k_factor,
  }

  postings = arrivals(account, round)
    .map(slip => Posting { at: weather.total_before(slip.received), gallons: slip.gallons })

  estimate = Legacy.estimate(opening, postings, weather.total_before(round.date))
  Forecast {
    gallons: estimate.gallons,
    k_factor: estimate.k_factor,
    dry_on: dry_date(weather, round, estimate.empty_at),
    is_listed: estimate.is_due,
  }
}
