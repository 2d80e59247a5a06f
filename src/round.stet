import time { Date }
import ./account { Gallons, KFactor }

// The trucks go out on `date`, and not again until `next`. So a household that's passed over needs
// enough oil for the days from `date` to the eve of `next`.
pub data Round { date: Date, next: Date } where date < next

// What one version says of one household at a round.
pub data Forecast {
  gallons: Gallons,
  k_factor: KFactor,
  dry_on: Date?,  // none if the oil will last until the next round
  is_listed: Bool,
}

pub fn Round.day(self, elapsed: Int) -> Date {
  claim time.days_between(@date, result) == elapsed

  Date.from_day_number(@date.day_number() + elapsed)
}

// Returns the first day of the round that passes a test, which is given the days since `date`.
pub fn Round.first_day_where(self, is_wanted: fn(Int) -> Bool) -> Date? {
  claim (result is none)
    == every elapsed in 0..time.days_between(@date, @next) { not is_wanted(elapsed) }
  claim if result is some(found) {
    wait = time.days_between(@date, found)
    0 <= wait < time.days_between(@date, @next)
      and is_wanted(wait)
      and every elapsed in 0..wait { not is_wanted(elapsed) }
  }

  for elapsed in 0..time.days_between(@date, @next) {
    if is_wanted(elapsed) { return @day(elapsed) }
  }

  none
}
