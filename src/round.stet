import time { Date }
import ./account { Gallons, KFactor }

// The trucks go out on `date`, and not again until `next`. So a household that's passed over needs
// enough oil for the days from `date` to the eve of `next`.
pub data Round { date: Date, next: Date } where date < next

// What one version says of one household at a round.
pub data Forecast {
  gallons: Gallons,
  k_factor: KFactor,
  dry_on: Date?,  // none if the oil will last until the next round
  is_listed: Bool,
}

// Returns the first day of the round that passes a test, which is given the days since `date`.
pub fn Round.first_day_where(self, is_wanted: fn(Int) -> Bool) -> Date? {
  for elapsed in 0..time.days_between(@date, @next) {
    if is_wanted(elapsed) { return Date.from_day_number(@date.day_number() + elapsed) }
  }

  none
}
