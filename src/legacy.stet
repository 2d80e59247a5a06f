// The calls into the older C module in legacy/. legacy.c answers the port.
import ./account { Gallons, KFactor, StartingKFactor, Volume }

// No weather on Earth is outside this range.
pub type Fahrenheit = Int where -150 <= it <= 150

pub data Temperatures { high: Fahrenheit, low: Fahrenheit }

// The C module has no dates. Each time here is a running total of degree days.
pub data Opening { at: Size, tank: Volume, gallons: Gallons, k_factor: StartingKFactor }
pub data Posting { at: Size, gallons: Volume }
pub data Estimate { gallons: Gallons, k_factor: KFactor, empty_at: Size, is_due: Bool }

pub port Legacy {
  // Returns the running total of degree days before each day, and then after the last.
  degree_day_totals(days: [Temperatures]) readonly -> List<Size>
    guarded claim result.size == days.size + 1

  // Opens an account, posts the deliveries in order, and says where it stands now.
  estimate(opening: Opening, postings: [Posting], now: Size) readonly -> Estimate
    guarded claim 0 <= result.gallons <= opening.tank and result.k_factor > 0
    guarded claim result.gallons > 0 or result.empty_at <= now
}
