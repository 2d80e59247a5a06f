// How the new version learns a home's burn rate.
import ./account { Gallons, Household, KFactor }
import ./diary { Day }

// The home burns `gallons` in every `degree_days`.
pub data Rate { gallons: Gallons, degree_days: Int } where gallons > 0 and degree_days > 0

// The tenths of a gallon that this much cold burns.
pub spec fn Rate.tenths_for(self, cold: Int) -> Int {
  claim if cold >= 0 { result >= 0 }

  (@gallons.units * cold).ceil_div(@degree_days)
}

// Rounds up, so that rounding never credits a household with oil.
pub fn Rate.burn(self, cold: Size) -> Gallons {
  claim result >= 0 and result.units == @tenths_for(cold)
  claim 0 <= result.units * @degree_days - @gallons.units * cold < @degree_days

  @gallons.mul_div(cold, @degree_days, :up)
    else panic("the ranges on the records keep a burn in range")
}

// Rounding each day's burn never makes the total smaller.
pub proof fn Rate.daily_burns_cover_the_cold(self, days: [Day]) {
  claim days.sum(day => @tenths_for(day.cold)) * @degree_days
    >= @gallons.units * days.sum(day => day.cold)

  if days.last() is some(last) {
    @daily_burns_cover_the_cold(days[..days.size - 1])
    prove @tenths_for(last.cold) * @degree_days >= @gallons.units * last.cold
  }
}

pub fn Rate.k_factor(self) -> KFactor { KFactor(@degree_days * 10).div(@gallons.units, :half_up) }

fn starting_rate(household: Household) -> Rate {
  Rate { gallons: 100, degree_days: household.k_factor.units }
}

// In degree days: about six weeks of midwinter, and about one.
const memory = 1500
const least_evidence = 300

// Running totals since the opening, on a morning when the level was known and not just estimated.
data Mark { cold: Size, burned: Gallons }

// The level is only known at the opening and after a fill. A partial delivery makes no mark, but
// its oil counts as burned by the time of the next one.
fn marks(household: Household, days: [Day]) -> List<Mark> {
  claim result.size == 1 + days.count(day => day.is_filled)

  var found: List<Mark> = [Mark { cold: 0, burned: 0 }]
  var cold = 0, supplied = household.opening_gallons
  for day in days {
    supplied += day.delivered
    if day.is_filled {
      found.push(Mark { cold, burned: supplied - household.tank_gallons })
    }

    cold += day.cold
  }

  found
}

pub fn learn(household: Household, days: [Day]) -> Rate {
  start = starting_rate(household)
  known = marks(household, days)
  if known.size == 1 { return start }

  latest = known[known.size - 1]
  earlier = known.last_where(mark => latest.cold - mark.cold >= memory) else known[0]
  cold = latest.cold - earlier.cold

  // A few mild days say little, so the starting rate makes up the evidence that's missing.
  degree_days = max(cold, least_evidence)
  gallons = latest.burned - earlier.burned + start.burn(degree_days - cold)

  // A home that seems to burn next to nothing has more likely been empty, or out of oil.
  Rate { gallons: max(gallons, start.burn(degree_days).div(2, :up)), degree_days }
}
