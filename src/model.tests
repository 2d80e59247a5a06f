// Checks the whole new forecast against a plain one, which is written from the rules in NOTES.md
// and calls none of the code. All its oil is in tenths of a gallon.
import ./account { Fill, Gallons }
import ./new_version
import ./samples { absence, account_with, day, slip, weather_of, week_from }

const capacity = 2000

type DayNumber = Int where 0 <= it < 90
type Delay = Int where 0 <= it < 20
type Tenths = Int where 1 <= it <= capacity
type Cold = Int where 0 <= it <= 70

data Delivery { on: DayNumber, delay: Delay, copy_delay: Delay?, tenths: Tenths, fill: Fill }

data Case {
  opening: Tenths,
  deliveries: List<Delivery>,
  absences: List<(DayNumber, Delay)>,
  pattern: [Cold; 3],
  today: DayNumber,
}

fn Case.known(self) -> List<Delivery> {
  @deliveries.filter(one => one.on + min(one.delay, one.copy_delay else one.delay) <= @today)
}

fn Case.cold(self, start: Int, end: Int) -> Int {
  var total = 0
  for number in start..end {
    is_away = number < @today and @absences.any(((first, more)) => first <= number <= first + more)
    total += max(@pattern[number % 3] - if is_away { 10 } else { 0 }, 0)
  }

  total
}

fn Case.last_fill(self, is_wanted: fn(Int) -> Bool) -> Int? {
  @known().filter(one => one.fill == :full and is_wanted(one.on)).map(one => Int(one.on)).max()
}

// Returns some oil, and the degree days that it lasts.
fn Case.rate(self) -> (Int, Int) {
  end = @last_fill(_ => true) else return (2, 1)
  start = @last_fill(on => @cold(on, end) >= 1500)
  var burned = @known().sum(one => if (start else -1) < one.on <= end { one.tenths } else { 0 })
  if start is none { burned -= capacity - @opening }
  cold = @cold(start else 0, end)
  missing = max(300 - cold, 0)
  (max(burned + 2 * missing, cold + missing), cold + missing)
}

test "the new forecast agrees with a plain model" (case: Case) {
  (oil, lasts) = case.rate()
  var level = Int(case.opening), level_today = 0
  var dry_on: Int? = none
  for number in 0..case.today + 7 {
    deliveries = case.known().filter(one => one.on == number)
    added = deliveries.sum(one => one.tenths)
    level += added
    if added > 0 and level >= capacity { level = min(added, capacity * 9 / 10) }
    if deliveries.any(one => one.fill == :full) { level = capacity }
    if number == case.today { level_today = level }
    level = max(level - (case.cold(number, number + 1) * oil).ceil_div(lasts), 0)
    if level == 0 and number >= case.today and dry_on is none { dry_on = number }
  }

  unsure = (case.cold(case.last_fill(_ => true) else 0, case.today + 7) * oil).ceil_div(lasts)
  reserve = capacity / 10 + min((unsure * 15).ceil_div(100), capacity / 4)

  var account = account_with(Gallons.units(case.opening), [])
  account.absences = case.absences.map(((first, more)) => absence(first, first + more))
  for number, one in case.deliveries {
    for delay in [one.delay, one.copy_delay else one.delay] {
      account.file(slip(number, one.on, Gallons.units(one.tenths), one.fill, delay))
    }
  }

  weather = weather_of(List.filled_by(100, number => Int(case.pattern[number % 3])))
  found = new_version.forecast(account, weather, week_from(case.today))
  expect found.gallons.units == level_today
  expect found.k_factor.units == (2000 * lasts + oil) / (2 * oil)
  expect found.dry_on == dry_on.map(number => day(number))
  expect found.is_listed == (level < reserve)
}
