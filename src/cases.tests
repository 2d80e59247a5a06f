// One household's records at one round, as plain numbers, for the models to work from. Oil is in
// tenths of a gallon, a K-factor is in hundredths, and day 0 is the one on which the household
// opens.
import random { Rng }
import time { Date }
import ./account { Absence, Account, Fill, Gallons, Household, Id, KFactor, Reading, Slip }
import ./round { Round }
import ./samples { day, weather_of }
import ./weather { Weather }

pub type DayNumber = Int where 0 <= it < 90
pub type LaterDay = Int where 0 < it <= 90
pub type Delay = Int where 0 <= it < 20
pub type RoundLength = Int where 1 <= it <= 60
pub type Capacity = Int where 1 <= it <= 1_000_000
pub type Hundredths = Int where 1 <= it <= 100_000
pub type Cold = Int where 0 <= it <= 70

// So many two-thousandths of the tank, which lets any amount go with any tank.
pub type Share = Int where 0 <= it <= 2000

// The weather repeats these degree days.
pub type Pattern = List<Cold> where it.size > 0

pub data Delivery { on: DayNumber, delay: Delay, copy_delay: Delay?, share: Share, fill: Fill }

pub fn Delivery.arrival(self) -> Int { @on + min(@delay, @copy_delay else @delay) }

pub data Gauge { on: LaterDay, share: Share }

pub data Case {
  capacity: Capacity,
  opening_share: Share,
  k_factor: Hundredths,
  lead: Delay,  // the days of weather before the opening
  deliveries: List<Delivery>,
  absences: List<(DayNumber, Delay)>,
  readings: List<Gauge> = [],
  pattern: Pattern,
  today: DayNumber,
  round_length: RoundLength,
}

pub fn Case.opening(self) -> Int { @capacity * @opening_share / 2000 }
pub fn Case.oil(self, delivery: Delivery) -> Int { max(@capacity * delivery.share / 2000, 1) }
pub fn Case.shown(self, gauge: Gauge) -> Int { @capacity * gauge.share / 2000 }
pub fn Case.next(self) -> Int { @today + @round_length }
pub fn Case.date(self, number: Int) -> Date { day(@lead + number) }
pub fn Case.outdoors(self, number: Int) -> Int { @pattern[(@lead + number) % @pattern.size] }

// Generated cases favor the extremes, so this draws one that could be a real home's.
pub fn ordinary(edit rng: Rng) -> Case {
  var deliveries = List<Delivery>()
  for _ in 0..rng.below(9) {
    deliveries.push(Delivery {
      on: rng.below(90),
      delay: rng.below(20),
      copy_delay: if rng.chance(0.3) { rng.below(20) } else { none },
      share: rng.between(100, 1600),
      fill: if rng.chance(0.5) { :full } else { :partial },
    })
  }

  Case {
    capacity: rng.between(1000, 5000),
    opening_share: rng.between(0, 2000),
    k_factor: rng.between(300, 1200),
    lead: rng.below(20),
    deliveries,
    absences: List.filled_by(rng.below(3), _ => (DayNumber(rng.below(90)), Delay(rng.below(20)))),
    pattern: List.filled_by(rng.between(1, 40), _ => Cold(rng.between(0, 70))),
    today: rng.below(90),
    round_length: rng.between(1, 60),
  }
}

// An ordinary home, but its spans and deliveries often fall right on the limits in the rules.
pub fn borderline(edit rng: Rng) -> Case {
  var case = Case { ..ordinary(edit rng), pattern: [Cold(10 * rng.between(3, 6))] }
  for edit one in case.deliveries {
    if rng.chance(0.3) { one.share = 1800 + rng.between(-1, 1) }
  }

  // About a fifth of the tank, soon after another delivery or the opening, and often at the round.
  on = (rng.choice(case.deliveries)?.on else 0) + rng.below(9)
  if DayNumber.of(on) is some(soon) {
    share = 400 + rng.between(-1, 1)
    case.deliveries.push(Delivery { on: soon, delay: 0, copy_delay: none, share, fill: :partial })
    if rng.chance(0.3) { case.today = soon }
  }

  case
}

// Adds readings, which often show an empty or a full tank, and fall on or beside the day of a
// delivery, another reading or the round.
pub fn Case.with_readings(self, edit rng: Rng) -> Case {
  var readings = List<Gauge>(), busy_days = @deliveries.map(one => Int(one.on))
  busy_days.push(@today)
  for _ in 0..rng.below(7) {
    near = busy_days[rng.below(busy_days.size)] + rng.between(-1, 1)
    on = LaterDay.of(if rng.chance(0.6) { near } else { rng.below(90) }) else continue
    share = if rng.chance(0.4) { 2000 * rng.below(2) } else { rng.between(0, 2000) }
    readings.push(Gauge { on, share })
    busy_days.push(on)
  }

  Case { ..self, readings }
}

// The rest turn a case into what the program takes.
pub fn Case.round(self) -> Round { Round { date: @date(@today), next: @date(@next()) } }

pub fn Case.weather(self) -> Weather {
  weather_of(List.filled_by(@lead + @next(), number => @outdoors(number - @lead)))
}

pub fn Case.household(self, id: Id) -> Household {
  Household {
    id,
    name: "Ames",
    tank_gallons: Gallons.units(@capacity),
    opened: @date(0),
    opening_gallons: Gallons.units(@opening()),
    k_factor: KFactor.units(@k_factor),
  }
}

pub fn Case.absence_rows(self, household: Id) -> List<Absence> {
  @absences.map(((first, more)) => Absence {
    household,
    first_day: @date(first),
    last_day: @date(first + more),
  })
}

pub fn Case.reading_rows(self, household: Id) -> List<Reading> {
  @readings.map(one => Reading {
    household,
    date: @date(one.on),
    gallons: Gallons.units(@shown(one)),
  })
}

// Every slip that's handed in, with its copies. Their numbers soon gain a digit.
pub fn Case.slip_rows(self, household: Id) -> List<Slip> {
  var rows = List<Slip>()
  for number, one in @deliveries {
    slip = Slip {
      number: "{household}-{number + 98}",
      household,
      delivered: @date(one.on),
      received: @date(one.on + one.delay),
      gallons: Gallons.units(@oil(one)),
      fill: one.fill,
    }

    rows.push(slip)
    if one.copy_delay is some(delay) { rows.push(Slip { ..slip, received: @date(one.on + delay) }) }
  }

  rows
}

pub fn Case.account(self) -> Account {
  var account = Account(@household("H1"))
  account.absences = @absence_rows("H1")
  for slip in @slip_rows("H1") { account.file(slip) }
  for row in @reading_rows("H1") { account.add_reading(row.date, row.gallons) }
  account
}
