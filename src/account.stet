// What the office knows about one household: its tank, delivery slips, absences and gauge readings.
import csv
import time { Date }

// Tenths, as a truck's meter prints them.
pub type Gallons = Decimal(1)

// The upper limits are far beyond any home's, and only keep the arithmetic from overflowing.
pub type Volume = Gallons where 0 < it <= 100_000, "must be above 0, and at most 100,000"

// The degree days that one gallon lasts, so a lower number is a faster burn.
pub type KFactor = Decimal(2)
pub type StartingKFactor = KFactor where 0 < it <= 1000, "must be above 0, and at most 1,000"

pub type Id = Text where not it.is_empty(), "can't be blank"

// `opening_gallons` is a gauge reading from the morning of `opened`, before any delivery that day.
pub data Household {
  id: Id,
  name: Text,
  tank_gallons: Volume,
  opened: Date,
  opening_gallons: Gallons,
  k_factor: StartingKFactor,
} where 0 <= opening_gallons <= tank_gallons, "opening_gallons must be from 0 to tank_gallons"

pub fn Household.label(self) -> Text { "{@id} {@name}" }

pub type Fill = full | partial

pub data Slip {
  number: Id,
  household: Id,
  delivered: Date,
  received: Date,
  gallons: Volume,
  fill: Fill,
} where delivered <= received, "a slip can't be received before its delivery"

pub data Absence { household: Id, first_day: Date, last_day: Date }
  where first_day <= last_day, "last_day is before first_day"

// What the gauge showed on the morning of `date`, before any delivery. A run-out is a reading of 0.
pub data Reading { household: Id, date: Date, gallons: Gallons }

pub Household is csv.Csv
pub Slip is csv.Csv
pub Absence is csv.Csv
pub Reading is csv.Csv

pub type Account {
  pub readonly household: Household,
  pub readonly slips: Map<Text, Slip> = Map(),
  pub absences: List<Absence> = [],
  pub readonly readings: Map<Int, Gallons> = Map(),  // by the days since the opening
}
  // A slip is filed under its own number, so none is held twice.
  claim every number, slip in @slips { slip.number == number }
  claim every _, slip in @slips { @household.opened <= slip.delivered }
  claim every day, gallons in @readings { day > 0 and 0 <= gallons <= @household.tank_gallons }

pub table SlipProblem | message: Str {
  number_reused       | "has the number of a different delivery"
  before_opening      | "is dated before the household's opening reading"
  exceeds_tank        | "is for more oil than the tank holds"
}

pub table ReadingProblem | message: Str {
  not_after_opening      | "a reading has to be dated after the household's opening"
  outside_tank           | "a reading must be from 0 to the household's tank_gallons"
}

pub fn Account.new(take household: Household) -> Account { Account { household } }

fn Slip.is_copy_of(self, other: Slip) -> Bool {
  @number == other.number
    and @household == other.household
    and @delivered == other.delivered
    and @gallons == other.gallons
    and @fill == other.fill
}

pub fn Account.file(edit self, slip: Slip) {
  claim fails
    == (slip.delivered < @household.opened
      or slip.gallons > @household.tank_gallons
      or ((old @slips).get(slip.number) is some(filed) and not slip.is_copy_of(filed)))

  claim if succeeds {
    @slips.get(slip.number) is some(filed)
      and filed.delivered == slip.delivered
      and filed.gallons == slip.gallons
      and filed.fill == slip.fill
      and filed.received
        == min(slip.received, (old @slips).get(slip.number)?.received else slip.received)
  }

  claim every number: Text {
    (succeeds and number == slip.number) or @slips.get(number) == (old @slips).get(number)
  }

  if slip.delivered < @household.opened { fail SlipProblem.before_opening }
  if slip.gallons > @household.tank_gallons { fail SlipProblem.exceeds_tank }
  if @slips.get(slip.number) is some(filed) {
    if not slip.is_copy_of(filed) { fail SlipProblem.number_reused }
    if filed.received <= slip.received { return }
  }

  @slips[slip.number] = slip
}

pub fn Account.add_reading(edit self, date: Date, gallons: Gallons) {
  claim succeeds == (date > @household.opened and 0 <= gallons <= @household.tank_gallons)

  // Of one day's readings, the lowest counts.
  claim every number: Int {
    had = (old @readings).get(number)
    if succeeds and number == time.days_between(@household.opened, date) {
      @readings.get(number) == min(gallons, had else gallons)
    } else {
      @readings.get(number) == had
    }
  }

  if date <= @household.opened { fail ReadingProblem.not_after_opening }
  if gallons < 0 or gallons > @household.tank_gallons { fail ReadingProblem.outside_tank }
  day = time.days_between(@household.opened, date)
  @readings[day] = min(gallons, @readings.get(day) else gallons)
}

pub fn Account.without_readings(self) -> Account {
  claim result.household == @household and identical(result.slips, @slips)
  claim result.absences == @absences and result.readings.is_empty()

  Account { ..self, readings: Map() }
}

// Leaves out the latest reading that's dated on or before `date`, if there is one.
pub fn Account.without_latest_reading(self, date: Date) -> Account {
  claim result.household == @household and identical(result.slips, @slips)
  claim result.absences == @absences
  claim every day: Int {
    last = time.days_between(@household.opened, date)
    is_latest = day <= last and every later in day + 1..=last { not @readings.has(later) }
    result.readings.get(day) == if is_latest { none } else { @readings.get(day) }
  }

  today = time.days_between(@household.opened, date)
  latest = @readings.keys().filter(day => day <= today).max()
  var readings = @readings
  readings.retain((day, _) => day != latest)
  Account { ..self, readings }
}

pub fn Account.was_read_between(self, first: Date, last: Date) -> Bool {
  opened = @household.opened
  @readings.any(
    (day, _) => time.days_between(opened, first) <= day <= time.days_between(opened, last)
  )
}

pub fn Account.is_away(self, date: Date) -> Bool {
  @absences.any(absence => absence.first_day <= date <= absence.last_day)
}
