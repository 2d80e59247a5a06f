// An invented winter: the records that the office would have, and what was really in each tank.
// Households ring for oil by their own gauges, so neither version's lists change the history.
import math { pi }
import random { Rng }
import time { Date }
import ./account { Absence, Gallons, Household, KFactor, Slip }
import ./records { WeatherRow }
import ./round { Round }
import ./sheet { Sheets, to_csv }

const first_day = Date { year: 2026, month: 11, day: 2 }
const weeks = 22

const surnames: [Str] = "Ames Baptiste Cyr Dang Eaton Farah Gagnon Hale Ibarra Joy Kowal Leclair Moody Nadeau Okafor Pike Quinn Roy Soucy Tran Usher Voisine Webb Xiong York Zane".words()
  .list()

// `gallons` is the level before any delivery, and `wanted` is what it takes to stay warm that day.
data TrueDay { gallons: Gallons, wanted: Gallons }

pub type Winter { pub readonly sheets: Sheets, tanks: Map<Text, List<TrueDay>> }

fn date_of(day: Int) -> Date { Date.from_day_number(first_day.day_number() + day) }

pub fn rounds() -> List<Round> {
  List.filled_by(weeks, week => Round { date: date_of(7 * week), next: date_of(7 * week + 7) })
}

// Returns the day of the round on which the tank would really be dry, if no more oil came.
pub fn Winter.dry_on(self, household: Str, round: Round) -> Date? {
  days = @tanks[household][time.days_between(first_day, round.date)..]
  round.first_day_where(elapsed => days[..elapsed + 1].sum(day => day.wanted) >= days[0].gallons)
}

// What the household would read out that morning: its true level, to the nearest eighth of the
// tank.
pub fn Winter.gauge(self, household: Household, date: Date) -> Gallons {
  level = @tanks[household.id][time.days_between(first_day, date)].gallons
  capacity = household.tank_gallons
  eighths = (16 * level.units + capacity.units) / (2 * capacity.units)
  (capacity * eighths).div(8, :down)
}

pub fn invent(seed: Int, household_count: Size) -> Winter {
  var rng = random.new(seed)
  weather = invent_weather(edit rng)
  var households = List<Household>(), absences = List<Absence>(), slips = List<Slip>()
  var tanks = Map<Text, List<TrueDay>>()
  for index in 0..household_count {
    home = invent_home(edit rng, index)
    households.push(home.household)
    if home.absence is some(absence) { absences.push(absence) }
    tanks[home.household.id] = home.live_through(weather, edit slips, edit rng)
  }

  slips.sort_by(slip => slip.received)
  sheets = Sheets {
    households: to_csv(households),
    weather: to_csv(weather),
    slips: to_csv(slips),
    absences: to_csv(absences),
  }

  Winter { sheets, tanks }
}

// A New England season, with spells of a few days, and one hard snap in midwinter.
fn invent_weather(edit rng: Rng) -> List<WeatherRow> {
  snap = rng.between(60, 100)
  var rows = List<WeatherRow>(), spell = 0.0
  for day in 0..7 * weeks {
    season = 44.0 - 24.0 * (pi * F64(day) / F64(7 * weeks)).sin()
    spell = 0.7 * spell + F64(rng.between(-7, 7))
    usual = (season + spell).round().to_int() else panic("a temperature is a small number")
    mean = if snap <= day < snap + 6 { usual - 22 } else { usual }
    rows.push(WeatherRow {
      date: date_of(day),
      high: mean + rng.between(4, 10),
      low: mean - rng.between(4, 10),
    })
  }

  rows
}

// A household, with the facts about it that the office doesn't have.
data Home {
  household: Household,
  absence: Absence?,
  k_factor: KFactor,
  setback: Int,
  firewood_ends: Date?,  // From then on the home burns half as much oil again.
  rings_at: Gallons,
  partial_chance: F64,
  late_chance: F64,
}

fn invent_home(edit rng: Rng, index: Size) -> Home {
  id = "H{(index + 1).zero_pad(2)}"
  tank = if rng.chance(0.15) { 150 } else if rng.chance(0.2) { 300 } else { 250 }
  k_factor = KFactor.units(rng.between(380, 850))
  leaves = rng.between(20, 120)
  absence = Absence {
    household: id,
    first_day: date_of(leaves),
    last_day: date_of(leaves + rng.between(10, 30)),
  }

  is_short_of_money = rng.chance(0.4)
  Home {
    household: Household {
      id,
      name: surnames[index % surnames.size],
      tank_gallons: Gallons(tank),
      opened: first_day,
      opening_gallons: Gallons(tank * rng.between(30, 95) / 100),
      k_factor: (k_factor * rng.between(85, 115)).div(100, :half_up),
    },
    absence: if rng.chance(0.25) { absence } else { none },
    k_factor,
    setback: rng.between(6, 16),
    firewood_ends: if rng.chance(0.15) { date_of(rng.between(50, 110)) } else { none },
    rings_at: Gallons(tank * rng.between(15, 35) / 100),
    partial_chance: if is_short_of_money { 0.75 } else { 0.05 },
    late_chance: if rng.chance(0.25) { 0.7 } else { 0.05 },
  }
}

// Burns oil and orders more, day by day, and adds the paperwork to `slips`.
fn Home.live_through(
  self,
  weather: [WeatherRow],
  edit slips: List<Slip>,
  edit rng: Rng,
) -> List<TrueDay> {
  var days = List<TrueDay>(), gallons = @household.opening_gallons
  var truck_due: Int? = none
  for day, row in weather {
    wanted = @wanted_on(row, edit rng)
    days.push(TrueDay { gallons, wanted })
    if truck_due == day {
      gallons += @deliver(day, @household.tank_gallons - gallons, edit slips, edit rng)
      truck_due = none
    }

    gallons = max(gallons - wanted, 0)
    if truck_due is none and gallons <= @rings_at { truck_due = day + rng.between(1, 5) }
  }

  days
}

fn Home.wanted_on(self, row: WeatherRow, edit rng: Rng) -> Gallons {
  is_away = @absence is some(away) and away.first_day <= row.date <= away.last_day
  indoors = if is_away { 65 - @setback } else { 65 }
  cold = max(2 * indoors - row.high - row.low, 0) / 2
  percent = if @firewood_ends is some(end) and row.date >= end { 150 } else { 100 }
  Gallons(cold * (percent + rng.between(-15, 15))).div(@k_factor.units, :half_up)
}

fn Home.deliver(self, day: Int, room: Gallons, edit slips: List<Slip>, edit rng: Rng) -> Gallons {
  gallons = if rng.chance(@partial_chance) {
    min(Gallons(25 * rng.between(2, 5)), room)
  } else {
    room
  }

  received = day + if rng.chance(@late_chance) { rng.between(5, 21) } else { 1 }
  slip = Slip {
    number: "S{1001 + slips.size}",
    household: @household.id,
    delivered: date_of(day),
    received: date_of(received),
    gallons,
    fill: if gallons == room { :full } else { :partial },
  }

  slips.push(slip)

  // Some suppliers send the slip again with their bill.
  if rng.chance(0.08) {
    slips.push(Slip { ..slip, received: date_of(received + rng.between(3, 20)) })
  }

  gallons
}
