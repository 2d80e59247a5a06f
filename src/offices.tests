// An office of ordinary homes: its CSV files, and the review that the plain models say it should
// get.
import random
import ./cases { Case }
import ./model { Outlook }
import ./records { WeatherRow }
import ./round { Forecast, Round }
import ./samples { day }
import ./sheet { Sheets, to_csv }

data Home { id: Text, older: Forecast, outlook: Outlook, is_unexplained: Bool }

fn Home.newer(self) -> Forecast { @outlook.forecast }

pub type Office { pub sheets: Sheets, pub round: Round, homes: List<Home> }

// The homes open on different days, and the rows of every file are out of order.
pub fn draw(seed: Int, has_readings: Bool) -> Office {
  var rng = random.new(seed)
  shared_facts = Case { ..cases.ordinary(edit rng), lead: 0, today: rng.between(19, 89) }
  var drawn = List.filled_by(40, number => {
    case = cases.ordinary(edit rng)
    (
      "H{number}",
      Case {
        ..case,
        pattern: shared_facts.pattern,
        today: shared_facts.today - case.lead,
        round_length: shared_facts.round_length,
      },
    )
  })

  if has_readings {
    drawn = drawn.map(((id, case)) => (id, case.with_readings(edit rng)))
  }

  var weather = List.filled_by(shared_facts.next(), number => {
    mean = 65 - shared_facts.outdoors(number)
    WeatherRow { date: day(number), high: mean + 5, low: mean - 5 }
  })

  var slips = drawn.flat_map(((id, case)) => case.slip_rows(id))
  rng.shuffle(edit drawn)
  rng.shuffle(edit weather)
  rng.shuffle(edit slips)
  var readings = drawn.flat_map(((id, case)) => case.reading_rows(id))
  rng.shuffle(edit readings)
  Office {
    sheets: Sheets {
      households: to_csv(drawn.map(((id, case)) => case.household(id))),
      weather: to_csv(weather),
      slips: to_csv(slips),
      absences: to_csv(drawn.flat_map(((id, case)) => case.absence_rows(id))),
      readings: if has_readings { to_csv(readings) } else { none },
    },
    round: shared_facts.round(),
    homes: drawn.map(((id, case)) => Home {
      id,
      older: model.older(case),
      outlook: model.outlook(case),
      is_unexplained: model.has_unexplained_oil(case),
    }),
  }
}

// Drops the padding, the headings, the blank lines and the notes that decide nothing.
pub fn without_layout(printed: Str) -> List<Text> {
  bare = printed.replace("partial fill", "").replace("late slip", "").replace("absence", "")
  bare.lines()
    .map(line => line.words().filter(word => word is not "," | "reading" | "reading,").join(" "))
    .filter(line => not line.is_empty() and not line.starts_with("Household"))
}

pub fn Office.review(self, top: Int? = none) -> List<Text> {
  older = @homes.count(home => home.older.is_listed)
  newer = @homes.count(home => home.newer().is_listed)
  both = @homes.filter(home => home.older.is_listed and home.newer().is_listed)
  reviewed = @homes
    .filter(
      home => home.is_dry() or home.is_unexplained or home.older.is_listed != home.newer().is_listed
    )
    .sorted_by(
      home => (
        min(home.older.dry_on else @round.next, home.newer().dry_on else @round.next),
        min(home.older.gallons, home.newer().gallons),
      )
    )

  var lines: List<Text> = [
    "Round of {@round.date}, with the next on {@round.next}",
    "Of 40 households, the old version lists {older}, the new {newer}, and both {both.size}.",
  ]
  lines += review_section(reviewed, top else reviewed.size)
  lines += section(
    "On both delivery lists, and expected to last",
    both.filter(home => not home.is_dry() and not home.is_unexplained),
  )
  lines
}

pub fn Office.calls(self) -> List<Text> {
  rung = @homes.filter(home => home.outlook.is_rung).sorted_by(home => home.outlook.next_level)
  if rung.is_empty() { return ["Ring for a reading: none"] }
  var lines: List<Text> = ["Ring for a reading: {rung.size}"]
  for home in rung {
    lines.push("{home.id} Ames {home.newer().gallons.units / 10} {home.outlook.last_known}")
  }

  lines
}

fn Home.is_dry(self) -> Bool { @older.dry_on is not none or @newer().dry_on is not none }

// Drops the least urgent household that can be spared, again and again.
fn review_section(whole: [Home], top: Int) -> List<Text> {
  var shown = copy whole
  while shown.size > top {
    last = shown.find_last_where(home => not home.is_dry() and not home.is_unexplained) else break
    _ = shown.remove(last)
  }

  var lines = section("Review list, most urgent first", shown)
  if shown.size < whole.size { lines[0] += " of {whole.size}" }
  lines
}

fn section(title: Str, homes: [Home]) -> List<Text> {
  if homes.is_empty() { return ["{title}: none"] }
  var lines: List<Text> = ["{title}: {homes.size}"]
  for home in homes {
    waiting = match (home.is_dry(), home.older.is_listed, home.newer().is_listed) {
      (true, false, false) => " by BOTH"
      (true, false, true) => " by OLD"
      (true, true, false) => " by NEW"
      else => ""
    }

    note = if home.is_unexplained { " unexplained oil" } else { "" }
    lines.push("{home.id} Ames {words_for(home.older)} {words_for(home.newer())}{waiting}{note}")
  }

  lines
}

fn words_for(forecast: Forecast) -> Text {
  dry_on = forecast.dry_on.map(date => "{date}") else "-"
  listed = if forecast.is_listed { "yes" } else { "no" }
  "{forecast.gallons.units / 10} {forecast.k_factor} {dry_on} {listed}"
}
