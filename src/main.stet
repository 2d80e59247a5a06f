// The command line, the files and the exit codes. No other module touches them.
import cli
import file_trees
import io
import system
import time { Date }
import ./records
import ./replay
import ./replay_report
import ./review
import ./review_report
import ./ringing
import ./round { Round }
import ./sheet { Invalid, Sheet, Sheets }
import ./winter

// Compares whom the old and the new heating oil forecasters would put on the delivery list.
type Command =
  | replay(Invention, Replay)  // run an invented winter through both, and show who is left waiting
  | invent(folder: cli.File, Invention)  // save an invented winter's records in a new folder
  | review(folder: cli.File, Review)  // compare their lists for one round, from a folder of records

data Invention {
  seed: Int = 1,                    // which winter to invent
  households: HouseholdCount = 24,  // how many households it has
}

type HouseholdCount = Int where 1 <= it <= 1_000_000

data Replay {
  ring: Bool,  // ring households for gauge readings before each round
}

data Review {
  on: Date,          // the day of this round
  next: Date?,       // the day of the next round, if it isn't a week later
  ring: Bool,        // end with the households to ring for a gauge reading
  top: ListLength?,  // shorten the review list toward N, but keep all who may run dry
}

type ListLength = Int where 1 <= it <= 1_000_000

Command is cli.Cli
Review is cli.Cli { on as "--on DATE", next as "--next DATE", top as "--top N" }

data BadRound {}
data Unsaved { message: Text }

fn read_sheet(folder: Path, sheet: Sheet) -> Text { io.read_text("{folder}/{sheet.file_name()}") }

// The folder appears whole or not at all, and never replaces one that's there.
fn save_sheets(folder: Path, sheets: Sheets) {
  file_trees.save_tree_with(
    folder,
    system.TreeOptions { max_total_bytes: system.no_limit, mode: 0o666 },
    (edit tree) => {
      for sheet in Sheet.all {
        text = sheets.text_of(sheet) else continue
        tree.add_file(sheet.file_name(), add => add(text))
      }
    },
  )
}

fn run_review(folder: Path, options: Review) -> Text {
  // The report is on all the accounts that were read, for just the round that was asked for.
  claim before review.compare_all(accounts, weather, round) {
    round.date == options.on
      and round.next == (options.next else options.on.plus_days(7))
      and any records.parse(_) returned office {
        identical(accounts, office.accounts) and weather == office.weather
      }
  }

  claim if succeeds {
    any review.compare_all(accounts, weather, round) returned comparisons {
      calls = if options.ring { some(ringing.calls(accounts, weather, round)) } else { none }
      result == review_report.text(accounts, comparisons, round, options.top, calls)
    }
  }

  next = (options.next else options.on.plus_days(7)) else fail BadRound {}
  if next <= options.on { fail BadRound {} }
  round = Round { date: options.on, next }

  office = records.parse(Sheets {
    households: read_sheet(folder, :households),
    weather: read_sheet(folder, :weather),
    slips: read_sheet(folder, :slips),
    absences: read_sheet(folder, :absences),
    readings: read_sheet(folder, :readings) catch io.Error { reason: :missing, .. } { none },
  })

  office.check_weather(round)
  comparisons = review.compare_all(office.accounts, office.weather, round)
  calls = if options.ring {
    some(ringing.calls(office.accounts, office.weather, round))
  } else {
    none
  }

  review_report.text(office.accounts, comparisons, round, options.top, calls)
}

fn run(command: Command) -> Text {
  claim if succeeds and command is :review(_, options) {
    any run_review(_, asked) returned report { asked == options and report == result }
  }

  match command {
    :replay(options, Replay { ring }) => {
      outcomes = replay.run(winter.invent(options.seed, options.households), is_ringing: ring)
      replay_report.text(outcomes, is_ringing: ring)
    }
    :invent(folder, options) => {
      save_sheets(folder.path(), winter.invent(options.seed, options.households).sheets) catch e {
        fail Unsaved { message: "can't make {folder}: {e}" }
      }

      ""
    }
    :review(folder, options) => run_review(folder.path(), options)
  }
}

fn complain(exit_code: u8, message: Str) -> u8 {
  io.report(exit_code, "oil: {system.unquoted_line(message)}")
}

fn main() -> u8 {
  claim if result == 0 {
    every run(_) returned output { io.printed() == output }
  }

  command = cli.read<Command>("oil") catch e { return cli.report(e) }
  output = run(command) catch e {
    return match e {
      Invalid(invalid) => complain(1, "{invalid.sheet.file_name()}: {invalid.reason}")
      BadRound(_) => complain(2, "the next round has to be on a date after --on")
      io.Error(unread) => complain(2, "{unread}")
      Unsaved(unsaved) => complain(3, unsaved.message)
    }
  }

  io.with_stdout(add => add(output)) catch e { return complain(3, "the output is incomplete: {e}") }
  0
}
