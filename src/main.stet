// The command line, the files and the exit codes. No other module touches them.
import cli
import io
import system
import time { Date }
import ./records { Sheet, Sheets }
import ./replay
import ./replay_report
import ./review
import ./review_report
import ./round { Round }
import ./winter

// Compares whom the old and the new heating oil forecasters would put on the delivery list.
type Command =
  | replay(Invention)  // run an invented winter through both, and show who is left waiting
  | review(folder: cli.File, Review)  // compare their lists for one round, from a folder of records

data Invention {
  seed: Int = 1,                    // which winter to invent
  households: HouseholdCount = 24,  // how many households it has
}

type HouseholdCount = Int where 1 <= it <= 1_000_000

data Review {
  on: Date,     // the day of this round
  next: Date?,  // the day of the next round, if it isn't a week later
}

Command is cli.Cli
Review is cli.Cli { on as "--on DATE", next as "--next DATE" }

data BadRound {}

fn read_sheet(folder: Path, sheet: Sheet) -> Text { io.read_text("{folder}/{sheet.file_name()}") }

fn run_review(folder: Path, options: Review) -> Text {
  next = (options.next else options.on.plus_days(7)) else fail BadRound {}
  if next <= options.on { fail BadRound {} }
  round = Round { date: options.on, next }

  office = records.parse(Sheets {
    households: read_sheet(folder, :households),
    weather: read_sheet(folder, :weather),
    slips: read_sheet(folder, :slips),
    absences: read_sheet(folder, :absences),
  })

  office.check_weather(round)
  review_report.text(
    office.accounts,
    review.compare_all(office.accounts, office.weather, round),
    round,
  )
}

fn run(command: Command) -> Text {
  match command {
    :replay(options) =>
      replay_report.text(replay.run(winter.invent(options.seed, options.households)))
    :review(folder, options) => run_review(folder.path(), options)
  }
}

fn complain(exit_code: u8, message: Str) -> u8 {
  io.report(exit_code, "oil: {system.unquoted_line(message)}")
}

fn main() -> u8 {
  command = cli.read<Command>("oil") catch e { return cli.report(e) }
  output = run(command) catch e {
    return match e {
      records.Invalid(invalid) => complain(1, "{invalid.sheet.file_name()}: {invalid.reason}")
      BadRound(_) => complain(2, "the next round has to be on a date after --on")
      io.Error(error) => complain(2, "{error}")
    }
  }

  io.with_stdout(add => add(output)) catch e { return complain(3, "the output is incomplete: {e}") }
  0
}
