// An office that's written out row by row, with weather so plain that a test can be worked by hand.
import server/scenarios { CommandResult, run_command, write_file }
import ../main { with_files }
import ../samples { day }
import ../sheet { Sheet }

// The rows of each file, without its headings. There's weather for `weather_days` from 2026-12-01,
// and each has `cold` degree days. An office with no readings has no readings.csv.
pub data SteadyOffice {
  cold: Int,
  weather_days: Size = 100,
  households: List<Text>,
  slips: List<Text> = [],
  absences: List<Text> = [],
  readings: List<Text> = [],
}

table headings(sheet: Sheet) -> Str {
  :households => "id,name,tank_gallons,opened,opening_gallons,k_factor"
  :weather    => "date,high,low"
  :slips      => "number,household,delivered,received,gallons,fill"
  :absences   => "household,first_day,last_day"
  :readings   => "household,date,gallons"
}

pub fn with_headings(sheet: Sheet, rows: [Text]) -> Text { "{headings(sheet)}\n{rows.join("\n")}" }

pub fn write_rows(sheet: Sheet, rows: [Text]) {
  write_file("office/{sheet.file_name()}", with_headings(sheet, rows))
}

// Runs a scene on a machine that has this office's files in the folder office/.
pub fn SteadyOffice.run(self, scene: fn()) {
  weather = List.filled_by(@weather_days, number => "{day(number - 31)},{70 - @cold},{60 - @cold}")
  with_files([], () => {
    write_rows(:households, @households)
    write_rows(:weather, weather)
    write_rows(:slips, @slips)
    write_rows(:absences, @absences)
    if not @readings.is_empty() { write_rows(:readings, @readings) }
    scene()
  })
}

// Each parameter before `report` is the option of that name.
pub fn SteadyOffice.expect_review(
  self,
  on: Str,
  next: Str? = none,
  top: Int? = none,
  ring: Bool = false,
  report: Str,
) {
  var command = "review office --on {on}"
  if next is some(date) { command += " --next {date}" }
  if top is some(count) { command += " --top {count}" }
  if ring { command += " --ring" }
  @run(() => {
    expect run_command(command) == CommandResult { stdout: "{report}\n" }
  })
}
