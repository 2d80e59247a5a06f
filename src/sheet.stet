// The office's files as CSV: which there are, and how their rows are read and written.
import csv
import unicode

pub type Sheet = households | weather | slips | absences | readings

pub fn Sheet.file_name(self) -> Text { "{@name}.csv" }

// The text of each file. Only the readings may be absent.
pub data Sheets {
  households: Text,
  weather: Text,
  slips: Text,
  absences: Text,
  readings: Text? = none,
}

pub fn Sheets.text_of(self, sheet: Sheet) -> Str? {
  match sheet {
    :households => @households
    :weather => @weather
    :slips => @slips
    :absences => @absences
    :readings => @readings
  }
}

pub data Invalid { sheet: Sheet, reason: Text }

pub fn Sheet.invalid(self, line: Int, reason: Str) -> Invalid {
  Invalid { sheet: self, reason: "line {line}: {reason}" }
}

// A ditto mark is a cell by itself, so a comma or a line break comes next, spaces aside.
fn runs_on_from_ditto_mark(cell: Str) -> Bool {
  (_, rest) = unicode.split_prefix_where(cell, c => c.is_space() and c != '\n')
  cell.has('\n') and (rest.starts_with(",") or rest.starts_with("\n"))
}

// Whether more than one of a row's lines has the commas of a whole row of `columns` cells.
fn has_two_whole_lines(cells: [Text], columns: Int) -> Bool {
  cells.join(",").lines().count(typed => typed.count(",") + 1 >= columns) > 1
}

// To CSV, all that's between two stray quotes, such as ditto marks, is one cell. That would lose
// rows, so a cell of several lines is refused on either sign that it isn't just a note.
fn Sheet.check_quotes(self, line: Int, cells: [Text], columns: Int) {
  if not cells.any(cell => cell.has('\n')) { return }
  if cells.any(cell => runs_on_from_ditto_mark(cell)) or has_two_whole_lines(cells, columns) {
    fail @invalid(line, "a quote here seems to run on into the rows below")
  }
}

// Returns each row with its line number.
pub fn rows<T: csv.Csv + Owned>(sheet: Sheet, text: Str) -> List<(Int, T)> {
  var found = List<(Int, T)>()
  options = csv.RecordOptions { trim_cells: true }
  {
    var reader = csv.named_reader(text, ',')

    // Headings that have run on into a row no longer say how wide a row is, so they're judged by
    // the fewest columns that it could have. Once they've passed, the rows are judged by their
    // count.
    sheet.check_quotes(reader.line, reader.names, csv.column_names<T>().size)
    reader.rename_columns(name => name.trim().lower_ascii())
    for column in csv.column_names<T>() {
      if not reader.names.has(column) {
        fail Invalid { sheet, reason: "has no column named {column}" }
      }
    }

    while reader.next() {
      sheet.check_quotes(reader.line, reader.row, reader.names.size)
      if reader.row.all(cell => cell.is_blank()) { continue }
      found.push((reader.line, reader.decode<T>(options)))
    }
  } catch e {
    fail match e {
      Invalid(invalid) => invalid
      csv.ParseError(error) => Invalid { sheet, reason: "{error}" }
      csv.RecordError(error) => Invalid { sheet, reason: "{error}" }
    }
  }

  found
}

pub fn to_csv<T: csv.Csv>(rows: [T]) -> Text {
  var writer = csv.Writer.for_programs(',', line_ending: :lf)
  writer.write_header<T>()
  for row in rows {
    writer.write_record(row) catch _ { panic("every field fits in a cell") }
  }

  writer.take_text()
}
