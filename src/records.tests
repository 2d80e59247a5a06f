import unicode
import ./account { ReadingProblem }
import ./samples { day }

fn Sheets.replacing(self, sheet: Sheet, text: Str) -> Sheets {
  match sheet {
    :households => Sheets { ..self, households: text }
    :weather => Sheets { ..self, weather: text }
    :slips => Sheets { ..self, slips: text }
    :absences => Sheets { ..self, absences: text }
    :readings => Sheets { ..self, readings: text }
  }
}

fn Sheets.contents(self, sheet: Sheet) -> Str {
  @text_of(sheet) else panic("these tests have every file")
}

// Valid sheets, with more rows at the end of one.
fn sheets_with(sheet: Sheet, more: Str) -> Sheets {
  sheets = Sheets {
    households: "id,name,tank_gallons,opened,opening_gallons,k_factor\nH1,Ames,200,2027-01-01,50,5\nH2,Bell,200,2027-01-01,50,5\n",
    weather: "Date, High, Low\n2027-01-02, 30, 10\n2027-01-01, 40, 30\n",
    slips: "number,household,delivered,received,gallons,fill\nS1,H1,2027-01-01,2027-01-02,100,partial\n",
    absences: "household,first_day,last_day\n",
    readings: "household,date,gallons\nH1,2027-01-02,40\n",
  }

  sheets.replacing(sheet, sheets.contents(sheet) + more)
}

fn refusal(sheet: Sheet, row: Str) -> Text {
  _ = parse(sheets_with(sheet, row)) catch e {
    return if e.sheet == sheet { e.reason } else { "wrong sheet" }
  }

  "accepted"
}

test "rows may be unsorted, padded, blank or copies" {
  records = parse(sheets_with(:slips, ",,,,,\n S1 ,H1,2027-01-01,2027-01-09,100.0,partial"))
  expect records.weather.each_day(day(0), day(2)) == [30, 45]
  expect records.accounts.map(account => account.slips.size) == [1, 0]
}

test "a copy in lower case counts once" {
  records = parse(sheets_with(:slips, "s1,H1,2027-01-01,2027-01-09,100,partial"))
  expect records.accounts[0].slips.size == 1
}

test "a copy counts once, whatever its alphabet or the spaces around it" {
  delivery = "H2,2027-01-01,2027-01-09,100,partial"
  retyped = each("é7", "E\u{301}7", "É7\u{a0}")
  records = parse(sheets_with(:slips, "É7,{delivery}\n{retyped},{delivery}"))
  expect records.accounts[1].slips.keys() == ["É7"]
  expect refusal(:slips, "\u{a0},{delivery}") == "line 3: the number is blank"
}

// The numbers in a group have the same digits, and no others do.
const same_digits: List<List<Text>> = [
  ["S101", "S-101", "0101", "101", "S 0-0-1.0/1 B", "É101٢"],
  ["S102"],
  ["S110"],
  ["S11"],
  ["S1010", "10-10"],
  ["S0", "000"],
  ["S123456789012345678901234567890", "T0123456789012345678901234567890"],
  ["S123456789012345678901234567891"],
  ["A"],
  ["B"],
  ["S١٠١"],
  ["T١٠١"],
]

test "two slips for one delivery are refused just when their numbers have the same digits" {
  numbers = same_digits.flat_map(group => group)
  for first in numbers {
    for second in numbers.filter(number => number != first) {
      rows = [
        "{first},H2,2027-01-01,2027-01-02,100,partial",
        "S7,H2,2027-01-01,2027-01-02,100,partial",
        "{second},H2,2027-01-01,2027-01-02,100,partial",
      ].join("\n")

      if same_digits.any(group => group.has(first) and group.has(second)) {
        expect refusal(:slips, rows) == "line 5: slip {second} seems to be slip {first}, retyped"
      } else {
        expect parse(sheets_with(:slips, rows)).accounts[1].slips.size == 3
      }
    }
  }
}

test "slips with the same digits are refused just when household, date and gallons agree" {
  (household, delivered) = (each("H1", "H2"), each("2027-01-01", "2027-01-02"))
  (received, fill) = (each("2027-01-02", "2072-01-09"), each("partial", "full"))
  gallons = each("100", "100.0", "100.1")
  row = "T01,{household},{delivered},{received},{gallons},{fill}"
  if household == "H1" and delivered == "2027-01-01" and gallons != "100.1" {
    expect refusal(:slips, row) == "line 3: slip T01 seems to be slip S1, retyped"
  } else {
    expect parse(sheets_with(:slips, row)).row_count(:slips) == 2
  }
}

// Every character that shows as nothing, or as a gap.
fn unseen() -> List<Char> {
  List
    .filled_by(0x110000, code => u32(code))
    .filter_map(code => Char.of(code))
    .filter(c => c.is_space() or unicode.is_default_ignorable(c) or unicode.category(c) == :control)
}

// Spellings that a person would read as "A 7". A cell can't begin with a line break.
fn lookalikes(c: Char) -> List<Text> {
  ["{c}A 7", "A 7{c}", "{c} A 7 {c}", if c.is_space() { "A{c}7" } else { "A{c} {c}7" }].filter(
    typed => not typed.starts_with("\n")
  )
}

test "a number or an id that begins with a line break is refused" {
  typed = each("\nA 7", "\n A 7 \n")
  expect refusal(:slips, "\"{typed}\",H2,2027-01-01,2027-01-09,100,partial")
    == "line 3: a quote here seems to run on into the rows below"
  expect refusal(:households, "\"{typed}\",Cole,200,2027-01-01,50,5")
    == "line 4: a quote here seems to run on into the rows below"
}

test "what can't be seen never makes a second slip" {
  delivery = "H2,2027-01-01,2027-01-09,100,partial"
  copies = unseen().flat_map(lookalikes).map(number => "\"{number}\",{delivery}\n").join("")
  records = parse(sheets_with(:slips, "A 7,{delivery}\n{copies}A 8,{delivery}"))
  expect records.accounts[1].slips.size == 2
}

test "what can't be seen never makes a second household" {
  home = "Cole,200,2027-01-01,50,5"
  for id in unseen().flat_map(lookalikes) {
    expect refusal(:households, "A 7,{home}\n\"{id}\",{home}").ends_with("is listed twice")
  }
}

test "bad households are refused" {
  expect refusal(:households, "H1,Cole,200,2027-01-01,50,5") == "line 4: H1 is listed twice"
  expect refusal(:households, "H3,Cole,200,2027-01-01,201,5").contains("from 0 to tank_gallons")
  expect refusal(:households, "H3,Cole,200,2027-01-01,50,0").contains("must be above 0")
  expect refusal(:households, ",Cole,200,2027-01-01,50,5").contains("can't be blank")
}

test "bad weather is refused" {
  expect refusal(:weather, "2027-01-01,40,30") == "line 4: 2027-01-01 is listed twice"
  expect refusal(:weather, "2027-01-04,40,30")
    == "line 4: there's a gap between 2027-01-02 and 2027-01-04"
  expect refusal(:weather, "2027-01-03,30,40").contains("low is above high")
  expect refusal(:weather, "2027-01-03,30,-9999").contains("-150")
}

test "bad slips and absences are refused" {
  expect refusal(:slips, "S1,H2,2027-01-01,2027-01-02,100,partial")
    == "line 3: slip S1 has the number of a different delivery"
  expect refusal(:slips, "S2,H9,2027-01-01,2027-01-02,100,full")
    == "line 3: there's no household H9"
  expect refusal(:slips, "S2,H1,2027-01-02,2027-01-01,100,full").contains("before its delivery")
  expect refusal(:slips, "S2,H1,2027-01-01,2027-01-01,100,").contains("fill")
  expect refusal(:absences, "H9,2027-01-01,2027-01-02") == "line 2: there's no household H9"
  expect refusal(:absences, "H1,2027-01-02,2027-01-01").contains("last_day is before first_day")
}

test "bad readings are refused, even if a lower one or the round would leave them out" {
  expect refusal(:readings, "H9,2027-01-02,40") == "line 3: there's no household H9"
  for row in ["H1,2027-01-02,-0.1", "H1,2027-01-02,200.1", "H2,2072-01-02,200.1"] {
    expect refusal(:readings, row) == "line 3: {ReadingProblem.outside_tank.message}"
  }

  for row in ["H1,2027-01-01,40", "H1,2026-12-31,40"] {
    expect refusal(:readings, row) == "line 3: {ReadingProblem.not_after_opening.message}"
  }

  for row in ["H1,2027-01-02,", "H1,2027-01-02,1/4", "H1,2027-01-02,31.25", "H1,2027-02-30,40"] {
    expect refusal(:readings, row).contains("line 3")
  }

  expect refusal(:readings, "H1,2027-01-02,0\nH2,9999-12-31,200") == "accepted"
}

test "an empty file isn't taken for one with no rows" {
  expect parse(Sheets { ..sheets_with(:slips, ""), slips: "" }) fails Invalid {
    sheet: :slips,
    reason: "has no column named number",
  }
}

test "a file that can't be read as its table is refused, and no row of it is skipped" {
  expect refusal(:slips, `"S2,H1,2027-01-01,2027-01-02,100,full`).contains("a quote isn't closed")
  expect refusal(:slips, "S2,H1,2027-01-01,2027-01-02,1,00,full").contains("number of cells")
  expect refusal(:slips, "S2,H1,2027-01-01,2027-01-02,10.55,full").contains("decimal places")
  expect parse(Sheets { ..sheets_with(:slips, ""), weather: "date,high,low\n" }) fails Invalid {
    sheet: :weather,
    reason: "has no days",
  }
}

table another_row(sheet: Sheet) -> Str {
  :households => "H3,Cole,200,2027-01-01,50,5"
  :weather    => "2027-01-03,40,30"
  :slips      => "S2,H2,2027-01-01,2027-01-02,100,full"
  :absences   => "H1,2027-01-01,2027-01-02"
  :readings   => "H2,2027-01-02,30"
}

// A valid file, with a column at each end that the program has no use for.
fn with_notes(sheet: Sheet, note: Str) -> Text {
  sheets = sheets_with(sheet, another_row(sheet))
  sheets.contents(sheet).lines().map(line => ",{line},{note}\n").join("")
}

fn Records.row_count(self, sheet: Sheet) -> Int {
  match sheet {
    :households => @accounts.size
    :weather => [0, 1, 2].count(at => @weather.reaches(day(at)) and @weather.reaches(day(at + 1)))
    :slips => @accounts.sum(account => account.slips.size)
    :absences => @accounts.sum(account => account.absences.size)
    :readings => @accounts.sum(account => account.readings.size)
  }
}

test "wherever two stray quotes fall, every row is read or the file is refused" {
  sheet = each(Sheet.all)
  text = with_notes(sheet, "note")
  for start in 0..text.size {
    for end in start..text.size {
      damaged = "{text[..start]}\"{text[start..end]}\"{text[end..]}"
      records = parse(sheets_with(sheet, "").replacing(sheet, damaged)) catch _ { continue }
      expect records.row_count(sheet) == text.lines().size - 1
    }
  }
}

// A line with a ditto mark in any one cell, and up to two cells missing from its end.
fn with_ditto(line: Str, ditto: Str) -> List<Text> {
  var found = List<Text>()
  whole = line.split(',').list()
  for width in whole.size - 2..=whole.size {
    for at in 0..width {
      var cells = copy whole[..width]
      cells[at] = ditto
      found.push(cells.join(","))
    }
  }

  found
}

test "wherever two ditto marks fall, even in short rows, the file is refused" {
  sheet = each(Sheet.all)
  (ditto, line_break) = each((`"`, "\n"), (`"`, "\r\n"), (`" `, "\n"))
  lines = with_notes(sheet, "Pat,rang").lines().map(line => Text(line))
  for later in 1..lines.size {
    for earlier in 0..later {
      for opening in with_ditto(lines[earlier], ditto) {
        for closing in with_ditto(lines[later], `"`) {
          var damaged = copy lines
          (damaged[earlier], damaged[later]) = (opening, closing)
          sheets = sheets_with(sheet, "").replacing(sheet, damaged.join(line_break))
          expect parse(sheets) fails Invalid { .. }
        }
      }
    }
  }
}

test "a cell of several lines can't begin with a comma or a line break, spaces aside" {
  cell = "\"{each("", "  ", "\t", "\u{a0}")}{each(",a\nb", "\nb", "\r\nb", "\n")}\""
  headings = "household,first_day,last_day"
  (line, absences) = each(
    (1, "{headings},{cell}\n"),
    (2, "{headings},note\nH1,2027-01-01,2027-01-02,{cell}\n"),
    (2, "{headings},note\n,,,{cell}\n"),
  )

  expect parse(Sheets { ..sheets_with(:slips, ""), absences }) fails Invalid {
    sheet: :absences,
    reason: "line {line}: a quote here seems to run on into the rows below",
  }
}

test "a spreadsheet's note of several lines is allowed" {
  sheet = each(Sheet.all)
  sheets = sheets_with(sheet, another_row(sheet))
  noted = sheets.replacing(sheet, with_notes(sheet, "\"Side door, by the shed\nOrono, Maine\""))
  expect parse(noted).row_count(sheet) == parse(sheets).row_count(sheet)
}

test "a heading of several lines is judged by the columns that the file needs, and a row by them all" {
  (headings, cell) = ("household,first_day,last_day,phone", "\"Contact\n(name, town, relation)\"")
  row = "H1,2027-01-01,2027-01-02,"
  valid = sheets_with(:slips, "")
  expect parse(valid.replacing(:absences, "{headings},note\n{row},{cell}")).row_count(:absences)
    == 1
  expect parse(valid.replacing(:absences, "{headings},{cell}\n{row},")) fails Invalid {
    sheet: :absences,
    reason: "line 1: a quote here seems to run on into the rows below",
  }
}

test "the weather has to run from every opening to the next round" {
  records = parse(sheets_with(:slips, ""))
  records.check_weather(Round { date: day(0), next: day(2) })
  expect records.check_weather(Round { date: day(0), next: day(3) }) fails Invalid {
    sheet: :weather,
    ..,
  }

  early = parse(sheets_with(:households, "H3,Cole,200,2026-12-31,50,5"))
  expect early.check_weather(Round { date: day(0), next: day(2) }) fails Invalid {
    sheet: :weather,
    reason: "has to begin by 2026-12-31, when H3 opens",
  }
}
