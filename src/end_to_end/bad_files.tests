// Files that are refused, and odd ones that aren't. records.tests has many more cases.
import server/scenarios { run_command, write_file }
import ../main { refused }
import ./example { expected_review, households, slips, with_example }
import ./steady_office { SteadyOffice, with_headings, write_rows }

test "ditto marks don't take a dry household off the review list" with scenarios {
  with_example(() => {
    write_file("example/households.csv", households.replace("Eaton", `"`).replace("Farah", `"`))
    expect run_command("review example --on 2027-01-11")
      == refused(1, "households.csv: line 6: a quote here seems to run on into the rows below")
  })
}

test "ditto marks don't lose the reading in a short row" with scenarios {
  in_last_column = """
    household,date,gallons,by,note
    H1,2026-12-21,162.5,Pat,"
    H2,2026-12-21,31.2,"
    """
  before_a_comma = """
    household,date,gallons,by,note,phone
    H1,2026-12-20,170,Pat,rang,
    H1,2026-12-21,162.5,Pat,",
    H2,2026-12-21,31.2,",
    """

  with_example(() => {
    for (line, text) in [(2, in_last_column), (3, before_a_comma)] {
      write_file("example/readings.csv", text)
      expect run_command("review example --on 2026-12-21")
        == refused(1, "readings.csv: line {line}: a quote here seems to run on into the rows below")
    }
  })
}

test "a note may begin with a comma, or have several lines" with scenarios {
  noted = """
    household,date,gallons,by,note
    H1,2026-12-21,162.5,Pat,", as before"
    H2,2026-12-21,31.2,Pat,"rang twice,
    then called round"
    """

  with_example(() => {
    write_file("example/readings.csv", with_headings(:readings, [
      "H1,2026-12-21,162.5", "H2,2026-12-21,31.2",
    ]))
    plain = run_command("review example --on 2026-12-21")
    write_file("example/readings.csv", noted)
    expect plain.exit_code == 0 and run_command("review example --on 2026-12-21") == plain
  })
}

test "a copy with a zero-width space in its number doesn't hide a dry date" with scenarios {
  with_example(() => {
    pasted = "S101\u{200b},H1,2026-12-28,2027-01-06,100,partial\n"
    write_file("example/slips.csv", concat([slips, pasted]))
    expect run_command("review example --on 2027-01-11").stdout == expected_review.utf8_lossy()
  })
}

test "a retyped slip is refused, and doesn't hide a dry date" with scenarios {
  with_example(() => {
    retyped = "S-0101,H1,2026-12-28,2027-01-06,100,partial\n"
    write_file("example/slips.csv", concat([slips, retyped]))
    expect run_command("review example --on 2027-01-11")
      == refused(1, "slips.csv: line 6: slip S-0101 seems to be slip S101, retyped")
  })
}

test "a bad reading refuses the records" with scenarios {
  office = SteadyOffice { cold: 40, households: ["H1,Ames,250,2026-12-01,250,5"] }
  office.run(() => {
    write_rows(:readings, ["H1,2026-12-06,200", "H1,2026-12-07,250.1"])
    expect run_command("review office --on 2026-12-11") == refused(
      1,
      "readings.csv: line 3: a reading must be from 0 to the household's tank_gallons",
    )

    write_rows(:readings, ["H1,2026-12-01,200"])
    expect run_command("review office --on 2026-12-11")
      == refused(1, "readings.csv: line 2: a reading has to be dated after the household's opening")
  })
}

test "a readings.csv that's empty or unreadable isn't taken for an absent one" with scenarios {
  with_example(() => {
    write_file("example/readings.csv", "")
    expect run_command("review example --on 2027-01-11")
      == refused(1, "readings.csv: has no column named household")

    write_file("example/readings.csv", [0xff])
    expect run_command("review example --on 2027-01-11").exit_code == 2
  })
}

test "a reused number, an unknown household or missing weather refuses the records" with scenarios {
  valid = SteadyOffice {
    cold: 40,
    weather_days: 17,
    households: ["H1,Ames,250,2026-12-01,100,5", "H2,Baptiste,250,2026-12-01,100,5"],
  }

  (office, message) = each(
    (
      SteadyOffice {
        ..valid,
        slips: [
          "S7,H1,2026-12-06,2026-12-06,100,partial", "s7,H2,2026-12-06,2026-12-06,100,partial",
        ],
      },
      "slips.csv: line 3: slip S7 has the number of a different delivery",
    ),
    (
      SteadyOffice { ..valid, absences: ["H1,2026-12-02,2026-12-04", "H9,2026-12-02,2026-12-04"] },
      "absences.csv: line 3: there's no household H9",
    ),
    (
      SteadyOffice { ..valid, weather_days: 16 },
      "weather.csv: needs the weather or a forecast for each day from 2026-12-11 to the eve of 2026-12-18",
    ),
  )

  office.run(() => {
    expect run_command("review office --on 2026-12-11") == refused(1, message)
  })
}
