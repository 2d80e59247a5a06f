// These tests run the real main, and the real C, on a simulated machine.
import server/scenarios { CommandResult, read_file, run_command, write_file }
import ./end_to_end/steady_office { SteadyOffice, with_headings, write_rows }
import ./offices

const households: [u8] = embed "../example/households.csv"
const weather: [u8] = embed "../example/weather.csv"
const slips: [u8] = embed "../example/slips.csv"
const absences: [u8] = embed "../example/absences.csv"
const expected_review: [u8] = embed "../test/review.out"
const expected_replay: [u8] = embed "../test/replay.out"
const expected_ringing: [u8] = embed "../test/replay-ring.out"
const readme: [u8] = embed "../README.md"

pub fn with_files(files: [(Str, [u8])], scene: fn()) {
  scenarios.run(main, autostart: false, files: files, scene)
}

pub fn with_example(scene: fn()) {
  with_files(
    [
      ("example/households.csv", households),
      ("example/weather.csv", weather),
      ("example/slips.csv", slips),
      ("example/absences.csv", absences),
    ],
    scene,
  )
}

fn refused(exit_code: u8, message: Str) -> CommandResult {
  CommandResult { exit_code, stderr: "oil: {message}\n" }
}

test "the example is reviewed" with scenarios {
  with_example(() => {
    expect run_command("review example --on 2027-01-11")
      == CommandResult { stdout: expected_review.utf8_lossy() }
  })
}

test "a long round is looked through beyond its first month" with scenarios {
  with_example(() => {
    // H4's tank lasts 1,200 degree days, so it's dry on the round's 33rd day.
    printed = run_command("review example --on 2026-12-14 --next 2027-01-18").stdout
    expect printed.starts_with("Round of 2026-12-14, with the next on 2027-01-18\n")
    expect printed.contains("Review list, most urgent first: 6\n")
    expect offices.without_layout(printed)
      .has("H4 Dang 200 6.00 2027-01-15 no 200 6.00 2027-01-15 yes by OLD")
  })
}

test "a whole office's review agrees with the plain models" with scenarios {
  set_time_limit(120s)
  with_example(() => {
    office = offices.draw(each(0..20), has_readings: each(false, true))
    for sheet in Sheet.all {
      write_file("example/{sheet.file_name()}", office.sheets.text_of(sheet) else continue)
    }

    command = "review example --on {office.round.date} --next {office.round.next}"
    ran = run_command(command)
    expect ran.exit_code == 0 and ran.stderr == ""
    expect offices.without_layout(ran.stdout) == office.review()
    expect offices.without_layout(run_command("{command} --ring").stdout)
      == office.review() + office.calls()
    for top in 1..=40 by 3 {
      expect offices.without_layout(run_command("{command} --ring --top {top}").stdout)
        == office.review(top) + office.calls()
    }
  })
}

test "a household that isn't open yet is named" with scenarios {
  with_example(() => {
    write_file("example/households.csv", concat([households, "H7,Gray\x1b,250,2072-01-01,10,5\n"]))
    expect run_command("review example --on 2027-01-11").stdout
      .ends_with("Not yet open\nH7 Gray\u{fffd}  opens 2072-01-01\n")
  })
}

test "nothing is listed from bad dates or bad records" with scenarios {
  with_example(() => {
    bad_round = refused(2, "the next round has to be on a date after --on")
    expect run_command("review example --on 2027-01-11 --next 2027-01-11") == bad_round
    expect run_command("review example --on 9999-12-31") == bad_round
    expect run_command("review nowhere --on 2027-01-11")
      == refused(2, `"nowhere/households.csv": no such file or folder`)
    expect run_command("review example --on 2027-01-12") == refused(
      1,
      "weather.csv: needs the weather or a forecast for each day from 2027-01-12 to the eve of 2027-01-19",
    )

    write_file("example/slips.csv", concat([slips, "S9,H1,2027-01-01,2027-01-02,251,full\n"]))
    expect run_command("review example --on 2027-01-11")
      == refused(1, "slips.csv: line 6: slip S9 is for more oil than the tank holds")
  })
}

test "ditto marks don't take a dry household off the review list" with scenarios {
  with_example(() => {
    write_file("example/households.csv", households.replace("Eaton", `"`).replace("Farah", `"`))
    expect run_command("review example --on 2027-01-11")
      == refused(1, "households.csv: line 6: a quote here seems to run on into the rows below")
  })
}

test "ditto marks don't lose the reading in a short row" with scenarios {
  in_last_column = """
    household,date,gallons,by,note
    H1,2026-12-21,162.5,Pat,"
    H2,2026-12-21,31.2,"
    """
  before_a_comma = """
    household,date,gallons,by,note,phone
    H1,2026-12-20,170,Pat,rang,
    H1,2026-12-21,162.5,Pat,",
    H2,2026-12-21,31.2,",
    """

  with_example(() => {
    for (line, text) in [(2, in_last_column), (3, before_a_comma)] {
      write_file("example/readings.csv", text)
      expect run_command("review example --on 2026-12-21")
        == refused(1, "readings.csv: line {line}: a quote here seems to run on into the rows below")
    }
  })
}

test "a note may begin with a comma, or have several lines" with scenarios {
  noted = """
    household,date,gallons,by,note
    H1,2026-12-21,162.5,Pat,", as before"
    H2,2026-12-21,31.2,Pat,"rang twice,
    then called round"
    """

  with_example(() => {
    write_file("example/readings.csv", with_headings(:readings, [
      "H1,2026-12-21,162.5", "H2,2026-12-21,31.2",
    ]))
    plain = run_command("review example --on 2026-12-21")
    write_file("example/readings.csv", noted)
    expect plain.exit_code == 0 and run_command("review example --on 2026-12-21") == plain
  })
}

test "a copy with a zero-width space in its number doesn't hide a dry date" with scenarios {
  with_example(() => {
    pasted = "S101\u{200b},H1,2026-12-28,2027-01-06,100,partial\n"
    write_file("example/slips.csv", concat([slips, pasted]))
    expect run_command("review example --on 2027-01-11").stdout == expected_review.utf8_lossy()
  })
}

test "a retyped slip is refused, and doesn't hide a dry date" with scenarios {
  with_example(() => {
    retyped = "S-0101,H1,2026-12-28,2027-01-06,100,partial\n"
    write_file("example/slips.csv", concat([slips, retyped]))
    expect run_command("review example --on 2027-01-11")
      == refused(1, "slips.csv: line 6: slip S-0101 seems to be slip S101, retyped")
  })
}

test "a bad reading refuses the records" with scenarios {
  office = SteadyOffice { cold: 40, households: ["H1,Ames,250,2026-12-01,250,5"] }
  office.run(() => {
    write_rows(:readings, ["H1,2026-12-06,200", "H1,2026-12-07,250.1"])
    expect run_command("review office --on 2026-12-11") == refused(
      1,
      "readings.csv: line 3: a reading must be from 0 to the household's tank_gallons",
    )

    write_rows(:readings, ["H1,2026-12-01,200"])
    expect run_command("review office --on 2026-12-11")
      == refused(1, "readings.csv: line 2: a reading has to be dated after the household's opening")
  })
}

test "a readings.csv that's empty or unreadable isn't taken for an absent one" with scenarios {
  with_example(() => {
    write_file("example/readings.csv", "")
    expect run_command("review example --on 2027-01-11")
      == refused(1, "readings.csv: has no column named household")

    write_file("example/readings.csv", [0xff])
    expect run_command("review example --on 2027-01-11").exit_code == 2
  })
}

test "--top is a whole number from 1 to 1,000,000, and only for review" with scenarios {
  with_example(() => {
    for top in ["0", "1000001", "2.5", "-1", "1,000", "ten", "99999999999999999999", ""] {
      ran = run_command("review example --on 2027-01-11 --top {top}")
      expect ran.exit_code == 2 and ran.stdout == "" and ran.stderr.contains("--top")
    }

    for command in ["replay", "invent winter"] {
      expect run_command("{command} --top 3") == refused(2, "unknown option --top (see --help)")
    }

    expect run_command("review --help").stdout.contains("--top N")
  })
}

test "a winter is replayed" with scenarios {
  with_example(() => {
    expect run_command("replay") == CommandResult { stdout: expected_replay.utf8_lossy() }
    expect run_command("replay --ring") == CommandResult { stdout: expected_ringing.utf8_lossy() }
    expect run_command("replay --households 0").exit_code == 2
  })
}

test "README.md quotes what the program prints" {
  quoted = readme.utf8_lossy()
  for line in expected_review.utf8_lossy().lines() { expect quoted.contains(line) }
  for line in expected_replay.utf8_lossy().lines().last_items(3) { expect quoted.contains(line) }
  for line in expected_ringing.utf8_lossy().lines().last_items(2) { expect quoted.contains(line) }
}

test "README.md's round goes from ringing to review as it says" with scenarios {
  quoted = readme.utf8_lossy().replace("\n    ", "\n")
  with_example(() => {
    asked =
      run_command("review example --on 2027-01-04 --ring").stdout.lines().last_items(3).join("\n")
    expect asked.starts_with("Ring for a reading: 1") and quoted.contains(asked)

    answer = "household,date,gallons\nH6,2027-01-04,31.2\n"
    write_file("example/readings.csv", answer)
    ran = run_command("review example --on 2027-01-04")
    expect ran.exit_code == 0 and quoted.contains(answer) and quoted.contains(ran.stdout)
  })
}

test "README.md's shorter list is as it says" with scenarios {
  quoted = readme.utf8_lossy().replace("\n    ", "\n")
  with_example(() => {
    command = "review example --on 2027-01-04 --top 3"
    ran = run_command(command)
    expect ran.exit_code == 0 and quoted.contains(command) and quoted.contains(ran.stdout)

    heading = "Review list, most urgent first: 2 of 4\n"
    expect run_command("review example --on 2027-01-04 --top 1").stdout.contains(heading)
    expect quoted.contains(heading)
  })
}

test "invented records can be reviewed, and never replace real ones" with scenarios {
  with_example(() => {
    expect run_command("invent winter --households 5") == CommandResult {}
    expect read_file("winter/readings.csv") is none
    expect run_command("invent other --ring") == refused(2, "unknown option --ring (see --help)")
    expect run_command("review winter --on 2027-01-25").stdout.contains("Of 5 households")
    expect run_command("invent example") == refused(3, "can't make example: it already exists")
    expect run_command("review example --on 2027-01-11").stdout == expected_review.utf8_lossy()
  })
}
