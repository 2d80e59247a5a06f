// These tests run the real main, and the real C, on a simulated machine.
import server/scenarios { CommandResult, run_command, write_file }
import ./offices

const households: [u8] = embed "../example/households.csv"
const weather: [u8] = embed "../example/weather.csv"
const slips: [u8] = embed "../example/slips.csv"
const absences: [u8] = embed "../example/absences.csv"
const expected_review: [u8] = embed "../test/review.out"
const expected_replay: [u8] = embed "../test/replay.out"
const readme: [u8] = embed "../README.md"

fn with_example(scene: fn()) {
  scenarios.run(
    main,
    autostart: false,
    files: [
      ("example/households.csv", households),
      ("example/weather.csv", weather),
      ("example/slips.csv", slips),
      ("example/absences.csv", absences),
    ],
    scene,
  )
}

fn refused(exit_code: u8, message: Str) -> CommandResult {
  CommandResult { exit_code, stderr: "oil: {message}\n" }
}

test "the example is reviewed" with scenarios {
  with_example(() => {
    expect run_command("review example --on 2027-01-11")
      == CommandResult { stdout: expected_review.utf8_lossy() }
  })
}

test "a long round is looked through beyond its first month" with scenarios {
  with_example(() => {
    // H4's tank lasts 1,200 degree days, so it's dry on the round's 33rd day.
    printed = run_command("review example --on 2026-12-14 --next 2027-01-18").stdout
    expect printed.starts_with("Round of 2026-12-14, with the next on 2027-01-18\n")
    expect printed.contains("Review list, most urgent first: 6\n")
    expect offices.without_layout(printed)
      .has("H4 Dang 200 6.00 2027-01-15 no 200 6.00 2027-01-15 yes by OLD")
  })
}

test "a whole office's review agrees with the plain models" with scenarios {
  with_example(() => {
    office = offices.draw(each(0..20))
    for sheet in Sheet.all {
      write_file("example/{sheet.file_name()}", office.sheets.text_of(sheet))
    }

    ran = run_command("review example --on {office.round.date} --next {office.round.next}")
    expect ran.exit_code == 0 and ran.stderr == ""
    expect offices.without_layout(ran.stdout) == office.review()
  })
}

test "a household that isn't open yet is named" with scenarios {
  with_example(() => {
    write_file("example/households.csv", concat([households, "H7,Gray\x1b,250,2072-01-01,10,5\n"]))
    expect run_command("review example --on 2027-01-11").stdout
      .ends_with("Not yet open\nH7 Gray\u{fffd}  opens 2072-01-01\n")
  })
}

test "nothing is listed from bad dates or bad records" with scenarios {
  with_example(() => {
    bad_round = refused(2, "the next round has to be on a date after --on")
    expect run_command("review example --on 2027-01-11 --next 2027-01-11") == bad_round
    expect run_command("review example --on 9999-12-31") == bad_round
    expect run_command("review nowhere --on 2027-01-11")
      == refused(2, `"nowhere/households.csv": no such file or folder`)
    expect run_command("review example --on 2027-01-12") == refused(
      1,
      "weather.csv: needs the weather or a forecast for each day from 2027-01-12 to the eve of 2027-01-19",
    )

    write_file("example/slips.csv", concat([slips, "S9,H1,2027-01-01,2027-01-02,251,full\n"]))
    expect run_command("review example --on 2027-01-11")
      == refused(1, "slips.csv: line 6: slip S9 is for more oil than the tank holds")
  })
}

test "ditto marks don't take a dry household off the review list" with scenarios {
  with_example(() => {
    write_file("example/households.csv", households.replace("Eaton", `"`).replace("Farah", `"`))
    expect run_command("review example --on 2027-01-11")
      == refused(1, "households.csv: line 6: a quote here seems to run on into the rows below")
  })
}

test "a copy with a zero-width space in its number doesn't hide a dry date" with scenarios {
  with_example(() => {
    pasted = "S101\u{200b},H1,2026-12-28,2027-01-06,100,partial\n"
    write_file("example/slips.csv", concat([slips, pasted]))
    expect run_command("review example --on 2027-01-11").stdout == expected_review.utf8_lossy()
  })
}

test "a winter is replayed" with scenarios {
  with_example(() => {
    expect run_command("replay") == CommandResult { stdout: expected_replay.utf8_lossy() }
    expect run_command("replay --households 0").exit_code == 2
  })
}

test "README.md quotes what the program prints" {
  quoted = readme.utf8_lossy()
  for line in expected_review.utf8_lossy().lines() { expect quoted.contains(line) }
  for line in expected_replay.utf8_lossy().lines().last_items(3) { expect quoted.contains(line) }
}

test "invented records can be reviewed, and never replace real ones" with scenarios {
  with_example(() => {
    expect run_command("invent winter --households 5") == CommandResult {}
    expect run_command("review winter --on 2027-01-25").stdout.contains("Of 5 households")
    expect run_command("invent example") == refused(3, "can't make example: it already exists")
    expect run_command("review example --on 2027-01-11").stdout == expected_review.utf8_lossy()
  })
}
