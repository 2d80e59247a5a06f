// The command line. These tests, and those in end_to_end/, run the real main and the real C on a
// simulated machine.
import server/scenarios { CommandResult, read_file, run_command, write_file }
import ./end_to_end/example { expected_review, households, slips, with_example }
import ./offices

pub const expected_replay: [u8] = embed "../test/replay.out"
pub const expected_ringing: [u8] = embed "../test/replay-ring.out"
const expected_small_replay: [u8] = embed "../test/replay-small.out"

pub fn with_files(files: [(Str, [u8])], scene: fn()) {
  scenarios.run(main, autostart: false, files: files, scene)
}

pub fn refused(exit_code: u8, message: Str) -> CommandResult {
  CommandResult { exit_code, stderr: "oil: {message}\n" }
}

test "the example is reviewed" with scenarios {
  with_example(() => {
    expect run_command("review example --on 2027-01-11")
      == CommandResult { stdout: expected_review.utf8_lossy() }
  })
}

test "a long round is looked through beyond its first month" with scenarios {
  with_example(() => {
    // H4's tank lasts 1,200 degree days, so it's dry on the round's 33rd day.
    printed = run_command("review example --on 2026-12-14 --next 2027-01-18").stdout
    expect printed.starts_with("Round of 2026-12-14, with the next on 2027-01-18\n")
    expect printed.contains("Review list, most urgent first: 6\n")
    expect offices.without_layout(printed)
      .has("H4 Dang 200 6.00 2027-01-15 no 200 6.00 2027-01-15 yes by OLD")
  })
}

test "a household that isn't open yet is named" with scenarios {
  with_example(() => {
    write_file("example/households.csv", concat([households, "H7,Gray\x1b,250,2072-01-01,10,5\n"]))
    expect run_command("review example --on 2027-01-11").stdout
      .ends_with("Not yet open\nH7 Gray\u{fffd}  opens 2072-01-01\n")
  })
}

test "nothing is listed from bad dates or bad records" with scenarios {
  with_example(() => {
    bad_round = refused(2, "the next round has to be on a date after --on")
    expect run_command("review example --on 2027-01-11 --next 2027-01-11") == bad_round
    expect run_command("review example --on 9999-12-31") == bad_round
    expect run_command("review nowhere --on 2027-01-11")
      == refused(2, `"nowhere/households.csv": no such file or folder`)
    expect run_command("review example --on 2027-01-12") == refused(
      1,
      "weather.csv: needs the weather or a forecast for each day from 2027-01-12 to the eve of 2027-01-19",
    )

    write_file("example/slips.csv", concat([slips, "S9,H1,2027-01-01,2027-01-02,251,full\n"]))
    expect run_command("review example --on 2027-01-11")
      == refused(1, "slips.csv: line 6: slip S9 is for more oil than the tank holds")
  })
}

test "--top is a whole number from 1 to 1,000,000, and only for review" with scenarios {
  with_example(() => {
    for top in ["0", "1000001", "2.5", "-1", "1,000", "ten", "99999999999999999999", ""] {
      ran = run_command("review example --on 2027-01-11 --top {top}")
      expect ran.exit_code == 2 and ran.stdout == "" and ran.stderr.contains("--top")
    }

    for command in ["replay", "invent winter"] {
      expect run_command("{command} --top 3") == refused(2, "unknown option --top (see --help)")
    }

    expect run_command("review --help").stdout.contains("--top N")
  })
}

test "a winter is replayed" with scenarios {
  with_example(() => {
    expect run_command("replay") == CommandResult { stdout: expected_replay.utf8_lossy() }
    expect run_command("replay --ring") == CommandResult { stdout: expected_ringing.utf8_lossy() }
    expect run_command("replay --households 0").exit_code == 2
  })
}

test "--seed and --households choose the winter" with scenarios {
  with_files([], () => {
    expect run_command("replay --seed 3 --households 3")
      == CommandResult { stdout: expected_small_replay.utf8_lossy() }
  })
}

test "invented records can be reviewed, and never replace real ones" with scenarios {
  with_example(() => {
    expect run_command("invent winter --households 5") == CommandResult {}
    expect read_file("winter/readings.csv") is none
    expect run_command("invent other --ring") == refused(2, "unknown option --ring (see --help)")
    expect run_command("review winter --on 2027-01-25").stdout.contains("Of 5 households")
    expect run_command("invent example") == refused(3, "can't make example: it already exists")
    expect run_command("review example --on 2027-01-11").stdout == expected_review.utf8_lossy()
  })
}
