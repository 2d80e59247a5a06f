// These tests run the real main, and the real C, on a simulated machine.
import server/scenarios { CommandResult, read_file, run_command, write_file }
import ./end_to_end/steady_office { SteadyOffice, with_headings, write_rows }
import ./offices

const households: [u8] = embed "../example/households.csv"
const weather: [u8] = embed "../example/weather.csv"
const slips: [u8] = embed "../example/slips.csv"
const absences: [u8] = embed "../example/absences.csv"
const expected_review: [u8] = embed "../test/review.out"
const expected_replay: [u8] = embed "../test/replay.out"
const expected_ringing: [u8] = embed "../test/replay-ring.out"
const readme: [u8] = embed "../README.md"

pub fn with_files(files: [(Str, [u8])], scene: fn()) {
  scenarios.run(main, autostart: false, files: files, scene)
}

pub fn with_example(scene: fn()) {
  with_files(
    [
      ("example/households.csv", households),
      ("example/weather.csv", weather),
      ("example/slips.csv", slips),
      ("example/absences.csv", absences),
    ],
    scene,
  )
}

fn refused(exit_code: u8, message: Str) -> CommandResult {
  CommandResult { exit_code, stderr: "oil: {message}\n" }
}

test "the example is reviewed" with scenarios {
  with_example(() => {
    expect run_command("review example --on 2027-01-11")
      == CommandResult { stdout: expected_review.utf8_lossy() }
  })
}

test "a long round is looked through beyond its first month" with scenarios {
  with_example(() => {
    // H4's tank lasts 1,200 degree days, so it's dry on the round's 33rd day.
    printed = run_command("review example --on 2026-12-14 --next 2027-01-18").stdout
    expect printed.starts_with("Round of 2026-12-14, with the next on 2027-01-18\n")
    expect printed.contains("Review list, most urgent first: 6\n")
    expect offices.without_layout(printed)
      .has("H4 Dang 200 6.00 2027-01-15 no 200 6.00 2027-01-15 yes by OLD")
  })
}

test "a whole office's review agrees with the plain models" with scenarios {
  set_time_limit(120s)
  with_example(() => {
    office = offices.draw(each(0..20), has_readings: each(false, true))
    for sheet in Sheet.all {
      write_file("example/{sheet.file_name()}", office.sheets.text_of(sheet) else continue)
    }

    command = "review example --on {office.round.date} --next {office.round.next}"
    ran = run_command(command)
    expect ran.exit_code == 0 and ran.stderr == ""
    expect offices.without_layout(ran.stdout) == office.review()
    expect offices.without_layout(run_command("{command} --ring").stdout)
      == office.review() + office.calls()
    for top in 1..=40 by 3 {
      expect offices.without_layout(run_command("{command} --ring --top {top}").stdout)
        == office.review(top) + office.calls()
    }
  })
}

test "a household that isn't open yet is named" with scenarios {
  with_example(() => {
    write_file("example/households.csv", concat([households, "H7,Gray\x1b,250,2072-01-01,10,5\n"]))
    expect run_command("review example --on 2027-01-11").stdout
      .ends_with("Not yet open\nH7 Gray\u{fffd}  opens 2072-01-01\n")
  })
}

test "nothing is listed from bad dates or bad records" with scenarios {
  with_example(() => {
    bad_round = refused(2, "the next round has to be on a date after --on")
    expect run_command("review example --on 2027-01-11 --next 2027-01-11") == bad_round
    expect run_command("review example --on 9999-12-31") == bad_round
    expect run_command("review nowhere --on 2027-01-11")
      == refused(2, `"nowhere/households.csv": no such file or folder`)
    expect run_command("review example --on 2027-01-12") == refused(
      1,
      "weather.csv: needs the weather or a forecast for each day from 2027-01-12 to the eve of 2027-01-19",
    )

    write_file("example/slips.csv", concat([slips, "S9,H1,2027-01-01,2027-01-02,251,full\n"]))
    expect run_command("review example --on 2027-01-11")
      == refused(1, "slips.csv: line 6: slip S9 is for more oil than the tank holds")
  })
}

test "ditto marks don't take a dry household off the review list" with scenarios {
  with_example(() => {
    write_file("example/households.csv", households.replace("Eaton", `"`).replace("Farah", `"`))
    expect run_command("review example --on 2027-01-11")
      == refused(1, "households.csv: line 6: a quote here seems to run on into the rows below")
  })
}

test "ditto marks don't lose the reading in a short row" with scenarios {
  in_last_column = """
    household,date,gallons,by,note
    H1,2026-12-21,162.5,Pat,"
    H2,2026-12-21,31.2,"
    """
  before_a_comma = """
    household,date,gallons,by,note,phone
    H1,2026-12-20,170,Pat,rang,
    H1,2026-12-21,162.5,Pat,",
    H2,2026-12-21,31.2,",
    """

  with_example(() => {
    for (line, text) in [(2, in_last_column), (3, before_a_comma)] {
      write_file("example/readings.csv", text)
      expect run_command("review example --on 2026-12-21")
        == refused(1, "readings.csv: line {line}: a quote here seems to run on into the rows below")
    }
  })
}

test "a note may begin with a comma, or have several lines" with scenarios {
  noted = """
    household,date,gallons,by,note
    H1,2026-12-21,162.5,Pat,", as before"
    H2,2026-12-21,31.2,Pat,"rang twice,
    then called round"
    """

  with_example(() => {
    write_file("example/readings.csv", with_headings(:readings, [
      "H1,2026-12-21,162.5", "H2,2026-12-21,31.2",
    ]))
    plain = run_command("review example --on 2026-12-21")
    write_file("example/readings.csv", noted)
    expect plain.exit_code == 0 and run_command("review example --on 2026-12-21") == plain
  })
}

test "a copy with a zero-width space in its number doesn't hide a dry date" with scenarios {
  with_example(() => {
    pasted = "S101\u{200b},H1,2026-12-28,2027-01-06,100,partial\n"
    write_file("example/slips.csv", concat([slips, pasted]))
    expect run_command("review example --on 2027-01-11").stdout == expected_review.utf8_lossy()
  })
}

test "a retyped slip is refused, and doesn't hide a dry date" with scenarios {
  with_example(() => {
    retyped = "S-0101,H1,2026-12-28,2027-01-06,100,partial\n"
    write_file("example/slips.csv", concat([slips, retyped]))
    expect run_command("review example --on 2027-01-11")
      == refused(1, "slips.csv: line 6: slip S-0101 seems to be slip S101, retyped")
  })
}

test "a bad reading refuses the records" with scenarios {
  office = SteadyOffice { cold: 40, households: ["H1,Ames,250,2026-12-01,250,5"] }
  office.run(() => {
    write_rows(:readings, ["H1,2026-12-06,200", "H1,2026-12-07,250.1"])
    expect run_command("review office --on 2026-12-11") == refused(
      1,
      "readings.csv: line 3: a reading must be from 0 to the household's tank_gallons",
    )

    write_rows(:readings, ["H1,2026-12-01,200"])
    expect run_command("review office --on 2026-12-11")
      == refused(1, "readings.csv: line 2: a reading has to be dated after the household's opening")
  })
}

test "a readings.csv that's empty or unreadable isn't taken for an absent one" with scenarios {
  with_example(() => {
    write_file("example/readings.csv", "")
    expect run_command("review example --on 2027-01-11")
      == refused(1, "readings.csv: has no column named household")

    write_file("example/readings.csv", [0xff])
    expect run_command("review example --on 2027-01-11").exit_code == 2
  })
}

test "a low opening gauge doesn't hide a home" with scenarios {
  // There were really 100 gallons at the opening.
  office = SteadyOffice {
    cold: 40,
    households: ["H1,Ames,250,2026-12-01,70,5"],
    slips: ["S1,H1,2026-12-01,2026-12-01,150,full", "S2,H1,2026-12-21,2026-12-21,50,partial"],
  }

  office.expect_review(on: "2027-01-03", report: """
    Round of 2027-01-03, with the next on 2027-01-10
    Of 1 household, the old version lists 0, the new 1, and both 0.

    Review list, most urgent first: 1
    Household  Old gal     K  Dry on  List  New gal     K  Dry on      List  Left waiting  Notes
    H1 Ames        180  7.50  -       no         36  5.00  2027-01-07  yes   by OLD        partial fill

    On both delivery lists, and expected to last: none
    """)
}

test "only a span of 1,500 degree days can slow the rate, though any can speed it up"
    with scenarios {
  // H1's span is 1,500, H2's is 1,490 for its day away, and H3's is 500.
  office = SteadyOffice {
    cold: 50,
    households: [
      "H1,Ames,250,2026-12-01,250,5", "H2,Baptiste,250,2026-12-01,250,5",
      "H3,Cyr,250,2026-12-21,250,5",
    ],
    slips: [
      "S1,H1,2026-12-31,2026-12-31,200,full", "S2,H2,2026-12-31,2026-12-31,200,full",
      "S3,H3,2026-12-31,2026-12-31,125,full",
    ],
    absences: ["H2,2026-12-04,2026-12-04"],
  }

  office.expect_review(on: "2027-01-25", report: """
    Round of 2027-01-25, with the next on 2027-02-01
    Of 3 households, the old version lists 3, the new 3, and both 3.

    Review list, most urgent first: 3
    Household    Old gal     K  Dry on      List  New gal     K  Dry on      List  Left waiting  Notes
    H2 Baptiste       50  6.25  2027-01-31  yes         0  5.00  2027-01-25  yes                 absence
    H3 Cyr             0  4.50  2027-01-25  yes         0  4.00  2027-01-25  yes
    H1 Ames           50  6.25  2027-01-31  yes        82  7.50  -           yes

    On both delivery lists, and expected to last: none
    """)
}

test "a home that stood dry isn't taken for a thrifty one" with scenarios {
  office = SteadyOffice {
    cold: 40,
    households: ["H1,Ames,250,2026-12-01,250,5"],
    slips: ["S1,H1,2027-01-22,2027-01-22,250,full"],
  }

  office.expect_review(on: "2027-02-16", report: """
    Round of 2027-02-16, with the next on 2027-02-23
    Of 1 household, the old version lists 0, the new 1, and both 0.

    Review list, most urgent first: 1
    Household  Old gal     K  Dry on  List  New gal     K  Dry on      List  Left waiting  Notes
    H1 Ames         99  6.66  -       no         50  5.00  2027-02-22  yes   by OLD

    On both delivery lists, and expected to last: none
    """)
}

test "no span slows the rate if it counts a fill of nine tenths of the tank" with scenarios {
  // H2's fill is just too small, H3's begins its span, and H4's comes on two slips.
  office = SteadyOffice {
    cold: 40,
    households: [
      "H1,Ames,250,2026-12-01,250,5", "H2,Baptiste,250,2026-12-01,250,5",
      "H3,Cyr,250,2026-12-01,10,5", "H4,Dang,250,2026-12-01,250,5",
    ],
    slips: [
      "S1,H1,2027-01-10,2027-01-10,225,full", "S2,H2,2027-01-10,2027-01-10,224.9,full",
      "S3,H3,2026-12-02,2026-12-02,248,full", "S4,H3,2027-01-11,2027-01-11,200,full",
      "S5,H4,2027-01-10,2027-01-10,100,partial", "S6,H4,2027-01-10,2027-01-10,125,full",
    ],
  }

  office.expect_review(on: "2027-02-19", report: """
    Round of 2027-02-19, with the next on 2027-02-26
    Of 4 households, the old version lists 4, the new 4, and both 4.

    Review list, most urgent first: 4
    Household    Old gal     K  Dry on      List  New gal     K  Dry on      List  Left waiting  Notes
    H1 Ames            0  6.06  2027-02-19  yes         0  5.00  2027-02-19  yes
    H2 Baptiste        0  6.06  2027-02-19  yes        22  7.11  2027-02-22  yes
    H3 Cyr             0  5.63  2027-02-19  yes        55  8.00  -           yes
    H4 Dang           36  7.50  2027-02-25  yes         0  5.00  2027-02-19  yes                 partial fill

    On both delivery lists, and expected to last: none
    """)
}

test "a span with seven days away may speed the rate up, but not slow it" with scenarios {
  // H2 has just six, since two of its absences overlap and its fill's day isn't counted. H3's seven
  // are apart, and H4's span speeds its rate up.
  office = SteadyOffice {
    cold: 40,
    households: [
      "H1,Ames,250,2026-12-01,250,5", "H2,Baptiste,250,2026-12-21,250,5",
      "H3,Cyr,250,2026-12-21,250,5", "H4,Dang,250,2026-12-21,250,10",
    ],
    slips: [
      "S1,H1,2027-01-30,2027-01-30,180,full", "S2,H2,2027-01-30,2027-01-30,220,full",
      "S3,H3,2027-01-30,2027-01-30,220,full", "S4,H4,2027-01-30,2027-01-30,220,full",
    ],
    absences: [
      "H1,2026-12-01,2027-01-29", "H2,2026-12-24,2026-12-27", "H2,2026-12-26,2026-12-28",
      "H2,2027-01-29,2027-01-30", "H3,2026-12-24,2026-12-28", "H3,2027-01-28,2027-01-29",
      "H4,2026-12-24,2026-12-30",
    ],
  }

  office.expect_review(on: "2027-02-25", ring: true, report: """
    Round of 2027-02-25, with the next on 2027-03-04
    Of 4 households, the old version lists 0, the new 2, and both 0.

    Review list, most urgent first: 2
    Household  Old gal     K  Dry on  List  New gal     K  Dry on      List  Left waiting  Notes
    H1 Ames        111  7.50  -       no         42  5.00  2027-03-02  yes   by OLD        absence
    H3 Cyr          80  6.14  -       no         42  5.00  2027-03-02  yes   by OLD        absence

    On both delivery lists, and expected to last: none

    Ring for a reading: 2
    Household    New gal  Last known
    H4 Dang           99  2027-01-30
    H2 Baptiste      100  2027-01-30
    """)
}

test "a top-up just after a fill doesn't empty the tank" with scenarios {
  office = SteadyOffice {
    cold: 40,
    households: ["H1,Ames,250,2026-12-01,100,5"],
    slips: ["S1,H1,2026-12-01,2026-12-01,150,full", "S2,H1,2026-12-04,2026-12-04,25,partial"],
  }

  office.expect_review(on: "2026-12-06", report: """
    Round of 2026-12-06, with the next on 2026-12-13
    Of 1 household, the old version lists 0, the new 0, and both 0.

    Review list, most urgent first: none

    On both delivery lists, and expected to last: none
    """)
}

test "a top-up is at most a fifth of the tank, and under 300 degree days after a known level"
    with scenarios {
  // H2's delivery is just too large, and H3's is just too late.
  office = SteadyOffice {
    cold: 50,
    households: [
      "H1,Ames,250,2026-12-01,250,10", "H2,Baptiste,250,2026-12-01,250,10",
      "H3,Cyr,250,2026-12-01,250,10",
    ],
    slips: [
      "S1,H1,2026-12-06,2026-12-06,50,partial", "S2,H2,2026-12-06,2026-12-06,50.1,partial",
      "S3,H3,2026-12-07,2026-12-07,50,partial",
    ],
  }

  office.expect_review(on: "2027-01-15", report: """
    Round of 2027-01-15, with the next on 2027-01-22
    Of 3 households, the old version lists 3, the new 3, and both 3.

    Review list, most urgent first: 3
    Household    Old gal     K  Dry on      List  New gal      K  Dry on      List  Left waiting  Notes
    H1 Ames            0  7.50  2027-01-15  yes        25  10.00  2027-01-19  yes                 partial fill
    H2 Baptiste        0  7.50  2027-01-15  yes         0  10.00  2027-01-15  yes                 partial fill
    H3 Cyr             6  8.00  2027-01-15  yes         0  10.00  2027-01-15  yes                 partial fill

    On both delivery lists, and expected to last: none
    """)
}

test "equal deliveries both count if their digits or their dates differ" with scenarios {
  office = SteadyOffice {
    cold: 40,
    households: ["H1,Ames,250,2026-12-01,20,5", "H2,Baptiste,250,2026-12-01,20,5"],
    slips: [
      "S101,H1,2026-12-02,2026-12-02,100,partial", "S102,H1,2026-12-02,2026-12-02,100,partial",
      "A7,H2,2026-12-02,2026-12-02,100,partial", "B7,H2,2026-12-03,2026-12-03,100,partial",
    ],
  }

  office.expect_review(on: "2026-12-23", report: """
    Round of 2026-12-23, with the next on 2026-12-30
    Of 2 households, the old version lists 2, the new 2, and both 2.

    Review list, most urgent first: 2
    Household    Old gal     K  Dry on      List  New gal     K  Dry on      List  Left waiting  Notes
    H2 Baptiste        0  2.81  2026-12-23  yes        44  5.00  2026-12-28  yes                 partial fill
    H1 Ames           26  3.75  2026-12-25  yes        44  5.00  2026-12-28  yes                 partial fill

    On both delivery lists, and expected to last: none
    """)
}

test "the old version posts S99 before S100, and A200 before B7" with scenarios {
  // It learns only from a day's first slip, which should be the partial one in each home.
  office = SteadyOffice {
    cold: 40,
    households: [
      "H1,Ames,250,2026-12-01,250,5", "H2,Baptiste,250,2026-12-01,250,5",
      "H3,Cyr,250,2026-12-01,250,5",
    ],
    slips: [
      "S100,H1,2026-12-21,2026-12-21,20,full", "S99,H1,2026-12-21,2026-12-21,140,partial",
      "1000,H2,2026-12-21,2026-12-21,20,full", "999,H2,2026-12-21,2026-12-21,140,partial",
      "B7,H3,2026-12-21,2026-12-21,20,full", "A200,H3,2026-12-21,2026-12-21,140,partial",
    ],
  }

  office.expect_review(on: "2027-01-18", report: """
    Round of 2027-01-18, with the next on 2027-01-25
    Of 3 households, the old version lists 3, the new 3, and both 3.

    Review list, most urgent first: 3
    Household    Old gal     K  Dry on      List  New gal     K  Dry on      List  Left waiting  Notes
    H1 Ames           41  5.36  2027-01-23  yes        26  5.00  2027-01-21  yes                 partial fill
    H2 Baptiste       41  5.36  2027-01-23  yes        26  5.00  2027-01-21  yes                 partial fill
    H3 Cyr            41  5.36  2027-01-23  yes        26  5.00  2027-01-21  yes                 partial fill

    On both delivery lists, and expected to last: none
    """)
}

test "a reading is the level on its morning" with scenarios {
  // H1's lowest counts, H2's comes before a delivery, H3's after one, and H4's after the round.
  office = SteadyOffice {
    cold: 40,
    households: [
      "H1,Ames,250,2026-12-01,250,5", "H2,Baptiste,250,2026-12-01,200,5",
      "H3,Cyr,250,2026-12-01,100,5", "H4,Dang,250,2026-12-01,100,5",
    ],
    slips: ["S1,H2,2026-12-09,2026-12-09,50,partial", "S2,H3,2026-12-06,2026-12-11,50,partial"],
    readings: [
      "H1,2026-12-09,90", "H1,2026-12-09,60", "H1,2026-12-09,75", "H2,2026-12-09,0",
      "H3,2026-12-09,70", "H4,2026-12-12,200",
    ],
  }

  office.expect_review(on: "2026-12-11", report: """
    Round of 2026-12-11, with the next on 2026-12-18
    Of 4 households, the old version lists 1, the new 4, and both 1.

    Review list, most urgent first: 4
    Household    Old gal     K  Dry on      List  New gal     K  Dry on      List  Left waiting  Notes
    H4 Dang           20  5.00  2026-12-13  yes        20  5.00  2026-12-13  yes
    H2 Baptiste      236  5.70  -           no         34  5.00  2026-12-15  yes   by OLD        partial fill, reading
    H1 Ames          170  5.00  -           no         44  5.00  2026-12-16  yes   by OLD        reading
    H3 Cyr           250  6.50  -           no         54  5.00  2026-12-17  yes   by OLD        partial fill, late slip, reading

    On both delivery lists, and expected to last: none
    """)
}

test "a reading can speed the rate up, 600 degree days after a known level" with scenarios {
  // H2's is a day too soon, H3's would slow the rate, and H4's has just 600 for its days away.
  office = SteadyOffice {
    cold: 40,
    households: [
      "H1,Ames,250,2026-12-01,250,5", "H2,Baptiste,250,2026-12-01,250,5",
      "H3,Cyr,250,2026-12-01,150,5", "H4,Dang,250,2026-12-01,250,5",
    ],
    slips: ["S1,H4,2026-12-13,2026-12-13,50,partial"],
    absences: ["H4,2026-12-03,2026-12-06"],
    readings: ["H1,2026-12-16,100", "H2,2026-12-15,100", "H3,2026-12-16,90", "H4,2026-12-17,100"],
  }

  office.expect_review(on: "2026-12-21", report: """
    Round of 2026-12-21, with the next on 2026-12-28
    Of 4 households, the old version lists 1, the new 4, and both 1.

    Review list, most urgent first: 4
    Household    Old gal     K  Dry on      List  New gal     K  Dry on      List  Left waiting  Notes
    H3 Cyr             0  5.00  2026-12-21  yes        50  5.00  2026-12-27  yes                 reading
    H4 Dang          206  7.30  -           no         46  3.00  2026-12-24  yes   by OLD        partial fill, absence, reading
    H1 Ames           90  5.00  -           no         50  4.00  2026-12-25  yes   by OLD        reading
    H2 Baptiste       90  5.00  -           no         52  5.00  2026-12-27  yes   by OLD        reading

    On both delivery lists, and expected to last: none
    """)
}

test "a run-out keeps a span from slowing the rate" with scenarios {
  // H2 had a tenth of a gallon left.
  office = SteadyOffice {
    cold: 40,
    households: ["H1,Ames,250,2026-12-01,100,5", "H2,Baptiste,250,2026-12-01,100,5"],
    slips: [
      "S1,H1,2026-12-23,2026-12-23,150,partial", "S2,H1,2027-01-10,2027-01-10,200,full",
      "S3,H2,2026-12-23,2026-12-23,150,partial", "S4,H2,2027-01-10,2027-01-10,200,full",
    ],
    readings: ["H1,2026-12-21,0", "H2,2026-12-21,0.1"],
  }

  office.expect_review(on: "2027-02-09", ring: true, report: """
    Round of 2027-02-09, with the next on 2027-02-16
    Of 2 households, the old version lists 2, the new 1, and both 1.

    Review list, most urgent first: 2
    Household    Old gal     K  Dry on      List  New gal     K  Dry on      List  Left waiting  Notes
    H1 Ames            0  4.52  2027-02-09  yes        10  5.00  2027-02-10  yes                 partial fill, reading
    H2 Baptiste        0  4.52  2027-02-09  yes        97  7.99  -           no    by NEW        partial fill, reading

    On both delivery lists, and expected to last: none

    Ring for a reading: 1
    Household    New gal  Last known
    H2 Baptiste       97  2027-01-10
    """)
}

test "a second run-out doesn't take a home off the lists" with scenarios {
  // The homes are alike, but only H1 has reported its second run-out.
  office = SteadyOffice {
    cold: 40,
    households: ["H1,Ames,250,2026-12-01,200,8", "H2,Baptiste,250,2026-12-01,200,8"],
    slips: [
      "S1,H1,2026-12-21,2026-12-21,50,partial", "S2,H1,2027-01-06,2027-01-06,100,partial",
      "S3,H2,2026-12-21,2026-12-21,50,partial", "S4,H2,2027-01-06,2027-01-06,100,partial",
    ],
    readings: ["H1,2026-12-21,0", "H1,2027-01-06,0", "H2,2026-12-21,0"],
  }

  office.expect_review(on: "2027-01-11", report: """
    Round of 2027-01-11, with the next on 2027-01-18
    Of 2 households, the old version lists 0, the new 2, and both 0.

    Review list, most urgent first: 2
    Household    Old gal     K  Dry on  List  New gal     K  Dry on      List  Left waiting  Notes
    H1 Ames          228  9.20  -       no         50  4.00  2027-01-15  yes   by OLD        partial fill, reading
    H2 Baptiste      228  9.20  -       no         50  4.00  2027-01-15  yes   by OLD        partial fill, reading

    On both delivery lists, and expected to last: none
    """)
}

test "the rate is sought back through every span that may have stood dry, and no further"
    with scenarios {
  // H1 ran out three times. H2's last span only begins with a run-out, and H3's ends with a fill of
  // an empty tank.
  office = SteadyOffice {
    cold: 40,
    households: [
      "H1,Ames,250,2026-12-01,200,8", "H2,Baptiste,250,2026-12-01,200,8",
      "H3,Cyr,250,2026-12-01,200,8",
    ],
    slips: [
      "S1,H1,2026-12-21,2026-12-21,50,partial", "S2,H1,2027-01-06,2027-01-06,50,partial",
      "S3,H1,2027-01-22,2027-01-22,100,partial", "S4,H2,2026-12-21,2026-12-21,50,partial",
      "S5,H2,2027-01-06,2027-01-06,200,partial", "S6,H3,2026-12-21,2026-12-21,50,partial",
      "S7,H3,2027-01-08,2027-01-08,250,full",
    ],
    readings: [
      "H1,2026-12-21,0", "H1,2027-01-06,0", "H1,2027-01-22,0", "H2,2026-12-21,0", "H2,2027-01-06,0",
      "H2,2027-01-22,72", "H3,2026-12-21,0",
    ],
  }

  office.expect_review(on: "2027-01-27", report: """
    Round of 2027-01-27, with the next on 2027-02-03
    Of 3 households, the old version lists 0, the new 3, and both 0.

    Review list, most urgent first: 3
    Household    Old gal     K  Dry on  List  New gal     K  Dry on      List  Left waiting  Notes
    H2 Baptiste      156  9.00  -       no         32  5.00  2027-01-30  yes   by OLD        partial fill, reading
    H1 Ames          228  9.40  -       no         50  4.00  2027-01-31  yes   by OLD        partial fill, reading
    H3 Cyr           165  9.00  -       no         60  4.00  2027-02-01  yes   by OLD        partial fill, reading

    On both delivery lists, and expected to last: none
    """)
}

test "unexplained oil is reviewed, though nobody lists it" with scenarios {
  // H2 would just last without its reading.
  office = SteadyOffice {
    cold: 40,
    households: [
      "H1,Ames,250,2026-12-01,110,5", "H2,Baptiste,250,2026-12-01,120,5",
      "H3,Cyr,250,2026-12-01,110,5",
    ],
    slips: [
      "S1,H1,2026-12-11,2026-12-11,100,partial", "S2,H2,2026-12-11,2026-12-11,100,partial",
      "S3,H3,2026-12-11,2026-12-11,100,partial",
    ],
    readings: ["H1,2026-12-21,200", "H2,2026-12-21,200", "H3,2026-12-21,250"],
  }

  office.expect_review(on: "2026-12-21", ring: true, report: """
    Round of 2026-12-21, with the next on 2026-12-28
    Of 3 households, the old version lists 0, the new 0, and both 0.

    Review list, most urgent first: 2
    Household  Old gal     K  Dry on  List  New gal     K  Dry on  List  Left waiting  Notes
    H1 Ames        161  4.50  -       no        200  5.00  -       no                  partial fill, reading, unexplained oil
    H3 Cyr         161  4.50  -       no        250  5.00  -       no                  partial fill, reading, unexplained oil

    On both delivery lists, and expected to last: none

    Ring for a reading: none
    """)
}

test "one high reading doesn't cancel a low one, though two do" with scenarios {
  // The round doesn't know H1's last reading. H3 is on the whole list, but can be dropped.
  office = SteadyOffice {
    cold: 40,
    households: [
      "H1,Ames,250,2026-12-01,250,8", "H2,Baptiste,250,2026-12-01,250,8",
      "H3,Cyr,250,2026-12-01,185,8",
    ],
    readings: [
      "H1,2026-12-20,20", "H1,2026-12-21,200", "H1,2026-12-23,195", "H2,2026-12-20,20",
      "H2,2026-12-21,200", "H2,2026-12-22,195",
    ],
  }

  office.expect_review(on: "2026-12-22", top: 1, report: """
    Round of 2026-12-22, with the next on 2026-12-29
    Of 3 households, the old version lists 0, the new 1, and both 0.

    Review list, most urgent first: 1 of 2
    Household  Old gal     K  Dry on  List  New gal     K  Dry on  List  Left waiting  Notes
    H1 Ames        145  8.00  -       no        195  8.00  -       no                  reading, unexplained oil

    On both delivery lists, and expected to last: none
    """)
}

test "those within half their burn of running dry are rung, lowest first" with scenarios {
  // H2 has a tenth of a gallon too much, H4 is listed, and H3 ties with H5.
  office = SteadyOffice {
    cold: 40,
    households: [
      "H1,Ames,250,2026-12-01,204,5", "H2,Baptiste,250,2026-12-01,204.1,5",
      "H3,Cyr,250,2026-12-01,190,5", "H4,Dang,250,2026-12-01,181.3,5",
      "H5,Eaton,250,2026-12-01,190,5", "H6,Farah,250,2026-12-13,100,5",
    ],
  }

  office.expect_review(on: "2026-12-11", ring: true, report: """
    Round of 2026-12-11, with the next on 2026-12-18
    Of 5 households, the old version lists 0, the new 1, and both 0.

    Review list, most urgent first: 1
    Household  Old gal     K  Dry on  List  New gal     K  Dry on  List  Left waiting  Notes
    H4 Dang        101  5.00  -       no        101  5.00  -       yes

    On both delivery lists, and expected to last: none

    Not yet open
    H6 Farah  opens 2026-12-13

    Ring for a reading: 3
    Household  New gal  Last known
    H3 Cyr         110  2026-12-01
    H5 Eaton       110  2026-12-01
    H1 Ames        124  2026-12-01
    """)
}

test "a reading is a known level for the reserve, for top-ups and for ringing" with scenarios {
  // H1 just keeps its reserve, H3 was read today, and H5's delivery is a top-up.
  office = SteadyOffice {
    cold: 40,
    households: [
      "H1,Ames,250,2026-12-01,250,4", "H2,Baptiste,250,2026-12-01,250,4",
      "H3,Cyr,250,2026-12-01,250,2.5", "H4,Dang,250,2026-12-01,250,2.5",
      "H5,Eaton,250,2026-12-01,150,4",
    ],
    slips: ["S1,H5,2026-12-10,2026-12-10,40,partial"],
    readings: [
      "H1,2026-12-11,106", "H2,2026-12-11,105", "H3,2026-12-11,160", "H4,2026-12-10,176",
      "H5,2026-12-09,230",
    ],
  }

  office.expect_review(on: "2026-12-11", ring: true, report: """
    Round of 2026-12-11, with the next on 2026-12-18
    Of 5 households, the old version lists 0, the new 1, and both 0.

    Review list, most urgent first: 3
    Household    Old gal     K  Dry on      List  New gal     K  Dry on  List  Left waiting  Notes
    H3 Cyr            90  2.50  2026-12-16  no        160  2.50  -       no    by BOTH       reading, unexplained oil
    H4 Dang           90  2.50  2026-12-16  no        160  2.50  -       no    by BOTH       reading, unexplained oil
    H2 Baptiste      150  4.00  -           no        105  4.00  -       yes                 reading

    On both delivery lists, and expected to last: none

    Ring for a reading: 1
    Household  New gal  Last known
    H4 Dang        160  2026-12-10
    """)
}

test "--top drops the least urgent, and their width with them" with scenarios {
  office = SteadyOffice {
    cold: 40,
    households: [
      "H1,Ames,250,2026-12-01,170,5.00", "H2,Baptiste-Leclair,250,2026-12-01,178,5.00",
      "H3,Cyr,250,2026-12-01,100,5.00", "H4,Dang,250,2026-12-01,150,5.00",
      "H5,Eaton,250,2026-12-01,175,5.00",
    ],
  }

  office.expect_review(on: "2026-12-11", top: 3, report: """
    Round of 2026-12-11, with the next on 2026-12-18
    Of 5 households, the old version lists 1, the new 5, and both 1.

    Review list, most urgent first: 3 of 5
    Household  Old gal     K  Dry on      List  New gal     K  Dry on      List  Left waiting  Notes
    H3 Cyr          20  5.00  2026-12-13  yes        20  5.00  2026-12-13  yes
    H4 Dang         70  5.00  -           no         70  5.00  -           yes
    H1 Ames         90  5.00  -           no         90  5.00  -           yes

    On both delivery lists, and expected to last: none
    """)

  office.expect_review(on: "2026-12-11", top: 5, report: """
    Round of 2026-12-11, with the next on 2026-12-18
    Of 5 households, the old version lists 1, the new 5, and both 1.

    Review list, most urgent first: 5
    Household            Old gal     K  Dry on      List  New gal     K  Dry on      List  Left waiting  Notes
    H3 Cyr                    20  5.00  2026-12-13  yes        20  5.00  2026-12-13  yes
    H4 Dang                   70  5.00  -           no         70  5.00  -           yes
    H1 Ames                   90  5.00  -           no         90  5.00  -           yes
    H5 Eaton                  95  5.00  -           no         95  5.00  -           yes
    H2 Baptiste-Leclair       98  5.00  -           no         98  5.00  -           yes

    On both delivery lists, and expected to last: none
    """)
}

test "--top breaks a tie by the order of the records" with scenarios {
  office = SteadyOffice {
    cold: 40,
    households: [
      "H9,Ibarra,250,2026-12-01,160,5.00", "H2,Baptiste,250,2026-12-01,160,5.00",
      "H5,Eaton,250,2026-12-01,160,5.00", "H7,Gagnon,250,2026-12-01,250,5.00",
    ],
    readings: ["H7,2026-12-10,40"],
  }

  office.expect_review(on: "2026-12-11", top: 3, report: """
    Round of 2026-12-11, with the next on 2026-12-18
    Of 4 households, the old version lists 0, the new 4, and both 0.

    Review list, most urgent first: 3 of 4
    Household    Old gal     K  Dry on  List  New gal     K  Dry on      List  Left waiting  Notes
    H7 Gagnon        170  5.00  -       no         32  5.00  2026-12-14  yes   by OLD        reading
    H9 Ibarra         80  5.00  -       no         80  5.00  -           yes
    H2 Baptiste       80  5.00  -       no         80  5.00  -           yes

    On both delivery lists, and expected to last: none
    """)
}

test "--top leaves the counts and the other sections whole" with scenarios {
  office = SteadyOffice {
    cold: 40,
    households: [
      "H1,Ames,250,2026-12-01,140,5.00", "H2,Baptiste,250,2026-12-01,142,5.00",
      "H3,Cyr,250,2026-12-01,170,5.00", "H4,Dang,250,2026-12-01,150,5.00",
      "H5,Eaton,250,2026-12-01,200,5.00", "H6,Farah,250,2026-12-01,190,5.00",
      "H7,Gagnon,250,2026-12-14,100,5.00", "H8,Hale,250,2026-12-15,100,5.00",
    ],
  }

  office.expect_review(on: "2026-12-11", top: 1, ring: true, report: """
    Round of 2026-12-11, with the next on 2026-12-18
    Of 6 households, the old version lists 2, the new 4, and both 2.

    Review list, most urgent first: 1 of 2
    Household  Old gal     K  Dry on  List  New gal     K  Dry on  List  Left waiting  Notes
    H4 Dang         70  5.00  -       no         70  5.00  -       yes

    On both delivery lists, and expected to last: 2
    Household    Old gal     K  Dry on  List  New gal     K  Dry on  List  Left waiting  Notes
    H1 Ames           60  5.00  -       yes        60  5.00  -       yes
    H2 Baptiste       62  5.00  -       yes        62  5.00  -       yes

    Not yet open
    H7 Gagnon  opens 2026-12-14
    H8 Hale    opens 2026-12-15

    Ring for a reading: 2
    Household  New gal  Last known
    H6 Farah       110  2026-12-01
    H5 Eaton       120  2026-12-01
    """)
}

test "--top leaves an empty list as it is" with scenarios {
  office = SteadyOffice { cold: 40, households: ["H1,Ames,250,2026-12-01,250,5.00"] }

  office.expect_review(on: "2026-12-11", top: 1000000, report: """
    Round of 2026-12-11, with the next on 2026-12-18
    Of 1 household, the old version lists 0, the new 0, and both 0.

    Review list, most urgent first: none

    On both delivery lists, and expected to last: none
    """)
}

test "--top never drops a dry date or unexplained oil" with scenarios {
  // H1 and H2 have a dry date from one version each. H4 and H5 come before H3 on the whole list.
  office = SteadyOffice {
    cold: 40,
    households: [
      "H1,Ames,250,2026-12-01,110,5", "H2,Baptiste,250,2026-12-01,210,5",
      "H3,Cyr,250,2026-12-01,110,5", "H4,Dang,250,2026-12-01,230,5",
      "H5,Eaton,250,2026-12-01,240,5",
    ],
    slips: ["S1,H1,2026-12-11,2026-12-11,100,partial", "S2,H3,2026-12-11,2026-12-11,100,partial"],
    absences: ["H2,2026-12-02,2026-12-11"],
    readings: ["H3,2026-12-21,250"],
  }

  office.expect_review(on: "2026-12-21", top: each(1, 2, 3), report: """
    Round of 2026-12-21, with the next on 2026-12-28
    Of 5 households, the old version lists 1, the new 4, and both 1.

    Review list, most urgent first: 3 of 5
    Household    Old gal     K  Dry on      List  New gal     K  Dry on      List  Left waiting  Notes
    H1 Ames          161  4.50  -           no         50  5.00  2026-12-27  yes   by OLD        partial fill
    H2 Baptiste       50  5.00  2026-12-27  yes        70  5.00  -           yes                 absence
    H3 Cyr           161  4.50  -           no        250  5.00  -           no                  partial fill, reading, unexplained oil

    On both delivery lists, and expected to last: none
    """)
}

test "--top is a whole number from 1 to 1,000,000, and only for review" with scenarios {
  with_example(() => {
    for top in ["0", "1000001", "2.5", "-1", "1,000", "ten", "99999999999999999999", ""] {
      ran = run_command("review example --on 2027-01-11 --top {top}")
      expect ran.exit_code == 2 and ran.stdout == "" and ran.stderr.contains("--top")
    }

    for command in ["replay", "invent winter"] {
      expect run_command("{command} --top 3") == refused(2, "unknown option --top (see --help)")
    }

    expect run_command("review --help").stdout.contains("--top N")
  })
}

test "a winter is replayed" with scenarios {
  with_example(() => {
    expect run_command("replay") == CommandResult { stdout: expected_replay.utf8_lossy() }
    expect run_command("replay --ring") == CommandResult { stdout: expected_ringing.utf8_lossy() }
    expect run_command("replay --households 0").exit_code == 2
  })
}

test "README.md quotes what the program prints" {
  quoted = readme.utf8_lossy()
  for line in expected_review.utf8_lossy().lines() { expect quoted.contains(line) }
  for line in expected_replay.utf8_lossy().lines().last_items(3) { expect quoted.contains(line) }
  for line in expected_ringing.utf8_lossy().lines().last_items(2) { expect quoted.contains(line) }
}

test "README.md's round goes from ringing to review as it says" with scenarios {
  quoted = readme.utf8_lossy().replace("\n    ", "\n")
  with_example(() => {
    asked =
      run_command("review example --on 2027-01-04 --ring").stdout.lines().last_items(3).join("\n")
    expect asked.starts_with("Ring for a reading: 1") and quoted.contains(asked)

    answer = "household,date,gallons\nH6,2027-01-04,31.2\n"
    write_file("example/readings.csv", answer)
    ran = run_command("review example --on 2027-01-04")
    expect ran.exit_code == 0 and quoted.contains(answer) and quoted.contains(ran.stdout)
  })
}

test "README.md's shorter list is as it says" with scenarios {
  quoted = readme.utf8_lossy().replace("\n    ", "\n")
  with_example(() => {
    command = "review example --on 2027-01-04 --top 3"
    ran = run_command(command)
    expect ran.exit_code == 0 and quoted.contains(command) and quoted.contains(ran.stdout)

    heading = "Review list, most urgent first: 2 of 4\n"
    expect run_command("review example --on 2027-01-04 --top 1").stdout.contains(heading)
    expect quoted.contains(heading)
  })
}

test "invented records can be reviewed, and never replace real ones" with scenarios {
  with_example(() => {
    expect run_command("invent winter --households 5") == CommandResult {}
    expect read_file("winter/readings.csv") is none
    expect run_command("invent other --ring") == refused(2, "unknown option --ring (see --help)")
    expect run_command("review winter --on 2027-01-25").stdout.contains("Of 5 households")
    expect run_command("invent example") == refused(3, "can't make example: it already exists")
    expect run_command("review example --on 2027-01-11").stdout == expected_review.utf8_lossy()
  })
}
