// Whom `review --ring` says to ring.
import server/scenarios { CommandResult, run_command }
import ../samples { day }
import ./steady_office { SteadyOffice, write_rows }

test "those within half their burn of running dry are rung, lowest first" with scenarios {
  // H2 has a tenth of a gallon too much, H4 is listed, and H3 ties with H5.
  office = SteadyOffice {
    cold: 40,
    households: [
      "H1,Ames,250,2026-12-01,204,5", "H2,Baptiste,250,2026-12-01,204.1,5",
      "H3,Cyr,250,2026-12-01,190,5", "H4,Dang,250,2026-12-01,181.3,5",
      "H5,Eaton,250,2026-12-01,190,5", "H6,Farah,250,2026-12-13,100,5",
    ],
  }

  office.expect_review(on: "2026-12-11", ring: true, report: """
    Round of 2026-12-11, with the next on 2026-12-18
    Of 5 households, the old version lists 0, the new 1, and both 0.

    Review list, most urgent first: 1
    Household  Old gal     K  Dry on  List  New gal     K  Dry on  List  Left waiting  Notes
    H4 Dang        101  5.00  -       no        101  5.00  -       yes

    On both delivery lists, and expected to last: none

    Not yet open
    H6 Farah  opens 2026-12-13

    Ring for a reading: 3
    Household  New gal  Last known
    H3 Cyr         110  2026-12-01
    H5 Eaton       110  2026-12-01
    H1 Ames        124  2026-12-01
    """)
}

test "a long round's lists and calls go by each day's weather, in any order" with scenarios {
  office = SteadyOffice {
    cold: 40,
    households: [
      "H1,Ames,250,2026-12-01,150,5", "H2,Baptiste,250,2026-12-01,200,5",
      "H3,Cyr,250,2026-12-01,250,5",
    ],
  }

  highs_and_lows = ["30,20", "31,20", "80,60", "10,-10"]
  weather = List.filled_by(24, number => "{day(number - 31)},{highs_and_lows[number % 4]}")
  report = """
    Round of 2026-12-05, with the next on 2026-12-25
    Of 3 households, the old version lists 0, the new 2, and both 0.

    Review list, most urgent first: 2
    Household    Old gal     K  Dry on      List  New gal     K  Dry on      List  Left waiting  Notes
    H1 Ames          121  5.00  2026-12-21  no        121  5.00  2026-12-21  yes   by OLD
    H2 Baptiste      171  5.00  -           no        171  5.00  -           yes

    On both delivery lists, and expected to last: none

    Ring for a reading: 1
    Household  New gal  Last known
    H3 Cyr         221  2026-12-01
    """

  office.run(() => {
    write_rows(:weather, weather.reversed())
    expect run_command("review office --on 2026-12-05 --next 2026-12-25 --ring")
      == CommandResult { stdout: "{report}\n" }
  })
}
