// Which slips count, and in what order the old version is given them.
import server/scenarios { CommandResult, run_command, write_file }
import ./steady_office { SteadyOffice }

test "equal deliveries both count if their digits or their dates differ" with scenarios {
  office = SteadyOffice {
    cold: 40,
    households: ["H1,Ames,250,2026-12-01,20,5", "H2,Baptiste,250,2026-12-01,20,5"],
    slips: [
      "S101,H1,2026-12-02,2026-12-02,100,partial", "S102,H1,2026-12-02,2026-12-02,100,partial",
      "A7,H2,2026-12-02,2026-12-02,100,partial", "B7,H2,2026-12-03,2026-12-03,100,partial",
    ],
  }

  office.expect_review(on: "2026-12-23", report: """
    Round of 2026-12-23, with the next on 2026-12-30
    Of 2 households, the old version lists 2, the new 2, and both 2.

    Review list, most urgent first: 2
    Household    Old gal     K  Dry on      List  New gal     K  Dry on      List  Left waiting  Notes
    H2 Baptiste        0  2.81  2026-12-23  yes        44  5.00  2026-12-28  yes                 partial fill
    H1 Ames           26  3.75  2026-12-25  yes        44  5.00  2026-12-28  yes                 partial fill

    On both delivery lists, and expected to last: none
    """)
}

test "the old version posts S99 before S100, and A200 before B7" with scenarios {
  // It learns only from a day's first slip, which should be the partial one in each home.
  office = SteadyOffice {
    cold: 40,
    households: [
      "H1,Ames,250,2026-12-01,250,5", "H2,Baptiste,250,2026-12-01,250,5",
      "H3,Cyr,250,2026-12-01,250,5",
    ],
    slips: [
      "S100,H1,2026-12-21,2026-12-21,20,full", "S99,H1,2026-12-21,2026-12-21,140,partial",
      "1000,H2,2026-12-21,2026-12-21,20,full", "999,H2,2026-12-21,2026-12-21,140,partial",
      "B7,H3,2026-12-21,2026-12-21,20,full", "A200,H3,2026-12-21,2026-12-21,140,partial",
    ],
  }

  office.expect_review(on: "2027-01-18", report: """
    Round of 2027-01-18, with the next on 2027-01-25
    Of 3 households, the old version lists 3, the new 3, and both 3.

    Review list, most urgent first: 3
    Household    Old gal     K  Dry on      List  New gal     K  Dry on      List  Left waiting  Notes
    H1 Ames           41  5.36  2027-01-23  yes        26  5.00  2027-01-21  yes                 partial fill
    H2 Baptiste       41  5.36  2027-01-23  yes        26  5.00  2027-01-21  yes                 partial fill
    H3 Cyr            41  5.36  2027-01-23  yes        26  5.00  2027-01-21  yes                 partial fill

    On both delivery lists, and expected to last: none
    """)
}

test "a spreadsheet's copies of a slip count once, from the earliest to arrive" with scenarios {
  // The round doesn't know H2's slip yet.
  office = SteadyOffice {
    cold: 40,
    households: ["H1,Ames,250,2026-12-01,100,5", "H2,Baptiste,250,2026-12-01,100,5"],
  }

  slips = """
    Supplier, Fill ,GALLONS,Number,Household,Delivered,Received
    Acme,partial,100,s101,H1,2026-12-06,2026-12-30
    ,,,,,,
    Acme,partial,100, S101 ,H1,2026-12-06,2026-12-09
    "Acme, Inc.",partial,100.0,S101,H1,2026-12-06,2026-12-12
    Acme,full,190,S102,H2,2026-12-06,2026-12-22
    """
  report = """
    Round of 2026-12-21, with the next on 2026-12-28
    Of 2 households, the old version lists 1, the new 2, and both 1.

    Review list, most urgent first: 2
    Household    Old gal     K  Dry on      List  New gal     K  Dry on      List  Left waiting  Notes
    H2 Baptiste        0  5.00  2026-12-21  yes         0  5.00  2026-12-21  yes
    H1 Ames          133  4.10  -           no         40  5.00  2026-12-25  yes   by OLD        partial fill, late slip

    On both delivery lists, and expected to last: none
    """

  office.run(() => {
    write_file("office/slips.csv", "{slips}\n".replace("\n", "\r\n"))
    expect run_command("review office --on 2026-12-21") == CommandResult { stdout: "{report}\n" }
  })
}
