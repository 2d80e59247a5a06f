// The rate that the new version learns from fills.
import server/scenarios
import ./steady_office { SteadyOffice }

test "a low opening gauge doesn't hide a home" with scenarios {
  // There were really 100 gallons at the opening.
  office = SteadyOffice {
    cold: 40,
    households: ["H1,Ames,250,2026-12-01,70,5"],
    slips: ["S1,H1,2026-12-01,2026-12-01,150,full", "S2,H1,2026-12-21,2026-12-21,50,partial"],
  }

  office.expect_review(on: "2027-01-03", report: """
    Round of 2027-01-03, with the next on 2027-01-10
    Of 1 household, the old version lists 0, the new 1, and both 0.

    Review list, most urgent first: 1
    Household  Old gal     K  Dry on  List  New gal     K  Dry on      List  Left waiting  Notes
    H1 Ames        180  7.50  -       no         36  5.00  2027-01-07  yes   by OLD        partial fill

    On both delivery lists, and expected to last: none
    """)
}

test "only a span of 1,500 degree days can slow the rate, though any can speed it up"
    with scenarios {
  // H1's span is 1,500, H2's is 1,490 for its day away, and H3's is 500.
  office = SteadyOffice {
    cold: 50,
    households: [
      "H1,Ames,250,2026-12-01,250,5", "H2,Baptiste,250,2026-12-01,250,5",
      "H3,Cyr,250,2026-12-21,250,5",
    ],
    slips: [
      "S1,H1,2026-12-31,2026-12-31,200,full", "S2,H2,2026-12-31,2026-12-31,200,full",
      "S3,H3,2026-12-31,2026-12-31,125,full",
    ],
    absences: ["H2,2026-12-04,2026-12-04"],
  }

  office.expect_review(on: "2027-01-25", report: """
    Round of 2027-01-25, with the next on 2027-02-01
    Of 3 households, the old version lists 3, the new 3, and both 3.

    Review list, most urgent first: 3
    Household    Old gal     K  Dry on      List  New gal     K  Dry on      List  Left waiting  Notes
    H2 Baptiste       50  6.25  2027-01-31  yes         0  5.00  2027-01-25  yes                 absence
    H3 Cyr             0  4.50  2027-01-25  yes         0  4.00  2027-01-25  yes
    H1 Ames           50  6.25  2027-01-31  yes        82  7.50  -           yes

    On both delivery lists, and expected to last: none
    """)
}

test "a home that stood dry isn't taken for a thrifty one" with scenarios {
  office = SteadyOffice {
    cold: 40,
    households: ["H1,Ames,250,2026-12-01,250,5"],
    slips: ["S1,H1,2027-01-22,2027-01-22,250,full"],
  }

  office.expect_review(on: "2027-02-16", report: """
    Round of 2027-02-16, with the next on 2027-02-23
    Of 1 household, the old version lists 0, the new 1, and both 0.

    Review list, most urgent first: 1
    Household  Old gal     K  Dry on  List  New gal     K  Dry on      List  Left waiting  Notes
    H1 Ames         99  6.66  -       no         50  5.00  2027-02-22  yes   by OLD

    On both delivery lists, and expected to last: none
    """)
}

test "no span slows the rate if it counts a fill of nine tenths of the tank" with scenarios {
  // H2's fill is just too small, H3's begins its span, and H4's comes on two slips.
  office = SteadyOffice {
    cold: 40,
    households: [
      "H1,Ames,250,2026-12-01,250,5", "H2,Baptiste,250,2026-12-01,250,5",
      "H3,Cyr,250,2026-12-01,10,5", "H4,Dang,250,2026-12-01,250,5",
    ],
    slips: [
      "S1,H1,2027-01-10,2027-01-10,225,full", "S2,H2,2027-01-10,2027-01-10,224.9,full",
      "S3,H3,2026-12-02,2026-12-02,248,full", "S4,H3,2027-01-11,2027-01-11,200,full",
      "S5,H4,2027-01-10,2027-01-10,100,partial", "S6,H4,2027-01-10,2027-01-10,125,full",
    ],
  }

  office.expect_review(on: "2027-02-19", report: """
    Round of 2027-02-19, with the next on 2027-02-26
    Of 4 households, the old version lists 4, the new 4, and both 4.

    Review list, most urgent first: 4
    Household    Old gal     K  Dry on      List  New gal     K  Dry on      List  Left waiting  Notes
    H1 Ames            0  6.06  2027-02-19  yes         0  5.00  2027-02-19  yes
    H2 Baptiste        0  6.06  2027-02-19  yes        22  7.11  2027-02-22  yes
    H3 Cyr             0  5.63  2027-02-19  yes        55  8.00  -           yes
    H4 Dang           36  7.50  2027-02-25  yes         0  5.00  2027-02-19  yes                 partial fill

    On both delivery lists, and expected to last: none
    """)
}

test "a run-out keeps a span from slowing the rate" with scenarios {
  // H2 had a tenth of a gallon left.
  office = SteadyOffice {
    cold: 40,
    households: ["H1,Ames,250,2026-12-01,100,5", "H2,Baptiste,250,2026-12-01,100,5"],
    slips: [
      "S1,H1,2026-12-23,2026-12-23,150,partial", "S2,H1,2027-01-10,2027-01-10,200,full",
      "S3,H2,2026-12-23,2026-12-23,150,partial", "S4,H2,2027-01-10,2027-01-10,200,full",
    ],
    readings: ["H1,2026-12-21,0", "H2,2026-12-21,0.1"],
  }

  office.expect_review(on: "2027-02-09", ring: true, report: """
    Round of 2027-02-09, with the next on 2027-02-16
    Of 2 households, the old version lists 2, the new 1, and both 1.

    Review list, most urgent first: 2
    Household    Old gal     K  Dry on      List  New gal     K  Dry on      List  Left waiting  Notes
    H1 Ames            0  4.52  2027-02-09  yes        10  5.00  2027-02-10  yes                 partial fill, reading
    H2 Baptiste        0  4.52  2027-02-09  yes        97  7.99  -           no    by NEW        partial fill, reading

    On both delivery lists, and expected to last: none

    Ring for a reading: 1
    Household    New gal  Last known
    H2 Baptiste       97  2027-01-10
    """)
}

test "a span with seven days away may speed the rate up, but not slow it" with scenarios {
  // H2 has just six, since two of its absences overlap and its fill's day isn't counted. H3's seven
  // are apart, and H4's span speeds its rate up.
  office = SteadyOffice {
    cold: 40,
    households: [
      "H1,Ames,250,2026-12-01,250,5", "H2,Baptiste,250,2026-12-21,250,5",
      "H3,Cyr,250,2026-12-21,250,5", "H4,Dang,250,2026-12-21,250,10",
    ],
    slips: [
      "S1,H1,2027-01-30,2027-01-30,180,full", "S2,H2,2027-01-30,2027-01-30,220,full",
      "S3,H3,2027-01-30,2027-01-30,220,full", "S4,H4,2027-01-30,2027-01-30,220,full",
    ],
    absences: [
      "H1,2026-12-01,2027-01-29", "H2,2026-12-24,2026-12-27", "H2,2026-12-26,2026-12-28",
      "H2,2027-01-29,2027-01-30", "H3,2026-12-24,2026-12-28", "H3,2027-01-28,2027-01-29",
      "H4,2026-12-24,2026-12-30",
    ],
  }

  office.expect_review(on: "2027-02-25", ring: true, report: """
    Round of 2027-02-25, with the next on 2027-03-04
    Of 4 households, the old version lists 0, the new 2, and both 0.

    Review list, most urgent first: 2
    Household  Old gal     K  Dry on  List  New gal     K  Dry on      List  Left waiting  Notes
    H1 Ames        111  7.50  -       no         42  5.00  2027-03-02  yes   by OLD        absence
    H3 Cyr          80  6.14  -       no         42  5.00  2027-03-02  yes   by OLD        absence

    On both delivery lists, and expected to last: none

    Ring for a reading: 2
    Household    New gal  Last known
    H4 Dang           99  2027-01-30
    H2 Baptiste      100  2027-01-30
    """)
}

test "a rate is at least half the starting one, is padded if short, and forgets old fills"
    with scenarios {
  // H1 seems to burn next to nothing, H2's span is one day, and H3's begins at its first fill.
  office = SteadyOffice {
    cold: 40,
    weather_days: 104,
    households: [
      "H1,Ames,100,2026-12-01,100,10", "H2,Baptiste,250,2027-01-20,250,5",
      "H3,Cyr,250,2026-12-01,250,5",
    ],
    slips: [
      "S1,H1,2027-01-10,2027-01-10,10,full", "S2,H2,2027-01-21,2027-01-21,23,full",
      "S3,H3,2026-12-11,2026-12-11,200,full", "S4,H3,2026-12-31,2026-12-31,100,full",
      "S5,H3,2027-01-20,2027-01-20,100,full",
    ],
  }

  office.expect_review(on: "2027-02-12", next: "2027-03-14", report: """
    Round of 2027-02-12, with the next on 2027-03-14
    Of 3 households, the old version lists 2, the new 3, and both 2.

    Review list, most urgent first: 3
    Household    Old gal      K  Dry on      List  New gal      K  Dry on      List  Left waiting  Notes
    H2 Baptiste       15   3.75  2027-02-13  yes        30   4.00  2027-02-14  yes
    H1 Ames           12  15.00  2027-02-16  yes        34  20.00  2027-02-28  yes
    H3 Cyr           115   6.82  2027-03-03  no        135   8.00  2027-03-10  yes   by OLD

    On both delivery lists, and expected to last: none
    """)
}
