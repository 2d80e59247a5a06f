// What top-ups and readings do to the level in a tank.
import server/scenarios
import ./steady_office { SteadyOffice }

test "a top-up just after a fill doesn't empty the tank" with scenarios {
  office = SteadyOffice {
    cold: 40,
    households: ["H1,Ames,250,2026-12-01,100,5"],
    slips: ["S1,H1,2026-12-01,2026-12-01,150,full", "S2,H1,2026-12-04,2026-12-04,25,partial"],
  }

  office.expect_review(on: "2026-12-06", report: """
    Round of 2026-12-06, with the next on 2026-12-13
    Of 1 household, the old version lists 0, the new 0, and both 0.

    Review list, most urgent first: none

    On both delivery lists, and expected to last: none
    """)
}

test "a top-up is at most a fifth of the tank, and under 300 degree days after a known level"
    with scenarios {
  // H2's delivery is just too large, and H3's is just too late.
  office = SteadyOffice {
    cold: 50,
    households: [
      "H1,Ames,250,2026-12-01,250,10", "H2,Baptiste,250,2026-12-01,250,10",
      "H3,Cyr,250,2026-12-01,250,10",
    ],
    slips: [
      "S1,H1,2026-12-06,2026-12-06,50,partial", "S2,H2,2026-12-06,2026-12-06,50.1,partial",
      "S3,H3,2026-12-07,2026-12-07,50,partial",
    ],
  }

  office.expect_review(on: "2027-01-15", report: """
    Round of 2027-01-15, with the next on 2027-01-22
    Of 3 households, the old version lists 3, the new 3, and both 3.

    Review list, most urgent first: 3
    Household    Old gal     K  Dry on      List  New gal      K  Dry on      List  Left waiting  Notes
    H1 Ames            0  7.50  2027-01-15  yes        25  10.00  2027-01-19  yes                 partial fill
    H2 Baptiste        0  7.50  2027-01-15  yes         0  10.00  2027-01-15  yes                 partial fill
    H3 Cyr             6  8.00  2027-01-15  yes         0  10.00  2027-01-15  yes                 partial fill

    On both delivery lists, and expected to last: none
    """)
}

test "a reading is the level on its morning" with scenarios {
  // H1's lowest counts, H2's comes before a delivery, H3's after one, and H4's after the round.
  office = SteadyOffice {
    cold: 40,
    households: [
      "H1,Ames,250,2026-12-01,250,5", "H2,Baptiste,250,2026-12-01,200,5",
      "H3,Cyr,250,2026-12-01,100,5", "H4,Dang,250,2026-12-01,100,5",
    ],
    slips: ["S1,H2,2026-12-09,2026-12-09,50,partial", "S2,H3,2026-12-06,2026-12-11,50,partial"],
    readings: [
      "H1,2026-12-09,90", "H1,2026-12-09,60", "H1,2026-12-09,75", "H2,2026-12-09,0",
      "H3,2026-12-09,70", "H4,2026-12-12,200",
    ],
  }

  office.expect_review(on: "2026-12-11", report: """
    Round of 2026-12-11, with the next on 2026-12-18
    Of 4 households, the old version lists 1, the new 4, and both 1.

    Review list, most urgent first: 4
    Household    Old gal     K  Dry on      List  New gal     K  Dry on      List  Left waiting  Notes
    H4 Dang           20  5.00  2026-12-13  yes        20  5.00  2026-12-13  yes
    H2 Baptiste      236  5.70  -           no         34  5.00  2026-12-15  yes   by OLD        partial fill, reading
    H1 Ames          170  5.00  -           no         44  5.00  2026-12-16  yes   by OLD        reading
    H3 Cyr           250  6.50  -           no         54  5.00  2026-12-17  yes   by OLD        partial fill, late slip, reading

    On both delivery lists, and expected to last: none
    """)
}

test "a reading is a known level for the reserve, for top-ups and for ringing" with scenarios {
  // H1 just keeps its reserve, H3 was read today, and H5's delivery is a top-up.
  office = SteadyOffice {
    cold: 40,
    households: [
      "H1,Ames,250,2026-12-01,250,4", "H2,Baptiste,250,2026-12-01,250,4",
      "H3,Cyr,250,2026-12-01,250,2.5", "H4,Dang,250,2026-12-01,250,2.5",
      "H5,Eaton,250,2026-12-01,150,4",
    ],
    slips: ["S1,H5,2026-12-10,2026-12-10,40,partial"],
    readings: [
      "H1,2026-12-11,106", "H2,2026-12-11,105", "H3,2026-12-11,160", "H4,2026-12-10,176",
      "H5,2026-12-09,230",
    ],
  }

  office.expect_review(on: "2026-12-11", ring: true, report: """
    Round of 2026-12-11, with the next on 2026-12-18
    Of 5 households, the old version lists 0, the new 1, and both 0.

    Review list, most urgent first: 3
    Household    Old gal     K  Dry on      List  New gal     K  Dry on  List  Left waiting  Notes
    H3 Cyr            90  2.50  2026-12-16  no        160  2.50  -       no    by BOTH       reading, unexplained oil
    H4 Dang           90  2.50  2026-12-16  no        160  2.50  -       no    by BOTH       reading, unexplained oil
    H2 Baptiste      150  4.00  -           no        105  4.00  -       yes                 reading

    On both delivery lists, and expected to last: none

    Ring for a reading: 1
    Household  New gal  Last known
    H4 Dang        160  2026-12-10
    """)
}
