// How readings speed the rate up.
import server/scenarios
import ./steady_office { SteadyOffice }

test "a reading can speed the rate up, 600 degree days after a known level" with scenarios {
  // H2's is a day too soon, H3's would slow the rate, and H4's has just 600 for its days away.
  office = SteadyOffice {
    cold: 40,
    households: [
      "H1,Ames,250,2026-12-01,250,5", "H2,Baptiste,250,2026-12-01,250,5",
      "H3,Cyr,250,2026-12-01,150,5", "H4,Dang,250,2026-12-01,250,5",
    ],
    slips: ["S1,H4,2026-12-13,2026-12-13,50,partial"],
    absences: ["H4,2026-12-03,2026-12-06"],
    readings: ["H1,2026-12-16,100", "H2,2026-12-15,100", "H3,2026-12-16,90", "H4,2026-12-17,100"],
  }

  office.expect_review(on: "2026-12-21", report: """
    Round of 2026-12-21, with the next on 2026-12-28
    Of 4 households, the old version lists 1, the new 4, and both 1.

    Review list, most urgent first: 4
    Household    Old gal     K  Dry on      List  New gal     K  Dry on      List  Left waiting  Notes
    H3 Cyr             0  5.00  2026-12-21  yes        50  5.00  2026-12-27  yes                 reading
    H4 Dang          206  7.30  -           no         46  3.00  2026-12-24  yes   by OLD        partial fill, absence, reading
    H1 Ames           90  5.00  -           no         50  4.00  2026-12-25  yes   by OLD        reading
    H2 Baptiste       90  5.00  -           no         52  5.00  2026-12-27  yes   by OLD        reading

    On both delivery lists, and expected to last: none
    """)
}

test "a second run-out doesn't take a home off the lists" with scenarios {
  // The homes are alike, but only H1 has reported its second run-out.
  office = SteadyOffice {
    cold: 40,
    households: ["H1,Ames,250,2026-12-01,200,8", "H2,Baptiste,250,2026-12-01,200,8"],
    slips: [
      "S1,H1,2026-12-21,2026-12-21,50,partial", "S2,H1,2027-01-06,2027-01-06,100,partial",
      "S3,H2,2026-12-21,2026-12-21,50,partial", "S4,H2,2027-01-06,2027-01-06,100,partial",
    ],
    readings: ["H1,2026-12-21,0", "H1,2027-01-06,0", "H2,2026-12-21,0"],
  }

  office.expect_review(on: "2027-01-11", report: """
    Round of 2027-01-11, with the next on 2027-01-18
    Of 2 households, the old version lists 0, the new 2, and both 0.

    Review list, most urgent first: 2
    Household    Old gal     K  Dry on  List  New gal     K  Dry on      List  Left waiting  Notes
    H1 Ames          228  9.20  -       no         50  4.00  2027-01-15  yes   by OLD        partial fill, reading
    H2 Baptiste      228  9.20  -       no         50  4.00  2027-01-15  yes   by OLD        partial fill, reading

    On both delivery lists, and expected to last: none
    """)
}

test "the rate is sought back through every span that may have stood dry, and no further"
    with scenarios {
  // H1 ran out three times. H2's last span only begins with a run-out, and H3's ends with a fill of
  // an empty tank.
  office = SteadyOffice {
    cold: 40,
    households: [
      "H1,Ames,250,2026-12-01,200,8", "H2,Baptiste,250,2026-12-01,200,8",
      "H3,Cyr,250,2026-12-01,200,8",
    ],
    slips: [
      "S1,H1,2026-12-21,2026-12-21,50,partial", "S2,H1,2027-01-06,2027-01-06,50,partial",
      "S3,H1,2027-01-22,2027-01-22,100,partial", "S4,H2,2026-12-21,2026-12-21,50,partial",
      "S5,H2,2027-01-06,2027-01-06,200,partial", "S6,H3,2026-12-21,2026-12-21,50,partial",
      "S7,H3,2027-01-08,2027-01-08,250,full",
    ],
    readings: [
      "H1,2026-12-21,0", "H1,2027-01-06,0", "H1,2027-01-22,0", "H2,2026-12-21,0", "H2,2027-01-06,0",
      "H2,2027-01-22,72", "H3,2026-12-21,0",
    ],
  }

  office.expect_review(on: "2027-01-27", report: """
    Round of 2027-01-27, with the next on 2027-02-03
    Of 3 households, the old version lists 0, the new 3, and both 0.

    Review list, most urgent first: 3
    Household    Old gal     K  Dry on  List  New gal     K  Dry on      List  Left waiting  Notes
    H2 Baptiste      156  9.00  -       no         32  5.00  2027-01-30  yes   by OLD        partial fill, reading
    H1 Ames          228  9.40  -       no         50  4.00  2027-01-31  yes   by OLD        partial fill, reading
    H3 Cyr           165  9.00  -       no         60  4.00  2027-02-01  yes   by OLD        partial fill, reading

    On both delivery lists, and expected to last: none
    """)
}
