// Households that only a reading keeps from a dry date.
import server/scenarios
import ./steady_office { SteadyOffice }

test "unexplained oil is reviewed, though nobody lists it" with scenarios {
  // H2 would just last without its reading.
  office = SteadyOffice {
    cold: 40,
    households: [
      "H1,Ames,250,2026-12-01,110,5", "H2,Baptiste,250,2026-12-01,120,5",
      "H3,Cyr,250,2026-12-01,110,5",
    ],
    slips: [
      "S1,H1,2026-12-11,2026-12-11,100,partial", "S2,H2,2026-12-11,2026-12-11,100,partial",
      "S3,H3,2026-12-11,2026-12-11,100,partial",
    ],
    readings: ["H1,2026-12-21,200", "H2,2026-12-21,200", "H3,2026-12-21,250"],
  }

  office.expect_review(on: "2026-12-21", ring: true, report: """
    Round of 2026-12-21, with the next on 2026-12-28
    Of 3 households, the old version lists 0, the new 0, and both 0.

    Review list, most urgent first: 2
    Household  Old gal     K  Dry on  List  New gal     K  Dry on  List  Left waiting  Notes
    H1 Ames        161  4.50  -       no        200  5.00  -       no                  partial fill, reading, unexplained oil
    H3 Cyr         161  4.50  -       no        250  5.00  -       no                  partial fill, reading, unexplained oil

    On both delivery lists, and expected to last: none

    Ring for a reading: none
    """)
}

test "one high reading doesn't cancel a low one, though two do" with scenarios {
  // The round doesn't know H1's last reading. H3 is on the whole list, but can be dropped.
  office = SteadyOffice {
    cold: 40,
    households: [
      "H1,Ames,250,2026-12-01,250,8", "H2,Baptiste,250,2026-12-01,250,8",
      "H3,Cyr,250,2026-12-01,185,8",
    ],
    readings: [
      "H1,2026-12-20,20", "H1,2026-12-21,200", "H1,2026-12-23,195", "H2,2026-12-20,20",
      "H2,2026-12-21,200", "H2,2026-12-22,195",
    ],
  }

  office.expect_review(on: "2026-12-22", top: 1, report: """
    Round of 2026-12-22, with the next on 2026-12-29
    Of 3 households, the old version lists 0, the new 1, and both 0.

    Review list, most urgent first: 1 of 2
    Household  Old gal     K  Dry on  List  New gal     K  Dry on  List  Left waiting  Notes
    H1 Ames        145  8.00  -       no        195  8.00  -       no                  reading, unexplained oil

    On both delivery lists, and expected to last: none
    """)
}
