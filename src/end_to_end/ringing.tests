// Whom `review --ring` says to ring.
import server/scenarios
import ./steady_office { SteadyOffice }

test "those within half their burn of running dry are rung, lowest first" with scenarios {
  // H2 has a tenth of a gallon too much, H4 is listed, and H3 ties with H5.
  office = SteadyOffice {
    cold: 40,
    households: [
      "H1,Ames,250,2026-12-01,204,5", "H2,Baptiste,250,2026-12-01,204.1,5",
      "H3,Cyr,250,2026-12-01,190,5", "H4,Dang,250,2026-12-01,181.3,5",
      "H5,Eaton,250,2026-12-01,190,5", "H6,Farah,250,2026-12-13,100,5",
    ],
  }

  office.expect_review(on: "2026-12-11", ring: true, report: """
    Round of 2026-12-11, with the next on 2026-12-18
    Of 5 households, the old version lists 0, the new 1, and both 0.

    Review list, most urgent first: 1
    Household  Old gal     K  Dry on  List  New gal     K  Dry on  List  Left waiting  Notes
    H4 Dang        101  5.00  -       no        101  5.00  -       yes

    On both delivery lists, and expected to last: none

    Not yet open
    H6 Farah  opens 2026-12-13

    Ring for a reading: 3
    Household  New gal  Last known
    H3 Cyr         110  2026-12-01
    H5 Eaton       110  2026-12-01
    H1 Ames        124  2026-12-01
    """)
}
