// Whom `review --top` drops, and what it leaves alone.
import server/scenarios
import ./steady_office { SteadyOffice }

test "--top drops the least urgent, and their width with them" with scenarios {
  office = SteadyOffice {
    cold: 40,
    households: [
      "H1,Ames,250,2026-12-01,170,5.00", "H2,Baptiste-Leclair,250,2026-12-01,178,5.00",
      "H3,Cyr,250,2026-12-01,100,5.00", "H4,Dang,250,2026-12-01,150,5.00",
      "H5,Eaton,250,2026-12-01,175,5.00",
    ],
  }

  office.expect_review(on: "2026-12-11", top: 3, report: """
    Round of 2026-12-11, with the next on 2026-12-18
    Of 5 households, the old version lists 1, the new 5, and both 1.

    Review list, most urgent first: 3 of 5
    Household  Old gal     K  Dry on      List  New gal     K  Dry on      List  Left waiting  Notes
    H3 Cyr          20  5.00  2026-12-13  yes        20  5.00  2026-12-13  yes
    H4 Dang         70  5.00  -           no         70  5.00  -           yes
    H1 Ames         90  5.00  -           no         90  5.00  -           yes

    On both delivery lists, and expected to last: none
    """)

  office.expect_review(on: "2026-12-11", top: 5, report: """
    Round of 2026-12-11, with the next on 2026-12-18
    Of 5 households, the old version lists 1, the new 5, and both 1.

    Review list, most urgent first: 5
    Household            Old gal     K  Dry on      List  New gal     K  Dry on      List  Left waiting  Notes
    H3 Cyr                    20  5.00  2026-12-13  yes        20  5.00  2026-12-13  yes
    H4 Dang                   70  5.00  -           no         70  5.00  -           yes
    H1 Ames                   90  5.00  -           no         90  5.00  -           yes
    H5 Eaton                  95  5.00  -           no         95  5.00  -           yes
    H2 Baptiste-Leclair       98  5.00  -           no         98  5.00  -           yes

    On both delivery lists, and expected to last: none
    """)
}

test "--top breaks a tie by the order of the records" with scenarios {
  office = SteadyOffice {
    cold: 40,
    households: [
      "H9,Ibarra,250,2026-12-01,160,5.00", "H2,Baptiste,250,2026-12-01,160,5.00",
      "H5,Eaton,250,2026-12-01,160,5.00", "H7,Gagnon,250,2026-12-01,250,5.00",
    ],
    readings: ["H7,2026-12-10,40"],
  }

  office.expect_review(on: "2026-12-11", top: 3, report: """
    Round of 2026-12-11, with the next on 2026-12-18
    Of 4 households, the old version lists 0, the new 4, and both 0.

    Review list, most urgent first: 3 of 4
    Household    Old gal     K  Dry on  List  New gal     K  Dry on      List  Left waiting  Notes
    H7 Gagnon        170  5.00  -       no         32  5.00  2026-12-14  yes   by OLD        reading
    H9 Ibarra         80  5.00  -       no         80  5.00  -           yes
    H2 Baptiste       80  5.00  -       no         80  5.00  -           yes

    On both delivery lists, and expected to last: none
    """)
}

test "--top leaves the counts and the other sections whole" with scenarios {
  office = SteadyOffice {
    cold: 40,
    households: [
      "H1,Ames,250,2026-12-01,140,5.00", "H2,Baptiste,250,2026-12-01,142,5.00",
      "H3,Cyr,250,2026-12-01,170,5.00", "H4,Dang,250,2026-12-01,150,5.00",
      "H5,Eaton,250,2026-12-01,200,5.00", "H6,Farah,250,2026-12-01,190,5.00",
      "H7,Gagnon,250,2026-12-14,100,5.00", "H8,Hale,250,2026-12-15,100,5.00",
    ],
  }

  office.expect_review(on: "2026-12-11", top: 1, ring: true, report: """
    Round of 2026-12-11, with the next on 2026-12-18
    Of 6 households, the old version lists 2, the new 4, and both 2.

    Review list, most urgent first: 1 of 2
    Household  Old gal     K  Dry on  List  New gal     K  Dry on  List  Left waiting  Notes
    H4 Dang         70  5.00  -       no         70  5.00  -       yes

    On both delivery lists, and expected to last: 2
    Household    Old gal     K  Dry on  List  New gal     K  Dry on  List  Left waiting  Notes
    H1 Ames           60  5.00  -       yes        60  5.00  -       yes
    H2 Baptiste       62  5.00  -       yes        62  5.00  -       yes

    Not yet open
    H7 Gagnon  opens 2026-12-14
    H8 Hale    opens 2026-12-15

    Ring for a reading: 2
    Household  New gal  Last known
    H6 Farah       110  2026-12-01
    H5 Eaton       120  2026-12-01
    """)
}

test "--top leaves an empty list as it is" with scenarios {
  office = SteadyOffice { cold: 40, households: ["H1,Ames,250,2026-12-01,250,5.00"] }

  office.expect_review(on: "2026-12-11", top: 1000000, report: """
    Round of 2026-12-11, with the next on 2026-12-18
    Of 1 household, the old version lists 0, the new 0, and both 0.

    Review list, most urgent first: none

    On both delivery lists, and expected to last: none
    """)
}

test "--top never drops a dry date or unexplained oil" with scenarios {
  // H1 and H2 have a dry date from one version each. H4 and H5 come before H3 on the whole list.
  office = SteadyOffice {
    cold: 40,
    households: [
      "H1,Ames,250,2026-12-01,110,5", "H2,Baptiste,250,2026-12-01,210,5",
      "H3,Cyr,250,2026-12-01,110,5", "H4,Dang,250,2026-12-01,230,5",
      "H5,Eaton,250,2026-12-01,240,5",
    ],
    slips: ["S1,H1,2026-12-11,2026-12-11,100,partial", "S2,H3,2026-12-11,2026-12-11,100,partial"],
    absences: ["H2,2026-12-02,2026-12-11"],
    readings: ["H3,2026-12-21,250"],
  }

  office.expect_review(on: "2026-12-21", top: each(1, 2, 3), report: """
    Round of 2026-12-21, with the next on 2026-12-28
    Of 5 households, the old version lists 1, the new 4, and both 1.

    Review list, most urgent first: 3 of 5
    Household    Old gal     K  Dry on      List  New gal     K  Dry on      List  Left waiting  Notes
    H1 Ames          161  4.50  -           no         50  5.00  2026-12-27  yes   by OLD        partial fill
    H2 Baptiste       50  5.00  2026-12-27  yes        70  5.00  -           yes                 absence
    H3 Cyr           161  4.50  -           no        250  5.00  -           no                  partial fill, reading, unexplained oil

    On both delivery lists, and expected to last: none
    """)
}
