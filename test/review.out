Round of 2027-01-11, with the next on 2027-01-18
Of 6 households, the old version lists 3, the new 5, and both 3.

Review list, most urgent first: 4
Household    Old gal     K  Dry on      List  New gal     K  Dry on      List  Left waiting  Notes
H5 Eaton           0  4.50  2027-01-11  yes         0  4.50  2027-01-11  yes
H1 Ames          149  4.88  -           no         16  5.00  2027-01-12  yes   by OLD        partial fill
H3 Cyr            46  5.00  2027-01-15  yes        90  5.00  -           yes                 absence
H2 Baptiste      217  3.89  -           no         57  3.96  2027-01-15  yes   by OLD        late slip

On both delivery lists, and expected to last: 1
Household  Old gal     K  Dry on  List  New gal     K  Dry on  List  Left waiting  Notes
H6 Farah        59  8.00  -       yes        58  8.00  -       yes
