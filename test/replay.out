Round       Degree days  Old lists  New lists  Reviewed  Need oil  Old misses  New misses
2026-11-02          144          0          0         0         0           0           0
2026-11-09          169          1          2         1         0           0           0
2026-11-16          191          2          3         2         0           0           0
2026-11-23          236          8         10         5         1           0           0
2026-11-30          233          5          6         3         1           0           0
2026-12-07          323          3          6         5         2           1           0
2026-12-14          331          6         13        12         2           2           0
2026-12-21          299          6         13        13         1           0           0
2026-12-28          303          6         10        10         3           1           0
2027-01-04          368          2         12        12         1           1           0
2027-01-11          315          5         16        15         4           2           0
2027-01-18          299          6         14        13         4           1           0
2027-01-25          402          4         15        15         3           2           0
2027-02-01          421          4         12        13         5           4           0
2027-02-08          287          5         12        12         2           2           0
2027-02-15          330          4         12        12         2           1           0
2027-02-22          287          5          8         7         3           1           0
2027-03-01          270          2         12        11         2           2           0
2027-03-08          237          2          8         7         2           2           0
2027-03-15          212          3         11         9         2           1           0
2027-03-22          151          1          7         7         0           0           0
2027-03-29           80          2          4         5         0           0           0

Left off a delivery list, though the tank would have run dry before the next round
Round       Household    Dry on      Left waiting  Reviewed  Notes
2026-12-07  H11 Kowal    2026-12-13  by OLD        yes
2026-12-14  H20 Tran     2026-12-20  by OLD        yes       partial fill, late slip
2026-12-14  H22 Voisine  2026-12-19  by OLD        yes       partial fill
2026-12-28  H20 Tran     2027-01-02  by OLD        yes       partial fill, late slip
2027-01-04  H20 Tran     2027-01-10  by OLD        yes       partial fill, late slip
2027-01-11  H09 Ibarra   2027-01-16  by OLD        yes       partial fill
2027-01-11  H18 Roy      2027-01-14  by OLD        yes       partial fill
2027-01-18  H20 Tran     2027-01-18  by OLD        yes       partial fill, late slip
2027-01-25  H15 Okafor   2027-01-28  by OLD        yes       partial fill
2027-01-25  H18 Roy      2027-01-30  by OLD        yes       partial fill
2027-02-01  H01 Ames     2027-02-05  by OLD        yes       partial fill, late slip
2027-02-01  H09 Ibarra   2027-02-06  by OLD        yes       partial fill
2027-02-01  H18 Roy      2027-02-05  by OLD        yes       partial fill
2027-02-01  H19 Soucy    2027-02-05  by OLD        yes       late slip
2027-02-08  H15 Okafor   2027-02-11  by OLD        yes       partial fill
2027-02-08  H20 Tran     2027-02-13  by OLD        yes       late slip
2027-02-15  H15 Okafor   2027-02-18  by OLD        yes       partial fill
2027-02-22  H18 Roy      2027-02-25  by OLD        yes       partial fill
2027-03-01  H11 Kowal    2027-03-04  by OLD        yes       partial fill, late slip
2027-03-01  H15 Okafor   2027-03-06  by OLD        yes       partial fill
2027-03-08  H07 Gagnon   2027-03-14  by OLD        yes       late slip
2027-03-08  H20 Tran     2027-03-13  by OLD        yes       partial fill, late slip
2027-03-15  H20 Tran     2027-03-17  by OLD        yes       partial fill, late slip

A household needed oil before the next round 40 times.
The old version missed 23, with 82 on its lists in all.
The new version missed 0, with 206 on its lists in all.
