Round       Degree days  Old lists  New lists  Reviewed  Need oil  Old misses  New misses
2026-11-02          126          0          0         0         0           0           0
2026-11-09          136          0          0         0         0           0           0
2026-11-16          166          0          0         0         0           0           0
2026-11-23          193          0          1         1         0           0           0
2026-11-30          206          0          0         0         0           0           0
2026-12-07          202          0          2         2         0           0           0
2026-12-14          309          0          0         0         0           0           0
2026-12-21          319          0          2         2         2           2           0
2026-12-28          308          0          1         1         1           1           0
2027-01-04          254          0          0         0         0           0           0
2027-01-11          301          0          1         1         0           0           0
2027-01-18          305          1          3         3         0           0           0
2027-01-25          390          2          2         2         2           0           0
2027-02-01          298          0          0         0         0           0           0
2027-02-08          276          0          0         0         0           0           0
2027-02-15          280          0          1         1         0           0           0
2027-02-22          228          1          3         2         0           0           0
2027-03-01          236          2          2         1         0           0           0
2027-03-08          227          0          1         1         0           0           0
2027-03-15          204          0          1         1         0           0           0
2027-03-22          169          0          0         0         0           0           0
2027-03-29           99          0          0         0         0           0           0

Left off a delivery list, though the tank would have run dry before the next round
Round       Household     Dry on      Left waiting  Reviewed  Notes
2026-12-21  H02 Baptiste  2026-12-26  by OLD        yes
2026-12-21  H03 Cyr       2026-12-27  by OLD        yes       partial fill
2026-12-28  H03 Cyr       2027-01-01  by OLD        yes       partial fill

A household needed oil before the next round 5 times.
The old version missed 3, with 6 on its lists in all.
The new version missed 0, with 20 on its lists in all.
