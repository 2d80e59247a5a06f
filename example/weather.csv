date,high,low
2026-12-14,42,30
2026-12-15,45,31
2026-12-16,43,27
2026-12-17,39,27
2026-12-18,41,27
2026-12-19,45,29
2026-12-20,41,29
2026-12-21,38,24
2026-12-22,37,21
2026-12-23,36,24
2026-12-24,41,27
2026-12-25,44,28
2026-12-26,39,27
2026-12-27,37,23
2026-12-28,36,20
2026-12-29,33,21
2026-12-30,38,24
2026-12-31,41,25
2027-01-01,36,24
2027-01-02,35,21
2027-01-03,34,18
2027-01-04,35,23
2027-01-05,38,24
2027-01-06,35,19
2027-01-07,30,18
2027-01-08,32,18
2027-01-09,30,14
2027-01-10,26,14
2027-01-11,23,9
2027-01-12,19,3
2027-01-13,12,0
2027-01-14,11,-3
2027-01-15,17,1
2027-01-16,21,9
2027-01-17,26,12
