number,household,delivered,received,gallons,fill
S101,H1,2026-12-28,2026-12-29,100,partial
S102,H4,2027-01-04,2027-01-05,165.5,full
S101,H1,2026-12-28,2027-01-06,100,partial
S100,H2,2026-12-21,2027-01-08,222.4,full
