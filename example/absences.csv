household,first_day,last_day
H3,2026-12-18,2027-01-08
