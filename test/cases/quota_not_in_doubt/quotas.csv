quota,balance,unit,first_day,last_day,note
CHEESE,100,kg,2026-01-01,2026-12-31,old
CHEESE,100,kg,2027-01-01,2027-12-31,
