quota,balance,unit,first_day,last_day
CHEESE,100,kg,2027-01-01,2027-12-31
