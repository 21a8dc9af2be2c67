quota,balance,unit,first_day,last_day
TOMATO,1000,kg,2027-01-01,
