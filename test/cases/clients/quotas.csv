quota,balance,unit,first_day,last_day
CHEESE,200,kg,2027-01-01,2027-12-31
SUGAR,500,kg,,
