first_day,last_day,base,quote,rate
2027-01-06,2027-01-31,JPY,USD,0.007
2027-01-05,2027-01-05,USD,JPY,150
