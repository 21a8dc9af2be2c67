first_day,last_day,base,quote,rate
2027-01-01,2027-01-31,EUR,USD,1.1045
