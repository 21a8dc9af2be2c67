first_day,last_day,base,quote,rate
2027-01-01,2027-01-15,EUR,USD,1.085
2027-01-16,2027-01-31,EUR,USD,1.0925
2027-01-01,2027-01-31,USD,JPY,148.2
