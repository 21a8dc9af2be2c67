first_day,last_day,base,quote,rate
2027-03-01,2027-03-31,EUR,USD,1.2
2027-05-01,2027-05-31,EUR,USD,1.3
2027-01-01,2027-01-31,EUR,USD,1.1
2026-11-01,2026-11-30,EUR,USD,1
