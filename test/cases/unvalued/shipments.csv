shipment,date,freight,freight_currency,freight_by
S1,2027-02-01,0,,
S2,2027-02-02,5,EUR,weight
S3,2027-02-03,5,USD,value
S4,2027-02-04,5,GBP,value
S5,2027-02-05,5,USD,weight
