shipment,date,freight,freight_currency,freight_by
S1,2027-01-05,20,USD,value
S2,2027-01-06,0,,
