shipment,date,freight,freight_currency,freight_by
S1,2027-01-05,10.5,USD,weight
