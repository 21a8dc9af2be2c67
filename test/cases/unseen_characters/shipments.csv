shipment,date,freight,freight_currency,freight_by
S1,2027-01-05,0,,
S2,2027-01-06,0,,
