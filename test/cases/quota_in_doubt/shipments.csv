shipment,date,freight,freight_currency,freight_by
S2,2027-01-05,0,,
S1,2027-01-05,0,,
