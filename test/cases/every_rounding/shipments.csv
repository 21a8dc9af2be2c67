shipment,date,freight,freight_currency,freight_by
S1,2027-01-31,0,,
