shipment,date,freight,freight_currency,freight_by
Z,2027-01-05,0,,
Y,2027-01-05,0,,
