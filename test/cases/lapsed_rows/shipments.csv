shipment,date,freight,freight_currency,freight_by
A,2027-03-31,0,,
B,2027-04-01,0,,
C,2027-05-01,0,,
