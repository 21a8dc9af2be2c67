shipment,date,freight,freight_currency,freight_by
HAVRE 7,2027-01-20,0,,
PORTO 2,2027-01-25,0,,
SANTOS 8,2027-02-03,0,,
BARI 4,2027-02-10,0,,
