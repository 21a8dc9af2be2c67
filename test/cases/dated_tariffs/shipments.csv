shipment,date,freight,freight_currency,freight_by
MARCH,2027-03-01,0,,
FEB,2027-02-28,0,,
