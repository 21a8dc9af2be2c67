shipment,date,freight,freight_currency,freight_by
MIXED,2027-01-10,0,,
