shipment,date,freight,freight_currency,freight_by
KOBE 12,2027-01-22,0,,
KOBE 1,2027-01-15,300,EUR,weight
GENOA 3,2027-01-08,0,,
