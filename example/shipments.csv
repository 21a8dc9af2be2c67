shipment,date,freight,freight_currency,freight_by
LEHAVRE-7,2027-01-20,500,EUR,weight
GENOA-3,2027-01-08,310,USD,weight
KOBE-12,2027-01-22,640,USD,value
LEHAVRE-8,2027-02-03,450,EUR,weight
