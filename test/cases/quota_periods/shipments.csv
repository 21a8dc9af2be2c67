shipment,date,freight,freight_currency,freight_by
NEW,2027-01-01,100,EUR,weight
OLD,2026-12-31,0,,
