shipment,date,freight,freight_currency,freight_by
S0,2026-12-31,0,,
S1,2027-01-05,0,,
S2,2027-01-05,0,,
