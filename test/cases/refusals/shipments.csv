shipment,date,freight,freight_currency,freight_by
EARLY,2025-12-31,0,,
NOBALANCE,2026-12-31,0,,
NOORIGIN,2027-01-05,0,,
NORATE,2027-01-06,0,,
FINE,2027-01-07,0,,
