Shipment   Imported           Duty in USD
GENOA-3    2027-01-08              238.08
LEHAVRE-7  2027-01-20              952.02
KOBE-12    2027-01-22              778.60
LEHAVRE-8  2027-02-03             refused
Total      without 1 refused      1968.70

Quota   Unit  Opening  Drawn  Left
CHEESE  kg       1000   1000     0
