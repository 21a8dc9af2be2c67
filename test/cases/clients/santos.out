Import duty estimate, in USD
→ marks a rounding. A number that ends in … is cut short only in print.

Shipment SANTOS 8, imported 2027-02-03
  REFUSED: no exchange rate for EUR covers 2027-02-03: the previous one ended on 2027-01-31
  It has drawn nothing from quota SUGAR. Once it does, later shipments may pay more.
