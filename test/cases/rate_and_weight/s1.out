Import duty estimate, in USD
→ marks a rounding. A number that ends in … is cut short only in print.

Shipment S1, imported 2027-01-05
  REFUSED: no exchange rate for EUR covers 2027-01-05: there's none for any date
  REFUSED: line 2 has no weight, and the freight is spread by weight
  REFUSED: line 1 has the code X, which isn't in the tariff table
