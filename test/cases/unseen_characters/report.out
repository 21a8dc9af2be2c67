Import duty estimate, in USD
→ marks a rounding. A number that ends in … is cut short only in print.

Shipment S1, imported 2027-01-05

  Line 1: Bolts, code A, origin CN, 10 kg
    Goods          100.00 USD
    Customs value  100.00
    Tariff         origin CN
    Charge         100.00 × 50% = 50.00
    Line duty      50.00

  Line 2: Nuts, code A, origin CN, 10 kg
    Goods          200.00 USD
    Customs value  200.00
    Tariff         origin CN
    Charge         200.00 × 50% = 100.00
    Line duty      100.00

  Shipment duty, the sum of its lines: 150.00

Shipment S2, imported 2027-01-06
  REFUSED: line 1 has no origin, but the tariff for A depends on it

Shipment  Imported           Duty in USD
S1        2027-01-05              150.00
S2        2027-01-06             refused
Total     without 1 refused       150.00
