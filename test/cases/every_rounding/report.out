Import duty estimate, in USD
→ marks a rounding. A number that ends in … is cut short only in print.

Shipment S1, imported 2027-01-31
  Rate: 1 EUR = 1.1045 USD, from 2027-01-01 to 2027-01-31

  Line 1: Bolts, code A, 3.5 kg
    Goods          100.00 EUR × 1.1045 = 110.45 → 110.50 (half-up to 0.1)
    Customs value  110.50 → 110.00 (half-even to 1)
    Charge         110.00 × 6.55% = 7.205 → 7.20 (down to 0.01)
    Charge         3.5 kg × 0.333 = 1.1655 → 1.16 (down to 0.01)
    Line duty      7.20 + 1.16 = 8.36 → 8.50 (up to 0.25)

  Shipment duty, the sum of its lines: 8.50 → 8.00 (half-down to 1)

Shipment  Imported    Duty in USD
S1        2027-01-31         8.00
Total                        8.00
