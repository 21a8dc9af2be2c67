Import duty estimate, in USD
→ marks a rounding. A number that ends in … is cut short only in print.

Shipment S1, imported 2027-01-05

  Line 1: Brie, 6" wheels, code 0406.90, 60 kg
    Goods          600.00 USD
    Customs value  600.00
    Quota          CHEESE (from 2027-01-01 to 2027-12-31) had 100 kg left: 60 inside it, 0 over
    Charge inside  600.00 × 4% = 24.00
    Line duty      24.00

  Shipment duty, the sum of its lines: 24.00
