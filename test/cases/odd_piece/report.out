Import duty estimate, in USD
→ marks a rounding. A number that ends in … is cut short only in print.

Shipment S1, imported 2027-01-05
  Freight by weight: 10.50 USD

  Line 1: Samples, code A, 1 kg
    Goods          5.00 USD
    Freight share  10.50 × 0 ÷ 6 = 0.00
    Customs value  5.00 + 0.00 = 5.00
    Charge         5.00 × 10% = 0.50
    Line duty      0.50

  Line 2: Bolts, code A, 1 kg
    Goods          10.00 USD
    Freight share  10.50 × 2 ÷ 6 = 3.50 → 4.00 (rounded to add back)
    Customs value  10.00 + 4.00 = 14.00
    Charge         14.00 × 10% = 1.40
    Line duty      1.40

  Line 3: Nuts, code A, 1 kg
    Goods          20.00 USD
    Freight share  10.50 × 2 ÷ 6 = 3.50
    Customs value  20.00 + 3.50 = 23.50
    Charge         23.50 × 10% = 2.35
    Line duty      2.35

  Line 4: Pins, code A, 1 kg
    Goods          30.00 USD
    Freight share  10.50 × 2 ÷ 6 = 3.50 → 3.00 (rounded to add back)
    Customs value  30.00 + 3.00 = 33.00
    Charge         33.00 × 10% = 3.30
    Line duty      3.30

  Shipment duty, the sum of its lines: 7.55

Shipment  Imported    Duty in USD
S1        2027-01-05         7.55
Total                        7.55
