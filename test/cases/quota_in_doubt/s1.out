Import duty estimate, in USD
→ marks a rounding. A number that ends in … is cut short only in print.

Shipment S1, imported 2027-01-05

  Line 1: Brie, code 0406.90, 60 kg
    Goods          600.00 USD
    Customs value  600.00
    Quota          CHEESE (from 2027-01-01 to 2027-12-31) had 100 kg left: 60 inside it, 0 over
    Charge inside  600.00 × 4% = 24.00
    Line duty      24.00

  Line 2: Comté, code 0406.90, 50 kg
    Goods          1000.00 USD
    Customs value  1000.00
    Quota          CHEESE (from 2027-01-01 to 2027-12-31) had 40 kg left: 40 inside it, 10 over
    Value inside   1000.00 × 40 ÷ 50 = 800.00
    Charge inside  800.00 × 4% = 32.00
    Value over     1000.00 × 10 ÷ 50 = 200.00
    Charge over    200.00 × 20% = 40.00
    Line duty      32.00 + 40.00 = 72.00

  Shipment duty, the sum of its lines: 96.00
  An earlier import isn't estimated yet. If it takes quota first, this shipment may pay more.
