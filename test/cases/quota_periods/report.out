Import duty estimate, in USD
→ marks a rounding. A number that ends in … is cut short only in print.

Shipment OLD, imported 2026-12-31
  Rate: 1 EUR = 1.1 USD, from 2026-12-01 to 2027-01-31

  Line 1: Brie, code 0406.90, origin FR, 200 kg
    Goods          2000.00 EUR × 1.1 = 2200.00
    Customs value  2200.00
    Quota          CHEESE (until 2026-12-31) had 500 kg left: 200 inside it, 0 over
    Charge inside  2200.00 × 4% = 88.00
    Line duty      88.00

  Shipment duty, the sum of its lines: 88.00

Shipment NEW, imported 2027-01-01
  Rate: 1 EUR = 1.1 USD, from 2026-12-01 to 2027-01-31
  Freight by weight: 100.00 EUR × 1.1 = 110.00

  Line 1: Brie, code 0406.90, origin FR, 300 kg
    Goods          2400.00 EUR × 1.1 = 2640.00
    Freight share  110.00 × 330 ÷ 330 = 110.00
    Customs value  2640.00 + 110.00 = 2750.00
    Quota          CHEESE (from 2027-01-01 to 2027-12-31) had 100 kg left: 100 inside it, 200 over
    Value inside   2750.00 × 100 ÷ 300 = 916.666666… → 916.67 (rounded to add back)
    Charge inside  916.67 × 4% = 36.6668
    Value over     2750.00 × 200 ÷ 300 = 1833.333333… → 1833.33 (rounded to add back)
    Charge over    1833.33 × 10% = 183.333
    Charge over    200 kg × 1.509 = 301.80
    Line duty      36.6668 + 183.333 + 301.80 = 521.7998 → 521.80 (half-up to 0.01)

  Shipment duty, the sum of its lines: 521.80

Shipment  Imported    Duty in USD
OLD       2026-12-31        88.00
NEW       2027-01-01       521.80
Total                      609.80

Quota                                   Unit  Opening  Drawn  Left
CHEESE (from 2027-01-01 to 2027-12-31)  kg        100    100     0
CHEESE (until 2026-12-31)               kg        500    200   300
