Import duty estimate, in USD
→ marks a rounding. A number that ends in … is cut short only in print.

Shipment GENOA-3, imported 2027-01-08
  Rate: 1 EUR = 1.085 USD, from 2027-01-01 to 2027-01-15
  Freight by weight: 310.00 USD

  Line 1: Provolone, code 0406.90, 650 kg
    Goods          5200.00 EUR × 1.085 = 5642.00
    Freight share  310.00 × 700 ÷ 700 = 310.00
    Customs value  5642.00 + 310.00 = 5952.00
    Quota          CHEESE had 1000 kg left: 650 inside it, 0 over
    Charge inside  5952.00 × 4% = 238.08
    Line duty      238.08

  Shipment duty, the sum of its lines: 238.08

Shipment LEHAVRE-7, imported 2027-01-20
  Rate: 1 EUR = 1.0925 USD, from 2027-01-16 to 2027-01-31
  Freight by weight: 500.00 EUR × 1.0925 = 546.25

  Line 1: Comté, code 0406.90, 600 kg
    Goods          7150.00 EUR × 1.0925 = 7811.375 → 7811.38 (half-up to 0.01)
    Freight share  546.25 × 640 ÷ 2200 = 158.909090… → 158.91 (rounded to add back)
    Customs value  7811.38 + 158.91 = 7970.29
    Quota          CHEESE had 350 kg left: 350 inside it, 250 over
    Value inside   7970.29 × 350 ÷ 600 = 4649.335833… → 4649.34 (rounded to add back)
    Charge inside  4649.34 × 4% = 185.9736
    Value over     7970.29 × 250 ÷ 600 = 3320.954166… → 3320.95 (rounded to add back)
    Charge over    3320.95 × 10% = 332.095
    Charge over    250 kg × 1.509 = 377.25
    Line duty      185.9736 + 332.095 + 377.25 = 895.3186 → 895.32 (half-up to 0.01)

  Line 2: Red wine, code 2204.21, 900 l
    Goods          4320.00 EUR × 1.0925 = 4719.60
    Freight share  546.25 × 1560 ÷ 2200 = 387.340909… → 387.34 (rounded to add back)
    Customs value  4719.60 + 387.34 = 5106.94
    Charge         900 l × 0.063 = 56.70
    Line duty      56.70

  Shipment duty, the sum of its lines: 952.02

Shipment KOBE-12, imported 2027-01-22
  Rate: 1 USD = 148.2 JPY, from 2027-01-01 to 2027-01-31
  Freight by value: 640.00 USD

  Line 1: Kitchen knives, code 8211.92, 400 each
    Goods          1180000.00 JPY ÷ 148.2 = 7962.213225… → 7962.21 (half-up to 0.01)
    Freight share  640.00 × 7962.21 ÷ 10712.21 = 475.701503… → 475.70 (rounded to add back)
    Customs value  7962.21 + 475.70 = 8437.91
    Charge         8437.91 × 6.1% = 514.71251
    Charge         400 each × 0.004 = 1.60
    Line duty      514.71251 + 1.60 = 516.31251 → 516.31 (half-up to 0.01)

  Line 2: Ball bearings, code 8482.10, 5000 each
    Goods          2750.00 USD
    Freight share  640.00 × 2750.00 ÷ 10712.21 = 164.298496… → 164.30 (rounded to add back)
    Customs value  2750.00 + 164.30 = 2914.30
    Charge         2914.30 × 9% = 262.287
    Line duty      262.287 → 262.29 (half-up to 0.01)

  Shipment duty, the sum of its lines: 778.60

Shipment LEHAVRE-8, imported 2027-02-03
  REFUSED: no exchange rate for EUR covers 2027-02-03: the previous one ended on 2027-01-31

Shipment   Imported           Duty in USD
GENOA-3    2027-01-08              238.08
LEHAVRE-7  2027-01-20              952.02
KOBE-12    2027-01-22              778.60
LEHAVRE-8  2027-02-03             refused
Total      without 1 refused      1968.70

Quota   Unit  Opening  Drawn  Left
CHEESE  kg       1000   1000     0
