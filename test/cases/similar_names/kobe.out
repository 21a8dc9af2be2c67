Import duty estimate, in USD
→ marks a rounding. A number that ends in … is cut short only in print.

Shipment KOBE 1, imported 2027-01-15
  Rate: 1 EUR = 1.1 USD, from 2027-01-01 to 2027-01-31
  Freight by weight: 300.00 EUR × 1.1 = 330.00

  Line 1: Knives, code 8211.92, 400 each
    Goods          1000.00 EUR × 1.1 = 1100.00
    Freight share  330.00 × 100 ÷ 300 = 110.00
    Customs value  1100.00 + 110.00 = 1210.00
    Charge         1210.00 × 6% = 72.60
    Charge         400 each × 0.01 = 4.00
    Line duty      72.60 + 4.00 = 76.60

  Line 2: Bearings, code 8482.10, 50 each
    Goods          200.00 USD
    Freight share  330.00 × 200 ÷ 300 = 220.00
    Customs value  200.00 + 220.00 = 420.00
    Charge         420.00 × 9% = 37.80
    Line duty      37.80

  Shipment duty, the sum of its lines: 114.40
