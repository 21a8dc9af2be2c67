Import duty estimate, in USD
→ marks a rounding. A number that ends in … is cut short only in print.

Shipment HAVRE 7, imported 2027-01-20
  Rate: 1 EUR = 1.1 USD, from 2027-01-01 to 2027-01-31

  Line 1: Brie, code 0406.90, origin FR, 300 kg
    Goods          3000.00 EUR × 1.1 = 3300.00
    Customs value  3300.00
    Quota          CHEESE (from 2027-01-01 to 2027-12-31) had 200 kg left: 200 inside it, 100 over
    Value inside   3300.00 × 200 ÷ 300 = 2200.00
    Charge inside  2200.00 × 4% = 88.00
    Value over     3300.00 × 100 ÷ 300 = 1100.00
    Charge over    1100.00 × 10% = 110.00
    Charge over    100 kg × 1.50 = 150.00
    Line duty      88.00 + 110.00 + 150.00 = 348.00

  Shipment duty, the sum of its lines: 348.00

Shipment PORTO 2, imported 2027-01-25
  Rate: 1 EUR = 1.1 USD, from 2027-01-01 to 2027-01-31

  Line 1: Red wine, code 2204.21, origin PT, 500 l
    Goods          2000.00 EUR × 1.1 = 2200.00
    Customs value  2200.00
    Charge         500 l × 0.06 = 30.00
    Line duty      30.00

  Shipment duty, the sum of its lines: 30.00

Shipment SANTOS 8, imported 2027-02-03
  REFUSED: no exchange rate for EUR covers 2027-02-03: the previous one ended on 2027-01-31
  It has drawn nothing from quota SUGAR. Once it does, later shipments may pay more.

Shipment BARI 4, imported 2027-02-10
  REFUSED: no exchange rate for GBP covers 2027-02-10: there's none for any date

Shipment  Imported           Duty in USD
HAVRE 7   2027-01-20              348.00
PORTO 2   2027-01-25               30.00
SANTOS 8  2027-02-03             refused
BARI 4    2027-02-10             refused
Total     without 2 refused       378.00

Quota                                   Unit  Opening  Drawn  Left
CHEESE (from 2027-01-01 to 2027-12-31)  kg        200    200     0
SUGAR                                   kg        500      0   500
