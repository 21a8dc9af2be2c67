Import duty estimate, in USD
→ marks a rounding. A number that ends in … is cut short only in print.

Shipment S1, imported 2027-01-05
  Rate: 1 USD = 150 JPY, from 2027-01-05 to 2027-01-05
  Freight by value: 20.00 USD

  Line 1: Knives, code A, 1 each
    Goods          5000.00 JPY ÷ 150 = 33.333333…
    Freight share  20.00 × 33.333333… ÷ 100.00 = 6.666666…
    Customs value  33.333333… + 6.666666… = 40.00
    Charge         40.00 × 10% = 4.00
    Line duty      4.00

  Line 2: Forks, code A, 1 each
    Goods          10000.00 JPY ÷ 150 = 66.666666…
    Freight share  20.00 × 66.666666… ÷ 100.00 = 13.333333…
    Customs value  66.666666… + 13.333333… = 80.00
    Charge         80.00 × 10% = 8.00
    Line duty      8.00

  Shipment duty, the sum of its lines: 12.00

Shipment S2, imported 2027-01-06
  Rate: 1 JPY = 0.007 USD, from 2027-01-06 to 2027-01-31

  Line 1: Spoons, code A, 1 each
    Goods          10000.00 JPY × 0.007 = 70.00
    Customs value  70.00
    Charge         70.00 × 10% = 7.00
    Line duty      7.00

  Shipment duty, the sum of its lines: 7.00

Shipment  Imported    Duty in USD
S1        2027-01-05        12.00
S2        2027-01-06         7.00
Total                       19.00
