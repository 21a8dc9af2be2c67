Import duty estimate, in USD
→ marks a rounding. A number that ends in … is cut short only in print.

Shipment Z, imported 2027-01-05

  Line 1: Whey, code A, 6 kg
    Goods          100.00 USD
    Customs value  100.00
    Quota          Q had 10 kg left: 6 inside it, 0 over
    Charge inside  6 kg × 1.00 = 6.00
    Line duty      6.00
    Note           without the quota, this line would pay only 1.00

  Shipment duty, the sum of its lines: 6.00

Shipment Y, imported 2027-01-05

  Line 1: Cheese, code B, 8 kg
    Goods          80.00 USD
    Customs value  80.00
    Quota          Q had 4 kg left: 4 inside it, 4 over
    Value inside   80.00 × 4 ÷ 8 = 40.00
    Charge inside  40.00 × 0% = 0.00
    Value over     80.00 × 4 ÷ 8 = 40.00
    Charge over    40.00 × 50% = 20.00
    Line duty      0.00 + 20.00 = 20.00

  Shipment duty, the sum of its lines: 20.00

Shipment  Imported    Duty in USD
Z         2027-01-05         6.00
Y         2027-01-05        20.00
Total                       26.00

Quota  Unit  Opening  Drawn  Left
Q      kg         10     10     0
