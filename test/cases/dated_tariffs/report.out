Import duty estimate, in USD
→ marks a rounding. A number that ends in … is cut short only in print.

Shipment FEB, imported 2027-02-28

  Line 1: Knives, code 8211.92, 400 each
    Goods          1000.00 USD
    Customs value  1000.00
    Tariff         any origin, until 2027-02-28
    Charge         1000.00 × 6% = 60.00
    Line duty      60.00

  Shipment duty, the sum of its lines: 60.00

Shipment MARCH, imported 2027-03-01

  Line 1: Knives, code 8211.92, 400 each
    Goods          1000.00 USD
    Customs value  1000.00
    Tariff         any origin, from 2027-03-01
    Charge         1000.00 × 25% = 250.00
    Charge         400 each × 0.01 = 4.00
    Line duty      250.00 + 4.00 = 254.00

  Line 2: Bearings, code 8482.10, 50 each
    Goods          200.00 USD
    Customs value  200.00
    Charge         200.00 × 9% = 18.00
    Line duty      18.00

  Shipment duty, the sum of its lines: 272.00

Shipment  Imported    Duty in USD
FEB       2027-02-28        60.00
MARCH     2027-03-01       272.00
Total                      332.00
