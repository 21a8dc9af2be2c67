Import duty estimate, in USD
→ marks a rounding. A number that ends in … is cut short only in print.

Shipment A, imported 2027-03-31

  Line 1: Tomatoes, code 0702.00, origin MA, 400 kg
    Goods          800.00 USD
    Customs value  800.00
    Tariff         origin MA, from 2027-01-01 to 2027-03-31
    Charge         800.00 × 0% = 0.00
    Line duty      0.00

  Shipment duty, the sum of its lines: 0.00

Shipment B, imported 2027-04-01

  Line 1: Tomatoes, code 0702.00, origin MA, 400 kg
    Goods          800.00 USD
    Customs value  800.00
    Tariff         any origin
    Quota tariff   any origin, until 2027-04-30
    Quota          TOMATO (from 2027-01-01) had 1000 kg left: 400 inside it, 0 over
    Charge inside  800.00 × 5% = 40.00
    Line duty      40.00

  Shipment duty, the sum of its lines: 40.00

Shipment C, imported 2027-05-01

  Line 1: Tomatoes, code 0702.00, 400 kg
    Goods          800.00 USD
    Customs value  800.00
    Tariff         any origin
    Charge         800.00 × 12% = 96.00
    Line duty      96.00

  Shipment duty, the sum of its lines: 96.00

Shipment  Imported    Duty in USD
A         2027-03-31         0.00
B         2027-04-01        40.00
C         2027-05-01        96.00
Total                      136.00

Quota                     Unit  Opening  Drawn  Left
TOMATO (from 2027-01-01)  kg       1000    400   600
