Import duty estimate, in USD
→ marks a rounding. A number that ends in … is cut short only in print.

Shipment MIXED, imported 2027-01-10

  Line 1: Cotija, code 0406.90, origin MX, 100 kg
    Goods          1000.00 USD
    Customs value  1000.00
    Tariff         origin MX
    Charge         1000.00 × 0% = 0.00
    Line duty      0.00

  Line 2: Cheddar, code 0406.90, origin NZ, 100 kg
    Goods          1000.00 USD
    Customs value  1000.00
    Tariff         any origin
    Quota tariff   origin NZ
    Quota          KIWI had 60 kg left: 60 inside it, 40 over
    Value inside   1000.00 × 60 ÷ 100 = 600.00
    Charge inside  600.00 × 2% = 12.00
    Value over     1000.00 × 40 ÷ 100 = 400.00
    Charge over    400.00 × 10% = 40.00
    Charge over    40 kg × 1.50 = 60.00
    Line duty      12.00 + 40.00 + 60.00 = 112.00

  Line 3: Brie, code 0406.90, origin FR, 100 kg
    Goods          1000.00 USD
    Customs value  1000.00
    Tariff         any origin
    Quota tariff   any origin
    Quota          WORLD had 150 kg left: 100 inside it, 0 over
    Charge inside  1000.00 × 4% = 40.00
    Line duty      40.00

  Line 4: Emmental, code 0406.90, origin CH, 100 kg
    Goods          1000.00 USD
    Customs value  1000.00
    Tariff         origin CH
    Quota tariff   origin CH
    Quota          WORLD had 50 kg left: 50 inside it, 50 over
    Value inside   1000.00 × 50 ÷ 100 = 500.00
    Charge inside  500.00 × 3% = 15.00
    Value over     1000.00 × 50 ÷ 100 = 500.00
    Charge over    500.00 × 8% = 40.00
    Line duty      15.00 + 40.00 = 55.00

  Shipment duty, the sum of its lines: 207.00

Shipment  Imported    Duty in USD
MIXED     2027-01-10       207.00
Total                      207.00

Quota  Unit  Opening  Drawn  Left
WORLD  kg        150    150     0
KIWI   kg         60     60     0
