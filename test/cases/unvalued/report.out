Import duty estimate, in USD
→ marks a rounding. A number that ends in … is cut short only in print.

Shipment S1, imported 2027-02-01
  REFUSED: no exchange rate for EUR covers 2027-02-01: the previous one ended on 2027-01-31, and the next one starts on 2027-03-01
  It has drawn nothing from quota Q. Once it does, later shipments may pay more.

Shipment S2, imported 2027-02-02
  REFUSED: it has no invoice lines
  Not all of its goods are known. If they need a quota, later shipments may pay more.

Shipment S3, imported 2027-02-03
  REFUSED: the freight can't be spread by value, since every line's value is 0

Shipment S4, imported 2027-02-04
  REFUSED: no exchange rate for GBP covers 2027-02-04: there's none for any date

Shipment S5, imported 2027-02-05
  REFUSED: the freight can't be spread by weight, since every line's weight is 0

Shipment  Imported           Duty in USD
S1        2027-02-01             refused
S2        2027-02-02             refused
S3        2027-02-03             refused
S4        2027-02-04             refused
S5        2027-02-05             refused
Total     without 5 refused         0.00

Quota  Unit  Opening  Drawn  Left
Q      kg         10      0    10
