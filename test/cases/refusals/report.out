Import duty estimate, in USD
→ marks a rounding. A number that ends in … is cut short only in print.

Shipment EARLY, imported 2025-12-31
  REFUSED: line 1 has no tariff for 0406.90 from NZ on 2025-12-31
  REFUSED: line 2 has no tariff for 0406.90 on 2025-12-31

Shipment NOBALANCE, imported 2026-12-31
  REFUSED: line 1 needs quota CHEESE, which has no balance for 2026-12-31
  REFUSED: line 1 is counted in case, but its tariff or quota is counted in kg

Shipment NOORIGIN, imported 2027-01-05
  REFUSED: line 1 has no origin, but the tariff for 0406.90 depends on it
  Not all of its goods are known. If they need a quota, later shipments may pay more.

Shipment NORATE, imported 2027-01-06
  REFUSED: no exchange rate for NZD covers 2027-01-06: there's none for any date
  It has drawn nothing from quota CHEESE (from 2027-01-01 to 2027-12-31). Once it does, later shipments may pay more.

Shipment FINE, imported 2027-01-07

  Line 1: Cheddar, code 0406.90, origin NZ, 10 kg
    Goods          100.00 USD
    Customs value  100.00
    Tariff         any origin, from 2026-01-01
    Quota tariff   origin NZ, from 2026-01-01
    Quota          CHEESE (from 2027-01-01 to 2027-12-31) had 100 kg left: 10 inside it, 0 over
    Charge inside  100.00 × 4% = 4.00
    Line duty      4.00

  Shipment duty, the sum of its lines: 4.00

Shipment   Imported           Duty in USD
EARLY      2025-12-31             refused
NOBALANCE  2026-12-31             refused
NOORIGIN   2027-01-05             refused
NORATE     2027-01-06             refused
FINE       2027-01-07                4.00
Total      without 4 refused         4.00

Quota                                   Unit  Opening  Drawn  Left
CHEESE (from 2027-01-01 to 2027-12-31)  kg        100     10    90
