# duty

`duty` is a command for customs brokers, which estimates the import duty on shipments before you
file them. You give it a folder of invoices, tariffs, exchange rates, quota balances and rounding
rules, and it prints each invoice line's duty with the arithmetic.

It converts money at the rate for the import date, and spreads each shipment's freight over its
lines by weight or by value. A line's *customs value* is its goods plus its share of the freight.
Its *tariff* charges a percentage of that value, an amount for each unit, or both, which is called
compound. A *quota* is a limited quantity that's allowed in at a lower tariff. Earlier imports get
it first, and the line that exhausts it is split between the two tariffs.

## A first estimate
The folder [example/](example) has four shipments. One is LEHAVRE-7, which brings cheese and wine.
This is its row in shipments.csv:

    shipment,date,freight,freight_currency,freight_by
    LEHAVRE-7,2027-01-20,500,EUR,weight

These are its lines in invoices.csv:

    shipment,item,code,quantity,unit,weight,value,currency
    LEHAVRE-7,Comté,0406.90,600,kg,640,7150,EUR
    LEHAVRE-7,Red wine,2204.21,900,l,1560,4320,EUR

In tariffs.csv, cheese pays 10% plus 1.509 a kilogram, or just 4% inside the quota CHEESE:

    code,percent,per_unit,unit,quota
    0406.90,10,1.509,kg,
    0406.90,4,,,CHEESE

quotas.csv gives that quota 1,000 kg, of which an earlier shipment takes 650:

    quota,balance,unit
    CHEESE,1000,kg

rules.txt says that the duty is in US dollars, and rates.csv has the euro's rate for that day:

    first_day,last_day,base,quote,rate
    2027-01-16,2027-01-31,EUR,USD,1.0925

To build the program and estimate the folder, run these from the top of this project:

    stet build -o tmp/duty
    tmp/duty example

Here is what [the report](test/example.out) says of the cheese. An arrow marks each rounding.

    Line 1: Comté, code 0406.90, 600 kg
      Goods          7150.00 EUR × 1.0925 = 7811.375 → 7811.38 (half-up to 0.01)
      Freight share  546.25 × 640 ÷ 2200 = 158.909090… → 158.91 (rounded to add back)
      Customs value  7811.38 + 158.91 = 7970.29
      Quota          CHEESE had 350 kg left: 350 inside it, 250 over
      Value inside   7970.29 × 350 ÷ 600 = 4649.335833… → 4649.34 (rounded to add back)
      Charge inside  4649.34 × 4% = 185.9736
      Value over     7970.29 × 250 ÷ 600 = 3320.954166… → 3320.95 (rounded to add back)
      Charge over    3320.95 × 10% = 332.095
      Charge over    250 kg × 1.509 = 377.25
      Line duty      185.9736 + 332.095 + 377.25 = 895.3186 → 895.32 (half-up to 0.01)

The report ends with the totals, and with what's left of each quota:

    Shipment   Imported           Duty in USD
    GENOA-3    2027-01-08              238.08
    LEHAVRE-7  2027-01-20              952.02
    KOBE-12    2027-01-22              778.60
    LEHAVRE-8  2027-02-03             refused
    Total      without 1 refused      1968.70

    Quota   Unit  Opening  Drawn  Left
    CHEESE  kg       1000   1000     0

LEHAVRE-8 is refused because no exchange rate covers its date, so this run exits with 1.

## The folder
Start from a copy of [example/](example). No file is ever changed, so put all the shipments that
compete for a quota in one folder. You can leave out rates.csv and quotas.csv if nothing needs them.
Only that folder is read, so a file in it can't be a link to one outside.

The CSV files are UTF-8, with commas and a row of headings. Each needs all of its columns, in any
order. The optional ones count as blank if they're left out, but a file that has one of `first_day`
and `last_day` needs both. Write dates as 2027-01-31, and numbers as 1234.56.

| File | Columns | Notes |
|-|-|-|
| shipments.csv | `shipment`, `date`, `freight`, `freight_currency`, `freight_by` | `date` is the import date. `freight_by` is `weight` or `value`. If `freight` is 0, the last two may be blank. |
| invoices.csv | `shipment`, `item`, `code`, `quantity`, `unit`, `weight`, `value`, `currency`, and optionally `origin` | `value` and `weight` are for the whole line. `weight` is in any one unit, and may be blank unless freight goes by it. |
| tariffs.csv | `code`, `percent`, `per_unit`, `unit`, `quota`, and optionally `origin`, `first_day`, `last_day` | Give `percent`, `per_unit` or, for a compound tariff, both. `per_unit` is in the duty currency, and needs a `unit`. An ordinary row leaves `quota` blank, and every code needs one. A quota row names a quota, and has the tariff inside it. Codes and origins may share a quota. |
| rates.csv | `first_day`, `last_day`, `base`, `quote`, `rate` | 1 `base` is worth `rate` of `quote`, on both days and between them. Neither day may be blank, and either `base` or `quote` has to be the duty currency. A currency's rates may leave gaps, but may not overlap. |
| quotas.csv | `quota`, `balance`, `unit`, and optionally `first_day`, `last_day` | Each row is a period of its quota. `balance` is what's left of that period before the earliest shipment. |

**A spare column is ignored, but tariffs.csv and quotas.csv may each have one only if that file has
all of its optional columns,** which may be added blank. Otherwise an unknown heading, even a blank
one, is a mistake, since it may be `country` for `origin`, or `first day` for `first_day`.

**Each row is one line.** A line break (CR or LF) in any cell or heading is a mistake, even in
quotes or in a column that isn't used, and the line where that cell begins is named. So a ditto mark
(") or another stray quote can't join two rows. Write `pipe 6"` as `"pipe 6"""`, as a spreadsheet
does.

**Unseen characters around a cell or a heading count as plain spaces,** and are dropped. They are
all Unicode white space apart from CR and LF, U+00AD, U+200B to U+200F, U+202A to U+202E, U+2060 to
U+2069, and U+FEFF. A cell with nothing else is blank. Inside a code or an origin, any of them but
the plain space is a mistake. Inside other cells they're kept.

## Origins, days and periods
A tariff row may be only for goods of one origin, or only for some days. A quota may have several
*periods*, such as one for each year, and each has its own balance.

A tariff row or a quota's period covers its first and last days and those between, and a blank day
means no limit. Origins match exactly, and a tariff row with a blank origin is general. Of a code's
rows, only those that cover the import date count:
- If the line's origin has its own ordinary row, that's used, with that origin's quota row if there
  is one, but never the general quota row.
- Otherwise the general ordinary row is used, with the origin's quota row, or failing that any
  general quota row.
- A line with no origin is refused if a row that counts names one.

A line draws only on the period of its quota that covers its import date, and nothing carries over.
Where a code's rows have origins or days, the report says which were chosen, as in
[this case](test/cases/lapsed_rows):

    Line 1: Tomatoes, code 0702.00, origin MA, 400 kg
      Goods          800.00 USD
      Customs value  800.00
      Tariff         any origin
      Quota tariff   any origin, until 2027-04-30
      Quota          TOMATO (from 2027-01-01) had 1000 kg left: 400 inside it, 0 over
      Charge inside  800.00 × 5% = 40.00
      Line duty      40.00

It's a mistake for two ordinary rows, or two quota rows, of one code and origin to share a day, and
for two periods of a quota to share a day or differ in unit. A code's rows and quotas may name only
one unit between them, which binds all of its lines.

## Rounding
rules.txt names the duty currency, and says where to round. **An amount that has no rule stays
exact,** even if it's a third. Only the first of these lines is required, and `#` starts a comment.

    duty in USD
    round conversions to 0.01 half-up    # each amount that's changed from another currency
    round freight shares to 0.01
    round customs values to 1 half-up    # a line's goods plus its freight share
    round split values to 0.01           # the values of a split line's two parts
    round charges to 0.01 down           # each percentage, and each charge on quantity
    round line duty to 0.05 half-even
    round shipment duty to 1 down

The step is any number above 0. The modes are `up`, `down`, `half-up`, `half-down` and `half-even`.

Freight shares and split values have no mode, since they have to add back. Each is rounded down, and
what's left goes a step at a time to those that lost the most, or to the first of a tie. If the
amount being shared isn't a whole number of steps, one share also carries the odd piece.

## Refusals and mistakes
A shipment that can't be estimated is *refused*, and the others are still estimated. A *mistake* in
a file stops the whole run.

A shipment is refused if it has no invoice lines, or if it needs an exchange rate, a tariff, a
quota's period, an origin or a weight that isn't there. It's also refused if a line is counted in
another unit than its code's tariffs or quotas, or if there's nothing to spread its freight by. The
refusal gives the rates first, then the weights, and then the lines' other reasons.
Freight by value is only checked once no rate is missing.

A refused shipment draws on no quota, so later ones may pay more once you've mended it. The report
warns of that under the refusal, and names the periods that it would have drawn on.

| Exit code | Meaning |
|-|-|
| 0 | Every shipment was estimated. |
| 1 | A shipment was refused, and the report says why. The others were estimated. |
| 2 | The command line is wrong, or a file is missing or has a mistake, which is named with its line. There's no report. |
| 3 | The report could not be written in full. |

## One shipment, for its client
To send a client their own estimate, name the shipment:

    tmp/duty example --shipment LEHAVRE-7 > estimate.txt

This prints the report's opening lines and that one shipment, with no other shipment, no total and
no tables. The option may come before or after the folder, and the name has to match exactly,
including case. The exit code is 0 if that shipment was estimated, and 1 if it was refused. It's 2
if any row of the files has a mistake, if no shipment has that name, or if the option has no name or
is given twice.

The whole folder is still estimated, so the figures are those of the full report. Before you send it:
- A `Quota` step says how much earlier imports have left, though not whose they were.
- Other shipments' refusals aren't shown.
- Send only the report. A mistake on standard error may be about another client's shipment.

A refused shipment puts a quota's period in doubt if its warning names that period, or if not all of
its goods are known and the period covers its date. If the shipment that you print draws more than 0
from a period that an earlier one put in doubt, this line follows its `Shipment duty`:

    An earlier import isn't estimated yet. If it takes quota first, this shipment may pay more.

On the same day, the shipment that's listed first counts as the earlier one. The line is printed
even if there's enough for both. The full report doesn't have it, since it warns under the refusal.

## Limits
- An origin or a tariff row's code that's written another way (`cn`, `N/A`, `CN, HK`, `406.9`) can
  leave goods on the general tariff.
- A comma in a number, a last cell cut short and rows pasted twice can go unnoticed. A rate that's
  typed as 1,1 is read as 1, if the row leaves room for the rest in a spare column.
- The one mistake that's reported needn't be the first.
- Very large folders can be slow without a rule for line duty, even with other rounding rules.

## Speed
100,000 invoice lines take about 2 seconds with the example's rules. With no rounding at all they
can take 25 to 60 seconds and 500 MB or more, and five times as many can take 4 minutes, since the
exact totals grow very long. Against 100,000 tariff rows for one code, and as many quota periods,
100,000 lines take 2 to 4 seconds.

## What's proved, and what's only tested
The proofs cover the calculation, and which shipment `--shipment` prints. They don't cover reading
the files, or the words and numbers as they're printed. So a file that's misread can still give a
wrong duty, as the slips under "Limits" do. The claims are on `Estimate.new`, in src/estimate.stet,
and in src/doubt.stet and src/main.stet.

**These are proved** for every calculation that finishes:
- Every shipment is taken once, in order of date, and within a day in the order that it was given.
- Foreign money is converted at the one rate that covers the import date, the right way round.
- A shipment's freight shares add up exactly to its freight in the duty currency. They go by the
  lines' weights or values, as the shipment says. A customs value is the goods plus their share.
- The parts of a line add up exactly to its quantity, and share its customs value by quantity, so
  that they add up exactly to that too.
- With no rounding rule, a freight share or a split value is exactly in proportion. With one, it's
  less than a step from that, and is a whole number of steps unless it carries the odd piece. A line
  gets no freight if the weight or value that it goes by is 0.
- A line is charged only by rows that cover its import date and are for its origin or general,
  chosen as "Origins, days and periods" says. Two rows never tie.
- A line draws only on the period of its quota that covers its import date, and only if they're
  counted in the same unit. It pays the quota's tariff on as much as earlier lines have left of that
  period, and the ordinary tariff on the rest.
- The quantities charged at a quota's tariff in a period, and what's left of that period, add up to
  its opening balance. So it's never overdrawn, nothing carries over, and a refused shipment takes
  none of it.
- Earlier imports get the quota first, unless they're refused. If one pays the ordinary tariff
  because a period has run out, no later one gets any of that period.
- A charge is the percentage of the value, or the amount per unit times the quantity. A line's duty
  is the sum of its charges, and a shipment's is the sum of its lines'.
- Conversions, customs values, charges, line duty and shipment duty are each rounded just as their
  own rule says. With no rule, they're exact.
- A shipment is estimated only if it has invoice lines, a rate for each foreign currency, and for
  each line a tariff, and an origin and a quota's period where those are needed.
- A shipment that has all it needs is never refused. A refusal gives at least one reason, and what
  each says is missing or wrong really is. If the shipment has lines, every missing rate is named.
- A refusal names every line that lacks a tariff, an origin or a quota's period, or has the wrong
  unit. With freight by weight, it names every line that has no weight, and says if all weigh 0.
- With `--shipment`, the report is made from the named shipment alone, with no other shipment and no
  closing tables. If no shipment has that name, there's no report.
- That shipment counts as in doubt exactly when it drew more than 0 from a period that an earlier
  refusal's warning names, or that covers the date of an earlier refusal that warns of unknown
  goods. Its report is given just that yes or no. What a refusal warns of is only tested, and so is
  printing the line.

**Checked on every run:** adding fractions relies on a library's greatest common divisor, which
isn't proved. Its answer is checked, and the program would stop rather than use a wrong one.

**These are only tested:**
- Each number, date and rule is read as it's written, each invoice line goes to its own shipment,
  and no row is lost, whatever their order. The rules on line breaks, unseen characters and spare
  columns are followed.
- The steps that are left over go to the shares that lost the most.
- The advice is right. That covers the dates on either side of a missing rate, the quotas that a
  refusal warns of, and the note that a line would pay less without its quota.
- A refusal gives its reasons in order.
- The command line is read as this page says.
- With `--shipment`, the shipment that you name is found, the others still take their turns at the
  quotas, and their refusals stay off standard error.
- The printed report, its grand total and the exit code are right, and the program doesn't crash.

On 2,000 generated folders, half of them with origins and days, the whole report, the standard error
and the exit code are compared with those of a separate model, test/model.py. Half of them are also
run with `--shipment`, as is every shipment that draws on a quota after a refusal. Those folders have
no mistakes in their files, which are tested by examples, and stray quotes by generated sheets.

To check the proofs and run every test, use `stet prove --thorough` and then
`stet test --thorough --scripts`.
