# Notes

## Open questions about the spec
None.

## Rules that must always hold
1. Shares add back exactly: a shipment's freight shares to its freight, and the two parts of a split line to the line, in quantity and in value.
2. A line draws only on the period of its quota that covers its import date. No period is ever overdrawn, and nothing carries over to another.
3. A later import gets none of a quota's period until every earlier one has had all that it asked for. A refused shipment draws nothing, and keeps no place.
4. Money is converted only at a rate that covers the import date. If there's none, the shipment is refused, and I'm told why.
5. Nothing is rounded unless my rules say so, and then only to the step and in the way that they say.
6. A line's duty is the percentage of its value plus the amount per unit times its quantity, and the printed arithmetic is the arithmetic that was used.
7. A line is charged only by tariff rows that cover its import date, and are for its origin or general, whatever their order in the file. Its origin's own ordinary row comes before the general one, and never goes with the general quota row. Its origin's own quota row comes before the general one too.
8. One client never sees another. With `--shipment`, the report never shows another shipment's name, goods or values, whether by stray quotes, which never join rows, or by saying whose import put a quota in doubt.
9. A shipment that's printed alone is warned exactly when it drew on a period in doubt.
10. Adding unseen characters, which README.md lists, around a cell's text never changes a duty.

## Other rules

### Reading the files and the command line
- A CSV file that's empty, or has only blank cells, has no headings and no rows. Any other needs its headings, even with no rows below them. No heading but a blank one may be repeated, even for a column that isn't used, and every line that isn't empty needs as many cells as the first.
- Names, codes, units and currencies have to match exactly, including case. The case of a heading doesn't matter.
- A space or another unseen character outside a cell's quotes is a mistake. rules.txt has no cells, so a no-break space there is part of its word.
- Every number has to be plain digits, with no sign or exponent. So a discount has to be taken off its line's value, and a spreadsheet's shortened 1.23E+11 is a mistake.
- A line's quantity is above 0. A quantity or a quota balance has at most 6 decimal places, and is at most about 9.2 trillion. Any other number may have 5,000 digits.
- The argument after `--shipment` is the name, even if it starts with a dash. Its spaces count, and an empty one names no shipment.

### Working out the duty
- Where freight isn't dutiable, it has to be given as 0.
- Freight by value goes by the goods' values in the duty currency, after any rounding of conversions.
- Units are never converted, and a charge per unit goes by the line's quantity, never its weight.
- Within a shipment, a quota goes to the line that's listed first. It's never shared pro rata.
- A quota is drawn even where its tariff is the dearer one, and the report then says that the ordinary tariff would charge less.
- A split line's duty is rounded once, not for each part.
- A line with a known code is refused for the first of these that applies, and then for any wrong unit: it has no origin, and a row that covers its date names one; no ordinary row applies; no period of its quota covers its date.

### The report
- The full report lists shipments in order of date, and numbers lines from 1 within each. Its total leaves out refused shipments, whose reasons also go to standard error.
- Money prints with at least 2 decimal places, and with all of its digits. If they never end, it prints 6 and then "…".
- A line's `Tariff` and `Quota tariff` steps are printed if any row of its code has an origin or a day, even a row that doesn't cover the import date.
- A refusal names the quota periods that its lines would draw on, if they have anything left. If it has no lines, or one with an unknown code, a missing origin or no ordinary row, it also warns that it may need any other period that covers its date and has something left.
