# Notes

## Open questions about the spec
None.

## Rules that must always hold
1. The freight shares of a shipment add back exactly to its freight.
2. The two parts of a split line add back exactly to the line, in quantity and in value.
3. A line draws only on the period of its quota that covers its import date. No period is ever overdrawn, and nothing carries over to another.
4. A later import gets none of a quota's period until every earlier one that isn't refused has had all that it asked for.
5. Money is converted only at a rate that covers the import date. If there's none, the shipment is refused, and I'm told why.
6. Nothing is rounded unless my rules say so, and then only to the step and in the way that they say.
7. A line's duty is the percentage of its value plus the amount per unit times its quantity, and the printed arithmetic is the arithmetic that was used.
8. A line is charged only by tariff rows that cover its import date, and are for its origin or general, whatever their order in the file. Its origin's own ordinary row comes before the general one, and never goes with the general quota row. Its origin's own quota row comes before the general one too.
9. With `--shipment`, the report never shows another shipment's name, goods or values.
10. Stray quotes never join rows, so they never show one client another's name, goods or values.
11. Adding unseen characters, which README.md lists, around a cell's text never changes a duty.
12. A shipment that's printed alone is warned exactly when it drew on a period in doubt, and isn't told whose import that is.

## Other rules
- Freight is dutiable: a line's share is added to its value before the percentage is charged. Where it isn't, give it as 0.
- A refused shipment draws nothing, and keeps no place in a quota. The full report warns of that under the refusal, but not under the later shipments.
- Among imports of the same day, a quota goes to the shipment that's listed first, and within a shipment to the line that's listed first. It isn't shared pro rata.
- A quota is drawn even where its tariff is the dearer one, and the report then says that the ordinary tariff would charge less.
- A line that's a valid row of CSV is read as it stands, even if it looks like a typing slip.
- Names, codes, origins, units and currencies have to match exactly, including case. The case of a heading doesn't matter, and nor do spaces or other unseen characters around a cell, unless they're outside its quotes, which is a mistake. rules.txt has no cells, so a no-break space there is part of its word.
- Units are never converted, and a charge per unit goes by the line's quantity, never its weight.
- A rate is never carried past its last day, and there are no cross rates.
- A line with a known code is refused for the first of these that applies, and then for any wrong unit: it has no origin, and a row that covers its date names one; no ordinary row applies; no period of its quota covers its date.
- A line's `Tariff` and `Quota tariff` steps are printed only if some row of its code has an origin or a day, whether or not that row covers the import date.
- Nothing is negative, so a discount has to be taken off its line's value. A line's quantity is above 0.
- Every number has to be plain digits, with no sign or exponent, so a spreadsheet's shortened 1.23E+11 is a mistake. A quantity or a quota balance has at most 6 decimal places, and is at most about 9.2 trillion. Any other number may have 5,000 digits.
- Freight by value goes by the goods' values in the duty currency, after any rounding of conversions.
- A split line's value is divided in proportion to quantity, and its duty is rounded once, not for each part.
- Money prints with at least 2 decimal places, and with all of its digits. If they never end, it prints 6 and then "…".
- The full report lists shipments in order of date, and numbers lines from 1 within each. Its total leaves out refused shipments, whose reasons also go to standard error.
- A shipment that's printed alone reads just as it does in the full report, apart from the warning that its quota is in doubt. So the others still take their turns at the quotas, and its `Quota` steps say how much they left.
- The argument after `--shipment` is the name, even if it starts with a dash. Its spaces count, and an empty one names no shipment.
- A refusal names the quota periods that its lines would draw on, if they have anything left. If it has no lines, or one with an unknown code, a missing origin or no ordinary row, it also warns that it may need any other period that covers its date and has something left.
- A CSV file that's empty, or has only blank cells, has no headings and no rows. Any other needs its headings, even with no rows below them. No heading but a blank one may be repeated, even for a column that isn't used, and every line that isn't empty needs a cell for each heading.
