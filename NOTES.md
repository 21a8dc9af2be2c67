# Notes

## Open questions about the spec
- **Is freight dutiable?** The spec spreads freight over the lines but doesn't say why. Here a line's share is added to its value before the percentage is charged. Where freight isn't dutiable, give it as 0.
- **Does a refused shipment keep its place in a quota?** Here it draws nothing, since it can't be filed as it stands. Mending it may raise the duty on later shipments, so the report warns of that under the refusal, but not under the later shipments.
- **Who gets a quota among imports of the same day?** Here it's the shipment that's listed first, and within a shipment the line that's listed first. It isn't shared pro rata.
- **What if a quota's tariff isn't the lower one for some line,** as when a percentage meets an amount per unit? Here the quota is still drawn, and the report says that the ordinary tariff would charge less. That can leave none for a later line that it would have helped.
- **Should valid CSV that looks like a typing slip be refused?** Here it's read as it stands, since refusing it would also refuse some honest files. Two ditto marks (") in a column are one quoted cell, so two invoice lines become one. And a rate that's typed as 1,1 is read as 1, if the row leaves room for the rest in a spare column.

## Rules that must always hold
1. The freight shares of a shipment add back exactly to its freight.
2. The two parts of a split line add back exactly to the line, in quantity and in value.
3. A quota is never overdrawn.
4. A later import gets none of a quota until every earlier one that isn't refused has had all that it asked for.
5. Money is converted only at a rate that covers the import date. If there's none, the shipment is refused, and I'm told why.
6. Nothing is rounded unless my rules say so, and then only to the step and in the way that they say.
7. A line's duty is the percentage of its value plus the amount per unit times its quantity, and the printed arithmetic is the arithmetic that was used.

## Other rules
- Names, codes, units and currencies have to match exactly, including case. The case of a heading doesn't matter, and nor do spaces around a cell, unless they're outside its quotes, which is a mistake.
- Units are never converted, and a charge per unit goes by the line's quantity, never its weight.
- A rate is never carried past its last day, and there are no cross rates.
- Tariffs and quotas have no dates, so a folder covers one tariff table and one quota period. A code has at most one quota.
- Nothing is negative, so a discount has to be taken off its line's value. A line's quantity is above 0.
- Every number has to be plain digits, with no sign or exponent, so a spreadsheet's shortened 1.23E+11 is a mistake. A quantity or a quota balance has at most 6 decimal places, and is at most about 9.2 trillion. Any other number may have 5,000 digits.
- Freight by value goes by the goods' values in the duty currency, after any rounding of conversions.
- A split line's value is divided in proportion to quantity, and its duty is rounded once, not for each part.
- Money prints with at least 2 decimal places, and with all of its digits. If they never end, it prints 6 and then "…".
- The report lists shipments in order of date, and numbers lines from 1 within each. Its total leaves out refused shipments, whose reasons also go to standard error.
- A refusal names the quotas that its codes come under, if they have anything left. With an unknown code or no lines, it also warns that it may need any other quota that has.
- A CSV file that's empty has no rows. One that isn't needs its headings, even with no rows below them. No heading may be repeated, even for a column that isn't used, and every line that isn't empty needs a cell for each heading.
- Only the first mistake in the files is reported.
