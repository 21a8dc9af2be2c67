# Reviews
Bugs 1, 2 and 4 have since been fixed, and README.md gives bug 3 among its limits.

## 2027-01-06, of f77d2a1
I ran the built program on about 200 odd folders and command lines: line endings and encodings,
quotes, spellings of numbers, dates, headings and rules, files that were doubled, cut short or
linked, names that look like options, odd pieces of shares, 5,000-digit numbers, and up to 500,000
lines. I found two bugs, both in reading the files, and no panic or error in the arithmetic.

In both, rules.txt is `duty in USD`, and shipments.csv is:

    shipment,date,freight,freight_currency,freight_by
    S1,2027-01-05,0,,
    S2,2027-01-06,0,,

### Bug 1: `--shipment` can show, and charge for, another client's goods
tariffs.csv is `code,percent,per_unit,unit,quota` and `A,10,,,`. invoices.csv has two ditto marks:

    shipment,item,code,quantity,unit,weight,value,currency
    S1,Bolts,A,10,kg,,100,USD
    S1,",A,5,kg,,50,USD
    S2,Nuts,A,10,kg,,200,USD
    S2,",A,7,kg,,999,USD
    S2,Pins,A,1,kg,,10,USD

**Right answer:** `duty FOLDER --shipment S1` shows nothing of S2. It might charge 15.00, or print
no report. The ticket and rule 9 of NOTES.md allow no exception to that.

**What it did:** it charged 109.90 and exited with 0, with nothing on standard error. It printed:

    Line 2: ,A,5,kg,,50,USD�S2,Nuts,A,10,kg,,200,USD�S2,, code A, 7 kg
      Goods          999.00 USD

The full report also exits with 0, with a total of 110.90 where the five rows come to 135.90.

README.md warns of ditto marks, and NOTES.md asks about them. I count it as a bug all the same,
since it breaks a rule that must hold, and it takes no ditto mark: the item `"one` in S1's row, and
the item `pipe 6"` in a later row of S2's, do the same. Ditto marks under `origin` or `code` leak
too, the latter inside a refusal. The ticket also says that the full report must stay as it is.

### Bug 2: a no-break space beside an origin silently changes the tariff
Here `␣` stands for U+00A0, which comes with text that's pasted from a web page, and can't be seen.

    code,percent,per_unit,unit,quota,origin
    A,10,,,,
    A,50,,,,CN␣

    shipment,item,code,quantity,unit,weight,value,currency,origin
    S1,Bolts,A,10,kg,,100,USD,CN

**Right answer:** S1 pays 50.00, as it does with a plain space or a tab, since NOTES.md says that
spaces around a cell don't matter. Naming it as a mistake would be safe too.

**What it did:** `--shipment S1` charged 10.00, by the tariff for `any origin`, with no warning and
exit code 0. U+3000 does the same, and so does either space in these places:
- After the invoice's `CN`: 10.00, for 50.00.
- As the whole of the invoice's origin: 10.00, where a line with a blank origin is refused.
- After the heading `origin` in tariffs.csv. With the one row `A,0,,,,MX`, goods from CN paid 0.00,
  where they should be refused.

### For the owner to decide
README.md or NOTES.md names each of these, but each could hurt a user. All exit with 0.
- **A client isn't told that their quota is in doubt.** S1 is refused for want of a rate, so S2 gets
  the whole quota. `--shipment S2` says 0.00, with no warning anywhere, and 20.00 once S1 is mended.
- **A misspelled optional heading is ignored.** With `country` for `origin` in tariffs.csv, goods
  from CN got MX's 0%. With `first day` and `last day`, a tariff and a quota that ended in 2020 were
  used in 2027.
- **An origin that's spelled another way gets the general tariff.** With bug 2's rows and no odd
  space, `cn` and `China` paid 10.00, and `CN` paid 50.00.
- **Ditto marks lose rows in other files too.** Two in a spare column of tariffs.csv swallowed the
  row for CN, so its goods paid 10.00, for 50.00. Nothing in the report shows that.
- **A comma in a number can shift the cells,** even with no spare column. Where `value` and `origin`
  come last, a row that ends in `1,200.00` is goods worth 1.00, from the origin "200.00". A rate of
  `1,1` before a spare column is read as 1.
- **A quota is drawn even where it's dearer.** S1 paid 5.00 for using it, and left S2 to pay 100.00.
  Both would have paid nothing had S1 skipped it. There's only a note under S1's line.
- **A `Quota` step tells a client what's left after the others.** One who knows the opening balance
  learns how much the others imported.
- **With no rounding rules, a large folder takes minutes.** 100,000 shipments of 5 lines, with
  freight by value in five currencies, took 235 s and 1.8 GB. They took 17 s with a rule for
  shipment duty, and 5 s with `--shipment`. 50,000 shipments of 2 lines took 59 s with rates of 13
  decimal places, and 24 s with 4.

## 2027-01-06, of 967497a
The code hasn't changed, so bugs 1 and 2 stand. I looked where the review above didn't, and found
two lesser bugs, and no panic or error in the arithmetic. These all came out right:
- 1,560 folders against test/model.py: 1,500 with numbers at the edges of 64-bit words, and 60 with
  up to 1,500 lines that tie for freight and for quota.
- Origins such as `NA` and `null`, headings that differ only in case, dates with times, and 18 odd
  ways to give `--shipment`, none of which printed the full report.
- Folders inside folders, with odd names, or reached through `..`. A closed output, a limit on its
  size, signals, and 100,000 refusals sent to a slow reader.
- One shipment with 30 currencies and 100,000 lines, and one with 5,000 split lines.

In both bugs, tariffs.csv is `code,percent,per_unit,unit,quota` and `A,10,,,`.

### Bug 3: a large folder is slow even with rounding rules and short numbers
rules.txt is the example's, without its last line:

    duty in USD
    round conversions to 0.01 half-up
    round freight shares to 0.01
    round split values to 0.01

For each N from 1 to 200,000, shipments.csv has `SN,2027-01-05,100,USD,value`, and invoices.csv has:

    shipment,item,code,quantity,unit,weight,value,currency
    SN,Bolts,A,1,kg,,N,USD
    SN,Nuts,A,1,kg,,10.01,USD

**Right answer:** the report in about 6 s. That's what it takes once `round line duty to 0.001
half-up` is added, which changes no amount: the two reports are the same, byte for byte.

**What it did:** it took 87 s. 50,000 shipments took 6.5 s and 100,000 took 22 s, so twice as many
take nearly four times as long. With random values in euros, 100,000 shipments of 5 lines took 51 s.

It takes a very large folder, and it's close to the last gap above. But README.md warns only of "no
rounding at all", where "the exact totals grow very long". Here no duty has more than 3 decimal
places, and the total is 2002210200.00.

### Bug 4: a missing rate hides a missing weight
rules.txt is `duty in USD`, there's no rates.csv, and the shipment is `S1,2027-01-05,10,USD,weight`.

    shipment,item,code,quantity,unit,weight,value,currency,origin
    S1,Bolts,A,10,kg,5,100,EUR,
    S1,Nuts,A,10,kg,,100,USD,

**Right answer:** two reasons, that EUR has no rate and that line 2 has no weight. README.md says
that "a refusal gives the reasons of all its lines". An unknown code is given beside a missing rate.

**What it did:** it gave only the rate. Once that was added, it refused S1 again, for the weight. No
duty is wrong, and it costs the broker one more run. test/model.py expects the same.

### More of bug 2
With bug 2's folder, S1 also pays 10.00 for 50.00, with exit code 0, if CN's tariff row has:
- A no-break space after its *code*.
- U+200B after its origin, or a byte-order mark at its start, as when an exported file with no
  headings is appended. Unicode counts neither of those as a space.

### For the owner to decide
The first four exit with 0, and give no warning.
- **A placeholder counts as an origin.** With bug 2's rows and no odd space, an invoice's `N/A`, `?`
  or `#N/A` (a spreadsheet's failed lookup) got the general 10%, where a blank is refused.
- **A slip in an origin's tariff row drops the row.** Its goods paid the general 10% for 50% when
  its code was `406.9` for `0406.90`, as a spreadsheet leaves it, or its origin was `"CN, HK"`.
- **A file that's cut short in its last cell is read as it stands.** With the rate `148.2` cut to
  `14`, goods paid 1058.57 for 100.00. With the origin `CN` cut to `C`, they paid 10.00 for 50.00.
- **Invoice rows that are pasted twice are charged twice:** 60.00 for 30.00.
- **The mistake that's reported isn't always the first,** as NOTES.md has it. With an unknown
  shipment on line 2 of invoices.csv and a bad number on line 3, it names line 3.
