#!/usr/bin/env python3
"""Runs $PROGRAM on 100,000 invoice lines, with ten years of daily rates.

Nothing is rounded and the rates are divided by, which makes the exact totals as long as they get.
The last run has many origins, and a tariff row and a quota period for every day. One of its
shipments is then printed alone.
"""
import datetime
import os
import random
import subprocess

LINES = 100_000
CURRENCIES = ["EUR", "JPY", "GBP", "CHF", "CNY"]
DAYS = [datetime.date(2017, 1, 1) + datetime.timedelta(n) for n in range(3650)]
rng = random.Random(1)


def write(name, heading, rows):
    with open(f"job/{name}", "w") as file:
        print(heading, *rows, sep="\n", file=file)


def amount(high):
    return f"{rng.randint(1, high)}.{rng.randint(0, 999):03}"


os.mkdir("job")
write("rules.txt", "duty in USD", [])
write("rates.csv", "first_day,last_day,base,quote,rate",
      [f"{day},{day},USD,{currency},{amount(150)}" for day in DAYS for currency in CURRENCIES])
write("quotas.csv", "quota,balance,unit", [f"Q{n},100000,kg" for n in range(100)])
write("tariffs.csv", "code,percent,per_unit,unit,quota",
      [f"C{n},{amount(20)},{amount(2)},kg," for n in range(20_000)]
      + [f"C{n},1,,,Q{n % 100}" for n in range(10_000)])

# The lines as many small shipments, and then as a single one.
for count in [LINES // 5, 1]:
    write("shipments.csv", "shipment,date,freight,freight_currency,freight_by",
          [f"S{n},{rng.choice(DAYS)},{amount(5000)},EUR,value" for n in range(count)])
    write("invoices.csv", "shipment,item,code,quantity,unit,weight,value,currency",
          [f"S{n % count},goods,C{rng.randrange(20_000)},{amount(1000)},kg,,{amount(9000)},"
           + rng.choice(CURRENCIES) for n in range(LINES)])
    report = subprocess.run([os.environ["PROGRAM"], "job"], capture_output=True, check=True,
                            encoding="utf-8", timeout=300).stdout
    assert report.count("    Line duty") == LINES
    assert report.count("    Value inside") == 100
    assert [line.split()[-2:] for line in report.splitlines()[-100:]] == [["100000", "0"]] * 100

# One code has all the rows, so a search through them for each line or each row would take minutes.
ORIGINS = [f"O{n}" for n in range(30)]
write("quotas.csv", "quota,balance,unit,first_day,last_day",
      [f"{origin},1,kg,{day},{day}" for day in reversed(DAYS) for origin in ORIGINS])
write("tariffs.csv", "code,percent,per_unit,unit,quota,origin,first_day,last_day",
      [f"C,{n},,,,{origin},{day},{day}" for n, day in enumerate(DAYS) for origin in ORIGINS]
      + [f"C,0,,,{origin},{origin},," for origin in ORIGINS])
imports = [(rng.randrange(len(DAYS)), rng.choice(ORIGINS)) for _ in range(LINES)]
write("shipments.csv", "shipment,date,freight,freight_currency,freight_by",
      [f"S{n},{DAYS[day]},0,," for n, (day, _) in enumerate(imports)])
write("invoices.csv", "shipment,item,code,quantity,unit,weight,value,currency,origin",
      [f"S{n},goods,C,1,kg,,100,USD,{origin}" for n, (_, origin) in enumerate(imports)])
report = subprocess.run([os.environ["PROGRAM"], "job"], capture_output=True, check=True,
                        encoding="utf-8", timeout=300).stdout

# Each period lets one line in free, and any other pays the number of its day.
total = sum(day for day, _ in imports) - sum(day for day, _ in set(imports))
assert [line.split() for line in report.splitlines() if line.startswith("Total")] == [
    ["Total", f"{total}.00"]]

# The shipment that comes last, once all the others have had their turn at the quotas.
last = max(range(LINES), key=lambda n: (imports[n][0], n))
alone = subprocess.run([os.environ["PROGRAM"], "job", "--shipment", f"S{last}"],
                       capture_output=True, check=True, encoding="utf-8", timeout=300).stdout
start, end = report.index(f"Shipment S{last},"), report.index("\nShipment  ")
assert alone == report[:report.index("Shipment ")] + report[start:end]
