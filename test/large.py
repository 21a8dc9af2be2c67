#!/usr/bin/env python3
"""Runs $PROGRAM on 100,000 invoice lines, with ten years of daily rates.

Nothing is rounded and the rates are divided by, which makes the exact totals as long as they get.
"""
import datetime
import os
import random
import subprocess

LINES = 100_000
CURRENCIES = ["EUR", "JPY", "GBP", "CHF", "CNY"]
DAYS = [datetime.date(2017, 1, 1) + datetime.timedelta(n) for n in range(3650)]
rng = random.Random(1)


def write(name, heading, rows):
    with open(f"job/{name}", "w") as file:
        print(heading, *rows, sep="\n", file=file)


def amount(high):
    return f"{rng.randint(1, high)}.{rng.randint(0, 999):03}"


os.mkdir("job")
write("rules.txt", "duty in USD", [])
write("rates.csv", "first_day,last_day,base,quote,rate",
      [f"{day},{day},USD,{currency},{amount(150)}" for day in DAYS for currency in CURRENCIES])
write("quotas.csv", "quota,balance,unit", [f"Q{n},100000,kg" for n in range(100)])
write("tariffs.csv", "code,percent,per_unit,unit,quota",
      [f"C{n},{amount(20)},{amount(2)},kg," for n in range(20_000)]
      + [f"C{n},1,,,Q{n % 100}" for n in range(10_000)])

# The lines as many small shipments, and then as a single one.
for count in [LINES // 5, 1]:
    write("shipments.csv", "shipment,date,freight,freight_currency,freight_by",
          [f"S{n},{rng.choice(DAYS)},{amount(5000)},EUR,value" for n in range(count)])
    write("invoices.csv", "shipment,item,code,quantity,unit,weight,value,currency",
          [f"S{n % count},goods,C{rng.randrange(20_000)},{amount(1000)},kg,,{amount(9000)},"
           + rng.choice(CURRENCIES) for n in range(LINES)])
    report = subprocess.run([os.environ["PROGRAM"], "job"], capture_output=True, check=True,
                            encoding="utf-8", timeout=300).stdout
    assert report.count("    Line duty") == LINES
    assert report.count("    Value inside") == 100
    assert [line.split()[-2:] for line in report.splitlines()[-100:]] == [["100000", "0"]] * 100
