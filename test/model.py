#!/usr/bin/env python3
"""Checks $PROGRAM's report on generated folders, against a plain model in Python's fractions.

Every amount in the report has to be the model's, and every printed equation has to be true.
"""
import math
import os
import random
import re
import subprocess
from collections import Counter
from fractions import Fraction as F

STAGES = ["conversions", "customs values", "charges", "line duty", "shipment duty"]
MODES = {
    "up": math.ceil,
    "down": math.floor,
    "half-up": lambda x: math.floor(x + F(1, 2)),
    "half-down": lambda x: math.ceil(x - F(1, 2)),
    "half-even": round,
}
COLUMNS = {
    "rates": "first_day last_day base quote rate",
    "quotas": "quota balance unit",
    "tariffs": "code percent per_unit unit quota",
    "shipments": "shipment date freight freight_currency freight_by",
    "invoices": "shipment item code quantity unit weight value currency",
}


def shown(x, places=2):
    """Writes a number as the report does."""
    for n in range(places, 80):
        if (x * 10**n).denominator == 1:
            whole, rest = divmod(int(x * 10**n), 10**n)
            return f"{whole}.{rest:0{n}}" if n else f"{whole}"
    return shown(F(math.floor(x * 10**6), 10**6), 6) + "…"


def generate(rng):
    """Few days, codes and round numbers, so that ties and exhausted quotas are common."""
    def number(high):
        scale = rng.choice([1, 1, 2, 100, 1000])
        return F(rng.randint(1, high * scale), scale)

    def sometimes(odd, usual):
        return odd if rng.random() < 0.04 else usual

    def day(n): return f"2027-01-{n:02}"
    def currency(): return rng.choice(["USD", "EUR", "JPY"])
    def step(): return F(rng.choice(["0.01", "0.05", "1", "10"]))

    job = {name: [] for name in COLUMNS}
    job["rules"] = {s: (step(), rng.choice(list(MODES))) for s in STAGES if rng.random() < 0.5}
    job["steps"] = {s: step() for s in ["freight shares", "split values"] if rng.random() < 0.5}
    for foreign in ["EUR", "JPY"]:
        for first, last in [(1, 3), (rng.choice([4, 5]), rng.choice([6, 7]))]:
            job["rates"].append((day(first), day(last), *rng.sample([foreign, "USD"], 2), number(3)))
    job["quotas"] = [(name, sometimes(F(0), number(40)), "kg") for name in "PQ"]
    for code in "ABCD":
        for quota in [None] + ([rng.choice("PQ")] if code != "D" else []):
            percent, per_unit = number(30), number(2)
            parts = rng.choice([(percent, None), (None, per_unit), (percent, per_unit)])
            job["tariffs"].append((code, *parts, "kg", quota))
    for n in range(rng.randint(0, 6)):
        freight = rng.choice([F(0), number(5), number(500)])
        basis = rng.choice(["weight", "value"])
        job["shipments"].append((f"S{n}", day(rng.randint(1, 7)), freight, currency(), basis))
        for _ in range(sometimes(0, rng.randint(1, 4))):
            job["invoices"].append((
                f"S{n}", "goods", sometimes("X", rng.choice("ABCD")), number(15),
                sometimes("l", "kg"), sometimes(rng.choice([None, F(0)]), number(3)),
                sometimes(F(0), number(900)), currency(),
            ))
    for name in COLUMNS:
        rng.shuffle(job[name])
    return job


def write(job):
    with open("job/rules.txt", "w") as file:
        print("duty in USD", file=file)
        for stage, (step, mode) in job["rules"].items():
            print(f"round {stage} to {shown(step, 0)} {mode}", file=file)
        for shares, step in job["steps"].items():
            print(f"round {shares} to {shown(step, 0)}", file=file)
    for name, columns in COLUMNS.items():
        with open(f"job/{name}.csv", "w") as file:
            for row in [columns.split()] + job[name]:
                cells = [shown(c, 0) if isinstance(c, F) else c or "" for c in row]
                print(",".join(cells), file=file)


class Refused(Exception):
    pass


def share(total, weights, step):
    if not any(weights):
        raise Refused
    exact = [total * weight / sum(weights) for weight in weights]
    if step is None:
        return exact
    shares = [amount // step * step for amount in exact]
    for i in sorted(range(len(exact)), key=lambda i: -(exact[i] % step)):
        shares[i] += min(step, total - sum(shares))
    assert sum(shares) == total
    return shares


def model(job):
    """Returns the (label, amount) of each step in the report, and the quotas that are left."""
    def rounded(stage, amount):
        if stage not in job["rules"]:
            return amount
        step, mode = job["rules"][stage]
        return MODES[mode](amount / step) * step

    def convert(amount, currency, date):
        if currency == "USD":
            return amount
        for first, last, base, quote, rate in job["rates"]:
            if currency in (base, quote) and first <= date <= last:
                return rounded("conversions", amount * rate if quote == "USD" else amount / rate)
        raise Refused

    def line_duty(code, quantity, value):
        tariffs = {row[4]: row[1:3] for row in job["tariffs"] if row[0] == code}
        parts = [("", quantity, tariffs.pop(None))]
        for quota, lower in tariffs.items():
            inside = min(quantity, left[quota])
            left[quota] -= inside
            parts = [(" inside", inside, lower), (" over", quantity - inside, parts[0][2])]
        parts = [part for part in parts if part[1] > 0]
        values = share(value, [part[1] for part in parts], job["steps"].get("split values"))
        duty = 0
        for (side, units, (percent, per_unit)), part_value in zip(parts, values):
            if len(parts) > 1:
                steps.append(("Value" + side, part_value))
            for rate, base in [(percent, part_value / 100), (per_unit, units)]:
                if rate is not None:
                    steps.append(("Charge" + side, rounded("charges", rate * base)))
                    duty += steps[-1][1]
        return rounded("line duty", duty)

    left = {name: balance for name, balance, _ in job["quotas"]}
    steps, total = [], F(0)
    for name, date, freight, currency, basis in sorted(job["shipments"], key=lambda s: s[1]):
        lines = [row[2:] for row in job["invoices"] if row[0] == name]
        try:
            if not lines or any(code == "X" or unit != "kg" for code, _, unit, *_ in lines):
                raise Refused
            goods = [convert(line[4], line[5], date) for line in lines]
            weights = goods if basis == "value" else [line[3] for line in lines]
            if freight and None in weights:
                raise Refused
            shares = [0] * len(lines)
            if freight:
                cost = convert(freight, currency, date)
                shares = share(cost, weights, job["steps"].get("freight shares"))
        except Refused:
            steps.append((name, "refused"))
            continue
        duty = 0
        for (code, quantity, *_), converted, freight_share in zip(lines, goods, shares):
            value = rounded("customs values", converted + freight_share)
            steps += [("Goods", converted)] + [("Freight share", freight_share)] * (freight > 0)
            steps.append(("Customs value", value))
            steps.append(("Line duty", line_duty(code, quantity, value)))
            duty += steps[-1][1]
        steps.append((name, rounded("shipment duty", duty)))
        total += steps[-1][1]
    steps.append(("Total", total))
    return [(label, x if x == "refused" else shown(x)) for label, x in steps], left


def last_amount(arithmetic):
    """Returns what a step comes to, after checking its equation if that's printed in full."""
    left, equals, right = arithmetic.rpartition(" = ")
    if equals and "…" not in left:
        formula = re.sub(r" (kg|USD|EUR|JPY)", "", left).replace("%", " / 100")
        formula = re.sub(r"[\d.]+", r"F('\g<0>')", formula.replace("×", "*").replace("÷", "/"))
        assert shown(eval(formula)) == right.split()[0], arithmetic
    return right.split(" → ")[-1].split()[0]


def read_report(report):
    steps, left = [], {}
    for line in report.splitlines():
        words = line.split()
        if ", imported " in line:
            name = words[1].rstrip(",")
        elif line.startswith("  REFUSED") and steps[-1:] != [(name, "refused")]:
            steps.append((name, "refused"))
        elif line.startswith("  Freight by"):
            last_amount(line.partition(": ")[2])
        elif line.startswith("    ") and words[0] not in ("Quota", "Note"):
            steps.append((line[:19].strip(), last_amount(line[19:])))
        elif line.startswith("  Shipment duty"):
            steps.append((name, last_amount(line.partition(": ")[2])))
        elif re.match(r"S\d", line):
            assert (words[0], words[-1]) in steps, line
        elif line.startswith("Total"):
            steps.append(("Total", words[-1]))
        elif re.match("[PQ] ", line):
            assert F(words[2]) == F(words[3]) + F(words[4]), line
            left[words[0]] = F(words[4])
    return steps, left


os.mkdir("job")
seen = Counter()
for seed in range(1000):
    job = generate(random.Random(seed))
    write(job)
    run = subprocess.run([os.environ["PROGRAM"], "job"], capture_output=True, encoding="utf-8")
    steps, left = model(job)
    assert read_report(run.stdout) == (steps, left), f"seed {seed}\n{steps}\n{run.stdout}{run.stderr}"
    assert run.returncode == any(amount == "refused" for _, amount in steps), f"seed {seed}"
    seen.update("refused" if amount == "refused" else label for label, amount in steps)

assert min(seen[kind] for kind in ["refused", "Value inside", "Freight share"]) > 100, seen
