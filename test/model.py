#!/usr/bin/env python3
"""Checks $PROGRAM's report on generated folders, against a plain model in Python's fractions.

The model writes out the whole report, and the program's has to be the same, as do its standard
error and its exit code. Apart from that, every printed equation has to be true. Every other folder
is also run with --shipment, and so is each shipment that draws on a quota after a refusal.
"""
import datetime
import math
import os
import random
import re
import subprocess
from collections import Counter, namedtuple
from difflib import ndiff
from fractions import Fraction as F

STAGES = ["conversions", "customs values", "charges", "line duty", "shipment duty"]
MODES = {
    "up": math.ceil,
    "down": math.floor,
    "half-up": lambda x: math.floor(x + F(1, 2)),
    "half-down": lambda x: math.ceil(x - F(1, 2)),
    "half-even": round,
}
COLUMNS = {
    "rates": "first_day last_day base quote rate",
    "quotas": "quota balance unit",
    "tariffs": "code percent per_unit unit quota",
    "shipments": "shipment date freight freight_currency freight_by",
    "invoices": "shipment item code quantity unit weight value currency",
}
OPTIONAL = {
    "quotas": "first_day last_day",
    "tariffs": "origin first_day last_day",
    "invoices": "origin",
}
DOUBT = ("  An earlier import isn't estimated yet. "
         "If it takes quota first, this shipment may pay more.")
Period = namedtuple("Period", f"{COLUMNS['quotas']} {OPTIONAL['quotas']}", defaults=[None] * 2)
Row = namedtuple("Row", f"{COLUMNS['tariffs']} {OPTIONAL['tariffs']}", defaults=[None] * 3)
Shipment = namedtuple("Shipment", COLUMNS["shipments"])
Line = namedtuple("Line", COLUMNS["invoices"] + " origin", defaults=[None])


def shown(x, places=2):
    """Writes a number as the report does."""
    for n in range(places, 80):
        if (x * 10**n).denominator == 1:
            whole, rest = divmod(int(x * 10**n), 10**n)
            return f"{whole}.{rest:0{n}}" if n else f"{whole}"
    return shown(F(math.floor(x * 10**6), 10**6), 6) + "…"


def day(n):
    return str(datetime.date(2026, 12, 28) + datetime.timedelta(n))


def generate(rng):
    """Few days, codes and round numbers, so that ties and exhausted quotas are common."""
    def number(high):
        scale = rng.choice([1, 1, 2, 100, 1000])
        return F(rng.randint(1, high * scale), scale)

    def sometimes(odd, usual):
        return odd if rng.random() < 0.04 else usual

    def currency(): return rng.choice(["USD", "EUR", "JPY"]) if rng.random() < 0.98 else "GBP"
    def step(): return F(rng.choice(["0.01", "0.05", "1", "10"]))

    job = {name: [] for name in COLUMNS}
    job["currency"], *foreigners = rng.sample(["USD", "EUR", "JPY"], 3)
    job["rules"] = {s: (step(), rng.choice(list(MODES))) for s in STAGES if rng.random() < 0.5}
    job["steps"] = {s: step() for s in ["freight shares", "split values"] if rng.random() < 0.5}
    for foreign in foreigners:
        # The single days at either end make sure that a gap is explained by the nearest rates.
        periods = [(1, 3), (rng.choice([4, 5]), rng.choice([6, 7]))]
        for first, last in periods + [(n, n) for n in [-2, 9] if rng.random() < 0.3]:
            pair = rng.sample([foreign, job["currency"]], 2)
            job["rates"].append((day(first), day(last), *pair, number(3)))
    job["quotas"] = [(name, sometimes(F(0), number(40)), "kg") for name in "PQ"]
    for code in "ABCD":
        for quota in [None] + ([rng.choice("PQ")] if code != "D" else []):
            percent, per_unit = sometimes(F(0), number(30)), number(2)
            job["tariffs"].append((code, *rng.choice([
                (percent, None, rng.choice(["kg", None])),
                (None, per_unit, "kg"),
                (percent, per_unit, "kg"),
            ]), quota))
    for n in range(rng.randint(0, 8)):
        freight = rng.choice([F(0), number(5), number(500)])
        basis = rng.choice(["weight", "value"])
        date = day(sometimes(0, rng.randint(1, 7)))
        job["shipments"].append((f"S{n}", date, freight, currency(), basis))
        for k in range(sometimes(0, rng.randint(1, 4))):
            job["invoices"].append((
                f"S{n}", f"item {k}", sometimes("X", rng.choice("ABCD")), number(15),
                sometimes("l", "kg"), sometimes(rng.choice([None, F(0)]), number(3)),
                sometimes(rng.choice([F(0), F(1, 1000)]), number(900)), currency(),
            ))
    for name in COLUMNS:
        rng.shuffle(job[name])
    return job


def stretches(rng):
    """Returns days that don't overlap, and that may leave gaps."""
    if rng.random() < 0.3:
        return [(None, None)]
    cuts = sorted(rng.sample(range(1, 9), rng.randint(1, 4)))
    found = list(zip([None] + [day(n) for n in cuts], [day(n - 1) for n in cuts] + [None]))
    return [days for days in found if rng.random() < 0.9] or found


def vary(job, rng):
    """Fills in the optional columns of a generated folder."""
    def rows(code, origin, is_quota):
        like = rng.choice(job["tariffs"])
        return [(code, F(rng.randint(0, 30)), *like[2:4], rng.choice("PQ") if is_quota else None,
                 origin, *days) for days in stretches(rng)]

    tariffs = []
    for code in "ABCD":
        origins = rng.choice([[None], [None, "NZ"], [None, "NZ", "FR"], [None, "NZ", "FR"]])
        for is_quota in [False, True]:
            for origin in [o for o in origins if rng.random() < (0.6 if o else 0.9)] or [None]:
                tariffs += rows(code, origin, is_quota) if code != "D" or not is_quota else []
    job["invoices"] = [(*line, rng.choice([None] + ["NZ", "FR", "CH"] * 3))
                       for line in job["invoices"]]
    periods = [(name, F(rng.randint(0, 20)), "kg", *days)
               for name in "PQ" for days in stretches(rng)]
    job["tariffs"] = rng.sample(tariffs, len(tariffs))
    job["quotas"] = rng.sample(periods, len(periods))
    job["optional"] = OPTIONAL


def write(job):
    with open("job/rules.txt", "w") as file:
        print("duty in", job["currency"], file=file)
        for stage, (step, mode) in job["rules"].items():
            print(f"round {stage} to {shown(step, 0)} {mode}", file=file)
        for shares, step in job["steps"].items():
            print(f"round {shares} to {shown(step, 0)}", file=file)
    for name, columns in COLUMNS.items():
        with open(f"job/{name}.csv", "w") as file:
            extra = job.get("optional", {}).get(name, "")
            for row in [columns.split() + extra.split()] + job[name]:
                cells = [shown(c, 0) if isinstance(c, F) else c or "" for c in row]
                print(",".join(cells), file=file)


def share(total, weights, step):
    """Returns each share, with the way that the report gives it."""
    exact = [total * weight / sum(weights) for weight in weights]
    shares = list(exact)
    if step is not None:
        shares = [amount // step * step for amount in exact]
        for i in sorted(range(len(exact)), key=lambda i: -(exact[i] % step)):
            shares[i] += min(step, total - sum(shares))
    assert sum(shares) == total
    return [(x, shown(x) if x == e else f"{shown(e)} → {shown(x)} (rounded to add back)")
            for x, e in zip(shares, exact)]


def table(rows, text_columns):
    widths = [max(map(len, column)) for column in zip(*rows)]
    return ["  ".join((cell.ljust if i < text_columns else cell.rjust)(widths[i])
                      for i, cell in enumerate(row)) for row in rows]


def covers(row, date):
    return (row.first_day or date) <= date <= (row.last_day or date)


def days_of(row):
    if row.first_day:
        return f"from {row.first_day}" + (f" to {row.last_day}" if row.last_day else "")
    return f"until {row.last_day}" if row.last_day else ""


def called(period):
    return f"{period.quota} ({days_of(period)})" if days_of(period) else period.quota


class Model:
    """Methods that work out an amount return it with the arithmetic that the report should give."""

    def __init__(self, job):
        self.job = job
        self.left = {Period(*row): row[1] for row in job["quotas"]}
        self.report, self.errors = [], []
        self.alone = {}  # What a run with --shipment should give, by the shipment's name.
        self.in_doubt = set()  # The periods that the refusals so far have put in doubt.
        self.drew_after_refusal = []

    def step(self, label, arithmetic):
        self.report.append(f"    {label:15}{arithmetic}")

    def rounded(self, stage, exact):
        if stage in self.job["rules"]:
            step, mode = self.job["rules"][stage]
            amount = MODES[mode](exact / step) * step
            if amount != exact:
                return amount, f"{shown(exact)} → {shown(amount)} ({mode} to {shown(step, 0)})"
        return exact, shown(exact)

    def added(self, stage, terms):
        amount, text = self.rounded(stage, sum(terms))
        return amount, f"{' + '.join(map(shown, terms))} = {text}" if len(terms) > 1 else text

    def rates(self, currency):
        return [row for row in self.job["rates"] if currency in row[2:4]]

    def rate(self, currency, date):
        return next((row for row in self.rates(currency) if row[0] <= date <= row[1]), None)

    def convert(self, amount, currency, date):
        if currency == self.job["currency"]:
            return amount, f"{shown(amount)} {currency}"
        _, _, base, _, rate = self.rate(currency, date)
        sign, exact = ("×", amount * rate) if base == currency else ("÷", amount / rate)
        converted, text = self.rounded("conversions", exact)
        return converted, f"{shown(amount)} {currency} {sign} {shown(rate, 0)} = {text}"

    def foreign(self, shipment, lines):
        currencies = [line.currency for line in lines]
        currencies += [shipment.freight_currency] if shipment.freight else []
        return [c for c in dict.fromkeys(currencies) if c != self.job["currency"]]

    def no_rate(self, currency, date):
        ends = [row[1] for row in self.rates(currency) if row[1] < date]
        starts = [row[0] for row in self.rates(currency) if row[0] > date]
        nearest = [f"the previous one ended on {max(ends)}"] if ends else []
        nearest += [f"the next one starts on {min(starts)}"] if starts else []
        why = ", and ".join(nearest) or "there's none for any date"
        return f"no exchange rate for {currency} covers {date}: {why}"

    def weights(self, shipment, lines):
        if shipment.freight_by == "weight":
            return [line.weight for line in lines]
        return [self.convert(line.value, line.currency, shipment.date)[0] for line in lines]

    def tariffs(self, code):
        return [Row(*row) for row in self.job["tariffs"] if row[0] == code]

    def lacks_origin(self, line, date):
        return not line.origin and any(row.origin and covers(row, date)
                                       for row in self.tariffs(line.code))

    def choose(self, line, date):
        """Returns the line's ordinary row and its quota row, or None for one that it lacks."""
        rows = {(row.origin, bool(row.quota)): row
                for row in self.tariffs(line.code) if covers(row, date)}
        if self.lacks_origin(line, date):
            return None, None
        if line.origin and (line.origin, False) in rows:
            return rows[line.origin, False], rows.get((line.origin, True))
        if (None, False) in rows:
            return rows[None, False], rows.get((line.origin, True)) or rows.get((None, True))
        return None, None

    def period(self, row, date):
        return next((p for p in self.left if p.quota == row.quota and covers(p, date)), None)

    def reasons(self, shipment, lines):
        if not lines:
            return ["it has no invoice lines"]
        found = [self.no_rate(currency, shipment.date) for currency in self.foreign(shipment, lines)
                 if not self.rate(currency, shipment.date)]
        if shipment.freight and (shipment.freight_by == "weight" or not found):
            basis, weights = shipment.freight_by, self.weights(shipment, lines)
            found += [f"line {n} has no weight, and the freight is spread by weight"
                      for n, weight in enumerate(weights, 1) if weight is None]
            if all(weight == 0 for weight in weights):
                found.append(f"the freight can't be spread by {basis}, "
                             f"since every line's {basis} is 0")
        for n, line in enumerate(lines, 1):
            tariffs = self.tariffs(line.code)
            ordinary, lower = self.choose(line, shipment.date)
            if not tariffs:
                found.append(f"line {n} has the code {line.code}, which isn't in the tariff table")
            elif self.lacks_origin(line, shipment.date):
                found.append(f"line {n} has no origin, "
                             f"but the tariff for {line.code} depends on it")
            elif not ordinary:
                origin = f" from {line.origin}" if line.origin else ""
                found.append(f"line {n} has no tariff for {line.code}{origin} on {shipment.date}")
            elif lower and not self.period(lower, shipment.date):
                found.append(f"line {n} needs quota {lower.quota}, "
                             f"which has no balance for {shipment.date}")
            if line.unit != "kg" and any(row.quota or row.unit for row in tariffs):
                found.append(f"line {n} is counted in {line.unit}, "
                             "but its tariff or quota is counted in kg")
        return found

    def charge(self, line, value, parts):
        """Returns the duty on a line that's in these parts, and the steps that lead to it."""
        steps, terms = [], []
        quantities = [units for _, units, _ in parts]
        values = share(value, quantities, self.job["steps"].get("split values"))
        for (side, units, (_, percent, per_unit, *_)), (part, text) in zip(parts, values):
            if len(parts) > 1:
                ratio = f"{shown(value)} × {shown(units, 0)} ÷ {shown(line.quantity, 0)}"
                steps.append(("Value" + side, f"{ratio} = {text}"))
            charges = []
            if percent is not None:
                charges.append((part * percent / 100, f"{shown(part)} × {shown(percent, 0)}%"))
            if per_unit is not None:
                charges.append((units * per_unit, f"{shown(units, 0)} kg × {shown(per_unit)}"))
            for exact, product in charges:
                amount, text = self.rounded("charges", exact)
                terms.append(amount)
                steps.append(("Charge" + side, f"{product} = {text}"))
        duty, text = self.added("line duty", terms)
        return duty, steps + [("Line duty", text)]

    def line_duty(self, line, value, date):
        ordinary, lower = self.choose(line, date)
        if any(row.origin or days_of(row) for row in self.tariffs(line.code)):
            for label, row in [("Tariff", ordinary), ("Quota tariff", lower)]:
                if row:
                    origin = f"origin {row.origin}" if row.origin else "any origin"
                    self.step(label, ", ".join(filter(None, [origin, days_of(row)])))
        duty, steps = self.charge(line, value, [("", line.quantity, ordinary)])
        if lower:
            period = self.period(lower, date)
            inside = min(line.quantity, self.left[period])
            over = line.quantity - inside
            self.step("Quota", f"{called(period)} had {shown(self.left[period], 0)} kg left: "
                               f"{shown(inside, 0)} inside it, {shown(over, 0)} over")
            self.left[period] -= inside
            parts = [(" inside", inside, lower), (" over", over, ordinary)]
            without = duty
            duty, steps = self.charge(line, value, [part for part in parts if part[1] > 0])
            if without < duty:
                note = f"without the quota, this line would pay only {shown(without)}"
                steps.append(("Note", note))
        for step in steps:
            self.step(*step)
        return duty

    def assess(self, shipment, lines):
        for currency in self.foreign(shipment, lines):
            first, last, base, quote, rate = self.rate(currency, shipment.date)
            self.report.append(f"  Rate: 1 {base} = {shown(rate, 0)} {quote}, "
                               f"from {first} to {last}")
        if shipment.freight:
            cost, text = self.convert(shipment.freight, shipment.freight_currency, shipment.date)
            self.report.append(f"  Freight by {shipment.freight_by}: {text}")
            weights = self.weights(shipment, lines)
            shares = share(cost, weights, self.job["steps"].get("freight shares"))
        duty = 0
        for i, line in enumerate(lines):
            quantity = f"{shown(line.quantity, 0)} {line.unit}"
            code = f"{line.code}, origin {line.origin}" if line.origin else line.code
            self.report += ["", f"  Line {i + 1}: {line.item}, code {code}, {quantity}"]
            goods, text = self.convert(line.value, line.currency, shipment.date)
            self.step("Goods", text)
            terms = [goods]
            if shipment.freight:
                places = 2 if shipment.freight_by == "value" else 0
                ratio = f"{shown(weights[i], places)} ÷ {shown(sum(weights), places)}"
                self.step("Freight share", f"{shown(cost)} × {ratio} = {shares[i][1]}")
                terms.append(shares[i][0])
            value, text = self.added("customs values", terms)
            self.step("Customs value", text)
            duty += self.line_duty(line, value, shipment.date)
        duty, text = self.rounded("shipment duty", duty)
        self.report += ["", f"  Shipment duty, the sum of its lines: {text}"]
        return duty

    def refuse(self, shipment, lines, reasons):
        self.report += [f"  REFUSED: {reason}" for reason in reasons]
        self.errors += [f"duty: {shipment.shipment} is refused: {reason}" for reason in reasons]
        choices = [self.choose(line, shipment.date) for line in lines]
        named = dict.fromkeys(self.period(lower, shipment.date) for _, lower in choices if lower)
        for period in named:
            if self.left.get(period):
                self.in_doubt.add(period)
                self.report.append(f"  It has drawn nothing from quota {called(period)}. "
                                   "Once it does, later shipments may pay more.")
        is_known = lines and all(ordinary for ordinary, _ in choices)
        if not is_known:
            self.in_doubt.update(p for p in self.left if covers(p, shipment.date))
        others = [p for p in self.left if covers(p, shipment.date) and p not in named]
        if not is_known and any(self.left[period] for period in others):
            self.report.append("  Not all of its goods are known. "
                               "If they need a quota, later shipments may pay more.")

    def run(self):
        """Returns the lines of the report and of standard error, and the exit code."""
        currency = self.job["currency"]
        legend = "→ marks a rounding. A number that ends in … is cut short only in print."
        self.report += [f"Import duty estimate, in {currency}", legend, ""]
        rows, total, refused = [["Shipment", "Imported", f"Duty in {currency}"]], F(0), 0
        for shipment in sorted(map(Shipment._make, self.job["shipments"]), key=lambda s: s.date):
            lines = [Line(*row) for row in self.job["invoices"] if row[0] == shipment.shipment]
            start, first_error = len(self.report), len(self.errors)
            before = dict(self.left)
            self.report.append(f"Shipment {shipment.shipment}, imported {shipment.date}")
            if reasons := self.reasons(shipment, lines):
                self.refuse(shipment, lines, reasons)
                refused += 1
            else:
                duty = self.assess(shipment, lines)
                total += duty
            rows.append([shipment.shipment, shipment.date, "refused" if reasons else shown(duty)])
            drawn = {period for period in before if self.left[period] < before[period]}
            if drawn and refused:
                self.drew_after_refusal.append(shipment.shipment)
            warning = [DOUBT] if drawn & self.in_doubt else []
            self.alone[shipment.shipment] = (self.report[:3] + self.report[start:] + warning,
                                             self.errors[first_error:], 1 if reasons else 0)
            self.report.append("")
        rows.append(["Total", f"without {refused} refused" if refused else "", shown(total)])
        quotas = [["Quota", "Unit", "Opening", "Drawn", "Left"]]
        for period, left in self.left.items():
            amounts = [period.balance, period.balance - left, left]
            quotas.append([called(period), period.unit, *(shown(x, 0) for x in amounts)])
        self.report += table(rows, 2) + [""] + table(quotas, 2)
        return self.report, self.errors, 1 if refused else 0


def check_equation(line):
    """Works out a line's equation from the printed numbers, if they're printed in full."""
    if line.startswith("  Freight by"):
        arithmetic = line.partition(": ")[2]
    else:
        arithmetic = line[19:] if line.startswith("    ") else ""
    left, equals, right = arithmetic.rpartition(" = ")
    if equals and "…" not in left:
        formula = re.sub(r" (kg|USD|EUR|JPY)", "", left).replace("%", " / 100")
        formula = re.sub(r"[\d.]+", r"F('\g<0>')", formula.replace("×", "*").replace("÷", "/"))
        assert shown(eval(formula)) == right.split()[0], line


def check_alone(model, name, seed):
    """Returns the report of one shipment, having checked it."""
    run = subprocess.run([os.environ["PROGRAM"], "job", "--shipment", name], capture_output=True,
                         encoding="utf-8")
    expected = model.alone.get(name, ([], [f"duty: no shipment is named {name}"], 2))
    found = run.stdout.splitlines(), run.stderr.splitlines(), run.returncode
    assert found == expected, f"seed {seed}: {run}"
    assert set(re.findall(r"S\d", run.stdout + run.stderr)) == {name}, f"seed {seed}: {run}"
    return run.stdout


# How often each kind of line has to turn up, so that the folders can't quietly stop producing one.
NEEDED = dict.fromkeys(["REFUSED", "Value inside", "Freight share", "Note  ", "Rate: "], 100)
NEEDED |= dict.fromkeys([
    "any origin, from", "any origin, until", "has no tariff for", "has no origin", "from NZ on",
    "Tariff         origin", "Quota tariff   origin", "Quota tariff   any origin",
    "has no balance for", ") had", "). Once it does",
], 100)
NEEDED |= dict.fromkeys([
    "no invoice lines", "none for any date", ": the next one", ", and the next one",
    "has no weight", "weight is 0", "value is 0", "has the code", "is counted in l",
    "drawn nothing", "goods are known", " 0 inside it", "rounded to add back",
    *(f"({mode} to" for mode in MODES),
], 3)
NEEDED_ALONE = dict.fromkeys(["REFUSED", "Shipment duty", "had 0 kg left", "drawn nothing"], 30)

os.mkdir("job")
seen, seen_alone, warned = Counter(), Counter(), Counter()
for seed in range(2000):
    rng = random.Random(seed)
    job = generate(rng)
    if seed >= 1000:
        vary(job, rng)
    write(job)
    run = subprocess.run([os.environ["PROGRAM"], "job"], capture_output=True, encoding="utf-8")
    model = Model(job)
    report, errors, exit_code = model.run()
    printed = run.stdout.splitlines()
    assert printed == report, "\n".join([f"seed {seed}: {run.stderr}", *ndiff(report, printed)])
    assert (run.stderr.splitlines(), run.returncode) == (errors, exit_code), f"seed {seed}: {run}"
    for line in printed:
        check_equation(line)
    seen.update({kind: run.stdout.count(kind) for kind in NEEDED})
    if seed % 2:
        alone = check_alone(model, rng.choice([*model.alone, "S9"]), seed)
        seen_alone.update({kind: alone.count(kind) for kind in NEEDED_ALONE})
    for name in model.drew_after_refusal:
        warned[DOUBT in check_alone(model, name, seed)] += 1

assert all(seen[kind] > count for kind, count in NEEDED.items()), seen
assert all(seen_alone[kind] > count for kind, count in NEEDED_ALONE.items()), seen_alone
assert warned[True] > 100 and warned[False] > 100, warned
