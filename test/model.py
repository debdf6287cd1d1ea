#!/usr/bin/env python3
"""Compares the built program with a slow model in exact fractions, on random loads and rules.

The model follows README.md's words. It lists every class and length, and tries every reading.
"""
import csv
import io
import math
import os
import random
import re
import subprocess
from fractions import Fraction

PI = Fraction("3.14159265358979323846")
RULES = {
    "bark": ["bark_mm", "bark_percent"],
    "classes": ["class_limits_mm", "paid_diameter"],
    "length": ["length_shortest_cm", "length_step_cm", "length_trim_cm"],
    "shape": ["shape"],
}


def rounded(number, places):
    return Fraction(math.floor(number * 10**places + Fraction(1, 2)), 10**places)


def sound(diameter, log, rules):
    bark = Fraction(rules["bark_mm"]) + diameter * Fraction(rules["bark_percent"]) / 100
    return diameter - bark - log["defect_mm"]


def class_of(log, rules):
    top = sound(log["top_mm"], log, rules)
    limits = [int(word) for word in rules["class_limits_mm"].split()]
    while limits[-1] <= top:
        limits.append(2 * limits[-1] - limits[-2])
    return next((pair for pair in zip(limits, limits[1:]) if top > 0 and pair[0] <= top < pair[1]), None)


def payable(log, rules):
    usable = log["length_cm"] - log["defect_cm"] - rules["length_trim_cm"]
    return max(range(rules["length_shortest_cm"], usable + 1, rules["length_step_cm"]), default=0)


def value(log, rules, prices):
    """Returns the log's volume and price."""
    found = class_of(log, rules)
    if not found:
        return 0, 0
    measured = sound(log["top_mm"], log, rules)
    top = {"bottom": found[0], "middle": Fraction(sum(found), 2), "measured": measured}[rules["paid_diameter"]]
    butt = sound(log["butt_mm"], log, rules) if rules["shape"] == "cone" else top
    r, s = Fraction(top) / 2000, Fraction(butt) / 2000
    volume = rounded(PI * Fraction(payable(log, rules), 100) * (r * r + r * s + s * s) / 3, 4)
    rate = Fraction(prices[max(start for start in prices if start <= found[0])])
    return volume, rounded(volume * rate, 2)


def stake(log, parties, prices, length_error, diameter_error):
    """Returns None if the log isn't to be remeasured."""
    changes = []
    for rules in parties:
        for column, error in ("length_cm", length_error), ("top_mm", diameter_error):
            for sign in -1, 1:
                for distance in range(1, error + 1):
                    other = {**log, column: log[column] + sign * distance}
                    other["butt_mm"] = max(other["butt_mm"], other["top_mm"])
                    if any(size(other, rules) != size(log, rules) for size in (class_of, payable)):
                        changes.append(abs(value(other, rules, prices)[1] - value(log, rules, prices)[1]))
                        break
    return max(changes, default=None)


def random_rules(rng):
    limits = [rng.choice([0, 140, 180, 185])]
    for _ in range(rng.randint(1, 4)):
        limits.append(limits[-1] + rng.choice([5, 10, 20, 50]))
    return {
        "bark_mm": rng.choice(["0", "2.23", "4", "10.5"]),
        "bark_percent": rng.choice(["0", "1.61", "5"]),
        "class_limits_mm": " ".join(map(str, limits)),
        "paid_diameter": rng.choice(["bottom", "middle", "measured"]),
        "length_shortest_cm": rng.choice([0, 250, 310]),
        "length_step_cm": rng.choice([1, 10, 25, 30]),
        "length_trim_cm": rng.choice([0, 5, 10]),
        "shape": rng.choice(["cylinder", "cone"]),
    }


def random_log(rng, number):
    top = rng.choice([rng.randint(20, 200), rng.randint(150, 600)])
    return {
        "id": f"L{number}",
        "length_cm": rng.randint(200, 600),
        "top_mm": top,
        "butt_mm": top + rng.choice([0, rng.randint(0, 90)]),
        "defect_cm": rng.choice([0, 0, 30, 200]),
        "defect_mm": rng.choice([0, 0, 10, 20]),
    }


def write(name, rows):
    with open(name, "w", newline="") as file:
        csv.writer(file).writerows(rows)


def check(seed):
    rng = random.Random(seed)
    seller, buyer = random_rules(rng), random_rules(rng)
    logs = [random_log(rng, number) for number in range(rng.randint(1, 20))]
    prices = {start: f"{rng.randint(0, 4000)}.{rng.randint(0, 99):02}" for start in (300, 0, 195, 240)}
    order = rng.sample(list(RULES), 4)
    errors = rng.choice([0, 1, 2, 12]), rng.choice([0, 1, 3, 12])

    write("logs.csv", [logs[0].keys()] + [log.values() for log in logs])
    write("rules.csv", [["rule", "seller", "buyer"]] + [[name, seller[name], buyer[name]] for name in seller])
    write("prices.csv", [["from_mm", "kr_per_m3"], *prices.items()])
    command = [os.environ["PROGRAM"], "logs.csv", "--rules", "rules.csv", "--prices", "prices.csv"]
    command += ["--length-error", str(errors[0]), "--diameter-error", str(errors[1]), "--order", ",".join(order)]
    sheet = subprocess.check_output(command, encoding="utf-8")
    rows = list(csv.DictReader(io.StringIO(subprocess.check_output(command + ["--csv"], encoding="utf-8-sig"))))

    stages = [seller]
    for rule in order:
        stages.append({**stages[-1], **{name: buyer[name] for name in RULES[rule]}})
    values = [[value(log, rules, prices) for rules in stages] for log in logs]
    stakes = {log["id"]: stake(log, (seller, buyer), prices, *errors) for log in logs}

    assert [row["id"] for row in rows] == list(stakes), seed
    for log, row, steps in zip(logs, rows, values):
        expected = {"difference_kr": steps[4][1] - steps[0][1], "remeasure_stake_kr": stakes[log["id"]]}
        for party, rules, (volume, price) in ("seller", seller, steps[0]), ("buyer", buyer, steps[4]):
            expected[f"{party}_class_mm"] = (class_of(log, rules) or [None])[0]
            expected[f"{party}_length_cm"] = payable(log, rules)
            expected[f"{party}_m3"], expected[f"{party}_kr"] = volume, price
        for at, rule in enumerate(order):
            expected[f"{rule}_kr"] = steps[at + 1][1] - steps[at][1]
        assert {name: Fraction(row[name]) if row[name] else None for name in expected} == expected, (seed, row)

    def change(start, end):
        return tuple(sum(steps[end][part] - steps[start][part] for steps in values) for part in (0, 1))

    def total(stage):
        return tuple(sum(steps[stage][part] for steps in values) for part in (0, 1))

    printed = [tuple(map(Fraction, pair)) for pair in re.findall(r"(\S+\.\d{4}) +(\S+)$", sheet, re.M)]
    assert printed == [total(0), *(change(at, at + 1) for at in range(4)), total(4), change(0, 4)], seed
    marked = [name for name in stakes if stakes[name] is not None]
    assert re.findall(r"^L\d+", sheet, re.M) == sorted(marked, key=lambda name: -stakes[name]), seed


for seed in range(200):
    check(seed)
