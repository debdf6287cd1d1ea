#!/usr/bin/env python3
"""Compares the built program with a slow model in exact fractions, on random loads and rules.

The model follows README.md's words. It lists every class and length, and tries every reading.
"""
import csv
import io
import itertools
import math
import os
import random
import re
import subprocess
from dataclasses import dataclass
from fractions import Fraction
from functools import cached_property

PI = Fraction("3.14159265358979323846")
RULES = {
    "bark": ["bark_mm", "bark_percent"],
    "classes": ["class_limits_mm", "paid_diameter"],
    "length": ["length_shortest_cm", "length_step_cm", "length_trim_cm"],
    "shape": ["shape"],
}
LIST_SWAPS = ["only_seller", "only_buyer", "measured_length", "measured_diameter", "defects"]
SIZES = ["length_cm", "top_mm", "butt_mm"]


def rounded(number, places):
    return Fraction(math.floor(number * 10**places + Fraction(1, 2)), 10**places)


def sound(diameter, log, rules):
    bark = Fraction(rules["bark_mm"]) + diameter * Fraction(rules["bark_percent"]) / 100
    return diameter - bark - log["defect_mm"]


def class_of(log, rules):
    top = sound(log["top_mm"], log, rules)
    limits = [int(word) for word in rules["class_limits_mm"].split()]
    while limits[-1] <= top:
        limits.append(2 * limits[-1] - limits[-2])
    return next((pair for pair in zip(limits, limits[1:]) if top > 0 and pair[0] <= top < pair[1]), None)


def payable(log, rules):
    usable = log["length_cm"] - log["defect_cm"] - rules["length_trim_cm"]
    return max(range(rules["length_shortest_cm"], usable + 1, rules["length_step_cm"]), default=0)


def value(log, rules, prices):
    """Returns the log's volume and price."""
    if not log or log["defect_cm"] > log["length_cm"] or log["defect_mm"] > log["top_mm"]:
        return 0, 0
    found = class_of(log, rules)
    if not found:
        return 0, 0
    measured = sound(log["top_mm"], log, rules)
    top = {"bottom": found[0], "middle": Fraction(sum(found), 2), "measured": measured}[rules["paid_diameter"]]
    butt = sound(log["butt_mm"], log, rules) if rules["shape"] == "cone" else top
    r, s = Fraction(top) / 2000, Fraction(butt) / 2000
    volume = rounded(PI * Fraction(payable(log, rules), 100) * (r * r + r * s + s * s) / 3, 4)
    rate = Fraction(prices[max(start for start in prices if start <= found[0])])
    return volume, rounded(volume * rate, 2)


def stake(parties, prices, length_error, diameter_error):
    """Returns None if the log isn't to be remeasured."""
    changes = []
    for log, rules in parties:
        if not log:
            continue
        for column, error in ("length_cm", length_error), ("top_mm", diameter_error):
            for sign in -1, 1:
                for distance in range(1, error + 1):
                    other = {**log, column: log[column] + sign * distance}
                    other["butt_mm"] = max(other["butt_mm"], other["top_mm"])
                    if any(size(other, rules) != size(log, rules) for size in (class_of, payable)):
                        changes.append(abs(value(other, rules, prices)[1] - value(log, rules, prices)[1]))
                        break
    return max(changes, default=None)


def swapped_lists(sellers, buyers):
    """Returns the seller's list, and what each of the five swaps makes of it."""
    lists = [sellers, {name: log for name, log in sellers.items() if name in buyers}]
    lists.append({**buyers, **lists[-1]})
    for columns in ["length_cm"], ["top_mm", "butt_mm"], ["defect_cm", "defect_mm"]:
        lists.append({name: {**log, **{key: buyers[name][key] for key in columns}} for name, log in lists[-1].items()})
    return lists


def disagreements(sellers, buyers, length_error, diameter_error):
    """Returns each figure that one log's entries disagree about, with what they say."""
    if not sellers or not buyers:
        return [["listed", "yes" if sellers else "no", "yes" if buyers else "no"]]
    errors = dict(length_cm=length_error, top_mm=diameter_error, butt_mm=diameter_error, defect_cm=0, defect_mm=0)
    return [[key, sellers[key], buyers[key]] for key in errors if abs(sellers[key] - buyers[key]) > 2 * errors[key]]


def nearest_krona(amount):
    return int(rounded(abs(amount), 0)) * (-1 if amount < 0 else 1)


def whole_causes(causes, total):
    """Tries each cause at the krona on either side of it, and returns the best that add up."""
    def cost(choice):
        moved = [at for at, cause in enumerate(causes) if choice[at] != nearest_krona(cause)]
        return len(moved), sum(abs(whole - cause) for whole, cause in zip(choice, causes)), moved

    choices = itertools.product(*({math.floor(cause), math.ceil(cause)} for cause in causes))
    return list(min((choice for choice in choices if sum(choice) == total), key=cost))


def is_totals_row(log, logs):
    others = [other for other in logs if other is not log]
    return len(logs) >= 3 and all(log[key] == sum(other[key] for other in others) for key in SIZES)


def random_rules(rng):
    limits = [rng.choice([0, 140, 180, 185])]
    for _ in range(rng.randint(1, 4)):
        limits.append(limits[-1] + rng.choice([5, 10, 20, 50]))
    return {
        "bark_mm": rng.choice(["0", "2.23", "4", "10.5"]),
        "bark_percent": rng.choice(["0", "1.61", "5"]),
        "class_limits_mm": " ".join(map(str, limits)),
        "paid_diameter": rng.choice(["bottom", "middle", "measured"]),
        "length_shortest_cm": rng.choice([0, 250, 310]),
        "length_step_cm": rng.choice([1, 10, 25, 30]),
        "length_trim_cm": rng.choice([0, 5, 10]),
        "shape": rng.choice(["cylinder", "cone"]),
    }


def random_log(rng, number):
    top = rng.choice([rng.randint(20, 200), rng.randint(150, 600)])
    return {
        "id": f"L{number}",
        "length_cm": rng.randint(200, 600),
        "top_mm": top,
        "butt_mm": top + rng.choice([0, rng.randint(0, 90)]),
        "defect_cm": rng.choice([0, 0, 30, 200]),
        "defect_mm": rng.choice([0, 0, 10, 20]),
    }


def remeasured(rng, log, length_error, diameter_error):
    """Returns another entry for the log, often at the edge of what the error explains."""
    other = dict(log)
    for column, error in ("length_cm", length_error), ("top_mm", diameter_error), ("butt_mm", diameter_error):
        distance = rng.choice([0, 0, 0, 1, 2 * error, 2 * error, 2 * error + 1, 400])
        other[column] = max(1, log[column] + rng.choice([-1, 1]) * distance)
    other["butt_mm"] = max(other["butt_mm"], other["top_mm"])
    for column, whole in ("defect_cm", "length_cm"), ("defect_mm", "top_mm"):
        other[column] = min(other[whole], rng.choice([log[column]] * 9 + [0, log[column] + 1, log[whole] + 1]))
    return other


def random_sellers_logs(rng, logs, errors):
    shared = rng.sample(logs, rng.choice([len(logs), rng.randint(1, len(logs))]))
    sellers = [remeasured(rng, log, *errors) for log in shared]
    sellers += [random_log(rng, 100 + number) for number in range(rng.randint(0, 4))]
    return rng.sample(sellers, len(sellers))


def with_sums(rng, logs):
    """Adds a row that has the logs' sums, or is 1 off in one of them."""
    sums = {**random_log(rng, 99), **{key: sum(log[key] for log in logs) for key in SIZES}}
    key, change = rng.choice([("length_cm", 0), ("length_cm", 0), ("length_cm", 1), ("top_mm", -1), ("butt_mm", 1)])
    sums[key] += change
    sums["defect_cm"] = sums["defect_mm"] = rng.choice([0, 10])
    at = rng.randint(0, len(logs))
    return logs[:at] + [sums] + logs[at:]


@dataclass
class Case:
    """What one run is given, and what the model makes of it.

    Each list is keyed by id. Without a list from the seller, both parties have the buyer's.
    """
    seed: int
    has_two_lists: bool
    sellers_logs: dict
    buyers_logs: dict
    sellers_rules: dict
    buyers_rules: dict
    prices: dict
    order: list
    errors: tuple

    @cached_property
    def load_ids(self):
        return list(self.buyers_logs) + [name for name in self.sellers_logs if name not in self.buyers_logs]

    def entries(self, name):
        """Returns each party's entry for the log, or None, with its rules. The seller's comes first."""
        return [(self.sellers_logs.get(name), self.sellers_rules), (self.buyers_logs.get(name), self.buyers_rules)]

    @cached_property
    def stakes(self):
        return {name: stake(self.entries(name), self.prices, *self.errors) for name in self.load_ids}

    @cached_property
    def stage_values(self):
        """Returns each log's volume and price by the seller's list and rules, and then after each swap."""
        lists = swapped_lists(self.sellers_logs, self.buyers_logs) if self.has_two_lists else [self.buyers_logs]
        stages = [(listed, self.sellers_rules) for listed in lists]
        for rule in self.order:
            swapped = {name: self.buyers_rules[name] for name in RULES[rule]}
            stages.append((self.buyers_logs, {**stages[-1][1], **swapped}))
        return {
            name: [value(listed.get(name), rules, self.prices) for listed, rules in stages] for name in self.load_ids
        }

    @cached_property
    def totals(self):
        """Returns the whole load's volume and price at each of those stages."""
        stages = zip(*self.stage_values.values())
        return [(sum(volume for volume, _ in stage), sum(price for _, price in stage)) for stage in stages]


def random_case(seed, has_two_lists, has_sums=False):
    rng = random.Random(seed)
    sellers_rules, buyers_rules = random_rules(rng), random_rules(rng)
    logs = [random_log(rng, number) for number in range(rng.randint(1, 20))]
    if has_sums:
        logs = with_sums(rng, logs[: rng.randint(1, 7)])  # The sums of seven stay below 5000.
    prices = {start: f"{rng.randint(0, 4000)}.{rng.randint(0, 99):02}" for start in (300, 0, 195, 240)}
    order = rng.sample(list(RULES), 4)
    errors = rng.choice([0, 1, 2, 12]), rng.choice([0, 1, 3, 12])
    sellers_logs = random_sellers_logs(rng, logs, errors) if has_two_lists else logs
    sellers, buyers = ({log["id"]: log for log in listed} for listed in (sellers_logs, logs))
    return Case(seed, has_two_lists, sellers, buyers, sellers_rules, buyers_rules, prices, order, errors)


def write(name, rows):
    with open(name, "w", newline="") as file:
        csv.writer(file).writerows(rows)


def write_logs(name, logs):
    rows = list(logs.values())
    write(name, [rows[0].keys()] + [log.values() for log in rows])


def write_files(case):
    write_logs("logs.csv", case.buyers_logs)
    if case.has_two_lists:
        write_logs("mill.csv", case.sellers_logs)
    rules = [[name, case.sellers_rules[name], case.buyers_rules[name]] for name in case.sellers_rules]
    write("rules.csv", [["rule", "seller", "buyer"], *rules])
    write("prices.csv", [["from_mm", "kr_per_m3"], *case.prices.items()])


def command_for(case):
    command = [os.environ["PROGRAM"], "logs.csv", "--rules", "rules.csv", "--prices", "prices.csv"]
    command += ["--length-error", str(case.errors[0]), "--diameter-error", str(case.errors[1])]
    command += ["--order", ",".join(case.order)]
    return command + ["--seller-logs", "mill.csv"] if case.has_two_lists else command


def totals_row_refusal(case):
    """Returns how the first row of totals is reported, or None if neither list has one."""
    for name, listed in ("logs.csv", case.buyers_logs), ("mill.csv", case.sellers_logs):
        for line, log in enumerate(listed.values(), 2):
            if is_totals_row(log, listed.values()):
                return f"{name}, line {line}: {log['id']} looks like a row of totals"
    return None


def check_refusal(case, message):
    run = subprocess.run(command_for(case), capture_output=True, encoding="utf-8")
    assert (run.returncode, run.stdout) == (1, ""), case.seed
    assert message in run.stderr, case.seed


def check_csv(case, text):
    rows = list(csv.DictReader(io.StringIO(text)))
    assert [row["id"] for row in rows] == case.load_ids, case.seed
    swaps = LIST_SWAPS + case.order if case.has_two_lists else case.order
    for row in rows:
        prices = [price for _, price in case.stage_values[row["id"]]]
        expected = {"difference_kr": prices[-1] - prices[0], "remeasure_stake_kr": case.stakes[row["id"]]}
        for party, (log, rules) in zip(["seller", "buyer"], case.entries(row["id"])):
            if log:
                expected[f"{party}_class_mm"] = (class_of(log, rules) or [None])[0]
                expected[f"{party}_length_cm"] = payable(log, rules)
                expected[f"{party}_m3"], expected[f"{party}_kr"] = value(log, rules, case.prices)
            else:
                expected.update({name: None for name in row if name.startswith(party)})
        for at, swap in enumerate(swaps):
            expected[f"{swap}_kr"] = prices[at + 1] - prices[at]
        assert {name: Fraction(row[name]) if row[name] else None for name in expected} == expected, (case.seed, row)


def check_causes(case, sheet):
    def change(before, after):
        return after[0] - before[0], after[1] - before[1]

    stages = case.totals
    expected = [stages[0], *map(change, stages, stages[1:]), stages[-1], change(stages[0], stages[-1])]
    printed = [tuple(map(Fraction, pair)) for pair in re.findall(r"(\S+\.\d{4}) +(\S+)$", sheet, re.M)]
    assert printed == expected, case.seed


def check_disagreements(case, section):
    amounts = {name: steps[len(LIST_SWAPS)][1] - steps[0][1] for name, steps in case.stage_values.items()}
    expected = []
    for name in sorted(amounts, key=lambda name: -abs(amounts[name])):
        amount = f"{float(amounts[name]):+.2f}" if amounts[name] else "0.00"
        figures = disagreements(case.sellers_logs.get(name), case.buyers_logs.get(name), *case.errors)
        for at, row in enumerate(figures):
            expected.append(list(map(str, row if at else [name, *row, amount])))
    heading, *table = section.splitlines()
    assert [line.split() for line in table[1:]] == expected, case.seed
    count = sum(len(row) == 5 for row in expected)
    assert (f": {count} of {len(amounts)}," if count else "The lists agree") in heading, case.seed


def check_remeasuring(case, section):
    marked = {name: amount for name, amount in case.stakes.items() if amount is not None}
    assert re.findall(r"^L\d+", section, re.M) == sorted(marked, key=lambda name: -marked[name]), case.seed


def check_sheet(case, sheet):
    sections = sheet.split("\n\n")
    assert len(sections) == 5 + case.has_two_lists, case.seed
    check_causes(case, sheet)
    if case.has_two_lists:
        check_disagreements(case, sections[-2])
    check_remeasuring(case, sections[-1])


def check_whole_kronor(case, sheet, whole_sheet):
    """Compares with the sheet in öre."""
    prices = [price for _, price in case.totals]
    causes = [after - before for before, after in zip(prices, prices[1:])]
    seller, between, buyer = (nearest_krona(prices[at]) for at in (0, -5, -1))
    causes = whole_causes(causes[:-4], between - seller) + whole_causes(causes[-4:], buyer - between)
    difference = buyer - seller

    def signed(number):
        return f"{number:+}" if number else "0"

    sections = sheet.split("\n\n")
    cells = iter([str(seller), *map(signed, causes), str(buyer), signed(difference)])
    amount = re.compile(r"\S+\.\d\d$", re.M)
    sections[2] = amount.sub(lambda _: next(cells), sections[2])
    if difference:
        direction = "below" if difference < 0 else "above"
        sections[3] = f"The buyer's price is {abs(difference)} kr {direction} the seller's."
    elif prices[0] != prices[-1]:
        sections[3] = "The two prices differ by less than 1 kr."
    for at in range(4, len(sections)):
        sections[at] = amount.sub(lambda cell: signed(nearest_krona(Fraction(cell[0]))), sections[at])
    expected = "\n\n".join(sections)
    assert re.sub(" +", " ", whole_sheet) == re.sub(" +", " ", expected), case.seed


def check(case):
    write_files(case)
    refusal = totals_row_refusal(case)
    if refusal:
        check_refusal(case, refusal)
        return

    command = command_for(case)
    sheet = subprocess.check_output(command, encoding="utf-8")
    check_sheet(case, sheet)
    check_whole_kronor(case, sheet, subprocess.check_output(command + ["--whole-kronor"], encoding="utf-8"))
    check_csv(case, subprocess.check_output(command + ["--csv"], encoding="utf-8-sig"))


for seed in range(400):
    check(random_case(seed, has_two_lists=seed >= 200))
for seed in range(400, 460):
    check(random_case(seed, has_two_lists=False, has_sums=True))
