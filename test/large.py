#!/usr/bin/env python3
"""Accepts suggestions and centers in the built program, $PROGRAM, on a very large sheet.

The prices and tolerances are irregular, which is the search's hardest case. The sheet that's saved
is then checked with Python's exact numbers.
"""
import json
import random
import time
from decimal import Decimal

from helpers import Terminal, lopsided_offers, tolerance

DIMENSIONS, GAPS, BUDGET = 2000, 200, 20000
rng = random.Random(1)


def dimension(index):
    ends = [f"surface {index}", f"surface {index + 1}"]
    rng.shuffle(ends)
    return {
        "part": f"part {index // 4}",
        "from": ends[0],
        "to": ends[1],
        "nominal": 10,
        "tolerance": tolerance(100, 100),
        "offers": lopsided_offers(rng),
    }


def gap(name, first, last, need):
    return {"name": name, "from": f"surface {first}", "to": f"surface {last}", "need": need}


def worst_case(dimensions):
    low = high = 0
    for index, each in enumerate(dimensions):
        sign = 1 if each["from"] == f"surface {index}" else -1
        nominal, deviations = round(each["nominal"] * 1000), each["tolerance"].values()
        sizes = [sign * (nominal + round(deviation * 1000)) for deviation in deviations]
        low, high = low + min(sizes), high + max(sizes)
    return low, high


def run(keys, prompt, answer=b""):
    """Opens the sheet, types the keys, answers the prompt that they lead to, and quits."""
    terminal = Terminal("big.json")
    terminal.wait_for(b"Verdict")
    terminal.press(keys)
    terminal.wait_for(prompt)
    terminal.press(answer)
    terminal.quit()


def accept_first_suggestion(least, most):
    """Returns the overall gap's worst case afterward. All of these sizes are in micrometers."""
    overall = gap("overall", 0, DIMENSIONS, {"at_least": least / 1000, "at_most": most / 1000})
    sheet = {
        "dimensions": dimensions,
        "gaps": [overall] + other_gaps,
        "bought_in": bought_in,
        "budget": BUDGET,
    }
    with open("big.json", "w") as file:
        json.dump(sheet, file)
    with open("big.json") as file:
        before = json.load(file, parse_float=Decimal)["dimensions"]

    started = time.monotonic()
    # On this sheet, the first suggestion harms some of the other gaps.
    run(b"s\r", b"harmed", b"y")
    print(f"opened, searched and saved in {time.monotonic() - started:.1f} s")

    with open("big.json") as file:
        after = json.load(file, parse_float=Decimal)["dimensions"]
    assert len(after) == len(before)
    spent = 0
    for old, new in zip(before, after):
        if new != old:
            assert old["part"] not in bought_in and {**new, "tolerance": old["tolerance"]} == old
            quotes = [each for each in old["offers"] if each["tolerance"] == new["tolerance"]]
            spent += min(each["price"] for each in quotes)
    assert 0 < spent <= BUDGET, spent
    return worst_case(after)


def center_first(dimensions):
    with open("big.json", "w") as file:
        json.dump({"dimensions": dimensions, "gaps": other_gaps, "bought_in": bought_in}, file)
    with open("big.json") as file:
        expected = json.load(file, parse_float=Decimal)
    first = expected["dimensions"][0]
    first["nominal"] += sum(first["tolerance"].values()) / 2
    for each in [first] + first["offers"]:
        half = (each["tolerance"]["upper"] - each["tolerance"]["lower"]) / 2
        each["tolerance"] = {"lower": -half, "upper": half}

    started = time.monotonic()
    run(b"2c", b"Press")
    print(f"opened, centered and saved in {time.monotonic() - started:.1f} s")

    with open("big.json") as file:
        after = json.load(file, parse_float=Decimal)
    assert all(after[key] == expected[key] for key in ("gaps", "bought_in"))
    for wanted, saved in zip(expected["dimensions"], after["dimensions"], strict=True):
        assert {key: saved[key] for key in wanted} == wanted


dimensions = [dimension(index) for index in range(DIMENSIONS)]
other_gaps = [
    gap(f"gap {index}", *rng.sample(range(DIMENSIONS), 2), {"at_least": 0})
    for index in range(1, GAPS)
]
bought_in = [f"part {index}" for index in range(0, DIMENSIONS // 4, 5)]
first_low, first_high = worst_case(dimensions)

least, most = first_low + 30 * DIMENSIONS, first_high - 30 * DIMENSIONS
low, high = accept_first_suggestion(least, most)
assert least <= low and high <= most, (low, high)

# Nothing cures this one, and the changes that do most for it leave its middle too small.
least = (first_low + first_high) // 2 + 4 * DIMENSIONS
most = least + 10 * DIMENSIONS
low, high = accept_first_suggestion(least, most)
assert 2 * least <= low + high <= 2 * most, (low, high)
assert high - low < (first_high - first_low) * 2 / 3, (low, high)

# The dimension that's centered has all 6,000 of the sheet's prices.
all_offers = [offer for each in dimensions for offer in each["offers"]]
center_first([{**dimensions[0], "tolerance": tolerance(0, 201), "offers": all_offers}] + dimensions[1:])
