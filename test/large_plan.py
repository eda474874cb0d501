#!/usr/bin/env python3
"""Accepts plans in the built program, $PROGRAM, on sheets of thousands of dimensions.

Each plan has to be shown within five seconds. The sheet that's saved is then checked against the
rules, in whole micrometers.
"""
import json
import random
import time

from helpers import Terminal, lopsided_offers, tolerance

rng = random.Random(1)


def micrometers(length):
    assert abs(length * 1000 - round(length * 1000)) < 1e-4, f"{length} has too many decimals"
    return round(length * 1000)


def dimension(index, offers, leeway):
    return {
        "part": f"part {index // 4}",
        "from": f"{index}",
        "to": f"{index + 1}",
        "nominal": 10,
        "tolerance": tolerance(100, 100),
        "offers": offers,
        "leeway": {"smallest": (10000 - leeway) / 1000, "largest": (10000 + leeway) / 1000},
    }


def gap(first, last, need):
    return {"name": f"gap {first} {last}", "from": f"{first}", "to": f"{last}", "need": need}


def excesses(sheet):
    """How far each gap's worst case is under its need, and how far over."""
    lows, highs = [0], [0]
    for each in sheet["dimensions"]:
        lows.append(lows[-1] + micrometers(each["nominal"] + each["tolerance"]["lower"]))
        highs.append(highs[-1] + micrometers(each["nominal"] + each["tolerance"]["upper"]))
    for each in sheet["gaps"]:
        first, last = int(each["from"]), int(each["to"])
        low, high = lows[last] - lows[first], highs[last] - highs[first]
        need = {end: micrometers(limit) for end, limit in each["need"].items()}
        yield max(need.get("at_least", low) - low, 0), max(high - need.get("at_most", high), 0)


def accept_plan():
    """Returns the words on the plan's page."""
    terminal = Terminal("big.json")
    terminal.wait_for(b"quit")
    started = time.monotonic()
    terminal.press(b"p")
    page = terminal.wait_for(b"back")
    seconds = time.monotonic() - started
    print(f"planned in {seconds:.2f} s")
    assert seconds < 5

    terminal.press(b"\ry")  # If the plan is harmless, the y does nothing.
    terminal.quit()
    return page


def check_plan(before):
    """Returns the gaps that fit, the cost in cents, the distance moved and whether it's the best."""
    with open("big.json", "w") as file:
        json.dump(before, file)
    page = accept_plan()
    with open("big.json") as file:
        after = json.load(file)

    cents = moved = 0
    assert len(after["dimensions"]) == len(before["dimensions"]) and after["gaps"] == before["gaps"]
    for old, new in zip(before["dimensions"], after["dimensions"]):
        assert {**new, "nominal": old["nominal"], "tolerance": old["tolerance"]} == old
        assert new == old or old["part"] not in before["bought_in"]
        assert old["leeway"]["smallest"] <= new["nominal"] <= old["leeway"]["largest"]
        moved += abs(micrometers(new["nominal"] - old["nominal"]))
        if new["tolerance"] != old["tolerance"]:
            quotes = [each for each in old["offers"] if each["tolerance"] == new["tolerance"]]
            cents += round(100 * min(each["price"] for each in quotes))

    was, now = list(excesses(before)), list(excesses(after))
    assert all(new[0] <= old[0] and new[1] <= old[1] for old, new in zip(was, now))
    fitting = now.count((0, 0))
    assert fitting > was.count((0, 0)) and cents <= 100 * before.get("budget", cents)
    assert f"and {fitting} afterwards, for {cents / 100:.2f}." in page, page
    return fitting, cents, moved, "cut short" not in page


def tangle(dimensions, spans):
    """Each gap is both tight and loose, and a fifth of the parts are bought in."""
    needs = [
        {
            "at_least": (last - first) * (9900 + rng.randrange(1, 40)) / 1000,
            "at_most": (last - first) * (10100 - rng.randrange(1, 40)) / 1000,
        }
        for first, last in spans
    ]
    return {
        "dimensions": [dimension(index, lopsided_offers(rng), 20) for index in range(dimensions)],
        "gaps": [gap(*span, need) for span, need in zip(spans, needs)],
        "bought_in": [f"part {index}" for index in range(0, dimensions // 4, 5)],
    }


# Each gap has ten dimensions of its own, and is cured by moving one of them by 0.05.
one_price = [{"tolerance": tolerance(50, 50), "price": 1}]
separate = {
    "dimensions": [dimension(index, one_price, 100) for index in range(2000)],
    "gaps": [gap(first, first + 10, {"at_least": 99.05}) for first in range(0, 2000, 10)],
    "bought_in": [],
}
assert check_plan(separate) == (200, 0, 10000, True)

# These gaps all overlap, so there are far too many plans to try.
overlapping = tangle(2000, [sorted(rng.sample(range(2001), 2)) for _ in range(200)])
fitting, _, _, is_best = check_plan(overlapping)
assert fitting > 150 and not is_best, fitting
check_plan({**overlapping, "budget": 500})
check_plan({**tangle(5000, [sorted(rng.sample(range(5001), 2)) for _ in range(1000)]), "budget": 500})

# A chain of about this length takes the search deepest.
check_plan(tangle(12000, [(0, 12000)]))
