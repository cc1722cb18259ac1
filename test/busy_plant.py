#!/usr/bin/env python3
"""Kills real issuers and docks as they work side by side, through many short ranges."""
import random
import time

from plant import cartons, expand, report, start

ALLOWANCE = 5
RANGE_SIZE = 12
ROUNDS = 60

# The ranges touch, but are added out of order. A round uses at most 21 numbers, so none runs out.
random.seed(1)
cartons(f"customer acme --allowance {ALLOWANCE}")
order = []
for first in random.sample(range(0, 2 * ROUNDS * RANGE_SIZE, RANGE_SIZE), 2 * ROUNDS):
    cartons(f"add acme {first} {first + RANGE_SIZE - 1}")
    order += range(first, first + RANGE_SIZE)

printed, recorded = [], set()
for _ in range(ROUNDS):
    batch = [n for n in printed if n not in recorded]
    dock = start("scan acme", batch)
    requests = random.randint(1, 15)
    issuer = start("issue acme", [""] * requests)
    output = "".join(issuer.stdout.readline() for _ in range(random.randint(1, requests)))

    # The dock saves once its input ends, which is just before the kill.
    dock.stdin.close()
    time.sleep(random.uniform(0, 0.003))
    issuer.kill()
    kills_dock = random.random() < 0.3
    if kills_dock:
        dock.kill()

    numbers = [int(line) for line in (output + issuer.stdout.read()).splitlines()]
    assert issuer.wait() == -9
    at = order.index(printed[-1]) + 1 if printed else 0
    assert numbers == order[at : at + len(numbers)], numbers

    after = int(cartons("issue acme", [""]))
    wasted = order.index(after) - (at + len(numbers))
    assert 0 <= wasted <= ALLOWANCE, wasted
    printed += numbers + [after]

    has_finished = dock.wait() == 0
    assert has_finished or (kills_dock and dock.returncode == -9), dock.returncode
    categories = expand(report())
    shipped = {n for n, kind in categories if kind == "shipped"}
    assert shipped == recorded.union(batch) or (shipped == recorded and not has_finished)
    assert {n for n, kind in categories if kind == "issued"} <= set(printed)
    recorded = shipped

assert len(set(printed)) == len(printed), "a number was issued twice"

# Once every carton has been scanned, the doubtful numbers are exactly the wasted ones.
cartons("scan acme", printed)
end = order.index(printed[-1]) + 1
used = [(n, "shipped" if n in printed else "doubtful") for n in order[:end]]
assert expand(report()) == used + [(n, "untouched") for n in order[end:]]
