#!/usr/bin/env python3
"""Kills real issuers and docks as they work side by side, through many short ranges."""
import os
import random
import subprocess
import time

COMMAND = [os.environ["PROGRAM"], "-d", "plant"]
ALLOWANCE = 5
RANGE_SIZE = 12
ROUNDS = 60


def cartons(arguments, stdin=""):
    return subprocess.run(
        COMMAND + arguments.split(), input=stdin, stdout=subprocess.PIPE, text=True, check=True
    ).stdout


def start(arguments, lines):
    process = subprocess.Popen(
        COMMAND + arguments.split(), stdin=subprocess.PIPE, stdout=subprocess.PIPE, text=True
    )
    process.stdin.write("".join(f"{line}\n" for line in lines))
    process.stdin.flush()
    return process


def report():
    """Returns the category of every number, in the order of use."""
    rows = [line.split() for line in cartons("report acme --numbers").splitlines()]
    pieces = [(row[0], row[1].split("-")) for row in rows if len(row) == 2]
    return [(n, kind) for kind, ends in pieces for n in range(int(ends[0]), int(ends[-1]) + 1)]


# The ranges touch, but are added out of order. A round uses at most 21 numbers, so none runs out.
random.seed(1)
cartons(f"customer acme --allowance {ALLOWANCE}")
order = []
for first in random.sample(range(0, 2 * ROUNDS * RANGE_SIZE, RANGE_SIZE), 2 * ROUNDS):
    cartons(f"add acme {first} {first + RANGE_SIZE - 1}")
    order += range(first, first + RANGE_SIZE)

printed, recorded = [], set()
for _ in range(ROUNDS):
    batch = [n for n in printed if n not in recorded]
    dock = start("scan acme", batch)
    requests = random.randint(1, 15)
    issuer = start("issue acme", [""] * requests)
    output = "".join(issuer.stdout.readline() for _ in range(random.randint(1, requests)))

    # The dock saves once its input ends, which is just before the kill.
    dock.stdin.close()
    time.sleep(random.uniform(0, 0.003))
    issuer.kill()
    kills_dock = random.random() < 0.3
    if kills_dock:
        dock.kill()

    numbers = [int(line) for line in (output + issuer.stdout.read()).splitlines()]
    assert issuer.wait() == -9
    at = order.index(printed[-1]) + 1 if printed else 0
    assert numbers == order[at : at + len(numbers)], numbers

    after = int(cartons("issue acme", "\n"))
    wasted = order.index(after) - (at + len(numbers))
    assert 0 <= wasted <= ALLOWANCE, wasted
    printed += numbers + [after]

    has_finished = dock.wait() == 0
    assert has_finished or (kills_dock and dock.returncode == -9), dock.returncode
    categories = report()
    shipped = {n for n, kind in categories if kind == "shipped"}
    assert shipped == recorded.union(batch) or (shipped == recorded and not has_finished)
    assert {n for n, kind in categories if kind == "issued"} <= set(printed)
    recorded = shipped

assert len(set(printed)) == len(printed), "a number was issued twice"

# Once every carton has been scanned, the doubtful numbers are exactly the wasted ones.
cartons("scan acme", "\n".join(map(str, printed)))
end = order.index(printed[-1]) + 1
used = [(n, "shipped" if n in printed else "doubtful") for n in order[:end]]
assert report() == used + [(n, "untouched") for n in order[end:]]
