#!/usr/bin/env python3
"""Has real docks load trucks with the same cartons at once, and kills some of them."""
import random
import time

from plant import cartons, start

TRUCKS = ["A", "B", "C", "D"]


def manifest(truck):
    return {int(line) for line in cartons(f"manifest acme {truck}").splitlines()}


random.seed(1)
cartons("customer acme --allowance 1000")
cartons("add acme 0 99999")
cartons("issue acme -n 1000")
for truck in TRUCKS:
    cartons(f"scan acme --shipment {truck}")

for first in range(0, 200, 5):
    # Each dock has a carton of its own, and they all have `first`.
    docks = [
        start(f"scan acme --shipment {truck}", [first, first + 1 + at])
        for at, truck in enumerate(TRUCKS)
    ]
    for dock in docks:
        dock.stdin.close()

    time.sleep(random.uniform(0, 0.01))
    killed = random.choice(docks)
    killed.kill()
    codes = [dock.wait() for dock in docks]

    manifests = [manifest(truck) for truck in TRUCKS]
    assert sum(first in aboard for aboard in manifests) == 1, (first, codes)
    for at, (dock, aboard) in enumerate(zip(docks, manifests)):
        own = first + 1 + at
        if dock is killed and dock.returncode == -9:
            assert own in aboard or first not in aboard
        else:
            assert own in aboard and dock.returncode == (0 if first in aboard else 3), codes

        state = f"shipped, on {TRUCKS[at]}" if own in aboard else "issued"
        assert cartons(f"trace acme {own}") == f"{own}: {state}\n"
