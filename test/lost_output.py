#!/usr/bin/env python3
"""Kills counted runs, or their readers, and checks that each cost no more than its count."""
import random
import time

from plant import cartons, start

ALLOWANCE = 50


def untouched():
    return int(cartons("report acme").splitlines()[1].split()[-2])


random.seed(1)
cartons(f"customer acme --allowance {ALLOWANCE}")
cartons("add acme 1000 99999")

for count in [ALLOWANCE, ALLOWANCE + 1, 5000] * 5 + random.choices(range(1, ALLOWANCE), k=60):
    before = untouched()
    issuer = start(f"issue acme -n {count}")
    is_accepted = issuer.stdout.readline() != ""
    assert is_accepted == (count <= ALLOWANCE), count

    time.sleep(random.uniform(0, 0.002))
    random.choice([issuer.kill, issuer.stdout.close])()
    issuer.wait()
    assert before - untouched() <= (count if is_accepted else 0), count
