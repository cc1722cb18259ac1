#!/usr/bin/env python3
"""Kills counted runs, or their readers, and checks that each cost no more than its count."""
import os
import random
import subprocess
import time

COMMAND = [os.environ["PROGRAM"], "-d", "plant"]
ALLOWANCE = 50


def cartons(arguments):
    return subprocess.run(COMMAND + arguments.split(), capture_output=True, text=True)


def untouched():
    return int(cartons("report acme").stdout.splitlines()[1].split()[-2])


random.seed(1)
cartons(f"customer acme --allowance {ALLOWANCE}")
cartons("add acme 1000 99999")

for count in [ALLOWANCE, ALLOWANCE + 1, 5000] * 5 + random.choices(range(1, ALLOWANCE), k=60):
    before = untouched()
    issuer = subprocess.Popen(COMMAND + f"issue acme -n {count}".split(), stdout=subprocess.PIPE)
    is_accepted = issuer.stdout.readline() != b""
    assert is_accepted == (count <= ALLOWANCE), count

    time.sleep(random.uniform(0, 0.002))
    random.choice([issuer.kill, issuer.stdout.close])()
    issuer.wait()
    assert before - untouched() <= (count if is_accepted else 0), count
