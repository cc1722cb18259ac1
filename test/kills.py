#!/usr/bin/env python3
"""Kills and stops real issuers at full speed, and checks the report against what they printed."""
import random
import signal
import time

from plant import cartons, expand, report, start

ALLOWANCE = 200
LAST = 10**18 - 1


def issue_until(stop_signal, delay):
    """Returns the numbers that an issuer printed before the signal ended it."""
    issuer = start("issue acme -n 1000000000 --bulk")
    output = issuer.stdout.readline()
    time.sleep(delay)
    issuer.send_signal(stop_signal)
    output += issuer.stdout.read()
    assert issuer.wait() == -stop_signal
    return [int(line) for line in output.splitlines()]


random.seed(1)
cartons(f"customer acme --allowance {ALLOWANCE}")
cartons(f"add acme 1 {LAST}")

printed = []
for stop_signal in [signal.SIGKILL, signal.SIGKILL, signal.SIGTERM] * 20:
    printed += issue_until(stop_signal, random.uniform(0, 0.03))
    printed.append(int(cartons("issue acme", [""])))
    wasted = printed[-1] - printed[-2] - 1
    assert 0 <= wasted <= (ALLOWANCE if stop_signal == signal.SIGKILL else 0), (stop_signal, wasted)

assert len(set(printed)) == len(printed), "a number was issued twice"

# Once every carton has been scanned, the doubtful numbers are exactly the wasted ones.
cartons("scan acme", printed)
*used, rest = report()
assert rest == ("untouched", printed[-1] + 1, LAST), rest
shipped = set(printed)
expected = [(n, "shipped" if n in shipped else "doubtful") for n in range(1, printed[-1] + 1)]
assert expand(used) == expected
