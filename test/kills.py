#!/usr/bin/env python3
"""Kills and stops real issuers at full speed, and checks the report against what they printed."""
import os
import random
import signal
import subprocess
import time

COMMAND = [os.environ["PROGRAM"], "-d", "plant"]
ALLOWANCE = 200
LAST = 10**18 - 1


def cartons(arguments, stdin=""):
    return subprocess.run(
        COMMAND + arguments.split(), input=stdin, stdout=subprocess.PIPE, text=True, check=True
    ).stdout


def issue_until(stop_signal, delay):
    """Returns the numbers that an issuer printed before the signal ended it."""
    arguments = "issue acme -n 1000000000 --bulk"
    issuer = subprocess.Popen(COMMAND + arguments.split(), stdout=subprocess.PIPE)
    output = issuer.stdout.readline()
    time.sleep(delay)
    issuer.send_signal(stop_signal)
    output += issuer.stdout.read()
    assert issuer.wait() == -stop_signal
    return [int(line) for line in output.splitlines()]


def report():
    """Returns each line of the report as a category, a first number and a last one."""
    rows = [line.split() for line in cartons("report acme --numbers").splitlines()[2:]]
    return [(kind, int(span.split("-")[0]), int(span.split("-")[-1])) for kind, span in rows]


random.seed(1)
cartons(f"customer acme --allowance {ALLOWANCE}")
cartons(f"add acme 1 {LAST}")

printed = []
for stop_signal in [signal.SIGKILL, signal.SIGKILL, signal.SIGTERM] * 20:
    printed += issue_until(stop_signal, random.uniform(0, 0.03))
    printed.append(int(cartons("issue acme", "\n")))
    wasted = printed[-1] - printed[-2] - 1
    assert 0 <= wasted <= (ALLOWANCE if stop_signal == signal.SIGKILL else 0), (stop_signal, wasted)

assert len(set(printed)) == len(printed), "a number was issued twice"

# Once every carton has been scanned, the doubtful numbers are exactly the wasted ones.
cartons("scan acme", "\n".join(map(str, printed)))
*used, rest = report()
assert rest == ("untouched", printed[-1] + 1, LAST), rest
shipped = set(printed)
expected = [(n, "shipped" if n in shipped else "doubtful") for n in range(1, printed[-1] + 1)]
assert [(n, kind) for kind, first, last in used for n in range(first, last + 1)] == expected
