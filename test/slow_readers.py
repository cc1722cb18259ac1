#!/usr/bin/env python3
"""Runs each command that only reads in short bursts, and has an issuer save between them."""
import os
import signal
import subprocess
import time

from plant import cartons, start

FIRST = 10**17
CARTONS = 500_000  # With such long numbers, reading the ledger takes several bursts.
BURST = 0.0001


def wait_for_save():
    saved = os.stat("plant/acme/ledger").st_mtime_ns
    while os.stat("plant/acme/ledger").st_mtime_ns == saved:
        assert issuer.poll() is None, "the issuer has stopped"
        time.sleep(0.001)


def start_suspended(arguments):
    reader = start(arguments, stdin=subprocess.DEVNULL, stderr=subprocess.PIPE)
    reader.send_signal(signal.SIGSTOP)
    return reader


cartons(f"customer acme --allowance {CARTONS + 1}")
cartons(f"add acme {FIRST} {2 * FIRST}")
first, *rest = cartons(f"issue acme -n {CARTONS + 1}").split()
cartons("customer acme --allowance 1")
cartons("scan acme --shipment T1", [first])
cartons("scan acme --shipment T2", rest)

ANSWERS = {
    "report": f" {CARTONS + 1} shipped, ",
    "shipments acme": f"T1: 1 carton, open\nT2: {CARTONS} cartons, open\n",
    "manifest acme T1": f"{first}\n",
    f"trace acme {first}": f"{first}: shipped, on T1\n",
    "scan acme --check": "0 scans\nnothing was recorded\n",
}

readers = [start_suspended(arguments) for arguments in ANSWERS]
issuer = start("issue acme -n 1000000000 --bulk", stdout=subprocess.DEVNULL)
try:
    while any(reader.poll() is None for reader in readers):
        wait_for_save()
        for reader in readers:
            reader.send_signal(signal.SIGCONT)
            time.sleep(BURST)
            reader.send_signal(signal.SIGSTOP)
finally:
    for process in readers + [issuer]:
        process.kill()
        process.wait()

for (arguments, answer), reader in zip(ANSWERS.items(), readers):
    output, messages = reader.communicate()
    assert reader.returncode == 0 and answer in output and not messages, (arguments, messages)
