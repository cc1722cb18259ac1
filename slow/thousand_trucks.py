#!/usr/bin/env python3
"""Times each command, and a packing line, with 1,000 shipments of 1,000 scattered cartons.

Loading them takes about two minutes. Run it in an empty folder, with the built program in $PROGRAM.
"""
import functools
import random
import sys
import threading
import time
from concurrent.futures import ThreadPoolExecutor
from pathlib import Path

sys.path.insert(0, str(Path(__file__).resolve().parent.parent / "test"))
import plant

FIRST = 10**17  # The longest numbers make the largest ledger.
ISSUED = 2_000_000

# No command may take more than two seconds.
cartons = functools.partial(plant.cartons, limit=2)


def timed(arguments, numbers=(), exit_code=0):
    started = time.monotonic()
    output = cartons(arguments, numbers, exit_code)
    print(f"{time.monotonic() - started:.2f} s: {arguments}, with {len(numbers)} lines")
    return output


def line_speed():
    """Returns how many numbers a new issuer gives each second, asked for one at a time."""
    started = time.monotonic()
    issuer = plant.start("issue acme")
    for _ in range(1000):
        plant.send(issuer, [""])
        assert issuer.stdout.readline()

    issuer.stdin.close()
    assert issuer.wait() == 0
    return 1000 / (time.monotonic() - started)


random.seed(1)
cartons(f"customer acme --allowance {ISSUED}")
cartons(f"add acme {FIRST} {FIRST + 10 * ISSUED}")
cartons(f"issue acme -n {ISSUED}", limit=60)
cartons("customer acme --allowance 50")

scattered = random.sample(range(FIRST, FIRST + ISSUED, 2), 1_000_000)
trucks = [scattered[at : at + 1000] for at in range(0, len(scattered), 1000)]
for at, truck in enumerate(trucks):
    assert cartons(f"scan acme --shipment T{at}", truck) == "1000 scans\n  1000 shipped\n"

last = trucks[-1]
assert timed("shipments acme") == "".join(f"T{at}: 1000 cartons, open\n" for at in range(1000))
assert timed("manifest acme T999") == "".join(f"{n}\n" for n in sorted(last))
assert timed(f"trace acme {last[0]}") == f"{last[0]}: shipped, on T999\n"
assert timed("unload acme T999", last) == "1000 unloaded\n"
assert timed("scan acme --shipment T999", last).startswith("1000 scans\n  1000 scanned before: ")
assert timed("close acme T999") == ""
assert "1000000 shipped, 1000000 issued" in timed("report acme")
assert len(timed("issue acme -n 50").split()) == 50
for option in [" --check", ""]:
    summary = timed(f"scan acme --shipment ALL{option}", scattered, exit_code=3)
    assert summary.count("\n  1000 already on shipment T") == 1000

speed = line_speed()
print(f"{speed:.0f} numbers a second")
assert speed >= 100

# Three docks each record a batch every second or so. The odd numbers are on no shipment yet.
loaded = [0, 0, 0]
is_done = threading.Event()


def work_dock(dock):
    while not is_done.wait(1):
        first = FIRST + 1 + 600_000 * dock + 2000 * loaded[dock]
        cartons(f"scan acme --shipment D{dock}", range(first, first + 2000, 2))
        loaded[dock] += 1


with ThreadPoolExecutor() as pool:
    docks = [pool.submit(work_dock, dock) for dock in range(3)]
    try:
        speed = line_speed()
    finally:
        is_done.set()

for dock in docks:
    dock.result()

print(f"{speed:.0f} numbers a second, while the docks recorded {sum(loaded)} batches")
assert speed >= 100
listed = cartons("shipments acme")
assert all(f"D{dock}: {1000 * count} cartons, open" in listed for dock, count in enumerate(loaded))

# The line is as fast once the range has been corrected, with all of those scans in the removed one.
assert timed(f"remove acme {FIRST} {FIRST + 10 * ISSUED}") == ""
assert "outside the ranges" in timed("report acme")
assert timed(f"add acme {FIRST} {FIRST + 5 * ISSUED}") == ""
assert "outside the ranges" not in timed("report acme")
assert timed(f"trace acme {last[0]}") == f"{last[0]}: shipped, on T999\n"
assert timed("scan acme --shipment ALL --check", scattered, exit_code=3).startswith(summary)
speed = line_speed()
print(f"{speed:.0f} numbers a second, after the correction")
assert speed >= 100
