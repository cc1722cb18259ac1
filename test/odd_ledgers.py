#!/usr/bin/env python3
"""Checks that the whole report is each customer's own, whatever is wrong with their ledgers."""
import itertools
import shutil
from pathlib import Path

from plant import run

# Each puts something in the place of a ledger, which has been moved to `kept`.
TROUBLES = {
    "none": lambda ledger, kept: kept.rename(ledger),
    "damaged": lambda ledger, kept: ledger.write_text("?"),
    "a folder": lambda ledger, kept: ledger.mkdir(),
    "a link to nothing": lambda ledger, kept: ledger.symlink_to("nothing"),
    "a link to itself": lambda ledger, kept: ledger.symlink_to("ledger"),
    "a link out of the data": lambda ledger, kept: ledger.symlink_to(kept.resolve()),
}


def outcome(arguments):
    """Returns the exit code, the output and the program's own messages."""
    ended = run(arguments)
    messages = [line for line in ended.stderr.splitlines() if line.startswith("cartons: ")]
    return ended.returncode, ended.stdout, messages


CUSTOMERS = ["abc", "acme", "sol"]
for first, last in itertools.product(TROUBLES, repeat=2):
    for name in CUSTOMERS:
        assert outcome(f"customer {name} --allowance 1") == (0, "", [])

    Path("plant/notes").write_text("This isn't a customer.")
    for name, trouble in [("abc", first), ("sol", last)]:
        ledger = Path("plant", name, "ledger")
        TROUBLES[trouble](ledger, ledger.rename(f"{name}.kept"))

    codes, outputs, messages = zip(*(outcome(f"report {name}") for name in CUSTOMERS))
    assert codes == (first != "none", 0, last != "none"), (first, last, codes)
    whole = outcome("report")
    assert whole == (max(codes), "".join(outputs), sum(messages, [])), (first, last, whole)
    shutil.rmtree("plant")
