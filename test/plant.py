"""Helpers for the scripts, which run the built program, $PROGRAM, on the folder plant."""
import math
import os
import subprocess
import time

COMMAND = [os.environ["PROGRAM"], "-d", "plant"]


def as_input(lines):
    return "".join(f"{line}\n" for line in lines)


def run(arguments, lines=(), limit=math.inf):
    """Runs a command with these lines as its input. It has to end within `limit` seconds."""
    stdin = as_input(lines)
    started = time.monotonic()
    ended = subprocess.run(COMMAND + arguments.split(), input=stdin, capture_output=True, text=True)
    took = time.monotonic() - started
    assert took <= limit, (arguments, took)
    return ended


def cartons(arguments, lines=(), exit_code=0, limit=math.inf):
    """Returns the output of a command that has to end with `exit_code`."""
    ended = run(arguments, lines, limit)
    assert ended.returncode == exit_code, (arguments, ended.returncode, ended.stderr)
    return ended.stdout


def start(arguments, lines=(), stdin=subprocess.PIPE, stdout=subprocess.PIPE, stderr=None):
    """Starts a command, and sends it these lines without ending its input."""
    process = subprocess.Popen(
        COMMAND + arguments.split(), stdin=stdin, stdout=stdout, stderr=stderr, text=True
    )
    if lines:
        send(process, lines)

    return process


def send(process, lines):
    process.stdin.write(as_input(lines))
    process.stdin.flush()


def report():
    """Returns each piece of acme's ranges as a category, a first number and a last one."""
    lines = cartons("report acme --numbers").splitlines()[1:]
    rows = [line.split() for line in lines if not line.startswith("  range ")]
    return [(kind, int(span.split("-")[0]), int(span.split("-")[-1])) for kind, span in rows]


def expand(pieces):
    """Returns each number of these pieces, with its category."""
    return [(n, kind) for kind, first, last in pieces for n in range(first, last + 1)]
