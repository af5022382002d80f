#!/usr/bin/env python3
"""Loads links around a busy junction into the built program, which mustn't take long."""
import os
import subprocess

COUNT = 100_000

# This is processor time. A load takes under a second, and minutes if it walks every link each time.
MAX_SECONDS = 10


def order(*arguments, lines=()):
    limited = ["sh", "-c", f'ulimit -t {MAX_SECONDS}; exec "$@"', "sh", os.environ["PROGRAM"]]
    result = subprocess.run(
        [*limited, *arguments], input="\n".join(lines), text=True, capture_output=True
    )
    assert result.returncode == 0, (arguments, result.returncode, result.stderr)
    return result.stdout


def load_and_scan(store, movements, links):
    order(store, "init")
    lines = [f"add {name}" for name in movements]
    lines += [f"link {first} -> {second}" for first, second in links]
    order(store, "load", lines=lines)
    return [row.split(" ")[1] for row in order(store, "scan").splitlines()]


def names(prefix):
    return [f"{prefix}{at}" for at in range(1, COUNT + 1)]


ins, outs = names("in"), names("out")
departures = [("junction", name) for name in outs]
arrivals = [(name, "junction") for name in ins]

found = load_and_scan("plain", ["junction", *ins, *outs], departures + arrivals)
assert found == [*ins, "junction", *outs]
