#!/usr/bin/env python3
"""Runs a large timetable, and the worst case for renumbering, through the built program."""
import os
import random
import subprocess


def order(*arguments, lines=(), exit_code=0):
    result = subprocess.run(
        [os.environ["PROGRAM"], *arguments], input="\n".join(lines), text=True, capture_output=True
    )
    assert result.returncode == exit_code, (arguments, result.returncode, result.stderr)
    return result.stdout


def load_and_verify(store, movements, links):
    order(store, "init")
    lines = [f"add m{movement}" for movement in movements]
    lines += [f"link m{first} -> m{second}" for first, second in links]
    order(store, "load", lines=lines)

    rows = [row.split(" m") for row in order(store, "scan").splitlines()]
    positions = {int(movement): int(position) for position, movement in rows}
    assert sorted(positions) == sorted(movements)
    assert list(positions.values()) == list(range(1, len(movements) + 1))
    assert all(positions[first] < positions[second] for first, second in links)
    summary = f"ok: {len(movements):,} movements, {len(set(links)):,} constraints\n"
    assert order(store, "check") == summary


def shuffled_timetable(movement_count, link_count):
    rng = random.Random(1)
    movements = rng.sample(range(movement_count), movement_count)
    firsts = [rng.randrange(movement_count - 200) for _ in range(link_count)]
    links = [(first, first + rng.randint(1, 200)) for first in firsts]
    load_and_verify("timetable", movements, links)


def reversed_chain(count):
    """Each constraint moves every movement that was linked before it."""
    load_and_verify("chain", range(count), [(at + 1, at) for at in range(count - 1)])
    last = f"m{count - 1}"
    chain = " -> ".join(f"m{at}" for at in reversed(range(count)))
    assert order("chain", "position", last) == f"1 {last}\n"
    assert order("chain", "forces", last, "m0") == f"yes: {chain}\n"
    for command in ["link", "why"]:
        refusal = order("chain", command, "m0", last, exit_code=1)
        assert refusal == f"refused: m0 -> {last} would close the loop m0 -> {chain}\n"


shuffled_timetable(20_000, 60_000)
reversed_chain(3_000)
