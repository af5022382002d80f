#!/usr/bin/env python3
"""Loads links around a busy junction into the built program, which mustn't take long."""
from program import load_new, scan

COUNT = 100_000

# This is processor time. A load takes under a second, and minutes if it walks every link each time.
MAX_SECONDS = 10


def check(store, movements, links, expected):
    load_new(store, movements, links, MAX_SECONDS)
    assert scan(store, MAX_SECONDS) == expected


def check_both_ways(store, movements, links, expected):
    """In the mirror image, the junction's long list is its arrivals, and it moves to the start."""
    check(store, movements, links, expected)
    mirrored = [(second, first) for first, second in links]
    check(f"{store}_mirrored", movements[::-1], mirrored, expected[::-1])


def names(prefix):
    return [f"{prefix}{at}" for at in range(1, COUNT + 1)]


def by_turns(*groups):
    return [item for items in zip(*groups) for item in items]


ins, outs, others = names("in"), names("out"), names("other")
departures = [("junction", name) for name in outs]
arrivals = [(name, "junction") for name in ins]

check_both_ways(
    "plain", ["junction", *ins, *outs], departures + arrivals, [*ins, "junction", *outs]
)

# An unrelated movement lies in each stretch, and keeps its position.
check_both_ways(
    "spaced",
    ["junction", *by_turns(others, ins), *outs],
    departures + arrivals,
    [*by_turns(ins, others), "junction", *outs],
)

# Each arrival draws its previous stop along.
check_both_ways(
    "trains",
    ["junction", *by_turns(others, ins), *outs],
    departures + list(zip(others, ins)) + arrivals,
    [*by_turns(others, ins), "junction", *outs],
)

# No backward link names the junction, but every search comes to it.
check_both_ways(
    "approach",
    ["signal", "junction", *ins, *outs],
    [("signal", "junction"), *departures, *((name, "signal") for name in ins)],
    [*ins, "signal", "junction", *outs],
)

# The oldest link in the junction's list is in every stretch.
check_both_ways(
    "escort",
    ["junction", "shunt", *ins, *outs],
    [("junction", "shunt"), *departures, *arrivals],
    [*ins, "junction", "shunt", *outs],
)

# The junction's list grows between one search and the next.
check_both_ways(
    "growing", ["junction", *ins, *outs], by_turns(departures, arrivals), [*ins, "junction", *outs]
)
