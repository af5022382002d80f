#!/usr/bin/env python3
"""Runs large timetables, and the worst case for renumbering, through the built program."""
import pathlib
import random

from program import load_new, order, scan, scan_rows


def load_and_verify(store, numbers, pairs):
    """The movements are given by number, and are named m0, m1 and so on."""
    movements = [f"m{number}" for number in numbers]
    links = [(f"m{first}", f"m{second}") for first, second in pairs]
    load_new(store, movements, links)

    positions = {name: position for position, name in scan_rows(store)}
    assert sorted(positions) == sorted(movements)
    assert list(positions.values()) == list(range(1, len(movements) + 1))
    assert all(positions[first] < positions[second] for first, second in links)
    summary = f"ok: {len(movements):,} movements, {len(set(links)):,} constraints\n"
    assert order(store, "check") == summary


def shuffled_timetable(movement_count, link_count):
    rng = random.Random(1)
    movements = rng.sample(range(movement_count), movement_count)
    firsts = [rng.randrange(movement_count - 200) for _ in range(link_count)]
    links = [(first, first + rng.randint(1, 200)) for first in firsts]
    load_and_verify("timetable", movements, links)


def reversed_chain(count):
    """Each constraint moves every movement that was linked before it."""
    load_and_verify("chain", range(count), [(at + 1, at) for at in range(count - 1)])
    last = f"m{count - 1}"
    chain = " -> ".join(f"m{at}" for at in reversed(range(count)))
    assert order("chain", "position", last) == f"1 {last}\n"
    assert order("chain", "forces", last, "m0") == f"yes: {chain}\n"
    for command in ["link", "why"]:
        refusal = order("chain", command, "m0", last, exit_code=1)
        assert refusal == f"refused: m0 -> {last} would close the loop m0 -> {chain}\n"


def distance(successors, start, goal):
    """Returns how many constraints the shortest chain has, or None if there's no chain."""
    reached, frontier, steps = {start}, {start}, 0
    while frontier and goal not in frontier:
        frontier = {after for name in frontier for after in successors[name]} - reached
        reached |= frontier
        steps += 1
    return steps if frontier else None


def link_and_compare(store, successors, first, second):
    """Runs one `link`, and returns how many movements it moved, or None if it was refused."""
    before, old_file = scan(store), pathlib.Path(store, "pages").read_bytes()
    steps_back = distance(successors, second, first)
    heading, *moves = order(
        store, "link", first, second, exit_code=0 if steps_back is None else 1
    ).splitlines()

    if steps_back is not None:
        start, *chain = heading.split(" would close the loop ")[1].split(" -> ")
        assert (start, chain[0], chain[-1], len(chain)) == (first, second, first, steps_back + 1)
        assert all(after in successors[name] for name, after in zip(chain, chain[1:]))
        assert pathlib.Path(store, "pages").read_bytes() == old_file
        return None

    successors[first].add(second)
    after = scan(store)
    positions = {name: position for position, name in enumerate(after, 1)}
    assert sorted(after) == sorted(before)
    assert all(positions[name] < positions[later] for name in after for later in successors[name])

    moved = {old: name for old, name in enumerate(before, 1) if positions[name] != old}
    stretch = range(before.index(second) + 1, before.index(first) + 2)
    assert all(old in stretch for old in moved)
    assert sorted(moves) == sorted(
        f"moved from {old} to {positions[name]}: {name}" for old, name in moved.items()
    )
    return len(moved)


def growing_timetable(round_count, batch_size):
    """Alternates loads with single links, so that each command builds on pages from the disk."""
    rng = random.Random(2)
    successors, outcomes = {}, []
    order("growing", "init")
    for _ in range(round_count):
        batch = [f"m{len(successors) + at}" for at in range(batch_size)]
        lines = [f"add {name}" for name in batch]
        for at, name in enumerate(batch):
            nearby = batch[at + 1 : at + 50]
            successors[name] = set(rng.sample(nearby, min(2, len(nearby))))
            lines += [f"link {name} -> {later}" for later in sorted(successors[name])]
        before = scan("growing")
        order("growing", "load", lines=lines)
        assert scan("growing") == before + batch

        for _ in range(25):
            pair = rng.sample(list(successors), 2)
            outcomes.append(link_and_compare("growing", successors, *pair))

    assert None in outcomes and 0 in outcomes and max(filter(None, outcomes)) > 1000
    link_count = sum(map(len, successors.values()))
    summary = f"ok: {len(successors):,} movements, {link_count:,} constraints\n"
    assert order("growing", "check") == summary


def cancelled_trains(count):
    """Takes trains out of a chain, every one of which is also linked from one junction."""
    links = {(0, at) for at in range(1, count)} | {(at, at + 1) for at in range(count - 1)}
    load_and_verify("cancelled", range(count), sorted(links))
    assert order("cancelled", "remove", "m2").splitlines() == [
        "removed: m0 -> m2",
        "removed: m1 -> m2",
        "removed: m2 -> m3",
        "removed from 3: m2",
    ]

    # These come from the far end of the junction's list, so walking it for each would take minutes.
    removed = range(2, count, 3)
    unlinked = [(0, at) for at in range(1, count, 3)]
    lines = [f"remove m{at}" for at in removed] + [f"unlink m0 -> m{at}" for _, at in unlinked]
    order("cancelled", "load", "--strict", lines=lines)

    kept = [at for at in range(count) if at not in removed]
    links = sorted(link for link in links - set(unlinked) if not any(at in removed for at in link))
    assert order("cancelled", "scan").splitlines() == [f"{at + 1} m{at}" for at in kept]
    from_junction = [f"m0 -> m{second}" for first, second in links if first == 0]
    assert order("cancelled", "links", "m0").splitlines() == from_junction

    exported = [f"add m{at}" for at in kept]
    exported += [f"link m{first} -> m{second}" for first, second in links]
    order("rebuilt", "init")
    order("rebuilt", "load", lines=exported)
    for store in ["cancelled", "rebuilt"]:
        assert order(store, "export").splitlines() == exported
        assert order(store, "check") == f"ok: {len(kept):,} movements, {len(links):,} constraints\n"


def distant_preference(count):
    """Trades the two ends of a long timetable, across a chain that neither is part of."""
    load_and_verify("preferred", range(count), [(at, at + 1) for at in range(1, count - 2)])
    last, chain_end = f"m{count - 1}", f"m{count - 2}"
    assert order("preferred", "prefer", last, "m0").splitlines() == [
        f"moved from {count} to 1: {last}",
        f"moved from 1 to {count}: m0",
    ]
    refusal = f"refused: trading {chain_end} and {last} would break m{count - 3} -> {chain_end}\n"
    assert order("preferred", "prefer", chain_end, last, exit_code=1) == refusal
    assert scan("preferred") == [last, *(f"m{at}" for at in range(1, count - 1)), "m0"]
    assert order("preferred", "check") == f"ok: {count:,} movements, {count - 3:,} constraints\n"


shuffled_timetable(20_000, 60_000)
growing_timetable(5, 2_000)
reversed_chain(3_000)
cancelled_trains(100_000)
distant_preference(100_000)
