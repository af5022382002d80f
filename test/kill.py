#!/usr/bin/env python3
"""Kills the built program as it commits, and checks that the order is the old one or the new."""
import os
import shutil
import subprocess
import time

from program import PROGRAM, load_new, order

COUNT = 20_000


def state(store):
    return order(store, "check"), order(store, "scan")


load_new("old", [f"a{at}" for at in range(COUNT)])

# This change doubles the store, and moves every movement.
change = [line for at in range(COUNT) for line in (f"add b{at}", f"link b{at} -> a{at}")]
shutil.copytree("old", "new")
order("new", "load", lines=change)
old, new = state("old"), state("new")

for delay_ms in range(20):
    shutil.copytree("old", "db")
    process = subprocess.Popen(
        [PROGRAM, "db", "load"], stdin=subprocess.PIPE, stdout=subprocess.DEVNULL, text=True
    )
    process.stdin.write("\n".join(change))
    process.stdin.close()

    # A second file appears when the commit begins.
    while process.poll() is None and os.listdir("db") == ["pages"]:
        pass
    time.sleep(delay_ms / 1000)
    process.kill()

    is_committed = process.wait() == 0 or os.path.exists("db/journal")
    assert state("db") in ([new] if is_committed else [old, new])
    order("db", "load", lines=change)
    assert state("db") == new and os.listdir("db") == ["pages"]
    shutil.rmtree("db")
