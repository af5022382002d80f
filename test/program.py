"""How the scripts here run the built program."""
import os
import subprocess

PROGRAM = os.environ["PROGRAM"]


def order(*arguments, lines=(), exit_code=0, max_seconds=None):
    """Runs one command, and returns its output. `max_seconds` limits its processor time."""
    limit = ["sh", "-c", f'ulimit -t {max_seconds}; exec "$@"', "sh"] if max_seconds else []
    result = subprocess.run(
        [*limit, PROGRAM, *arguments], input="\n".join(lines), text=True, capture_output=True
    )
    assert result.returncode == exit_code, (arguments, result.returncode, result.stderr)
    return result.stdout


def load_new(store, movements, links=(), max_seconds=None):
    """Makes a store, and loads these names and pairs of names into it."""
    order(store, "init", max_seconds=max_seconds)
    lines = [f"add {name}" for name in movements]
    lines += [f"link {first} -> {second}" for first, second in links]
    order(store, "load", lines=lines, max_seconds=max_seconds)


def scan_rows(store, max_seconds=None):
    """Returns each movement's position and name."""
    rows = [row.split(" ", 1) for row in order(store, "scan", max_seconds=max_seconds).splitlines()]
    return [(int(position), name) for position, name in rows]


def scan(store, max_seconds=None):
    """Returns the movements' names, in order."""
    return [name for _, name in scan_rows(store, max_seconds)]
