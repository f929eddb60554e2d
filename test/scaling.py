#!/usr/bin/env python3
"""Checks that items take about as long in one long declaration as in many short ones.

It tries each way that an item can reach the stock, with each way that a declaration can end. Runs
are compared by CPU time, so a slow or busy machine makes little difference.
"""
import random
import shutil

from helpers import header, item_line, run

ITEMS = 9999  # The most that a declaration can have.
LINES = 100_000  # Of one piece each.
MOST_SLOWDOWN = 4
rng = random.Random(1)


def write(path, direction, items, per_declaration):
    with open(path, "w") as file:
        for at, (product, quantity, unit, named) in enumerate(items):
            number, item = divmod(at, per_declaration)
            if item == 0:
                file.write(header(f"{direction}-{number:04}", direction, "2027-01-01"))
            source = None if named is None else (f"IN-{named // 100:04}", named % 100 + 1)
            file.write(item_line(item + 1, product, quantity, unit, 100, source))


def match(outgoing, out, exit_code):
    shutil.rmtree(out, ignore_errors=True)
    return run("in.txt", outgoing, "--recipes", "recipes.txt", out=out, exit_codes=[exit_code])


def compare(what, short, long):
    print(f"{what}: {short:.1f} s in short declarations, {long:.1f} s in a long one")
    return long < MOST_SLOWDOWN * short


# Each makes the item at a position, which takes about this many pieces.
KINDS = {
    "loose": lambda at, pieces: ("P", pieces, "PCS", None),
    "packed": lambda at, pieces: ("P", pieces // 2, "PAIR", None),
    "kits": lambda at, pieces: ("DUO", pieces // 2, "SET", None),
    "partly named": lambda at, pieces: ("P", pieces, "PCS", None) if at % 9 else ("P", 1, "PCS", LINES - 1 - at),
}

# The average pieces in an item, the unit of the last incoming line, and the exit code.
ENDINGS = {"covered": (8, "PCS", 0), "short": (40, "PCS", 1), "unconvertible": (40, "SACK", 1)}

with open("recipes.txt", "w") as file:
    file.write("pack P PAIR = 2 PCS\nkit DUO SET = 2 PCS P\n")

results = []
for ending, (pieces, last_unit, exit_code) in ENDINGS.items():
    write("in.txt", "IN", [("P", 1, "PCS", None)] * LINES + [("P", 1, last_unit, None)], 100)
    for kind, make in KINDS.items():
        items = [make(at, rng.randint(2, 2 * pieces - 2)) for at in range(ITEMS)]
        write("short.txt", "OUT", items, 10)
        write("long.txt", "OUT", items, ITEMS)
        times = [match(f"{name}.txt", name, exit_code).cpu_seconds for name in ("short", "long")]
        results.append(compare(f"{kind}, {ending}", *times))
        if exit_code == 0:
            times = [match(f"{name}/completed.txt", "again", 0).cpu_seconds for name in ("short", "long")]
            results.append(compare(f"{kind}, carried forward", *times))

assert all(results)
