#!/usr/bin/env python3
"""Runs the built program on a large history whose recipes keep changing, and audits the results.

The first argument, if any, is the number of incoming lines, of outgoing items and of recipes.
"""
import random
from bisect import bisect_right
from collections import Counter
from datetime import date, timedelta

from helpers import header, item_line, size_asked_for, warnings_of_run

SIZE = size_asked_for()
DAYS = [str(date(2020, 1, 1) + timedelta(days=n)) for n in range(2000)]
CHANGES = 100  # Of each pack and each kit.
PRODUCTS = SIZE // (2 * CHANGES)
rng = random.Random(1)

# The pieces of a product in its carton or its kit, by date. An undated recipe has an empty one.
sizes, recipes = {}, []
for n in range(PRODUCTS):
    for unit, form in ("CTN", f"pack P{n} CTN = {{}} PCS\n"), ("SET", f"kit K{n} SET = {{}} PCS P{n}\n"):
        sizes[n, unit] = [(day, rng.randint(10, 12)) for day in [""] + sorted(rng.sample(DAYS, CHANGES))]
        recipes += [(day and f"from {day} ") + form.format(size) for day, size in sizes[n, unit]]
rng.shuffle(recipes)
with open("recipes.txt", "w") as file:
    file.writelines(recipes)


def size_on(day, n, unit):
    return sizes[n, unit][bisect_right(sizes[n, unit], (day, 99)) - 1][1]


# Each incoming line has one outgoing item, up to 60 days later. Some of those name it.
arrived, items = {}, {}
with open("declarations.txt", "w") as file:
    for number in range(SIZE // 10):
        at = number * (len(DAYS) - 60) // (SIZE // 10)
        products = [rng.randrange(PRODUCTS) for _ in range(10)]
        arrived[f"IN-{number}"] = DAYS[at]
        file.write(header(f"IN-{number}", "IN", DAYS[at]))
        for item, n in enumerate(products, 1):
            file.write(item_line(item, f"P{n}", 4, "CTN", 100))
        day = DAYS[at + rng.randrange(60)]
        file.write(header(f"OUT-{number}", "OUT", day))
        for item, n in enumerate(products, 1):
            product, unit = rng.choice([(f"P{n}", "CTN"), (f"K{n}", "SET")])
            source = (f"IN-{number}", item) if unit == "CTN" and rng.randrange(4) == 0 else None
            file.write(item_line(item, product, 3, unit, source=source))
            items[f"OUT-{number}", str(item)] = (n, unit, DAYS[at] if source else day, bool(source))

warnings = warnings_of_run("declarations.txt", out="first", exit_codes=[0, 1])
owed, expected = Counter(), []
for line in open("first/completed.txt"):
    words = line.split()
    if words[0] == "H":
        number = words[1]
        continue
    n, unit, day, is_named = items[number, words[1]]
    if words[0] == "I":
        owed[number, words[1]] = 3 * size_on(day, n, unit)
        continue
    assert words[2] == f"P{n}", line
    owed[number, words[1]] -= int(words[4])
    if unit == "CTN" and not is_named and size_on(arrived[words[7]], n, unit) != size_on(day, n, unit):
        expected.append(
            f"warning: {number} item {words[1]} takes from {words[7]} item {words[8]}, whose CTN was another size"
        )
assert len(owed) > SIZE * 0.8 and not any(owed.values())
assert len(expected) > SIZE * 0.1 and warnings == expected

lines = [line.split() for line in open("first/statement.txt") if line.startswith("IN-")]
assert len(lines) == SIZE
assert all(int(words[6]) == 4 * size_on(words[2], int(words[3][1:]), "CTN") for words in lines)

# The W lines stand in the next run, which doesn't warn of them again.
with open("incoming.txt", "w") as file:
    for line in open("declarations.txt"):
        if line[0] == "H":
            is_incoming = line.split()[2] == "IN"
        if is_incoming:
            file.write(line)
assert not warnings_of_run("incoming.txt", "first/completed.txt", out="second", exit_codes=[0, 1])
assert open("second/completed.txt").read() == open("first/completed.txt").read()
