#!/usr/bin/env python3
"""Runs the built program on a large history, and audits the files that it writes.

The first argument, if any, is the number of incoming lines and of outgoing items.
"""
import random
from collections import defaultdict
from datetime import date, timedelta
from decimal import Decimal

from helpers import header, item_line, size_asked_for, warnings_of_run

SIZE = size_asked_for()
PRODUCTS = 50
rng = random.Random(1)


def declarations(direction, per_declaration, fields):
    count = SIZE // per_declaration
    for number in range(count):
        day = date(2020, 1, 1) + timedelta(days=number * 2000 // count)
        yield header(f"{direction}-{number}", direction, day)
        for item in range(1, per_declaration + 1):
            yield item_line(item, *fields())


def incoming_fields():
    return f"P{rng.randrange(PRODUCTS)}", rng.randint(1, 9), "CTN", f"{rng.randrange(10**7) / 100:.2f}"


def outgoing_fields():
    if rng.randrange(4) == 0:
        return f"K{rng.randrange(PRODUCTS)}", rng.randint(1, 39), "SET", ""
    return f"P{rng.randrange(PRODUCTS)}", rng.randint(1, 125), "PCS", ""


with open("in.txt", "w") as file:
    file.writelines(declarations("IN", 100, incoming_fields))
with open("out.txt", "w") as file:
    file.writelines(declarations("OUT", 5, outgoing_fields))
with open("recipes.txt", "w") as file:
    for n in range(PRODUCTS):
        file.write(f"pack P{n} CTN = 12 PCS\n")
        file.write(f"kit K{n} SET = 2 PCS P{n} + 1 PCS P{(n + 1) % PRODUCTS}\n")

assert not warnings_of_run("in.txt", "out.txt", out="first")

brought, arrived, product_of = {}, {}, {}
for line in open("in.txt"):
    words = line.split()
    if words[0] == "H":
        number, day = words[1], words[3]
    else:
        brought[number, words[1]] = (Decimal(words[4]) * 12, Decimal(words[6]))
        arrived[number] = day
        product_of[number, words[1]] = words[2]

quantity_taken, value_taken = defaultdict(Decimal), defaultdict(Decimal)
pieces_owed = defaultdict(Decimal)
for line in open("first/completed.txt"):
    words = line.split()
    if words[0] == "W":
        assert arrived[words[7]] <= day, line
        assert product_of[words[7], words[8]] == words[2], line
        quantity_taken[words[7], words[8]] += Decimal(words[4])
        value_taken[words[7], words[8]] += Decimal(words[6])
        pieces_owed[words[2]] -= Decimal(words[4])
        continue
    assert not any(pieces_owed.values()), line
    pieces_owed.clear()
    if words[0] == "H":
        day = words[3]
    elif words[5] == "SET":
        kit = int(words[2][1:])
        pieces_owed[f"P{kit}"] = 2 * int(words[4])
        pieces_owed[f"P{(kit + 1) % PRODUCTS}"] = int(words[4])
    else:
        pieces_owed[words[2]] = int(words[4])
assert not any(pieces_owed.values()) and len(quantity_taken) > SIZE * 0.8

emptied = []
for line in open("first/statement.txt"):
    if line.startswith("IN-"):
        words = line.replace(",", "").split()
        name, quantity_left, value_left = (words[0], words[1]), Decimal(words[8]), Decimal(words[11])
        assert quantity_left >= 0 and value_left >= 0, line
        whole = (quantity_taken[name] + quantity_left, value_taken[name] + value_left)
        assert whole == brought.pop(name), line
        if quantity_left == 0:
            emptied.append(name)
assert not brought

refused = [line.split() for line in open("first/refused.txt") if line.startswith("H")]
listed = [line.split() for line in open("first/statement.txt") if line.startswith("OUT-")]
assert listed == [[words[1], words[3]] for words in refused]

assert not warnings_of_run("in.txt", "first/completed.txt", "first/refused.txt", out="second")
assert open("second/statement.txt").read() == open("first/statement.txt").read()
assert open("second/completed.txt").read() == open("first/completed.txt").read()

# With every value corrected upward, each line that was emptied is warned of.
with open("corrected.txt", "w") as file:
    for line in open("in.txt"):
        file.write(line if line[0] == "H" else f"{line[:50]}{Decimal(line[50:]) + 1000:15}\n")
warnings = warnings_of_run("corrected.txt", "first/completed.txt", "first/refused.txt", out="third")
assert len(emptied) > SIZE * 0.8 and warnings == [
    f"warning: {number} item {item} has no goods left, but is still worth 1000.00" for number, item in emptied
]

# A run up to a day gives the statement that cutting out the later declarations does, even if an
# earlier run has written those off.
until = "2022-09-30"
with open("cut.txt", "w") as file:
    for name in "in.txt", "out.txt":
        for line in open(name):
            if line[0] == "H":
                day = line.split()[3]
            if day <= until:
                file.write(line)
assert not warnings_of_run("cut.txt", out="cut")
assert not warnings_of_run("in.txt", "out.txt", "--until", until, out="half")
assert not warnings_of_run("in.txt", "first/completed.txt", "first/refused.txt", "--until", until, out="audit")
tables = open("cut/statement.txt").read().partition("\n")[2]
for folder, completed in ("half", "cut"), ("audit", "first"):
    assert open(f"{folder}/statement.txt").read() == f"Stock of trader AE-1001, at the end of {until}\n{tables}"
    assert open(f"{folder}/completed.txt").read() == open(f"{completed}/completed.txt").read()

# The files that the run up to that day saved are enough to finish the job.
assert not warnings_of_run("in.txt", *(f"half/{name}.txt" for name in ("completed", "refused", "later")), out="rest")
assert open("rest/statement.txt").read() == open("first/statement.txt").read()
assert open("rest/completed.txt").read() == open("first/completed.txt").read()
