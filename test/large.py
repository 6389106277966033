#!/usr/bin/env python3
"""Runs the built program on inputs far larger than any real proposal."""
import os
import random
import string
import subprocess
from pathlib import Path


def amend(*arguments):
    return subprocess.check_output([os.environ["PROGRAM"], *arguments], encoding="utf-8")


def check(original, amendments, expected):
    Path("proposal").write_text(original)
    names = [f"amendment{index}" for index in range(len(amendments))]
    for name, lines in zip(names, amendments):
        Path(name).write_text("\n".join(lines))

    Path("combined").write_text(amend("proposal", *names, "--only", "amendment"))
    assert amend("proposal", "combined", "--only", "text") == expected


def many_clauses(count, rounds):
    """Each round shuffles every clause, and raises the fee in a tenth of them."""
    order = list(range(count))
    fees = [1] * count
    cited = [random.randrange(count) for _ in order]

    def numbers():
        return {stall: index + 1 for index, stall in enumerate(order)}

    def text():
        number = numbers()
        return "".join(
            f"{number[stall]}. Stall S{stall} pays ${fees[stall]} under clause {number[cited[stall]]}.\n"
            for stall in order
        )

    original, amendments = text(), []
    for _ in range(rounds):
        number = numbers()
        random.shuffle(order)
        lines = [f"Move clause {number[stall]} to the end" for stall in order]
        for stall in random.sample(order, count // 10):
            fee = fees[stall]
            lines.append(f'In clause {number[stall]}, replace "${fee}" with "${fee + 1}"')
            fees[stall] += 1
        amendments.append(lines)

    check(original, amendments, text())


def many_parts(count, rounds):
    """Every clause is full. Each round deals all the parts out afresh, and shuffles the clauses."""
    letters = string.ascii_lowercase
    order = list(range(count))
    parts = list(range(count * len(letters)))
    cited = [random.choice(parts) for _ in parts]

    def held(clause):
        return parts[clause * len(letters) :][: len(letters)]

    def names():
        return {
            part: f"{index + 1}({letter})"
            for index, clause in enumerate(order)
            for letter, part in zip(letters, held(clause))
        }

    def text():
        name, lines = names(), []
        for index, clause in enumerate(order):
            lines.append(f"{index + 1}. Row R{clause} has:\n")
            for letter, part in zip(letters, held(clause)):
                lines.append(f"   ({letter}) stall S{part} under clause {name[cited[part]]};\n")
        return "".join(lines)

    original, amendments = text(), []
    for _ in range(rounds):
        name, number = names(), {clause: index + 1 for index, clause in enumerate(order)}
        random.shuffle(order)
        random.shuffle(parts)
        lines = []
        for clause in order:
            lines.append(f"Move clause {number[clause]} to the end")
            for part in held(clause):
                lines.append(f"Move clause {name[part]} to the end of clause {number[clause]}")
        amendments.append(lines)

    check(original, amendments, text())


def many_ranges(count, rounds):
    """Every clause cites them all. Each round puts one first, and shuffles those between the ends."""
    order, notices = list(range(count)), []

    def text():
        cited = f"clauses {len(notices) + 1} to {len(notices) + count}"
        clauses = notices + [f"Stall S{stall} obeys {cited}." for stall in order]
        return "".join(f"{index + 1}. {words}\n" for index, words in enumerate(clauses))

    original, amendments = text(), []
    for _ in range(rounds):
        number = {stall: len(notices) + index + 1 for index, stall in enumerate(order)}
        order[1:-1] = random.sample(order[1:-1], count - 2)
        last = number[order[-1]]
        lines = [f"Move clause {number[stall]} before clause {last}" for stall in order[1:-1]]
        amendments.append(lines + ['Insert at the start: "Notice."'])
        notices.append("Notice.")

    check(original, amendments, text())


def many_put_back(count):
    """Each clause only cites the next. All are struck, and then put back shuffled."""
    order = list(range(count))

    def words(clause, names):
        return f"See clause {names[clause + 1]}." if clause + 1 < count else "The end."

    def text():
        number = {clause: index + 1 for index, clause in enumerate(order)}
        return "".join(f"{number[clause]}. {words(clause, number)}\n" for clause in order)

    original, strikes = text(), [f"Strike clause {clause + 1}" for clause in order]
    labels = [f"{clause}A" for clause in order]
    random.shuffle(order)
    back = [f'Insert clause {labels[each]} at the end: "{words(each, labels)}"' for each in order]
    check(original, [strikes, back], text())
    assert all(line.startswith("Move") for line in Path("combined").read_text().splitlines())


def long_clause(words, step):
    changed = " ".join("new" if at % step == step // 2 else word for at, word in enumerate(words))
    check(f"1. {' '.join(words)}\n", [[f'Reword clause 1: "{changed}"']], f"1. {changed}\n")


random.seed(1)
many_clauses(count=20_000, rounds=10)
many_parts(count=1_000, rounds=10)
many_ranges(count=20_000, rounds=10)
many_put_back(count=20_000)
long_clause([f"w{at}" for at in range(50_000)], step=100)
long_clause(["same"] * 10_000, step=2_000)
