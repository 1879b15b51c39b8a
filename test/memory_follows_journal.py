#!/usr/bin/env python3
"""Checks that memory follows the journal's size, whichever entry repeats a long statement.

A close is left out, since it can't be repeated.
"""
import itertools
import os
import sys

sys.dont_write_bytecode = True
import program

ROWS, REPEATS = 2000, 1000
designs = [f"design-{n}" for n in range(ROWS)]
dress = dict(design="dress", copies=1, price=6)

opening = [
    dict(type="shop", id="S", allowance_percent=5),
    dict(type="season", id="Fall", new=["dress"], exchange=designs),
    dict(type="season", id="Winter"),
    dict(type="order", id="Fall", shop="S", season="Fall", lines=[]),
    dict(type="order", id="Winter", shop="S", season="Winter", lines=[]),
    dict(type="invoice", id="I", shop="S", lines=[dress] + [dress | dict(design=d) for d in designs]),
    dict(type="report", id="R", shop="S", season="Fall", lines=[dict(design=d, copies=1) for d in designs]),
]

# The nth entry of each kind, which corrects the statement once more.
corrections = dict(
    report=lambda n: dict(id=f"R-{n}", shop="S", season="Fall", lines=[]),
    order=lambda n: dict(id="Fall", shop="S", season="Fall", lines=[dress | dict(copies=n + 1)]),
    invoice=lambda n: dict(id=f"I-{n}", shop="S", order="Fall", lines=[dress]),
    link=lambda n: dict(shop="S", invoice="I", order="Winter" if n % 2 else "Fall"),
    withdrawal=lambda n: dict(design=designs[n]),
)

for kind, nth in corrections.items():
    program.write_journal(opening + [dict(type=kind, **nth(n)) for n in range(REPEATS)])
    allowed = 40_000_000 + 20 * os.path.getsize("journal")
    for as_json, from_stdin in itertools.product((False, True), repeat=2):
        case = f"{kind}, {as_json=}, {from_stdin=}"
        code, statements, size, memory = program.measure(as_json, from_stdin)
        assert (code, statements) == (0, 1 + REPEATS), (case, code, statements)
        assert size > 2 * allowed, f"{case}: the output is too short to tell"
        assert memory < allowed, f"{case}: took {memory:,} bytes, where {allowed:,} should do"
