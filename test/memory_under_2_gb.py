#!/usr/bin/env python3
"""Prints five years of ordinary books, which come to over 3 GB as JSON, within 2 GB of memory."""
import sys

sys.dont_write_bytecode = True
import program

SHOPS, SEASONS, DESIGNS, INVOICES = 500, 10, 200, 26


def entries():
    shops = [f"Shop {n}" for n in range(SHOPS)]
    for shop in shops:
        yield dict(type="shop", id=shop, allowance_percent=5)
    for number in range(SEASONS):
        season, order, new = f"Season {number}", f"P-{number}", f"new-{number}"
        designs = [f"design-{number}-{n}" for n in range(DESIGNS)]
        bought = [dict(design=d, copies=3, price=6) for d in designs]
        leftovers = [dict(design=d, copies=2) for d in designs]
        replacements = [dict(design=new, copies=3, price=6)]
        yield dict(type="season", id=season, new=[new], exchange=designs)
        for shop in shops:
            yield dict(type="invoice", id=f"I-{number}", shop=shop, lines=bought)
            yield dict(type="order", id=order, shop=shop, season=season, lines=[])
            yield dict(type="report", id=f"R-{number}", shop=shop, season=season, lines=leftovers)
            for n in range(INVOICES):
                yield dict(type="invoice", id=f"I-{number}-{n}", shop=shop, order=order, lines=replacements)


program.write_journal(entries())
for as_json, from_stdin in ((True, False), (False, True)):
    code, statements, size, memory = program.measure(as_json, from_stdin)
    assert (code, statements) == (0, SHOPS * SEASONS * (1 + INVOICES)), (code, statements)
    assert memory < 2e9, f"{size:,} bytes of statements took {memory:,} bytes of memory"

with open("journal", "a") as journal:
    journal.write('{"type":"close","season":"Season 10"}\n')
code, _, size, memory = program.measure(as_json=True, from_stdin=True)
assert (code, size) == (1, 0) and memory < 2e9, (code, size, memory)
