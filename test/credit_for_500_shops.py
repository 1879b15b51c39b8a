#!/usr/bin/env python3
"""Settles, links and closes ten seasons for 500 shops with the built program, and checks what each shop is paid."""
import collections
import decimal
import json
import os
import subprocess
import sys

sys.dont_write_bytecode = True
import program

SHOPS, SEASONS, DESIGNS = 500, 10, 100


def entries():
    for shop in range(SHOPS):
        yield dict(type="shop", id=str(shop), allowance_percent=5)
    for season in map(str, range(SEASONS)):
        designs = [f"{season}-{n}" for n in range(DESIGNS)]
        bought = [dict(design=d, copies=3, price=10, discount_percent=40) for d in designs]
        leftovers = [dict(design=d, copies=4) for d in designs]
        yield dict(type="season", id=season, new=[f"new-{season}"], exchange=designs)
        for shop in range(SHOPS):
            common = dict(id=season, shop=str(shop))
            yield dict(type="invoice", **common, lines=bought)
            yield dict(type="report", **common, season=season, lines=leftovers)
            for copies in (1000, shop + 1):
                line = dict(design=f"new-{season}", copies=copies, price=5)
                yield dict(type="order", **common, season=season, lines=[line])
        yield dict(type="withdrawal", design=designs[0])
    for season in map(str, reversed(range(SEASONS))):
        for shop in range(SHOPS):
            line = dict(design=f"new-{season}", copies=shop // 2 + 1, price=5)
            yield dict(type="invoice", id=f"new-{season}", shop=str(shop), order=season, lines=[line])
            # One more copy comes on an invoice that names the wrong order, or none.
            stray = dict(id=f"stray-{season}", shop=str(shop), order="0" if shop % 2 else None)
            yield dict(type="invoice", **stray, lines=[line | dict(copies=1)])
            yield dict(type="link", shop=str(shop), invoice=stray["id"], order=season)
        yield dict(type="close", season=season)


program.write_journal(entries())
posted, at_close = collections.Counter(), collections.Counter()
with subprocess.Popen([os.environ["PROGRAM"], "--json", "journal"], stdout=subprocess.PIPE) as run:
    for line in run.stdout:
        statement = json.loads(line, parse_float=decimal.Decimal)
        sums = at_close if "closed" in statement else posted
        sums[int(statement["shop"])] += statement["change"]
assert run.returncode == 0

# Each design is worth three copies at 6.00. One is a misprint, and the rest need the order.
for shop in range(SHOPS):
    expected = SEASONS * (18 + min(18 * (DESIGNS - 1), 5 * max(shop + 1, shop // 2 + 2)))
    assert posted[shop] == expected, f"shop {shop} got {posted[shop]}, and not {expected}"

# About half of each order was invoiced, and the rest of the credit lapses.
for shop in range(SHOPS):
    kept = posted[shop] + at_close[shop]
    expected = SEASONS * (18 + min(18 * (DESIGNS - 1), 5 * (shop // 2 + 2)))
    assert kept == expected, f"shop {shop} kept {kept}, and not {expected}"
