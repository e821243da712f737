#!/usr/bin/env python3
# Proposes for the largest sheets in which leaving out one small move only makes another. Leaving
# them out one at a time would take hours.
import sys

sys.dont_write_bytecode = True
from checks import Inputs, propose


def moves(rows, requirement, min_move):
    """Each row has an asset's price, its funding rate, and how much is posted and available."""
    assert len(rows) == 1_000_000
    with open("positions.csv", "w") as positions, open("inventory.csv", "w") as inventory:
        positions.write("asset,quantity\n")
        inventory.write("asset,price,haircut_percent,funding_bps,available,eligible\n")
        for n, (price, funding, posted, available) in enumerate(rows):
            if posted:
                positions.write(f"B{n},{posted}\n")
            inventory.write(f"B{n},{price},0,{funding},{available},yes\n")

    report = propose(Inputs("positions.csv", "inventory.csv", requirement, min_move=min_move))
    return [line.split()[:3] for line in report.split("\n\n")[0].splitlines()[1:]]


# A bond leaves a gap of 110, which each of the other assets offers to fill.
rows = [(1, 60, 1_000_110, 0), (1_000_000, 20, 0, 1)] + [(1, 5, 0, 200)] * 3000 + [(1, 59, 0, 200)] * 996_998
assert moves(rows, 980_500, 200) == [["recall", "B0", "1,000,000"], ["post", "B1", "1"]]

# Every move has to be of exactly 100, so any post would come with 30 units that aren't needed.
rows = [(1, 40, 100, 0), (1, 10, 0, 100)] * 500_000
assert [(kind, quantity) for kind, _, quantity in moves(rows, 49_018_500, 100)] == [("recall", "100")] * 11
