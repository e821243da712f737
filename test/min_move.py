#!/usr/bin/env python3
# Runs the built program with a minimum move, a target and limits, on the largest inventory.
import sys

sys.dont_write_bytecode = True
from checks import substitute, write_largest_limits, write_largest_sheets

write_largest_sheets()
write_largest_limits()
server = substitute(
    "positions.csv", "inventory.csv", 420_000_000, per_second=500, target=110, limits="limits.csv", min_move=500_000,
)
assert len(server.confirmed) > 700, len(server.confirmed)
