#!/usr/bin/env python3
# Runs the built program with a target and limits: on the sample, and then on the largest inventory.
import sys

sys.dont_write_bytecode = True
from checks import sample, substitute, write_largest_limits, write_largest_sheets

server = substitute(sample / "positions.csv", sample / "inventory.csv", 10_000_000, 5, 105, sample / "limits.csv")
assert server.held == {"USD": 251_670, "CORP-2031": 4700, "UST-2029": 5000, "UST-2036": 1218}, server.held

write_largest_sheets()
write_largest_limits()
server = substitute("positions.csv", "inventory.csv", 420_000_000, per_second=500, target=110, limits="limits.csv")
assert len(server.confirmed) > 900, len(server.confirmed)
