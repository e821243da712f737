#!/usr/bin/env python3
# Runs the built program with a target and limits, on the largest inventory.
import sys

sys.dont_write_bytecode = True
from checks import Inputs, propose_run_and_audit, write_largest_limits, write_largest_sheets

write_largest_sheets()
write_largest_limits()
inputs = Inputs("positions.csv", "inventory.csv", 420_000_000, target=110, limits="limits.csv")
server = propose_run_and_audit(inputs, per_second=500)
assert len(server.confirmed) > 900, len(server.confirmed)
