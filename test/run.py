#!/usr/bin/env python3
# Runs the built program on the sample, and then on the largest inventory.
import sys

sys.dont_write_bytecode = True
from checks import Inputs, propose_run_and_audit, sample, write_largest_sheets

server = propose_run_and_audit(Inputs(sample / "positions.csv", sample / "inventory.csv", 10_000_000), per_second=5)
assert server.held == {"USD": 91, "CORP-2031": 1806, "UST-2029": 5000, "UST-2036": 4000}, server.held

write_largest_sheets()
server = propose_run_and_audit(Inputs("positions.csv", "inventory.csv", 440_000_000), per_second=500)
assert len(server.confirmed) > 900, len(server.confirmed)
