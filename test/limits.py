#!/usr/bin/env python3
# Runs the built program with limits on the sample, with a target and without.
import sys

sys.dont_write_bytecode = True
from checks import Inputs, propose_run_and_audit, sample

inputs = Inputs(sample / "positions.csv", sample / "inventory.csv", 10_000_000, 105, sample / "limits.csv")
server = propose_run_and_audit(inputs, per_second=5)
assert server.held == {"USD": 251_670, "CORP-2031": 4700, "UST-2029": 5000, "UST-2036": 1218}, server.held

# Without the limits, this would post all 4,000 of UST-2036.
inputs.target = None
server = propose_run_and_audit(inputs, per_second=5)
assert server.held["UST-2036"] == 1218, server.held
