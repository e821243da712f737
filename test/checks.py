"""What the scripts share. They run the built program over real sockets."""
import collections
import csv
import dataclasses
import os
import pathlib
import random
import subprocess
import sys
from fractions import Fraction

sample = pathlib.Path(__file__).resolve().parent.parent / "sample"
sys.path.insert(0, str(sample))
import custodian


def program(*arguments, **settings):
    command = [os.environ["PROGRAM"], *map(str, arguments)]
    return subprocess.run(command, env={**os.environ, **settings}, check=True, stdout=subprocess.PIPE, text=True).stdout


@dataclasses.dataclass
class Inputs:
    """What the analyst gives `propose`. The sheets are paths."""
    positions: os.PathLike | str
    inventory: os.PathLike | str
    requirement: int
    target: int | None = None
    limits: os.PathLike | str | None = None
    min_move: int | None = None


def propose(inputs, out=None):
    """Returns the report."""
    options = {"--target": inputs.target, "--limits": inputs.limits, "--min-move": inputs.min_move, "--out": out}
    given = [word for name, value in options.items() if value is not None for word in (name, value)]
    return program(
        "propose", inputs.positions, inputs.inventory, "--requirement", inputs.requirement, "--account", "F-1", *given,
    )


def run(plan, code, positions, per_second):
    """Runs the plan against a pretend custodian that holds these positions, and returns that custodian."""
    server = custodian.start(0, positions)
    program(
        "run", plan, "--approve", code, "--requests", per_second, "--per", "1s", "--timeout", "3s",
        "--settle-time", "1s",
        CUSTODIAN_URL=f"http://127.0.0.1:{server.server_port}", CUSTODIAN_TOKEN="placeholder-token",
        XDG_STATE_HOME=os.getcwd(),
    )
    server.shutdown()
    return server


def read_sheet(path):
    with open(path) as file:
        yield from csv.DictReader(file)


def audit_moves(server, inputs):
    """Replays the moves that the custodian confirmed, and checks each with exact fractions."""
    held = {row["asset"]: int(row["quantity"]) for row in read_sheet(inputs.positions)}
    rows = {row["asset"]: row for row in read_sheet(inputs.inventory) if row["asset"] in server.held}
    limit_rows = read_sheet(inputs.limits) if inputs.limits else []
    caps = {row["group"]: inputs.requirement * Fraction(row["max_percent"]) * 100 // 1 for row in limit_rows}

    def coverage(asset):
        share = 1 - Fraction(rows[asset]["haircut_percent"]) / 100
        return held.get(asset, 0) * Fraction(rows[asset]["price"]) * share * 10_000 // 1

    def cost():
        return sum(n * Fraction(rows[a]["price"]) * Fraction(rows[a]["funding_bps"]) for a, n in held.items())

    cost_before, values = cost(), collections.Counter()
    for asset in held:
        values[rows[asset]["group"]] += coverage(asset)

    for asset, change in server.confirmed.values():
        row = rows[asset]
        assert change < 0 or (row["eligible"] == "yes" and change <= int(row["available"]))
        assert row["eligible"] == "no" or abs(change) * Fraction(row["price"]) >= (inputs.min_move or 0), asset
        values[row["group"]] -= coverage(asset)
        held[asset] = held.get(asset, 0) + change
        values[row["group"]] += coverage(asset)
        total = sum(min(value, caps.get(group, value)) for group, value in values.items())
        assert held[asset] >= 0 and total >= inputs.requirement * 10_200, asset
        assert change > 0 or total >= inputs.requirement * (inputs.target or 102) * 100, asset

    assert cost() < cost_before


def audit_requests(server, per_second):
    """Checks that nothing was sent or made twice, and that the requests were paced."""
    assert len({move["reference"] for move in server.received}) == len(server.received)
    assert len({asset for asset, _ in server.confirmed.values()}) == len(server.confirmed)
    times = server.arrivals
    assert times[2] - times[1] >= 1, "the wait was ignored"
    assert all(later - earlier >= 1 for earlier, later in zip(times, times[per_second:]))


def propose_run_and_audit(inputs, per_second):
    """Returns the custodian, for the script's own checks."""
    code = propose(inputs, out="plan.json").split()[-1]
    server = run("plan.json", code, inputs.positions, per_second)
    os.remove("plan.json")
    audit_moves(server, inputs)
    audit_requests(server, per_second)
    return server


def write_largest_sheets():
    rng = random.Random(1)
    with open("positions.csv", "w") as positions, open("inventory.csv", "w") as inventory:
        positions.write("asset,quantity\n" + "".join(f"B{n},1000\n" for n in range(500)))
        inventory.write("asset,price,haircut_percent,funding_bps,available,eligible,group\n")
        for n in range(1_000_000):
            terms = f"{rng.uniform(900, 1100):.6f},{rng.randrange(10)},{rng.uniform(5, 80):.2f}"
            group = "" if n % 7 == 0 else f"G{n % 97}"
            inventory.write(f"B{n},{terms},{rng.randrange(2000)},{'no' if n % 50 == 0 else 'yes'},{group}\n")


def write_largest_limits():
    with open("limits.csv", "w") as limits:
        limits.write("group,max_percent\n" + "".join(f"G{n},{1 + n % 5 / 20:.2f}\n" for n in range(97)))
