"""What the scripts share. They run the built program over real sockets."""
import collections
import csv
import os
import pathlib
import random
import subprocess
import sys
from fractions import Fraction

sample = pathlib.Path(__file__).resolve().parent.parent / "sample"
sys.path.insert(0, str(sample))
import custodian


def program(*arguments, **settings):
    command = [os.environ["PROGRAM"], *map(str, arguments)]
    return subprocess.run(command, env={**os.environ, **settings}, check=True, stdout=subprocess.PIPE, text=True).stdout


def substitute(positions, inventory, requirement, per_second, target=None, limits=None, min_move=None):
    """Proposes and runs a plan, and checks what the custodian saw with exact fractions."""
    plan = f"plan-{requirement}-{target}.json"
    options = ["--target", target, "--limits", limits] if target else []
    options += ["--min-move", min_move] if min_move else []
    proposal = program(
        "propose", positions, inventory, "--requirement", requirement, "--account", "F-1", "--out", plan, *options,
    )
    server = custodian.start(0, positions)
    held = dict(server.held)
    program(
        "run", plan, "--approve", proposal.split()[-1], "--requests", per_second, "--per", "1s", "--timeout", "3s",
        "--settle-time", "1s",
        CUSTODIAN_URL=f"http://127.0.0.1:{server.server_port}", CUSTODIAN_TOKEN="placeholder-token",
        XDG_STATE_HOME=os.getcwd(),
    )
    server.shutdown()

    with open(inventory) as file:
        rows = {row["asset"]: row for row in csv.DictReader(file) if row["asset"] in server.held}

    def coverage(asset):
        share = 1 - Fraction(rows[asset]["haircut_percent"]) / 100
        return held.get(asset, 0) * Fraction(rows[asset]["price"]) * share * 10_000 // 1

    def cost():
        return sum(n * Fraction(rows[a]["price"]) * Fraction(rows[a]["funding_bps"]) for a, n in held.items())

    caps = {}
    if limits:
        with open(limits) as file:
            caps = {row["group"]: requirement * Fraction(row["max_percent"]) * 100 // 1 for row in csv.DictReader(file)}

    cost_before, values = cost(), collections.Counter()
    for asset in held:
        values[rows[asset]["group"]] += coverage(asset)

    for asset, change in server.confirmed.values():
        assert change < 0 or (rows[asset]["eligible"] == "yes" and change <= int(rows[asset]["available"]))
        assert rows[asset]["eligible"] == "no" or abs(change) * Fraction(rows[asset]["price"]) >= (min_move or 0), asset
        values[rows[asset]["group"]] -= coverage(asset)
        held[asset] = held.get(asset, 0) + change
        values[rows[asset]["group"]] += coverage(asset)
        total = sum(min(value, caps.get(group, value)) for group, value in values.items())
        assert held[asset] >= 0 and total >= requirement * 10_200, asset
        assert change > 0 or total >= requirement * (target or 102) * 100, asset

    assert cost() < cost_before
    assert len({move["reference"] for move in server.received}) == len(server.received)
    assert len({asset for asset, _ in server.confirmed.values()}) == len(server.confirmed)
    times = server.arrivals
    assert times[2] - times[1] >= 1, "the wait was ignored"
    assert all(later - earlier >= 1 for earlier, later in zip(times, times[per_second:]))
    return server


def write_largest_sheets():
    rng = random.Random(1)
    with open("positions.csv", "w") as positions, open("inventory.csv", "w") as inventory:
        positions.write("asset,quantity\n" + "".join(f"B{n},1000\n" for n in range(500)))
        inventory.write("asset,price,haircut_percent,funding_bps,available,eligible,group\n")
        for n in range(1_000_000):
            terms = f"{rng.uniform(900, 1100):.6f},{rng.randrange(10)},{rng.uniform(5, 80):.2f}"
            group = "" if n % 7 == 0 else f"G{n % 97}"
            inventory.write(f"B{n},{terms},{rng.randrange(2000)},{'no' if n % 50 == 0 else 'yes'},{group}\n")


def write_largest_limits():
    with open("limits.csv", "w") as limits:
        limits.write("group,max_percent\n" + "".join(f"G{n},{1 + n % 5 / 20:.2f}\n" for n in range(97)))
