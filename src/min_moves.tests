import random
import ./assets { Requirement }
import ./chooser
import ./lots { Account }

// A proposal, in the terms of an `Account`.
data Proposal { set: List<Int>, aim: Int, wanted: Int }

// Draws a requirement that's covered, and a target, and proposes for those.
fn propose_for(account: Account, edit rng: random.Rng) -> Proposal {
  now = account.coverage(account.posted())
  requirement = Requirement.units(now * 5000 * (60 + rng.below(41)) / 102)
  percent = 102 + rng.below(3) * rng.below(15)
  target = assets.Target.units(percent * 1_00)
  plan =
    chooser.propose(requirement, account.lines(), target, account.group_limits(), account.minimum())
  Proposal {
    set: plan.lines.map(line => Int(line.proposed)),
    aim: plan.aim.units.ceil_div(5000),
    wanted: (requirement.units * percent).ceil_div(100 * 5000),
  }
}

test "no swap costs less than the proposal, or reaches a target that it misses, but for rounding" (
  seed: u64,
) {
  var rng = random.new(seed)
  for _ in 0..10 {
    account = lots.draw(edit rng)
    Proposal { set, aim, wanted } = propose_for(account, edit rng)
    expect account.keeps_rules(set, aim)
    for swap in account.swaps(aim) {
      expect account.cost(set) <= account.cost(swap) + account.rounding()
    }

    if aim == wanted { continue }
    for swap in account.swaps(wanted) {
      expect account.cost(swap) + account.rounding() > account.cost(account.posted())
    }
  }
}
