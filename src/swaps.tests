import random
import ./accounts { dollar }

test "a swap is found whenever there is one, and is within one posted unit of the best" (
  seed: u64,
) {
  var rng = random.new(seed)
  for _ in 0..10 {
    account = accounts.draw(edit rng)
    aim = max(account.coverage(account.posted()) + (rng.below(41) - 20) * dollar / 2, 0)
    found = cheapest(account.lines(), account.group_limits(), aim, account.minimum())

    // Every swap is tried, so one that's missing from these breaks a rule.
    all = account.swaps(aim)
    swap = found else {
      expect all.is_empty()
      continue
    }

    var set = account.eligible_posted()
    for change in swap.changes() { set[change.at] = change.quantity }
    expect all.has(set)
    for other in all {
      var unit_cost = 0
      for at, lot in account.lots {
        if other[at] > lot.posted { unit_cost = lot.unit_cost() }
      }

      expect account.cost(set) - account.cost(other) < max(unit_cost, 1)
    }
  }
}
