// Decides the next move from what the custodian holds. It remembers nothing, so resuming a run is
// no different from continuing one.
import ./assets { Quantity, exact_coverage }
import ./groups { Tally }
import ./plans { Line, Plan, counted_coverage, is_enough }

pub type Kind = post | recall
pub data Move { kind: Kind, asset: Text, quantity: Quantity }

pub fn Move.describe(self) -> Text { "{@kind} {@quantity.with_commas()} {@asset}" }

// What the custodian holds of each asset. It may leave out an asset that it has none of.
pub type Held = Map<Text, Quantity>

// Why the plan can't go on from what the custodian holds.
pub type Mismatch = unexpected(asset: Text, quantity: Quantity) | short(coverage: i128)

pub fn held_of(held: Held, asset: Str) -> Quantity { held.get(asset) else 0 }

pub spec fn held_after(held: Held, move: Move, asset: Str) -> Int {
  before = held_of(held, asset)
  if asset != move.asset { return before }
  if move.kind is :post { before + move.quantity } else { before - move.quantity }
}

spec fn coverage_after(plan: Plan, held: Held, move: Move) -> Int {
  counted_coverage(plan.lines, plan.limits, line => held_after(held, move, line.asset))
}

// Any move leaves 102% or more, and a recall leaves the plan's aim or more.
pub spec fn is_covered_after(plan: Plan, held: Held, move: Move) -> Bool {
  is_enough(coverage_after(plan, held, move), plan.requirement)
    and (move.kind is :post or coverage_after(plan, held, move) >= plan.aim.units)
}

// The move takes one asset from where the plan found it to where the plan wants it.
pub spec fn is_planned(plan: Plan, held: Held, move: Move) -> Bool {
  move.quantity > 0 and any line in plan.lines {
    line.asset == move.asset
      and held_of(held, line.asset) == line.posted
      and held_after(held, move, line.asset) == line.proposed
  }
}

// The line's recall is still to be made, and would leave coverage at the aim or more.
spec fn is_recall_due(plan: Plan, held: Held, due: Line) -> Bool {
  held_of(held, due.asset) > due.proposed and coverage_once_moved(plan, held, due) >= plan.aim.units
}

spec fn coverage_once_moved(plan: Plan, held: Held, moved: Line) -> Int {
  counted_coverage(plan.lines, plan.limits, line => held_once_moved(held, moved, line))
}

spec fn held_once_moved(held: Held, moved: Line, line: Line) -> Int {
  if line.asset == moved.asset { moved.proposed } else { held_of(held, line.asset) }
}

pub spec fn is_finished(plan: Plan, held: Held) -> Bool {
  every line in plan.lines { held_of(held, line.asset) == line.proposed }
}

// Returns none once the plan is finished. A recall goes as soon as it would leave the plan's aim
// covered, so that a run which stops halfway has made some of its saving, and spent no buffer.
pub fn next_move(plan: Plan, held: Held) -> Move? {
  claim if succeeds and result is some(move) { is_covered_after(plan, held, move) }
  claim if succeeds and result is some(move) { is_planned(plan, held, move) }
  claim if succeeds { (result is none) == is_finished(plan, held) }

  // No post goes ahead of a recall that's due.
  claim if succeeds and result is some(move) and move.kind is :post {
    every line in plan.lines { not is_recall_due(plan, held, line) }
  }

  // Whatever the aim, an account is called short only under 102%.
  claim if fails Mismatch.short(coverage) {
    coverage == counted_coverage(plan.lines, plan.limits, line => held_of(held, line.asset))
      and not is_enough(coverage, plan.requirement)
  }

  check_belongs_to(plan, held)
  tally = held_tally(plan, held)
  if tally.coverage < assets.coverage_floor(plan.requirement) {
    fail Mismatch.short(tally.coverage)
  }

  for at, line in plan.lines {
    invariant every passed in plan.lines[..at] { not is_recall_due(plan, held, passed) }

    if held_of(held, line.asset) <= line.proposed { continue }
    proof moves_one_line(plan, held, at)
    spare = tally.spare(line.group, plan.aim.units)
    if line.terms.coverage(line.posted) - line.terms.coverage(line.proposed) <= spare {
      move = Move { kind: :recall, asset: line.asset, quantity: line.posted - line.proposed }
      prove coverage_after(plan, held, move) == coverage_once_moved(plan, held, line)
      return move
    }
  }

  for at, line in plan.lines {
    if held_of(held, line.asset) < line.proposed {
      move = Move { kind: :post, asset: line.asset, quantity: line.proposed - line.posted }
      proof plans.more_never_covers_less(
        plan.lines,
        each => held_of(held, each.asset),
        each => held_after(held, move, each.asset),
        plan.limits,
      )

      return move
    }
  }

  proof no_recall_is_stranded(plan, held)
  none
}

// No two lines are for the same asset, so a move changes only one term of one group's value.
proof fn moves_one_line(plan: Plan, held: Held, at: Int) {
  require 0 <= at < plan.lines.size

  spec moved = plan.lines[at]
  spec value = plans.group_value(plan.lines, moved.group, line => held_of(held, line.asset))
  spec change = exact_coverage(moved.terms, moved.proposed)
    - exact_coverage(moved.terms, held_of(held, moved.asset))
  claim coverage_once_moved(plan, held, moved)
    == counted_coverage(plan.lines, plan.limits, line => held_of(held, line.asset))
      + groups.gain(plan.limits, moved.group, value, value + change)

  changed = plan.lines[at]
  plans.changes_one_line(
    plan.lines,
    plan.lines,
    line => held_of(held, line.asset),
    line => held_once_moved(held, changed, line),
    plan.limits,
    at,
  )
}

// Once every post is made, any recall leaves at least the proposed set.
proof fn no_recall_is_stranded(plan: Plan, held: Held) {
  require every line in plan.lines { held_of(held, line.asset) >= line.proposed }
  claim is_finished(plan, held) or any line in plan.lines { is_recall_due(plan, held, line) }

  if plan.lines.find_where(line => held_of(held, line.asset) > line.proposed) is some(at) {
    recalled = plan.lines[at]
    plans.more_never_covers_less(
      plan.lines,
      line => line.proposed,
      line => held_once_moved(held, recalled, line),
      plan.limits,
    )
  }
}

// Adds up the coverage of what the custodian holds.
pub fn held_tally(plan: Plan, held: Held) -> Tally {
  claim plans.is_tally_of(result, plan.lines, plan.limits, line => held_of(held, line.asset))

  plans.tally(plan.lines, plan.limits, line => held_of(held, line.asset))
}

// Fails if the account holds anything that the plan's own moves can't explain.
fn check_belongs_to(plan: Plan, held: Held) {
  claim never fails Mismatch.short(_)
  claim if succeeds {
    every line in plan.lines {
      held_of(held, line.asset) == line.posted or held_of(held, line.asset) == line.proposed
    }
  }

  var known = Set<Str>()
  for line in plan.lines {
    quantity = held_of(held, line.asset)
    if quantity != line.posted and quantity != line.proposed {
      fail Mismatch.unexpected(line.asset, quantity)
    }

    known.add(line.asset)
  }

  for asset, quantity in held {
    if quantity > 0 and not known.has(asset) { fail Mismatch.unexpected(asset, quantity) }
  }
}
