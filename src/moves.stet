// Decides the next move from what the custodian holds. It remembers nothing, so resuming a run is
// no different from continuing one.
import ./assets { Quantity, exact_coverage }
import ./groups { Tally }
import ./plans { Line, Plan, counted_coverage, is_enough }

pub type Kind = post | recall
pub data Move { kind: Kind, asset: Text, quantity: Quantity }

pub fn Move.describe(self) -> Text { "{@kind} {@quantity.with_commas()} {@asset}" }

// What the custodian holds of each asset. It may leave out an asset that it has none of.
pub type Held = Map<Text, Quantity>

// Why the plan can't go on from what the custodian holds.
pub type Mismatch = unexpected(asset: Text, quantity: Quantity) | short(coverage: i128)

pub fn held_of(held: Held, asset: Str) -> Quantity { held.get(asset) else 0 }

pub spec fn held_after(held: Held, move: Move, asset: Str) -> Int {
  before = held_of(held, asset)
  if asset != move.asset { return before }
  if move.kind is :post { before + move.quantity } else { before - move.quantity }
}

spec fn coverage_after(plan: Plan, held: Held, move: Move) -> Int {
  counted_coverage(plan.lines, plan.limits, line => held_after(held, move, line.asset))
}

// Any move leaves 102% or more, and a recall leaves the plan's aim or more.
pub spec fn is_covered_after(plan: Plan, held: Held, move: Move) -> Bool {
  is_enough(coverage_after(plan, held, move), plan.requirement)
    and (move.kind is :post or coverage_after(plan, held, move) >= plan.aim.units)
}

// The move takes one asset from where the plan found it to where the plan wants it.
pub spec fn is_planned(plan: Plan, held: Held, move: Move) -> Bool {
  move.quantity > 0 and any line in plan.lines {
    line.asset == move.asset
      and held_of(held, line.asset) == line.posted
      and held_after(held, move, line.asset) == line.proposed
  }
}

pub spec fn is_finished(plan: Plan, held: Held) -> Bool {
  every line in plan.lines { held_of(held, line.asset) == line.proposed }
}

// Returns none once the plan is finished. A recall goes as soon as it would leave the plan's aim
// covered, so that a run which stops halfway has made some of its saving, and spent no buffer.
pub fn next_move(plan: Plan, held: Held) -> Move? {
  claim if succeeds and result is some(move) { is_covered_after(plan, held, move) }
  claim if succeeds and result is some(move) { is_planned(plan, held, move) }
  claim if succeeds { (result is none) == is_finished(plan, held) }

  check_belongs_to(plan, held)
  tally = held_tally(plan, held)
  if tally.coverage < assets.coverage_floor(plan.requirement) {
    fail Mismatch.short(tally.coverage)
  }

  for at, line in plan.lines {
    if held_of(held, line.asset) <= line.proposed { continue }
    spare = tally.spare(line.group, plan.aim.units)
    if line.terms.coverage(line.posted) - line.terms.coverage(line.proposed) <= spare {
      move = Move { kind: :recall, asset: line.asset, quantity: line.posted - line.proposed }
      proof changes_one_line(plan, held, move, at)
      return move
    }
  }

  for at, line in plan.lines {
    if held_of(held, line.asset) < line.proposed {
      move = Move { kind: :post, asset: line.asset, quantity: line.proposed - line.posted }
      proof changes_one_line(plan, held, move, at)
      return move
    }
  }

  none
}

// No two lines are for the same asset, so a move changes only one term of one group's value.
proof fn changes_one_line(plan: Plan, held: Held, move: Move, at: Int) {
  require 0 <= at < plan.lines.size and plan.lines[at].asset == move.asset

  spec moved = plan.lines[at]
  spec change = exact_coverage(moved.terms, held_after(held, move, move.asset))
    - exact_coverage(moved.terms, held_of(held, move.asset))
  claim every group: groups.Group? {
    plans.group_value(plan.lines, group, line => held_after(held, move, line.asset))
      == plans.group_value(plan.lines, group, line => held_of(held, line.asset))
        + if group == moved.group { change } else { 0 }
  }
}

// Adds up the coverage of what the custodian holds.
pub fn held_tally(plan: Plan, held: Held) -> Tally {
  claim result.coverage
    == counted_coverage(plan.lines, plan.limits, line => held_of(held, line.asset))

  plans.tally(plan.lines, plan.limits, line => held_of(held, line.asset))
}

// Fails if the account holds anything that the plan's own moves can't explain.
fn check_belongs_to(plan: Plan, held: Held) {
  claim if succeeds {
    every line in plan.lines {
      held_of(held, line.asset) == line.posted or held_of(held, line.asset) == line.proposed
    }
  }

  var known = Set<Str>()
  for line in plan.lines {
    quantity = held_of(held, line.asset)
    if quantity != line.posted and quantity != line.proposed {
      fail Mismatch.unexpected(line.asset, quantity)
    }

    known.add(line.asset)
  }

  for asset, quantity in held {
    if quantity > 0 and not known.has(asset) { fail Mismatch.unexpected(asset, quantity) }
  }
}
