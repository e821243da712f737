// Chooses the set to propose. Finding the very cheapest is a knapsack problem, so the choice is
// greedy, and `Plan.new` checks the result.
import ./assets { Amount, MinMove, Requirement, Target }
import ./exclusions { Exclusions }
import ./greedy
import ./groups { Limits }
import ./min_move_search
import ./min_moves { has_no_small_move }
import ./plans { Line, Lines, Plan, counted_coverage }
import ./ranking { Tranche, are_tranches_of }
import ./sets {
  Goal, adds_only_needed, has_same_facts, is_choice, recalls_all_it_can, total_coverage,
}

// What's posted doesn't cover 102% as it is. `coverage` is in hundredths of a cent.
pub data AlreadyShort { coverage: i128 }

// Returns a plan for the cheapest set that it finds. The lines have to be for different assets,
// their groups have to be in the limits, and their `proposed` is ignored. No eligible asset moves
// by less than `min_move`.
pub fn propose(
  requirement: Requirement,
  lines: Lines,
  target: Target = 102,
  limits: Limits = Map(),
  min_move: MinMove? = none,
) -> Plan {
  claim if succeeds {
    result.requirement == requirement
      and identical(result.limits, limits)
      and has_same_facts(result.lines, lines)
  }

  spec now = counted_coverage(lines, limits, line => line.posted)
  claim succeeds == plans.is_enough(now, requirement)

  // The aim is the target, unless both what's posted and what's proposed fall short of that. Then
  // it's the coverage that the account has now.
  spec asked = assets.target_amount(requirement, target).units
  claim if succeeds {
    result.aim.units
      == if max(now, total_coverage(result.lines, limits)) >= asked { asked } else { now }
  }

  // Nothing is newly posted that the aim doesn't need.
  claim if succeeds { adds_only_needed(result.lines, limits, result.aim.units) }

  claim if succeeds { has_no_small_move(result.lines, min_move) }

  // No recall that the aim allows is left out or cut short, unless it's too small or saves nothing.
  claim if succeeds {
    recalls_all_it_can(result.lines, limits, result.aim.units, min_move)
  }

  coverage = plans.posted_tally(lines, limits).coverage
  if coverage < assets.coverage_floor(requirement) { fail AlreadyShort { coverage } }

  wanted = assets.target_amount(requirement, target)
  aims = Aims { wanted: wanted.units, now: coverage }
  tranches = ranking.tranches_by_cost(lines)
  var chosen = plain_set(lines, tranches, limits, aims)
  if min_move is some(least) and not min_moves.is_met_by(chosen, least) {
    chosen = set_with_minimum(lines, tranches, limits, aims, least, plain: chosen)
  }

  is_reached = plans.proposed_tally(chosen, limits).coverage >= wanted.units
  aim = if is_reached { wanted } else { Amount.units(Int(coverage)) }
  Plan(requirement, chosen, aim, limits) catch flaw {
    panic("the chosen set is wrong: {flaw.message()}")
  }
}

// A set aims for the coverage that's `wanted`, or failing that, for what the account has `now`.
data Aims { wanted: i128, now: i128 }

spec fn Aims.met_by(self, set: [Line], limits: Limits) -> i128 {
  if total_coverage(set, limits) >= @wanted { @wanted } else { @now }
}

fn Aims.try_each(self, choose: fn(i128) -> List<Line>?) -> List<Line> {
  choose(@wanted)
    else choose(min(@now, @wanted))
    else panic("what's posted covers as much as it does now, for no more")
}

// The set that's chosen with no minimum move.
fn plain_set(lines: [Line], tranches: [Tranche], limits: Limits, aims: Aims) -> List<Line> {
  proved require are_tranches_of(tranches, lines)
  claim is_choice(result, lines, Goal { limits, aim: aims.met_by(result, limits) })

  aims.try_each(aim => greedy.choose(lines, tranches, Goal { limits, aim }, Exclusions()))
}

fn set_with_minimum(
  lines: [Line],
  tranches: [Tranche],
  limits: Limits,
  aims: Aims,
  min_move: MinMove,
  plain: [Line],
) -> List<Line> {
  proved require are_tranches_of(tranches, lines)
  claim is_choice(result, lines, Goal { limits, aim: aims.met_by(result, limits), min_move })

  aims.try_each(
    aim => min_move_search.choose(lines, tranches, Goal { limits, aim, min_move }, plain)
  )
}

// A minimum changes nothing in a proposal that has no smaller move.
pub proof fn keeps_large_moves(
  requirement: Requirement,
  lines: Lines,
  target: Target,
  limits: Limits,
  min_move: MinMove?,
) {
  claim if propose(requirement, lines, target, limits) returns plain
      and propose(requirement, lines, target, limits, min_move) returns plan
      and has_no_small_move(plain.lines, min_move) {
    plan.lines == plain.lines and plan.aim == plain.aim
  }
}
