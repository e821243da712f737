// Chooses the set to propose. Finding the very cheapest is a knapsack problem, so this fills the
// requirement greedily, and `Plan.new` checks the result.
import ./assets { Amount, Quantity, Requirement, Target }
import ./plans { Line, Lines, Plan }

// What's posted doesn't cover 102% as it is. `coverage` is in hundredths of a cent.
pub data AlreadyShort { coverage: i128 }

// Part of one line's units: those that bring its proposed quantity from `above` up to `up_to`.
data Tranche { line: Size, above: Quantity, up_to: Quantity }

// Choosing changes nothing in the lines but what they propose.
spec fn has_same_facts(chosen: [Line], given: [Line]) -> Bool {
  chosen.size == given.size and every at, line in chosen {
    line.asset == given[at].asset
      and line.terms == given[at].terms
      and line.posted == given[at].posted
      and line.available == given[at].available
  }
}

// The line adds nothing to what's posted, or the set can't spare even one of its units.
spec fn adds_only_needed(line: Line, spare: Int) -> Bool {
  line.proposed <= line.posted
    or assets.exact_coverage(line.terms, line.proposed)
        - assets.exact_coverage(line.terms, line.proposed - 1)
      > spare
}

spec fn total_coverage(lines: [Line]) -> Int {
  lines.sum(line => assets.exact_coverage(line.terms, line.proposed))
}

// Returns a plan for the cheapest set that it finds. The lines have to be for different assets, and
// their `proposed` is ignored.
pub fn propose(requirement: Requirement, lines: Lines, target: Target = 102) -> Plan {
  claim if succeeds {
    result.requirement == requirement and has_same_facts(result.lines, lines)
  }

  claim succeeds == plans.is_enough(
    lines.sum(line => assets.exact_coverage(line.terms, line.posted)),
    requirement,
  )

  // The aim is the target, unless both what's posted and what's proposed fall short of that. Then
  // it's the coverage that the account has now.
  spec now = lines.sum(line => assets.exact_coverage(line.terms, line.posted))
  spec asked = assets.target_amount(requirement, target).units
  claim if succeeds {
    result.aim.units == if max(now, total_coverage(result.lines)) >= asked { asked } else { now }
  }

  // Nothing is newly posted that the aim doesn't need.
  claim if succeeds {
    every line in result.lines {
      adds_only_needed(line, total_coverage(result.lines) - result.aim.units)
    }
  }

  coverage = plans.posted_tally(lines, Map()).coverage
  if coverage < assets.coverage_floor(requirement) { fail AlreadyShort { coverage } }

  wanted = assets.target_amount(requirement, target)
  chosen = cheapest_set(lines, wanted.units)
    else cheapest_set(lines, coverage)
    else panic("what's posted covers as much as it does now, for no more")

  // A set that was chosen for today's coverage may reach the target anyway, with a large unit.
  is_reached = plans.proposed_tally(chosen, Map()).coverage >= wanted.units
  aim = if is_reached { wanted } else { Amount.units(Int(coverage)) }
  Plan(requirement, chosen, aim) catch flaw { panic("the chosen set is wrong: {flaw.message()}") }
}

// Returns none if it finds no set that reaches the aim at today's cost or less.
fn cheapest_set(lines: [Line], aim: i128) -> List<Line>? {
  claim if result is some(set) { has_same_facts(set, lines) and total_coverage(set) >= aim }
  claim if result is some(set) {
    every line in set { adds_only_needed(line, total_coverage(set) - aim) }
  }

  // One set starts from the eligible part of what's posted. It wins a tie, to save needless moves.
  eligible = with_proposed(lines, line => line.terms.is_eligible)
  kept = without_excess(try cheapest_first(eligible, aim), aim)

  // The other starts from what's free to fund, since recalling that would save nothing.
  free = with_proposed(lines, line => line.terms.is_eligible and line.terms.funding == 0)
  filled = without_excess(try cheapest_first(free, aim), aim)

  chosen = if plans.proposed_cost(filled) < plans.proposed_cost(kept) { filled } else { kept }
  if plans.proposed_cost(chosen) <= plans.posted_cost(lines) { chosen } else { none }
}

// Proposes what's posted for the lines that `is_kept` accepts, and nothing for the others.
fn with_proposed(lines: [Line], is_kept: fn(Line) -> Bool) -> List<Line> {
  lines.map(line => Line { ..line, proposed: if is_kept(line) { line.posted } else { 0 } })
}

fn counts(line: Line) -> Bool { line.terms.price > 0 and line.terms.counted_share() > 0 }

// Returns a key that orders lines by the cost of a dollar of coverage, in which the price cancels
// out. Two different ratios differ by at least 1 in 10^8, so scaling by that keeps them apart.
fn unit_cost(line: Line) -> Int {
  require line.terms.counted_share() > 0

  line.terms.funding.units * 100_000_000 / line.terms.counted_share()
}

// Among equally cheap units, those that are already posted come first.
fn tranches_by_cost(lines: [Line]) -> List<Tranche> {
  claim every tranche in result {
    tranche.line < lines.size
      and counts(lines[tranche.line])
      and tranche.above <= lines[tranche.line].posted
  }

  claim every at, line in lines {
    not counts(line) or any tranche in result { tranche.line == at }
  }

  var posted = List<Tranche>(), idle = List<Tranche>()
  for at, line in lines {
    if not counts(line) { continue }
    posted.push(Tranche { line: at, above: 0, up_to: line.posted })
    idle.push(Tranche { line: at, above: line.posted, up_to: line.posted + line.available })
  }

  (posted + idle).sorted_by(tranche => unit_cost(lines[tranche.line]))
}

// Adds to what the lines propose. It takes units from the cheapest up, always stopping short of the
// aim, and notes each place where one more unit would reach it. The cheapest of those is the
// result. So a large unit isn't posted to fill a small gap that some dearer but smaller unit fills
// for less. Returns none if all the units together fall short.
fn cheapest_first(take lines: List<Line>, aim: i128) -> List<Line>? {
  proved require every line in lines { line.proposed <= line.posted }
  claim if result is some(set) {
    has_same_facts(set, old lines)
      and every line in set { counts(line) or line.proposed <= line.posted }
  }

  var gap = aim - plans.proposed_tally(lines, Map()).coverage, cost: i128 = 0
  if gap <= 0 { return lines }

  var taken = List<Tranche>(), best: Finish? = none
  var quantities = lines.map(line => line.proposed)
  for tranche in tranches_by_cost(lines) {
    invariant every done in taken { done.line < lines.size and counts(lines[done.line]) }

    terms = lines[tranche.line].terms
    before = quantities[tranche.line]
    most = terms.most_units_under(gap + terms.coverage(before))
    after = Quantity(min(most, i128(tranche.up_to)))
    gap -= terms.coverage(after) - terms.coverage(before)
    cost += terms.cost(after) - terms.cost(before)
    quantities[tranche.line] = after
    taken.push(Tranche { ..tranche, up_to: after })

    if after < tranche.up_to {
      finish = Finish { tranche_count: taken.size, cost: cost + terms.cost(1) }
      if not (best is some(earlier) and earlier.cost <= finish.cost) { best = finish }
    }
  }

  finish = try best
  for tranche in taken[..finish.tranche_count] {
    invariant every line in lines { counts(line) or line.proposed <= line.posted }

    lines[tranche.line].proposed = tranche.up_to
  }

  lines[taken[finish.tranche_count - 1].line].proposed += 1
  lines
}

// A way to reach the aim: the first tranches that were taken, and one more unit of the last.
data Finish { tranche_count: Size, cost: i128 }

// Drops the units that aren't needed to reach the aim, the dearest first. Among equally dear
// units, the lowest row goes first, and those that are already posted go last.
fn without_excess(take lines: List<Line>, aim: i128) -> List<Line> {
  proved require every line in lines { counts(line) or line.proposed <= line.posted }
  claim has_same_facts(result, old lines)
  claim every line in result { adds_only_needed(line, total_coverage(result) - aim) }

  var excess = plans.proposed_tally(lines, Map()).coverage - aim
  for edit line in lines {
    if line.terms.cost(1) > 0 and not counts(line) { line.proposed = 0 }
  }

  tranches = tranches_by_cost(lines)
  for at, tranche in reverse tranches {
    invariant excess == total_coverage(lines) - aim
    invariant every line in lines { counts(line) or line.proposed <= line.posted }
    invariant every done in tranches[at..] {
      lines[done.line].proposed <= lines[done.line].posted
        or (excess >= 0 and adds_only_needed(lines[done.line], excess))
    }

    edit line = lines[tranche.line]

    // Recalling what's free to fund would save nothing.
    least = if line.terms.cost(1) == 0 { line.posted } else { tranche.above }
    if line.proposed <= least { continue }
    needed = line.terms.coverage(line.proposed) - excess
    fewest = if needed > 0 { Quantity(line.terms.most_units_under(needed) + 1) } else { 0 }
    line.proposed = max(fewest, least)
    excess = line.terms.coverage(line.proposed) - needed
  }

  lines
}
