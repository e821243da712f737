// Chooses the set to propose. Finding the very cheapest is a knapsack problem, so this fills the
// requirement greedily, and `Plan.new` checks the result.
import ./assets { Quantity, Requirement }
import ./plans { Line, Lines, Plan }

// What's posted doesn't cover 102% as it is. `coverage` is in hundredths of a cent.
pub data AlreadyShort { coverage: i128 }

// Part of one line's units: those that bring its proposed quantity from `above` up to `up_to`.
data Tranche { line: Size, above: Quantity, up_to: Quantity }

// Choosing changes nothing in the lines but what they propose.
spec fn has_same_facts(chosen: [Line], given: [Line]) -> Bool {
  chosen.size == given.size and every at, line in chosen {
    line.asset == given[at].asset
      and line.terms == given[at].terms
      and line.posted == given[at].posted
      and line.available == given[at].available
  }
}

// The line adds nothing to what's posted, or the set can't spare even one of its units.
spec fn adds_only_needed(line: Line, spare: Int) -> Bool {
  line.proposed <= line.posted
    or assets.exact_coverage(line.terms, line.proposed)
        - assets.exact_coverage(line.terms, line.proposed - 1)
      > spare
}

spec fn total_coverage(lines: [Line]) -> Int {
  lines.sum(line => assets.exact_coverage(line.terms, line.proposed))
}

// Returns a plan for the cheapest set that it finds. The lines have to be for different assets, and
// their `proposed` is ignored.
pub fn propose(requirement: Requirement, lines: Lines) -> Plan {
  claim if succeeds {
    result.requirement == requirement and has_same_facts(result.lines, lines)
  }

  claim succeeds == plans.is_enough(
    lines.sum(line => assets.exact_coverage(line.terms, line.posted)),
    requirement,
  )

  // Nothing is newly posted that 102% doesn't need.
  claim if succeeds {
    every line in result.lines {
      adds_only_needed(line, total_coverage(result.lines) - assets.coverage_floor(requirement))
    }
  }

  floor = assets.coverage_floor(requirement)
  coverage = plans.posted_coverage(lines)
  if coverage < floor { fail AlreadyShort { coverage } }

  // The eligible part of what's posted always makes a plan. It wins a tie, to save needless moves.
  kept = without_excess(with_proposed(lines, line => line.terms.is_eligible), floor)
  filled = without_excess(cheapest_first(lines, floor), floor)
  chosen = if plans.proposed_cost(filled) < plans.proposed_cost(kept) { filled } else { kept }
  Plan(requirement, chosen) catch flaw { panic("the chosen set is wrong: {flaw.message()}") }
}

// Proposes what's posted for the lines that `is_kept` accepts, and nothing for the others.
fn with_proposed(lines: [Line], is_kept: fn(Line) -> Bool) -> List<Line> {
  lines.map(line => Line { ..line, proposed: if is_kept(line) { line.posted } else { 0 } })
}

fn counts(line: Line) -> Bool { line.terms.price > 0 and line.terms.counted_share() > 0 }

// Returns a key that orders lines by the cost of a dollar of coverage, in which the price cancels
// out. Two different ratios differ by at least 1 in 10^8, so scaling by that keeps them apart.
fn unit_cost(line: Line) -> Int {
  require line.terms.counted_share() > 0

  line.terms.funding.units * 100_000_000 / line.terms.counted_share()
}

// Among equally cheap units, those that are already posted come first.
fn tranches_by_cost(lines: [Line]) -> List<Tranche> {
  claim every tranche in result {
    tranche.line < lines.size
      and counts(lines[tranche.line])
      and tranche.above <= lines[tranche.line].posted
  }

  claim every at, line in lines {
    not counts(line) or any tranche in result { tranche.line == at }
  }

  var posted = List<Tranche>(), idle = List<Tranche>()
  for at, line in lines {
    if not counts(line) { continue }
    posted.push(Tranche { line: at, above: 0, up_to: line.posted })
    idle.push(Tranche { line: at, above: line.posted, up_to: line.posted + line.available })
  }

  (posted + idle).sorted_by(tranche => unit_cost(lines[tranche.line]))
}

// Takes units from the cheapest up, always stopping short of the floor, and notes each place where
// one more unit would reach it. The cheapest of those is the result. So a large unit isn't posted
// to fill a small gap that some dearer but smaller unit fills for less.
fn cheapest_first(lines: [Line], floor: i128) -> List<Line> {
  claim has_same_facts(result, lines)
  claim every line in result { counts(line) or line.proposed <= line.posted }

  // Recalling what's free to fund would save nothing.
  var chosen = with_proposed(lines, line => line.terms.is_eligible and line.terms.funding == 0)
  var gap = floor - plans.proposed_coverage(chosen), cost: i128 = 0
  if gap <= 0 { return chosen }

  var taken = List<Tranche>(), best: Finish? = none
  var quantities = chosen.map(line => line.proposed)
  for tranche in tranches_by_cost(lines) {
    invariant every done in taken { done.line < lines.size and counts(lines[done.line]) }

    terms = lines[tranche.line].terms
    before = quantities[tranche.line]
    most = terms.most_units_under(gap + terms.coverage(before))
    after = Quantity(min(most, i128(tranche.up_to)))
    gap -= terms.coverage(after) - terms.coverage(before)
    cost += terms.cost(after) - terms.cost(before)
    quantities[tranche.line] = after
    taken.push(Tranche { ..tranche, up_to: after })

    if after < tranche.up_to {
      finish = Finish { tranche_count: taken.size, cost: cost + terms.cost(1) }
      if not (best is some(earlier) and earlier.cost <= finish.cost) { best = finish }
    }
  }

  finish = best else panic("what's posted reaches the floor, so some tranche does")
  for tranche in taken[..finish.tranche_count] {
    invariant every line in chosen { counts(line) or line.proposed <= line.posted }

    chosen[tranche.line].proposed = tranche.up_to
  }

  chosen[taken[finish.tranche_count - 1].line].proposed += 1
  chosen
}

// A way to reach the floor: the first tranches that were taken, and one more unit of the last.
data Finish { tranche_count: Size, cost: i128 }

// Drops the units that aren't needed to reach the floor, the dearest first. Among equally dear
// units, the lowest row goes first, and those that are already posted go last.
fn without_excess(take lines: List<Line>, floor: i128) -> List<Line> {
  proved require every line in lines { counts(line) or line.proposed <= line.posted }
  claim has_same_facts(result, old lines)
  claim every line in result { adds_only_needed(line, total_coverage(result) - floor) }

  var excess = plans.proposed_coverage(lines) - floor
  for edit line in lines {
    if line.terms.cost(1) > 0 and not counts(line) { line.proposed = 0 }
  }

  tranches = tranches_by_cost(lines)
  for at, tranche in reverse tranches {
    invariant excess == total_coverage(lines) - floor
    invariant every line in lines { counts(line) or line.proposed <= line.posted }
    invariant every done in tranches[at..] {
      lines[done.line].proposed <= lines[done.line].posted
        or (excess >= 0 and adds_only_needed(lines[done.line], excess))
    }

    edit line = lines[tranche.line]

    // Recalling what's free to fund would save nothing.
    least = if line.terms.cost(1) == 0 { line.posted } else { tranche.above }
    if line.proposed <= least { continue }
    needed = line.terms.coverage(line.proposed) - excess
    fewest = if needed > 0 { Quantity(line.terms.most_units_under(needed) + 1) } else { 0 }
    line.proposed = max(fewest, least)
    excess = line.terms.coverage(line.proposed) - needed
  }

  lines
}
