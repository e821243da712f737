// Takes the units that the aim doesn't need out of a set, the dearest first.
part proofs/excess

import ./assets { Quantity }
import ./exclusions { Exclusions }
import ./groups { Group, Limits, Tally }
import ./plans { Line }
import ./ranking { Tranche, are_tranches_of }
import ./sets {
  Goal, adds_only_needed, has_no_recall_left, has_same_facts, is_further_recall, is_lean, one_fewer,
  total_coverage,
}

// Drops the units that aren't needed to reach the aim, the dearest first. Among equally dear
// units, the lowest row goes first, and those that are already posted go last. A recall that would
// be too small isn't made. A post may be left too small, or with `stops_at_minimum`, may keep
// units that aren't needed.
pub fn without_excess(
  take lines: List<Line>,
  tranches: [Tranche],
  goal: Goal,
  excluded: Exclusions,
  stops_at_minimum: Bool,
) -> List<Line> {
  proved require are_tranches_of(tranches, lines)
  proved require every line in lines { line.terms.counts() or line.proposed <= line.posted }
  claim has_same_facts(result, old lines)
  claim every line in result { line.terms.counts() or line.proposed <= line.posted }
  claim stops_at_minimum or is_lean(result, old lines, goal, excluded)

  for at, edit line in lines {
    if line.terms.cost(1) > 0 and not line.terms.counts() {
      line.proposed = goal.allowed(at, line, 0, excluded)
    }
  }

  var tally = plans.proposed_tally(lines, goal.limits)
  if tally.coverage < goal.aim { panic("the set reaches the aim") }

  for at, tranche in reverse tranches {
    invariant plans.is_tally_of(tally, lines, goal.limits, line => line.proposed)
      and tally.coverage >= goal.aim
    invariant every line in lines { line.terms.counts() or line.proposed <= line.posted }
    invariant stops_at_minimum
      or every done in tranches[at..] { is_trimmed(lines[done.line], tally, goal.aim) }
    invariant every i, line in lines {
      line.terms.counts() or excluded.lines.has(i) or is_recalled(line, tally, goal)
    }

    invariant every done in tranches[at..] {
      done.above > 0 or excluded.lines.has(done.line) or is_recalled(lines[done.line], tally, goal)
    }

    spec earlier = lines
    spec earlier_tally = tally
    edit line = lines[tranche.line]

    // Recalling what's free to fund would save nothing.
    least = if line.terms.cost(1) == 0 { line.posted } else { tranche.above }
    if line.proposed <= least { continue }
    before = line.terms.coverage(line.proposed)
    needed = before - tally.spare(line.group, goal.aim)
    fewest = Quantity(line.terms.fewest_units_covering(needed))
    var quantity = max(fewest, least)
    if quantity < line.posted {
      quantity = goal.allowed(tranche.line, line, quantity, excluded)
    } else if stops_at_minimum and quantity > line.posted and goal.min_move is some(min_move) {
      smallest = line.posted + line.terms.fewest_units_worth(min_move)
      quantity = Quantity(max(smallest, quantity))
    }

    line.proposed = min(quantity, line.proposed)

    tally.add(line.group, line.terms.coverage(line.proposed) - before)
    proof plans.changes_one_line(
      earlier,
      lines,
      each => each.proposed,
      each => each.proposed,
      goal.limits,
      tranche.line,
    )
    prove lines[tranche.line].proposed <= earlier[tranche.line].proposed
    prove goal.aim <= tally.coverage <= earlier_tally.coverage
    prove every group: Group? {
      spare_of(tally, group, goal.aim) <= spare_of(earlier_tally, group, goal.aim)
    }

    prove stops_at_minimum or is_trimmed(lines[tranche.line], tally, goal.aim)
    spec trimmed = lines[tranche.line]
    prove spare_of(tally, trimmed.group, goal.aim)
      == assets.exact_coverage(trimmed.terms, trimmed.proposed) - needed
    prove if not excluded.lines.has(tranche.line) and tranche.above == 0 {
      every fewer: Quantity {
        if is_further_recall(trimmed, fewer, goal.min_move) { fewer < fewest }
      }
    }

    prove if not excluded.lines.has(tranche.line) and tranche.above == 0 {
      is_recalled(trimmed, tally, goal)
    }
  }

  proof recalled_is_all(lines, tally, goal)
  if stops_at_minimum { return lines }
  proof trimmed_is_needed(lines, tally, goal.limits, goal.aim)
  lines
}
