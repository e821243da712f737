// Takes the units that the aim doesn't need out of a set, the dearest first.
part proofs/excess

import ./assets { Quantity, Requirement }
import ./groups { Group, Limits, Tally }
import ./min_moves { MinMove }
import ./plans { Line }
import ./ranking { Tranche, are_tranches_of }
import ./sets {
  adds_only_needed, has_same_facts, is_further_recall, one_fewer, recalls_all_it_can,
  total_coverage,
}

// Drops the units that aren't needed to reach the aim, the dearest first. Among equally dear
// units, the lowest row goes first, and those that are already posted go last. A recall that would
// be too small isn't made. A post may be left too small, or with `stops_at_minimum`, may keep
// units that aren't needed.
pub fn without_excess(
  take lines: List<Line>,
  tranches: [Tranche],
  limits: Limits,
  aim: i128,
  minimum: MinMove,
  stops_at_minimum: Bool,
) -> List<Line> {
  proved require are_tranches_of(tranches, lines)
  proved require every line in lines { line.terms.counts() or line.proposed <= line.posted }
  claim has_same_facts(result, old lines)
  claim total_coverage(result, limits) >= aim
  claim every line in result { line.terms.counts() or line.proposed <= line.posted }
  claim stops_at_minimum or adds_only_needed(result, limits, aim)
  claim if minimum.left_out.is_empty() { recalls_all_it_can(result, limits, aim, minimum.amount) }

  for at, edit line in lines {
    if line.terms.cost(1) > 0 and not line.terms.counts() {
      line.proposed = minimum.allowed(at, line, 0)
    }
  }

  var tally = plans.proposed_tally(lines, limits)
  if tally.coverage < aim { panic("the set reaches the aim") }

  for at, tranche in reverse tranches {
    invariant plans.is_tally_of(tally, lines, limits, line => line.proposed)
      and tally.coverage >= aim
    invariant every line in lines { line.terms.counts() or line.proposed <= line.posted }
    invariant stops_at_minimum
      or every done in tranches[at..] { is_trimmed(lines[done.line], tally, aim) }
    invariant if minimum.left_out.is_empty() {
      every line in lines {
        line.terms.counts() or is_recalled(line, tally, aim, minimum.amount)
      }
        and every done in tranches[at..] {
          done.above > 0 or is_recalled(lines[done.line], tally, aim, minimum.amount)
        }
    }

    spec earlier = lines
    spec earlier_tally = tally
    edit line = lines[tranche.line]

    // Recalling what's free to fund would save nothing.
    least = if line.terms.cost(1) == 0 { line.posted } else { tranche.above }
    if line.proposed <= least { continue }
    before = line.terms.coverage(line.proposed)
    needed = before - tally.spare(line.group, aim)
    fewest = Quantity(line.terms.fewest_units_covering(needed))
    var quantity = max(fewest, least)
    if quantity < line.posted {
      quantity = minimum.allowed(tranche.line, line, quantity)
    } else if stops_at_minimum and quantity > line.posted {
      smallest = line.posted + line.terms.fewest_units_worth(minimum.amount)
      quantity = Quantity(max(smallest, quantity))
    }

    line.proposed = min(quantity, line.proposed)

    tally.add(line.group, line.terms.coverage(line.proposed) - before)
    proof plans.changes_one_line(
      earlier,
      lines,
      each => each.proposed,
      each => each.proposed,
      limits,
      tranche.line,
    )
    prove lines[tranche.line].proposed <= earlier[tranche.line].proposed
    prove aim <= tally.coverage <= earlier_tally.coverage
    prove every group: Group? {
      spare_of(tally, group, aim) <= spare_of(earlier_tally, group, aim)
    }

    prove stops_at_minimum or is_trimmed(lines[tranche.line], tally, aim)
    spec trimmed = lines[tranche.line]
    prove spare_of(tally, trimmed.group, aim)
      == assets.exact_coverage(trimmed.terms, trimmed.proposed) - needed
    prove if minimum.left_out.is_empty() and tranche.above == 0 {
      every fewer: Quantity {
        if is_further_recall(trimmed, fewer, minimum.amount) { fewer < fewest }
      }
    }

    prove if minimum.left_out.is_empty() and tranche.above == 0 {
      is_recalled(trimmed, tally, aim, minimum.amount)
    }
  }

  proof recalled_is_all(lines, tally, limits, aim, minimum.amount)
  if stops_at_minimum { return lines }
  proof trimmed_is_needed(lines, tally, limits, aim)
  lines
}
