// Takes the units that the aim doesn't need out of a set, the dearest first.
part proofs/excess

import ./assets { Quantity }
import ./exclusions { Exclusions }
import ./groups { Group, Limits, Tally }
import ./plans { Line }
import ./ranking { Tranche, are_tranches_of }
import ./sets {
  Goal, adds_only_needed, has_no_recall_left, has_same_facts, is_further_recall, is_lean, one_fewer,
  posts_only_what_counts, total_coverage,
}

// Drops every unit that isn't needed to reach the aim. Among equally dear units, the lowest row
// goes first, and those that are already posted go last. A recall that would be too small isn't
// made, but a post may be left too small.
pub fn drop_all(edit set: List<Line>, tranches: [Tranche], goal: Goal, excluded: Exclusions) {
  proved require are_tranches_of(tranches, set)
  proved require posts_only_what_counts(set)
  claim is_lean(set, old set, goal, excluded)

  // What counts for nothing has no tranche.
  for at, edit line in set {
    if line.terms.cost(1) > 0 and not line.terms.counts() {
      line.proposed = goal.allowed(at, line, 0, excluded)
    }
  }

  var tally = plans.proposed_tally(set, goal.limits)
  if tally.coverage < goal.aim { panic("the set reaches the aim") }

  for at, tranche in reverse tranches {
    invariant has_same_facts(set, old set) and posts_only_what_counts(set)
    invariant plans.is_tally_of(tally, set, goal.limits, line => line.proposed)
      and tally.coverage >= goal.aim
    invariant every done in tranches[at..] { is_trimmed(set[done.line], tally, goal.aim) }
    invariant every i, line in set {
      line.terms.counts() or excluded.lines.has(i) or is_recalled(line, tally, goal)
    }

    invariant every done in tranches[at..] {
      done.above > 0 or excluded.lines.has(done.line) or is_recalled(set[done.line], tally, goal)
    }

    kept = fewest_kept(set[tranche.line], tranche, tally, goal, excluded)
    lower(edit set, edit tally, tranche.line, kept)
  }

  proof trimmed_is_needed(set, tally, goal.limits, goal.aim)
  proof recalled_is_all(set, tally, goal)
}

// Drops needless units in the same order, but cuts a post no further than to the minimum. So the
// rest of the excess falls on cheaper assets, and as few posts as possible end up too small.
pub fn share_among_posts(
  edit set: List<Line>,
  tranches: [Tranche],
  goal: Goal,
  excluded: Exclusions,
) {
  proved require are_tranches_of(tranches, set)
  proved require posts_only_what_counts(set)
  claim has_same_facts(set, old set) and posts_only_what_counts(set)

  min_move = goal.min_move else return
  var tally = plans.proposed_tally(set, goal.limits)
  for tranche in reverse tranches {
    line = set[tranche.line]
    var kept = fewest_kept(line, tranche, tally, goal, excluded)
    if line.posted < kept < line.proposed {
      smallest_post = line.posted + line.terms.fewest_units_worth(min_move)
      kept = Quantity(smallest_post.clamp(kept, line.proposed))
    }

    lower(edit set, edit tally, tranche.line, kept)
  }
}

// Returns the line's quantity once it has given up all that it can of this tranche. This and
// `lower` are inline because calling them for each tranche made a long search a tenth slower.
inline fn fewest_kept(
  line: Line,
  tranche: Tranche,
  tally: Tally,
  goal: Goal,
  excluded: Exclusions,
) -> Quantity {
  claim result <= line.proposed
  claim result == line.proposed or can_spare(tally, line, result, goal.aim)
  claim if tally.coverage >= goal.aim and result > line.posted and tranche.above <= line.posted {
    cannot_spare(tally, line, result - 1, goal.aim)
  }

  claim if tally.coverage >= goal.aim
      and tranche.above == 0
      and not excluded.lines.has(tranche.line) {
    every fewer: Quantity {
      if is_further_recall(Line { ..line, proposed: result }, fewer, goal.min_move) {
        cannot_spare(tally, line, fewer, goal.aim)
      }
    }
  }

  // Recalling what's free to fund would save nothing.
  least = if line.terms.cost(1) == 0 { line.posted } else { tranche.above }
  if line.proposed <= least { return line.proposed }

  needed = line.terms.coverage(line.proposed) - tally.spare(line.group, goal.aim)
  var kept = max(Quantity(line.terms.fewest_units_covering(needed)), least)
  if kept < line.posted { kept = goal.allowed(tranche.line, line, kept, excluded) }
  min(kept, line.proposed)
}

// Lowers what one line proposes, and keeps the tally in step.
inline fn lower(edit set: List<Line>, edit tally: Tally, at: Size, quantity: Quantity) {
  edit line = set[at]
  if quantity == line.proposed { return }

  spec earlier = set
  tally.add(line.group, line.terms.coverage(quantity) - line.terms.coverage(line.proposed))
  line.proposed = quantity
  proof plans.changes_one_line(
    earlier,
    set,
    each => each.proposed,
    each => each.proposed,
    tally.limits,
    at,
  )
}
