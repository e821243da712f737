// A *set* is a list of lines, each with the quantity that it proposes. This says what a chosen set
// has to be, and has what every way of choosing one shares.
import ./assets { MinMove, Quantity }
import ./exclusions { Exclusions }
import ./groups { Limits }
import ./min_moves { has_no_small_move, is_small_move }
import ./plans { Line, counted_coverage }

// What a set is chosen for. `aim` is the coverage to reach, in hundredths of a cent.
pub data Goal { limits: Limits, aim: i128, min_move: MinMove? = none }

// Choosing changes nothing in the lines but what they propose.
pub spec fn has_same_facts(chosen: [Line], given: [Line]) -> Bool {
  chosen.size == given.size and every at, line in chosen {
    line.asset == given[at].asset
      and line.group == given[at].group
      and line.terms == given[at].terms
      and line.posted == given[at].posted
      and line.available == given[at].available
  }
}

pub spec fn total_coverage(lines: [Line], limits: Limits) -> Int {
  counted_coverage(lines, limits, line => line.proposed)
}

pub spec fn posts_only_what_counts(set: [Line]) -> Bool {
  every line in set { line.terms.counts() or line.proposed <= line.posted }
}

// The set, with one unit of this line left out.
pub spec fn one_fewer(lines: [Line], at: Int) -> [Line] {
  line = lines.get(at) else return lines
  lines.with_item_at(at, Line { ..line, proposed: max(line.proposed - 1, 0) })
}

// Leaving out even one unit of anything that's newly posted would miss the aim.
pub spec fn adds_only_needed(lines: [Line], limits: Limits, aim: Int) -> Bool {
  every at, line in lines {
    if line.proposed > line.posted { total_coverage(one_fewer(lines, at), limits) < aim }
  }
}

// Going down to `quantity` would recall more of a line that costs something to fund, and make a
// recall that's big enough.
pub spec fn is_further_recall(line: Line, quantity: Quantity, min_move: MinMove?) -> Bool {
  quantity < min(line.proposed, line.posted)
    and line.terms.funding > 0
    and line.terms.price > 0
    and not is_small_move(Line { ..line, proposed: quantity }, min_move)
}

// Any such recall of the line at `at` would miss the aim.
pub spec fn has_no_recall_left(
  lines: [Line],
  at: Int,
  limits: Limits,
  aim: Int,
  min_move: MinMove?,
) -> Bool {
  line = lines.get(at) else return true
  every quantity: Quantity {
    if is_further_recall(line, quantity, min_move) {
      total_coverage(lines.with_item_at(at, Line { ..line, proposed: quantity }), limits) < aim
    }
  }
}

pub spec fn recalls_all_it_can(
  lines: [Line],
  limits: Limits,
  aim: Int,
  min_move: MinMove?,
) -> Bool {
  every at in 0..lines.size { has_no_recall_left(lines, at, limits, aim, min_move) }
}

// The set is for these lines and reaches the aim, with no needless unit. No recall is left to make,
// except of an excluded line, which was never tried.
pub spec fn is_lean(set: [Line], lines: [Line], goal: Goal, excluded: Exclusions) -> Bool {
  has_same_facts(set, lines)
    and total_coverage(set, goal.limits) >= goal.aim
    and adds_only_needed(set, goal.limits, goal.aim)
    and every at in 0..set.size {
      excluded.lines.has(at) or has_no_recall_left(set, at, goal.limits, goal.aim, goal.min_move)
    }
}

// The set could be proposed: it's lean with nothing excluded, and has no small move.
pub spec fn is_choice(set: [Line], lines: [Line], goal: Goal) -> Bool {
  is_lean(set, lines, goal, Exclusions()) and has_no_small_move(set, goal.min_move)
}

// Returns `quantity` if the line at `at` may move to it, and otherwise what's posted.
pub fn Goal.allowed(
  self,
  at: Size,
  line: Line,
  quantity: Quantity,
  excluded: Exclusions,
) -> Quantity {
  if min_moves.is_too_small(line, quantity, @min_move) or excluded.has_move(at, line, quantity) {
    return line.posted
  }

  quantity
}

// Proposes what's posted for the lines that `is_kept` accepts or that may not be recalled, and
// nothing for the others.
pub fn starting_set(
  lines: [Line],
  goal: Goal,
  excluded: Exclusions,
  is_kept: fn(Line) -> Bool,
) -> List<Line> {
  List.filled_by(lines.size, at => {
    line = lines[at]
    Line {
      ..line,
      proposed: if is_kept(line) { line.posted } else { goal.allowed(at, line, 0, excluded) },
    }
  })
}

// The first wins a tie.
pub fn cheaper(take first: List<Line>?, take second: List<Line>?) -> List<Line>? {
  one = first else return second
  other = second else return one
  if plans.proposed_cost(other) < plans.proposed_cost(one) { other } else { one }
}

// Returns none if the set costs more to fund than what's posted.
pub fn if_affordable(take set: List<Line>) -> List<Line>? {
  if plans.proposed_cost(set) <= plans.posted_cost(set) { set } else { none }
}
