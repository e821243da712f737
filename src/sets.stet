// A *set* is a list of lines, each with the quantity that it proposes. This says what a chosen set
// has to be, and has what every way of choosing one shares.
import ./assets { Quantity, Requirement }
import ./groups { Limits }
import ./min_moves { MinMove, has_no_small_move, is_small_move }
import ./plans { Line, counted_coverage }

// Choosing changes nothing in the lines but what they propose.
pub spec fn has_same_facts(chosen: [Line], given: [Line]) -> Bool {
  chosen.size == given.size and every at, line in chosen {
    line.asset == given[at].asset
      and line.group == given[at].group
      and line.terms == given[at].terms
      and line.posted == given[at].posted
      and line.available == given[at].available
  }
}

pub spec fn total_coverage(lines: [Line], limits: Limits) -> Int {
  counted_coverage(lines, limits, line => line.proposed)
}

// The set, with one unit of this line left out.
pub spec fn one_fewer(lines: [Line], at: Int) -> [Line] {
  line = lines.get(at) else return lines
  lines.with_item_at(at, Line { ..line, proposed: max(line.proposed - 1, 0) })
}

// Leaving out even one unit of anything that's newly posted would miss the aim.
pub spec fn adds_only_needed(lines: [Line], limits: Limits, aim: Int) -> Bool {
  every at, line in lines {
    if line.proposed > line.posted { total_coverage(one_fewer(lines, at), limits) < aim }
  }
}

// Going down to `quantity` would recall more of a line that costs something to fund, and make a
// recall that's big enough.
pub spec fn is_further_recall(line: Line, quantity: Quantity, min_move: Requirement) -> Bool {
  quantity < min(line.proposed, line.posted)
    and line.terms.funding > 0
    and line.terms.price > 0
    and not is_small_move(Line { ..line, proposed: quantity }, min_move)
}

// Any such recall would miss the aim.
pub spec fn recalls_all_it_can(
  lines: [Line],
  limits: Limits,
  aim: Int,
  min_move: Requirement,
) -> Bool {
  every at, line in lines {
    every quantity: Quantity {
      if is_further_recall(line, quantity, min_move) {
        total_coverage(lines.with_item_at(at, Line { ..line, proposed: quantity }), limits) < aim
      }
    }
  }
}

// The set is for these lines and reaches the aim, with no needless unit, no small move and no
// recall left to make.
pub spec fn is_choice(
  set: [Line],
  lines: [Line],
  limits: Limits,
  aim: Int,
  min_move: Requirement,
) -> Bool {
  has_same_facts(set, lines)
    and total_coverage(set, limits) >= aim
    and adds_only_needed(set, limits, aim)
    and has_no_small_move(set, min_move)
    and recalls_all_it_can(set, limits, aim, min_move)
}

// The first wins a tie.
pub fn cheaper(take first: List<Line>?, take second: List<Line>?) -> List<Line>? {
  one = first else return second
  other = second else return one
  if plans.proposed_cost(other) < plans.proposed_cost(one) { other } else { one }
}

// Proposes what's posted for the lines that `is_kept` accepts or that the minimum keeps, and
// nothing for the others.
pub fn starting_set(lines: [Line], minimum: MinMove, is_kept: fn(Line) -> Bool) -> List<Line> {
  List.filled_by(lines.size, at => {
    line = lines[at]
    Line {
      ..line,
      proposed: if is_kept(line) { line.posted } else { minimum.allowed(at, line, 0) },
    }
  })
}
