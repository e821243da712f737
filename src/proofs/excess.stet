// Why a set that `drop_all` leaves has no needless unit, and no recall left to make.
part of excess

// How much value could leave a group of a set that reaches the aim.
spec fn spare_of(tally: Tally, group: Group?, aim: Int) -> Int {
  name = group else return tally.coverage - aim
  limit = tally.limits.get(name) else return tally.coverage - aim
  tally.coverage - aim + max(tally.value(group) - limit.units, 0)
}

// How much value the line's group loses if the line goes down to `quantity`.
spec fn loss(line: Line, quantity: Int) -> Int {
  assets.exact_coverage(line.terms, line.proposed) - assets.exact_coverage(line.terms, quantity)
}

spec fn can_spare(tally: Tally, line: Line, quantity: Int, aim: Int) -> Bool {
  loss(line, quantity) <= spare_of(tally, line.group, aim)
}

// This is more than `not can_spare`, since a group with no limit would lose no coverage.
spec fn cannot_spare(tally: Tally, line: Line, quantity: Int, aim: Int) -> Bool {
  if line.group is some(name) and not tally.limits.has(name) { return false }
  not can_spare(tally, line, quantity, aim)
}

// The line adds nothing to what's posted, or its group can't spare even one of its units.
spec fn is_trimmed(line: Line, tally: Tally, aim: Int) -> Bool {
  line.proposed <= line.posted or cannot_spare(tally, line, line.proposed - 1, aim)
}

proof fn trimmed_is_needed(lines: [Line], tally: Tally, limits: Limits, aim: Int) {
  require plans.is_tally_of(tally, lines, limits, line => line.proposed) and tally.coverage >= aim
  require every line in lines { is_trimmed(line, tally, aim) }
  claim adds_only_needed(lines, limits, aim)

  prove every at in 0..lines.size {
    if lines[at].proposed > lines[at].posted { total_coverage(one_fewer(lines, at), limits) < aim }
  } by {
    plans.changes_one_line(
      lines,
      one_fewer(lines, at),
      each => each.proposed,
      each => each.proposed,
      limits,
      at,
    )
  }
}

// The line's group can't spare any further recall of it.
spec fn is_recalled(line: Line, tally: Tally, goal: Goal) -> Bool {
  every quantity: Quantity {
    if is_further_recall(line, quantity, goal.min_move) {
      cannot_spare(tally, line, quantity, goal.aim)
    }
  }
}

proof fn recalled_is_all(lines: [Line], tally: Tally, goal: Goal) {
  require plans.is_tally_of(tally, lines, goal.limits, line => line.proposed)
  require tally.coverage >= goal.aim
  claim every at, line in lines {
    if is_recalled(line, tally, goal) {
      has_no_recall_left(lines, at, goal.limits, goal.aim, goal.min_move)
    }
  }

  // A recall changes one line, so coverage falls by what its group loses below its limit.
  prove every at in 0..lines.size {
    every quantity: Quantity {
      if is_recalled(lines[at], tally, goal)
          and is_further_recall(lines[at], quantity, goal.min_move) {
        total_coverage(
          lines.with_item_at(at, Line { ..lines[at], proposed: quantity }),
          goal.limits,
        ) < goal.aim
      }
    }
  } by {
    plans.changes_one_line(
      lines,
      lines.with_item_at(at, Line { ..lines[at], proposed: quantity }),
      each => each.proposed,
      each => each.proposed,
      goal.limits,
      at,
    )
  }
}
