// Lemmas about counted coverage. Each compares two sets: the lines `a` at the quantities `in_a`,
// and the lines `b` at `in_b`.
part of plans

proof fn changes_one_group(
  a: [Line],
  b: [Line],
  in_a: fn(Line) -> Int,
  in_b: fn(Line) -> Int,
  limits: Limits,
  group: Group?,
) {
  require every other: Group? {
    other == group or group_value(a, other, in_a) == group_value(b, other, in_b)
  }

  claim counted_coverage(b, limits, in_b)
    == counted_coverage(a, limits, in_a)
      + groups.gain(limits, group, group_value(a, group, in_a), group_value(b, group, in_b))
}

pub proof fn changes_one_line(
  a: [Line],
  b: [Line],
  in_a: fn(Line) -> Int,
  in_b: fn(Line) -> Int,
  limits: Limits,
  at: Int,
) {
  require a.size == b.size and 0 <= at < a.size
  require every i in 0..a.size {
    a[i].group == b[i].group and a[i].terms == b[i].terms and (i == at or in_a(a[i]) == in_b(b[i]))
  }

  spec group = a[at].group
  spec change = exact_coverage(a[at].terms, in_b(b[at])) - exact_coverage(a[at].terms, in_a(a[at]))
  claim every other: Group? {
    group_value(b, other, in_b)
      == group_value(a, other, in_a) + if other == group { change } else { 0 }
  }

  claim counted_coverage(b, limits, in_b)
    == counted_coverage(a, limits, in_a) + groups.gain(
      limits,
      group,
      group_value(a, group, in_a),
      group_value(a, group, in_a) + change,
    )

  prove every other: Group? {
    group_value(b, other, in_b)
      == group_value(a, other, in_a) + if other == group { change } else { 0 }
  }

  changes_one_group(a, b, in_a, in_b, limits, group)
}

pub proof fn more_never_covers_less(
  lines: [Line],
  less: fn(Line) -> Int,
  more: fn(Line) -> Int,
  limits: Limits,
) {
  require every line in lines { less(line) <= more(line) }
  claim counted_coverage(lines, limits, less) <= counted_coverage(lines, limits, more)

  prove every line in lines {
    exact_coverage(line.terms, less(line)) <= exact_coverage(line.terms, more(line))
  }
}
