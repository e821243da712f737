// Chooses a set greedily: it takes the cheapest units until the aim is reached, and then drops what
// isn't needed.
import ./assets { Quantity }
import ./excess
import ./exclusions { Exclusions }
import ./groups { Group, Tally }
import ./plans { Line }
import ./ranking { Tranche, are_tranches_of }
import ./sets { Goal, has_same_facts, is_lean, posts_only_what_counts }

// Returns none if it finds no set that reaches the aim at today's cost or less. Dropping needless
// units may leave a post under the minimum.
pub fn choose(lines: [Line], tranches: [Tranche], goal: Goal, excluded: Exclusions) -> List<Line>? {
  proved require are_tranches_of(tranches, lines)
  claim if result is some(set) { is_lean(set, lines, goal, excluded) }

  // One set starts from the eligible part of what's posted. It wins a tie, to save needless moves.
  eligible = sets.starting_set(lines, goal, excluded, line => line.terms.is_eligible)
  kept = filled_and_trimmed(eligible, tranches, goal, excluded)

  // The other starts from what's free to fund, since recalling that would save nothing.
  free = sets.starting_set(
    lines,
    goal,
    excluded,
    line => line.terms.is_eligible and line.terms.funding == 0,
  )
  afresh = filled_and_trimmed(free, tranches, goal, excluded)

  // Either may fall short where the other doesn't, if the last post that it needs is too small.
  sets.if_affordable(try sets.cheaper(kept, afresh))
}

fn filled_and_trimmed(
  take start: List<Line>,
  tranches: [Tranche],
  goal: Goal,
  excluded: Exclusions,
) -> List<Line>? {
  proved require are_tranches_of(tranches, start)
  proved require every line in start { line.proposed <= line.posted }
  claim if result is some(set) { is_lean(set, old start, goal, excluded) }

  var set = try filled_to_aim(start, tranches, goal, excluded)
  excess.share_among_posts(edit set, tranches, goal, excluded)
  excess.drop_all(edit set, tranches, goal, excluded)
  set
}

// Returns the line's quantity with one more unit of the tranche, or all that's posted if that would
// leave too small a recall. Returns none if there's no such unit, or it would be too small a post.
fn next_step(
  tranche: Tranche,
  line: Line,
  quantity: Quantity,
  goal: Goal,
  excluded: Exclusions,
) -> Quantity? {
  if quantity >= tranche.up_to { return none }
  next = goal.allowed(tranche.line, line, quantity + 1, excluded)
  if next > quantity { next } else { none }
}

// `cost` is less that of the smaller units that were taken after it, which it would make needless.
data LastUnit { line: Size, cost: i128, rate: i128 }

// Whole units seldom fill a group exactly. So this fills each from the cheapest up, and adds a
// tranche for the cheapest unit that would take it over its limit. Only part of that unit counts,
// so it has a higher rate than the rest of its line, and is used only if that's still worth it.
fn with_last_units(
  take tranches: List<Tranche>,
  lines: [Line],
  take tally: Tally,
  goal: Goal,
  excluded: Exclusions,
) -> List<Tranche> {
  if tally.limits.is_empty() { return tranches }

  var last_units = Map<Group, LastUnit>(), quantities = lines.map(line => line.proposed)
  for tranche in tranches {
    group = lines[tranche.line].group else continue
    var last = copy last_units.get(group)
    room = tally.room(group)
    if room <= 0 or (last is some(unit) and unit.rate <= tranche.rate) { continue }

    line = lines[tranche.line]
    terms = line.terms
    before = quantities[tranche.line]
    most = terms.most_units_under(room + 1 + terms.coverage(before))
    after = goal.allowed(tranche.line, line, Quantity(min(most, i128(tranche.up_to))), excluded)
    tally.add(group, terms.coverage(after) - terms.coverage(before))
    quantities[tranche.line] = after

    if edit last is some(unit) { unit.cost -= terms.cost(after) - terms.cost(before) }
    if next_step(tranche, line, after, goal, excluded) is some(next) {
      cost = terms.cost(next) - terms.cost(after)
      if not (last is some(unit) and unit.cost <= cost) {
        last = LastUnit { line: tranche.line, cost, rate: tranche.rate }
      }
    }

    left = tally.room(group)
    if left > 0 and last is some(unit) {
      last_units[group] = LastUnit { ..unit, rate: max(unit.cost / left, tranche.rate) }
    }
  }

  for _, unit in last_units {
    line = lines[unit.line]
    up_to = line.posted + line.available
    tranches.push(Tranche { line: unit.line, above: 0, up_to, rate: unit.rate, is_last_unit: true })
  }

  tranches.sort_by(tranche => tranche.rate)
  tranches
}

// Adds to what the lines propose. It takes units from the cheapest up, always stopping short of the
// aim, and notes each place where one more unit would reach it. The cheapest of those is the
// result. So a large unit isn't posted to fill a small gap that some dearer but smaller unit fills
// for less. A group that's full is passed over, and a line whose move would be too small stays as
// it's posted. Returns none if all the units together fall short.
fn filled_to_aim(
  take lines: List<Line>,
  tranches: [Tranche],
  goal: Goal,
  excluded: Exclusions,
) -> List<Line>? {
  proved require are_tranches_of(tranches, lines)
  proved require every line in lines { line.proposed <= line.posted }
  claim if result is some(set) {
    has_same_facts(set, old lines) and posts_only_what_counts(set)
  }

  var tally = plans.proposed_tally(lines, goal.limits), cost: i128 = 0
  if tally.coverage >= goal.aim { return lines }

  var taken = List<Tranche>(), best: Finish? = none
  var quantities = lines.map(line => line.proposed)
  for tranche in with_last_units(tranches, lines, tally, goal, excluded) {
    invariant every done in taken { done.line < lines.size and lines[done.line].terms.counts() }
    invariant if best is some(finish) { 1 <= finish.tranche_count <= taken.size }

    line = lines[tranche.line]
    group = line.group
    gap = goal.aim - tally.coverage
    if gap <= 0 { break }  // A recall that was left out has filled it.
    room = if group is some(name) { tally.room(name) } else { gap }
    if room <= 0 { continue }

    terms = line.terms
    before = quantities[tranche.line]
    var most = terms.most_units_under(min(gap, room + 1) + terms.coverage(before))
    if tranche.is_last_unit and room < gap { most += 1 }
    fitting = Quantity(min(most, i128(tranche.up_to)))
    after = goal.allowed(tranche.line, line, fitting, excluded)
    tally.add(group, terms.coverage(after) - terms.coverage(before))
    cost += terms.cost(after) - terms.cost(before)
    quantities[tranche.line] = after
    taken.push(Tranche { ..tranche, up_to: after })

    if room >= gap and next_step(tranche, line, fitting, goal, excluded) is some(quantity) {
      extra = terms.cost(quantity) - terms.cost(after)
      finish = Finish { tranche_count: taken.size, quantity, cost: cost + extra }
      if not (best is some(earlier) and earlier.cost <= finish.cost) { best = finish }
    }
  }

  finish = try best
  for tranche in taken[..finish.tranche_count] { lines[tranche.line].proposed = tranche.up_to }

  lines[taken[finish.tranche_count - 1].line].proposed = finish.quantity
  lines
}

// A way to reach the aim: the first tranches that were taken, with the last one's line at
// `quantity`.
data Finish { tranche_count: Size, quantity: Quantity, cost: i128 }
