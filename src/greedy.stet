// Chooses a set greedily: it takes the cheapest units until the aim is reached, and then drops what
// isn't needed.
import ./assets { Quantity }
import ./excess
import ./groups { Group, Limits, Tally }
import ./min_moves { MinMove }
import ./plans { Line }
import ./ranking { Tranche, are_tranches_of }
import ./sets { adds_only_needed, has_same_facts, recalls_all_it_can, total_coverage }

// Returns none if it finds no set that reaches the aim at today's cost or less.
pub fn choose(
  lines: [Line],
  tranches: [Tranche],
  limits: Limits,
  aim: i128,
  minimum: MinMove,
) -> List<Line>? {
  proved require are_tranches_of(tranches, lines)
  claim if result is some(set) {
    has_same_facts(set, lines)
      and total_coverage(set, limits) >= aim
      and adds_only_needed(set, limits, aim)
      and (not minimum.left_out.is_empty() or recalls_all_it_can(set, limits, aim, minimum.amount))
  }

  // One set starts from the eligible part of what's posted. It wins a tie, to save needless moves.
  eligible = sets.starting_set(lines, minimum, line => line.terms.is_eligible)
  kept = filled_and_trimmed(eligible, tranches, limits, aim, minimum)

  // The other starts from what's free to fund, since recalling that would save nothing.
  free =
    sets.starting_set(lines, minimum, line => line.terms.is_eligible and line.terms.funding == 0)
  filled = filled_and_trimmed(free, tranches, limits, aim, minimum)

  // Either may fall short where the other doesn't, if the last post that it needs is too small.
  chosen = try sets.cheaper(kept, filled)
  if plans.proposed_cost(chosen) <= plans.posted_cost(lines) { chosen } else { none }
}

// Brings a set up to the aim, and then drops what it doesn't need.
fn filled_and_trimmed(
  take start: List<Line>,
  tranches: [Tranche],
  limits: Limits,
  aim: i128,
  minimum: MinMove,
) -> List<Line>? {
  proved require are_tranches_of(tranches, start)
  proved require every line in start { line.proposed <= line.posted }
  claim if result is some(set) {
    has_same_facts(set, old start)
      and total_coverage(set, limits) >= aim
      and adds_only_needed(set, limits, aim)
      and (not minimum.left_out.is_empty() or recalls_all_it_can(set, limits, aim, minimum.amount))
  }

  var set = try filled_to_aim(start, tranches, limits, aim, minimum)

  // An excess is first shared among the posts, so that as few as possible end up too small.
  if minimum.amount > 0 {
    set = excess.without_excess(set, tranches, limits, aim, minimum, stops_at_minimum: true)
  }

  excess.without_excess(set, tranches, limits, aim, minimum, stops_at_minimum: false)
}

// Returns the line's quantity with one more unit of the tranche, or all that's posted if that would
// leave too small a recall. Returns none if there's no such unit, or it would be too small a post.
fn next_step(tranche: Tranche, line: Line, quantity: Quantity, minimum: MinMove) -> Quantity? {
  if quantity >= tranche.up_to { return none }
  next = minimum.allowed(tranche.line, line, quantity + 1)
  if next > quantity { next } else { none }
}

// `cost` is less that of the smaller units that were taken after it, which it would make needless.
data LastUnit { line: Size, cost: i128, rate: i128 }

// Whole units seldom fill a group exactly. So this fills each from the cheapest up, and adds a
// tranche for the cheapest unit that would take it over its limit. Only part of that unit counts,
// so it has a higher rate than the rest of its line, and is used only if that's still worth it.
fn with_last_units(
  take tranches: List<Tranche>,
  lines: [Line],
  take tally: Tally,
  minimum: MinMove,
) -> List<Tranche> {
  if tally.limits.is_empty() { return tranches }

  var last_units = Map<Group, LastUnit>(), quantities = lines.map(line => line.proposed)
  for tranche in tranches {
    group = lines[tranche.line].group else continue
    var last = copy last_units.get(group)
    room = tally.room(group)
    if room <= 0 or (last is some(unit) and unit.rate <= tranche.rate) { continue }

    line = lines[tranche.line]
    terms = line.terms
    before = quantities[tranche.line]
    most = terms.most_units_under(room + 1 + terms.coverage(before))
    after = minimum.allowed(tranche.line, line, Quantity(min(most, i128(tranche.up_to))))
    tally.add(group, terms.coverage(after) - terms.coverage(before))
    quantities[tranche.line] = after

    if edit last is some(unit) { unit.cost -= terms.cost(after) - terms.cost(before) }
    if next_step(tranche, line, after, minimum) is some(next) {
      cost = terms.cost(next) - terms.cost(after)
      if not (last is some(unit) and unit.cost <= cost) {
        last = LastUnit { line: tranche.line, cost, rate: tranche.rate }
      }
    }

    left = tally.room(group)
    if left > 0 and last is some(unit) {
      last_units[group] = LastUnit { ..unit, rate: max(unit.cost / left, tranche.rate) }
    }
  }

  for _, unit in last_units {
    line = lines[unit.line]
    up_to = line.posted + line.available
    tranches.push(Tranche { line: unit.line, above: 0, up_to, rate: unit.rate, is_last_unit: true })
  }

  tranches.sort_by(tranche => tranche.rate)
  tranches
}

// Adds to what the lines propose. It takes units from the cheapest up, always stopping short of the
// aim, and notes each place where one more unit would reach it. The cheapest of those is the
// result. So a large unit isn't posted to fill a small gap that some dearer but smaller unit fills
// for less. A group that's full is passed over, and a line whose move would be too small stays as
// it's posted. Returns none if all the units together fall short.
fn filled_to_aim(
  take lines: List<Line>,
  tranches: [Tranche],
  limits: Limits,
  aim: i128,
  minimum: MinMove,
) -> List<Line>? {
  proved require are_tranches_of(tranches, lines)
  proved require every line in lines { line.proposed <= line.posted }
  claim if result is some(set) {
    has_same_facts(set, old lines)
      and every line in set { line.terms.counts() or line.proposed <= line.posted }
  }

  var tally = plans.proposed_tally(lines, limits), cost: i128 = 0
  if tally.coverage >= aim { return lines }

  var taken = List<Tranche>(), best: Finish? = none
  var quantities = lines.map(line => line.proposed)
  for tranche in with_last_units(tranches, lines, tally, minimum) {
    invariant every done in taken { done.line < lines.size and lines[done.line].terms.counts() }
    invariant if best is some(finish) { 1 <= finish.tranche_count <= taken.size }

    line = lines[tranche.line]
    group = line.group
    gap = aim - tally.coverage
    if gap <= 0 { break }  // A recall that was left out has filled it.
    room = if group is some(name) { tally.room(name) } else { gap }
    if room <= 0 { continue }

    terms = line.terms
    before = quantities[tranche.line]
    var most = terms.most_units_under(min(gap, room + 1) + terms.coverage(before))
    if tranche.is_last_unit and room < gap { most += 1 }
    fitting = Quantity(min(most, i128(tranche.up_to)))
    after = minimum.allowed(tranche.line, line, fitting)
    tally.add(group, terms.coverage(after) - terms.coverage(before))
    cost += terms.cost(after) - terms.cost(before)
    quantities[tranche.line] = after
    taken.push(Tranche { ..tranche, up_to: after })

    if room >= gap and next_step(tranche, line, fitting, minimum) is some(quantity) {
      extra = terms.cost(quantity) - terms.cost(after)
      finish = Finish { tranche_count: taken.size, quantity, cost: cost + extra }
      if not (best is some(earlier) and earlier.cost <= finish.cost) { best = finish }
    }
  }

  finish = try best
  for tranche in taken[..finish.tranche_count] { lines[tranche.line].proposed = tranche.up_to }

  lines[taken[finish.tranche_count - 1].line].proposed = finish.quantity
  lines
}

// A way to reach the aim: the first tranches that were taken, with the last one's line at
// `quantity`.
data Finish { tranche_count: Size, quantity: Quantity, cost: i128 }
