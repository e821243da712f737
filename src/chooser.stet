// Chooses the set to propose. Finding the very cheapest is a knapsack problem, so this fills the
// requirement greedily, and `Plan.new` checks the result. A minimum move can lead that astray, so
// then it tries single swaps too.
part proofs/chooser

import ./assets { Amount, Quantity, Requirement, Target }
import ./groups { Group, Limits, Tally }
import ./min_moves { MinMove, has_no_small_move, is_small_move }
import ./plans { Line, Lines, Plan, counted_coverage }
import ./swaps

// What's posted doesn't cover 102% as it is. `coverage` is in hundredths of a cent.
pub data AlreadyShort { coverage: i128 }

// Part of one line's units: those that bring its proposed quantity from `above` up to `up_to`.
// `rate` is the cost of the coverage that they add. Only a last unit may go over a group's limit.
data Tranche {
  line: Size,
  above: Quantity,
  up_to: Quantity,
  rate: i128,
  is_last_unit: Bool = false,
}

// Choosing changes nothing in the lines but what they propose.
spec fn has_same_facts(chosen: [Line], given: [Line]) -> Bool {
  chosen.size == given.size and every at, line in chosen {
    line.asset == given[at].asset
      and line.group == given[at].group
      and line.terms == given[at].terms
      and line.posted == given[at].posted
      and line.available == given[at].available
  }
}

spec fn total_coverage(lines: [Line], limits: Limits) -> Int {
  counted_coverage(lines, limits, line => line.proposed)
}

// The set, with one unit of this line left out.
spec fn one_fewer(lines: [Line], at: Int) -> [Line] {
  line = lines.get(at) else return lines
  lines.with_item_at(at, Line { ..line, proposed: max(line.proposed - 1, 0) })
}

// Leaving out even one unit of anything that's newly posted would miss the aim.
spec fn adds_only_needed(lines: [Line], limits: Limits, aim: Int) -> Bool {
  every at, line in lines {
    if line.proposed > line.posted { total_coverage(one_fewer(lines, at), limits) < aim }
  }
}

// Going down to `quantity` would recall more of a line that costs something to fund, and make a
// recall that's big enough.
spec fn is_further_recall(line: Line, quantity: Quantity, min_move: Requirement) -> Bool {
  quantity < min(line.proposed, line.posted)
    and line.terms.funding > 0
    and line.terms.price > 0
    and not is_small_move(Line { ..line, proposed: quantity }, min_move)
}

// Any such recall would miss the aim.
spec fn recalls_all_it_can(lines: [Line], limits: Limits, aim: Int, min_move: Requirement) -> Bool {
  every at, line in lines {
    every quantity: Quantity {
      if is_further_recall(line, quantity, min_move) {
        total_coverage(lines.with_item_at(at, Line { ..line, proposed: quantity }), limits) < aim
      }
    }
  }
}

// The set is for these lines and reaches the aim, with no needless unit, no small move and no
// recall left to make.
spec fn is_choice(
  set: [Line],
  lines: [Line],
  limits: Limits,
  aim: Int,
  min_move: Requirement,
) -> Bool {
  has_same_facts(set, lines)
    and total_coverage(set, limits) >= aim
    and adds_only_needed(set, limits, aim)
    and has_no_small_move(set, min_move)
    and recalls_all_it_can(set, limits, aim, min_move)
}

// Returns a plan for the cheapest set that it finds. The lines have to be for different assets,
// their groups have to be in the limits, and their `proposed` is ignored. No eligible asset moves
// by less than `min_move`.
pub fn propose(
  requirement: Requirement,
  lines: Lines,
  target: Target = 102,
  limits: Limits = Map(),
  min_move: Requirement = 0,
) -> Plan {
  claim if succeeds {
    result.requirement == requirement
      and identical(result.limits, limits)
      and has_same_facts(result.lines, lines)
  }

  spec now = counted_coverage(lines, limits, line => line.posted)
  claim succeeds == plans.is_enough(now, requirement)

  // The aim is the target, unless both what's posted and what's proposed fall short of that. Then
  // it's the coverage that the account has now.
  spec asked = assets.target_amount(requirement, target).units
  claim if succeeds {
    result.aim.units
      == if max(now, total_coverage(result.lines, limits)) >= asked { asked } else { now }
  }

  // Nothing is newly posted that the aim doesn't need.
  claim if succeeds { adds_only_needed(result.lines, limits, result.aim.units) }

  claim if succeeds { has_no_small_move(result.lines, min_move) }

  // No recall that the aim allows is left out or cut short, unless it's too small or saves nothing.
  claim if succeeds {
    recalls_all_it_can(result.lines, limits, result.aim.units, min_move)
  }

  coverage = plans.posted_tally(lines, limits).coverage
  if coverage < assets.coverage_floor(requirement) { fail AlreadyShort { coverage } }

  wanted = assets.target_amount(requirement, target)
  var chosen = choose(lines, limits, wanted.units, coverage, MinMove(0))
  var minimum = MinMove(min_move)
  if not minimum.is_met_by(chosen) {
    minimum.leave_out_small(chosen)
    chosen = choose(lines, limits, wanted.units, coverage, minimum)
  }

  is_reached = plans.proposed_tally(chosen, limits).coverage >= wanted.units
  aim = if is_reached { wanted } else { Amount.units(Int(coverage)) }
  Plan(requirement, chosen, aim, limits) catch flaw {
    panic("the chosen set is wrong: {flaw.message()}")
  }
}

// A minimum changes nothing in a proposal that has no smaller move.
pub proof fn keeps_large_moves(
  requirement: Requirement,
  lines: Lines,
  target: Target,
  limits: Limits,
  min_move: Requirement,
) {
  claim if propose(requirement, lines, target, limits) returns plain
      and propose(requirement, lines, target, limits, min_move) returns plan
      and has_no_small_move(plain.lines, min_move) {
    plan.lines == plain.lines and plan.aim == plain.aim
  }
}

// Aims for what's `wanted`, or failing that, for the coverage that the account has `now`.
fn choose(lines: [Line], limits: Limits, wanted: i128, now: i128, minimum: MinMove) -> List<Line> {
  claim has_same_facts(result, lines) and has_no_small_move(result, minimum.amount)
  spec coverage = total_coverage(result, limits)
  claim coverage >= min(now, wanted)
  spec aim = if coverage >= wanted { wanted } else { now }
  claim adds_only_needed(result, limits, aim)
  claim recalls_all_it_can(result, limits, aim, minimum.amount)

  best_set(lines, limits, wanted, minimum)
    else best_set(lines, limits, min(now, wanted), minimum)
    else panic("what's posted covers as much as it does now, for no more")
}

// In a larger sheet, trying every pair of assets for a swap would take too long, and so would
// choosing greedily twice.
const max_searched_lines = 1000

// Returns none if it finds no set that reaches the aim at today's cost or less. `minimum` leaves
// out the lines whose moves were too small without it.
fn best_set(lines: [Line], limits: Limits, aim: i128, minimum: MinMove) -> List<Line>? {
  claim if result is some(set) { is_choice(set, lines, limits, aim, minimum.amount) }

  // A sheet of up to 1,000 rows never runs out of patience, and the largest still takes seconds.
  patience = max(3, plans.max_lines / max(lines.size, 1))
  greedy = without_small_moves(lines, limits, aim, MinMove(minimum.amount), patience)
  if minimum.amount == 0 or lines.size > max_searched_lines { return greedy }

  // Any line may make a large move, but leaving those out from the start sometimes costs less.
  cautious = without_small_moves(lines, limits, aim, minimum, patience)
  cheaper(cheaper(cautious, greedy), after_best_swap(lines, limits, aim, minimum.amount))
}

// Makes the cheapest swap that reaches the aim, and then any other recall that the aim allows.
fn after_best_swap(lines: [Line], limits: Limits, aim: i128, amount: Requirement) -> List<Line>? {
  claim if result is some(set) { is_choice(set, lines, limits, aim, amount) }

  swap = try swaps.cheapest(lines, limits, aim, amount)
  var set = with_proposed(lines, MinMove(amount), line => line.terms.is_eligible)
  for change in swap.changes() { set[change.at].proposed = change.quantity }
  set = with_all_recalls(set, tranches_by_cost(lines), limits, aim, amount)
  if plans.proposed_cost(set) <= plans.posted_cost(lines) { set } else { none }
}

// Makes every recall that's big enough and that the aim allows, whatever was left out before. The
// set has to reach the aim, with no small move and no needless unit.
fn with_all_recalls(
  take lines: List<Line>,
  tranches: [Tranche],
  limits: Limits,
  aim: i128,
  amount: Requirement,
) -> List<Line> {
  proved require are_tranches_of(tranches, lines)
  require lines.all(line => line.terms.counts() or line.proposed <= line.posted)
  claim is_choice(result, old lines, limits, aim, amount)

  minimum = MinMove(amount)
  set = without_excess(lines, tranches, limits, aim, minimum, stops_at_minimum: false)
  if not minimum.is_met_by(set) { panic("only a needless unit can leave a move too small") }
  set
}

// Dropping needless units can leave a post too small. It's left out, and the set is chosen again.
// That seldom takes more than a few tries, but the next post may be left too small in its turn, and
// so on through the sheet. So after `patience` tries no further asset is brought in, and after as
// many again there are only recalls, which are never left too small.
fn without_small_moves(
  lines: [Line],
  limits: Limits,
  aim: i128,
  take minimum: MinMove,
  patience: Size,
) -> List<Line>? {
  claim if result is some(set) { is_choice(set, lines, limits, aim, (old minimum).amount) }

  tranches = tranches_by_cost(lines)
  for tries in 1..=2 * patience + 1 {
    set = try cheapest_set(lines, tranches, limits, aim, minimum)
    if minimum.is_met_by(set) {
      if minimum.left_out.is_empty() { return set }
      return with_all_recalls(set, tranches, limits, aim, minimum.amount)
    }

    minimum.leave_out_small(set)
    if tries >= patience { minimum.leave_out_unmoved(set) }
    if tries >= 2 * patience { minimum.leave_out_posts() }
  }

  panic("a set with no posts has no small move")
}

// Returns none if it finds no set that reaches the aim at today's cost or less.
fn cheapest_set(
  lines: [Line],
  tranches: [Tranche],
  limits: Limits,
  aim: i128,
  minimum: MinMove,
) -> List<Line>? {
  proved require are_tranches_of(tranches, lines)
  claim if result is some(set) {
    has_same_facts(set, lines)
      and total_coverage(set, limits) >= aim
      and adds_only_needed(set, limits, aim)
      and (not minimum.left_out.is_empty() or recalls_all_it_can(set, limits, aim, minimum.amount))
  }

  // One set starts from the eligible part of what's posted. It wins a tie, to save needless moves.
  eligible = with_proposed(lines, minimum, line => line.terms.is_eligible)
  kept = completed(eligible, tranches, limits, aim, minimum)

  // The other starts from what's free to fund, since recalling that would save nothing.
  free = with_proposed(lines, minimum, line => line.terms.is_eligible and line.terms.funding == 0)
  filled = completed(free, tranches, limits, aim, minimum)

  // Either may fall short where the other doesn't, if the last post that it needs is too small.
  chosen = try cheaper(kept, filled)
  if plans.proposed_cost(chosen) <= plans.posted_cost(lines) { chosen } else { none }
}

// The first wins a tie.
fn cheaper(take first: List<Line>?, take second: List<Line>?) -> List<Line>? {
  one = first else return second
  other = second else return one
  if plans.proposed_cost(other) < plans.proposed_cost(one) { other } else { one }
}

// Proposes what's posted for the lines that `is_kept` accepts or that the minimum keeps, and
// nothing for the others.
fn with_proposed(lines: [Line], minimum: MinMove, is_kept: fn(Line) -> Bool) -> List<Line> {
  List.filled_by(lines.size, at => {
    line = lines[at]
    Line {
      ..line,
      proposed: if is_kept(line) { line.posted } else { minimum.allowed(at, line, 0) },
    }
  })
}

// Brings a set up to the aim, and then drops what it doesn't need.
fn completed(
  take start: List<Line>,
  tranches: [Tranche],
  limits: Limits,
  aim: i128,
  minimum: MinMove,
) -> List<Line>? {
  proved require are_tranches_of(tranches, start)
  proved require every line in start { line.proposed <= line.posted }
  claim if result is some(set) {
    has_same_facts(set, old start)
      and total_coverage(set, limits) >= aim
      and adds_only_needed(set, limits, aim)
      and (not minimum.left_out.is_empty() or recalls_all_it_can(set, limits, aim, minimum.amount))
  }

  var set = try cheapest_first(start, tranches, limits, aim, minimum)

  // An excess is first shared among the posts, so that as few as possible end up too small.
  if minimum.amount > 0 {
    set = without_excess(set, tranches, limits, aim, minimum, stops_at_minimum: true)
  }

  without_excess(set, tranches, limits, aim, minimum, stops_at_minimum: false)
}

// Returns a key that orders lines by the cost of a dollar of coverage, in which the price cancels
// out. Two different ratios differ by at least 1 in 10^8, so scaling by that keeps them apart.
fn unit_cost(line: Line) -> Int {
  require line.terms.counted_share() > 0

  line.terms.funding.units * 100_000_000 / line.terms.counted_share()
}

// Each line that counts has a tranche that starts from nothing, and no other line has any.
spec fn are_tranches_of(tranches: [Tranche], lines: [Line]) -> Bool {
  every tranche in tranches {
    tranche.line < lines.size
      and lines[tranche.line].terms.counts()
      and tranche.above <= lines[tranche.line].posted
  }
    and every at, line in lines {
      not line.terms.counts()
        or any tranche in tranches { tranche.line == at and tranche.above == 0 }
    }
}

// Among equally cheap units, those that are already posted come first.
fn tranches_by_cost(lines: [Line]) -> List<Tranche> {
  claim are_tranches_of(result, lines)

  var posted = List<Tranche>(), idle = List<Tranche>()
  for at, line in lines {
    if not line.terms.counts() { continue }
    rate = unit_cost(line)
    posted.push(Tranche { line: at, above: 0, up_to: line.posted, rate })
    idle.push(Tranche { line: at, above: line.posted, up_to: line.posted + line.available, rate })
  }

  var tranches = posted + idle
  tranches.sort_by_int(tranche => Int(tranche.rate))
  tranches
}

// Returns the line's quantity with one more unit of the tranche, or all that's posted if that would
// leave too small a recall. Returns none if there's no such unit, or it would be too small a post.
fn next_step(tranche: Tranche, line: Line, quantity: Quantity, minimum: MinMove) -> Quantity? {
  if quantity >= tranche.up_to { return none }
  next = minimum.allowed(tranche.line, line, quantity + 1)
  if next > quantity { next } else { none }
}

// `cost` is less that of the smaller units that were taken after it, which it would make needless.
data LastUnit { line: Size, cost: i128, rate: i128 }

// Whole units seldom fill a group exactly. So this fills each from the cheapest up, and adds a
// tranche for the cheapest unit that would take it over its limit. Only part of that unit counts,
// so it has a higher rate than the rest of its line, and is used only if that's still worth it.
fn with_last_units(
  take tranches: List<Tranche>,
  lines: [Line],
  take tally: Tally,
  minimum: MinMove,
) -> List<Tranche> {
  if tally.limits.is_empty() { return tranches }

  var last_units = Map<Group, LastUnit>(), quantities = lines.map(line => line.proposed)
  for tranche in tranches {
    group = lines[tranche.line].group else continue
    var last = copy last_units.get(group)
    room = tally.room(group)
    if room <= 0 or (last is some(unit) and unit.rate <= tranche.rate) { continue }

    line = lines[tranche.line]
    terms = line.terms
    before = quantities[tranche.line]
    most = terms.most_units_under(room + 1 + terms.coverage(before))
    after = minimum.allowed(tranche.line, line, Quantity(min(most, i128(tranche.up_to))))
    tally.add(group, terms.coverage(after) - terms.coverage(before))
    quantities[tranche.line] = after

    if edit last is some(unit) { unit.cost -= terms.cost(after) - terms.cost(before) }
    if next_step(tranche, line, after, minimum) is some(next) {
      cost = terms.cost(next) - terms.cost(after)
      if not (last is some(unit) and unit.cost <= cost) {
        last = LastUnit { line: tranche.line, cost, rate: tranche.rate }
      }
    }

    left = tally.room(group)
    if left > 0 and last is some(unit) {
      last_units[group] = LastUnit { ..unit, rate: max(unit.cost / left, tranche.rate) }
    }
  }

  for _, unit in last_units {
    line = lines[unit.line]
    up_to = line.posted + line.available
    tranches.push(Tranche { line: unit.line, above: 0, up_to, rate: unit.rate, is_last_unit: true })
  }

  tranches.sort_by(tranche => tranche.rate)
  tranches
}

// Adds to what the lines propose. It takes units from the cheapest up, always stopping short of the
// aim, and notes each place where one more unit would reach it. The cheapest of those is the
// result. So a large unit isn't posted to fill a small gap that some dearer but smaller unit fills
// for less. A group that's full is passed over, and a line whose move would be too small stays as
// it's posted. Returns none if all the units together fall short.
fn cheapest_first(
  take lines: List<Line>,
  tranches: [Tranche],
  limits: Limits,
  aim: i128,
  minimum: MinMove,
) -> List<Line>? {
  proved require are_tranches_of(tranches, lines)
  proved require every line in lines { line.proposed <= line.posted }
  claim if result is some(set) {
    has_same_facts(set, old lines)
      and every line in set { line.terms.counts() or line.proposed <= line.posted }
  }

  var tally = plans.proposed_tally(lines, limits), cost: i128 = 0
  if tally.coverage >= aim { return lines }

  var taken = List<Tranche>(), best: Finish? = none
  var quantities = lines.map(line => line.proposed)
  for tranche in with_last_units(tranches, lines, tally, minimum) {
    invariant every done in taken { done.line < lines.size and lines[done.line].terms.counts() }
    invariant if best is some(finish) { 1 <= finish.tranche_count <= taken.size }

    line = lines[tranche.line]
    group = line.group
    gap = aim - tally.coverage
    if gap <= 0 { break }  // A recall that was left out has filled it.
    room = if group is some(name) { tally.room(name) } else { gap }
    if room <= 0 { continue }

    terms = line.terms
    before = quantities[tranche.line]
    var most = terms.most_units_under(min(gap, room + 1) + terms.coverage(before))
    if tranche.is_last_unit and room < gap { most += 1 }
    fitting = Quantity(min(most, i128(tranche.up_to)))
    after = minimum.allowed(tranche.line, line, fitting)
    tally.add(group, terms.coverage(after) - terms.coverage(before))
    cost += terms.cost(after) - terms.cost(before)
    quantities[tranche.line] = after
    taken.push(Tranche { ..tranche, up_to: after })

    if room >= gap and next_step(tranche, line, fitting, minimum) is some(quantity) {
      extra = terms.cost(quantity) - terms.cost(after)
      finish = Finish { tranche_count: taken.size, quantity, cost: cost + extra }
      if not (best is some(earlier) and earlier.cost <= finish.cost) { best = finish }
    }
  }

  finish = try best
  for tranche in taken[..finish.tranche_count] { lines[tranche.line].proposed = tranche.up_to }

  lines[taken[finish.tranche_count - 1].line].proposed = finish.quantity
  lines
}

// A way to reach the aim: the first tranches that were taken, with the last one's line at
// `quantity`.
data Finish { tranche_count: Size, quantity: Quantity, cost: i128 }

// Drops the units that aren't needed to reach the aim, the dearest first. Among equally dear
// units, the lowest row goes first, and those that are already posted go last. A recall that would
// be too small isn't made. A post may be left too small, or with `stops_at_minimum`, may keep
// units that aren't needed.
fn without_excess(
  take lines: List<Line>,
  tranches: [Tranche],
  limits: Limits,
  aim: i128,
  minimum: MinMove,
  stops_at_minimum: Bool,
) -> List<Line> {
  proved require are_tranches_of(tranches, lines)
  proved require every line in lines { line.terms.counts() or line.proposed <= line.posted }
  claim has_same_facts(result, old lines)
  claim total_coverage(result, limits) >= aim
  claim every line in result { line.terms.counts() or line.proposed <= line.posted }
  claim stops_at_minimum or adds_only_needed(result, limits, aim)
  claim if minimum.left_out.is_empty() { recalls_all_it_can(result, limits, aim, minimum.amount) }

  for at, edit line in lines {
    if line.terms.cost(1) > 0 and not line.terms.counts() {
      line.proposed = minimum.allowed(at, line, 0)
    }
  }

  var tally = plans.proposed_tally(lines, limits)
  if tally.coverage < aim { panic("the set reaches the aim") }

  for at, tranche in reverse tranches {
    invariant plans.is_tally_of(tally, lines, limits, line => line.proposed)
      and tally.coverage >= aim
    invariant every line in lines { line.terms.counts() or line.proposed <= line.posted }
    invariant stops_at_minimum
      or every done in tranches[at..] { is_trimmed(lines[done.line], tally, aim) }
    invariant if minimum.left_out.is_empty() {
      every line in lines {
        line.terms.counts() or is_recalled(line, tally, aim, minimum.amount)
      }
        and every done in tranches[at..] {
          done.above > 0 or is_recalled(lines[done.line], tally, aim, minimum.amount)
        }
    }

    spec earlier = lines
    spec earlier_tally = tally
    edit line = lines[tranche.line]

    // Recalling what's free to fund would save nothing.
    least = if line.terms.cost(1) == 0 { line.posted } else { tranche.above }
    if line.proposed <= least { continue }
    before = line.terms.coverage(line.proposed)
    needed = before - tally.spare(line.group, aim)
    fewest = Quantity(line.terms.fewest_units_covering(needed))
    var quantity = max(fewest, least)
    if quantity < line.posted {
      quantity = minimum.allowed(tranche.line, line, quantity)
    } else if stops_at_minimum and quantity > line.posted {
      smallest = line.posted + line.terms.fewest_units_worth(minimum.amount)
      quantity = Quantity(max(smallest, quantity))
    }

    line.proposed = min(quantity, line.proposed)

    tally.add(line.group, line.terms.coverage(line.proposed) - before)
    proof plans.changes_one_line(
      earlier,
      lines,
      each => each.proposed,
      each => each.proposed,
      limits,
      tranche.line,
    )
    prove lines[tranche.line].proposed <= earlier[tranche.line].proposed
    prove aim <= tally.coverage <= earlier_tally.coverage
    prove every group: Group? {
      spare_of(tally, group, aim) <= spare_of(earlier_tally, group, aim)
    }

    prove stops_at_minimum or is_trimmed(lines[tranche.line], tally, aim)
    spec trimmed = lines[tranche.line]
    prove spare_of(tally, trimmed.group, aim)
      == assets.exact_coverage(trimmed.terms, trimmed.proposed) - needed
    prove if minimum.left_out.is_empty() and tranche.above == 0 {
      every fewer: Quantity {
        if is_further_recall(trimmed, fewer, minimum.amount) { fewer < fewest }
      }
    }

    prove if minimum.left_out.is_empty() and tranche.above == 0 {
      is_recalled(trimmed, tally, aim, minimum.amount)
    }
  }

  proof recalled_is_all(lines, tally, limits, aim, minimum.amount)
  if stops_at_minimum { return lines }
  proof trimmed_is_needed(lines, tally, limits, aim)
  lines
}
