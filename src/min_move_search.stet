// Searches for a set that has no small move. A minimum move can lead the greedy choice astray, so
// this makes that choice several times, and tries single swaps too.
import ./assets { Requirement }
import ./excess
import ./greedy
import ./groups { Limits }
import ./min_moves { MinMove }
import ./plans { Line }
import ./ranking { Tranche, are_tranches_of }
import ./sets { is_choice }
import ./swaps

// In a larger sheet, trying every pair of assets for a swap would take too long, and so would
// choosing greedily twice.
const max_searched_lines = 1000

// Returns none if it finds no set that reaches the aim at today's cost or less. `minimum` leaves
// out the lines whose moves were too small without it.
pub fn choose(lines: [Line], limits: Limits, aim: i128, minimum: MinMove) -> List<Line>? {
  claim if result is some(set) { is_choice(set, lines, limits, aim, minimum.amount) }

  // A sheet of up to 1,000 rows never runs out of patience, and the largest still takes seconds.
  patience = max(3, plans.max_lines / max(lines.size, 1))
  greedy = without_small_moves(lines, limits, aim, MinMove(minimum.amount), patience)
  if minimum.amount == 0 or lines.size > max_searched_lines { return greedy }

  // Any line may make a large move, but leaving those out from the start sometimes costs less.
  cautious = without_small_moves(lines, limits, aim, minimum, patience)
  sets.cheaper(sets.cheaper(cautious, greedy), after_best_swap(lines, limits, aim, minimum.amount))
}

// Makes the cheapest swap that reaches the aim, and then any other recall that the aim allows.
fn after_best_swap(lines: [Line], limits: Limits, aim: i128, amount: Requirement) -> List<Line>? {
  claim if result is some(set) { is_choice(set, lines, limits, aim, amount) }

  swap = try swaps.cheapest(lines, limits, aim, amount)
  var set = sets.starting_set(lines, MinMove(amount), line => line.terms.is_eligible)
  for change in swap.changes() { set[change.at].proposed = change.quantity }
  set = with_all_recalls(set, ranking.cheapest_first(lines), limits, aim, amount)
  if plans.proposed_cost(set) <= plans.posted_cost(lines) { set } else { none }
}

// Makes every recall that's big enough and that the aim allows, whatever was left out before. The
// set has to reach the aim, with no small move and no needless unit.
fn with_all_recalls(
  take lines: List<Line>,
  tranches: [Tranche],
  limits: Limits,
  aim: i128,
  amount: Requirement,
) -> List<Line> {
  proved require are_tranches_of(tranches, lines)
  require lines.all(line => line.terms.counts() or line.proposed <= line.posted)
  claim is_choice(result, old lines, limits, aim, amount)

  minimum = MinMove(amount)
  set = excess.without_excess(lines, tranches, limits, aim, minimum, stops_at_minimum: false)
  if not minimum.is_met_by(set) { panic("only a needless unit can leave a move too small") }
  set
}

// Dropping needless units can leave a post too small. It's left out, and the set is chosen again.
// That seldom takes more than a few tries, but the next post may be left too small in its turn, and
// so on through the sheet. So after `patience` tries no further asset is brought in, and after as
// many again there are only recalls, which are never left too small.
pub fn without_small_moves(
  lines: [Line],
  limits: Limits,
  aim: i128,
  take minimum: MinMove,
  patience: Size,
) -> List<Line>? {
  claim if result is some(set) { is_choice(set, lines, limits, aim, (old minimum).amount) }

  tranches = ranking.cheapest_first(lines)
  for tries in 1..=2 * patience + 1 {
    set = try greedy.choose(lines, tranches, limits, aim, minimum)
    if minimum.is_met_by(set) {
      if minimum.left_out.is_empty() { return set }
      return with_all_recalls(set, tranches, limits, aim, minimum.amount)
    }

    minimum.leave_out_small(set)
    if tries >= patience { minimum.leave_out_unmoved(set) }
    if tries >= 2 * patience { minimum.leave_out_posts() }
  }

  panic("a set with no posts has no small move")
}
