// Searches for a set that has no small move. A minimum move can lead the greedy choice astray, so
// this makes that choice several times, and tries single swaps too.
import ./excess
import ./exclusions { Exclusions }
import ./greedy
import ./min_moves
import ./plans { Line }
import ./ranking { Tranche, are_tranches_of }
import ./sets { Goal, is_choice }
import ./swaps

// In a larger sheet, trying every pair of assets for a swap would take too long, and so would
// choosing greedily twice.
const max_searched_lines = 1000

// Returns none if it finds no set that reaches the aim at today's cost or less. `plain` is the set
// that was chosen with no minimum.
pub fn choose(lines: [Line], tranches: [Tranche], goal: Goal, plain: [Line]) -> List<Line>? {
  proved require are_tranches_of(tranches, lines)
  claim if result is some(set) { is_choice(set, lines, goal) }

  // A sheet of up to 1,000 rows never runs out of patience, and the largest still takes seconds.
  patience = max(3, plans.max_lines / max(lines.size, 1))
  bold = without_small_moves(lines, tranches, goal, Exclusions(), patience)
  if lines.size > max_searched_lines { return bold }

  // Any line may make a large move, but it sometimes costs less to exclude from the start those
  // whose moves were too small with no minimum.
  var excluded = Exclusions()
  excluded.add_small(plain, goal.min_move)
  cautious = without_small_moves(lines, tranches, goal, excluded, patience)
  sets.cheaper(sets.cheaper(cautious, bold), after_best_swap(lines, tranches, goal))
}

// Dropping needless units can leave a post too small. It's excluded, and the set is chosen again.
// That seldom takes more than a few tries, but the next post may be left too small in its turn, and
// so on through the sheet. So after `patience` tries no further asset is brought in, and after as
// many again there are only recalls, which are never left too small.
fn without_small_moves(
  lines: [Line],
  tranches: [Tranche],
  goal: Goal,
  take excluded: Exclusions,
  patience: Size,
) -> List<Line>? {
  proved require are_tranches_of(tranches, lines)
  claim if result is some(set) { is_choice(set, lines, goal) }

  for tries in 1..=2 * patience + 1 {
    set = try greedy.choose(lines, tranches, goal, excluded)
    if min_moves.is_met_by(set, goal.min_move) {
      // Only an excluded line can have a recall left to make.
      return if excluded.lines.is_empty() { set } else { finished(set, tranches, goal) }
    }

    excluded.add_small(set, goal.min_move)
    if tries >= patience { excluded.add_unmoved(set) }
    if tries >= 2 * patience { excluded.add_all_posts() }
  }

  panic("a set with no posts has no small move")
}

// Makes the cheapest swap that reaches the aim, and then any other recall that the aim allows.
fn after_best_swap(lines: [Line], tranches: [Tranche], goal: Goal) -> List<Line>? {
  proved require are_tranches_of(tranches, lines)
  claim if result is some(set) { is_choice(set, lines, goal) }

  swap = try swaps.cheapest(lines, goal.limits, goal.aim, try goal.min_move)
  var set = sets.starting_set(lines, goal, Exclusions(), line => line.terms.is_eligible)
  for change in swap.changes() { set[change.at].proposed = change.quantity }
  sets.if_affordable(finished(set, tranches, goal))
}

// A search holds some lines still while it settles the posts: a swap holds all but two, and a
// greedy try those that are excluded. This lets go of them, and makes every recall that the aim
// allows. The draft has to reach the aim, with no small move and no needless unit.
fn finished(take draft: List<Line>, tranches: [Tranche], goal: Goal) -> List<Line> {
  proved require are_tranches_of(tranches, draft)
  require draft.all(line => line.terms.counts() or line.proposed <= line.posted)
  claim is_choice(result, old draft, goal)

  excess.drop_all(edit draft, tranches, goal, Exclusions())
  if not min_moves.is_met_by(draft, goal.min_move) {
    panic("only a needless unit can leave a move too small")
  }

  draft
}
