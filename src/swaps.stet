// Finds the cheapest swap: one recall, one post or one of each, from what's posted today. Neither
// move is too small, the post has no needless unit, and nothing that's free to fund is recalled.
// Coverage is in hundredths of a cent.
import ./assets { MinMove, Quantity }
import ./groups { Limits, Tally }
import ./plans { Line }

// The line at `at` moves to `quantity`, which changes the yearly cost by `cost`.
pub data Change { at: Size, quantity: Quantity, cost: i128 }
pub data Swap { recall: Change? = none, post: Change? = none }

pub fn Swap.changes(self) -> List<Change> { [@recall, @post].filter_map(change => change) }

fn Swap.cost(self) -> i128 { (@recall?.cost else 0) + (@post?.cost else 0) }

fn Change.new(at: Size, line: Line, quantity: Quantity) -> Change {
  Change { at, quantity, cost: line.terms.cost(quantity) - line.terms.cost(line.posted) }
}

// A line that can be recalled. It keeps `most_kept` after the smallest recall that's big enough,
// and its group is `over` its limit by so much, which can go with no loss of coverage.
data Source { at: Size, line: Line, most_kept: Quantity, over: i128 }

fn Source.of(at: Size, line: Line, tally: Tally, min_move: MinMove) -> Source? {
  if not line.terms.counts() or line.terms.funding == 0 { return none }
  most_kept = line.posted - line.terms.fewest_units_worth(min_move)
  if most_kept < 0 { return none }
  over = if line.group is some(group) { max(-tally.room(group), 0) } else { 0 }
  Source { at, line, most_kept: Quantity(most_kept), over }
}

// Returns the value that leaves its group, if it keeps this many units.
fn Source.loss(self, kept: Quantity) -> i128 {
  @line.terms.coverage(@line.posted) - @line.terms.coverage(kept)
}

// Returns the fewest units that it can keep, and lose no more coverage than `spare`.
fn Source.fewest_kept(self, spare: i128) -> i128 {
  @line.terms.fewest_units_covering(@loss(0) - @over - spare)
}

// A line that can be posted. A gap of `least` needs all of the smallest post that's big enough, and
// a gap of `most` takes all that's idle. Only as much counts as its group has `room` for.
data Filler { at: Size, line: Line, least: i128, most: i128, room: i128? }

fn Filler.of(at: Size, line: Line, tally: Tally, min_move: MinMove) -> Filler? {
  terms = line.terms
  if not terms.counts() { return none }
  fewest = terms.fewest_units_worth(min_move)
  if fewest > line.available { return none }
  now = terms.coverage(line.posted)
  Filler {
    at,
    line,
    least: terms.coverage(Quantity(line.posted + fewest - 1)) - now + 1,
    most: terms.coverage(line.posted + line.available) - now,
    room: line.group.map(group => max(tally.room(group), 0)),
  }
}

// Returns the post that just fills a gap, unless that's too small or there isn't enough.
fn Filler.fill(self, gap: i128) -> Change? {
  if not (@least <= gap <= @most) { return none }
  terms = @line.terms
  Change(@at, @line, Quantity(terms.fewest_units_covering(terms.coverage(@line.posted) + gap)))
}

// Returns the cheapest swap that covers the aim, or none if no swap does. Through rounding it may
// cost more than the best, but by less than one unit of what that posts.
pub fn cheapest(lines: [Line], limits: Limits, aim: i128, min_move: MinMove) -> Swap? {
  require min_move > 0

  tally = plans.posted_tally(lines, limits)
  gap = aim - tally.coverage
  var sources = List<Source>(), fillers = List<Filler>()
  for at, line in lines {
    if Source.of(at, line, tally, min_move) is some(source) { sources.push(source) }

    // No recall makes up for a group that hasn't room for the gap that's there today.
    if Filler.of(at, line, tally, min_move) is some(filler) and gap <= (filler.room else gap) {
      fillers.push(filler)
    }
  }

  // One move wins a tie with two.
  var swaps = sources.filter_map(source => recall_alone(source, gap))
  swaps += fillers.filter_map(filler => Swap { post: try filler.fill(gap) })
  swaps += sources.filter_map(source => {
    cheapest_of(fillers.filter_map(filler => one_of_each(source, filler, gap)))
  })

  cheapest_of(swaps)
}

// The first wins a tie.
fn cheapest_of(swaps: [Swap]) -> Swap? { swaps.min_by(swap => swap.cost()) }

fn recall_alone(source: Source, gap: i128) -> Swap? {
  kept = source.fewest_kept(-gap)
  if gap > 0 or kept > source.most_kept { return none }
  Swap { recall: Change(source.at, source.line, Quantity(kept)) }
}

// A larger recall needs a larger post, so the recalls that work form one range. Along it the cost
// changes at a steady rate, but for rounding, and for a turn where the source's group comes down to
// its limit. So the cheapest is at an end of the range, or at that turn.
fn one_of_each(source: Source, filler: Filler, gap: i128) -> Swap? {
  if source.at == filler.at { return none }

  // Within one group, the recall makes room for the post, and the post makes up for all of it.
  is_one_group = source.line.group == filler.line.group
  most = if is_one_group { filler.most } else { min(filler.most, filler.room else filler.most) }
  at_limit = source.fewest_kept(0)

  // What the source might keep. Any that's out of its range stands for the nearer end.
  choices = [
    i128(source.most_kept),                          // the smallest recall that's big enough
    source.fewest_kept(filler.least - 1 - gap) - 1,  // the smallest whose post is big enough
    at_limit,
    at_limit - 1,
    source.fewest_kept(most - gap),  // the largest that the post can make up for
  ]

  cheapest_of(choices.filter_map(choice => {
    kept = Quantity(choice.clamp(0, source.most_kept))
    loss = source.loss(kept) - source.over
    needed = gap + if is_one_group { loss } else { max(loss, 0) }
    if needed > most { return none }
    Swap { recall: Change(source.at, source.line, kept), post: try filler.fill(needed) }
  }))
}
