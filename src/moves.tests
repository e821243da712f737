import ./assets { Requirement, Terms }
import ./chooser
import ./samples { two_swaps }

fn own_value(plan: Plan, held: Held, group: groups.Group?) -> i128 {
  plan.lines.filter(line => line.terms.is_eligible and line.group == group).sum(line => {
    worth = i128(held_of(held, line.asset)) * line.terms.price.units
    (worth * 10_000 - worth * line.terms.haircut.units) / 100_000_000
  })
}

fn own_coverage(plan: Plan, held: Held) -> i128 {
  var coverage = own_value(plan, held, none)
  for group, limit in plan.limits {
    coverage += min(own_value(plan, held, group), i128(limit.units))
  }

  coverage
}

// Makes the plan's moves one at a time, and checks the coverage after each with its own arithmetic.
fn carry_out(plan: Plan) -> List<Text> {
  var held = Held(), made = List<Text>()
  for line in plan.lines { held[line.asset] = line.posted }
  while next_move(plan, held) is some(move) {
    change = if move.kind is :post { move.quantity } else { -move.quantity }
    held[move.asset] = held_of(held, move.asset) + change
    made.push("{move.kind} {move.quantity} {move.asset}")

    coverage = own_coverage(plan, held)
    expect coverage * 50 >= i128(plan.requirement.units) * 51
    expect move.kind is :post or coverage >= plan.aim.units
  }

  expect plan.lines.all(line => held_of(held, line.asset) == line.proposed)
  made
}

test "each recall follows the posts that allow it" {
  expect carry_out(two_swaps())
    == ["post 42 BILL", "recall 42 GOLD", "post 60 BOND", "recall 60 CASH"]
}

test "a recall waits if it would leave coverage a hundredth of a cent short" {
  bond = Terms { price: 0.0001, haircut: 0, funding: 0 }
  plan = Plan(100, [
    samples.dollar_line("CASH", 50, posted: 102),
    Line { asset: "A", terms: bond, posted: 0, available: 101_9999, proposed: 101_9999 },
    Line { asset: "B", terms: bond, posted: 0, available: 1, proposed: 1 },
  ])
  expect carry_out(plan) == ["post 1019999 A", "post 1 B", "recall 102 CASH"]
}

test "no recall goes before the aim is covered, even of what counts for nothing" {
  lines: List<Line> = [
    samples.ineligible(samples.dollar_line("OLD", 10, posted: 7)),
    samples.dollar_line("CASH", 50, posted: 1),
    samples.dollar_line("GOLD", 40, posted: 102),
    samples.dollar_line("BILL", 10, available: 105, proposed: 105),
  ]

  expect carry_out(Plan(100, lines))
    == ["recall 7 OLD", "recall 1 CASH", "post 105 BILL", "recall 102 GOLD"]
  expect carry_out(Plan(100, lines, aim: 103))
    == ["recall 7 OLD", "post 105 BILL", "recall 1 CASH", "recall 102 GOLD"]
  expect carry_out(Plan(100, lines, aim: 103.0001))
    == ["post 105 BILL", "recall 7 OLD", "recall 1 CASH", "recall 102 GOLD"]
}

test "a post to a full group releases only a recall from that group" {
  expect carry_out(samples.swap_in_full_group())
    == ["post 30 C2", "recall 30 C1", "post 30 BILL", "recall 30 CASH"]
}

test "an account isn't covered by what's above a limit" {
  held: Held = Map.of_pairs([("CASH", 42), ("C1", 30), ("C2", 30)])
  expect next_move(samples.swap_in_full_group(), held) fails Mismatch.short(72_0000)
}

test "an account that the plan can't explain is refused" {
  expect next_move(
    two_swaps(),
    Map.of_pairs([("CASH", 61), ("GOLD", 42)]),
  ) fails Mismatch.unexpected("CASH", 61)
  expect next_move(
    two_swaps(),
    Map.of_pairs([("CASH", 60), ("GOLD", 42), ("OIL", 1)]),
  ) fails Mismatch.unexpected("OIL", 1)
  expect next_move(two_swaps(), Map.of_pairs([("CASH", 60)])) fails Mismatch.short(60_0000)
}

type Units = Int where 0 <= it <= 100_000
type Share = Int where 0 <= it <= 100

test "any proposal is finished, with one move for each asset that changes" (
  rows: List<(Terms, Units, Units)>,
  percent: Share,
) {
  var lines = List<Line>()
  for at, (terms, posted, available) in rows {
    lines.push(Line { asset: "A{at}", terms, posted, available, proposed: 0 })
  }

  requirement = Requirement.units(Int(plans.posted_tally(lines, Map()).coverage * percent / 102))
  plan = chooser.propose(requirement, lines)
  expect carry_out(plan).size == plan.lines.count(line => line.posted != line.proposed)
}

// `is_moved` says that a run which stopped has made this asset's move, whether or not in its turn.
data Row { funding: Few, posted: Few, available: Few, is_corp: Bool, is_moved: Bool }
type Few = Int where 0 <= it <= 9

test "from any point of a plan, a recall goes as soon as it leaves the aim, and no sooner" (
  rows: [Row; 6],
  limit: Few,
  percent: Share,
  target: assets.Target,
) {
  var lines = List<Line>()
  for at, row in rows {
    funding = assets.BasisPoints.units(row.funding)
    line = samples.dollar_line("A{at}", funding, row.posted, row.available)
    lines.push(if row.is_corp { samples.in_group("CORP", line) } else { line })
  }

  limits = samples.corp_limit(assets.Amount.units(limit * 1_5000))
  requirement = Requirement.units(Int(plans.posted_tally(lines, limits).coverage * percent / 102))
  plan = chooser.propose(requirement, lines, target, limits)
  var held = Held()
  for at, line in plan.lines {
    held[line.asset] = if rows[at].is_moved { line.proposed } else { line.posted }
  }

  coverage = own_coverage(plan, held)
  if coverage * 50 < i128(requirement.units) * 51 {
    expect next_move(plan, held) fails Mismatch.short(coverage)
    return
  }

  unmoved = plan.lines.filter(line => held[line.asset] != line.proposed)
  recall = unmoved.first_where(line => {
    var after = copy held
    after[line.asset] = line.proposed
    line.proposed < line.posted and own_coverage(plan, after) >= plan.aim.units
  })

  post = unmoved.first_where(line => line.proposed > line.posted)
  expect next_move(plan, held)?.asset == (recall else post)?.asset
  expect (next_move(plan, held) is none) == unmoved.is_empty()
}
