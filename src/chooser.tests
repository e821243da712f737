import ./assets { Terms }
import ./samples { dollar_line, ineligible }

fn proposed(requirement: Requirement, lines: Lines, target: Target = 102) -> List<Int> {
  propose(requirement, lines, target).lines.map(line => Int(line.proposed))
}

fn priced(line: Line, price: assets.Price, haircut: assets.Percent = 0) -> Line {
  Line { ..line, terms: Terms { ..line.terms, price, haircut } }
}

test "the cheapest assets replace the dearest, as far as they go" {
  cash = dollar_line("CASH", 50, posted: 102)
  note = dollar_line("NOTE", 20, available: 30)
  expect proposed(100, [cash, note, dollar_line("BOND", 10, available: 40)]) == [32, 30, 40]
  expect proposed(100, [cash, note, dollar_line("BOND", 10, available: 400)]) == [0, 0, 102]
}

test "a low funding rate isn't cheaper if the haircut outweighs it" {
  junk = priced(dollar_line("JUNK", 30, available: 1000), 1, haircut: 50)
  expect proposed(100, [dollar_line("CASH", 50, posted: 102), junk]) == [102, 0]
}

test "a tie moves nothing" {
  idle = dollar_line("BOND", 50, available: 500)
  expect proposed(100, [idle, dollar_line("CASH", 50, posted: 102)]) == [0, 102]
}

test "an excess comes out of what would be posted, before what's there at the same cost" {
  idle = dollar_line("IDLE", 10, available: 2)
  note = dollar_line("NOTE", 10, posted: 2)
  bond = priced(dollar_line("BOND", 20, available: 1), 100)
  expect proposed(100, [dollar_line("CASH", 90, posted: 100), idle, note, bond]) == [0, 0, 2, 1]
}

test "a small gap is filled with small units, even if they're dearer" {
  bond = priced(dollar_line("BOND", 10, available: 5), 100)
  expect proposed(100, [dollar_line("CASH", 50, posted: 102), bond]) == [2, 1]
}

test "excess is recalled, unless it's free" {
  expect proposed(100, [dollar_line("CASH", 50, posted: 500)]) == [102]
  expect proposed(0, [dollar_line("CASH", 50, posted: 500)]) == [0]
  expect proposed(100, [dollar_line("CASH", 50, 500), dollar_line("FREE", 0, 500)]) == [0, 500]
  expect proposed(0, []) == []
}

test "an ineligible asset is never posted, and is recalled even if it's free" {
  cash = dollar_line("CASH", 50, posted: 102)
  expect proposed(100, [cash, ineligible(dollar_line("OLD", 0, 7, 500))]) == [102, 0]
}

test "an account that's already short is refused, however much is idle" {
  expect propose(100, [dollar_line("CASH", 50, 101, 500)]) fails AlreadyShort { coverage: 101_0000 }
}

test "a target doesn't change which accounts are refused" {
  expect propose(100, [dollar_line("CASH", 0, 101, 500)], 105) fails AlreadyShort { .. }
  expect proposed(100, [dollar_line("CASH", 0, 102, 500)], 200) == [200]
}

test "a target is reached at today's cost, but not for more" {
  lines: Lines = [dollar_line("CASH", 20, posted: 103), dollar_line("BOND", 10, available: 6)]
  expect proposed(100, lines, 106) == [100, 6] and propose(100, lines, 106).aim == 106
  expect proposed(100, lines, 106.01) == [97, 6] and propose(100, lines, 106.01).aim == 103
}

test "what's posted is topped up, if choosing afresh would round to a dearer set" {
  lines: Lines = [
    priced(dollar_line("BOND", 11, posted: 2), 51),
    priced(dollar_line("BLOCK", 10, available: 1), 80),
    dollar_line("FREE", 0, available: 3),
  ]

  expect proposed(100, lines, 105) == [2, 0, 3]
}

type Few = Int where 0 <= it <= 4
type Share = Int where 0 <= it <= 100

// `percent` of the most that what's posted could cover.
fn requirement_for(lines: [Line], percent: Share) -> Requirement {
  most = min(plans.posted_tally(lines, Map()).coverage * 100 / 102, 1_000_000_000_000_000_000)
  Requirement.units(Int(most * percent / 100))
}

type Half = Int where 0 <= it <= 500_000_000_000

test "any account that's covered gets a plan" (rows: List<(Terms, Half, Half)>, percent: Share) {
  var lines = List<Line>()
  for at, (terms, posted, available) in rows {
    lines.push(Line { asset: "A{at}", terms, posted, available, proposed: 0 })
  }

  expect propose(requirement_for(lines, percent), lines).lines.size == rows.size
}

data Small { price: Few, haircut: Few, funding: Few, posted: Few, available: Few }

// Tries every set, with arithmetic of its own. Coverage is in dollars, and cost in dollar-points.
fn least_cost(rows: [Small], needed: Int) -> Int? {
  row = rows.first() else return if needed <= 0 { 0 } else { none }
  var costs = List<Int>()
  for quantity in 0..=row.posted + row.available {
    worth = quantity * row.price * 4
    rest = least_cost(rows[1..], needed - worth * (4 - row.haircut) / 4) else continue
    costs.push(rest + worth * row.funding)
  }

  costs.min()
}

fn small_lines(rows: [Small]) -> List<Line> {
  var lines = List<Line>()
  for at, row in rows {
    terms = Terms {
      price: assets.Price.units(row.price * 4_0000_0000),
      haircut: assets.Percent.units(row.haircut * 25_00),
      funding: assets.BasisPoints.units(row.funding * 1_00),
    }

    lines.push(Line {
      asset: "A{at}",
      terms,
      posted: row.posted,
      available: row.available,
      proposed: 0,
    })
  }

  lines
}

test "the choice is within one unit's cost of the best" (rows: [Small; 3], percent: Share) {
  lines = small_lines(rows)
  requirement = requirement_for(lines, percent)
  best = least_cost(rows, (requirement.units * 102).ceil_div(1_000_000))
    else panic("what's posted is enough")
  chosen = proposed(requirement, lines)
  var cost = 0
  for at, row in rows { cost += chosen[at] * row.price * 4 * row.funding }
  dearest_unit = rows.map(row => row.price * 4 * row.funding).max() else panic("there are rows")
  expect cost == best or best < cost < best + dearest_unit
}

// In dollars.
fn Small.unit_coverage(self) -> Int { @price * (4 - @haircut) }

test "a unit is posted only if it's needed, and a free one only if the free rows above won't do" (
  free: [Small; 3],
  others: [Small; 3],
  percent: Share,
) {
  var rows = List<Small>()
  for at in 0..3 { rows.extend([Small { ..free[at], funding: 0 }, others[at]]) }
  lines = small_lines(rows)
  requirement = requirement_for(lines, percent)
  chosen = proposed(requirement, lines)

  var spare = -(requirement.units * 102).ceil_div(1_000_000), idle_above = 0
  for at, row in rows { spare += chosen[at] * row.unit_coverage() }
  for at, row in rows {
    is_added = chosen[at] > row.posted
    expect not is_added or row.unit_coverage() > spare
    if row.funding > 0 { continue }
    expect chosen[at] >= row.posted
    expect not is_added or row.unit_coverage() > spare + idle_above
    idle_above += (row.posted + row.available - chosen[at]) * row.unit_coverage()
  }
}

// Three kinds of asset, so that many rows have the same terms.
table Grade | price: assets.Price | funding: assets.BasisPoints {
  cheap     | 1                   | 10
  large     | 5                   | 11
  dear      | 1                   | 90
}

test "no asset is recalled for another on the same terms" (
  rows: List<(Grade, Few, Few)>,
  percent: Share,
) {
  var lines = List<Line>()
  for at, (grade, posted, available) in rows {
    lines.push(priced(dollar_line("A{at}", grade.funding, posted, available), grade.price))
  }

  chosen = propose(requirement_for(lines, percent), lines).lines
  for recalled in chosen.filter(line => line.proposed < line.posted) {
    expect not chosen.any(line => line.proposed > line.posted and line.terms == recalled.terms)
  }
}
