import ./assets { Quantity, Terms }
import ./samples { corp_limit, dollar_line, in_group, ineligible }

fn proposed(requirement: Requirement, lines: Lines, target: Target = 102) -> List<Int> {
  propose(requirement, lines, target).lines.map(line => Int(line.proposed))
}

fn priced(line: Line, price: assets.Price, haircut: assets.Percent = 0) -> Line {
  Line { ..line, terms: Terms { ..line.terms, price, haircut } }
}

test "the cheapest assets replace the dearest, as far as they go" {
  cash = dollar_line("CASH", 50, posted: 102)
  note = dollar_line("NOTE", 20, available: 30)
  expect proposed(100, [cash, note, dollar_line("BOND", 10, available: 40)]) == [32, 30, 40]
  expect proposed(100, [cash, note, dollar_line("BOND", 10, available: 400)]) == [0, 0, 102]
}

test "a low funding rate isn't cheaper if the haircut outweighs it" {
  junk = priced(dollar_line("JUNK", 30, available: 1000), 1, haircut: 50)
  expect proposed(100, [dollar_line("CASH", 50, posted: 102), junk]) == [102, 0]
}

test "a tie moves nothing" {
  idle = dollar_line("BOND", 50, available: 500)
  expect proposed(100, [idle, dollar_line("CASH", 50, posted: 102)]) == [0, 102]
}

test "an excess comes out of what would be posted, before what's there at the same cost" {
  idle = dollar_line("IDLE", 10, available: 2)
  note = dollar_line("NOTE", 10, posted: 2)
  bond = priced(dollar_line("BOND", 20, available: 1), 100)
  expect proposed(100, [dollar_line("CASH", 90, posted: 100), idle, note, bond]) == [0, 0, 2, 1]
}

test "a small gap is filled with small units, even if they're dearer" {
  bond = priced(dollar_line("BOND", 10, available: 5), 100)
  expect proposed(100, [dollar_line("CASH", 50, posted: 102), bond]) == [2, 1]
}

test "excess is recalled, unless it's free" {
  expect proposed(100, [dollar_line("CASH", 50, posted: 500)]) == [102]
  expect proposed(0, [dollar_line("CASH", 50, posted: 500)]) == [0]
  expect proposed(100, [dollar_line("CASH", 50, 500), dollar_line("FREE", 0, 500)]) == [0, 500]
  expect proposed(0, []) == []
}

test "an ineligible asset is never posted, and is recalled even if it's free" {
  cash = dollar_line("CASH", 50, posted: 102)
  expect proposed(100, [cash, ineligible(dollar_line("OLD", 0, 7, 500))]) == [102, 0]
}

test "an account that's already short is refused, however much is idle" {
  expect propose(100, [dollar_line("CASH", 50, 101, 500)]) fails AlreadyShort { coverage: 101_0000 }
}

test "a target doesn't change which accounts are refused" {
  expect propose(100, [dollar_line("CASH", 0, 101, 500)], 105) fails AlreadyShort { .. }
  expect proposed(100, [dollar_line("CASH", 0, 102, 500)], 200) == [200]
}

test "a target is reached at today's cost, but not for more" {
  lines: Lines = [dollar_line("CASH", 20, posted: 103), dollar_line("BOND", 10, available: 6)]
  expect proposed(100, lines, 106) == [100, 6] and propose(100, lines, 106).aim == 106
  expect proposed(100, lines, 106.01) == [97, 6] and propose(100, lines, 106.01).aim == 103
}

test "what's posted is topped up, if choosing afresh would round to a dearer set" {
  lines: Lines = [
    priced(dollar_line("BOND", 11, posted: 2), 51),
    priced(dollar_line("BLOCK", 10, available: 1), 80),
    dollar_line("FREE", 0, available: 3),
  ]

  expect proposed(100, lines, 105) == [2, 0, 3]
}

// What's proposed against a requirement of 100, with CORP limited to 30.
fn limited(lines: Lines) -> List<Int> {
  propose(100, lines, limits: corp_limit(30)).lines.map(line => Int(line.proposed))
}

fn corp(asset: Str, price: assets.Price, funding: assets.BasisPoints, idle: Quantity) -> Line {
  in_group("CORP", priced(dollar_line(asset, funding, available: idle), price))
}

test "once a group is full, the next cheapest assets are used" {
  cash = dollar_line("CASH", 50, posted: 102)
  bill = dollar_line("BILL", 20, available: 50)
  expect limited([cash, corp("A", 1, 5, 20), corp("B", 1, 6, 99), bill]) == [22, 20, 10, 50]
}

test "a unit goes over its group's limit only if the part that counts is worth it" {
  cash = dollar_line("CASH", 50, posted: 102)
  expect limited([cash, corp("A", 20, 24, 9)]) == [72, 2]
  expect limited([cash, corp("A", 20, 26, 9)]) == [82, 1]
  expect limited([cash, corp("A", 20, 5, 9), corp("B", 3, 6, 9)]) == [72, 1, 4]
  expect limited([cash, corp("A", 20, 5, 9), corp("B", 3, 9, 9)]) == [72, 2, 0]
}

test "a group goes over its limit if nothing else can reach the aim" {
  posted = in_group("CORP", priced(dollar_line("OLD", 90, posted: 1), 30))
  expect limited([dollar_line("CASH", 1, posted: 72), posted, corp("A", 29, 5, 9)]) == [72, 0, 2]
}

test "what's above a limit is recalled, unless it's free" {
  cash = dollar_line("CASH", 50, posted: 72)
  expect limited([cash, in_group("CORP", dollar_line("A", 5, 90, 9))]) == [72, 30]
  expect limited([cash, in_group("CORP", dollar_line("A", 0, 90, 9))]) == [72, 90]
}

test "an account isn't covered by what's above a limit" {
  lines: Lines = [dollar_line("CASH", 50, 71, 9), in_group("CORP", dollar_line("A", 5, 90))]
  expect limited(lines) fails AlreadyShort { coverage: 101_0000 }
}

type Few = Int where 0 <= it <= 4
type Share = Int where 0 <= it <= 100

// `percent` of the most that what's posted could cover.
fn requirement_for(lines: [Line], percent: Share, limits: Limits = Map()) -> Requirement {
  most = min(plans.posted_tally(lines, limits).coverage * 100 / 102, 1_000_000_000_000_000_000)
  Requirement.units(Int(most * percent / 100))
}

type Half = Int where 0 <= it <= 500_000_000_000

test "any account that's covered gets a plan" (rows: List<(Terms, Half, Half)>, percent: Share) {
  var lines = List<Line>()
  for at, (terms, posted, available) in rows {
    lines.push(Line { asset: "A{at}", terms, posted, available, proposed: 0 })
  }

  expect propose(requirement_for(lines, percent), lines).lines.size == rows.size
}

data Small { price: Few, haircut: Few, funding: Few, posted: Few, available: Few }

// Tries every set, with arithmetic of its own. Coverage is in dollars, and cost in dollar-points.
fn least_cost(rows: [Small], needed: Int) -> Int? {
  row = rows.first() else return if needed <= 0 { 0 } else { none }
  var costs = List<Int>()
  for quantity in 0..=row.posted + row.available {
    worth = quantity * row.price * 4
    rest = least_cost(rows[1..], needed - worth * (4 - row.haircut) / 4) else continue
    costs.push(rest + worth * row.funding)
  }

  costs.min()
}

fn small_lines(rows: [Small]) -> List<Line> {
  var lines = List<Line>()
  for at, row in rows {
    terms = Terms {
      price: assets.Price.units(row.price * 4_0000_0000),
      haircut: assets.Percent.units(row.haircut * 25_00),
      funding: assets.BasisPoints.units(row.funding * 1_00),
    }

    lines.push(Line {
      asset: "A{at}",
      terms,
      posted: row.posted,
      available: row.available,
      proposed: 0,
    })
  }

  lines
}

test "the choice is within one unit's cost of the best" (rows: [Small; 3], percent: Share) {
  lines = small_lines(rows)
  requirement = requirement_for(lines, percent)
  best = least_cost(rows, (requirement.units * 102).ceil_div(1_000_000))
    else panic("what's posted is enough")
  chosen = proposed(requirement, lines)
  var cost = 0
  for at, row in rows { cost += chosen[at] * row.price * 4 * row.funding }
  dearest_unit = rows.map(row => row.price * 4 * row.funding).max() else panic("there are rows")
  expect cost == best or best < cost < best + dearest_unit
}

// In dollars.
fn Small.unit_coverage(self) -> Int { @price * (4 - @haircut) }

test "a unit is posted only if it's needed, and a free one only if the free rows above won't do" (
  free: [Small; 3],
  others: [Small; 3],
  percent: Share,
) {
  var rows = List<Small>()
  for at in 0..3 { rows.extend([Small { ..free[at], funding: 0 }, others[at]]) }
  lines = small_lines(rows)
  requirement = requirement_for(lines, percent)
  chosen = proposed(requirement, lines)

  var spare = -(requirement.units * 102).ceil_div(1_000_000), idle_above = 0
  for at, row in rows { spare += chosen[at] * row.unit_coverage() }
  for at, row in rows {
    is_added = chosen[at] > row.posted
    expect not is_added or row.unit_coverage() > spare
    if row.funding > 0 { continue }
    expect chosen[at] >= row.posted
    expect not is_added or row.unit_coverage() > spare + idle_above
    idle_above += (row.posted + row.available - chosen[at]) * row.unit_coverage()
  }
}

// Three kinds of asset, so that many rows have the same terms.
table Grade | price: assets.Price | funding: assets.BasisPoints {
  cheap     | 1                   | 10
  large     | 5                   | 11
  dear      | 1                   | 90
}

test "no asset is recalled for another on the same terms" (
  rows: List<(Grade, Few, Few)>,
  percent: Share,
) {
  var lines = List<Line>()
  for at, (grade, posted, available) in rows {
    lines.push(priced(dollar_line("A{at}", grade.funding, posted, available), grade.price))
  }

  chosen = propose(requirement_for(lines, percent), lines).lines
  for recalled in chosen.filter(line => line.proposed < line.posted) {
    expect not chosen.any(line => line.proposed > line.posted and line.terms == recalled.terms)
  }
}

// An asset's group. The limits of the first two are generated.
type Kind = corp | equity | ungrouped

fn with_groups(lines: [Line], kinds: [Kind]) -> List<Line> {
  List.filled_by(lines.size, at => {
    if kinds[at] is :ungrouped { lines[at] } else { in_group(kinds[at].name, lines[at]) }
  })
}

type Dollars = Int where 0 <= it <= 60

// A small account with limits, and arithmetic of its own, in dollars and dollar-points.
data Book { rows: [Small; 4], kinds: [Kind; 4], limits: [Dollars; 2] }

fn Book.lines(self) -> List<Line> { with_groups(small_lines(@rows), @kinds) }

fn Book.group_limits(self) -> Limits {
  Map.of_pairs([
    ("corp", Amount.units(@limits[0] * 1_0000)),
    ("equity", Amount.units(@limits[1] * 1_0000)),
  ])
}

fn Book.coverage(self, set: [Int]) -> Int {
  var values = [0; 3]
  for at, row in @rows { values[Int(@kinds[at])] += set[at] * row.unit_coverage() }
  min(values[0], @limits[0]) + min(values[1], @limits[1]) + values[2]
}

fn Book.cost(self, set: [Int]) -> Int {
  var cost = 0
  for at, row in @rows { cost += set[at] * row.price * 4 * row.funding }
  cost
}

// Tries every set that starts with `set`. `aim` is in hundredths of a cent.
fn Book.least_cost(self, aim: Int, set: List<Int> = []) -> Int? {
  row = @rows.get(set.size)
    else return if @coverage(set) * 1_0000 >= aim { @cost(set) } else { none }
  var costs = List<Int>()
  for quantity in 0..=row.posted + row.available {
    costs.push(@least_cost(aim, set + [quantity]) else continue)
  }

  costs.min()
}

// Rounding may waste the dearest unit of all, and the dearest of each group.
fn Book.rounding(self) -> Int {
  var dearest = [0; 3]
  for at, row in @rows {
    for place in [Int(@kinds[at]), 2] {
      dearest[place] = max(dearest[place], row.price * 4 * row.funding)
    }
  }

  dearest.sum()
}

test "with limits and a target, only rounding keeps the choice from the best" (
  book: Book,
  percent: Share,
  target: Target,
) {
  lines = book.lines()
  limits = book.group_limits()
  requirement = requirement_for(lines, percent, limits)
  plan = propose(requirement, lines, target, limits)
  posted = book.rows.map(row => Int(row.posted))
  chosen = plan.lines.map(line => Int(line.proposed))
  aim = plan.aim.units
  best = book.least_cost(aim) else panic("the chosen set reaches the aim")
  expect book.coverage(chosen) * 1_0000 >= aim and book.cost(chosen) <= book.cost(posted)
  expect book.cost(chosen) == best or best < book.cost(chosen) < best + book.rounding()

  wanted = (requirement.units * target.units).ceil_div(100_00)
  if aim != wanted {
    expect aim == book.coverage(posted) * 1_0000 and book.coverage(chosen) * 1_0000 < wanted
    if book.least_cost(wanted) is some(cost) { expect cost + book.rounding() > book.cost(posted) }
  }

  for at, row in book.rows {
    expect row.funding > 0 or chosen[at] >= row.posted
    var fewer = copy chosen
    fewer[at] -= 1
    expect chosen[at] <= row.posted or book.coverage(fewer) * 1_0000 < aim
  }
}

test "any account that's covered gets a plan, whatever its limits and target" (
  rows: List<(Terms, Half, Half, Kind)>,
  amounts: [Amount; 2],
  percent: Share,
  target: Target,
) {
  var plain = List<Line>()
  for at, (terms, posted, available, _) in rows {
    plain.push(Line { asset: "A{at}", terms, posted, available, proposed: 0 })
  }

  lines = with_groups(plain, rows.map(row => row.3))
  limits: Limits = Map.of_pairs([("corp", amounts[0]), ("equity", amounts[1])])
  plan = propose(requirement_for(lines, percent, limits), lines, target, limits)
  expect plan.lines.size == rows.size
}

// What's proposed against a requirement of 100, with a minimum move of 5.
fn five_or_more(lines: Lines, target: Target = 102, limits: Limits = Map()) -> List<Int> {
  propose(100, lines, target, limits, min_move: 5).lines.map(line => Int(line.proposed))
}

test "a small recall is left out, and less is posted in its place" {
  cash = dollar_line("CASH", 50, posted: 98)
  bond = dollar_line("BOND", 10, available: 500)
  expect five_or_more([cash, dollar_line("COIN", 90, posted: 4), bond]) == [0, 4, 98]
  expect five_or_more([cash, dollar_line("COIN", 90, posted: 5), bond]) == [0, 0, 102]
}

test "a small post is left out, and the next cheapest asset takes its place" {
  cash = dollar_line("CASH", 50, posted: 102)
  note = dollar_line("NOTE", 20, available: 500)
  expect five_or_more([cash, dollar_line("BOND", 10, available: 4), note]) == [0, 0, 102]
  expect five_or_more([cash, dollar_line("BOND", 10, available: 5), note]) == [0, 5, 97]
}

test "a small gap isn't handed on to another small post" {
  cash = dollar_line("CASH", 50, posted: 102)
  notes = ["A", "B", "C"].map(asset => dollar_line(asset, 20, available: 500))
  expect five_or_more([cash, dollar_line("BOND", 10, available: 99)] + notes) == [3, 99, 0, 0, 0]
}

test "a recall that was too small is made, if leaving out another makes it big enough" {
  coin = dollar_line("COIN", 90, posted: 3)
  expect five_or_more([dollar_line("CASH", 50, 99), coin, dollar_line("BOND", 10, available: 7)])
    == [92, 3, 7]
}

test "a post that a large unit leaves too small is left out" {
  lines: Lines = [
    dollar_line("CASH", 90, posted: 99),
    dollar_line("COIN", 95, posted: 3),
    dollar_line("NOTE", 5, available: 20),
    priced(dollar_line("BOND", 10, available: 1), 96),
  ]

  expect proposed(100, lines) == [0, 0, 6, 1] and five_or_more(lines) == [3, 3, 0, 1]
}

test "an excess is shared among posts that would be too small if one bore it all" {
  notes = ["A", "B", "C"].map(asset => dollar_line(asset, 5, available: 6))
  rest = [
    dollar_line("CASH", 90, posted: 100),
    dollar_line("COIN", 95, posted: 2),
    priced(dollar_line("BOND", 10, available: 1), 84),
  ]

  expect proposed(100, notes + rest) == [6, 6, 6, 0, 0, 1]
  expect five_or_more(notes + rest) == [6, 5, 5, 0, 2, 1]
}

// What's chosen for an aim of 102, with a minimum move of 5.
fn with_patience(lines: [Line], patience: Size) -> List<Int> {
  goal = Goal { limits: Map(), aim: 102_0000, min_move: 5 }
  tranches = ranking.cheapest_first(lines)
  set = min_move_search.without_small_moves(lines, tranches, goal, Exclusions(), patience)
    else panic("what's posted is enough")
  set.map(line => Int(line.proposed))
}

test "if one post after another is left too small, the rest are left out together" {
  notes = List.filled_by(9, at => dollar_line("N{at}", 5, available: 5))
  bond = priced(dollar_line("BOND", 10, available: 1), 100)
  lines = [dollar_line("CASH", 90, posted: 102), bond] + notes
  expect with_patience(lines, each(1, 2, 99)) == [2, 1] + List.filled(9, 0)
}

test "if no posts can be made to fit, the excess is still recalled" {
  var lines = List<Line>()
  for at in 0..24 { lines.push(dollar_line("OLD{at}", 90, posted: 5)) }
  for at in 0..24 { lines.push(dollar_line("NEW{at}", 10, available: 5)) }
  expect with_patience(lines, each(1, 2)) == List.filled(21, 5) + List.filled(27, 0)
}

test "an ineligible asset is recalled, however small it is" {
  old = ineligible(priced(dollar_line("OLD", 10, posted: 1), each(0, 1)))
  expect five_or_more([dollar_line("CASH", 50, posted: 104), old]) == [104, 0]
}

test "an eligible asset that counts for nothing stays, if it's small" {
  cash = dollar_line("CASH", 50, posted: 102)
  expect five_or_more([cash, priced(dollar_line("JUNK", 10, 4), 1, haircut: 100)]) == [102, 4]
  expect five_or_more([cash, priced(dollar_line("JUNK", 10, 5), 1, haircut: 100)]) == [102, 0]

  worthless = priced(dollar_line("JUNK", 10, posted: 900), 0)
  expect five_or_more([cash, worthless, dollar_line("BOND", 10, available: 102)]) == [0, 900, 102]
}

test "a post isn't padded to reach the target" {
  lines: Lines = [dollar_line("FREE", 0, posted: 103, available: 50)]
  expect five_or_more(lines, 108) == [108] and five_or_more(lines, 107) == [103]
  expect propose(100, lines, 107, min_move: 5).aim == 103
}

test "a target that's less than the minimum away is reached by a larger swap" {
  lines: Lines = [
    dollar_line("CASH", 50, posted: 102),
    dollar_line("COIN", 90, posted: 2),
    dollar_line("BOND", 10, available: 500),
  ]

  expect five_or_more(lines, 105) == [0, 2, 103]
}

test "an asset whose post was too small replaces several others, in a sheet of any size" {
  posted = [dollar_line("USD", 45, posted: 51), dollar_line("EUR", 40, posted: 51)]
  lots = List.filled_by(each(25, 1000), at => dollar_line("L{at}", 10, available: 4))
  chosen = five_or_more(posted + [dollar_line("T", 12, available: 200)] + lots)
  expect chosen[..3] == [0, 0, 102]
}

test "an asset whose move was too small still stays, if that leads to a cheaper set" {
  lines: Lines = [
    dollar_line("FREE", 0, posted: 19, available: 10),
    dollar_line("BILL", 10, available: 10),
    dollar_line("CASH", 20, posted: 25),
    dollar_line("NOTE", 12, posted: 14, available: 19),
  ]

  // Recalling 4 NOTE would leave a gap that only CASH fills.
  expect proposed(49, lines) == [29, 10, 0, 11]
  expect propose(49, lines, min_move: 4).lines.map(line => Int(line.proposed)) == [29, 7, 0, 14]
}

test "a swap is found among 1,000 assets" {
  lines = [
    dollar_line("A", 50, posted: 30),
    dollar_line("B", 15, posted: 30),
    dollar_line("C", 20, posted: 40),
    dollar_line("D", 5, posted: 30, available: 40),
  ]

  dear = List.filled_by(996, at => dollar_line("DEAR{at}", 90, available: 100))
  plan = propose(100, dear + lines, 120, min_move: 30)
  expect plan.lines[996..].map(line => Int(line.proposed)) == [30, 30, 0, 60]
}

test "a small recall that's left out takes up room in its group" {
  cash = dollar_line("CASH", 50, posted: 98)
  coin = in_group("CORP", dollar_line("COIN", 90, posted: 4))
  expect five_or_more([cash, coin, corp("A", 1, 5, 99)], limits: corp_limit(30)) == [72, 4, 26]
}

fn Small.is_small_move(self, quantity: Int, least: Dollars) -> Bool {
  quantity != @posted and (quantity - @posted).abs() * @price * 4 < least
}

test "no move is small, a proposal that had none is unchanged, and the other rules hold" (
  book: Book,
  percent: Share,
  target: Target,
  least: Dollars,
) {
  limits = book.group_limits()
  requirement = requirement_for(book.lines(), percent, limits)
  plain = propose(requirement, book.lines(), target, limits)
  plan = propose(requirement, book.lines(), target, limits, MinMove.units(least * 1_0000))
  posted = book.rows.map(row => Int(row.posted))
  chosen = plan.lines.map(line => Int(line.proposed))
  aim = plan.aim.units
  expect book.coverage(chosen) * 1_0000 >= aim and book.cost(chosen) <= book.cost(posted)

  var has_small = false
  for at, row in book.rows {
    expect not row.is_small_move(chosen[at], least)
    if row.is_small_move(plain.lines[at].proposed, least) { has_small = true }
    expect row.funding > 0 or chosen[at] >= row.posted
    var fewer = copy chosen
    fewer[at] -= 1
    expect chosen[at] <= row.posted or book.coverage(fewer) * 1_0000 < aim
  }

  expect has_small or (plan.lines == plain.lines and plan.aim == plain.aim)
}

test "however soon patience runs out, a set with no small move is found" (
  book: Book,
  percent: Share,
  least: Dollars,
) {
  aim = plans.posted_tally(book.lines(), book.group_limits()).coverage * percent / 100
  goal = Goal { limits: book.group_limits(), aim, min_move: MinMove.units(least * 1_0000) }
  var excluded = Exclusions()
  if each(false, true) { excluded.add_all_posts() }
  tranches = ranking.cheapest_first(book.lines())
  set = min_move_search.without_small_moves(book.lines(), tranches, goal, excluded, patience: 1)
    else panic("what's posted is enough")
  expect book.coverage(set.map(line => Int(line.proposed))) * 1_0000 >= aim
  for at, row in book.rows { expect not row.is_small_move(set[at].proposed, least) }
}

test "any account that's covered gets a plan, whatever its minimum move" (
  rows: List<(Terms, Half, Half, Kind)>,
  amounts: [Amount; 2],
  percent: Share,
  target: Target,
  min_move: MinMove,
) {
  var plain = List<Line>()
  for at, (terms, posted, available, _) in rows {
    plain.push(Line { asset: "A{at}", terms, posted, available, proposed: 0 })
  }

  lines = with_groups(plain, rows.map(row => row.3))
  limits: Limits = Map.of_pairs([("corp", amounts[0]), ("equity", amounts[1])])
  plan = propose(requirement_for(lines, percent, limits), lines, target, limits, min_move)
  expect plan.lines.size == rows.size
}
