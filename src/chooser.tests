import ./accounts { Account, Few, GroupNumber, Lot, TinyAccount, TinyLot }
import ./assets { Terms }
import ./samples { corp, corp_limit, dollar_line, in_group, ineligible, priced, quantities }

pub fn proposed(requirement: Requirement, lines: Lines, target: Target = 102) -> List<Int> {
  quantities(propose(requirement, lines, target).lines)
}

test "the cheapest assets replace the dearest, as far as they go" {
  cash = dollar_line("CASH", 50, posted: 102)
  note = dollar_line("NOTE", 20, available: 30)
  expect proposed(100, [cash, note, dollar_line("BOND", 10, available: 40)]) == [32, 30, 40]
  expect proposed(100, [cash, note, dollar_line("BOND", 10, available: 400)]) == [0, 0, 102]
}

test "a low funding rate isn't cheaper if the haircut outweighs it" {
  junk = priced(dollar_line("JUNK", 30, available: 1000), 1, haircut: 50)
  expect proposed(100, [dollar_line("CASH", 50, posted: 102), junk]) == [102, 0]
}

test "a tie moves nothing" {
  idle = dollar_line("BOND", 50, available: 500)
  expect proposed(100, [idle, dollar_line("CASH", 50, posted: 102)]) == [0, 102]
}

test "an excess comes out of what would be posted, before what's there at the same cost" {
  idle = dollar_line("IDLE", 10, available: 2)
  note = dollar_line("NOTE", 10, posted: 2)
  bond = priced(dollar_line("BOND", 20, available: 1), 100)
  expect proposed(100, [dollar_line("CASH", 90, posted: 100), idle, note, bond]) == [0, 0, 2, 1]
}

test "a small gap is filled with small units, even if they're dearer" {
  bond = priced(dollar_line("BOND", 10, available: 5), 100)
  expect proposed(100, [dollar_line("CASH", 50, posted: 102), bond]) == [2, 1]
}

test "excess is recalled, unless it's free" {
  expect proposed(100, [dollar_line("CASH", 50, posted: 500)]) == [102]
  expect proposed(0, [dollar_line("CASH", 50, posted: 500)]) == [0]
  expect proposed(100, [dollar_line("CASH", 50, 500), dollar_line("FREE", 0, 500)]) == [0, 500]
  expect proposed(0, []) == []
}

test "an ineligible asset is never posted, and is recalled even if it's free" {
  cash = dollar_line("CASH", 50, posted: 102)
  expect proposed(100, [cash, ineligible(dollar_line("OLD", 0, 7, 500))]) == [102, 0]
}

test "an account that's already short is refused, however much is idle" {
  expect propose(100, [dollar_line("CASH", 50, 101, 500)]) fails AlreadyShort { coverage: 101_0000 }
}

test "a target doesn't change which accounts are refused" {
  expect propose(100, [dollar_line("CASH", 0, 101, 500)], 105) fails AlreadyShort { .. }
  expect proposed(100, [dollar_line("CASH", 0, 102, 500)], 200) == [200]
}

test "a target is reached at today's cost, but not for more" {
  lines: Lines = [dollar_line("CASH", 20, posted: 103), dollar_line("BOND", 10, available: 6)]
  expect proposed(100, lines, 106) == [100, 6] and propose(100, lines, 106).aim == 106
  expect proposed(100, lines, 106.01) == [97, 6] and propose(100, lines, 106.01).aim == 103
}

test "what's posted is topped up, if choosing afresh would round to a dearer set" {
  lines: Lines = [
    priced(dollar_line("BOND", 11, posted: 2), 51),
    priced(dollar_line("BLOCK", 10, available: 1), 80),
    dollar_line("FREE", 0, available: 3),
  ]

  expect proposed(100, lines, 105) == [2, 0, 3]
}

// What's proposed against a requirement of 100, with CORP limited to 30.
fn limited(lines: Lines) -> List<Int> {
  quantities(propose(100, lines, limits: corp_limit(30)).lines)
}

test "once a group is full, the next cheapest assets are used" {
  cash = dollar_line("CASH", 50, posted: 102)
  bill = dollar_line("BILL", 20, available: 50)
  expect limited([cash, corp("A", 1, 5, 20), corp("B", 1, 6, 99), bill]) == [22, 20, 10, 50]
}

test "a unit goes over its group's limit only if the part that counts is worth it" {
  cash = dollar_line("CASH", 50, posted: 102)
  expect limited([cash, corp("A", 20, 24, 9)]) == [72, 2]
  expect limited([cash, corp("A", 20, 26, 9)]) == [82, 1]
  expect limited([cash, corp("A", 20, 5, 9), corp("B", 3, 6, 9)]) == [72, 1, 4]
  expect limited([cash, corp("A", 20, 5, 9), corp("B", 3, 9, 9)]) == [72, 2, 0]
}

test "a group goes over its limit if nothing else can reach the aim" {
  posted = in_group("CORP", priced(dollar_line("OLD", 90, posted: 1), 30))
  expect limited([dollar_line("CASH", 1, posted: 72), posted, corp("A", 29, 5, 9)]) == [72, 0, 2]
}

test "what's above a limit is recalled, unless it's free" {
  cash = dollar_line("CASH", 50, posted: 72)
  expect limited([cash, in_group("CORP", dollar_line("A", 5, 90, 9))]) == [72, 30]
  expect limited([cash, in_group("CORP", dollar_line("A", 0, 90, 9))]) == [72, 90]
}

test "an account isn't covered by what's above a limit" {
  lines: Lines = [dollar_line("CASH", 50, 71, 9), in_group("CORP", dollar_line("A", 5, 90))]
  expect limited(lines) fails AlreadyShort { coverage: 101_0000 }
}

pub type Share = Int where 0 <= it <= 100

// `percent` of the most that what's posted could cover.
pub fn requirement_for(lines: [Line], percent: Share, limits: Limits = Map()) -> Requirement {
  most = min(plans.posted_tally(lines, limits).coverage * 100 / 102, 1_000_000_000_000_000_000)
  Requirement.units(Int(most * percent / 100))
}

type Half = Int where 0 <= it <= 500_000_000_000

test "any account that's covered gets a plan, whatever its limits, target and minimum move" (
  rows: List<(Terms, Half, Half, GroupNumber)>,
  amounts: [Amount; 2],
  percent: Share,
  target: Target,
  min_move: MinMove,
) {
  var plain = List<Line>(), grouped = List<Line>()
  for at, (terms, posted, available, group) in rows {
    line = Line { asset: "A{at}", terms, posted, available, proposed: 0 }
    plain.push(line)
    grouped.push(Line { ..line, group: accounts.group_name(group) })
  }

  expect propose(requirement_for(plain, percent), plain).lines.size == rows.size

  limits = accounts.limits_of(amounts[0], amounts[1])
  requirement = requirement_for(grouped, percent, limits)
  expect propose(requirement, grouped, target, limits).lines.size == rows.size
  expect propose(requirement, grouped, target, limits, min_move).lines.size == rows.size
}

test "the choice is within one unit's cost of the best" (tiny: [TinyLot; 3], percent: Share) {
  account = Account { lots: tiny.map(each => each.lot()) }
  requirement = requirement_for(account.lines(), percent)
  best = account.least_cost((requirement.units * 102).ceil_div(100))
    else panic("what's posted is enough")
  cost = account.cost(proposed(requirement, account.lines()))
  expect cost == best or best < cost < best + account.rounding()
}

test "a unit is posted only if it's needed, and a free one only if the free rows above won't do" (
  free: [TinyLot; 3],
  others: [TinyLot; 3],
  percent: Share,
) {
  var lots = List<Lot>()
  for at in 0..3 {
    lots.extend([Lot { ..free[at].lot(), funding: 0 }, others[at].lot()])
  }

  account = Account { lots }
  requirement = requirement_for(account.lines(), percent)
  chosen = proposed(requirement, account.lines())

  spare = account.coverage(chosen) - (requirement.units * 102).ceil_div(100)
  var idle_above = 0
  for at, lot in account.lots {
    is_added = chosen[at] > lot.posted
    expect not is_added or lot.unit_coverage() > spare
    if lot.funding > 0 { continue }
    expect chosen[at] >= lot.posted
    expect not is_added or lot.unit_coverage() > spare + idle_above
    idle_above += (lot.posted + lot.available - chosen[at]) * lot.unit_coverage()
  }
}

// Three kinds of asset, so that many rows have the same terms.
table Grade | price: assets.Price | funding: assets.BasisPoints {
  cheap     | 1                   | 10
  large     | 5                   | 11
  dear      | 1                   | 90
}

test "no asset is recalled for another on the same terms" (
  rows: List<(Grade, Few, Few)>,
  percent: Share,
) {
  var lines = List<Line>()
  for at, (grade, posted, available) in rows {
    lines.push(priced(dollar_line("A{at}", grade.funding, posted, available), grade.price))
  }

  chosen = propose(requirement_for(lines, percent), lines).lines
  for recalled in chosen.filter(line => line.proposed < line.posted) {
    expect not chosen.any(line => line.proposed > line.posted and line.terms == recalled.terms)
  }
}

test "with limits and a target, only rounding keeps the choice from the best" (
  tiny: TinyAccount,
  percent: Share,
  target: Target,
) {
  account = tiny.account()
  limits = account.group_limits()
  requirement = requirement_for(account.lines(), percent, limits)
  plan = propose(requirement, account.lines(), target, limits)
  posted = account.posted()
  chosen = quantities(plan.lines)
  aim = plan.aim.units
  cost = account.cost(chosen)
  best = account.least_cost(aim) else panic("the chosen set reaches the aim")
  expect account.keeps_rules(chosen, aim) and cost <= account.cost(posted)
  expect cost == best or best < cost < best + account.rounding()

  wanted = (requirement.units * target.units).ceil_div(100_00)
  if aim == wanted { return }
  expect aim == account.coverage(posted) and account.coverage(chosen) < wanted
  if account.least_cost(wanted) is some(least) {
    expect least + account.rounding() > account.cost(posted)
  }
}
