// Most of these go through `propose`, which starts the search once it sees a small move.
import random
import ./accounts { Account, Dollars, TinyAccount }
import ./assets { Requirement, Target }
import ./chooser { Share, propose, proposed, requirement_for }
import ./groups { Limits }
import ./plans { Lines }
import ./samples { corp, corp_limit, dollar_line, in_group, ineligible, priced, quantities }

// What's proposed against a requirement of 100, with a minimum move of 5.
fn five_or_more(lines: Lines, target: Target = 102, limits: Limits = Map()) -> List<Int> {
  quantities(propose(100, lines, target, limits, min_move: 5).lines)
}

test "a small recall is left out, and less is posted in its place" {
  cash = dollar_line("CASH", 50, posted: 98)
  bond = dollar_line("BOND", 10, available: 500)
  expect five_or_more([cash, dollar_line("COIN", 90, posted: 4), bond]) == [0, 4, 98]
  expect five_or_more([cash, dollar_line("COIN", 90, posted: 5), bond]) == [0, 0, 102]
}

test "a small post is left out, and the next cheapest asset takes its place" {
  cash = dollar_line("CASH", 50, posted: 102)
  note = dollar_line("NOTE", 20, available: 500)
  expect five_or_more([cash, dollar_line("BOND", 10, available: 4), note]) == [0, 0, 102]
  expect five_or_more([cash, dollar_line("BOND", 10, available: 5), note]) == [0, 5, 97]
}

test "a small gap isn't handed on to another small post" {
  cash = dollar_line("CASH", 50, posted: 102)
  notes = ["A", "B", "C"].map(asset => dollar_line(asset, 20, available: 500))
  expect five_or_more([cash, dollar_line("BOND", 10, available: 99)] + notes) == [3, 99, 0, 0, 0]
}

test "a recall that was too small is made, if leaving out another makes it big enough" {
  coin = dollar_line("COIN", 90, posted: 3)
  expect five_or_more([dollar_line("CASH", 50, 99), coin, dollar_line("BOND", 10, available: 7)])
    == [92, 3, 7]
}

test "a post that a large unit leaves too small is left out" {
  lines: Lines = [
    dollar_line("CASH", 90, posted: 99),
    dollar_line("COIN", 95, posted: 3),
    dollar_line("NOTE", 5, available: 20),
    priced(dollar_line("BOND", 10, available: 1), 96),
  ]

  expect proposed(100, lines) == [0, 0, 6, 1] and five_or_more(lines) == [3, 3, 0, 1]
}

test "an excess is shared among posts that would be too small if one bore it all" {
  notes = ["A", "B", "C"].map(asset => dollar_line(asset, 5, available: 6))
  rest = [
    dollar_line("CASH", 90, posted: 100),
    dollar_line("COIN", 95, posted: 2),
    priced(dollar_line("BOND", 10, available: 1), 84),
  ]

  expect proposed(100, notes + rest) == [6, 6, 6, 0, 0, 1]
  expect five_or_more(notes + rest) == [6, 5, 5, 0, 2, 1]
}

// What's chosen for an aim of 102, with a minimum move of 5.
fn with_patience(lines: [Line], patience: Size) -> List<Int> {
  goal = Goal { limits: Map(), aim: 102_0000, min_move: 5 }
  tranches = ranking.tranches_by_cost(lines)
  set = without_small_moves(lines, tranches, goal, Exclusions(), patience)
    else panic("what's posted is enough")
  quantities(set)
}

test "if one post after another is left too small, the rest are left out together" {
  notes = List.filled_by(9, at => dollar_line("N{at}", 5, available: 5))
  bond = priced(dollar_line("BOND", 10, available: 1), 100)
  lines = [dollar_line("CASH", 90, posted: 102), bond] + notes
  expect with_patience(lines, each(1, 2, 99)) == [2, 1] + List.filled(9, 0)
}

test "if no posts can be made to fit, the excess is still recalled" {
  var lines = List<Line>()
  for at in 0..24 { lines.push(dollar_line("OLD{at}", 90, posted: 5)) }
  for at in 0..24 { lines.push(dollar_line("NEW{at}", 10, available: 5)) }
  expect with_patience(lines, each(1, 2)) == List.filled(21, 5) + List.filled(27, 0)
}

test "an ineligible asset is recalled, however small it is" {
  old = ineligible(priced(dollar_line("OLD", 10, posted: 1), each(0, 1)))
  expect five_or_more([dollar_line("CASH", 50, posted: 104), old]) == [104, 0]
}

test "an eligible asset that counts for nothing stays, if it's small" {
  cash = dollar_line("CASH", 50, posted: 102)
  expect five_or_more([cash, priced(dollar_line("JUNK", 10, 4), 1, haircut: 100)]) == [102, 4]
  expect five_or_more([cash, priced(dollar_line("JUNK", 10, 5), 1, haircut: 100)]) == [102, 0]

  worthless = priced(dollar_line("JUNK", 10, posted: 900), 0)
  expect five_or_more([cash, worthless, dollar_line("BOND", 10, available: 102)]) == [0, 900, 102]
}

test "a post isn't padded to reach the target" {
  lines: Lines = [dollar_line("FREE", 0, posted: 103, available: 50)]
  expect five_or_more(lines, 108) == [108] and five_or_more(lines, 107) == [103]
  expect propose(100, lines, 107, min_move: 5).aim == 103
}

test "a target that's less than the minimum away is reached by a larger swap" {
  lines: Lines = [
    dollar_line("CASH", 50, posted: 102),
    dollar_line("COIN", 90, posted: 2),
    dollar_line("BOND", 10, available: 500),
  ]

  expect five_or_more(lines, 105) == [0, 2, 103]
}

test "an asset whose post was too small replaces several others, in a sheet of any size" {
  posted = [dollar_line("USD", 45, posted: 51), dollar_line("EUR", 40, posted: 51)]
  lots = List.filled_by(each(25, 1000), at => dollar_line("L{at}", 10, available: 4))
  chosen = five_or_more(posted + [dollar_line("T", 12, available: 200)] + lots)
  expect chosen[..3] == [0, 0, 102]
}

test "an asset whose move was too small still stays, if that leads to a cheaper set" {
  lines: Lines = [
    dollar_line("FREE", 0, posted: 19, available: 10),
    dollar_line("BILL", 10, available: 10),
    dollar_line("CASH", 20, posted: 25),
    dollar_line("NOTE", 12, posted: 14, available: 19),
  ]

  // Recalling 4 NOTE would leave a gap that only CASH fills.
  expect proposed(49, lines) == [29, 10, 0, 11]
  expect quantities(propose(49, lines, min_move: 4).lines) == [29, 7, 0, 14]
}

test "a swap is found among 1,000 assets" {
  lines = [
    dollar_line("A", 50, posted: 30),
    dollar_line("B", 15, posted: 30),
    dollar_line("C", 20, posted: 40),
    dollar_line("D", 5, posted: 30, available: 40),
  ]

  dear = List.filled_by(996, at => dollar_line("DEAR{at}", 90, available: 100))
  plan = propose(100, dear + lines, 120, min_move: 30)
  expect quantities(plan.lines[996..]) == [30, 30, 0, 60]
}

test "a small recall that's left out takes up room in its group" {
  cash = dollar_line("CASH", 50, posted: 98)
  coin = in_group("CORP", dollar_line("COIN", 90, posted: 4))
  expect five_or_more([cash, coin, corp("A", 1, 5, 99)], limits: corp_limit(30)) == [72, 4, 26]
}

test "no move is small, a proposal that had none is unchanged, and the other rules hold" (
  tiny: TinyAccount,
  percent: Share,
  target: Target,
  min_move: Dollars,
) {
  account = tiny.account(min_move)
  limits = account.group_limits()
  requirement = requirement_for(account.lines(), percent, limits)
  plain = propose(requirement, account.lines(), target, limits)
  plan = propose(requirement, account.lines(), target, limits, account.minimum())
  chosen = quantities(plan.lines)
  expect account.keeps_rules(chosen, plan.aim.units)
  expect account.cost(chosen) <= account.cost(account.posted())
  expect account.has_small_move(quantities(plain.lines))
    or (plan.lines == plain.lines and plan.aim == plain.aim)
}

test "however soon patience runs out, a set with no small move is found" (
  tiny: TinyAccount,
  percent: Share,
  min_move: Dollars,
) {
  account = tiny.account(min_move)
  lines = account.lines()
  aim = account.coverage(account.posted()) * percent / 100
  goal = Goal { limits: account.group_limits(), aim, min_move: account.minimum() }
  var excluded = Exclusions()
  if each(false, true) { excluded.add_all_posts() }
  set = without_small_moves(lines, ranking.tranches_by_cost(lines), goal, excluded, patience: 1)
    else panic("what's posted is enough")
  expect account.coverage(quantities(set)) >= aim and not account.has_small_move(quantities(set))
}

// `wanted` is the target's coverage.
data Proposal { set: List<Int>, aim: Int, wanted: Int }

// Draws a requirement that's covered, and a target, and proposes for those.
fn propose_for(account: Account, edit rng: random.Rng) -> Proposal {
  now = account.coverage(account.posted())
  requirement = Requirement.units(now * (60 + rng.below(41)) / 102)
  percent = 102 + rng.below(3) * rng.below(15)
  target = Target.units(percent * 1_00)
  plan = propose(requirement, account.lines(), target, account.group_limits(), account.minimum())
  Proposal {
    set: quantities(plan.lines),
    aim: plan.aim.units,
    wanted: (requirement.units * percent).ceil_div(100),
  }
}

test "no swap costs less than the proposal, or reaches a target that it misses, but for rounding" (
  seed: u64,
) {
  var rng = random.new(seed)
  for _ in 0..10 {
    account = accounts.draw(edit rng)
    Proposal { set, aim, wanted } = propose_for(account, edit rng)
    expect account.keeps_rules(set, aim)
    for swap in account.swaps(aim) {
      expect account.cost(set) <= account.cost(swap) + account.rounding()
    }

    if aim == wanted { continue }
    for swap in account.swaps(wanted) {
      expect account.cost(swap) + account.rounding() > account.cost(account.posted())
    }
  }
}
