import ./samples { corp_limit, dollar_line, in_group, ineligible }

fn cash() -> Line { dollar_line("CASH", 50, posted: 102) }
fn bond(proposed: Quantity) -> Line { dollar_line("BOND", 10, available: 600, proposed: proposed) }

test "a set that covers exactly 102% is a plan, and one that covers less isn't" {
  expect Plan(100, [cash(), bond(102)]).lines.size == 2
  expect Plan(100.0001, [cash(), bond(102)]) fails Flaw.too_little
  expect Plan(100, [cash(), bond(101)]) fails Flaw.too_little
}

test "a plan's aim is at least 102%, and its set reaches it" {
  expect Plan(100, [cash(), bond(105)]).aim == 102
  expect Plan(100, [cash(), bond(105)], aim: 105).aim == 105
  expect Plan(100, [cash(), bond(105)], aim: 105.0001) fails Flaw.misses_aim
  expect Plan(100, [cash(), bond(105)], aim: 101.9999) fails Flaw.low_aim
}

test "a plan counts a group only up to its limit, which it has to have" {
  lines: Lines = [cash(), in_group("CORP", bond(200))]
  expect Plan(100, lines, limits: corp_limit(102)).lines.size == 2
  expect Plan(100, lines, limits: corp_limit(101.9999)) fails Flaw.too_little
  expect Plan(100, lines, aim: 105, limits: corp_limit(104)) fails Flaw.misses_aim
  expect Plan(100, lines) fails Flaw.no_limit("CORP")
}

test "a plan may cost the same, but no more" {
  expect Plan(100, [cash(), bond(510)]).lines.size == 2
  expect Plan(100, [cash(), bond(511)]) fails Flaw.costs_more
}

test "a plan can use what's posted and what's idle, and no more" {
  expect Plan(1, [cash(), dollar_line("BOND", 1, 2, 3, proposed: 5)]).lines.size == 2
  expect Plan(1, [cash(), dollar_line("BOND", 1, 2, 3, proposed: 6)]) fails Flaw.unavailable("BOND")
}

test "a plan keeps none of an ineligible asset" {
  expect Plan(100, [ineligible(cash()), bond(102)]).lines.size == 2
  expect Plan(100, [ineligible(Line { ..cash(), proposed: 1 }), bond(102)]) fails Flaw.ineligible(
    "CASH"
  )
}

test "an asset can't be counted twice" {
  expect Plan(100, [bond(51), cash(), bond(51)]) fails Flaw.repeated("BOND")
}
