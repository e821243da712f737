// A plan is a proposed set of collateral that has passed every rule. Whatever chose the set, and
// whatever file it was read from, `Plan.new` is the only way to make one.
part proofs/plans

import json { Json }
import ./assets { Amount, Quantity, Requirement, Terms, exact_cost, exact_coverage }
import ./groups { Group, Limits, Tally }

pub type AssetId = Text where not it.is_blank(), "can't be blank"

// `posted` is at the custodian, `available` is idle in inventory, and `proposed` is how much should
// be at the custodian afterward.
pub data Line {
  asset: AssetId,
  group: Group? = none,
  terms: Terms,
  posted: Quantity,
  available: Quantity,
  proposed: Quantity,
} where posted + available <= assets.max_quantity, "has more than a trillion units"

pub Line is Json

// With no more lines than this, no total can overflow an i128.
pub const max_lines = 1_000_000

pub type Lines = List<Line> where it.size <= max_lines

// `aim` is the coverage that the set reaches, and that no recall may go below.
pub type Plan {
  pub readonly requirement: Requirement,
  pub readonly aim: Amount,
  pub readonly limits: Limits,
  pub readonly lines: Lines,
}
  claim has_unique_assets(@lines)
  claim every line in @lines { line.proposed <= line.posted + line.available }
  claim every line in @lines { line.proposed == 0 or line.terms.is_eligible }
  claim every line in @lines {
    if line.group is some(group) { @limits.has(group) }
  }
  claim is_enough(@aim.units, @requirement)
  claim counted_coverage(@lines, @limits, line => line.proposed) >= @aim.units
  claim @lines.sum(line => exact_cost(line.terms, line.proposed))
    <= @lines.sum(line => exact_cost(line.terms, line.posted))

// The whole value of a group, or of the assets that are in none, at these quantities.
pub spec fn group_value(lines: [Line], group: Group?, quantity: fn(Line) -> Int) -> Int {
  lines.sum(line => if line.group == group {
    exact_coverage(line.terms, quantity(line))
  } else {
    0
  })
}

// What every rule means by coverage: each group counts only up to its limit.
pub spec fn counted_coverage(lines: [Line], limits: Limits, quantity: fn(Line) -> Int) -> Int {
  group_value(lines, none, quantity) + limits.entry_list().sum(limit => {
    min(group_value(lines, limit.key, quantity), limit.value.units)
  })
}

pub spec fn is_tally_of(
  tally: Tally,
  lines: [Line],
  limits: Limits,
  quantity: fn(Line) -> Int,
) -> Bool {
  identical(tally.limits, limits)
    and tally.coverage == counted_coverage(lines, limits, quantity)
    and every group: Group? { tally.value(group) == group_value(lines, group, quantity) }
}

pub spec fn is_enough(coverage: Int, requirement: Requirement) -> Bool {
  coverage * 100 >= requirement.units * 102
}

pub spec fn has_unique_assets(lines: [Line]) -> Bool {
  every i in 0..lines.size {
    every j in 0..i { lines[i].asset != lines[j].asset }
  }
}

// The rule that a proposed set breaks.
pub type Flaw =
  | repeated(Text)
  | unavailable(Text)
  | ineligible(Text)
  | no_limit(Text)
  | low_aim
  | too_little
  | misses_aim
  | costs_more

pub fn Flaw.message(self) -> Text {
  match self {
    :repeated(asset) => "{asset} is listed twice"
    :unavailable(asset) => "it needs more {asset} than there is"
    :ineligible(asset) => "{asset} isn't eligible"
    :no_limit(group) => "the group {group} has no limit"
    :low_aim => "its aim is less than 102% of the requirement"
    :too_little => "it covers less than 102% of the requirement"
    :misses_aim => "it covers less than its aim"
    :costs_more => "it costs more to fund than what's posted"
  }
}

// The aim is 102% of the requirement, unless it's given.
pub fn Plan.new(
  requirement: Requirement,
  take lines: Lines,
  aim: Amount? = none,
  limits: Limits = Map(),
) -> Plan {
  claim if succeeds {
    result.requirement == requirement
      and result.lines == old lines
      and identical(result.limits, limits)
      and result.aim.units == (aim?.units else assets.coverage_floor(requirement))
  }

  if repeated_asset(lines) is some(asset) { fail Flaw.repeated(asset) }
  for line in lines {
    if line.proposed > line.posted + line.available { fail Flaw.unavailable(line.asset) }
    if line.proposed > 0 and not line.terms.is_eligible { fail Flaw.ineligible(line.asset) }
    if line.group is some(group) and not limits.has(group) { fail Flaw.no_limit(group) }
  }

  floor = assets.coverage_floor(requirement)
  least = aim else Amount.units(Int(floor))
  coverage = proposed_tally(lines, limits).coverage
  if least.units < floor { fail Flaw.low_aim }
  if coverage < floor { fail Flaw.too_little }
  if coverage < least.units { fail Flaw.misses_aim }
  if proposed_cost(lines) > posted_cost(lines) { fail Flaw.costs_more }
  Plan { requirement, aim: least, limits, lines }
}

pub fn Plan.has_moves(self) -> Bool { @lines.any(line => line.proposed != line.posted) }

fn repeated_asset(lines: [Line]) -> Text? {
  claim (result is none) == has_unique_assets(lines)

  var seen = Set<Text>()
  for at, line in lines {
    invariant every asset: Text {
      seen.has(asset) == any j in 0..at { lines[j].asset == asset }
    }

    if seen.has(line.asset) { return line.asset }
    seen.add(line.asset)
  }

  none
}

// Adds up the lines' coverage at these quantities.
pub fn tally(lines: [Line], limits: Limits, quantity: fn(Line) -> Quantity) -> Tally {
  claim is_tally_of(result, lines, limits, line => quantity(line))

  var total = Tally(limits)
  for at, line in lines {
    invariant is_tally_of(total, lines[..at], limits, each => quantity(each))

    total.add(line.group, line.terms.coverage(quantity(line)))
    proof changes_one_group(
      lines[..at],
      lines[..at + 1],
      each => quantity(each),
      each => quantity(each),
      limits,
      line.group,
    )
  }

  total
}

pub fn posted_tally(lines: [Line], limits: Limits) -> Tally {
  claim is_tally_of(result, lines, limits, line => line.posted)

  tally(lines, limits, line => line.posted)
}

pub fn proposed_tally(lines: [Line], limits: Limits) -> Tally {
  claim is_tally_of(result, lines, limits, line => line.proposed)

  tally(lines, limits, line => line.proposed)
}

pub fn posted_cost(lines: [Line]) -> i128 {
  claim result == lines.sum(line => exact_cost(line.terms, line.posted))

  lines.sum(line => line.terms.cost(line.posted))
}

pub fn proposed_cost(lines: [Line]) -> i128 {
  claim result == lines.sum(line => exact_cost(line.terms, line.proposed))

  lines.sum(line => line.terms.cost(line.proposed))
}
