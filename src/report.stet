// What the analyst reads.
import unicode
import ./assets { MinMove, Requirement, Target }
import ./plans { Plan }

// Formats an amount in hundredths of a cent, as in 1,250.50 or 1,250.5025. Nothing is rounded.
pub fn money(amount: i128) -> Text {
  require amount >= 0

  digits = "{amount / 10_000}"
  var text = ""
  for at, digit in digits.bytes {
    if at > 0 and (digits.size - at) % 3 == 0 { text.push(',') }
    text.push(digit)
  }

  "{text}.{Int(amount % 10_000).zero_pad(4).trim_suffix("00")}"
}

// Formats coverage with its share of the requirement, which is rounded down.
pub fn coverage(amount: i128, requirement: Requirement) -> Text {
  if requirement == 0 { return money(amount) }
  hundredths = amount * 10_000 / requirement.units
  "{money(amount)} ({hundredths / 100}.{Int(hundredths % 100).zero_pad(2)}%)"
}

// The arguments after the plan say what the analyst gave, which the plan alone can't always tell.
pub fn proposal(plan: Plan, target: Target?, min_move: MinMove?, has_limits: Bool) -> Text {
  var changes: List<List<Text>> = [["Move", "Asset", "Quantity", "Posted", "Proposed"]]
  for line in plan.lines {
    if line.proposed == line.posted { continue }
    changes.push([
      if line.proposed > line.posted { "post" } else { "recall" },
      line.asset,
      (line.proposed - line.posted).abs().with_commas(),
      line.posted.with_commas(),
      line.proposed.with_commas(),
    ])
  }

  moves = if plan.has_moves() {
    unicode.format_table(changes, [:left, :left, :right, :right, :right])
  } else {
    "No cheaper set was found.\n"
  }

  groups = if has_limits { "{group_table(plan)}\n" } else { "" }
  "{moves}\n{groups}{totals(plan, target, min_move)}"
}

fn group_table(plan: Plan) -> Text {
  now = plans.posted_tally(plan.lines, plan.limits)
  after = plans.proposed_tally(plan.lines, plan.limits)
  var rows: List<List<Text>> = [["Group", "Limit", "Now", "After"]]
  for group, limit in plan.limits {
    rows.push([group, money(limit.units), money(now.value(group)), money(after.value(group))])
  }

  unicode.format_table(rows, [:left, :right, :right, :right])
}

fn totals(plan: Plan, target: Target?, min_move: MinMove?) -> Text {
  wanted = target.map(percent => assets.target_amount(plan.requirement, percent).units)
  now = plans.posted_tally(plan.lines, plan.limits).coverage
  after = plans.proposed_tally(plan.lines, plan.limits).coverage
  cost_now = assets.cost_as_money(plans.posted_cost(plan.lines))
  cost_after = assets.cost_as_money(plans.proposed_cost(plan.lines))

  var rows: List<List<Text>> = [["Requirement", money(plan.requirement.units)]]
  if wanted is some(amount) { rows.push(["Target", coverage(amount, plan.requirement)]) }
  if min_move is some(least) { rows.push(["Minimum move", money(least.units)]) }
  rows.push(["Coverage now", coverage(now, plan.requirement)])
  rows.push(["Coverage after", coverage(after, plan.requirement)])
  if wanted is some(amount) and after < amount {
    rows.push(["Short of target", money(amount - after)])
  }

  rows.push(["Yearly cost now", money(cost_now)])
  rows.push(["Yearly cost after", money(cost_after)])
  rows.push(["Yearly saving", money(cost_now - cost_after)])
  unicode.format_table(rows, [])
}

expect money(0) == "0.00"
expect money(999_0100) == "999.01"
expect money(1_234_567_0001) == "1,234,567.0001"
expect coverage(101_9999, 100) == "101.9999 (101.99%)"
expect coverage(5_0000, 0) == "5.00"
