import ./samples { dollar_line }

fn sample() -> Plan {
  Plan(100, [
    dollar_line("CASH", 50, posted: 102),
    dollar_line("BOND", 10, available: 200, proposed: 102),
    dollar_line("IDLE", 90, available: 5),
  ])
}

test "an approved plan reads back, without the assets that it doesn't use" {
  contents = encode("F-1", sample())
  approved = open_approved(contents, approval_code(contents))
  expect approved.account == "F-1" and approved.plan.requirement == 100
  expect approved.plan.lines == sample().lines[..2]
}

test "a plan that was edited is no longer approved" {
  contents = encode("F-1", sample())
  expect open_approved(
    contents.replace("F-1", "F-2"),
    approval_code(contents),
  ) fails Refusal.not_approved
  expect open_approved(contents, "") fails Refusal.not_approved
}

test "approval doesn't let a plan break the rules" {
  contents = encode("F-1", sample()).replace(`"proposed": 102`, `"proposed": 101`)
  expect open_approved(contents, approval_code(contents)) fails Refusal.damaged(
    "it covers less than 102% of the requirement"
  )
}

test "a plan's aim is saved with it, and checked when it's opened" {
  contents = encode("F-1", Plan(99, sample().lines, aim: 101.5))
  expect open_approved(contents, approval_code(contents)).plan.aim == 101.5

  (aim, why) = each(
    ("100.9799", "its aim is less than 102% of the requirement"),
    ("102.0001", "it covers less than its aim"),
  )

  edited = contents.replace("101.5000", aim)
  expect open_approved(edited, approval_code(contents)) fails Refusal.not_approved
  expect open_approved(edited, approval_code(edited)) fails Refusal.damaged(why)
}

test "a plan's groups and limits are saved with it, and checked when it's opened" {
  plan = samples.swap_in_full_group()
  contents = encode("F-1", plan)
  opened = open_approved(contents, approval_code(contents)).plan
  expect opened.limits == plan.limits and opened.lines == plan.lines

  (from, to, why) = each(
    (`"CORP": 30.0000`, `"CORP": 29.9999`, "it covers less than 102% of the requirement"),
    (`"group": "CORP"`, `"group": "GOV"`, "the group GOV has no limit"),
  )

  edited = contents.replace(from, to)
  expect open_approved(edited, approval_code(contents)) fails Refusal.not_approved
  expect open_approved(edited, approval_code(edited)) fails Refusal.damaged(why)
}
