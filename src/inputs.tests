fn read_rows(positions: Str, inventory: Str) -> Lines {
  read_lines(
    "asset,quantity\n{positions}",
    "asset,price,haircut_percent,funding_bps,available,eligible\n{inventory}",
  )
}

fn problem(positions: Str, inventory: Str) -> Text {
  _ = read_rows(positions, inventory) catch e { return "{e.sheet}: {e.problem}" }
  "none"
}

test "the sheets are joined by asset" {
  lines = read_rows("USD, 70\nSOLD,0\n", "T10,995.15625,2.5,12.25,40,no\nUSD,1,0,50,5,yes\n")
  bond = Terms { price: 995.15625, haircut: 2.5, funding: 12.25, is_eligible: false }
  cash = Terms { price: 1, haircut: 0, funding: 50 }
  expect lines == [
    Line { asset: "T10", terms: bond, posted: 0, available: 40, proposed: 0 },
    Line { asset: "USD", terms: cash, posted: 70, available: 5, proposed: 70 },
  ]
}

test "a repeated or unpriced asset is refused" {
  cash = "USD,1,0,50,5,yes\n"
  expect problem("USD,1\nUSD,2\n", cash) == "positions: USD is listed twice"
  expect problem("", cash + cash) == "inventory: USD is listed twice"
  expect problem("usd,1\n", cash) == "inventory: usd is posted, so it needs a row here"
}

test "a number that's out of range is refused, and none is rounded" {
  row = each(
    "USD,-1,0,50,5,yes",
    "USD,1.000000001,0,50,5,yes",
    "USD,1,100.01,50,5,yes",
    "USD,1,-1,50,5,yes",
    "USD,1,0,-1,5,yes",
    "USD,1,0,50,5.5,yes",
    "USD,1,0,50,5,",
    ",1,0,50,5,yes",
  )
  expect problem("", row).starts_with("inventory: ") and problem("", row).ends_with("on line 2")
  expect problem("USD,-1", "") == "positions: quantity: must be 0 to 1000000000000, on line 2"
  expect problem("USD,1", "USD,1,0,50,1000000000000,yes").contains("more than a trillion")
}

test "an empty row is skipped, but counts as a line" {
  expect problem(",\n \n,,,\nUSD,-1", "")
    == "positions: quantity: must be 0 to 1000000000000, on line 5"
}

test "a row with anything in it isn't empty, and nor is a line inside a quoted cell" {
  expect problem(each(",5", `"""",`, `",",`), "").starts_with("positions: ")
  expect read_rows("", "\"A\n,,\nB\",1,0,50,5,yes\n,,\n")[0].asset == "A\n,,\nB"
}

test "every column is required" {
  expect read_lines(
    "asset,quantity\n",
    "asset,price,haircut_percent,funding_bps,available\n",
  ) fails BadSheet { sheet: :inventory, .. }
}

fn limits_problem(sheet: Str) -> Text {
  _ = read_limits(sheet, 100) catch e { return "{e.sheet}: {e.problem}" }
  "none"
}

test "limits are amounts, rounded down, in the sheet's order" {
  limits = read_limits("max_percent,group\n200, GOV\n12.5,CORP\n0,HY\n", 1000.0007)
  expect limits.keys() == ["GOV", "CORP", "HY"] and limits.values() == [2000.0014, 125, 0]
}

test "a repeated or blank group, or a bad percentage, is named" {
  header = "group,max_percent\n"
  expect limits_problem("{header}A,1\nB,1\nA,1\n") == "limits: A is listed twice"
  expect limits_problem("{header} ,1\n").starts_with("limits: group: ")
  percent = each("", "-0.01", "200.01", "30.001", "30%")
  expect limits_problem("{header}A,{percent}\n").starts_with("limits: max_percent: ")
  expect limits_problem("group\n").contains("max_percent")
  expect limits_problem("max_percent\n").contains("group")
}

fn groups_in(inventory: Str, limits: Limits?) -> List<Group?> {
  positions = "asset,quantity\n"
  lines = if limits is some(known) {
    read_grouped_lines(positions, inventory, known)
  } else {
    read_lines(positions, inventory)
  }

  lines.map(line => line.group)
}

test "the inventory's groups are read only with limits, which have to list them" {
  header = "asset,price,haircut_percent,funding_bps,available,eligible"
  sheet = "{header},group\nA,1,0,5,9,yes, CORP\nB,1,0,5,9,yes, \nC,1,0,5,0,no,GOV\n"
  expect groups_in(sheet, none) == [none, none, none]
  expect groups_in("{header},group, group\nA,1,0,5,9,yes,CORP,GOV\n", none) == [none]
  expect groups_in(sheet, Map.of_pairs([("GOV", 1), ("HY", 1), ("CORP", 1)]))
    == ["CORP", none, "GOV"]
  expect groups_in(sheet, Map.of_pairs([("CORP", 1), ("gov", 1)])) fails BadSheet {
    sheet: :inventory,
    problem: "C is in the group GOV, which the limits lack",
  }

  rows = each("", "A,1,0,5,9,yes\n")
  _ = groups_in("{header}\n{rows}", Limits()) catch e {
    expect e.sheet is :inventory and e.problem.contains("group")
    return
  }

  panic("the column is required")
}
