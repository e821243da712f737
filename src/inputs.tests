fn read_rows(positions: Str, inventory: Str) -> Lines {
  read_lines(
    "asset,quantity\n{positions}",
    "asset,price,haircut_percent,funding_bps,available,eligible\n{inventory}",
  )
}

fn problem(positions: Str, inventory: Str) -> Text {
  _ = read_rows(positions, inventory) catch e { return "{e.sheet}: {e.problem}" }
  "none"
}

test "the sheets are joined by asset" {
  lines = read_rows("USD, 70\nSOLD,0\n", "T10,995.15625,2.5,12.25,40,no\nUSD,1,0,50,5,yes\n")
  bond = Terms { price: 995.15625, haircut: 2.5, funding: 12.25, is_eligible: false }
  cash = Terms { price: 1, haircut: 0, funding: 50 }
  expect lines == [
    Line { asset: "T10", terms: bond, posted: 0, available: 40, proposed: 0 },
    Line { asset: "USD", terms: cash, posted: 70, available: 5, proposed: 70 },
  ]
}

test "a repeated or unpriced asset is refused" {
  cash = "USD,1,0,50,5,yes\n"
  expect problem("USD,1\nUSD,2\n", cash) == "positions: USD is listed twice"
  expect problem("", cash + cash) == "inventory: USD is listed twice"
  expect problem("usd,1\n", cash) == "inventory: usd is posted, so it needs a row here"
}

test "a number that's out of range is refused, and none is rounded" {
  row = each(
    "USD,-1,0,50,5,yes",
    "USD,1.000000001,0,50,5,yes",
    "USD,1,100.01,50,5,yes",
    "USD,1,-1,50,5,yes",
    "USD,1,0,-1,5,yes",
    "USD,1,0,50,5.5,yes",
    "USD,1,0,50,5,",
    ",1,0,50,5,yes",
  )
  expect problem("", row).starts_with("inventory: ") and problem("", row).ends_with("on line 2")
  expect problem("USD,-1", "") == "positions: quantity: must be 0 to 1000000000000, on line 2"
  expect problem("USD,1", "USD,1,0,50,1000000000000,yes").contains("more than a trillion")
}

test "every column is required" {
  expect read_lines(
    "asset,quantity\n",
    "asset,price,haircut_percent,funding_bps,available\n",
  ) fails BadSheet { sheet: :inventory, .. }
}
