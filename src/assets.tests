const bond = Terms { price: 995.15625, haircut: 2, funding: 35 }

test "coverage is the value after the haircut, rounded down to a hundredth of a cent" {
  expect bond.coverage(0) == 0
  expect bond.coverage(1) == 975_2531    // 975.253125
  expect bond.coverage(7) == 6_826_7718  // 6,826.771875
  expect bond.coverage(1000) == 975_253_1250
}

test "an asset counts for nothing if it's ineligible, or its haircut is 100%" {
  expect Terms { ..bond, is_eligible: false }.coverage(1000) == 0
  expect Terms { ..bond, haircut: 100 }.coverage(1000) == 0
}

test "funding is charged on the market value, before the haircut" {
  expect cost_as_money(bond.cost(1000)) == 3_483_0468  // 0.35% of 995,156.25 is 3,483.046875.
}

test "a move's worth is before the haircut, and isn't rounded" {
  expect bond.is_worth(2, 1990.3125) and not bond.is_worth(2, 1990.3126)
  expect not Terms { ..bond, price: 24.99999999 }.is_worth(2, 50)
  expect Terms { ..bond, price: 0 }.is_worth(2, 0)
  expect Terms { ..bond, price: 1_000_000 }.is_worth(max_quantity, 100_000_000_000_000)
}

test "the fewest units that are worth the minimum are just enough" (
  terms: Terms,
  min_move: MinMove,
) {
  if terms.price == 0 { return }
  fewest = Quantity.of(terms.fewest_units_worth(min_move)) else {
    expect not terms.is_worth(max_quantity, min_move)
    return
  }

  expect terms.is_worth(fewest, min_move)
    and (fewest == 0 or not terms.is_worth(fewest - 1, min_move))
}

test "the floor is 102% of the requirement, rounded up" {
  expect coverage_floor(0) == 0
  expect coverage_floor(100) == 102_0000
  expect coverage_floor(0.0001) == 2
}

test "a target is rounded up" {
  expect target_amount(1000.0001, 102.5) == 1025.0002
  expect target_amount(100_000_000_000_000, 200) == 200_000_000_000_000
}

test "the largest position doesn't overflow" {
  largest = Terms { price: 1_000_000, haircut: 0, funding: 10_000 }
  expect largest.coverage(max_quantity) == i128(max_quantity) * 1_000_000_0000
  expect cost_as_money(largest.cost(max_quantity)) == largest.coverage(max_quantity)
}
