// Accounts for the tests of a minimum move, with enough units that rounding hides little. Their
// arithmetic shares nothing with the program's. Coverage is in half dollars, and cost in
// dollar-points.
import random
import ./assets { Amount, Terms }
import ./groups { Limits }
import ./plans { Line, Lines }

// `price` is in dollars. Group 0 stands for none.
pub data Lot {
  price: Int,
  is_halved: Bool,
  funding: Int,
  posted: Int,
  available: Int,
  is_eligible: Bool,
  group: Size,
}

// `limits` is for groups 1 and 2, and `min_move` is in dollars.
pub data Account { lots: List<Lot>, limits: [Int; 2], min_move: Int }

// Generated records lean toward zeros, which leave nothing to swap, so these come from a seed.
pub fn draw(edit rng: random.Rng) -> Account {
  var lots = List<Lot>()
  highest_price = 1 + rng.below(4)
  group_count = 1 + rng.below(3)
  for _ in 0..2 + rng.below(4) {
    lots.push(Lot {
      price: 1 + rng.below(highest_price),
      is_halved: rng.below(5) == 0,
      funding: rng.below(10),
      posted: if rng.below(3) == 0 { 0 } else { rng.below(25) },
      available: if rng.below(3) == 0 { 0 } else { rng.below(25) },
      is_eligible: rng.below(10) > 0,
      group: rng.below(group_count),
    })
  }

  Account { lots, limits: [rng.below(100), rng.below(100)], min_move: 1 + rng.below(20) }
}

pub fn as_amount(half_dollars: Int) -> Amount { Amount.units(half_dollars * 5000) }

pub fn Account.lines(self) -> Lines {
  List.filled_by(@lots.size, at => {
    lot = @lots[at]
    Line {
      asset: "A{at}",
      group: if lot.group == 0 { none } else { "G{lot.group}" },
      terms: Terms {
        price: assets.Price.units(lot.price * 1_0000_0000),
        haircut: if lot.is_halved { 50 } else { 0 },
        funding: assets.BasisPoints.units(lot.funding * 1_00),
        is_eligible: lot.is_eligible,
      },
      posted: lot.posted,
      available: lot.available,
      proposed: 0,
    }
  })
}

pub fn Account.group_limits(self) -> Limits {
  Map.of_pairs([("G1", as_amount(@limits[0])), ("G2", as_amount(@limits[1]))])
}

pub fn Account.minimum(self) -> assets.MinMove { assets.MinMove.units(@min_move * 1_0000) }

pub fn Account.posted(self) -> List<Int> { @lots.map(lot => lot.posted) }

pub fn Account.eligible_posted(self) -> List<Int> {
  @lots.map(lot => if lot.is_eligible { lot.posted } else { 0 })
}

pub fn Account.coverage(self, set: [Int]) -> Int {
  var values = [0; 3]
  for at, lot in @lots {
    if lot.is_eligible {
      values[lot.group] += set[at] * lot.price * if lot.is_halved { 1 } else { 2 }
    }
  }

  values[0] + min(values[1], @limits[0]) + min(values[2], @limits[1])
}

pub fn Account.cost(self, set: [Int]) -> Int {
  var cost = 0
  for at, lot in @lots { cost += set[at] * lot.price * lot.funding }
  cost
}

// The cost of the dearest unit of all, and of the dearest in each group.
pub fn Account.rounding(self) -> Int {
  var dearest = [0; 3]
  for lot in @lots {
    for place in [0, lot.group] {
      dearest[place] = max(dearest[place], lot.price * lot.funding)
    }
  }

  dearest.sum()
}

fn with_quantity(take set: List<Int>, at: Size, quantity: Int) -> List<Int> {
  set[at] = quantity
  set
}

// Every rule of a proposal, but for those about its cost and about recalling all that it can.
pub fn Account.keeps_rules(self, set: List<Int>, aim: Int) -> Bool {
  for at, lot in @lots {
    change = set[at] - lot.posted
    if not lot.is_eligible {
      if set[at] > 0 { return false }
    } else if change != 0 {
      if change.abs() * lot.price < @min_move or change > lot.available { return false }
      if change < 0 and lot.funding == 0 { return false }
      if change > 0 and @coverage(with_quantity(set, at, set[at] - 1)) >= aim { return false }
    }
  }

  @coverage(set) >= aim
}

// Tries every recall, every post and every pair of them, and returns those that keep the rules.
pub fn Account.swaps(self, aim: Int) -> List<List<Int>> {
  today = @eligible_posted()
  var starts: List<List<Int>> = [today]
  for at, held in today {
    for quantity in 0..held { starts.push(with_quantity(today, at, quantity)) }
  }

  var sets = List<List<Int>>()
  for start in starts {
    if start != today and @keeps_rules(start, aim) { sets.push(start) }
    for at, lot in @lots {
      var set = copy start
      for quantity in lot.posted + 1..=lot.posted + lot.available {
        set[at] = quantity
        if start[at] == lot.posted and @keeps_rules(set, aim) { sets.push(set) }
      }
    }
  }

  sets
}
