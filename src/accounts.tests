// Small accounts for the tests of choosing a set. Their arithmetic shares nothing with the
// program's. Coverage is in hundredths of a cent, and cost in dollar-points.
import random
import ./assets { Amount, MinMove, Terms }
import ./groups { Limits }
import ./plans { Line, Lines }

pub const dollar = 1_0000

// `price` is in dollars, `haircut` in percent and `funding` in basis points.
pub data Lot {
  price: Int,
  haircut: Int,
  funding: Int,
  posted: Int,
  available: Int,
  is_eligible: Bool = true,
  group: GroupNumber = 0,
}

// Group 0 stands for none.
pub type GroupNumber = Int where 0 <= it <= 2

// `limits` is for groups 1 and 2, and `min_move` is in dollars.
pub data Account { lots: List<Lot>, limits: [Int; 2] = [0, 0], min_move: Int = 0 }

pub type Few = Int where 0 <= it <= 4
pub type Dollars = Int where 0 <= it <= 60

// What a test generates for a lot that has so few units that every set can be tried.
pub data TinyLot { price: Few, haircut: Few, funding: Few, posted: Few, available: Few }

pub fn TinyLot.lot(self, group: GroupNumber = 0) -> Lot {
  Lot {
    price: @price * 4,
    haircut: @haircut * 25,
    funding: @funding,
    posted: @posted,
    available: @available,
    group,
  }
}

// What a test generates for an account of such lots, with limits.
pub data TinyAccount { lots: [(TinyLot, GroupNumber); 4], limits: [Dollars; 2] }

pub fn TinyAccount.account(self, min_move: Dollars = 0) -> Account {
  Account {
    lots: @lots.map(((tiny, group)) => tiny.lot(group)),
    limits: [@limits[0] * dollar, @limits[1] * dollar],
    min_move,
  }
}

// Returns an account with enough units that rounding hides little. Generated records lean toward
// zeros, which leave nothing to swap, so these come from a seed.
pub fn draw(edit rng: random.Rng) -> Account {
  var lots = List<Lot>()
  highest_price = 1 + rng.below(4)
  group_count = 1 + rng.below(3)
  for _ in 0..2 + rng.below(4) {
    lots.push(Lot {
      price: 1 + rng.below(highest_price),
      haircut: if rng.below(5) == 0 { 50 } else { 0 },
      funding: rng.below(10),
      posted: if rng.below(3) == 0 { 0 } else { rng.below(25) },
      available: if rng.below(3) == 0 { 0 } else { rng.below(25) },
      is_eligible: rng.below(10) > 0,
      group: rng.below(group_count),
    })
  }

  limits = [rng.below(100) * dollar / 2, rng.below(100) * dollar / 2]
  Account { lots, limits, min_move: 1 + rng.below(20) }
}

pub fn group_name(group: GroupNumber) -> Text? {
  if group == 0 { none } else { "G{group}" }
}

pub fn limits_of(first: Amount, second: Amount) -> Limits {
  Map.of_pairs([("G1", first), ("G2", second)])
}

pub fn Account.lines(self) -> Lines {
  List.filled_by(@lots.size, at => {
    lot = @lots[at]
    Line {
      asset: "A{at}",
      group: group_name(lot.group),
      terms: Terms {
        price: assets.Price.units(lot.price * 1_0000_0000),
        haircut: assets.Percent.units(lot.haircut * 1_00),
        funding: assets.BasisPoints.units(lot.funding * 1_00),
        is_eligible: lot.is_eligible,
      },
      posted: lot.posted,
      available: lot.available,
      proposed: 0,
    }
  })
}

pub fn Account.group_limits(self) -> Limits {
  limits_of(Amount.units(@limits[0]), Amount.units(@limits[1]))
}

pub fn Account.minimum(self) -> MinMove { MinMove.units(@min_move * dollar) }

pub fn Account.posted(self) -> List<Int> { @lots.map(lot => lot.posted) }

pub fn Account.eligible_posted(self) -> List<Int> {
  @lots.map(lot => if lot.is_eligible { lot.posted } else { 0 })
}

pub fn Lot.unit_coverage(self) -> Int {
  if @is_eligible { @price * dollar * (100 - @haircut) / 100 } else { 0 }
}

pub fn Lot.unit_cost(self) -> Int { @price * @funding }

pub fn Account.coverage(self, set: [Int]) -> Int {
  var values = [0; 3]
  for at, lot in @lots { values[lot.group] += set[at] * lot.unit_coverage() }
  values[0] + min(values[1], @limits[0]) + min(values[2], @limits[1])
}

pub fn Account.cost(self, set: [Int]) -> Int {
  var cost = 0
  for at, lot in @lots { cost += set[at] * lot.unit_cost() }
  cost
}

// Tries every set that starts with `set`, whatever the size of its moves.
pub fn Account.least_cost(self, aim: Int, set: List<Int> = []) -> Int? {
  lot = @lots.get(set.size) else return if @coverage(set) >= aim { @cost(set) } else { none }
  var costs = List<Int>()
  for quantity in 0..=lot.posted + lot.available {
    costs.push(@least_cost(aim, set + [quantity]) else continue)
  }

  costs.min()
}

// Rounding may waste the dearest unit of all, and the dearest of each group.
pub fn Account.rounding(self) -> Int {
  var dearest = [0; 3]
  for lot in @lots {
    for place in [0, Int(lot.group)] { dearest[place] = max(dearest[place], lot.unit_cost()) }
  }

  dearest.sum()
}

fn with_quantity(take set: List<Int>, at: Size, quantity: Int) -> List<Int> {
  set[at] = quantity
  set
}

pub fn Account.has_small_move(self, set: [Int]) -> Bool {
  any at, lot in @lots {
    lot.is_eligible
      and set[at] != lot.posted
      and (set[at] - lot.posted).abs() * lot.price < @min_move
  }
}

// Every rule of a proposal, but for those about its cost and about recalling all that it can.
pub fn Account.keeps_rules(self, set: List<Int>, aim: Int) -> Bool {
  for at, lot in @lots {
    change = set[at] - lot.posted
    if not lot.is_eligible {
      if set[at] > 0 { return false }
    } else if change != 0 {
      if change > lot.available { return false }
      if change < 0 and lot.funding == 0 { return false }
      if change > 0 and @coverage(with_quantity(set, at, set[at] - 1)) >= aim { return false }
    }
  }

  @coverage(set) >= aim and not @has_small_move(set)
}

// Tries every recall, every post and every pair of them, and returns those that keep the rules.
pub fn Account.swaps(self, aim: Int) -> List<List<Int>> {
  today = @eligible_posted()
  var starts: List<List<Int>> = [today]
  for at, held in today {
    for quantity in 0..held { starts.push(with_quantity(today, at, quantity)) }
  }

  var sets = List<List<Int>>()
  for start in starts {
    if start != today and @keeps_rules(start, aim) { sets.push(start) }
    for at, lot in @lots {
      var set = copy start
      for quantity in lot.posted + 1..=lot.posted + lot.available {
        set[at] = quantity
        if start[at] == lot.posted and @keeps_rules(set, aim) { sets.push(set) }
      }
    }
  }

  sets
}
