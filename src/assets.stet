// What an asset counts for against the requirement, and what it costs to fund. All of it is integer
// arithmetic, and the ranges below keep every product inside an i128.
import json { Json }

pub const max_quantity = 1_000_000_000_000

// A whole number of an asset's units. A unit is whatever the price is quoted for.
pub type Quantity = Int where 0 <= it <= max_quantity

pub type Price = Decimal(8) where 0 <= it <= 1_000_000
pub type Percent = Decimal(2) where 0 <= it <= 100
pub type BasisPoints = Decimal(2) where 0 <= it <= 10_000

// Its four places make its `units` hundredths of a cent.
pub type Requirement = Decimal(4) where 0 <= it <= 100_000_000_000_000

// The least that's worth moving, by a move's value before the haircut.
pub type MinMove = Decimal(4) where 0 <= it <= 100_000_000_000_000

// A share of a requirement, of up to 200%.
pub type Amount = Decimal(4) where 0 <= it <= 200_000_000_000_000

// The coverage to aim for, as a percentage of the requirement.
pub type Target = Decimal(2) where 102 <= it <= 200

// The most that a group of assets counts for, as a percentage of the requirement.
pub type MaxPercent = Decimal(2) where 0 <= it <= 200

// The terms on which an asset can be posted. `funding` is a yearly rate on its market value.
pub data Terms { price: Price, haircut: Percent, funding: BasisPoints, is_eligible: Bool = true }
pub Terms is Json

// 100%, in the units of a Percent.
const whole = 10_000

// A Price's units are this many times finer than a hundredth of a cent.
const price_scale = 10_000

// A Price's units times a Percent's are this many times finer than a hundredth of a cent.
const coverage_scale = 100_000_000

// A Price's units times a BasisPoints' are this many times finer than a hundredth of a cent.
const cost_scale = 10_000_000_000

// The value after the haircut, in hundredths of a cent and rounded down.
pub spec fn exact_coverage(terms: Terms, quantity: Int) -> Int {
  if not terms.is_eligible { return 0 }
  (quantity * terms.price.units * (10_000 - terms.haircut.units)).floor_div(100_000_000)
}

pub spec fn exact_cost(terms: Terms, quantity: Int) -> Int {
  quantity * terms.price.units * terms.funding.units
}

// Returns the share of the market value that counts as coverage, in hundredths of a percent.
pub fn Terms.counted_share(self) -> Int {
  if @is_eligible { whole - @haircut.units } else { 0 }
}

// Says whether enough of its units would add any coverage.
pub fn Terms.counts(self) -> Bool { @price > 0 and @counted_share() > 0 }

// Returns what `quantity` units count for, in hundredths of a cent and rounded down.
pub fn Terms.coverage(self, quantity: Quantity) -> i128 {
  claim result == exact_coverage(self, quantity)

  // Coverage never overstates what the asset would sell for.
  claim 0 <= result * 10_000 <= quantity * @price.units

  i128(quantity) * @price.units * @counted_share() / coverage_scale
}

// Returns the most units whose coverage is still less than `amount`, which may be more than exist.
pub fn Terms.most_units_under(self, amount: i128) -> i128 {
  require amount > 0 and @counts()

  (amount * coverage_scale - 1) / (i128(@price.units) * @counted_share())
}

// Returns the fewest units whose coverage is `amount` or more, which may be more than exist.
pub fn Terms.fewest_units_covering(self, amount: i128) -> i128 {
  claim exact_coverage(self, result) >= amount
  claim every fewer: Quantity {
    if fewer < result { exact_coverage(self, fewer) < amount }
  }

  if amount > 0 { @most_units_under(amount) + 1 } else { 0 }
}

// Says whether `quantity` units are worth `min_move` or more, before the haircut and unrounded.
pub fn Terms.is_worth(self, quantity: Quantity, min_move: MinMove) -> Bool {
  i128(quantity) * @price.units >= i128(min_move.units) * price_scale
}

// Returns the fewest units that are worth `min_move`, which may be more than exist.
pub fn Terms.fewest_units_worth(self, min_move: MinMove) -> i128 {
  require @price > 0

  (i128(min_move.units) * price_scale + @price.units - 1) / @price.units
}

// Returns the yearly cost of funding `quantity` units. It isn't rounded, so that comparing two
// costs is exact. `cost_as_money` converts it.
pub fn Terms.cost(self, quantity: Quantity) -> i128 {
  claim result == exact_cost(self, quantity)

  i128(quantity) * @price.units * @funding.units
}

// Converts a cost to hundredths of a cent, rounded down.
pub fn cost_as_money(cost: i128) -> i128 { cost.floor_div(cost_scale) }

// Returns the least coverage that is 102% of the requirement, in hundredths of a cent.
pub fn coverage_floor(requirement: Requirement) -> i128 {
  claim result * 100 >= requirement.units * 102 > (result - 1) * 100

  (i128(requirement.units) * 102 + 99) / 100
}

// Returns the target's share of the requirement, rounded up to a hundredth of a cent.
pub fn target_amount(requirement: Requirement, target: Target) -> Amount {
  claim result.units * 10_000 >= requirement.units * target.units > (result.units - 1) * 10_000

  Amount.units(Int((i128(requirement.units) * target.units + whole - 1) / whole))
}

// Returns a group's share of the requirement, rounded down to a hundredth of a cent.
pub fn limit_amount(requirement: Requirement, percent: MaxPercent) -> Amount {
  claim result.units * 10_000 <= requirement.units * percent.units < (result.units + 1) * 10_000

  Amount.units(Int(i128(requirement.units) * percent.units / whole))
}
