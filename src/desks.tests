// Accounts for the tests of the whole program. Their arithmetic shares nothing with the program's.

// `price` is in cents, `haircut` in percent and `funding` in basis points.
pub data Holding {
  price: Cents,
  haircut: Haircut,
  funding: Funding,
  posted: Units,
  available: Units,
  is_eligible: Bool,
}

pub type Cents = Int where 1 <= it <= 200_000
pub type Haircut = Int where 0 <= it <= 100
pub type Funding = Int where 0 <= it <= 60
pub type Units = Int where 0 <= it <= 5000
pub type Holdings = List<Holding> where it.size <= 5

// `spare` is the percentage of what's posted that the requirement doesn't need.
pub data Desk { others: Holdings, spare: Spare }
pub type Spare = Int where 0 <= it <= 50

pub fn holding(
  price: Cents,
  haircut: Haircut,
  funding: Funding,
  posted: Units,
  idle: Units,
) -> Holding {
  Holding { price, haircut, funding, posted, available: idle, is_eligible: true }
}

// In hundredths of a cent.
pub fn Holding.unit_coverage(self) -> Int {
  if @is_eligible { @price * (100 - @haircut) } else { 0 }
}

// Every desk has dear cash posted, and free bills to replace some of it, so there's always a
// saving.
pub fn Desk.holdings(self) -> Map<Text, Holding> {
  var holdings = Map<Text, Holding>()
  holdings["CASH"] = holding(100, 0, 60, 5000, 0)
  for at, other in @others { holdings["A{at}"] = other }
  holdings["BILL"] = holding(99, 1, 0, 0, 3000)
  holdings
}

// In whole dollars.
pub fn Desk.requirement(self) -> Int {
  coverage = @holdings().values().sum(each => each.posted * each.unit_coverage())
  coverage * (100 - @spare) / 1_020_000
}

pub fn Desk.positions_sheet(self) -> Text {
  rows =
    @holdings().filter((_, each) => each.posted > 0).map((asset, each) => "{asset},{each.posted}\n")
  "asset,quantity\n{rows.join("")}"
}

pub fn Desk.inventory_sheet(self) -> Text {
  rows = @holdings().map((asset, each) => {
    price = "{each.price / 100}.{(each.price % 100).zero_pad(2)}"
    "{asset},{price},{each.haircut},{each.funding},{each.available},{each.is_eligible}\n"
  })

  "asset,price,haircut_percent,funding_bps,available,eligible\n{rows.join("")}"
}

// The yearly cost of funding these quantities, in cents times basis points.
pub fn Desk.cost(self, held: Map<Text, Int>) -> Int {
  holdings = @holdings()
  held.map((asset, units) => units * holdings[asset].price * holdings[asset].funding).sum()
}

// Plans that are unlike the sample, and the order in which each moves its assets.
pub table Shape | moves: Str {
  recall_first  | "A0 A1 BILL CASH"
  many_for_one  | "A0 A1 A2 BILL CASH"
  one_for_many  | "A0 CASH A1 BILL A2"
}

pub fn Shape.desk(self) -> Desk {
  match self {
    // An ineligible bond and an excess can go before anything is posted.
    :recall_first => Desk {
      others: [
        Holding { ..holding(9950, 2, 1, 70, 500), is_eligible: false },
        holding(9950, 2, 50, 10, 0),
        holding(101_25, 4, 5, 40, 0),
      ],
      spare: 30,
    }

    // The cash needs every post, and one of those adds to what's already posted.
    :many_for_one => Desk {
      others: [
        holding(97_13, 3, 10, 5, 9),
        holding(101_07, 7, 12, 0, 8),
        holding(33, 11, 14, 0, 5000),
      ],
      spare: 0,
    }

    // One post releases several recalls.
    :one_for_many => Desk {
      others: [
        holding(980_50, 2, 5, 0, 40),
        holding(99_99, 8, 40, 90, 0),
        holding(12_34, 15, 45, 700, 0),
      ],
      spare: 0,
    }
  }
}
