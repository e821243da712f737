// Values that several modules' tests share.
import sim
import ./assets { BasisPoints, Quantity, Terms }
import ./groups { Group, Limits }
import ./journal { Journal, OpenMove }
import ./plan_file { Approved }
import ./plans { AssetId, Line, Plan }

// Returns a line for an asset whose units each cover one dollar.
pub fn dollar_line(
  asset: AssetId,
  funding: BasisPoints,
  posted: Quantity = 0,
  available: Quantity = 0,
  proposed: Quantity = 0,
) -> Line {
  Line { asset, terms: Terms { price: 1, haircut: 0, funding }, posted, available, proposed }
}

pub fn priced(line: Line, price: assets.Price, haircut: assets.Percent = 0) -> Line {
  Line { ..line, terms: Terms { ..line.terms, price, haircut } }
}

pub fn ineligible(line: Line) -> Line {
  Line { ..line, terms: Terms { ..line.terms, is_eligible: false } }
}

pub fn in_group(group: Group, line: Line) -> Line { Line { ..line, group } }

pub fn corp_limit(limit: assets.Amount) -> Limits { Map.of_pairs([("CORP", limit)]) }

pub fn corp(asset: Str, price: assets.Price, funding: BasisPoints, idle: Quantity) -> Line {
  in_group("CORP", priced(dollar_line(asset, funding, available: idle), price))
}

pub fn quantities(set: [Line]) -> List<Int> { set.map(line => Int(line.proposed)) }

// Replaces C1 with C2 in a group that's full, and then 30 of the cash with BILL.
pub fn swap_in_full_group() -> Plan {
  lines: List<Line> = [
    dollar_line("CASH", 40, posted: 72, proposed: 42),
    in_group("CORP", dollar_line("C1", 30, posted: 30)),
    in_group("CORP", dollar_line("C2", 5, available: 30, proposed: 30)),
    dollar_line("BILL", 10, available: 30, proposed: 30),
  ]

  Plan(100, lines, limits: corp_limit(30)) catch _ { panic("it's a valid plan") }
}

// Replaces GOLD with BILL, and then CASH with BOND. Coverage starts at exactly 102%.
pub fn two_swaps() -> Plan {
  Plan(100, [
    dollar_line("CASH", 50, posted: 60),
    dollar_line("GOLD", 40, posted: 42),
    dollar_line("BILL", 10, available: 42, proposed: 42),
    dollar_line("BOND", 20, available: 90, proposed: 60),
  ]) catch _ {
    panic("it's a valid plan")
  }
}

pub fn approve(plan: Plan) -> Approved {
  contents = plan_file.encode("F-1", plan)
  plan_file.open_approved(contents, plan_file.approval_code(contents)) catch _ {
    panic("a plan reads back")
  }
}

// A journal for a single account. Its next save takes `stall`.
pub shared type FakeJournal {
  pub open: OpenMove? = none,
  pub quiet: Moment? = none,
  pub stall: Duration? = none,
}

fn FakeJournal.save(edit self) {
  if @stall.take() is some(time) { Sim.delay(time.ms()) }
}

pub FakeJournal is Journal {
  fn open_move(self, _account: Str) -> OpenMove? { @open }

  fn set_open_move(edit self, _account: Str, move: OpenMove?) -> Journal.set_open_move {
    @open = move
    @save()
    :saved
  }

  fn quiet_until(self) -> Moment? { @quiet }

  fn set_quiet_until(edit self, time: Moment) -> Journal.set_quiet_until {
    @quiet = time
    @save()
    :saved
  }
}
