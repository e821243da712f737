import ./samples { FakeJournal, approve, two_swaps }

fn at_start() -> Held { Map.of_pairs([("CASH", 60), ("GOLD", 42)]) }

fn at_end() -> Held {
  Map.of_pairs([("CASH", 0), ("GOLD", 0), ("BILL", 42), ("BOND", 60)])
}

// A move that's on its way to the fake's books.
data Late { reference: Reference, move: Move, arrives: MonotonicTime }

// Makes every move that it's sent. While it has `delays`, it takes one for each move, and makes
// the move that much later without answering. Until `lags_until`, its view shows no moves.
shared type FakeCustodian {
  held: Held = at_start(),
  pending: List<Text> = [],
  made: List<Reference> = [],
  delays: List<Duration> = [],
  late: List<Late> = [],
  lags_until: MonotonicTime = MonotonicTime.distant_past(),
}

fn FakeCustodian.make(edit self, reference: Reference, move: Move) {
  change = if move.kind is :post { move.quantity } else { -move.quantity }
  @held[move.asset] = moves.held_of(@held, move.asset) + change
  @made.push(reference)
  expect @held.values().sum(quantity => Int(quantity)) >= 102
}

fn FakeCustodian.catch_up(edit self) {
  now = Clock.monotonic()
  for late in @late.filter(late => late.arrives <= now) { @make(late.reference, late.move) }
  @late.retain(late => late.arrives > now)
}

FakeCustodian is Custodian {
  fn view(edit self) -> Custodian.view {
    @catch_up()
    if Clock.monotonic() < @lags_until { return seen(at_start()) }
    :seen(View { held: @held, pending: @pending, read_at: Clock.monotonic() })
  }

  fn send(edit self, reference: Reference, move: Move, _read_at: MonotonicTime) -> Custodian.send {
    if @delays.pop() is some(delay) {
      @late.push(Late { reference, move, arrives: Clock.monotonic() + delay })
      return :in_doubt("timed out")
    }

    @make(reference, move)
    :answered(:confirmed)
  }

  fn look_up(edit self, reference: Reference) -> Custodian.look_up {
    @catch_up()
    if @made.has(reference) { :answered(:confirmed) } else { :unknown }
  }
}

with Custodian = FakeCustodian {}, Journal = FakeJournal {}

fn seen(held: Held) -> Custodian.view {
  :seen(View { held, pending: [], read_at: Clock.monotonic() })
}

fn run_swaps() -> Held { run(approve(two_swaps()), 60s) }
fn sent_assets() -> List<Text> { Custodian.send.calls.map(call => call.args.move.asset) }

// Says whether the custodian has confirmed a post of this asset, in its answer or in a lookup.
fn is_post_confirmed(asset: Str) -> Bool {
  Custodian.send.calls.any(call => {
    call.args.move.asset == asset
      and (call.result == :answered(:confirmed)
        or Custodian.look_up(call.args.reference) returned :answered(:confirmed))
  })
}

test "each replacement is confirmed before its recall is sent" {
  Custodian.delays = List.filled(4, each(0s, 59s))[..each(0, 4)]
  expect run_swaps() == at_end()
  expect sent_assets() == ["BILL", "GOLD", "BOND", "CASH"]
  expect before Custodian.send(_, move, _) {
    (move.asset != "GOLD" or is_post_confirmed("BILL"))
      and (move.asset != "CASH" or is_post_confirmed("BOND"))
  }
}

test "a move that never arrived is looked up, and then sent under a new reference" {
  started = Clock.monotonic()
  Custodian.send.answer_next(each(:in_doubt("reset"), :timed_out, :malformed))
  expect run_swaps() == at_end() and Clock.monotonic() - started >= 60s * 2
  expect sent_assets() == ["BILL", "BILL", "GOLD", "BOND", "CASH"]

  first = Custodian.send.calls[0].args.reference
  expect Custodian.send(first).calls.size == 1
  expect before Custodian.send(reference, _, _) {
    reference == first or Custodian.look_up(first) returned :unknown
  }
}

test "a move that's put off is sent again under a new reference" {
  Custodian.send.answer_next(each(:throttled, :stale))
  expect run_swaps() == at_end() and Custodian.made.map(made => made.number) == [2, 3, 4, 5]
}

test "a move may be throttled nine times, and the next one gets as many tries" {
  for _ in 0..2 {
    for _ in 0..9 { Custodian.send.answer_next(:throttled) }
    Custodian.send.answer_next(:answered(:confirmed))
  }

  billed: Held = Map.of_pairs([("CASH", 60), ("GOLD", 42), ("BILL", 42)])
  for held in List.filled(10, at_start()) + List.filled(10, billed) {
    Custodian.view.answer_next(seen(held))
  }

  Custodian.held = Map.of_pairs([("CASH", 60), ("GOLD", 0), ("BILL", 42)])
  expect run_swaps() == at_end()
}

test "a run gives up if a move is always throttled, and the next run can finish" {
  for _ in 0..10 { Custodian.send.answer_next(:throttled) }
  expect run_swaps() fails Stop.interrupted(
    "a move was put off 10 times, so try a lower request limit"
  )
  expect run_swaps() == at_end()
}

test "a post that's pending and then rejected releases nothing" {
  Custodian.send.answer_next(:answered(:pending))
  for _ in 0..100 { Custodian.look_up.answer_next(:answered(:pending)) }
  Custodian.look_up.answer_next(:answered(:rejected("no such bond")))
  expect run_swaps() fails Stop.refused(_, "no such bond")
  expect sent_assets() == ["BILL"]
}

test "a move that was pending and then vanishes gets the whole settle time again" {
  started = Clock.monotonic()
  Custodian.send.answer_next(:answered(:pending))
  for _ in 0..=50 { Custodian.look_up.answer_next(:answered(:pending)) }
  expect run_swaps() == at_end() and Clock.monotonic() - started >= poll_interval * 50 + 60s * 2
}

test "nothing more is sent while a move can't be looked up" {
  Custodian.send.answer_next(:in_doubt("timed out"))
  Custodian.look_up.answer_next(each(:failed(:other("down")), :timed_out))
  expect run_swaps() fails Stop.interrupted(_)
  expect sent_assets() == ["BILL"]
}

test "a run gives up if its moves keep vanishing" {
  for _ in 0..3 { Custodian.send.answer_next(:in_doubt("timed out")) }
  expect run_swaps() fails Stop.interrupted("3 moves in a row never arrived")
}

test "a view that lags behind a confirmed move doesn't cause it to be made again" {
  for _ in 0..5 { Custodian.view.answer_next(seen(at_start())) }

  expect run_swaps() == at_end() and sent_assets().size == 4
}

test "nothing is sent while someone else's move is pending" {
  Custodian.pending = ["x"]
  expect run_swaps() fails Stop.interrupted("the move x is still pending")
  expect Custodian.send never called
}

test "a run goes on from wherever the account is" {
  Custodian.held = Map.of_pairs([("CASH", 60), ("GOLD", 0), ("BILL", 42)])
  expect run_swaps() == at_end() and run_swaps() == at_end()
  expect sent_assets() == ["BOND", "CASH"]
}

test "a resumed run waits for the move that was on its way" {
  Custodian.delays = [45s]
  Custodian.look_up.answer_next(:failed(:other("down")))
  expect run_swaps() fails Stop.interrupted(_)

  expect run_swaps() == at_end() and Journal.open is none
  expect sent_assets() == ["BILL", "GOLD", "BOND", "CASH"]
}

// Stops a run with its post of BILL made, and still open in the journal.
fn leave_bill_open() {
  Custodian.delays = [0s]
  Custodian.look_up.answer_next(:failed(:other("down")))
  expect run_swaps() fails Stop.interrupted(_)
}

test "a resumed run doesn't trust a view that lags behind the move that it looked up" {
  leave_bill_open()
  Custodian.view.answer_next(seen(at_start()))
  expect run_swaps() == at_end() and sent_assets().size == 4
}

test "an earlier run's move isn't called missing while another is pending" {
  leave_bill_open()
  Custodian.catch_up()
  Custodian.held = at_start()
  Custodian.pending = ["x"]
  expect run_swaps() fails Stop.interrupted("the move x is still pending")

  Custodian.pending = []
  expect run_swaps() fails Stop.not_shown(OpenMove { asset: "BILL", .. })
  expect sent_assets() == ["BILL"]
}

test "an earlier run's move isn't called missing while one of this run's is missing too" {
  leave_bill_open()
  Custodian.lags_until = Clock.monotonic() + 1h
  Custodian.view.answer_next(seen(Map.of_pairs([("CASH", 60), ("GOLD", 0), ("BILL", 42)])))
  expect run_swaps() fails Stop.interrupted("the account doesn't show the confirmed move of BOND")
  expect sent_assets() == ["BILL", "BOND"]
}

test "a new plan doesn't trust a view that lags behind the last move of an old one" {
  leave_bill_open()
  Custodian.lags_until = Clock.monotonic() + 59s
  expect run(approve(Plan(99, two_swaps().lines)), 60s) == at_end() and sent_assets().size == 4
}

test "a move isn't sent unless the journal has it" {
  Journal.set_open_move.answer_next(each(:failed("disk full"), :timed_out))
  expect run_swaps() fails Stop.interrupted(_)
  expect Custodian.send never called
}
