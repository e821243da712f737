// Carries out an approved plan, one move at a time. The custodian's view of the account decides
// each move.
import codec
import printf
import ./custodian { Custodian, Reference, View }
import ./journal { Journal, OpenMove }
import ./moves { Held, Mismatch, Move }
import ./plan_file { Approved }
import ./plans { Plan }

// Why a run stopped early.
pub type Stop =
  | mismatch(Mismatch)
  | refused(Move, reason: Text)
  | turned_away(status: Int)
  | not_shown(OpenMove)  // An earlier run's move is confirmed, and may since have been reversed.
  | interrupted(Text)    // Running the plan again may finish it.

// A move that's `put_off` wasn't made, and nothing is wrong with it but the timing.
type Outcome = confirmed | rejected(Text) | never_arrived | put_off

const poll_interval = 2s

// A run gives up once this many of its requests in a row have vanished.
const max_lost = 3

// Or once a move has been put off this many times. If the custodian allows just one request after
// each wait, the reads use them all up, and only a lower limit will help.
const max_put_off = 10

spec fn is_final(answer: Custodian.send) -> Bool {
  answer is :answered(:confirmed | :rejected(_)) | :stale | :throttled | :refused(_)
}

// The claims of `settle` say what it takes to return.
spec fn was_settled(reference: Reference, settle_time: Duration) -> Bool {
  settle(reference, settle_time) returned _
}

// Every request of this run so far got a final answer, or has since been settled.
spec fn is_nothing_in_doubt(settle_time: Duration) -> Bool {
  after Custodian.send(reference, _, _) returned answer {
    is_final(answer) or was_settled(reference, settle_time)
  }
}

// Every request so far for this asset is known to have moved nothing.
spec fn is_unmoved(asset: Str, settle_time: Duration) -> Bool {
  after Custodian.send(reference, move, _) returned answer {
    move.asset != asset
      or answer is :stale | :throttled
      or settle(reference, settle_time) returned :never_arrived
  }
}

// If an earlier run of the plan left this asset's move open, that request moved nothing either.
spec fn was_left_unmoved(asset: Str, plan: Str, settle_time: Duration) -> Bool {
  any Journal.open_move(_) returned entry {
    if entry is some(open) and open.plan == plan and open.asset == asset {
      any settle(reference, time) returned outcome {
        reference == open.reference and time == settle_time and outcome is not :confirmed
      }
    }
  }
}

// No move that an earlier run left open can still be on its way.
spec fn is_earlier_run_settled(account: Str, settle_time: Duration) -> Bool {
  any Journal.open_move(asked) returned entry {
    asked == account and if entry is some(open) { was_settled(open.reference, settle_time) }
  }
}

// Returns what the custodian holds at the end. `settle_time` is the longest that a request can take
// to show in the account.
pub fn run(approved: Approved, settle_time: Duration) -> Held {
  // Each move is one of the plan's, and leaves the account as it was last read at 102% or more.
  // A recall leaves it at the plan's aim or more.
  claim before Custodian.send(_, move, read_at) {
    last Custodian.view() returned :seen(view)
      and read_at == view.read_at
      and view.pending.is_empty()
      and moves.is_planned(approved.plan, view.held, move)
      and moves.is_covered_after(approved.plan, view.held, move)
  }

  // That read came after the previous request, so even a move that's sent again gets a new one.
  claim before Custodian.send(_, _, _) {
    after Custodian.send(_, _, _) returned _ { Custodian.view called }
  }

  // No move is made twice, under any reference and whatever the account shows.
  claim before Custodian.send(_, move, _) { is_unmoved(move.asset, settle_time) }

  // Nor is the move that an earlier run of this plan left open.
  claim before Custodian.send(_, move, _) {
    was_left_unmoved(move.asset, approved.code, settle_time)
  }

  // No reference is sent twice.
  claim before Custodian.send(reference, _, _) {
    every call in Custodian.send.calls { call.args.reference != reference }
  }

  // Nothing is sent after an unclear answer until that reference has been settled, and the same
  // goes for the move that an earlier run left open.
  claim before Custodian.send(_, _, _) { is_nothing_in_doubt(settle_time) }

  claim before Custodian.send(_, _, _) { is_earlier_run_settled(approved.account, settle_time) }

  // The account isn't read until whatever was sent before this run has had time to land, whether or
  // not the journal knows of it.
  claim before Custodian.view() { pause(settle_time) returned _ }

  // The account is read after a move is settled, so the read shows how that move ended.
  claim before Custodian.send(_, _, _) {
    after settle(_, _) returned _ { Custodian.view called }
  }

  // The next run can find any move that this one leaves open.
  claim before Custodian.send(reference, move, _) {
    last Journal.set_open_move(account, entry) returned :saved
      and account == approved.account
      and entry == OpenMove { reference, plan: approved.code, asset: move.asset }
  }

  // The journal doesn't forget a move that may still be on its way.
  claim before Journal.set_open_move(_, _) {
    is_earlier_run_settled(approved.account, settle_time) and is_nothing_in_doubt(settle_time)
  }

  // A run that's turned away stops, and says so.
  claim every Custodian.view() returned answer {
    if answer is :failed(:turned_away(status)) { fails Stop.turned_away(status) }
  }

  claim every Custodian.look_up(_) returned answer {
    if answer is :failed(:turned_away(status)) { fails Stop.turned_away(status) }
  }

  // The analyst is only sent to remove the journal over an earlier run's move that's confirmed, and
  // when nothing is pending or may still be on its way.
  claim if fails Stop.not_shown(open) {
    any Journal.open_move(_) returned entry { entry == open }
      and any settle(reference, _) returned outcome {
        reference == open.reference and outcome is :confirmed
      }
  }

  claim if fails Stop.not_shown(_) {
    last Custodian.view() returned :seen(view) and view.pending.is_empty()
  }

  claim if fails Stop.not_shown(_) { is_nothing_in_doubt(settle_time) }

  // Success means that the custodian showed the proposed set.
  claim if succeeds {
    last Custodian.view() returned :seen(view) and moves.is_finished(approved.plan, view.held)
  }

  plan = approved.plan
  var reference = Reference { run: codec.hex(Random.bytes(12)), number: 0 }
  var confirmed = Set<Text>(), lost = 0, put_off = 0
  resumed = settle_earlier_run(approved, settle_time)
  if resumed is some(open) { confirmed.add(open.asset) }

  // A run with another state folder may have just stopped, with a move on its way that this journal
  // doesn't have. And the account may not yet show the last move of another plan.
  Log.line("waiting {settle_time}, for the account to show any move that was sent before this run")
  pause(settle_time)

  loop {
    invariant every call in Custodian.send.calls { call.args.reference.number <= reference.number }
    invariant every asset: Text { confirmed.has(asset) or is_unmoved(asset, settle_time) }
    invariant every asset: Text {
      confirmed.has(asset) or was_left_unmoved(asset, approved.code, settle_time)
    }

    view = settled_view(plan, confirmed, resumed, settle_time)
    next = moves.next_move(plan, view.held) catch mismatch { fail Stop.mismatch(mismatch) }
    move = next else {
      record(approved.account, none)
      return view.held
    }

    reference.number += 1
    match make_move(approved, move, view.read_at, reference, settle_time) {
      :confirmed => {
        confirmed.add(move.asset)
        (lost, put_off) = (0, 0)
        Console.print("Confirmed {reference}: {printf.replace_control_chars(move.describe())}")
      }
      :rejected(reason) => fail Stop.refused(move, reason)
      :never_arrived => {
        lost += 1
        if lost == max_lost { fail Stop.interrupted("{lost} moves in a row never arrived") }
      }
      :put_off => {
        put_off += 1
        if put_off == max_put_off {
          fail Stop.interrupted("a move was put off {put_off} times, so try a lower request limit")
        }
      }
    }
  }
}

// Waits for the outcome of any move that an earlier run left open, even for another plan. Returns
// that move, if it was confirmed and is part of this plan.
fn settle_earlier_run(approved: Approved, settle_time: Duration) -> OpenMove? {
  open = try Journal.open_move(approved.account)
  Log.line("looking up {open.reference}, which an earlier run left open")
  is_confirmed = settle(open.reference, settle_time) is :confirmed
  if is_confirmed and open.plan == approved.code { open } else { none }
}

fn record(account: Str, move: OpenMove?) {
  match Journal.set_open_move(account, move) {
    :saved => {}
    :failed(why) => fail Stop.interrupted("can't save the journal: {why}")
    :timed_out | :canceled | :malformed => fail Stop.interrupted("can't save the journal")
  }
}

// Reads the account, once nothing is pending and it shows the moves of the `confirmed` assets.
// Going by a view that lags behind would make one of those moves again. `resumed` is the one of
// them that an earlier run made.
fn settled_view(
  plan: Plan,
  confirmed: Set<Text>,
  resumed: OpenMove?,
  settle_time: Duration,
) -> View {
  claim if fails Stop.not_shown(open) { resumed == open }

  deadline = now() + settle_time
  loop {
    view = match Custodian.view() {
      :seen(view) => view
      :failed(:turned_away(status)) => fail Stop.turned_away(status)
      :failed(:other(why)) => fail Stop.interrupted("can't read the account: {why}")
      :timed_out | :canceled | :malformed => fail Stop.interrupted("can't read the account")
    }

    stop = why_unsettled(plan, confirmed, resumed, view) else return view
    if now() >= deadline { fail stop }
    pause(poll_interval)
  }
}

fn why_unsettled(plan: Plan, confirmed: Set<Text>, resumed: OpenMove?, view: View) -> Stop? {
  claim if result is none {
    view.pending.is_empty() and every line in plan.lines {
      not confirmed.has(line.asset) or moves.held_of(view.held, line.asset) != line.posted
    }
  }

  claim if result is some(:not_shown(open)) { resumed == open and view.pending.is_empty() }

  if view.pending.first() is some(other) {
    return Stop.interrupted("the move {other} is still pending")
  }

  // A move of this run comes first, since the journal has to be kept until that one shows.
  var stop: Stop? = none
  for line in plan.lines {
    invariant if stop is some(:not_shown(open)) { resumed == open }

    if not confirmed.has(line.asset) or moves.held_of(view.held, line.asset) != line.posted {
      continue
    }

    if resumed is some(open) and open.asset == line.asset {
      stop = Stop.not_shown(open)
    } else {
      return Stop.interrupted("the account doesn't show the confirmed move of {line.asset}")
    }
  }

  stop
}

// Sends the move once, and finds out how it ended.
fn make_move(
  approved: Approved,
  move: Move,
  read_at: MonotonicTime,
  reference: Reference,
  settle_time: Duration,
) -> Outcome {
  record(approved.account, OpenMove { reference, plan: approved.code, asset: move.asset })
  match Custodian.send(reference, move, read_at) {
    :answered(:confirmed) => return :confirmed
    :answered(:rejected(reason)) | :refused(reason) => return :rejected(reason)
    :stale | :throttled => return :put_off
    :answered(:pending) => Log.line("{reference} is pending")
    :in_doubt(why) => Log.line("looking up {reference}, which got no clear answer: {why}")
    :timed_out | :canceled | :malformed => Log.line("looking up {reference}")
  }

  settle(reference, settle_time)
}

// Looks up a move until its outcome is final. A request that timed out may still be on its way, so
// "unknown" is only final if it was asked after `settle_time`.
fn settle(reference: Reference, settle_time: Duration) -> Outcome {
  claim before Custodian.look_up(asked) { asked == reference }

  // The outcome is what the last lookup said.
  claim if succeeds {
    last Custodian.look_up(_) returned answer and match result {
      :confirmed => answer is :answered(:confirmed)
      :rejected(_) => answer is :answered(:rejected(_))
      :never_arrived => answer is :unknown
      :put_off => false
    }
  }

  // A move is given up for lost only on a lookup that began after the settle time had passed.
  claim if succeeds and result is :never_arrived {
    last now() returned asked_at
      and any now() returned started { asked_at >= started + settle_time }
      and after now() returned _ { Custodian.look_up called }
  }

  claim every Custodian.look_up(_) returned answer {
    if answer is :failed(:turned_away(status)) { fails Stop.turned_away(status) }
  }

  var deadline = now() + settle_time
  loop {
    invariant any now() returned started { deadline == started + settle_time }

    asked_at = now()
    match Custodian.look_up(reference) {
      :answered(:confirmed) => return :confirmed
      :answered(:rejected(reason)) => return :rejected(reason)
      :answered(:pending) => deadline = now() + settle_time
      :unknown => if asked_at >= deadline { return :never_arrived }
      :failed(:turned_away(status)) => fail Stop.turned_away(status)
      :failed(:other(why)) => fail Stop.interrupted("can't look up {reference}: {why}")
      :timed_out | :canceled | :malformed => fail Stop.interrupted("can't look up {reference}")
    }

    pause(poll_interval)
  }
}

// Claims name this and not the clock, which a provider may read too. It can't be `pacing.now`,
// since the custodian's provider calls that during a lookup, and `settle` claims that the last call
// of `now` came before its last lookup.
fn now() -> MonotonicTime {
  claim last Clock.monotonic() returned time and result == time

  Clock.monotonic()
}

fn pause(time: Duration) {
  claim if succeeds { Timer.sleep(time) returned :woke }

  if Timer.sleep(time) is not :woke { fail Stop.interrupted("the run was canceled") }
}
