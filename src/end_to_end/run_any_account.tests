// Proposes and runs plans for generated accounts, with faults and without.
import sim
import tasks
import server/scenarios { Peers, run_command, set_peer, start_command, wait, write_file }
import ../desks { Desk, Shape }
import ../main { with_tool }
import ./bank { Bank, Denial }
import ./commands {
  command_for, expect_to_miss_last_move, kill_after_moves, kill_run, propose_for, remove_journal,
  wait_for_reads,
}

with scenarios
with Peers = Bank {}

// `proposed` is what the analyst was shown for each asset that moves.
data Proposal { command: Text, proposed: Map<Text, Int> }

// Puts the desk's account in place of the sample, and proposes a plan for it.
fn propose_at(desk: Desk) -> Proposal {
  holdings = desk.holdings()
  Peers.held = Map.of_pairs(holdings.map((asset, each) => (asset, Int(each.posted))))
  Peers.unit_coverage =
    Map.of_pairs(holdings.map((asset, each) => (asset, each.unit_coverage() * 100_000)))
  Peers.floor = desk.requirement() * 1_020_000_000
  write_file("pos", desk.positions_sheet())
  write_file("inv", desk.inventory_sheet())

  shown = propose_for("{desk.requirement()}").stdout
  var proposed = Map<Text, Int>()
  for line in shown.lines() {
    ["post" | "recall", asset, _, _, quantity] = line.words().list() else continue
    proposed[asset] = quantity.replace(",", "").to_int() else panic("it's a number")
  }

  Proposal { command: command_for(shown), proposed }
}

// Runs the plan to its end, and holds the account against the sheets and what the analyst was
// shown.
fn expect_to_finish(desk: Desk, proposal: Proposal) {
  expect run_command(proposal.command).exit_code == 0
  wait(2m)
  expect Peers.pending.is_empty() and Peers.moved.sorted() == proposal.proposed.keys().sorted()

  var posted = Map<Text, Int>()
  for asset, holding in desk.holdings() {
    held = Peers.held[asset]
    expect held == (proposal.proposed.get(asset) else holding.posted)
    expect held <= holding.posted + holding.available and (held == 0 or holding.is_eligible)
    posted[asset] = holding.posted
  }

  expect desk.cost(Peers.held) <= desk.cost(posted)
}

test "any account ends up as the analyst was shown, within what the sheets allow" (desk: Desk) {
  set_time_limit(120s)
  with_tool(() => expect_to_finish(desk, propose_at(desk)))
}

test "each shape of plan makes the moves that it's meant to" {
  with_tool(() => {
    shape = each(Shape.all)
    expect_to_finish(shape.desk(), propose_at(shape.desk()))
    expect Peers.moved.join(" ") == shape.moves
  })
}

fn expect_to_survive_faults(desk: Desk) {
  with_tool(() => {
    proposal = propose_at(desk)
    _ = simulate(() => run_command(proposal.command))
    expect_to_finish(desk, proposal)
  })
}

// A generated account gets only a few of the faults, so these few accounts get many.
test "whatever fails, a plan of each shape is finished by a second run" {
  set_time_limit(120s)
  expect_to_survive_faults(each(Shape.all).desk())
}

test "whatever fails, any account's plan is finished by a second run" (desk: Desk) {
  set_time_limit(120s)
  expect_to_survive_faults(desk)
}

test "two runs at once, against a flaky custodian, make any account's moves once" (desk: Desk) {
  set_time_limit(120s)
  with_tool(() => {
    proposal = propose_at(desk)
    set_peer("custodian", :flaky(30))
    _ = simulate(only: [], () => tasks.map_index(2, _ => run_command(proposal.command)))

    set_peer("custodian", :ok)
    expect_to_finish(desk, proposal)
  })
}

// A run is killed this many tenths of a second after it starts or first reads the account, with or
// without a request on its way. One that `is_elsewhere` has another state folder.
data Kill { tenths: Tenths, is_after_read: Bool, lands_late: Bool, is_elsewhere: Bool }
type Tenths = Int where 1 <= it <= 35
type Kills = List<Kill> where 1 <= it.size <= 3

test "any account's plan is finished, after several runs are killed" (desk: Desk, kills: Kills) {
  set_time_limit(120s)
  with_tool(() => {
    proposal = propose_at(desk)
    for kill in kills {
      folder = if kill.is_elsewhere { "/elsewhere" } else { "/state" }
      running = start_command("XDG_STATE_HOME={folder} {proposal.command}")
      if kill.is_after_read { wait_for_reads(1) }
      wait(100ms * kill.tenths)
      kill_run(running, kill.lands_late)
    }

    expect_to_finish(desk, proposal)
  })
}

type Served = Int where 0 <= it <= 16

test "wherever a run is turned away, it exits 1 and a later one finishes" (
  desk: Desk,
  served: Served,
  do_moves_time_out: Bool,
) {
  set_time_limit(120s)
  with_tool(() => {
    proposal = propose_at(desk)
    status = sim.one_of([401, 403, 404])
    Peers.denial = Denial { served, status }
    if do_moves_time_out { Peers.move_delay_ms = 20_000 }
    result = run_command(proposal.command)
    if Peers.arrivals.size > served {
      expect result.exit_code == 1 and result.stderr.contains("status {status}")
      expect not result.stderr.contains("Run it again")
    } else {
      expect result.exit_code == 0
    }

    Peers.denial = none
    expect_to_finish(desk, proposal)
  })
}

test "whichever move is undone by hand, the run says how to go on, and that works" (desk: Desk) {
  set_time_limit(120s)
  with_tool(() => {
    proposal = propose_at(desk)
    kill_after_moves(proposal.command, 1 + Sim.below(proposal.proposed.size))
    asset = Peers.moved.last() else panic("there was a move")
    Peers.undo_last(desk.holdings()[asset].posted)
    for _ in 0..2 { expect_to_miss_last_move(proposal.command, asset) }

    remove_journal()
    expect_to_finish(desk, proposal)
  })
}
