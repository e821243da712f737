// A run that stops halfway, through a fault or a kill, is finished by the next.
import tasks
import server/scenarios { Peers, run_command, set_peer, start_command, wait }
import ../main { with_tool }
import ./bank { Bank }
import ./commands {
  approved_command, expect_to_miss_last_move, has_made_all_three, is_substituted, kill_after_moves,
  kill_run, remove_journal, two_for_one, wait_for_reads,
}

with scenarios
with Peers = Bank {}

test "whatever fails, coverage holds and a second run finishes with each move made once" {
  set_time_limit(120s)
  with_tool(() => {
    command = approved_command()
    _ = simulate(() => run_command(command))
    expect run_command(command).exit_code == 0 and is_substituted()
  })
}

test "two runs at once, against a flaky custodian, make each move once" {
  set_time_limit(120s)
  with_tool(() => {
    command = approved_command()
    set_peer("custodian", :flaky(30))
    _ = simulate(only: [], () => tasks.map_index(2, _ => run_command(command)))

    set_peer("custodian", :ok)
    expect run_command(command).exit_code == 0 and is_substituted()
  })
}

test "a run that's killed at any point resumes, though its last request lands late" {
  with_tool(() => {
    command = approved_command()
    first = start_command(command)
    wait(59.8s + 100ms * each(1..20))  // Its first request comes after the settle time.
    kill_run(first, lands_late: true)

    expect run_command(command).exit_code == 0
    wait(1m)
    expect is_substituted()
  })
}

test "a run that's resumed without its journal doesn't repeat a recall that's on its way" {
  with_tool(() => {
    command = approved_command()
    first = start_command(command)
    wait_for_reads(4)
    kill_run(first, lands_late: true)
    expect Peers.moved == ["UST-2029", "CORP-2031", "UST-2036"]

    expect run_command("XDG_STATE_HOME=/elsewhere {command}").exit_code == 0
    wait(1m)
    expect is_substituted()
  })
}

test "a restart escapes neither the request limit nor a wait" {
  with_tool(() => {
    // The usual settle time would space the runs out by itself.
    command = "{approved_command()} --settle-time 1ms"
    Peers.retry_after = 600
    first = start_command(command)
    wait(5s)
    expect run_command(command).stderr == "substitute: another run is under way\n"
    kill_run(first)

    expect run_command(command).exit_code == 0 and run_command(command).exit_code == 0
    times = Peers.arrivals
    expect times[1] - times[0] >= 600s
    for at in 5..times.size { expect times[at] - times[at - 5] >= 1s }
  })
}

test "a move that was undone by hand isn't sent again until the journal is removed" {
  with_tool(() => {
    command = two_for_one()
    kill_after_moves(command, 1)
    Peers.undo_last(posted: 0)
    for _ in 0..2 { expect_to_miss_last_move(command, "T") }

    remove_journal()
    expect run_command(command).exit_code == 0 and has_made_all_three()
  })
}

test "a move that never shows stops its own run with 3, and the next with 1" {
  with_tool(() => {
    command = two_for_one()
    Peers.stale_view = Peers.held
    result = run_command(command)
    expect result.exit_code == 3 and Peers.moved == ["T"]
    expect result.stderr.ends_with("confirmed move of T. Run it again to resume.\n")
    expect_to_miss_last_move(command, "T")
  })
}
