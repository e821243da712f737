// What `run` does with a plan that was proposed with a target, limits or a minimum move.
import server/scenarios {
  Behavior, CommandResult, Peers, read_file, run_command, set_peer, set_peer_behavior, write_file,
}
import ../main { with_tool }
import ../plan_file
import ./bank { Bank }
import ./commands {
  command_for, kill_after_moves, limit_corp, open_account, propose_above_limit, propose_from,
  waiting_notice,
}

with scenarios
with Peers = Bank {}

// Returns the command for a plan that replaces 10 USD and 1,020 G with T.
fn two_for_bills(options: Str) -> Text {
  open_account([("USD", 10), ("G", 1020)], idle: ["T"])
  rows = "USD,1,0,40,0,yes\nG,1,0,30,0,yes\nT,1,0,10,2000,yes\n"
  result = propose_from("USD,10\nG,1020\n", rows, "--requirement 1000 --out plan {options}")
  command_for(result.stdout)
}

test "a run builds the buffer before it recalls anything" {
  with_tool(() => {
    command = two_for_bills("--target 105")
    set_peer_behavior("custodian", Behavior { path: "/accounts/F-1/moves", response: :status(422) })
    refused = run_command(command)
    expect refused.exit_code == 1 and refused.stderr.contains("refused to post 1,050 T")
    expect Peers.held == Map.of_pairs([("USD", 10), ("G", 1020)])

    set_peer("custodian", :ok)
    expect run_command(command).stdout.ends_with("Coverage is 1,050.00 (105.00%).\n")
    expect Peers.moved == ["T", "USD", "G"]
  })
}

test "with no target, a run recalls what's above 102% first" {
  with_tool(() => {
    expect run_command(two_for_bills("")).exit_code == 0 and Peers.moved == ["USD", "T", "G"]
  })
}

test "whatever fails, a run spends no buffer, and a second run finishes" {
  set_time_limit(120s)
  with_tool(() => {
    command = two_for_bills("--target 105")
    Peers.aim = 1050 * 1_000_000_000
    _ = simulate(() => run_command(command))
    expect run_command(command).exit_code == 0 and Peers.moved == ["T", "USD", "G"]
  })
}

test "a run ends by saying what counts" {
  with_tool(() => {
    open_account([("USD", 730), ("FREE-A", 500), ("HY", 200)], idle: ["UST"])
    limit_corp(["FREE-A", "HY"])
    Peers.aim = 1040 * 1_000_000_000
    result = run_command(command_for(propose_above_limit("--out plan").stdout))
    expect result.exit_code == 0 and result.stdout.ends_with("Coverage is 1,040.00 (104.00%).\n")
  })
}

// Returns the command for a plan that swaps C1 for C2 in a full group, and 300 USD for T.
fn swap_in_full_group() -> Text {
  open_account([("USD", 720), ("C1", 300)], idle: ["C2", "T"])
  limit_corp(["C1", "C2"])
  rows = "USD,1,0,40,0,yes,\nC1,1,0,30,0,yes,CORP\nC2,1,0,5,300,yes,CORP\nT,1,0,10,300,yes,\n"
  options = "--requirement 1000 --out plan"
  command_for(propose_from("USD,720\nC1,300\n", rows, options, limits: "CORP,30\n").stdout)
}

fn has_swapped() -> Bool {
  Peers.moved == ["C2", "C1", "T", "USD"]
    and Peers.held == Map.of_pairs([("USD", 420), ("C1", 0), ("C2", 300), ("T", 300)])
}

test "a post to a full group releases no cash, even if the run is killed after it" {
  with_tool(() => {
    command = swap_in_full_group()
    if each(false, true) { kill_after_moves(command, 1) }
    result = run_command(command)
    expect result.exit_code == 0 and has_swapped()
    expect result.stdout.ends_with("Coverage is 1,020.00 (102.00%).\n")
  })
}

test "whatever fails, a run counts nothing above a limit, and a second run finishes" {
  set_time_limit(120s)
  with_tool(() => {
    command = swap_in_full_group()
    _ = simulate(() => run_command(command))
    expect run_command(command).exit_code == 0 and has_swapped()
  })
}

test "a run refuses an account that's short once its groups are limited" {
  with_tool(() => {
    command = swap_in_full_group()
    Peers.held = Map.of_pairs([("USD", 420), ("C1", 300), ("C2", 300)])
    expect run_command(command) == CommandResult {
      exit_code: 1,
      stderr: "{waiting_notice}substitute: coverage is already under 102%, at 720.00 (72.00%)\n",
    }

    expect Peers.moved.is_empty()
  })
}

test "a plan whose limit, group or aim was edited isn't run, under the old code or its own" {
  with_tool(() => {
    command = swap_in_full_group()
    (from, to) = each(
      (`"CORP": 300.0000`, `"CORP": 299.0000`),
      (`"group": "CORP"`, `"group": "GOV"`),
      (`"aim": 1020.0000`, `"aim": 1019.9999`),
      (`"aim": 1020.0000`, `"aim": 1020.0001`),
    )

    edited = (read_file("plan") else panic("there's a plan")).replace(from, to)
    write_file("plan", edited)
    expect run_command(command) == CommandResult {
      exit_code: 1,
      stderr: "substitute: that isn't this plan's approval code\n",
    }

    result = run_command(command_for("Approval code: {plan_file.approval_code(edited)}"))
    expect result.exit_code == 2 and result.stderr.contains("the plan can't be used")
    expect Peers.arrivals.is_empty()
  })
}

test "a run makes just the moves that were shown, with a small recall of what's ineligible" {
  with_tool(() => {
    open_account([("USD", 1010), ("C", 10), ("OLD", 5)], idle: ["T"])
    Peers.unit_coverage["OLD"] = 0
    rows = "USD,1,0,40,0,yes\nC,1,0,50,0,yes\nOLD,1,0,20,0,no\nT,1,0,10,2000,yes\n"
    options = "--requirement 1000 --min-move 50 --out plan"
    shown = propose_from("USD,1010\nC,10\nOLD,5\n", rows, options).stdout
    expect shown.cut_text("\nApproval").0 == """
      Move    Asset  Quantity  Posted  Proposed
      recall  USD       1,010   1,010         0
      recall  OLD           5       5         0
      post    T         1,010       0     1,010

      Requirement        1,000.00
      Minimum move       50.00
      Coverage now       1,020.00 (102.00%)
      Coverage after     1,020.00 (102.00%)
      Yearly cost now    4.10
      Yearly cost after  1.06
      Yearly saving      3.04

      """

    expect run_command(command_for(shown)).exit_code == 0 and Peers.moved == ["OLD", "T", "USD"]
    expect Peers.held == Map.of_pairs([("USD", 0), ("C", 10), ("OLD", 0), ("T", 1010)])
  })
}
