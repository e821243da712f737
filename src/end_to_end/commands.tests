// What the tests of the whole program share: ways to propose a plan, to set the custodian up for
// it, and to stop a run halfway.
import server/scenarios {
  CommandResult, HostProcess, Peers, main_host, run_command, set_peer, start_command, wait,
  write_file,
}
import ./bank { Bank }

with scenarios
with Peers = Bank {}

pub const columns = "asset,price,haircut_percent,funding_bps,available,eligible"

pub fn propose_for(requirement: Str) -> CommandResult {
  run_command("propose pos inv --requirement {requirement} --account F-1 --out plan")
}

// Proposes for these rows of the sheets. With `limits`, the inventory's rows end in a group.
pub fn propose_from(posted: Str, rows: Str, options: Str, limits: Str? = none) -> CommandResult {
  write_file("pos", "asset,quantity\n{posted}")
  limit_rows = limits else {
    write_file("inv", "{columns}\n{rows}")
    return run_command("propose pos inv --account F-1 {options}")
  }

  write_file("inv", "{columns},group\n{rows}")
  write_file("limits", "group,max_percent\n{limit_rows}")
  run_command("propose pos inv --account F-1 --limits limits {options}")
}

// FREE-A is posted above its group's limit, and is free to fund.
pub fn propose_above_limit(options: Str) -> CommandResult {
  rows = """
    USD,1,0,40,0,yes,
    FREE-A,1,0,0,0,yes,CORP
    FREE-B,1,0,0,400,yes,CORP
    HY,1,0,20,0,yes,CORP
    UST,1,0,10,1000,yes,
    """
  posted = "USD,730\nFREE-A,500\nHY,200\n"
  propose_from(posted, rows, "--requirement 1000 --target 104 {options}", limits: "CORP,30\n")
}

pub fn command_for(proposal: Str) -> Text {
  code = proposal.cut_text("Approval code: ").1 else panic("there's a plan")
  "run plan --approve {code.trim()} --requests 5 --per 1s"
}

// Proposes the sample plan, and returns the command that runs it.
pub fn approved_command() -> Text { command_for(propose_for("10000000").stdout) }

pub fn is_substituted() -> Bool {
  Peers.held
    == Map.of_pairs([("USD", 91), ("CORP-2031", 1806), ("UST-2029", 5000), ("UST-2036", 4000)])
}

pub const waiting_notice =
  "waiting 60s, for the account to show any move that was sent before this run\n"

// Puts an account in place of the sample, against a requirement of 1,000. Each unit covers a
// dollar.
pub fn open_account(held: [(Text, Int)], idle: [Str]) {
  Peers.held = Map.of_pairs(held)
  Peers.unit_coverage = Map.of(held, ((asset, _)) => (asset, 1_000_000_000))
  for asset in idle { Peers.unit_coverage[asset] = 1_000_000_000 }
  Peers.floor = 1020 * 1_000_000_000
}

// Tells the custodian that these assets are in CORP, which is limited to 300.
pub fn limit_corp(members: [Str]) {
  for asset in members { Peers.groups[asset] = "CORP" }
  Peers.limits["CORP"] = 300 * 1_000_000_000
}

// Puts an account of 1,020 USD in place of the sample, and returns the command for a plan that
// posts 600 T, posts 420 U and recalls the USD.
pub fn two_for_one() -> Text {
  open_account([("USD", 1020)], idle: ["T", "U"])
  rows = "USD,1,0,50,0,yes\nT,1,0,10,600,yes\nU,1,0,20,420,yes\n"
  command_for(propose_from("USD,1020\n", rows, "--requirement 1000 --out plan").stdout)
}

pub fn has_made_all_three() -> Bool {
  Peers.moved == ["T", "U", "USD"]
    and Peers.held == Map.of_pairs([("USD", 0), ("T", 600), ("U", 420)])
}

// Returns just after the custodian has answered this many more reads of the account.
pub fn wait_for_reads(count: Int) {
  wanted = Peers.reads + count
  while Peers.reads < wanted { wait(100ms) }
}

// With `lands_late`, a request that it sends in its last moments reaches the custodian 25 s later.
pub fn kill_run(running: HostProcess, lands_late: Bool = false) {
  if lands_late {
    set_peer("custodian", :late(25s))
    wait(250ms)
  }

  running.signal(:kill)
  _ = running.wait_for_exit(1s)
  set_peer("custodian", :ok)
}

// Kills a run once the custodian has made this many moves, before it can send the next.
pub fn kill_after_moves(command: Str, count: Int) {
  running = start_command(command)
  while Peers.moved.size < count { wait(100ms) }
  wait(50ms)
  kill_run(running)
}

const journal_path = "/state/substitute/journal.json"

pub fn remove_journal() {
  _ = main_host().edit_disk(disk => disk.files.swap_remove(journal_path))
}

// The run has to send nothing, and say what to do about the last move that the custodian made.
pub fn expect_to_miss_last_move(command: Str, asset: Str) {
  references = Peers.references.keys()
  reference = references.last() else panic("there was a move")
  started = Clock.now()
  expect run_command(command) == CommandResult {
    exit_code: 1,
    stderr: "looking up {reference}, which an earlier run left open\n{waiting_notice}"
      + "substitute: the account doesn't show {reference}, an earlier run's confirmed move of "
      + "{asset}. Check with the custodian, and if that move was reversed, remove {journal_path}\n",
  }

  expect Peers.references.keys() == references and Clock.now() - started >= 60s * 2
}

pub fn folders() -> List<Text> { main_host().edit_disk(disk => disk.folders.keys()) }

// Everything in the working folder and below it.
pub fn working_folder() -> List<Text> {
  files = main_host().edit_disk(disk => disk.files.keys())
  (files + folders()).filter(name => not name.starts_with("/") or name.starts_with("/here"))
}
