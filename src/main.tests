// These tests run the real main on a simulated machine, against a fake custodian.
import json
import sim
import tasks
import server/scenarios {
  Behavior, CommandResult, FakeResponse, HostProcess, PeerRequest, Peers, main_host, peer_address,
  read_file, run_command, set_peer, set_peer_behavior, start_command, wait, write_file,
}
import ./desks { Desk, Shape }

with scenarios

const positions: [u8] = embed "../sample/positions.csv"
const inventory: [u8] = embed "../sample/inventory.csv"

// What a unit of each sample asset covers, in billionths of a dollar, worked out by hand.
const sample_coverage: Map<Text, Int> = Map.of_pairs([
  ("USD", 1_000_000_000),
  ("CORP-2031", 903_900_000_000),
  ("UST-2029", 975_253_125_000),
  ("UST-2036", 922_800_000_000),
])

// Carries out every move that it gets, with no check for repeats, and tests the rules each time.
// If `retry_after` is set, it throttles the next request. In a simulation, a read may come with a
// wait, and a move may be pending for 90 s, or be rejected at once or when it's looked up.
// `unit_coverage`, `floor`, `aim` and `limits` are in billionths of a dollar. It takes
// `move_delay_ms` to say that it has made a move. Once it has `stale_view`, its reads show only
// that.
shared type Bank {
  unit_coverage: Map<Text, Int> = sample_coverage,
  floor: Int = 10_200_000_000_000_000,
  aim: Int = 0,
  groups: Map<Text, Text> = Map(),
  limits: Map<Text, Int> = Map(),
  held: Map<Text, Int> = Map.of_pairs([("USD", 6_000_000), ("CORP-2031", 4700)]),
  references: Set<Text> = Set(),
  rejected: Set<Text> = Set(),
  moved: List<Text> = [],
  pending: List<PeerRequest> = [],
  arrivals: List<Moment> = [],
  reads: Int = 0,
  retry_after: Int? = none,
  denial: Denial? = none,
  move_delay_ms: Int = 0,
  stale_view: Map<Text, Int>? = none,
}

// Every request but the first `served` gets this status.
data Denial { served: Int, status: Int }

fn Bank.make_move(edit self, request: PeerRequest) {
  reference = request.text_at("reference")
  asset = request.text_at("asset")
  expect not @references.has(reference) and not @moved.has(asset)
  @references.add(reference)
  @moved.push(asset)

  quantity = request.int_at("quantity")
  @held.get_or_insert(asset, 0) += if request.text_at("kind") == "post" {
    quantity
  } else {
    -quantity
  }

  expect @held[asset] >= 0
  expect @coverage() >= @floor and (request.text_at("kind") == "post" or @coverage() >= @aim)
}

fn Bank.coverage(self) -> Int {
  var coverage = 0, room = copy @limits
  for asset, units in @held {
    var counted = units * @unit_coverage[asset]
    if @groups.get(asset) is some(group) {
      counted = min(counted, room[group])
      room[group] -= counted
    }

    coverage += counted
  }

  coverage
}

// Reverses the last move by hand. Its reference is still confirmed.
fn Bank.undo_last(edit self, posted: Int) {
  asset = @moved.pop() else panic("there was a move")
  @held[asset] = posted
}

Bank is Peers {
  fn respond(edit self, request: PeerRequest) -> FakeResponse {
    @arrivals.push(request.at)
    if @retry_after.take() is some(seconds) {
      return FakeResponse { status: 429, headers: [("retry-after", "{seconds}")] }
    }

    if @denial is some(denial) and @arrivals.size > denial.served {
      return FakeResponse { status: denial.status }
    }

    expect request.header("authorization") == "Bearer placeholder-token"
    for due in @pending.filter(move => move.at + 90s <= request.at) { @make_move(due) }
    @pending.retain(move => move.at + 90s > request.at)
    waiting = @pending.map(move => move.text_at("reference"))

    pending = FakeResponse { status: 202, body: `{"status":"pending"}` }
    confirmed = FakeResponse { body: `{"status":"confirmed"}` }
    rejected = FakeResponse { body: `{"status":"rejected"}` }
    match request.route {
      ["GET", "accounts", "F-1"] => {
        @reads += 1
        rows = (@stale_view else @held).map(
          (asset, units) => json.object().put("asset", asset).put("quantity", units).finish()
        )
        FakeResponse {
          headers: if sim.should_fail("asks for a wait") { [("retry-after", "30")] } else { [] },
          body: json.object().raw_list("positions", rows).put("pending", waiting).finish(),
        }
      }
      ["POST", "accounts", "F-1", "moves"] => {
        is_rejected_later = sim.should_fail("rejects it later")
        if is_rejected_later or sim.should_fail("rejects it") {
          @rejected.add(request.text_at("reference"))
          return if is_rejected_later { pending } else { rejected }
        }

        if sim.should_fail("slow to settle") {
          @pending.push(request)
          return pending
        }

        @make_move(request)
        FakeResponse { ..confirmed, delay_ms: @move_delay_ms }
      }
      ["GET", "accounts", "F-1", "moves", reference] if @references.has(reference) => confirmed
      ["GET", "accounts", "F-1", "moves", reference] if waiting.has(reference) => pending
      ["GET", "accounts", "F-1", "moves", reference] if @rejected.has(reference) => rejected
      else => FakeResponse { status: 404 }
    }
  }
}

with Peers = Bank {}

fn with_tool(scene: fn()) {
  variables: [Str] = [
    "CUSTODIAN_URL={peer_address("custodian")}",
    "CUSTODIAN_TOKEN=placeholder-token",
    "XDG_STATE_HOME=/state",
  ]
  files: [(Str, [u8])] = [("pos", positions), ("inv", inventory)]
  scenarios.run(main, autostart: false, settings: variables, files: files, scene)
}

fn propose_for(requirement: Str) -> CommandResult {
  run_command("propose pos inv --requirement {requirement} --account F-1 --out plan")
}

test "propose shows the moves and the saving, and saves the plan" {
  with_tool(() => {
    result = propose_for("10000000")
    code = plan_file.approval_code(read_file("plan") else panic("there's a plan"))
    expect result == CommandResult {
      stdout: """
        Move    Asset       Quantity     Posted  Proposed
        recall  USD        5,999,909  6,000,000        91
        recall  CORP-2031      2,894      4,700     1,806
        post    UST-2029       5,000          0     5,000
        post    UST-2036       4,000          0     4,000

        Requirement        10,000,000.00
        Coverage now       10,248,330.00 (102.48%)
        Coverage after     10,200,000.0250 (102.00%)
        Yearly cost now    40,853.25
        Yearly cost after  17,062.0320
        Yearly saving      23,791.2180

        Approval code: {code}

        """,
    }
  })
}

test "without --out, the report ends after the totals, and nothing is written" {
  with_tool(() => {
    before = working_folder()
    result = run_command("propose pos inv --requirement 10000000 --account F-1")
    expect working_folder() == before
    expect result
      == CommandResult { stdout: propose_for("10000000").stdout.cut_text("\nApproval").0 }
  })
}

test "with nothing cheaper, there's no plan to approve" {
  with_tool(() => {
    write_file("pos", "asset,quantity\nUST-2029,1000\n")
    write_file("inv", inventory.utf8_lossy().replace(",yes", ",no").replace("5000,no", "5000,yes"))
    result = propose_for("956000")
    expect result.exit_code == 0 and result.stdout.starts_with("No cheaper set was found.\n")
    expect result.stdout.ends_with("Yearly saving      0.00\n") and read_file("plan") is none
  })
}

test "an account that's already short gets no plan" {
  with_tool(() => {
    expect propose_for("10100000") == CommandResult {
      exit_code: 1,
      stderr: "substitute: coverage is already under 102%, at 10,248,330.00 (101.46%)\n",
    }

    expect read_file("plan") is none
  })
}

test "propose refuses bad input, and replaces no file" {
  with_tool(() => {
    expect propose_for(each("-1", "0.00001", "ten")).exit_code == 2
    expect run_command("propose pos inv --requirement 1 --account .. --out plan").exit_code == 2
    expect run_command("propose pos gone --requirement 1 --account F --out plan").exit_code == 2
    expect run_command("propose pos inv --requirement 1 --account F --out pos").exit_code == 2
    expect read_file("pos") == positions.utf8_lossy()

    write_file("pos", "asset,quantity\nGOLD,1\n")
    expect propose_for("1").stderr
      == "substitute: in the inventory, GOLD is posted, so it needs a row here\n"
  })
}

// Proposes for a requirement of 10,000, where 11 CORP are posted and 20 cheaper UST are idle.
// `free_rows` come first in the inventory.
fn propose_with_free(free_rows: Str, also_posted: Str = "") -> CommandResult {
  rows = "{free_rows}CORP,1000,0,30,0,yes\nUST,1000,0,12,20,yes\n"
  propose_from("{also_posted}CORP,11\n", rows, "--requirement 10000 --out plan")
}

test "free cash isn't posted if the bonds are enough" {
  with_tool(() => {
    expect propose_with_free("USD,1,0,0,100,yes\n") == CommandResult {
      stdout: """
        Move    Asset  Quantity  Posted  Proposed
        recall  CORP         11      11         0
        post    UST          11       0        11

        Requirement        10,000.00
        Coverage now       11,000.00 (110.00%)
        Coverage after     11,000.00 (110.00%)
        Yearly cost now    33.00
        Yearly cost after  13.20
        Yearly saving      19.80

        Approval code: 4828634176b169eb

        """,
    }
  })
}

test "free cash is posted only as far as it's needed" {
  with_tool(() => {
    expect propose_with_free("USD,1,0,0,500,yes\n") == CommandResult {
      stdout: """
        Move    Asset  Quantity  Posted  Proposed
        post    USD         200       0       200
        recall  CORP         11      11         0
        post    UST          10       0        10

        Requirement        10,000.00
        Coverage now       11,000.00 (110.00%)
        Coverage after     10,200.00 (102.00%)
        Yearly cost now    33.00
        Yearly cost after  12.00
        Yearly saving      21.00

        Approval code: 10d9acd49f7003df

        """,
    }
  })
}

test "free cash that's posted stays, and isn't added to" {
  with_tool(() => {
    expect propose_with_free("USD,1,0,0,400,yes\n", also_posted: "USD,300\n") == CommandResult {
      stdout: """
        Move    Asset  Quantity  Posted  Proposed
        recall  CORP         11      11         0
        post    UST          10       0        10

        Requirement        10,000.00
        Coverage now       11,300.00 (113.00%)
        Coverage after     10,300.00 (103.00%)
        Yearly cost now    33.00
        Yearly cost after  12.00
        Yearly saving      21.00

        Approval code: 3542991fd9b69b5d

        """,
    }
  })
}

test "the lowest row gives up its free units first" {
  with_tool(() => {
    expect propose_with_free("USD,1,0,0,150,yes\nBILL,100,0,0,4,yes\n") == CommandResult {
      stdout: """
        Move    Asset  Quantity  Posted  Proposed
        post    USD         100       0       100
        post    BILL          1       0         1
        recall  CORP         11      11         0
        post    UST          10       0        10

        Requirement        10,000.00
        Coverage now       11,000.00 (110.00%)
        Coverage after     10,200.00 (102.00%)
        Yearly cost now    33.00
        Yearly cost after  12.00
        Yearly saving      21.00

        Approval code: 24e66ab0108fc8fa

        """,
    }
  })
}

test "free cash that's just enough is all posted" {
  with_tool(() => {
    expect propose_with_free("USD,1,0,0,200,yes\n") == CommandResult {
      stdout: """
        Move    Asset  Quantity  Posted  Proposed
        post    USD         200       0       200
        recall  CORP         11      11         0
        post    UST          10       0        10

        Requirement        10,000.00
        Coverage now       11,000.00 (110.00%)
        Coverage after     10,200.00 (102.00%)
        Yearly cost now    33.00
        Yearly cost after  12.00
        Yearly saving      21.00

        Approval code: edc037ca532f2bd5

        """,
    }
  })
}

test "free cash can replace everything" {
  with_tool(() => {
    expect propose_with_free("USD,1,0,0,50000,yes\n") == CommandResult {
      stdout: """
        Move    Asset  Quantity  Posted  Proposed
        post    USD      10,200       0    10,200
        recall  CORP         11      11         0

        Requirement        10,000.00
        Coverage now       11,000.00 (110.00%)
        Coverage after     10,200.00 (102.00%)
        Yearly cost now    33.00
        Yearly cost after  0.00
        Yearly saving      33.00

        Approval code: b99ea34da86372b7

        """,
    }
  })
}

// Proposes the sample plan, and returns the command that runs it.
fn approved_command() -> Text { command_for(propose_for("10000000").stdout) }

fn command_for(proposal: Str) -> Text {
  code = proposal.cut_text("Approval code: ").1 else panic("there's a plan")
  "run plan --approve {code.trim()} --requests 5 --per 1s"
}

const waiting_notice =
  "waiting 60s, for the account to show any move that was sent before this run\n"

fn is_substituted() -> Bool {
  Peers.held
    == Map.of_pairs([("USD", 91), ("CORP-2031", 1806), ("UST-2029", 5000), ("UST-2036", 4000)])
}

test "run makes the approved moves, and running it again makes no more" {
  with_tool(() => {
    command = approved_command()
    finished = "The account holds the proposed set. Coverage is 10,200,000.0250 (102.00%).\n"
    result = run_command(command)
    expect result.exit_code == 0 and is_substituted()
    expect result.stdout.contains("-1: post 5,000 UST-2029\n") and result.stdout.ends_with(finished)
    expect Peers.moved == ["UST-2029", "CORP-2031", "UST-2036", "USD"]
    expect run_command(command) == CommandResult { stdout: finished, stderr: waiting_notice }
  })
}

test "however low the request limit is, a read is fresh enough for the move that follows it" {
  with_tool(() => {
    command = approved_command().replace("5 --per 1s", each("1 --per 10s", "1 --per 1h"))
    expect run_command(command).exit_code == 0 and is_substituted()
    expect Peers.arrivals.size == 9
  })
}

test "the custodian hears nothing of a plan that isn't approved" {
  with_tool(() => {
    command = approved_command()
    expect run_command("run plan --requests 5 --per 1s").exit_code == 2
    expect run_command("run plan --approve yes --requests 5 --per 1s").exit_code == 1

    write_file("plan", (read_file("plan") else panic("there's a plan")).replace(": 91", ": 92"))
    expect run_command(command) == CommandResult {
      exit_code: 1,
      stderr: "substitute: that isn't this plan's approval code\n",
    }

    expect Peers.arrivals.is_empty()
  })
}

test "nothing moves if the positions sheet was wrong" {
  with_tool(() => {
    write_file("pos", positions.utf8_lossy().replace("4700", "4800"))
    expect run_command(approved_command()) == CommandResult {
      exit_code: 1,
      stderr: waiting_notice
        + "substitute: the custodian holds 4,700 CORP-2031, which the plan doesn't expect\n",
    }

    expect Peers.moved.is_empty()
  })
}

test "a move that the custodian refuses stops the run, and can be tried again" {
  with_tool(() => {
    command = approved_command()
    set_peer_behavior("custodian", Behavior { path: "/accounts/F-1/moves", response: :status(422) })
    expect run_command(command) == CommandResult {
      exit_code: 1,
      stderr: waiting_notice
        + "substitute: the custodian refused to post 5,000 UST-2029: status 422\n",
    }

    set_peer("custodian", :ok)
    expect run_command(command).exit_code == 0 and is_substituted()
  })
}

test "a run that can't reach the custodian says to run it again" {
  with_tool(() => {
    set_peer("custodian", :down)
    result = run_command(approved_command())
    expect result.exit_code == 3 and result.stderr.ends_with("Run it again to resume.\n")
  })
}

test "run refuses bad options and a damaged journal" {
  with_tool(() => {
    command = approved_command()
    expect run_command(command.replace("--requests 5", "--requests 0")).exit_code == 2
    expect run_command("{command} --settle-time 0s").exit_code == 2
    expect run_command("CUSTODIAN_URL= {command}").exit_code == 2

    write_file("/state/substitute/journal.json", "garbage")
    expect run_command(command).exit_code == 2 and Peers.arrivals.is_empty()
  })
}

test "whatever fails, coverage holds and a second run finishes with each move made once" {
  set_time_limit(120s)
  with_tool(() => {
    command = approved_command()
    _ = simulate(() => run_command(command))
    expect run_command(command).exit_code == 0 and is_substituted()
  })
}

test "two runs at once, against a flaky custodian, make each move once" {
  set_time_limit(120s)
  with_tool(() => {
    command = approved_command()
    set_peer("custodian", :flaky(30))
    _ = simulate(only: [], () => tasks.map_index(2, _ => run_command(command)))

    set_peer("custodian", :ok)
    expect run_command(command).exit_code == 0 and is_substituted()
  })
}

test "a run that's killed at any point resumes, though its last request lands late" {
  with_tool(() => {
    command = approved_command()
    first = start_command(command)
    wait(59.8s + 100ms * each(1..20))  // Its first request comes after the settle time.
    kill_run(first, lands_late: true)

    expect run_command(command).exit_code == 0
    wait(1m)
    expect is_substituted()
  })
}

// Returns just after the custodian has answered this many more reads of the account.
fn wait_for_reads(count: Int) {
  wanted = Peers.reads + count
  while Peers.reads < wanted { wait(100ms) }
}

test "a run that's resumed without its journal doesn't repeat a recall that's on its way" {
  with_tool(() => {
    command = approved_command()
    first = start_command(command)
    wait_for_reads(4)
    kill_run(first, lands_late: true)
    expect Peers.moved == ["UST-2029", "CORP-2031", "UST-2036"]

    expect run_command("XDG_STATE_HOME=/elsewhere {command}").exit_code == 0
    wait(1m)
    expect is_substituted()
  })
}

test "a restart escapes neither the request limit nor a wait" {
  with_tool(() => {
    // The usual settle time would space the runs out by itself.
    command = "{approved_command()} --settle-time 1ms"
    Peers.retry_after = 600
    first = start_command(command)
    wait(5s)
    expect run_command(command).stderr == "substitute: another run is under way\n"
    kill_run(first)

    expect run_command(command).exit_code == 0 and run_command(command).exit_code == 0
    times = Peers.arrivals
    expect times[1] - times[0] >= 600s
    for at in 5..times.size { expect times[at] - times[at - 5] >= 1s }
  })
}

// `proposed` is what the analyst was shown for each asset that moves.
data Proposal { command: Text, proposed: Map<Text, Int> }

// Puts the desk's account in place of the sample, and proposes a plan for it.
fn propose_at(desk: Desk) -> Proposal {
  holdings = desk.holdings()
  Peers.held = Map.of_pairs(holdings.map((asset, each) => (asset, Int(each.posted))))
  Peers.unit_coverage =
    Map.of_pairs(holdings.map((asset, each) => (asset, each.unit_coverage() * 100_000)))
  Peers.floor = desk.requirement() * 1_020_000_000
  write_file("pos", desk.positions_sheet())
  write_file("inv", desk.inventory_sheet())

  shown = propose_for("{desk.requirement()}").stdout
  var proposed = Map<Text, Int>()
  for line in shown.lines() {
    ["post" | "recall", asset, _, _, quantity] = line.words().list() else continue
    proposed[asset] = quantity.replace(",", "").to_int() else panic("it's a number")
  }

  Proposal { command: command_for(shown), proposed }
}

// Runs the plan to its end, and holds the account against the sheets and what the analyst was
// shown.
fn expect_to_finish(desk: Desk, proposal: Proposal) {
  expect run_command(proposal.command).exit_code == 0
  wait(2m)
  expect Peers.pending.is_empty() and Peers.moved.sorted() == proposal.proposed.keys().sorted()

  var posted = Map<Text, Int>()
  for asset, holding in desk.holdings() {
    held = Peers.held[asset]
    expect held == (proposal.proposed.get(asset) else holding.posted)
    expect held <= holding.posted + holding.available and (held == 0 or holding.is_eligible)
    posted[asset] = holding.posted
  }

  expect desk.cost(Peers.held) <= desk.cost(posted)
}

test "any account ends up as the analyst was shown, within what the sheets allow" (desk: Desk) {
  set_time_limit(120s)
  with_tool(() => expect_to_finish(desk, propose_at(desk)))
}

fn expect_to_survive_faults(desk: Desk) {
  with_tool(() => {
    proposal = propose_at(desk)
    _ = simulate(() => run_command(proposal.command))
    expect_to_finish(desk, proposal)
  })
}

// A generated account gets only a few of the faults, so these few accounts get many.
test "whatever fails, a plan of each shape is finished by a second run" {
  set_time_limit(120s)
  expect_to_survive_faults(each(Shape.all).desk())
}

test "whatever fails, any account's plan is finished by a second run" (desk: Desk) {
  set_time_limit(120s)
  expect_to_survive_faults(desk)
}

test "two runs at once, against a flaky custodian, make any account's moves once" (desk: Desk) {
  set_time_limit(120s)
  with_tool(() => {
    proposal = propose_at(desk)
    set_peer("custodian", :flaky(30))
    _ = simulate(only: [], () => tasks.map_index(2, _ => run_command(proposal.command)))

    set_peer("custodian", :ok)
    expect_to_finish(desk, proposal)
  })
}

// A run is killed this many tenths of a second after it starts or first reads the account, with or
// without a request on its way. One that `is_elsewhere` has another state folder.
data Kill { tenths: Tenths, is_after_read: Bool, lands_late: Bool, is_elsewhere: Bool }
type Tenths = Int where 1 <= it <= 35
type Kills = List<Kill> where 1 <= it.size <= 3

test "any account's plan is finished, after several runs are killed" (desk: Desk, kills: Kills) {
  set_time_limit(120s)
  with_tool(() => {
    proposal = propose_at(desk)
    for kill in kills {
      folder = if kill.is_elsewhere { "/elsewhere" } else { "/state" }
      running = start_command("XDG_STATE_HOME={folder} {proposal.command}")
      if kill.is_after_read { wait_for_reads(1) }
      wait(100ms * kill.tenths)
      kill_run(running, kill.lands_late)
    }

    expect_to_finish(desk, proposal)
  })
}

test "each shape of plan makes the moves that it's meant to" {
  with_tool(() => {
    shape = each(Shape.all)
    expect_to_finish(shape.desk(), propose_at(shape.desk()))
    expect Peers.moved.join(" ") == shape.moves
  })
}

// Puts an account of 1,020 USD in place of the sample, and returns the command for a plan that
// posts 600 T, posts 420 U and recalls the USD.
fn two_for_one() -> Text {
  open_account([("USD", 1020)], idle: ["T", "U"])
  rows = "USD,1,0,50,0,yes\nT,1,0,10,600,yes\nU,1,0,20,420,yes\n"
  command_for(propose_from("USD,1020\n", rows, "--requirement 1000 --out plan").stdout)
}

fn has_made_all_three() -> Bool {
  Peers.moved == ["T", "U", "USD"]
    and Peers.held == Map.of_pairs([("USD", 0), ("T", 600), ("U", 420)])
}

fn folders() -> List<Text> { main_host().edit_disk(disk => disk.folders.keys()) }

test "a state folder that would depend on the working folder is refused at once" {
  with_tool(() => {
    command = two_for_one()
    before = folders()
    (variables, name) = each(
      ("XDG_STATE_HOME=state HOME=/home", "XDG_STATE_HOME"),
      ("XDG_STATE_HOME= HOME=home", "HOME"),
    )

    expect run_command("{variables} {command}")
      == CommandResult { exit_code: 2, stderr: "substitute: {name}: it must be an absolute path\n" }

    expect folders() == before and Peers.arrivals.is_empty()
  })
}

test "a relative HOME doesn't matter if the state folder doesn't come from it" {
  with_tool(() => {
    command = two_for_one()
    before = folders()
    expect run_command("HOME=home {command}").exit_code == 0 and has_made_all_three()
    expect read_file("/state/substitute/journal.json") is not none and folders() != before
  })
}

// Everything in the working folder and below it.
fn working_folder() -> List<Text> {
  files = main_host().edit_disk(disk => disk.files.keys())
  (files + folders()).filter(name => not name.starts_with("/") or name.starts_with("/here"))
}

test "whatever the settings, a run keeps nothing in its working folder" {
  with_tool(() => {
    command = two_for_one()
    before = working_folder()
    values = ["", "/", "/a/../b/", "a", "a/b", ".", "./a", "../here", "~/a", " /a"]
    result = run_command("XDG_STATE_HOME='{each(values)}' HOME='{each(values)}' {command}")
    expect working_folder() == before
    if result.exit_code == 0 {
      expect has_made_all_three()
    } else {
      expect result.exit_code == 2 and Peers.arrivals.is_empty()
    }
  })
}

test "a wrong token or account is named, and isn't something to run again" {
  with_tool(() => {
    command = two_for_one()
    (status, why) = each(
      (401, "the custodian won't accept CUSTODIAN_TOKEN: status 401"),
      (403, "the custodian won't accept CUSTODIAN_TOKEN: status 403"),
      (404, "the custodian has no account F-1: status 404"),
    )

    Peers.denial = Denial { served: 0, status }
    expect run_command(command)
      == CommandResult { exit_code: 1, stderr: "{waiting_notice}substitute: {why}\n" }
    expect Peers.arrivals.size == 1
  })
}

test "a move stays open if its lookup is turned away, and a run with a good token finishes" {
  with_tool(() => {
    command = two_for_one()
    status = each(401, 403)
    Peers.move_delay_ms = 20_000
    Peers.denial = Denial { served: 2, status }

    // The first run looks up its own move, and the second the one that was left open.
    for _ in 0..2 {
      result = run_command(command)
      expect result.exit_code == 1 and Peers.moved == ["T"]
      expect result.stderr.ends_with("won't accept CUSTODIAN_TOKEN: status {status}\n")
    }

    Peers.move_delay_ms = 0
    Peers.denial = none
    result = run_command(command)
    expect result.exit_code == 0 and has_made_all_three()
    expect result.stderr.contains("-1, which an earlier run left open\n")
  })
}

test "a read that fails in any other way says to run it again" {
  with_tool(() => {
    command = two_for_one()
    (status, reads) = each((500, 5), (400, 1), (407, 1), (410, 1))
    Peers.denial = Denial { served: 0, status }
    result = run_command(command)
    expect result.exit_code == 3 and result.stderr.ends_with("Run it again to resume.\n")
    expect Peers.arrivals.size == reads
  })
}

type Served = Int where 0 <= it <= 16

test "wherever a run is turned away, it exits 1 and a later one finishes" (
  desk: Desk,
  served: Served,
  do_moves_time_out: Bool,
) {
  set_time_limit(120s)
  with_tool(() => {
    proposal = propose_at(desk)
    status = sim.one_of([401, 403, 404])
    Peers.denial = Denial { served, status }
    if do_moves_time_out { Peers.move_delay_ms = 20_000 }
    result = run_command(proposal.command)
    if Peers.arrivals.size > served {
      expect result.exit_code == 1 and result.stderr.contains("status {status}")
      expect not result.stderr.contains("Run it again")
    } else {
      expect result.exit_code == 0
    }

    Peers.denial = none
    expect_to_finish(desk, proposal)
  })
}

// With `lands_late`, a request that it sends in its last moments reaches the custodian 25 s later.
fn kill_run(running: HostProcess, lands_late: Bool = false) {
  if lands_late {
    set_peer("custodian", :late(25s))
    wait(250ms)
  }

  running.signal(:kill)
  _ = running.wait_for_exit(1s)
  set_peer("custodian", :ok)
}

// Kills a run once the custodian has made this many moves, before it can send the next.
fn kill_after_moves(command: Str, count: Int) {
  running = start_command(command)
  while Peers.moved.size < count { wait(100ms) }
  wait(50ms)
  kill_run(running)
}

const journal_path = "/state/substitute/journal.json"

fn remove_journal() {
  _ = main_host().edit_disk(disk => disk.files.swap_remove(journal_path))
}

// The run has to send nothing, and say what to do about the last move that the custodian made.
fn expect_to_miss_last_move(command: Str, asset: Str) {
  references = Peers.references.keys()
  reference = references.last() else panic("there was a move")
  started = Clock.now()
  expect run_command(command) == CommandResult {
    exit_code: 1,
    stderr: "looking up {reference}, which an earlier run left open\n{waiting_notice}"
      + "substitute: the account doesn't show {reference}, an earlier run's confirmed move of "
      + "{asset}. Check with the custodian, and if that move was reversed, remove {journal_path}\n",
  }

  expect Peers.references.keys() == references and Clock.now() - started >= 60s * 2
}

test "a move that was undone by hand isn't sent again until the journal is removed" {
  with_tool(() => {
    command = two_for_one()
    kill_after_moves(command, 1)
    Peers.undo_last(posted: 0)
    for _ in 0..2 { expect_to_miss_last_move(command, "T") }

    remove_journal()
    expect run_command(command).exit_code == 0 and has_made_all_three()
  })
}

test "a move that never shows stops its own run with 3, and the next with 1" {
  with_tool(() => {
    command = two_for_one()
    Peers.stale_view = Peers.held
    result = run_command(command)
    expect result.exit_code == 3 and Peers.moved == ["T"]
    expect result.stderr.ends_with("confirmed move of T. Run it again to resume.\n")
    expect_to_miss_last_move(command, "T")
  })
}

test "whichever move is undone by hand, the run says how to go on, and that works" (desk: Desk) {
  set_time_limit(120s)
  with_tool(() => {
    proposal = propose_at(desk)
    kill_after_moves(proposal.command, 1 + Sim.below(proposal.proposed.size))
    asset = Peers.moved.last() else panic("there was a move")
    Peers.undo_last(desk.holdings()[asset].posted)
    for _ in 0..2 { expect_to_miss_last_move(proposal.command, asset) }

    remove_journal()
    expect_to_finish(desk, proposal)
  })
}

const columns = "asset,price,haircut_percent,funding_bps,available,eligible"

// Proposes for these rows of the sheets. With `limits`, the inventory's rows end in a group.
fn propose_from(posted: Str, rows: Str, options: Str, limits: Str? = none) -> CommandResult {
  write_file("pos", "asset,quantity\n{posted}")
  limit_rows = limits else {
    write_file("inv", "{columns}\n{rows}")
    return run_command("propose pos inv --account F-1 {options}")
  }

  write_file("inv", "{columns},group\n{rows}")
  write_file("limits", "group,max_percent\n{limit_rows}")
  run_command("propose pos inv --account F-1 --limits limits {options}")
}

test "a target leaves a buffer" {
  with_tool(() => {
    rows = "USD,1,0,40,0,yes\nUST,100,2,10,200,yes\n"
    expect propose_from("USD,10300\n", rows, "--requirement 10000 --target 105") == CommandResult {
      stdout: """
        Move    Asset  Quantity  Posted  Proposed
        recall  USD      10,286  10,300        14
        post    UST         107       0       107

        Requirement        10,000.00
        Target             10,500.00 (105.00%)
        Coverage now       10,300.00 (103.00%)
        Coverage after     10,500.00 (105.00%)
        Yearly cost now    41.20
        Yearly cost after  10.7560
        Yearly saving      30.4440

        """,
    }
  })
}

test "if the target would cost more, the account keeps the coverage that it has" {
  with_tool(() => {
    rows = "T,1,0,10,0,yes\nU,1,0,20,30,yes\nUSD,1,0,40,500,yes\n"
    result = propose_from("T,1000\nUSD,30\n", rows, "--requirement 1000 --target 110")
    expect result == CommandResult {
      stdout: """
        Move    Asset  Quantity  Posted  Proposed
        post    U            30       0        30
        recall  USD          30      30         0

        Requirement        1,000.00
        Target             1,100.00 (110.00%)
        Coverage now       1,030.00 (103.00%)
        Coverage after     1,030.00 (103.00%)
        Short of target    70.00
        Yearly cost now    1.12
        Yearly cost after  1.06
        Yearly saving      0.06

        """,
    }
  })
}

test "a set that reaches the target is proposed, though it saves nothing" {
  with_tool(() => {
    options = "--requirement 1000.0001 --target 102.5"
    expect propose_from("USD,1021\n", "USD,1,0,0,100,yes\n", options) == CommandResult {
      stdout: """
        Move  Asset  Quantity  Posted  Proposed
        post  USD           5   1,021     1,026

        Requirement        1,000.0001
        Target             1,025.0002 (102.50%)
        Coverage now       1,021.00 (102.09%)
        Coverage after     1,026.00 (102.59%)
        Yearly cost now    0.00
        Yearly cost after  0.00
        Yearly saving      0.00

        """,
    }
  })
}

test "a target is from 102 to 200, with up to 2 places" {
  with_tool(() => {
    result = propose_for("10000000 --target {each("101.99", "200.01", "105.001", "105%")}")
    expect result.exit_code == 2 and result.stderr.contains("--target")
    expect result.stdout == "" and read_file("plan") is none
  })
}

// Puts an account in place of the sample, against a requirement of 1,000. Each unit covers a
// dollar.
fn open_account(held: [(Text, Int)], idle: [Str]) {
  Peers.held = Map.of_pairs(held)
  Peers.unit_coverage = Map.of(held, ((asset, _)) => (asset, 1_000_000_000))
  for asset in idle { Peers.unit_coverage[asset] = 1_000_000_000 }
  Peers.floor = 1020 * 1_000_000_000
}

// Returns the command for a plan that replaces 10 USD and 1,020 G with T.
fn two_for_bills(options: Str) -> Text {
  open_account([("USD", 10), ("G", 1020)], idle: ["T"])
  rows = "USD,1,0,40,0,yes\nG,1,0,30,0,yes\nT,1,0,10,2000,yes\n"
  result = propose_from("USD,10\nG,1020\n", rows, "--requirement 1000 --out plan {options}")
  command_for(result.stdout)
}

test "a run builds the buffer before it recalls anything" {
  with_tool(() => {
    command = two_for_bills("--target 105")
    set_peer_behavior("custodian", Behavior { path: "/accounts/F-1/moves", response: :status(422) })
    refused = run_command(command)
    expect refused.exit_code == 1 and refused.stderr.contains("refused to post 1,050 T")
    expect Peers.held == Map.of_pairs([("USD", 10), ("G", 1020)])

    set_peer("custodian", :ok)
    expect run_command(command).stdout.ends_with("Coverage is 1,050.00 (105.00%).\n")
    expect Peers.moved == ["T", "USD", "G"]
  })
}

test "with no target, a run recalls what's above 102% first" {
  with_tool(() => {
    expect run_command(two_for_bills("")).exit_code == 0 and Peers.moved == ["USD", "T", "G"]
  })
}

test "a group is filled up to its limit, and the report has a row for every group" {
  with_tool(() => {
    rows = """
      USD,1,0,40,0,yes,
      CORP-A,10,10,5,20,yes,CORP
      CORP-B,10,10,8,100,yes,CORP
      UST,1,0,10,2000,yes,GOV
      """
    limits = "GOV,200\nCORP,30\nEQUITY,12.5\n"
    result = propose_from("USD,1020\n", rows, "--requirement 1000", limits)
    expect result == CommandResult {
      stdout: """
        Move    Asset   Quantity  Posted  Proposed
        recall  USD        1,020   1,020         0
        post    CORP-A        20       0        20
        post    CORP-B        13       0        13
        post    UST          723       0       723

        Group      Limit   Now   After
        GOV     2,000.00  0.00  723.00
        CORP      300.00  0.00  297.00
        EQUITY    125.00  0.00    0.00

        Requirement        1,000.00
        Coverage now       1,020.00 (102.00%)
        Coverage after     1,020.00 (102.00%)
        Yearly cost now    4.08
        Yearly cost after  0.9270
        Yearly saving      3.1530

        """,
    }
  })
}

// FREE-A is posted above its group's limit, and is free to fund.
fn propose_above_limit(options: Str) -> CommandResult {
  rows = """
    USD,1,0,40,0,yes,
    FREE-A,1,0,0,0,yes,CORP
    FREE-B,1,0,0,400,yes,CORP
    HY,1,0,20,0,yes,CORP
    UST,1,0,10,1000,yes,
    """
  posted = "USD,730\nFREE-A,500\nHY,200\n"
  propose_from(posted, rows, "--requirement 1000 --target 104 {options}", limits: "CORP,30\n")
}

test "what's free stays above its limit, and counts for nothing there" {
  with_tool(() => {
    expect propose_above_limit("") == CommandResult {
      stdout: """
        Move    Asset  Quantity  Posted  Proposed
        recall  USD         730     730         0
        recall  HY          200     200         0
        post    UST         740       0       740

        Group   Limit     Now   After
        CORP   300.00  700.00  500.00

        Requirement        1,000.00
        Target             1,040.00 (104.00%)
        Coverage now       1,030.00 (103.00%)
        Coverage after     1,040.00 (104.00%)
        Yearly cost now    3.32
        Yearly cost after  0.74
        Yearly saving      2.58

        """,
    }
  })
}

test "a full group can't be used to reach the target" {
  with_tool(() => {
    rows = "UST,1,0,10,0,yes,\nBOND,1,0,5,500,yes,CORP\n"
    options = "--requirement 1000 --target 105 --out plan"
    result = propose_from("UST,730\nBOND,300\n", rows, options, limits: "CORP,30\n")
    expect read_file("plan") is none
    expect result == CommandResult {
      stdout: """
        No cheaper set was found.

        Group   Limit     Now   After
        CORP   300.00  300.00  300.00

        Requirement        1,000.00
        Target             1,050.00 (105.00%)
        Coverage now       1,030.00 (103.00%)
        Coverage after     1,030.00 (103.00%)
        Short of target    20.00
        Yearly cost now    0.88
        Yearly cost after  0.88
        Yearly saving      0.00

        """,
    }
  })
}

test "an account that's short once its groups are limited gets no plan" {
  with_tool(() => {
    rows = "USD,1,0,40,0,yes,\nBOND,1,0,5,0,yes,CORP\nUST,1,0,10,2000,yes,\n"
    result = propose_from("USD,700\nBOND,400\n", rows, "--requirement 1000", limits: "CORP,30\n")
    expect result == CommandResult {
      exit_code: 1,
      stderr: "substitute: coverage is already under 102%, at 1,000.00 (100.00%)\n",
    }
  })
}

test "sheets whose groups don't agree are refused" {
  with_tool(() => {
    rows = "USD,1,0,40,0,yes,\nBOND,1,0,5,2000,yes,CROP\n"
    (limits, why) = each(
      ("CORP,30\n", "in the inventory, BOND is in the group CROP, which the limits lack"),
      ("CROP,30\nCROP,30\n", "in the limits, CROP is listed twice"),
    )

    expect propose_from("USD,1020\n", rows, "--requirement 1000 --out plan", limits)
      == CommandResult { exit_code: 2, stderr: "substitute: {why}\n" }
    expect propose_for("1000 --limits gone").exit_code == 2 and read_file("plan") is none
  })
}

test "without --limits, the group column changes neither the report nor the approval code" {
  with_tool(() => {
    plain = propose_for("10000000")
    write_file("inv", inventory.utf8_lossy().replace(",group\n", ",note\n"))
    expect run_command("propose pos inv --requirement 10000000 --account F-1 --out other") == plain
    expect plain.stdout.ends_with("Approval code: 5ee1eca25a9f75f0\n")
  })
}

// Tells the custodian that these assets are in CORP, which is limited to 300.
fn limit_corp(members: [Str]) {
  for asset in members { Peers.groups[asset] = "CORP" }
  Peers.limits["CORP"] = 300 * 1_000_000_000
}

test "a run ends by saying what counts" {
  with_tool(() => {
    open_account([("USD", 730), ("FREE-A", 500), ("HY", 200)], idle: ["UST"])
    limit_corp(["FREE-A", "HY"])
    Peers.aim = 1040 * 1_000_000_000
    result = run_command(command_for(propose_above_limit("--out plan").stdout))
    expect result.exit_code == 0 and result.stdout.ends_with("Coverage is 1,040.00 (104.00%).\n")
  })
}

// Returns the command for a plan that swaps C1 for C2 in a full group, and 300 USD for T.
fn swap_in_full_group() -> Text {
  open_account([("USD", 720), ("C1", 300)], idle: ["C2", "T"])
  limit_corp(["C1", "C2"])
  rows = "USD,1,0,40,0,yes,\nC1,1,0,30,0,yes,CORP\nC2,1,0,5,300,yes,CORP\nT,1,0,10,300,yes,\n"
  options = "--requirement 1000 --out plan"
  command_for(propose_from("USD,720\nC1,300\n", rows, options, limits: "CORP,30\n").stdout)
}

fn has_swapped() -> Bool {
  Peers.moved == ["C2", "C1", "T", "USD"]
    and Peers.held == Map.of_pairs([("USD", 420), ("C1", 0), ("C2", 300), ("T", 300)])
}

test "a post to a full group releases no cash, even if the run is killed after it" {
  with_tool(() => {
    command = swap_in_full_group()
    if each(false, true) { kill_after_moves(command, 1) }
    result = run_command(command)
    expect result.exit_code == 0 and has_swapped()
    expect result.stdout.ends_with("Coverage is 1,020.00 (102.00%).\n")
  })
}

test "whatever fails, a run counts nothing above a limit, and a second run finishes" {
  set_time_limit(120s)
  with_tool(() => {
    command = swap_in_full_group()
    _ = simulate(() => run_command(command))
    expect run_command(command).exit_code == 0 and has_swapped()
  })
}

test "whatever fails, a run spends no buffer, and a second run finishes" {
  set_time_limit(120s)
  with_tool(() => {
    command = two_for_bills("--target 105")
    Peers.aim = 1050 * 1_000_000_000
    _ = simulate(() => run_command(command))
    expect run_command(command).exit_code == 0 and Peers.moved == ["T", "USD", "G"]
  })
}

test "a run refuses an account that's short once its groups are limited" {
  with_tool(() => {
    command = swap_in_full_group()
    Peers.held = Map.of_pairs([("USD", 420), ("C1", 300), ("C2", 300)])
    expect run_command(command) == CommandResult {
      exit_code: 1,
      stderr: "{waiting_notice}substitute: coverage is already under 102%, at 720.00 (72.00%)\n",
    }

    expect Peers.moved.is_empty()
  })
}

test "a plan whose limit, group or aim was edited isn't run, under the old code or its own" {
  with_tool(() => {
    command = swap_in_full_group()
    (from, to) = each(
      (`"CORP": 300.0000`, `"CORP": 299.0000`),
      (`"group": "CORP"`, `"group": "GOV"`),
      (`"aim": 1020.0000`, `"aim": 1019.9999`),
      (`"aim": 1020.0000`, `"aim": 1020.0001`),
    )

    edited = (read_file("plan") else panic("there's a plan")).replace(from, to)
    write_file("plan", edited)
    expect run_command(command) == CommandResult {
      exit_code: 1,
      stderr: "substitute: that isn't this plan's approval code\n",
    }

    result = run_command(command_for("Approval code: {plan_file.approval_code(edited)}"))
    expect result.exit_code == 2 and result.stderr.contains("the plan can't be used")
    expect Peers.arrivals.is_empty()
  })
}

// Proposes against a requirement of 1,000, where 10 C and 80 USD are more than it needs.
fn propose_excess(min_move: Str) -> CommandResult {
  rows = "USD,1,0,40,0,yes\nC,1,0,50,0,yes\n"
  propose_from("USD,1100\nC,10\n", rows, "--requirement 1000 --min-move {min_move}")
}

test "a small move is left out, and the rest is chosen with that asset there" {
  with_tool(() => {
    expect propose_excess("50") == CommandResult {
      stdout: """
        Move    Asset  Quantity  Posted  Proposed
        recall  USD          90   1,100     1,010

        Requirement        1,000.00
        Minimum move       50.00
        Coverage now       1,110.00 (111.00%)
        Coverage after     1,020.00 (102.00%)
        Yearly cost now    4.45
        Yearly cost after  4.09
        Yearly saving      0.36

        """,
    }
  })
}

test "a minimum of 0 leaves out nothing, and is shown" {
  with_tool(() => {
    expect propose_excess("0") == CommandResult {
      stdout: """
        Move    Asset  Quantity  Posted  Proposed
        recall  USD          80   1,100     1,020
        recall  C            10      10         0

        Requirement        1,000.00
        Minimum move       0.00
        Coverage now       1,110.00 (111.00%)
        Coverage after     1,020.00 (102.00%)
        Yearly cost now    4.45
        Yearly cost after  4.08
        Yearly saving      0.37

        """,
    }
  })
}

test "a minimum has the form and the range of a requirement" {
  with_tool(() => {
    result = propose_excess(each("50.00001", "-1", "ten", "1,000", "100000000000000.0001"))
    expect result.exit_code == 2 and result.stderr.contains("--min-move") and result.stdout == ""
    expect propose_excess("100000000000000").stdout.starts_with("No cheaper set was found.\n")
  })
}

test "a move of exactly the minimum, before its haircut, is made" {
  with_tool(() => {
    options = "--requirement 1000 --min-move 50"
    expect propose_from("B,53\n", "B,25,20,30,0,yes\n", options) == CommandResult {
      stdout: """
        Move    Asset  Quantity  Posted  Proposed
        recall  B             2      53        51

        Requirement        1,000.00
        Minimum move       50.00
        Coverage now       1,060.00 (106.00%)
        Coverage after     1,020.00 (102.00%)
        Yearly cost now    3.9750
        Yearly cost after  3.8250
        Yearly saving      0.15

        """,
    }
  })
}

test "a move's size isn't rounded up to the minimum" {
  with_tool(() => {
    options = "--requirement 1000 --min-move 50"
    expect propose_from("B,43\n", "B,24.99999999,0,30,0,yes\n", options) == CommandResult {
      stdout: """
        No cheaper set was found.

        Requirement        1,000.00
        Minimum move       50.00
        Coverage now       1,074.9999 (107.49%)
        Coverage after     1,074.9999 (107.49%)
        Yearly cost now    3.2249
        Yearly cost after  3.2249
        Yearly saving      0.00

        """,
    }
  })
}

// Proposes against a requirement of 1,000, where 30 T could replace as many USD.
fn propose_small_swap(options: Str) -> CommandResult {
  rows = "USD,1,0,40,0,yes\nT,1,0,10,30,yes\n"
  propose_from("USD,1020\n", rows, "--requirement 1000 {options}")
}

test "if every move is too small, there's no plan" {
  with_tool(() => {
    expect propose_small_swap("--min-move 50 --out plan") == CommandResult {
      stdout: """
        No cheaper set was found.

        Requirement        1,000.00
        Minimum move       50.00
        Coverage now       1,020.00 (102.00%)
        Coverage after     1,020.00 (102.00%)
        Yearly cost now    4.08
        Yearly cost after  4.08
        Yearly saving      0.00

        """,
    }

    expect read_file("plan") is none
  })
}

test "a proposal with no small move is unchanged, and so is its plan file" {
  with_tool(() => {
    expect propose_small_swap("--min-move 29.9999") == CommandResult {
      stdout: """
        Move    Asset  Quantity  Posted  Proposed
        recall  USD          30   1,020       990
        post    T            30       0        30

        Requirement        1,000.00
        Minimum move       29.9999
        Coverage now       1,020.00 (102.00%)
        Coverage after     1,020.00 (102.00%)
        Yearly cost now    4.08
        Yearly cost after  3.99
        Yearly saving      0.09

        """,
    }

    _ = propose_small_swap("--min-move 30 --out plan")
    _ = propose_small_swap("--out other")
    expect read_file("plan") is not none and read_file("plan") == read_file("other")
  })
}

test "a minimum works together with a target and limits" {
  with_tool(() => {
    rows = "USD,1,0,40,0,yes,\nC,1,0,20,0,yes,CORP\nT,100,0,10,5,yes,\n"
    options = "--requirement 1000 --target 105 --min-move 50"
    expect propose_from("USD,750\nC,310\n", rows, options, limits: "CORP,30\n") == CommandResult {
      stdout: """
        Move    Asset  Quantity  Posted  Proposed
        recall  USD         500     750       250
        post    T             5       0         5

        Group   Limit     Now   After
        CORP   300.00  310.00  310.00

        Requirement        1,000.00
        Target             1,050.00 (105.00%)
        Minimum move       50.00
        Coverage now       1,050.00 (105.00%)
        Coverage after     1,050.00 (105.00%)
        Yearly cost now    3.62
        Yearly cost after  2.12
        Yearly saving      1.50

        """,
    }
  })
}

test "on the sample, a small recall is left out, and two large enough posts replace the cash" {
  with_tool(() => {
    expect propose_for("10000000 --min-move 3000000").stdout.cut_text("\n\n").0 == """
      Move    Asset      Quantity     Posted  Proposed
      recall  USD       6,000,000  6,000,000         0
      post    UST-2029      3,150          0     3,150
      post    UST-2036      3,121          0     3,121
      """
  })
}

test "a run makes just the moves that were shown, with a small recall of what's ineligible" {
  with_tool(() => {
    open_account([("USD", 1010), ("C", 10), ("OLD", 5)], idle: ["T"])
    Peers.unit_coverage["OLD"] = 0
    rows = "USD,1,0,40,0,yes\nC,1,0,50,0,yes\nOLD,1,0,20,0,no\nT,1,0,10,2000,yes\n"
    options = "--requirement 1000 --min-move 50 --out plan"
    shown = propose_from("USD,1010\nC,10\nOLD,5\n", rows, options).stdout
    expect shown.cut_text("\nApproval").0 == """
      Move    Asset  Quantity  Posted  Proposed
      recall  USD       1,010   1,010         0
      recall  OLD           5       5         0
      post    T         1,010       0     1,010

      Requirement        1,000.00
      Minimum move       50.00
      Coverage now       1,020.00 (102.00%)
      Coverage after     1,020.00 (102.00%)
      Yearly cost now    4.10
      Yearly cost after  1.06
      Yearly saving      3.04

      """

    expect run_command(command_for(shown)).exit_code == 0 and Peers.moved == ["OLD", "T", "USD"]
    expect Peers.held == Map.of_pairs([("USD", 0), ("C", 10), ("OLD", 0), ("T", 1010)])
  })
}

// Proposes against 10,000,000, with CORP limited to 30%. An empty row is above the row of CORP-A.
fn propose_below_empty_row(posted: Str, corp_row: Str) -> CommandResult {
  rows = "USD,1,0,45,0,yes,\n,,,,,,\n{corp_row}\n"
  propose_from("{posted}\n", rows, "--requirement 10000000", limits: "CORP,30\n")
}

test "an asset below an empty row is posted only up to its group's limit" {
  with_tool(() => {
    result = propose_below_empty_row("USD,10200000", "CORP-A,1000,0,10,20000,yes,CORP")
    expect result == CommandResult {
      stdout: """
        Move    Asset    Quantity      Posted   Proposed
        recall  USD     3,000,000  10,200,000  7,200,000
        post    CORP-A      3,000           0      3,000

        Group         Limit   Now         After
        CORP   3,000,000.00  0.00  3,000,000.00

        Requirement        10,000,000.00
        Coverage now       10,200,000.00 (102.00%)
        Coverage after     10,200,000.00 (102.00%)
        Yearly cost now    45,900.00
        Yearly cost after  35,400.00
        Yearly saving      10,500.00

        """,
    }
  })
}

test "an empty row hides neither a short account nor a misspelled group" {
  with_tool(() => {
    expect propose_below_empty_row("CORP-A,10200", "CORP-A,1000,0,10,0,yes,CORP") == CommandResult {
      exit_code: 1,
      stderr: "substitute: coverage is already under 102%, at 3,000,000.00 (30.00%)\n",
    }

    expect propose_below_empty_row("USD,10200000", "CORP-A,1000,0,10,20000,yes,CROP")
      == CommandResult {
        exit_code: 2,
        stderr: "substitute: in the inventory, CORP-A is in the group CROP, which the limits lack\n",
      }
  })
}

// The ways that a spreadsheet or an editor leaves a cell empty.
table EmptyCell | text: Str {
  bare          | ""
  spaces        | " \t"
  quoted        | `""`
  quoted_space  | `" "`
}

// A row of `width` empty cells, or as many as the header has. `place` may be above the header.
data EmptyRow { sheet: inputs.Sheet, place: Place, cell: EmptyCell, width: Place? }
type Place = Int where 0 <= it <= 9

const limits_sheet: [u8] = embed "../sample/limits.csv"

// Writes the sample's sheets, with these rows added.
fn write_sample_with(empty_rows: [EmptyRow], start: Str, line_end: Str) {
  for sheet in inputs.Sheet.all {
    contents = match sheet {
      :positions => positions
      :inventory => inventory
      :limits => limits_sheet
    }

    var rows = contents.utf8_lossy().lines().map(row => Text(row))
    header_width = rows[0].count(",") + 1
    for row in empty_rows.filter(row => row.sheet == sheet) {
      cells = List.filled(row.width else header_width, row.cell.text)
      rows.insert(row.place % (rows.size + 1), cells.join(","))
    }

    write_file("./{sheet.name}", "{start}{rows.join(line_end)}{line_end}")
  }
}

test "empty rows in any sheet change no report, plan file or approval code" (
  empty_rows: List<EmptyRow>,
  has_limits: Bool,
  is_from_excel: Bool,
) {
  with_tool(() => {
    command = "propose positions inventory --requirement 10000000 --account F-1 --target 105"
      + if has_limits { " --limits limits" } else { "" }
    (start, line_end) = if is_from_excel { ("\u{feff}", "\r\n") } else { ("", "\n") }
    write_sample_with([], start, line_end)
    plain = run_command("{command} --out plan")
    write_sample_with(empty_rows, start, line_end)
    expect plain.exit_code == 0 and run_command("{command} --out other") == plain
    expect read_file("other") == read_file("plan")
  })
}

test "one large swap is made, where every smaller change would be too small" {
  with_tool(() => {
    posted = "A,300000\nB,300000\nC,400000\nD,300000\n"
    rows = "A,1,0,50,0,yes\nB,1,0,15,0,yes\nC,1,0,20,0,yes\nD,1,0,5,400000,yes\n"
    options = "--requirement 1000000 --target 120 --min-move 300000"
    expect propose_from(posted, rows, options) == CommandResult {
      stdout: """
        Move    Asset  Quantity   Posted  Proposed
        recall  C       400,000  400,000         0
        post    D       300,000  300,000   600,000

        Requirement        1,000,000.00
        Target             1,200,000.00 (120.00%)
        Minimum move       300,000.00
        Coverage now       1,300,000.00 (130.00%)
        Coverage after     1,200,000.00 (120.00%)
        Yearly cost now    2,900.00
        Yearly cost after  2,250.00
        Yearly saving      650.00

        """,
    }
  })
}

test "an asset whose move would be too small without the minimum makes a large one" {
  with_tool(() => {
    lots = List.filled_by(4, at => "L{at + 1},1,0,10,250,yes\n").join("")
    rows = "USD,1,0,45,0,yes\n{lots}T,1,0,12,2000,yes\n"
    expect propose_from("USD,1020\n", rows, "--requirement 1000 --min-move 300") == CommandResult {
      stdout: """
        Move    Asset  Quantity  Posted  Proposed
        recall  USD       1,020   1,020         0
        post    T         1,020       0     1,020

        Requirement        1,000.00
        Minimum move       300.00
        Coverage now       1,020.00 (102.00%)
        Coverage after     1,020.00 (102.00%)
        Yearly cost now    4.59
        Yearly cost after  1.2240
        Yearly saving      3.3660

        """,
    }
  })
}

test "a large swap stops at its group's limit" {
  with_tool(() => {
    lots = List.filled_by(4, at => "L{at + 1},1,0,10,250,yes,\n").join("")
    rows = "USD,1,0,45,0,yes,\n,,,,,,\n{lots}T,1,0,12,2000,yes,CORP\n"
    limits = "CORP,50\n"
    result = propose_from("USD,1020\n", rows, "--requirement 1000 --min-move 300", limits)
    expect result == CommandResult {
      stdout: """
        Move    Asset  Quantity  Posted  Proposed
        recall  USD         500   1,020       520
        post    T           500       0       500

        Group   Limit   Now   After
        CORP   500.00  0.00  500.00

        Requirement        1,000.00
        Minimum move       300.00
        Coverage now       1,020.00 (102.00%)
        Coverage after     1,020.00 (102.00%)
        Yearly cost now    4.59
        Yearly cost after  2.94
        Yearly saving      1.65

        """,
    }
  })
}

test "a target that one large swap reaches is reached" {
  with_tool(() => {
    rows = "USD,1,0,35,0,yes\nA,1,0,5,1100000,yes\nB,1,0,10,1650000,yes\nC,1,0,15,5000000,yes\n"
    options = "--requirement 10000000 --target 110 --min-move 1000000"
    expect propose_from("USD,1500000\nA,9100000\n", rows, options) == CommandResult {
      stdout: """
        Move    Asset   Quantity     Posted   Proposed
        recall  USD    1,250,000  1,500,000    250,000
        post    B      1,650,000          0  1,650,000

        Requirement        10,000,000.00
        Target             11,000,000.00 (110.00%)
        Minimum move       1,000,000.00
        Coverage now       10,600,000.00 (106.00%)
        Coverage after     11,000,000.00 (110.00%)
        Yearly cost now    9,800.00
        Yearly cost after  7,075.00
        Yearly saving      2,725.00

        """,
    }
  })
}

test "all the coverage above the aim is recalled, however many assets there are" {
  with_tool(() => {
    others = List.filled_by(each(0, 1000), at => "X{at},1,0,10,0,yes\n").join("")
    rows = "A,99.5,2,50,5,yes\nB,10,0,20,8,yes\nC,7.33333333,0,10,4,yes\n{others}"
    options = "--requirement 1210 --target 105 --min-move 40"
    expect propose_from("A,14\nB,6\nC,2\n", rows, options) == CommandResult {
      stdout: """
        Move    Asset  Quantity  Posted  Proposed
        recall  A             1      14        13
        recall  B             6       6         0

        Requirement        1,210.00
        Target             1,270.50 (105.00%)
        Minimum move       40.00
        Coverage now       1,439.8066 (118.99%)
        Coverage after     1,282.2966 (105.97%)
        Yearly cost now    7.0996
        Yearly cost after  6.4821
        Yearly saving      0.6175

        """,
    }
  })
}

test "sheets as a spreadsheet saves them give a plan, which is neither replaced nor run unapproved" {
  with_tool(() => {
    write_file(
      "pos",
      "\u{feff},,\r\nquantity,asset,note\r\n6000,USD,\r\n10,OLD,\"matured, so out\"\r\n50,CORP,\r\n",
    )
    write_file(
      "inv",
      "\u{feff}eligible,asset,available,price,funding_bps,haircut_percent\r\nyes,USD,0,1,45,0\r\n"
        + "no,OLD,5,100,20,0\r\n , \r\nyes,CORP,0,98.25,35,8\r\nyes,UST,60,99.5,12,2\r\n",
    )

    expect propose_for("10000") == CommandResult {
      stdout: """
        Move    Asset  Quantity  Posted  Proposed
        recall  USD       5,989   6,000        11
        recall  OLD          10      10         0
        recall  CORP          2      50        48
        post    UST          60       0        60

        Requirement        10,000.00
        Coverage now       10,519.50 (105.19%)
        Coverage after     10,200.32 (102.00%)
        Yearly cost now    46.1937
        Yearly cost after  23.7195
        Yearly saving      22.4742

        Approval code: 6f23c45379b14122

        """,
    }

    saved = read_file("plan")
    again = propose_for("10000")
    expect again.exit_code == 2 and again.stdout == "" and again.stderr.contains("plan")
    expect read_file("plan") == saved

    expect run_command("run plan --approve 0000000000000000 --requests 5 --per 1s")
      == CommandResult {
        exit_code: 1,
        stderr: "substitute: that isn't this plan's approval code\n",
      }

    expect Peers.arrivals.is_empty()
  })
}

test "a small recall of what's ineligible is proposed, even as the only move" {
  with_tool(() => {
    rows = "USD,1,0,40,0,yes\nOLD,1,0,20,0,no\n"
    expect propose_from("USD,1020\nOLD,5\n", rows, "--requirement 1000 --min-move 50")
      == CommandResult {
        stdout: """
          Move    Asset  Quantity  Posted  Proposed
          recall  OLD           5       5         0

          Requirement        1,000.00
          Minimum move       50.00
          Coverage now       1,020.00 (102.00%)
          Coverage after     1,020.00 (102.00%)
          Yearly cost now    4.09
          Yearly cost after  4.08
          Yearly saving      0.01

          """,
      }
  })
}

test "a target that only a small post would reach is missed" {
  with_tool(() => {
    options = "--requirement 1000 --target 107 --min-move 50"
    expect propose_from("FREE,1030\n", "FREE,1,0,0,500,yes\n", options) == CommandResult {
      stdout: """
        No cheaper set was found.

        Requirement        1,000.00
        Target             1,070.00 (107.00%)
        Minimum move       50.00
        Coverage now       1,030.00 (103.00%)
        Coverage after     1,030.00 (103.00%)
        Short of target    40.00
        Yearly cost now    0.00
        Yearly cost after  0.00
        Yearly saving      0.00

        """,
    }
  })
}

test "a group's last unit may take it over its limit" {
  with_tool(() => {
    rows = "USD,1,0,50,0,yes,\nBOND,200,0,24,9,yes,CORP\n"
    result = propose_from("USD,1020\n", rows, "--requirement 1000", limits: "CORP,30\n")
    expect result == CommandResult {
      stdout: """
        Move    Asset  Quantity  Posted  Proposed
        recall  USD         300   1,020       720
        post    BOND          2       0         2

        Group   Limit   Now   After
        CORP   300.00  0.00  400.00

        Requirement        1,000.00
        Coverage now       1,020.00 (102.00%)
        Coverage after     1,020.00 (102.00%)
        Yearly cost now    5.10
        Yearly cost after  4.56
        Yearly saving      0.54

        """,
    }
  })
}

test "a mistake in a sheet is named by its asset, or by its line counting the empty ones" {
  with_tool(() => {
    (posted, rows, why) = each(
      ("GOLD,1\n", "", "GOLD is posted, so it needs a row here"),
      ("", ",,,,,\n\nT,1,100.01,10,50,yes\n", "haircut_percent: must be 0 to 100, on line 5"),
    )

    expect propose_from("USD,1020\n{posted}", "USD,1,0,40,0,yes\n{rows}", "--requirement 1000")
      == CommandResult { exit_code: 2, stderr: "substitute: in the inventory, {why}\n" }
  })
}

fn mistake_with_limits() -> Text {
  result = propose_for("1000 --limits limits")
  expect result.exit_code == 2 and result.stdout == ""
  result.stderr.trim_prefix("substitute: ").trim_end()
}

test "of several mistakes, the positions' come first, then the inventory's, limits' and groups'" {
  with_tool(() => {
    cash = "USD,1,0,40,0,yes,CROP\n"
    write_file("pos", "asset,quantity\nUSD,1020\nUSD,1\n")
    write_file("inv", "{columns.replace("price", "Price")},group\n{cash}")
    expect mistake_with_limits() == "in the positions, USD is listed twice"

    write_file("pos", "asset,quantity\nUSD,1020\n")
    expect mistake_with_limits()
      == "in the inventory, price: there's no column with this name "
        + "(no field matches 'Price' or 'group'), on line 1"

    header = "{columns},{each("group", "sector")}\n"
    write_file("inv", "{header}{cash}{cash}T,1,0,10,-1,yes,\n")
    expect mistake_with_limits()
      == "in the inventory, available: must be 0 to 1000000000000, on line 4"

    write_file("inv", "{header}{cash}{cash}")
    expect mistake_with_limits() == "in the inventory, USD is listed twice"

    write_file("inv", "{header}{cash}")
    expect mistake_with_limits().ends_with("no such file or folder")

    write_file("limits", "group,max_percent\nCORP,30\nCORP,30\n")
    expect mistake_with_limits() == "in the limits, CORP is listed twice"
  })
}

test "with --limits, the inventory needs one group column, and the limits need each group in it" {
  with_tool(() => {
    (headings, cells, why) = each(
      ("group", "CROP", "USD is in the group CROP, which the limits lack"),
      ("group", "\"\n\"", `USD is in the group \x0a, which the limits lack`),
      (" group,group", "CORP,CORP", "group: appears twice, on line 2"),
      (
        "sector",
        "CORP",
        "group: there's no column with this name (no field matches 'price' or 'haircut_percent' "
          + "or 'funding_bps' or some more), on line 1",
      ),
    )

    write_file("pos", "asset,quantity\nUSD,1020\n")
    write_file("inv", "{columns},{headings}\nUSD,1,0,40,0,yes,{cells}\n")
    write_file("limits", "group,max_percent\nCORP,30\n")
    expect mistake_with_limits() == "in the inventory, {why}"

    write_file("pos", "asset,quantity\nGOLD,1\n")
    expect mistake_with_limits() == "in the inventory, GOLD is posted, so it needs a row here"
  })
}
