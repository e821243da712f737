// substitute propose POSITIONS INVENTORY --requirement AMOUNT --account ID
//   [--target PERCENT] [--limits LIMITS] [--min-move AMOUNT] [--out PLAN]
// substitute run PLAN --approve CODE --requests N --per PERIOD
//
// Proposes cheaper collateral for a margin account, and once that's approved, moves it at the
// custodian that CUSTODIAN_URL and CUSTODIAN_TOKEN name.
import cli
import io
import settings
import system
import web
import ./assets { MinMove, Requirement, Target }
import ./chooser
import ./custodian { Custodian }
import ./custodian_api { CustodianApi }
import ./groups { Limits }
import ./inputs
import ./journal { Journal, JournalFile }
import ./moves
import ./pacing { Pace }
import ./plan_file { AccountId, Approved }
import ./plans { Lines }
import ./report
import ./runner { Stop }

// Only the run command reaches the custodian, by way of the runner, and every request is paced.
claim never uses runner.run except [run]
claim never uses network except [runner.run]
claim never uses network except [pacing.send]

// The HTTP client makes no request of its own, which would have no turn and could repeat a move.
claim before web.Client.send(_, _, request) {
  request.effect is :once and request.max_redirects == 0
}

// Replaces posted collateral with cheaper assets, and keeps coverage at 102% or more.
data Options { command: Command }

type Command =
  | propose(positions: cli.File, inventory: cli.File, Propose)  // show a cheaper set, and save it
  | run(plan: cli.File, Run)                                    // carry out a plan, or resume it

data Propose {
  requirement: Requirement,  // the margin requirement
  account: AccountId,        // the account at the custodian
  target: Target?,           // the coverage to aim for, which is otherwise 102%
  limits: cli.File?,         // a sheet of how much each group of assets may count for
  min_move: MinMove?,        // the least that's worth moving, before the haircut
  out: cli.File?,            // a new file for the plan, which isn't saved otherwise
}

data Run {
  approve: Text,                  // the code that propose printed
  requests: pacing.RequestCount,  // the custodian allows this many requests in each period
  per: pacing.Period,             // the length of that period, such as 1s or 1m
  timeout: Wait = 10s,            // how long to wait for each answer
  settle_time: Wait = 60s,        // the longest that a request can take to show in the account
}

type Wait = Duration where it > 0s, "must be longer than 0s"

Options is cli.Cli { command as "COMMAND" }

Propose is cli.Cli {
  requirement as "--requirement AMOUNT",
  account as "--account ID",
  target as "--target PERCENT",
  min_move as "--min-move AMOUNT"
}

Run is cli.Cli { approve as "--approve CODE" }

table Exit   | code: u8 {
  refused    | 1
  bad_input  | 2
  unfinished | 3
}

data Failure { exit: Exit, message: Text }

fn bad_input(message: Str) -> Failure { Failure { exit: :bad_input, message } }
fn refused(message: Str) -> Failure { Failure { exit: :refused, message } }

fn propose(positions: cli.File, inventory: cli.File, options: Propose) {
  claim before inputs.read_lines(positions_csv, inventory_csv) {
    io.read_text(positions.path()) returned positions_csv
      and io.read_text(inventory.path()) returned inventory_csv
  }

  claim before inputs.read_limits(limits_csv, requirement) {
    requirement == options.requirement
      and options.limits is some(file)
      and io.read_text(file.path()) returned limits_csv
  }

  claim before inputs.read_grouped_lines(positions_csv, inventory_csv, _) {
    io.read_text(positions.path()) returned positions_csv
      and io.read_text(inventory.path()) returned inventory_csv
  }

  claim before chooser.propose(requirement, _, target, _, min_move) {
    requirement == options.requirement
      and target == (options.target else 102)
      and min_move == options.min_move
  }

  claim before chooser.propose(_, lines, _, limits, _) {
    if options.limits is none {
      last inputs.read_lines returned read and lines == read and limits.is_empty()
    } else {
      last inputs.read_grouped_lines returned grouped
        and lines == grouped
        and last inputs.read_limits returned read
        and limits == read
    }
  }

  // The plan that's shown, and the one that's saved, are the one that was chosen.
  claim before report.proposal(given, _, _, _) {
    last chooser.propose returned plan and given == plan
  }

  claim before io.save_new(_, contents, _) {
    last chooser.propose returned plan
      and last plan_file.encode(account, saved) returned encoded
      and account == options.account
      and saved == plan
      and contents == encoded.bytes
  }

  claim if options.out is none { io.save_new never called }

  (lines, limits) = read_sheets(positions, inventory, options) catch e {
    fail match e {
      io.Error(error) => bad_input("{error}")
      inputs.BadSheet(bad) => bad_input("in the {bad.sheet}, {bad.problem}")
    }
  }

  target = options.target else 102
  plan = chooser.propose(options.requirement, lines, target, limits, options.min_move) catch short {
    coverage = report.coverage(short.coverage, options.requirement)
    fail refused("coverage is already under 102%, at {coverage}")
  }

  shown =
    report.proposal(plan, options.target, options.min_move, has_limits: options.limits is not none)
  out = options.out else return Console.print(shown.trim_end())
  if not plan.has_moves() { return Console.print(shown.trim_end()) }

  // An existing file is never replaced, since it may be an input or a plan that's half done.
  contents = plan_file.encode(options.account, plan)
  io.save_new(out.path(), contents) catch e { fail bad_input("{e}") }
  Console.print("{shown}\nApproval code: {plan_file.approval_code(contents)}")
}

fn read_sheets(positions: cli.File, inventory: cli.File, options: Propose) -> (Lines, Limits) {
  positions_csv = io.read_text(positions.path())
  inventory_csv = io.read_text(inventory.path())
  file = options.limits else return (inputs.read_lines(positions_csv, inventory_csv), Limits())
  limits = inputs.read_limits(io.read_text(file.path()), options.requirement) catch e {
    _ = inputs.read_lines(positions_csv, inventory_csv)  // Their mistakes are reported first.
    fail e
  }

  (inputs.read_grouped_lines(positions_csv, inventory_csv, limits), limits)
}

fn run(plan_path: cli.File, options: Run) {
  // Nothing is run but what's in the file that the analyst gave the code for.
  claim before runner.run(approved, settle_time) {
    settle_time == options.settle_time
      and last plan_file.open_approved(contents, code) returned opened
      and io.read(plan_path.path()) returned contents
      and code == options.approve
      and approved == opened
  }

  // A run that stopped early isn't reported as done.
  claim if succeeds { runner.run returned _ }

  // Its moves go to that plan's account, under the limit that was given.
  claim before CustodianApi.send(api, _, _, _) {
    last plan_file.open_approved returned approved
      and api.account == approved.account
      and api.limit == pacing.Limit { requests: options.requests, per: options.per }
  }

  contents = io.read(plan_path.path()) catch e { fail bad_input("{e}") }
  approved = plan_file.open_approved(contents, options.approve) catch refusal {
    fail match refusal {
      :not_approved => refused("that isn't this plan's approval code")
      :damaged(why) => bad_input("the plan can't be used: {why}")
    }
  }

  client = web.from_env(url: "CUSTODIAN_URL", bearer: "CUSTODIAN_TOKEN") catch e {
    fail bad_input("{e}")
  }

  // Two runs at once could make the same move, and would share the request limit without knowing.
  folder = state_folder() catch e { fail bad_input("{e}") }
  _lock = io.lock("{folder}/", 0s) catch e {
    if e.reason is :busy {
      fail Failure { exit: :unfinished, message: "another run is under way" }
    }

    fail bad_input("{e}")
  }

  journal_path: Path = "{folder}/journal.json"
  journal_file = JournalFile.open(journal_path) catch e {
    fail bad_input("can't read {journal_path}: {e}")
  }

  limit = pacing.Limit { requests: options.requests, per: options.per }
  api = CustodianApi {
    client: web.Client { ..client, timeout: options.timeout },
    account: approved.account,
    limit,
  }

  held = with Journal = take journal_file, Pace = pacing.new_limiter(limit), Custodian = api {
    runner.run(approved, options.settle_time) catch stop {
      fail explain(stop, approved, journal_path)
    }
  }

  tally = moves.held_tally(approved.plan, held)
  coverage = report.coverage(tally.coverage, approved.plan.requirement)
  Console.print("The account holds the proposed set. Coverage is {coverage}.")
}

fn state_folder() -> Path {
  // Runs with the same settings share one lock and one journal, whichever folder they start in.
  claim if succeeds { result.display().starts_with("/") }
  claim before io.make_private_folders(made, _) { made.display().starts_with("/") }

  folder = absolute("XDG_STATE_HOME", settings.path("XDG_STATE_HOME/substitute"))
    else absolute("HOME", settings.path("HOME/.local/state/substitute"))
    else fail settings.invalid("HOME", "it isn't set")
  io.make_private_folders(folder)
  folder
}

// A relative path would give each working folder a lock and a journal of its own.
fn absolute(setting: Literal, path: Path?) -> Path? {
  if not (try path).display().starts_with("/") {
    fail settings.invalid(setting, "it must be an absolute path")
  }

  path
}

fn explain(stop: Stop, approved: Approved, journal_path: Path) -> Failure {
  // Only a run that may yet be finished is one to repeat.
  claim result.exit.code == if stop is :interrupted(_) { 3 } else { 1 }

  match stop {
    :mismatch(:unexpected(asset, quantity)) =>
      refused("the custodian holds {quantity.with_commas()} {asset}, which the plan doesn't expect")
    :mismatch(:short(coverage)) => refused(
      "coverage is already under 102%, at {report.coverage(coverage, approved.plan.requirement)}"
    )
    :refused(move, reason) => refused("the custodian refused to {move.describe()}: {reason}")
    :turned_away(404) => refused("the custodian has no account {approved.account}: status 404")
    :turned_away(status) => refused("the custodian won't accept CUSTODIAN_TOKEN: status {status}")
    :not_shown(move) => refused(
      "the account doesn't show {move.reference}, an earlier run's confirmed move of {move.asset}. "
        + "Check with the custodian, and if that move was reversed, remove {journal_path}"
    )
    :interrupted(why) => Failure { exit: :unfinished, message: "{why}. Run it again to resume." }
  }
}

fn dispatch(command: Command) {
  match command {
    :propose(positions, inventory, options) => propose(positions, inventory, options)
    :run(plan_path, options) => run(plan_path, options)
  }
}

fn main() -> u8 {
  options = cli.read<Options>("substitute") catch e { return cli.report(e) }
  dispatch(options.command) catch failure {
    return io.report(failure.exit.code, "substitute: {system.unquoted_line(failure.message)}")
  }

  0
}
