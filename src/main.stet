// substitute propose POSITIONS INVENTORY --requirement AMOUNT --account ID --out PLAN
//
// Proposes cheaper collateral for a margin account.
import cli
import io
import system
import ./assets { Requirement }
import ./chooser
import ./inputs
import ./plan_file { AccountId }
import ./report

// Replaces posted collateral with cheaper assets, and keeps coverage at 102% or more.
data Options { command: Command }

type Command =
  | propose(positions: cli.File, inventory: cli.File, Propose)  // show a cheaper set, and save it

data Propose {
  requirement: Requirement,  // the margin requirement
  account: AccountId,        // the account at the custodian
  out: cli.File,             // a new file for the plan
}

Options is cli.Cli { command as "COMMAND" }

Propose is cli.Cli {
  requirement as "--requirement AMOUNT", account as "--account ID"
}

table Exit  | code: u8 {
  refused   | 1
  bad_input | 2
}

data Failure { exit: Exit, message: Text }

fn bad_input(message: Str) -> Failure { Failure { exit: :bad_input, message } }

fn propose(positions: cli.File, inventory: cli.File, options: Propose) {
  lines = inputs.read_lines(
    io.read_text(positions.path()),
    io.read_text(inventory.path()),
  ) catch e {
    fail match e {
      io.Error(error) => bad_input("{error}")
      inputs.BadSheet(bad) => bad_input("in the {bad.sheet}, {bad.problem}")
    }
  }

  plan = chooser.propose(options.requirement, lines) catch short {
    coverage = report.coverage(short.coverage, options.requirement)
    fail Failure { exit: :refused, message: "coverage is already under 102%, at {coverage}" }
  }

  if not plan.has_moves() { return Console.print(report.proposal(plan).trim_end()) }

  // An existing file is never replaced, since it may be an input or a plan that's half done.
  contents = plan_file.encode(options.account, plan)
  io.save_new(options.out.path(), contents) catch e { fail bad_input("{e}") }
  Console.print("{report.proposal(plan)}\nApproval code: {plan_file.approval_code(contents)}")
}

fn main() -> u8 {
  options = cli.read<Options>("substitute") catch e { return cli.report(e) }
  match options.command {
    :propose(positions, inventory, propose_options) =>
      propose(positions, inventory, propose_options)
  } catch failure {
    return io.report(failure.exit.code, "substitute: {system.unquoted_line(failure.message)}")
  }

  0
}
