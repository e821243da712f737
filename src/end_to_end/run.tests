// What `run` does with a plain plan, and what it refuses.
import server/scenarios {
  Behavior, CommandResult, Peers, read_file, run_command, set_peer, set_peer_behavior, write_file,
}
import ../main { positions, with_tool }
import ./bank { Bank, Denial }
import ./commands {
  approved_command, folders, has_made_all_three, is_substituted, two_for_one, waiting_notice,
  working_folder,
}

with scenarios
with Peers = Bank {}

test "run makes the approved moves, and running it again makes no more" {
  with_tool(() => {
    command = approved_command()
    finished = "The account holds the proposed set. Coverage is 10,200,000.0250 (102.00%).\n"
    result = run_command(command)
    expect result.exit_code == 0 and is_substituted()
    expect result.stdout.contains("-1: post 5,000 UST-2029\n") and result.stdout.ends_with(finished)
    expect Peers.moved == ["UST-2029", "CORP-2031", "UST-2036", "USD"]
    expect run_command(command) == CommandResult { stdout: finished, stderr: waiting_notice }
  })
}

test "however low the request limit is, a read is fresh enough for the move that follows it" {
  with_tool(() => {
    command = approved_command().replace("5 --per 1s", each("1 --per 10s", "1 --per 1h"))
    expect run_command(command).exit_code == 0 and is_substituted()
    expect Peers.arrivals.size == 9
  })
}

test "the custodian hears nothing of a plan that isn't approved" {
  with_tool(() => {
    command = approved_command()
    expect run_command("run plan --requests 5 --per 1s").exit_code == 2
    expect run_command("run plan --approve yes --requests 5 --per 1s").exit_code == 1

    write_file("plan", (read_file("plan") else panic("there's a plan")).replace(": 91", ": 92"))
    expect run_command(command) == CommandResult {
      exit_code: 1,
      stderr: "substitute: that isn't this plan's approval code\n",
    }

    expect Peers.arrivals.is_empty()
  })
}

test "nothing moves if the positions sheet was wrong" {
  with_tool(() => {
    write_file("pos", positions.utf8_lossy().replace("4700", "4800"))
    expect run_command(approved_command()) == CommandResult {
      exit_code: 1,
      stderr: waiting_notice
        + "substitute: the custodian holds 4,700 CORP-2031, which the plan doesn't expect\n",
    }

    expect Peers.moved.is_empty()
  })
}

test "a move that the custodian refuses stops the run, and can be tried again" {
  with_tool(() => {
    command = approved_command()
    set_peer_behavior("custodian", Behavior { path: "/accounts/F-1/moves", response: :status(422) })
    expect run_command(command) == CommandResult {
      exit_code: 1,
      stderr: waiting_notice
        + "substitute: the custodian refused to post 5,000 UST-2029: status 422\n",
    }

    set_peer("custodian", :ok)
    expect run_command(command).exit_code == 0 and is_substituted()
  })
}

test "a run that can't reach the custodian says to run it again" {
  with_tool(() => {
    set_peer("custodian", :down)
    result = run_command(approved_command())
    expect result.exit_code == 3 and result.stderr.ends_with("Run it again to resume.\n")
  })
}

test "run refuses bad options and a damaged journal" {
  with_tool(() => {
    command = approved_command()
    expect run_command(command.replace("--requests 5", "--requests 0")).exit_code == 2
    expect run_command("{command} --settle-time 0s").exit_code == 2
    expect run_command("CUSTODIAN_URL= {command}").exit_code == 2

    write_file("/state/substitute/journal.json", "garbage")
    expect run_command(command).exit_code == 2 and Peers.arrivals.is_empty()
  })
}

test "a wrong token or account is named, and isn't something to run again" {
  with_tool(() => {
    command = two_for_one()
    (status, why) = each(
      (401, "the custodian won't accept CUSTODIAN_TOKEN: status 401"),
      (403, "the custodian won't accept CUSTODIAN_TOKEN: status 403"),
      (404, "the custodian has no account F-1: status 404"),
    )

    Peers.denial = Denial { served: 0, status }
    expect run_command(command)
      == CommandResult { exit_code: 1, stderr: "{waiting_notice}substitute: {why}\n" }
    expect Peers.arrivals.size == 1
  })
}

test "a move stays open if its lookup is turned away, and a run with a good token finishes" {
  with_tool(() => {
    command = two_for_one()
    status = each(401, 403)
    Peers.move_delay_ms = 20_000
    Peers.denial = Denial { served: 2, status }

    // The first run looks up its own move, and the second the one that was left open.
    for _ in 0..2 {
      result = run_command(command)
      expect result.exit_code == 1 and Peers.moved == ["T"]
      expect result.stderr.ends_with("won't accept CUSTODIAN_TOKEN: status {status}\n")
    }

    Peers.move_delay_ms = 0
    Peers.denial = none
    result = run_command(command)
    expect result.exit_code == 0 and has_made_all_three()
    expect result.stderr.contains("-1, which an earlier run left open\n")
  })
}

test "a read that fails in any other way says to run it again" {
  with_tool(() => {
    command = two_for_one()
    (status, reads) = each((500, 5), (400, 1), (407, 1), (410, 1))
    Peers.denial = Denial { served: 0, status }
    result = run_command(command)
    expect result.exit_code == 3 and result.stderr.ends_with("Run it again to resume.\n")
    expect Peers.arrivals.size == reads
  })
}

test "a state folder that would depend on the working folder is refused at once" {
  with_tool(() => {
    command = two_for_one()
    before = folders()
    (variables, name) = each(
      ("XDG_STATE_HOME=state HOME=/home", "XDG_STATE_HOME"),
      ("XDG_STATE_HOME= HOME=home", "HOME"),
    )

    expect run_command("{variables} {command}")
      == CommandResult { exit_code: 2, stderr: "substitute: {name}: it must be an absolute path\n" }

    expect folders() == before and Peers.arrivals.is_empty()
  })
}

test "a relative HOME doesn't matter if the state folder doesn't come from it" {
  with_tool(() => {
    command = two_for_one()
    before = folders()
    expect run_command("HOME=home {command}").exit_code == 0 and has_made_all_three()
    expect read_file("/state/substitute/journal.json") is not none and folders() != before
  })
}

test "whatever the settings, a run keeps nothing in its working folder" {
  with_tool(() => {
    command = two_for_one()
    before = working_folder()
    values = ["", "/", "/a/../b/", "a", "a/b", ".", "./a", "../here", "~/a", " /a"]
    result = run_command("XDG_STATE_HOME='{each(values)}' HOME='{each(values)}' {command}")
    expect working_folder() == before
    if result.exit_code == 0 {
      expect has_made_all_three()
    } else {
      expect result.exit_code == 2 and Peers.arrivals.is_empty()
    }
  })
}
