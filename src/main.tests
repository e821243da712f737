// These tests run the real main on a simulated machine.
import server/scenarios { CommandResult, read_file, run_command, write_file }

with scenarios

const positions: [u8] = embed "../sample/positions.csv"
const inventory: [u8] = embed "../sample/inventory.csv"

fn with_tool(scene: fn()) {
  scenarios.run(main, autostart: false, files: [("pos", positions), ("inv", inventory)], scene)
}

fn propose_for(requirement: Str) -> CommandResult {
  run_command("propose pos inv --requirement {requirement} --account F-1 --out plan")
}

test "propose shows the moves and the saving, and saves the plan" {
  with_tool(() => {
    result = propose_for("10000000")
    code = plan_file.approval_code(read_file("plan") else panic("there's a plan"))
    expect result == CommandResult {
      stdout: """
        Move    Asset       Quantity     Posted  Proposed
        recall  USD        5,999,909  6,000,000        91
        recall  CORP-2031      2,894      4,700     1,806
        post    UST-2029       5,000          0     5,000
        post    UST-2036       4,000          0     4,000

        Requirement        10,000,000.00
        Coverage now       10,248,330.00 (102.48%)
        Coverage after     10,200,000.0250 (102.00%)
        Yearly cost now    40,853.25
        Yearly cost after  17,062.0320
        Yearly saving      23,791.2180

        Approval code: {code}

        """,
    }
  })
}

test "with nothing cheaper, there's no plan to approve" {
  with_tool(() => {
    write_file("pos", "asset,quantity\nUST-2029,1000\n")
    write_file("inv", inventory.utf8_lossy().replace(",yes", ",no").replace("5000,no", "5000,yes"))
    result = propose_for("956000")
    expect result.exit_code == 0 and result.stdout.starts_with("No cheaper set was found.\n")
    expect result.stdout.ends_with("Yearly saving      0.00\n") and read_file("plan") is none
  })
}

test "an account that's already short gets no plan" {
  with_tool(() => {
    expect propose_for("10100000") == CommandResult {
      exit_code: 1,
      stderr: "substitute: coverage is already under 102%, at 10,248,330.00 (101.46%)\n",
    }

    expect read_file("plan") is none
  })
}

test "propose refuses bad input, and replaces no file" {
  with_tool(() => {
    expect propose_for(each("-1", "0.00001", "ten")).exit_code == 2
    expect run_command("propose pos inv --requirement 1 --account .. --out plan").exit_code == 2
    expect run_command("propose pos gone --requirement 1 --account F --out plan").exit_code == 2
    expect run_command("propose pos inv --requirement 1 --account F --out pos").exit_code == 2
    expect read_file("pos") == positions.utf8_lossy()

    write_file("pos", "asset,quantity\nGOLD,1\n")
    expect propose_for("1").stderr
      == "substitute: in the inventory, GOLD is posted, so it needs a row here\n"
  })
}
