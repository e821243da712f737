// What `propose` shows and saves: plainly, with free assets, with a target and with limits.
import server/scenarios { CommandResult, Peers, read_file, run_command, write_file }
import ../main { inventory, positions, with_tool }
import ../plan_file
import ./bank { Bank }
import ./commands { propose_above_limit, propose_for, propose_from, working_folder }

with scenarios
with Peers = Bank {}

test "propose shows the moves and the saving, and saves the plan" {
  with_tool(() => {
    result = propose_for("10000000")
    code = plan_file.approval_code(read_file("plan") else panic("there's a plan"))
    expect result == CommandResult {
      stdout: """
        Move    Asset       Quantity     Posted  Proposed
        recall  USD        5,999,909  6,000,000        91
        recall  CORP-2031      2,894      4,700     1,806
        post    UST-2029       5,000          0     5,000
        post    UST-2036       4,000          0     4,000

        Requirement        10,000,000.00
        Coverage now       10,248,330.00 (102.48%)
        Coverage after     10,200,000.0250 (102.00%)
        Yearly cost now    40,853.25
        Yearly cost after  17,062.0320
        Yearly saving      23,791.2180

        Approval code: {code}

        """,
    }
  })
}

test "without --out, the report ends after the totals, and nothing is written" {
  with_tool(() => {
    before = working_folder()
    result = run_command("propose pos inv --requirement 10000000 --account F-1")
    expect working_folder() == before
    expect result
      == CommandResult { stdout: propose_for("10000000").stdout.cut_text("\nApproval").0 }
  })
}

test "with nothing cheaper, there's no plan to approve" {
  with_tool(() => {
    write_file("pos", "asset,quantity\nUST-2029,1000\n")
    write_file("inv", inventory.utf8_lossy().replace(",yes", ",no").replace("5000,no", "5000,yes"))
    result = propose_for("956000")
    expect result.exit_code == 0 and result.stdout.starts_with("No cheaper set was found.\n")
    expect result.stdout.ends_with("Yearly saving      0.00\n") and read_file("plan") is none
  })
}

test "an account that's already short gets no plan" {
  with_tool(() => {
    expect propose_for("10100000") == CommandResult {
      exit_code: 1,
      stderr: "substitute: coverage is already under 102%, at 10,248,330.00 (101.46%)\n",
    }

    expect read_file("plan") is none
  })
}

test "propose refuses bad input, and replaces no file" {
  with_tool(() => {
    expect propose_for(each("-1", "0.00001", "ten")).exit_code == 2
    expect run_command("propose pos inv --requirement 1 --account .. --out plan").exit_code == 2
    expect run_command("propose pos gone --requirement 1 --account F --out plan").exit_code == 2
    expect run_command("propose pos inv --requirement 1 --account F --out pos").exit_code == 2
    expect read_file("pos") == positions.utf8_lossy()

    write_file("pos", "asset,quantity\nGOLD,1\n")
    expect propose_for("1").stderr
      == "substitute: in the inventory, GOLD is posted, so it needs a row here\n"
  })
}

// Proposes for a requirement of 10,000, where 11 CORP are posted and 20 cheaper UST are idle.
// `free_rows` come first in the inventory.
fn propose_with_free(free_rows: Str, also_posted: Str = "") -> CommandResult {
  rows = "{free_rows}CORP,1000,0,30,0,yes\nUST,1000,0,12,20,yes\n"
  propose_from("{also_posted}CORP,11\n", rows, "--requirement 10000 --out plan")
}

test "free cash isn't posted if the bonds are enough" {
  with_tool(() => {
    expect propose_with_free("USD,1,0,0,100,yes\n") == CommandResult {
      stdout: """
        Move    Asset  Quantity  Posted  Proposed
        recall  CORP         11      11         0
        post    UST          11       0        11

        Requirement        10,000.00
        Coverage now       11,000.00 (110.00%)
        Coverage after     11,000.00 (110.00%)
        Yearly cost now    33.00
        Yearly cost after  13.20
        Yearly saving      19.80

        Approval code: 4828634176b169eb

        """,
    }
  })
}

test "free cash is posted only as far as it's needed" {
  with_tool(() => {
    expect propose_with_free("USD,1,0,0,500,yes\n") == CommandResult {
      stdout: """
        Move    Asset  Quantity  Posted  Proposed
        post    USD         200       0       200
        recall  CORP         11      11         0
        post    UST          10       0        10

        Requirement        10,000.00
        Coverage now       11,000.00 (110.00%)
        Coverage after     10,200.00 (102.00%)
        Yearly cost now    33.00
        Yearly cost after  12.00
        Yearly saving      21.00

        Approval code: 10d9acd49f7003df

        """,
    }
  })
}

test "free cash that's posted stays, and isn't added to" {
  with_tool(() => {
    expect propose_with_free("USD,1,0,0,400,yes\n", also_posted: "USD,300\n") == CommandResult {
      stdout: """
        Move    Asset  Quantity  Posted  Proposed
        recall  CORP         11      11         0
        post    UST          10       0        10

        Requirement        10,000.00
        Coverage now       11,300.00 (113.00%)
        Coverage after     10,300.00 (103.00%)
        Yearly cost now    33.00
        Yearly cost after  12.00
        Yearly saving      21.00

        Approval code: 3542991fd9b69b5d

        """,
    }
  })
}

test "the lowest row gives up its free units first" {
  with_tool(() => {
    expect propose_with_free("USD,1,0,0,150,yes\nBILL,100,0,0,4,yes\n") == CommandResult {
      stdout: """
        Move    Asset  Quantity  Posted  Proposed
        post    USD         100       0       100
        post    BILL          1       0         1
        recall  CORP         11      11         0
        post    UST          10       0        10

        Requirement        10,000.00
        Coverage now       11,000.00 (110.00%)
        Coverage after     10,200.00 (102.00%)
        Yearly cost now    33.00
        Yearly cost after  12.00
        Yearly saving      21.00

        Approval code: 24e66ab0108fc8fa

        """,
    }
  })
}

test "free cash that's just enough is all posted" {
  with_tool(() => {
    expect propose_with_free("USD,1,0,0,200,yes\n") == CommandResult {
      stdout: """
        Move    Asset  Quantity  Posted  Proposed
        post    USD         200       0       200
        recall  CORP         11      11         0
        post    UST          10       0        10

        Requirement        10,000.00
        Coverage now       11,000.00 (110.00%)
        Coverage after     10,200.00 (102.00%)
        Yearly cost now    33.00
        Yearly cost after  12.00
        Yearly saving      21.00

        Approval code: edc037ca532f2bd5

        """,
    }
  })
}

test "free cash can replace everything" {
  with_tool(() => {
    expect propose_with_free("USD,1,0,0,50000,yes\n") == CommandResult {
      stdout: """
        Move    Asset  Quantity  Posted  Proposed
        post    USD      10,200       0    10,200
        recall  CORP         11      11         0

        Requirement        10,000.00
        Coverage now       11,000.00 (110.00%)
        Coverage after     10,200.00 (102.00%)
        Yearly cost now    33.00
        Yearly cost after  0.00
        Yearly saving      33.00

        Approval code: b99ea34da86372b7

        """,
    }
  })
}

test "a target leaves a buffer" {
  with_tool(() => {
    rows = "USD,1,0,40,0,yes\nUST,100,2,10,200,yes\n"
    expect propose_from("USD,10300\n", rows, "--requirement 10000 --target 105") == CommandResult {
      stdout: """
        Move    Asset  Quantity  Posted  Proposed
        recall  USD      10,286  10,300        14
        post    UST         107       0       107

        Requirement        10,000.00
        Target             10,500.00 (105.00%)
        Coverage now       10,300.00 (103.00%)
        Coverage after     10,500.00 (105.00%)
        Yearly cost now    41.20
        Yearly cost after  10.7560
        Yearly saving      30.4440

        """,
    }
  })
}

test "if the target would cost more, the account keeps the coverage that it has" {
  with_tool(() => {
    rows = "T,1,0,10,0,yes\nU,1,0,20,30,yes\nUSD,1,0,40,500,yes\n"
    result = propose_from("T,1000\nUSD,30\n", rows, "--requirement 1000 --target 110")
    expect result == CommandResult {
      stdout: """
        Move    Asset  Quantity  Posted  Proposed
        post    U            30       0        30
        recall  USD          30      30         0

        Requirement        1,000.00
        Target             1,100.00 (110.00%)
        Coverage now       1,030.00 (103.00%)
        Coverage after     1,030.00 (103.00%)
        Short of target    70.00
        Yearly cost now    1.12
        Yearly cost after  1.06
        Yearly saving      0.06

        """,
    }
  })
}

test "a set that reaches the target is proposed, though it saves nothing" {
  with_tool(() => {
    options = "--requirement 1000.0001 --target 102.5"
    expect propose_from("USD,1021\n", "USD,1,0,0,100,yes\n", options) == CommandResult {
      stdout: """
        Move  Asset  Quantity  Posted  Proposed
        post  USD           5   1,021     1,026

        Requirement        1,000.0001
        Target             1,025.0002 (102.50%)
        Coverage now       1,021.00 (102.09%)
        Coverage after     1,026.00 (102.59%)
        Yearly cost now    0.00
        Yearly cost after  0.00
        Yearly saving      0.00

        """,
    }
  })
}

test "a target is from 102 to 200, with up to 2 places" {
  with_tool(() => {
    result = propose_for("10000000 --target {each("101.99", "200.01", "105.001", "105%")}")
    expect result.exit_code == 2 and result.stderr.contains("--target")
    expect result.stdout == "" and read_file("plan") is none
  })
}

test "a group is filled up to its limit, and the report has a row for every group" {
  with_tool(() => {
    rows = """
      USD,1,0,40,0,yes,
      CORP-A,10,10,5,20,yes,CORP
      CORP-B,10,10,8,100,yes,CORP
      UST,1,0,10,2000,yes,GOV
      """
    limits = "GOV,200\nCORP,30\nEQUITY,12.5\n"
    result = propose_from("USD,1020\n", rows, "--requirement 1000", limits)
    expect result == CommandResult {
      stdout: """
        Move    Asset   Quantity  Posted  Proposed
        recall  USD        1,020   1,020         0
        post    CORP-A        20       0        20
        post    CORP-B        13       0        13
        post    UST          723       0       723

        Group      Limit   Now   After
        GOV     2,000.00  0.00  723.00
        CORP      300.00  0.00  297.00
        EQUITY    125.00  0.00    0.00

        Requirement        1,000.00
        Coverage now       1,020.00 (102.00%)
        Coverage after     1,020.00 (102.00%)
        Yearly cost now    4.08
        Yearly cost after  0.9270
        Yearly saving      3.1530

        """,
    }
  })
}

test "what's free stays above its limit, and counts for nothing there" {
  with_tool(() => {
    expect propose_above_limit("") == CommandResult {
      stdout: """
        Move    Asset  Quantity  Posted  Proposed
        recall  USD         730     730         0
        recall  HY          200     200         0
        post    UST         740       0       740

        Group   Limit     Now   After
        CORP   300.00  700.00  500.00

        Requirement        1,000.00
        Target             1,040.00 (104.00%)
        Coverage now       1,030.00 (103.00%)
        Coverage after     1,040.00 (104.00%)
        Yearly cost now    3.32
        Yearly cost after  0.74
        Yearly saving      2.58

        """,
    }
  })
}

test "a group's last unit may take it over its limit" {
  with_tool(() => {
    rows = "USD,1,0,50,0,yes,\nBOND,200,0,24,9,yes,CORP\n"
    result = propose_from("USD,1020\n", rows, "--requirement 1000", limits: "CORP,30\n")
    expect result == CommandResult {
      stdout: """
        Move    Asset  Quantity  Posted  Proposed
        recall  USD         300   1,020       720
        post    BOND          2       0         2

        Group   Limit   Now   After
        CORP   300.00  0.00  400.00

        Requirement        1,000.00
        Coverage now       1,020.00 (102.00%)
        Coverage after     1,020.00 (102.00%)
        Yearly cost now    5.10
        Yearly cost after  4.56
        Yearly saving      0.54

        """,
    }
  })
}

test "a full group can't be used to reach the target" {
  with_tool(() => {
    rows = "UST,1,0,10,0,yes,\nBOND,1,0,5,500,yes,CORP\n"
    options = "--requirement 1000 --target 105 --out plan"
    result = propose_from("UST,730\nBOND,300\n", rows, options, limits: "CORP,30\n")
    expect read_file("plan") is none
    expect result == CommandResult {
      stdout: """
        No cheaper set was found.

        Group   Limit     Now   After
        CORP   300.00  300.00  300.00

        Requirement        1,000.00
        Target             1,050.00 (105.00%)
        Coverage now       1,030.00 (103.00%)
        Coverage after     1,030.00 (103.00%)
        Short of target    20.00
        Yearly cost now    0.88
        Yearly cost after  0.88
        Yearly saving      0.00

        """,
    }
  })
}

test "an account that's short once its groups are limited gets no plan" {
  with_tool(() => {
    rows = "USD,1,0,40,0,yes,\nBOND,1,0,5,0,yes,CORP\nUST,1,0,10,2000,yes,\n"
    result = propose_from("USD,700\nBOND,400\n", rows, "--requirement 1000", limits: "CORP,30\n")
    expect result == CommandResult {
      exit_code: 1,
      stderr: "substitute: coverage is already under 102%, at 1,000.00 (100.00%)\n",
    }
  })
}
