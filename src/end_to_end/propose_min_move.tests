// What `propose` shows with `--min-move`.
import server/scenarios { CommandResult, Peers, read_file }
import ../main { with_tool }
import ./bank { Bank }
import ./commands { propose_for, propose_from }

with scenarios
with Peers = Bank {}

// Proposes against a requirement of 1,000, where 10 C and 80 USD are more than it needs.
fn propose_excess(min_move: Str) -> CommandResult {
  rows = "USD,1,0,40,0,yes\nC,1,0,50,0,yes\n"
  propose_from("USD,1100\nC,10\n", rows, "--requirement 1000 --min-move {min_move}")
}

test "a small move is left out, and the rest is chosen with that asset there" {
  with_tool(() => {
    expect propose_excess("50") == CommandResult {
      stdout: """
        Move    Asset  Quantity  Posted  Proposed
        recall  USD          90   1,100     1,010

        Requirement        1,000.00
        Minimum move       50.00
        Coverage now       1,110.00 (111.00%)
        Coverage after     1,020.00 (102.00%)
        Yearly cost now    4.45
        Yearly cost after  4.09
        Yearly saving      0.36

        """,
    }
  })
}

test "a minimum of 0 leaves out nothing, and is shown" {
  with_tool(() => {
    expect propose_excess("0") == CommandResult {
      stdout: """
        Move    Asset  Quantity  Posted  Proposed
        recall  USD          80   1,100     1,020
        recall  C            10      10         0

        Requirement        1,000.00
        Minimum move       0.00
        Coverage now       1,110.00 (111.00%)
        Coverage after     1,020.00 (102.00%)
        Yearly cost now    4.45
        Yearly cost after  4.08
        Yearly saving      0.37

        """,
    }
  })
}

test "a minimum has the form and the range of a requirement" {
  with_tool(() => {
    result = propose_excess(each("50.00001", "-1", "ten", "1,000", "100000000000000.0001"))
    expect result.exit_code == 2 and result.stderr.contains("--min-move") and result.stdout == ""
    expect propose_excess("100000000000000").stdout.starts_with("No cheaper set was found.\n")
  })
}

test "a move of exactly the minimum, before its haircut, is made" {
  with_tool(() => {
    options = "--requirement 1000 --min-move 50"
    expect propose_from("B,53\n", "B,25,20,30,0,yes\n", options) == CommandResult {
      stdout: """
        Move    Asset  Quantity  Posted  Proposed
        recall  B             2      53        51

        Requirement        1,000.00
        Minimum move       50.00
        Coverage now       1,060.00 (106.00%)
        Coverage after     1,020.00 (102.00%)
        Yearly cost now    3.9750
        Yearly cost after  3.8250
        Yearly saving      0.15

        """,
    }
  })
}

test "a move's size isn't rounded up to the minimum" {
  with_tool(() => {
    options = "--requirement 1000 --min-move 50"
    expect propose_from("B,43\n", "B,24.99999999,0,30,0,yes\n", options) == CommandResult {
      stdout: """
        No cheaper set was found.

        Requirement        1,000.00
        Minimum move       50.00
        Coverage now       1,074.9999 (107.49%)
        Coverage after     1,074.9999 (107.49%)
        Yearly cost now    3.2249
        Yearly cost after  3.2249
        Yearly saving      0.00

        """,
    }
  })
}

test "a small recall of what's ineligible is proposed, even as the only move" {
  with_tool(() => {
    rows = "USD,1,0,40,0,yes\nOLD,1,0,20,0,no\n"
    expect propose_from("USD,1020\nOLD,5\n", rows, "--requirement 1000 --min-move 50")
      == CommandResult {
        stdout: """
          Move    Asset  Quantity  Posted  Proposed
          recall  OLD           5       5         0

          Requirement        1,000.00
          Minimum move       50.00
          Coverage now       1,020.00 (102.00%)
          Coverage after     1,020.00 (102.00%)
          Yearly cost now    4.09
          Yearly cost after  4.08
          Yearly saving      0.01

          """,
      }
  })
}

// Proposes against a requirement of 1,000, where 30 T could replace as many USD.
fn propose_small_swap(options: Str) -> CommandResult {
  rows = "USD,1,0,40,0,yes\nT,1,0,10,30,yes\n"
  propose_from("USD,1020\n", rows, "--requirement 1000 {options}")
}

test "if every move is too small, there's no plan" {
  with_tool(() => {
    expect propose_small_swap("--min-move 50 --out plan") == CommandResult {
      stdout: """
        No cheaper set was found.

        Requirement        1,000.00
        Minimum move       50.00
        Coverage now       1,020.00 (102.00%)
        Coverage after     1,020.00 (102.00%)
        Yearly cost now    4.08
        Yearly cost after  4.08
        Yearly saving      0.00

        """,
    }

    expect read_file("plan") is none
  })
}

test "a proposal with no small move is unchanged, and so is its plan file" {
  with_tool(() => {
    expect propose_small_swap("--min-move 29.9999") == CommandResult {
      stdout: """
        Move    Asset  Quantity  Posted  Proposed
        recall  USD          30   1,020       990
        post    T            30       0        30

        Requirement        1,000.00
        Minimum move       29.9999
        Coverage now       1,020.00 (102.00%)
        Coverage after     1,020.00 (102.00%)
        Yearly cost now    4.08
        Yearly cost after  3.99
        Yearly saving      0.09

        """,
    }

    _ = propose_small_swap("--min-move 30 --out plan")
    _ = propose_small_swap("--out other")
    expect read_file("plan") is not none and read_file("plan") == read_file("other")
  })
}

test "a target that only a small post would reach is missed" {
  with_tool(() => {
    options = "--requirement 1000 --target 107 --min-move 50"
    expect propose_from("FREE,1030\n", "FREE,1,0,0,500,yes\n", options) == CommandResult {
      stdout: """
        No cheaper set was found.

        Requirement        1,000.00
        Target             1,070.00 (107.00%)
        Minimum move       50.00
        Coverage now       1,030.00 (103.00%)
        Coverage after     1,030.00 (103.00%)
        Short of target    40.00
        Yearly cost now    0.00
        Yearly cost after  0.00
        Yearly saving      0.00

        """,
    }
  })
}

test "a minimum works together with a target and limits" {
  with_tool(() => {
    rows = "USD,1,0,40,0,yes,\nC,1,0,20,0,yes,CORP\nT,100,0,10,5,yes,\n"
    options = "--requirement 1000 --target 105 --min-move 50"
    expect propose_from("USD,750\nC,310\n", rows, options, limits: "CORP,30\n") == CommandResult {
      stdout: """
        Move    Asset  Quantity  Posted  Proposed
        recall  USD         500     750       250
        post    T             5       0         5

        Group   Limit     Now   After
        CORP   300.00  310.00  310.00

        Requirement        1,000.00
        Target             1,050.00 (105.00%)
        Minimum move       50.00
        Coverage now       1,050.00 (105.00%)
        Coverage after     1,050.00 (105.00%)
        Yearly cost now    3.62
        Yearly cost after  2.12
        Yearly saving      1.50

        """,
    }
  })
}

test "on the sample, a small recall is left out, and two large enough posts replace the cash" {
  with_tool(() => {
    expect propose_for("10000000 --min-move 3000000").stdout.cut_text("\n\n").0 == """
      Move    Asset      Quantity     Posted  Proposed
      recall  USD       6,000,000  6,000,000         0
      post    UST-2029      3,150          0     3,150
      post    UST-2036      3,121          0     3,121
      """
  })
}

test "one large swap is made, where every smaller change would be too small" {
  with_tool(() => {
    posted = "A,300000\nB,300000\nC,400000\nD,300000\n"
    rows = "A,1,0,50,0,yes\nB,1,0,15,0,yes\nC,1,0,20,0,yes\nD,1,0,5,400000,yes\n"
    options = "--requirement 1000000 --target 120 --min-move 300000"
    expect propose_from(posted, rows, options) == CommandResult {
      stdout: """
        Move    Asset  Quantity   Posted  Proposed
        recall  C       400,000  400,000         0
        post    D       300,000  300,000   600,000

        Requirement        1,000,000.00
        Target             1,200,000.00 (120.00%)
        Minimum move       300,000.00
        Coverage now       1,300,000.00 (130.00%)
        Coverage after     1,200,000.00 (120.00%)
        Yearly cost now    2,900.00
        Yearly cost after  2,250.00
        Yearly saving      650.00

        """,
    }
  })
}

test "an asset whose move would be too small without the minimum makes a large one" {
  with_tool(() => {
    lots = List.filled_by(4, at => "L{at + 1},1,0,10,250,yes\n").join("")
    rows = "USD,1,0,45,0,yes\n{lots}T,1,0,12,2000,yes\n"
    expect propose_from("USD,1020\n", rows, "--requirement 1000 --min-move 300") == CommandResult {
      stdout: """
        Move    Asset  Quantity  Posted  Proposed
        recall  USD       1,020   1,020         0
        post    T         1,020       0     1,020

        Requirement        1,000.00
        Minimum move       300.00
        Coverage now       1,020.00 (102.00%)
        Coverage after     1,020.00 (102.00%)
        Yearly cost now    4.59
        Yearly cost after  1.2240
        Yearly saving      3.3660

        """,
    }
  })
}

test "a large swap stops at its group's limit" {
  with_tool(() => {
    lots = List.filled_by(4, at => "L{at + 1},1,0,10,250,yes,\n").join("")
    rows = "USD,1,0,45,0,yes,\n,,,,,,\n{lots}T,1,0,12,2000,yes,CORP\n"
    limits = "CORP,50\n"
    result = propose_from("USD,1020\n", rows, "--requirement 1000 --min-move 300", limits)
    expect result == CommandResult {
      stdout: """
        Move    Asset  Quantity  Posted  Proposed
        recall  USD         500   1,020       520
        post    T           500       0       500

        Group   Limit   Now   After
        CORP   500.00  0.00  500.00

        Requirement        1,000.00
        Minimum move       300.00
        Coverage now       1,020.00 (102.00%)
        Coverage after     1,020.00 (102.00%)
        Yearly cost now    4.59
        Yearly cost after  2.94
        Yearly saving      1.65

        """,
    }
  })
}

test "a target that one large swap reaches is reached" {
  with_tool(() => {
    rows = "USD,1,0,35,0,yes\nA,1,0,5,1100000,yes\nB,1,0,10,1650000,yes\nC,1,0,15,5000000,yes\n"
    options = "--requirement 10000000 --target 110 --min-move 1000000"
    expect propose_from("USD,1500000\nA,9100000\n", rows, options) == CommandResult {
      stdout: """
        Move    Asset   Quantity     Posted   Proposed
        recall  USD    1,250,000  1,500,000    250,000
        post    B      1,650,000          0  1,650,000

        Requirement        10,000,000.00
        Target             11,000,000.00 (110.00%)
        Minimum move       1,000,000.00
        Coverage now       10,600,000.00 (106.00%)
        Coverage after     11,000,000.00 (110.00%)
        Yearly cost now    9,800.00
        Yearly cost after  7,075.00
        Yearly saving      2,725.00

        """,
    }
  })
}

test "all the coverage above the aim is recalled, however many assets there are" {
  with_tool(() => {
    others = List.filled_by(each(0, 1000), at => "X{at},1,0,10,0,yes\n").join("")
    rows = "A,99.5,2,50,5,yes\nB,10,0,20,8,yes\nC,7.33333333,0,10,4,yes\n{others}"
    options = "--requirement 1210 --target 105 --min-move 40"
    expect propose_from("A,14\nB,6\nC,2\n", rows, options) == CommandResult {
      stdout: """
        Move    Asset  Quantity  Posted  Proposed
        recall  A             1      14        13
        recall  B             6       6         0

        Requirement        1,210.00
        Target             1,270.50 (105.00%)
        Minimum move       40.00
        Coverage now       1,439.8066 (118.99%)
        Coverage after     1,282.2966 (105.97%)
        Yearly cost now    7.0996
        Yearly cost after  6.4821
        Yearly saving      0.6175

        """,
    }
  })
}
