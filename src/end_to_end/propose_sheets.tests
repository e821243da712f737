// How `propose` reads its sheets, and which of their mistakes it reports.
import server/scenarios { CommandResult, Peers, read_file, run_command, write_file }
import ../inputs
import ../main { inventory, positions, with_tool }
import ./bank { Bank }
import ./commands { columns, propose_for, propose_from }

with scenarios
with Peers = Bank {}

test "sheets as a spreadsheet saves them give a plan, which is neither replaced nor run unapproved" {
  with_tool(() => {
    write_file(
      "pos",
      "\u{feff},,\r\nquantity,asset,note\r\n6000,USD,\r\n10,OLD,\"matured, so out\"\r\n50,CORP,\r\n",
    )
    write_file(
      "inv",
      "\u{feff}eligible,asset,available,price,funding_bps,haircut_percent\r\nyes,USD,0,1,45,0\r\n"
        + "no,OLD,5,100,20,0\r\n , \r\nyes,CORP,0,98.25,35,8\r\nyes,UST,60,99.5,12,2\r\n",
    )

    expect propose_for("10000") == CommandResult {
      stdout: """
        Move    Asset  Quantity  Posted  Proposed
        recall  USD       5,989   6,000        11
        recall  OLD          10      10         0
        recall  CORP          2      50        48
        post    UST          60       0        60

        Requirement        10,000.00
        Coverage now       10,519.50 (105.19%)
        Coverage after     10,200.32 (102.00%)
        Yearly cost now    46.1937
        Yearly cost after  23.7195
        Yearly saving      22.4742

        Approval code: 6f23c45379b14122

        """,
    }

    saved = read_file("plan")
    again = propose_for("10000")
    expect again.exit_code == 2 and again.stdout == "" and again.stderr.contains("plan")
    expect read_file("plan") == saved

    expect run_command("run plan --approve 0000000000000000 --requests 5 --per 1s")
      == CommandResult {
        exit_code: 1,
        stderr: "substitute: that isn't this plan's approval code\n",
      }

    expect Peers.arrivals.is_empty()
  })
}

test "without --limits, the group column changes neither the report nor the approval code" {
  with_tool(() => {
    plain = propose_for("10000000")
    write_file("inv", inventory.utf8_lossy().replace(",group\n", ",note\n"))
    expect run_command("propose pos inv --requirement 10000000 --account F-1 --out other") == plain
    expect plain.stdout.ends_with("Approval code: 5ee1eca25a9f75f0\n")
  })
}

// Proposes against 10,000,000, with CORP limited to 30%. An empty row is above the row of CORP-A.
fn propose_below_empty_row(posted: Str, corp_row: Str) -> CommandResult {
  rows = "USD,1,0,45,0,yes,\n,,,,,,\n{corp_row}\n"
  propose_from("{posted}\n", rows, "--requirement 10000000", limits: "CORP,30\n")
}

test "an asset below an empty row is posted only up to its group's limit" {
  with_tool(() => {
    result = propose_below_empty_row("USD,10200000", "CORP-A,1000,0,10,20000,yes,CORP")
    expect result == CommandResult {
      stdout: """
        Move    Asset    Quantity      Posted   Proposed
        recall  USD     3,000,000  10,200,000  7,200,000
        post    CORP-A      3,000           0      3,000

        Group         Limit   Now         After
        CORP   3,000,000.00  0.00  3,000,000.00

        Requirement        10,000,000.00
        Coverage now       10,200,000.00 (102.00%)
        Coverage after     10,200,000.00 (102.00%)
        Yearly cost now    45,900.00
        Yearly cost after  35,400.00
        Yearly saving      10,500.00

        """,
    }
  })
}

test "an empty row hides neither a short account nor a misspelled group" {
  with_tool(() => {
    expect propose_below_empty_row("CORP-A,10200", "CORP-A,1000,0,10,0,yes,CORP") == CommandResult {
      exit_code: 1,
      stderr: "substitute: coverage is already under 102%, at 3,000,000.00 (30.00%)\n",
    }

    expect propose_below_empty_row("USD,10200000", "CORP-A,1000,0,10,20000,yes,CROP")
      == CommandResult {
        exit_code: 2,
        stderr: "substitute: in the inventory, CORP-A is in the group CROP, which the limits lack\n",
      }
  })
}

// The ways that a spreadsheet or an editor leaves a cell empty.
table EmptyCell | text: Str {
  bare          | ""
  spaces        | " \t"
  quoted        | `""`
  quoted_space  | `" "`
}

// A row of `width` empty cells, or as many as the header has. `place` may be above the header.
data EmptyRow { sheet: inputs.Sheet, place: Place, cell: EmptyCell, width: Place? }
type Place = Int where 0 <= it <= 9

const limits_sheet: [u8] = embed "../../sample/limits.csv"

// Writes the sample's sheets, with these rows added.
fn write_sample_with(empty_rows: [EmptyRow], start: Str, line_end: Str) {
  for sheet in inputs.Sheet.all {
    contents = match sheet {
      :positions => positions
      :inventory => inventory
      :limits => limits_sheet
    }

    var rows = contents.utf8_lossy().lines().map(row => Text(row))
    header_width = rows[0].count(",") + 1
    for row in empty_rows.filter(row => row.sheet == sheet) {
      cells = List.filled(row.width else header_width, row.cell.text)
      rows.insert(row.place % (rows.size + 1), cells.join(","))
    }

    write_file("./{sheet.name}", "{start}{rows.join(line_end)}{line_end}")
  }
}

test "empty rows in any sheet change no report, plan file or approval code" (
  empty_rows: List<EmptyRow>,
  has_limits: Bool,
  is_from_excel: Bool,
) {
  with_tool(() => {
    command = "propose positions inventory --requirement 10000000 --account F-1 --target 105"
      + if has_limits { " --limits limits" } else { "" }
    (start, line_end) = if is_from_excel { ("\u{feff}", "\r\n") } else { ("", "\n") }
    write_sample_with([], start, line_end)
    plain = run_command("{command} --out plan")
    write_sample_with(empty_rows, start, line_end)
    expect plain.exit_code == 0 and run_command("{command} --out other") == plain
    expect read_file("other") == read_file("plan")
  })
}

test "a mistake in a sheet is named by its asset, or by its line counting the empty ones" {
  with_tool(() => {
    (posted, rows, why) = each(
      ("GOLD,1\n", "", "GOLD is posted, so it needs a row here"),
      ("", ",,,,,\n\nT,1,100.01,10,50,yes\n", "haircut_percent: must be 0 to 100, on line 5"),
    )

    expect propose_from("USD,1020\n{posted}", "USD,1,0,40,0,yes\n{rows}", "--requirement 1000")
      == CommandResult { exit_code: 2, stderr: "substitute: in the inventory, {why}\n" }
  })
}

test "sheets whose groups don't agree are refused" {
  with_tool(() => {
    rows = "USD,1,0,40,0,yes,\nBOND,1,0,5,2000,yes,CROP\n"
    (limits, why) = each(
      ("CORP,30\n", "in the inventory, BOND is in the group CROP, which the limits lack"),
      ("CROP,30\nCROP,30\n", "in the limits, CROP is listed twice"),
    )

    expect propose_from("USD,1020\n", rows, "--requirement 1000 --out plan", limits)
      == CommandResult { exit_code: 2, stderr: "substitute: {why}\n" }
    expect propose_for("1000 --limits gone").exit_code == 2 and read_file("plan") is none
  })
}

fn mistake_with_limits() -> Text {
  result = propose_for("1000 --limits limits")
  expect result.exit_code == 2 and result.stdout == ""
  result.stderr.trim_prefix("substitute: ").trim_end()
}

test "of several mistakes, the positions' come first, then the inventory's, limits' and groups'" {
  with_tool(() => {
    cash = "USD,1,0,40,0,yes,CROP\n"
    write_file("pos", "asset,quantity\nUSD,1020\nUSD,1\n")
    write_file("inv", "{columns.replace("price", "Price")},group\n{cash}")
    expect mistake_with_limits() == "in the positions, USD is listed twice"

    write_file("pos", "asset,quantity\nUSD,1020\n")
    expect mistake_with_limits()
      == "in the inventory, price: there's no column with this name "
        + "(no field matches 'Price' or 'group'), on line 1"

    header = "{columns},{each("group", "sector")}\n"
    write_file("inv", "{header}{cash}{cash}T,1,0,10,-1,yes,\n")
    expect mistake_with_limits()
      == "in the inventory, available: must be 0 to 1000000000000, on line 4"

    write_file("inv", "{header}{cash}{cash}")
    expect mistake_with_limits() == "in the inventory, USD is listed twice"

    write_file("inv", "{header}{cash}")
    expect mistake_with_limits().ends_with("no such file or folder")

    write_file("limits", "group,max_percent\nCORP,30\nCORP,30\n")
    expect mistake_with_limits() == "in the limits, CORP is listed twice"
  })
}

test "with --limits, the inventory needs one group column, and the limits need each group in it" {
  with_tool(() => {
    (headings, cells, why) = each(
      ("group", "CROP", "USD is in the group CROP, which the limits lack"),
      ("group", "\"\n\"", `USD is in the group \x0a, which the limits lack`),
      (" group,group", "CORP,CORP", "group: appears twice, on line 2"),
      (
        "sector",
        "CORP",
        "group: there's no column with this name (no field matches 'price' or 'haircut_percent' "
          + "or 'funding_bps' or some more), on line 1",
      ),
    )

    write_file("pos", "asset,quantity\nUSD,1020\n")
    write_file("inv", "{columns},{headings}\nUSD,1,0,40,0,yes,{cells}\n")
    write_file("limits", "group,max_percent\nCORP,30\n")
    expect mistake_with_limits() == "in the inventory, {why}"

    write_file("pos", "asset,quantity\nGOLD,1\n")
    expect mistake_with_limits() == "in the inventory, GOLD is posted, so it needs a row here"
  })
}
