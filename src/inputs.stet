// Reads the analyst's sheets, and joins them into the lines that a plan is chosen from.
import csv
import ./assets { BasisPoints, MaxPercent, Percent, Price, Quantity, Requirement, Terms }
import ./groups { Group, Limits }
import ./plans { AssetId, Line, Lines }

data PositionRow is csv.Csv { asset: AssetId, quantity: Quantity }

data InventoryRow is csv.Csv {
  asset: AssetId,
  price: Price,
  haircut_percent: Percent,
  funding_bps: BasisPoints,
  available: Quantity,
  eligible: Bool,
}

// The inventory's row as it's read with limits. Without them, the group column isn't looked at. The
// columns are repeated because `format.Flat` takes much longer to read.
data GroupedRow is csv.Csv {
  asset: AssetId,
  price: Price,
  haircut_percent: Percent,
  funding_bps: BasisPoints,
  available: Quantity,
  eligible: Bool,
  group: Text?,
}

fn GroupedRow.ungrouped(self) -> InventoryRow {
  claim result.asset == @asset
    and result.price == @price
    and result.haircut_percent == @haircut_percent
    and result.funding_bps == @funding_bps
    and result.available == @available
    and result.eligible == @eligible

  GroupedRow { asset, price, haircut_percent, funding_bps, available, eligible, .. } = self
  InventoryRow { asset, price, haircut_percent, funding_bps, available, eligible }
}

data LimitRow is csv.Csv { group: Group, max_percent: MaxPercent }

pub type Sheet = positions | inventory | limits
pub data BadSheet { sheet: Sheet, problem: Text }

fn decode_rows<T: csv.Csv + Owned>(sheet: Sheet, text: Str) -> List<T> {
  csv.decode<T>(blank_empty_rows(text), ',', csv.RecordOptions { trim_cells: true }) catch e {
    fail BadSheet { sheet, problem: "{e}" }
  }
}

// What `trim_cells` removes.
const padding = ascii_set(" \t")

// The CSV library skips every blank line, but only some rows of empty cells. So this makes each
// such row a blank line, which keeps the line numbers in messages right.
fn blank_empty_rows(sheet: Str) -> Text {
  var text = "", is_in_quotes = false
  for line in sheet.trim_prefix("\u{feff}").split('\n') {
    if is_in_quotes or not line.split(',').all(is_empty_cell) { text.add(line) }
    text.push('\n')
    if line.count(`"`) % 2 == 1 { is_in_quotes = not is_in_quotes }
  }

  text
}

fn is_empty_cell(cell: Str) -> Bool {
  quoted = cell.trim().strip_prefix(`"`) else return cell.is_blank()
  quoted.strip_suffix(`"`) is some(inside) and inside.is_blank()
}

spec fn is_from_row(line: Line, row: InventoryRow) -> Bool {
  line.asset == row.asset
    and line.terms.price == row.price
    and line.terms.haircut == row.haircut_percent
    and line.terms.funding == row.funding_bps
    and line.terms.is_eligible == row.eligible
    and line.available == row.available
}

// What the positions sheet says is posted of an asset.
spec fn total_posted(positions: [PositionRow], asset: Str) -> Int {
  positions.sum(position => if position.asset == asset { position.quantity } else { 0 })
}

// The lines say what the sheets say, and leave out nothing that's posted.
spec fn is_from_sheets(lines: [Line], positions: [PositionRow], inventory: [InventoryRow]) -> Bool {
  lines.size == inventory.size
    and every at, line in lines { is_from_row(line, inventory[at]) }
    and every line in lines { line.posted == total_posted(positions, line.asset) }
    and every asset: Text {
      total_posted(positions, asset) == 0 or any line in lines { line.asset == asset }
    }
}

// Returns a line for each row of the inventory, which proposes what's posted now and has no group.
pub fn read_lines(positions_csv: Str, inventory_csv: Str) -> Lines {
  claim if succeeds {
    is_from_sheets(
      result,
      decode_rows<PositionRow>(:positions, positions_csv),
      decode_rows<InventoryRow>(:inventory, inventory_csv),
    )
  }

  claim if succeeds {
    every line in result { line.group is none }
  }

  positions = read_positions(positions_csv)
  join(positions, decode_rows<InventoryRow>(:inventory, inventory_csv))
}

// Like `read_lines`, but puts each line in its row's group, which has to be in the limits.
pub fn read_grouped_lines(positions_csv: Str, inventory_csv: Str, limits: Limits) -> Lines {
  claim if succeeds
      and decode_rows<PositionRow>(:positions, positions_csv) returns positions
      and decode_rows<GroupedRow>(:inventory, inventory_csv) returns rows {
    is_from_sheets(result, positions, rows.map(row => row.ungrouped()))
      and every at, line in result { line.group == rows[at].group }
  }

  if not has_each_column<GroupedRow>(inventory_csv) { report_columns(positions_csv, inventory_csv) }

  posted = read_positions(positions_csv)
  join_grouped(posted, decode_rows<GroupedRow>(:inventory, inventory_csv), limits)
}

// A group is looked for in the limits only once the rows have no other mistake.
fn join_grouped(positions: Map<Text, Quantity>, rows: [GroupedRow], limits: Limits) -> Lines {
  claim if succeeds {
    is_joined(result, positions, rows.map(row => row.ungrouped()))
      and every at, line in result { line.group == rows[at].group }
  }

  var lines = join(positions, rows.map(row => row.ungrouped()))
  for at, edit line in lines {
    invariant every i in 0..at { lines[i].group == rows[i].group }

    line.group = known_group(rows[at], limits)
  }

  lines
}

fn known_group(row: GroupedRow, limits: Limits) -> Group? {
  name = try row.group
  if Group.of(name) is some(group) and limits.has(group) { return group }
  fail bad_row(:inventory, row.asset, "is in the group {name}, which the limits lack")
}

// Says whether the sheet's header names each of T's columns just once. It reads no further.
fn has_each_column<T: csv.Csv>(text: Str) -> Bool {
  var reader = csv.reader(text, ',')
  while (reader.next() catch _ { false }) {
    if reader.row.all(cell => cell.is_blank()) { continue }
    return csv.column_names<T>()
      .all(name => reader.row.count(cell => cell.trim_chars(padding) == name) == 1)
  }

  false
}

data GroupColumn is csv.Csv { asset: AssetId, group: Text? }

// Fails with the first mistake in sheets whose inventory lacks a column or repeats one. A mistake
// in the group column comes last, and any other is worded just as it is without limits.
fn report_columns(positions_csv: Str, inventory_csv: Str) {
  _ = read_lines(positions_csv, inventory_csv)
  _ = decode_rows<GroupColumn>(:inventory, inventory_csv)
}

spec fn is_joined(lines: [Line], positions: Map<Text, Quantity>, rows: [InventoryRow]) -> Bool {
  lines.size == rows.size
    and every at, line in lines { is_from_row(line, rows[at]) }
    and every line in lines { line.posted == (positions.get(line.asset) else 0) }
    and every asset, quantity in positions {
      quantity == 0 or any line in lines { line.asset == asset }
    }
}

fn join(positions: Map<Text, Quantity>, rows: [InventoryRow]) -> Lines {
  claim if succeeds {
    is_joined(result, positions, rows) and every line in result { line.group is none }
  }

  var lines = List<Line>(), listed = Set<Text>()
  for row in rows {
    // This is how the check after the loop shows that nothing posted is left out.
    invariant every asset: Text {
      listed.has(asset) == any line in lines { line.asset == asset }
    }

    if listed.has(row.asset) { fail bad_row(:inventory, row.asset, "is listed twice") }
    listed.add(row.asset)

    posted = positions.get(row.asset) else 0
    if posted + row.available > assets.max_quantity {
      fail bad_row(:inventory, row.asset, "has more than a trillion units, with what's posted")
    }

    terms = Terms {
      price: row.price,
      haircut: row.haircut_percent,
      funding: row.funding_bps,
      is_eligible: row.eligible,
    }

    lines.push(Line { asset: row.asset, terms, posted, available: row.available, proposed: posted })
  }

  // Without its terms, neither the coverage nor the cost of what's posted would be known.
  for asset, quantity in positions {
    if quantity > 0 and not listed.has(asset) {
      fail bad_row(:inventory, asset, "is posted, so it needs a row here")
    }
  }

  Lines.of(lines) else fail BadSheet { sheet: :inventory, problem: "it has over a million rows" }
}

// Returns each group's limit as an amount, in the sheet's order.
pub fn read_limits(text: Str, requirement: Requirement) -> Limits {
  claim if succeeds and decode_rows<LimitRow>(:limits, text) returns rows {
    result.size == rows.size and every row in rows {
      result.get(row.group) == assets.limit_amount(requirement, row.max_percent)
    }
  }

  rows = decode_rows<LimitRow>(:limits, text)
  var limits = Limits()
  for row in rows {
    if limits.has(row.group) { fail bad_row(:limits, row.group, "is listed twice") }
    limits[row.group] = assets.limit_amount(requirement, row.max_percent)
  }

  limits
}

fn read_positions(text: Str) -> Map<Text, Quantity> {
  claim if succeeds and decode_rows<PositionRow>(:positions, text) returns rows {
    every asset: Text { (result.get(asset) else 0) == total_posted(rows, asset) }
  }

  rows = decode_rows<PositionRow>(:positions, text)
  var positions = Map<Text, Quantity>()
  for at, row in rows {
    invariant every asset: Text {
      (positions.get(asset) else 0) == total_posted(rows[..at], asset)
    }

    if positions.has(row.asset) { fail bad_row(:positions, row.asset, "is listed twice") }
    positions[row.asset] = row.quantity
  }

  positions
}

fn bad_row(sheet: Sheet, name: Str, problem: Str) -> BadSheet {
  BadSheet { sheet, problem: "{name} {problem}" }
}
