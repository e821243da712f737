// Reads the analyst's two sheets, and joins them into the lines that a plan is chosen from.
import csv
import ./assets { BasisPoints, Percent, Price, Quantity, Terms }
import ./plans { AssetId, Line, Lines }

data PositionRow is csv.Csv { asset: AssetId, quantity: Quantity }

data InventoryRow is csv.Csv {
  asset: AssetId,
  price: Price,
  haircut_percent: Percent,
  funding_bps: BasisPoints,
  available: Quantity,
  eligible: Bool,
}

pub type Sheet = positions | inventory
pub data BadSheet { sheet: Sheet, problem: Text }

const options = csv.RecordOptions { trim_cells: true }

// Returns a line for each row of the inventory, which proposes what's posted now.
pub fn read_lines(positions_csv: Str, inventory_csv: Str) -> Lines {
  var positions = read_positions(positions_csv)
  rows = csv.decode<InventoryRow>(inventory_csv, ',', options) catch e {
    fail BadSheet { sheet: :inventory, problem: "{e}" }
  }

  var lines = List<Line>(), listed = Set<Text>()
  for row in rows {
    if listed.has(row.asset) { fail bad_row(:inventory, row.asset, "is listed twice") }
    listed.add(row.asset)

    posted = positions.swap_remove(row.asset) else 0
    if posted + row.available > assets.max_quantity {
      fail bad_row(:inventory, row.asset, "has more than a trillion units, with what's posted")
    }

    terms = Terms {
      price: row.price,
      haircut: row.haircut_percent,
      funding: row.funding_bps,
      is_eligible: row.eligible,
    }

    lines.push(Line { asset: row.asset, terms, posted, available: row.available, proposed: posted })
  }

  // Without its terms, neither the coverage nor the cost of what's posted would be known.
  for asset, quantity in positions {
    if quantity > 0 {
      fail bad_row(:inventory, asset, "is posted, so it needs a row here")
    }
  }

  Lines.of(lines) else fail BadSheet { sheet: :inventory, problem: "it has over a million rows" }
}

fn read_positions(text: Str) -> Map<Text, Quantity> {
  rows = csv.decode<PositionRow>(text, ',', options) catch e {
    fail BadSheet { sheet: :positions, problem: "{e}" }
  }

  var positions = Map<Text, Quantity>()
  for row in rows {
    if positions.has(row.asset) { fail bad_row(:positions, row.asset, "is listed twice") }
    positions[row.asset] = row.quantity
  }

  positions
}

fn bad_row(sheet: Sheet, asset: Str, problem: Str) -> BadSheet {
  BadSheet { sheet, problem: "{asset} {problem}" }
}
