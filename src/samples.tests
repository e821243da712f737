// Values that several modules' tests share.
import ./assets { BasisPoints, Quantity, Terms }
import ./plans { AssetId, Line }

// Returns a line for an asset whose units each cover one dollar.
pub fn dollar_line(
  asset: AssetId,
  funding: BasisPoints,
  posted: Quantity = 0,
  available: Quantity = 0,
  proposed: Quantity = 0,
) -> Line {
  Line { asset, terms: Terms { price: 1, haircut: 0, funding }, posted, available, proposed }
}

pub fn ineligible(line: Line) -> Line {
  Line { ..line, terms: Terms { ..line.terms, is_eligible: false } }
}
