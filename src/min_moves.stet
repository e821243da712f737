// Decides which moves are too small to be worth making. With no minimum, none is.
import ./assets { MinMove, Quantity }
import ./plans { Line }

// The line moves an eligible asset by less than the minimum. A price has 4 more places than that.
pub spec fn is_small_move(line: Line, min_move: MinMove?) -> Bool {
  min_move is some(least)
    and line.terms.is_eligible
    and line.proposed != line.posted
    and (line.proposed - line.posted).abs() * line.terms.price.units < least.units * 10_000
}

pub spec fn has_no_small_move(set: [Line], min_move: MinMove?) -> Bool {
  every line in set { not is_small_move(line, min_move) }
}

// An ineligible asset can't stay in the set, so its recall is never too small.
pub fn is_too_small(line: Line, quantity: Quantity, min_move: MinMove?) -> Bool {
  min_move is some(least)
    and line.terms.is_eligible
    and quantity != line.posted
    and not line.terms.is_worth((quantity - line.posted).abs(), least)
}

pub fn is_met_by(set: [Line], min_move: MinMove?) -> Bool {
  claim result == has_no_small_move(set, min_move)

  not set.any(line => is_too_small(line, line.proposed, min_move))
}
