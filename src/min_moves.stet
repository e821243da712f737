// Decides which moves are too small to be worth making, and so which assets stay as they are.
import ./assets { Quantity, Requirement }
import ./plans { Line }

// The line moves an eligible asset by less than `amount`. A price has 4 more places than that.
pub spec fn is_small_move(line: Line, amount: Requirement) -> Bool {
  line.terms.is_eligible
    and line.proposed != line.posted
    and (line.proposed - line.posted).abs() * line.terms.price.units < amount.units * 10_000
}

pub spec fn has_no_small_move(set: [Line], amount: Requirement) -> Bool {
  every line in set { not is_small_move(line, amount) }
}

// An ineligible asset can't stay in the set, so its recall is never too small.
fn is_too_small(line: Line, quantity: Quantity, amount: Requirement) -> Bool {
  line.terms.is_eligible
    and quantity != line.posted
    and not line.terms.is_worth((quantity - line.posted).abs(), amount)
}

// `amount` is the least that's worth moving. The lines in `left_out` don't move by any amount.
pub type MinMove {
  pub readonly amount: Requirement,
  pub readonly left_out: Set<Size> = Set(),
  allows_posts: Bool = true,
}

pub fn MinMove.new(amount: Requirement) -> MinMove { MinMove { amount } }

// Returns `quantity` if the line at `at` may move to it, and otherwise what's posted.
pub fn MinMove.allowed(self, at: Size, line: Line, quantity: Quantity) -> Quantity {
  if quantity > line.posted and not @allows_posts { return line.posted }
  if is_too_small(line, quantity, @amount) or @left_out.has(at) { line.posted } else { quantity }
}

pub fn MinMove.is_met_by(self, set: [Line]) -> Bool {
  claim result == has_no_small_move(set, @amount)

  not set.any(line => is_too_small(line, line.proposed, @amount))
}

pub fn MinMove.leave_out_small(edit self, set: [Line]) {
  for at, line in set {
    if is_too_small(line, line.proposed, @amount) { @left_out.add(at) }
  }
}

pub fn MinMove.leave_out_unmoved(edit self, set: [Line]) {
  for at, line in set {
    if line.proposed == line.posted { @left_out.add(at) }
  }
}

pub fn MinMove.leave_out_posts(edit self) { @allows_posts = false }
