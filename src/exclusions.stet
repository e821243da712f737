// The moves that a search has ruled out so far, because they led to a set with a small move.
import ./assets { MinMove, Quantity }
import ./min_moves
import ./plans { Line }

// The `lines`, by their positions, don't move by any amount.
pub type Exclusions { pub readonly lines: Set<Size> = Set(), has_all_posts: Bool = false }

pub fn Exclusions.new() -> Exclusions { Exclusions {} }

pub fn Exclusions.has_move(self, at: Size, line: Line, quantity: Quantity) -> Bool {
  (@has_all_posts and quantity > line.posted) or @lines.has(at)
}

pub fn Exclusions.add_small(edit self, set: [Line], min_move: MinMove?) {
  for at, line in set {
    if min_moves.is_too_small(line, line.proposed, min_move) { @lines.add(at) }
  }
}

pub fn Exclusions.add_unmoved(edit self, set: [Line]) {
  for at, line in set {
    if line.proposed == line.posted { @lines.add(at) }
  }
}

pub fn Exclusions.add_all_posts(edit self) { @has_all_posts = true }
