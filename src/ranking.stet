// Ranks the units that could be in a set by what their coverage costs.
import ./assets { Quantity }
import ./plans { Line }

// Part of one line's units: those that bring its proposed quantity from `above` up to `up_to`.
// `rate` is the cost of the coverage that they add. Only a last unit may go over a group's limit.
pub data Tranche {
  line: Size,
  above: Quantity,
  up_to: Quantity,
  rate: i128,
  is_last_unit: Bool = false,
}

// Returns a key that orders lines by the cost of a dollar of coverage, in which the price cancels
// out. Two different ratios differ by at least 1 in 10^8, so scaling by that keeps them apart.
fn unit_cost(line: Line) -> Int {
  require line.terms.counted_share() > 0

  line.terms.funding.units * 100_000_000 / line.terms.counted_share()
}

// Each line that counts has a tranche that starts from nothing, and no other line has any.
pub spec fn are_tranches_of(tranches: [Tranche], lines: [Line]) -> Bool {
  every tranche in tranches {
    tranche.line < lines.size
      and lines[tranche.line].terms.counts()
      and tranche.above <= lines[tranche.line].posted
  }
    and every at, line in lines {
      not line.terms.counts()
        or any tranche in tranches { tranche.line == at and tranche.above == 0 }
    }
}

// Among equally cheap units, those that are already posted come first.
pub fn tranches_by_cost(lines: [Line]) -> List<Tranche> {
  claim are_tranches_of(result, lines)

  var posted = List<Tranche>(), idle = List<Tranche>()
  for at, line in lines {
    if not line.terms.counts() { continue }
    rate = unit_cost(line)
    posted.push(Tranche { line: at, above: 0, up_to: line.posted, rate })
    idle.push(Tranche { line: at, above: line.posted, up_to: line.posted + line.available, rate })
  }

  var tranches = posted + idle
  tranches.sort_by_int(tranche => Int(tranche.rate))
  tranches
}
