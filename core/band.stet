// Which densities are so near to one another that they count as even.
//
// Rounding makes an even line's densities differ a little. If the very faintest of its segments
// went first, the line would be left in scraps.

pub data Band { low: F64, high: F64 }

// A band reaches this far to either side, so that it spans less than a thousandth.
const least_reach = 1.0003
const most_reach = 1.00049

// Returns the band round the density at which the room runs out. Its ends lie in gaps between the
// other densities, since an even line that lay across an end would be left in scraps too.
pub fn Band.around(edge: F64, densities: [F64]) -> Band {
  claim if edge > 0.0 {
    0.0 < result.low <= edge <= result.high <= result.low * 1.001
  }

  low = middle_of_widest_gap(densities, edge / most_reach, edge / least_reach)
  high = middle_of_widest_gap(densities, edge * least_reach, edge * most_reach)

  // Only at the very ends of a float's range is there no room for a band.
  if 0.0 < low <= edge <= high <= low * 1.001 { return Band { low, high } }
  Band { low: edge, high: edge }
}

fn middle_of_widest_gap(densities: [F64], from: F64, to: F64) -> F64 {
  marks = (densities.filter(density => from < density < to) + [from, to]).sorted()
  gaps = List.filled_by(marks.size - 1, at => (marks[at], marks[at + 1] - marks[at]))
  (start, width) = gaps.max_by(gap => gap.1) else panic("there are two marks at least")
  start + width / 2.0
}
