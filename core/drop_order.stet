// The order in which segments go, when there's no room for them all.
//
// The faintest go first. But rounding makes an even line's densities differ a little, and if the
// very faintest of its segments went first, the line would be left in scraps. So a narrow band is
// put round the *marginal* density, at which the room runs out, and then:
//
// 1. The segments that are fainter than the band all go.
// 2. Those within it count as even. They go one by one until the rest fit: the oldest first, and at
//    equal ages the earliest in the list.
// 3. Those that are brighter all stay.
//
// budget.stet drops a scene's smoke in this order. long_path.stet follows it too, to choose which
// segments to make of a path that has far too many.

pub data Band { low: F64, high: F64 }

// A band reaches this far to either side, so that it spans less than a thousandth.
const least_reach = 1.0003
const most_reach = 1.00049

// A band's ends lie in gaps between the other densities, since an even line that lay across an end
// would be left in scraps too.
pub fn Band.around(marginal: F64, densities: [F64]) -> Band {
  claim if marginal > 0.0 {
    0.0 < result.low <= marginal <= result.high <= result.low * 1.001
  }

  low = middle_of_widest_gap(densities, marginal / most_reach, marginal / least_reach)
  high = middle_of_widest_gap(densities, marginal * least_reach, marginal * most_reach)

  // Only at the very ends of a float's range is there no room for a band.
  if 0.0 < low <= marginal <= high <= low * 1.001 { return Band { low, high } }
  Band { low: marginal, high: marginal }
}

fn middle_of_widest_gap(densities: [F64], from: F64, to: F64) -> F64 {
  marks = (densities.filter(density => from < density < to) + [from, to]).sorted()
  gaps = List.filled_by(marks.size - 1, at => (marks[at], marks[at + 1] - marks[at]))
  (start, width) = gaps.max_by(gap => gap.1) else panic("there are two marks at least")
  start + width / 2.0
}

pub type Standing = fainter | even | brighter

pub fn Band.standing(self, density: F64) -> Standing {
  if density > @high { :brighter } else if density >= @low { :even } else { :fainter }
}

// The rank of the segments that all stay. Those that all go have a rank of 0.
pub const top_rank = Int.max_value()

// Segments go from the lowest rank up, and at equal ranks in the list's order.
pub fn Band.rank(self, density: F64, age: F64) -> Int {
  match @standing(density) {
    :fainter => 0
    // Counting down from just under the top puts the oldest lowest. No level is so high that this
    // gets to 0.
    :even => top_rank - 1 - level(age)
    :brighter => top_rank
  }
}

// Returns a whole number that's in the same order as the amounts, and 0 for none, or for a NaN.
//
// A positive float's bits are its exponent and then its fraction, so read as a whole number they
// grow as it does. `ordered_bits` is that number with the top bit set, which is taken off here.
pub fn level(amount: F64) -> Int {
  if amount > 0.0 { Int(amount.ordered_bits() - (1 << 63)) } else { 0 }
}
