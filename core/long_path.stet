// Makes just the densest segments of a very long path.
//
// A path can have more segments than any memory holds, and the budget would drop nearly all of
// them. So those are never made. They're chosen by the order in drop_order.stet, but a tier at a
// time, so that the work doesn't grow with them. All are of one age, so even ones go from the
// start.
part of path

// Rounding and obstacles change a segment's density once it's made. So this many are made beyond
// the budget, which then has the last word.
const spare_segments = 100_000

// The most segments that are made of one path.
pub fn most_segments(budget: Size) -> Int { budget + spare_segments }

// A line of just so many of the pieces' segments. It breaks where any are left out.
fn densest_line(pieces: [Piece], spacing: F64, source: SourceId, most: Int) -> List<Node> {
  claim is_fresh(result, source)

  var nodes = List<Node>()
  for (at, segment) in densest_segments(pieces, spacing, most) {
    start = pieces[at].position_after(segment)
    if nodes.last()?.position != start {
      nodes.push(Node { position: start, age: 0.0, specks: 0, source })
    }

    nodes.push(pieces[at].node(segment, source))
  }

  nodes
}

// The segments of one piece that hold the same ink. Each piece has two tiers, since the specks that
// are left over from equal shares go to some of its segments, which are the rich ones.
data Tier { piece: Size, is_rich: Bool, count: Int, density: F64 }

// Returns the piece and the place in it of each of the densest segments, in the path's order.
fn densest_segments(pieces: [Piece], spacing: F64, most: Int) -> List<(Size, Int)> {
  tiers = tiers_of(pieces, spacing)
  band = Band.around(marginal_density(tiers, most), tiers.map(tier => tier.density))
  brighter = tiers.filter(tier => band.standing(tier.density) is :brighter)
  chosen = brighter.flat_map(tier => tier.last(most, pieces))

  // The even ones fill what's left, from the path's end. A piece's two tiers are mingled, so both
  // are taken before the search stops.
  room = most - chosen.size
  var even = List<(Size, Int)>()
  for tier in reverse tiers {
    if even.size >= room and even.last()?.0 != tier.piece { break }
    if band.standing(tier.density) is :even { even.extend(tier.last(room, pieces)) }
  }

  (chosen + even.sorted().last_items(room)).sorted()
}

fn tiers_of(pieces: [Piece], spacing: F64) -> List<Tier> {
  var tiers = List<Tier>()
  for at, piece in pieces {
    (specks, rich) = (piece.specks / piece.count, piece.specks % piece.count)
    length = max(piece.length() / F64(piece.count), shortest_length(spacing))
    tiers.push(Tier { piece: at, is_rich: true, count: rich, density: F64(specks + 1) / length })
    if specks > 0 {
      count = piece.count - rich
      tiers.push(Tier { piece: at, is_rich: false, count, density: F64(specks) / length })
    }
  }

  tiers
}

// The density at which room for so many segments runs out, or else the faintest.
fn marginal_density(tiers: [Tier], most: Int) -> F64 {
  var marginal = 0.0, count = 0
  for tier in tiers.sorted_by(tier => -tier.density) {
    (marginal, count) = (tier.density, count + tier.count)
    if count > most { break }
  }

  marginal
}

// The piece and the place in it of the tier's last few segments.
fn Tier.last(self, most: Int, pieces: [Piece]) -> List<(Size, Int)> {
  count = min(@count, most)
  List.filled_by(count, i => (@piece, @segment(@count - count + i, pieces[@piece])))
}

// Where one of the tier's segments is in its piece, as `Piece.specks_after` spreads them.
fn Tier.segment(self, nth: Int, piece: Piece) -> Int {
  if @is_rich {
    (piece.count.mul_div(nth + 1, @count, :ceiling) else panic("it's in the piece")) - 1
  } else {
    piece.count.mul_div(nth, @count, :floor) else panic("it's in the piece")
  }
}
