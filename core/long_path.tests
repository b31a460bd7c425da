import vectors { vec2 }

// The start, end and ink of each segment that has any.
fn segments_of(nodes: [Node]) -> List<(Vec, Vec, Int)> {
  List
    .filled_by(nodes.size, i => i)
    .filter(i => nodes[i].specks > 0)
    .map(i => (nodes[i - 1].position, nodes[i].position, Int(nodes[i].specks)))
}

fn density_of(segment: (Vec, Vec, Int)) -> F64 {
  F64(segment.2) / max(segment.1.x - segment.0.x, 0.004)
}

// Each piece has up to 20 segments. Their length is a power of two, so no density is rounded.
type Strides = List<(u8, u8)> where 1 <= it.size <= 6

test "making only the densest segments is the same as making all, and dropping the faintest" (
  strides: Strides,
  amount: u32,
  shift: u8,
  room: u8,
) {
  var path: List<Vec> = [Vec.zero()]
  for (count, halvings) in strides {
    length = if halvings % 2 == 0 { F64(count % 20 + 1) * 4.0 } else { (0.5).powi(halvings % 16) }
    path.push(path[path.size - 1] + vec2(length, 0.0))
  }

  specks = Int(amount) >> (shift % 32)
  all = segments_of(line(path, specks))
  most = Int(room) % (all.size + 2)
  made = segments_of(line(path, specks, most: most))
  expect made.size == min(most, all.size) and made == all.filter(segment => made.has(segment))

  // One only goes in place of another that's as dense if it's the earlier, and all but even with
  // it.
  for goes in all.filter(segment => not made.has(segment)) {
    for stays in made {
      slack = if goes.0.x < stays.0.x { 1.001 } else { 1.0 }
      expect density_of(goes) < density_of(stays) * slack
    }
  }
}

test "of an even line that has too many segments, it's the last that are made" (
  corners: Corners,
  shade: u16,
  room: u8,
) {
  path = [vec2(0.5, 0.0), Vec.zero()] + corners.map(((x, y)) => vec2(F64(x), F64(y)))
  specks = (Int(shade) + 1) * 1_000_000_007
  expect segments_of(line(path, specks, most: Int(room)))
    == segments_of(line(path, specks)).last_items(Int(room))
}
