// Cuts a path into segments, and shares some ink among them. A path that has too many segments to
// make them all is left to long_path.stet.
part long_path

import ./drop_order { Band }
import ./lines { Node, SourceId, Specks, shortest_length, total_specks }
import ./plane { Vec }

// A straight piece of a path, which is cut into `count` equal segments.
data Piece { start: Vec, end: Vec, count: Int where it >= 1, specks: Specks = 0 }

fn Piece.new(start: Vec, end: Vec, spacing: F64) -> Piece {
  // Rounding the quotient up would give one too many where it's whole but for an error, as in
  // 21 / 1.4.
  length = distance(start, end)
  whole = (length / spacing).to_int(0) else panic("the ranges allow at most 3e18 segments")
  Piece {
    start,
    end,
    count: if whole > 0 and length / F64(whole) <= spacing { whole } else { whole + 1 },
  }
}

// Unlike a vector's `length`, this is never 0 for two different positions.
fn distance(a: Vec, b: Vec) -> F64 { (b.x - a.x).hypot(b.y - a.y) }

fn Piece.length(self) -> F64 { distance(@start, @end) }

// Where the piece has got to after some of its segments.
fn Piece.position_after(self, segments: Int) -> Vec {
  if segments == @count { @end } else { @start + (@end - @start) * F64(segments) / F64(@count) }
}

// How much ink those segments hold. Rounding this total, and not each share, loses none.
fn Piece.specks_after(self, segments: Int) -> Int {
  @specks.mul_div(segments, @count, :floor) else panic("it's a part of the piece's ink")
}

// The node that ends one of the piece's segments.
fn Piece.node(self, segment: Int, source: SourceId) -> Node {
  claim if segment >= 0 and @specks >= @count { result.specks > 0 }

  specks = @specks_after(segment + 1) - @specks_after(segment)
  Node { position: @position_after(segment + 1), age: 0.0, specks, source }
}

// How many segments a path is cut into.
pub spec fn segments_along(path: [Vec], spacing: F64) -> Int {
  range_list(1, path.size).sum(at => segments_between(path[at - 1], path[at], spacing))
}

spec fn segments_between(a: Vec, b: Vec, spacing: F64) -> Int {
  opaque
  if b == a { return 0 }
  length = (b.x - a.x).hypot(b.y - a.y)
  whole = (length / spacing).to_int(0) else 0
  if whole > 0 and length / F64(whole) <= spacing { whole } else { whole + 1 }
}

// Whether this is all new smoke with this id, that's joined to nothing before it, and to no source.
pub spec fn is_fresh(nodes: [Node], id: SourceId) -> Bool {
  every at, node in nodes {
    node.age == 0.0 and node.source == id and not node.is_head and if at == 0 { node.specks == 0 }
  }
}

// Whether these are just so many segments, with just this ink. If there's a speck for each, they're
// one unbroken line.
pub spec fn is_shared_exactly(nodes: [Node], segments: Int, specks: Int) -> Bool {
  nodes.size == segments + 1
    and total_specks(nodes) == specks
    and if specks >= segments {
      every at in 1..nodes.size { nodes[at].specks > 0 }
    }
}

// Returns a line of fresh smoke along a path, which has to have two different positions. If
// it has more than `most` segments, only that many of the densest are made.
pub fn line_along(
  path: [Vec],
  specks: Specks,
  spacing: F64,
  source: SourceId,
  most: Int,
) -> List<Node> {
  claim is_fresh(result, source)
  claim if segments_along(path, spacing) <= most {
    is_shared_exactly(result, segments_along(path, spacing), specks)
  }

  var pieces = pieces_of(path, spacing)
  share(specks, edit pieces)
  if segment_count(pieces) <= most { return whole_line(pieces, source) }
  densest_line(pieces, spacing, source, most)
}

fn pieces_of(path: [Vec], spacing: F64) -> List<Piece> {
  claim result.sum(piece => piece.count) == segments_along(path, spacing)

  var pieces = List<Piece>()
  for i in 1..path.size {
    if path[i] != path[i - 1] { pieces.push(Piece(path[i - 1], path[i], spacing)) }
  }

  pieces
}

fn segment_count(pieces: [Piece]) -> i128 { pieces.sum(piece => i128(piece.count)) }

// Shares the ink by length. A segment with none would break the line, so each gets at least a
// speck, if there are enough to go round.
fn share(specks: Specks, edit pieces: [Piece]) {
  require not pieces.is_empty()

  claim pieces.sum(piece => piece.specks) == specks
  claim pieces.sum(piece => piece.count) == (old pieces).sum(piece => piece.count)
  claim if specks >= pieces.sum(piece => piece.count) {
    every piece in pieces { piece.specks >= piece.count }
  }

  length = pieces.sum(Piece.length)
  segments = segment_count(pieces)
  least = if segments <= specks { 1 } else { 0 }
  var covered = 0.0, given = 0, reserved = Int(segments * least)
  for at in 0..pieces.size {
    invariant given == pieces[..at].sum(piece => piece.specks)
    invariant reserved == if least == 1 { pieces[at..].sum(piece => piece.count) } else { 0 }
    invariant given + reserved <= specks
    invariant if least == 1 {
      every piece in pieces[..at] { piece.specks >= piece.count }
    }

    covered += pieces[at].length()
    reserved -= pieces[at].count * least
    fair = (F64(specks) * (covered / length)).round().to_int() else panic("it's a part of the ink")
    due = if at + 1 == pieces.size {
      specks
    } else {
      fair.clamp(given + pieces[at].count * least, specks - reserved)
    }

    pieces[at].specks = due - given
    given = due
  }
}

fn whole_line(pieces: [Piece], source: SourceId) -> List<Node> {
  claim total_specks(result) == pieces.sum(piece => piece.specks)
  claim result.size == pieces.sum(piece => piece.count) + 1 and is_fresh(result, source)
  claim if every piece in pieces { piece.specks >= piece.count } {
    every at in 1..result.size { result[at].specks > 0 }
  }

  var nodes: List<Node> = [Node { position: pieces[0].start, age: 0.0, specks: 0, source }]
  for at, piece in pieces {
    invariant total_specks(nodes) == pieces[..at].sum(each => each.specks)

    for segment in 0..piece.count {
      invariant total_specks(nodes)
        == pieces[..at].sum(each => each.specks) + segment * piece.specks / piece.count

      nodes.push(piece.node(segment, source))
    }
  }

  nodes
}
