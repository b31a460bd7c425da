// Cuts a path into segments, and shares some ink among them.
import ./lines { Node, SourceId, Specks, total_specks }
import ./plane { Vec }

// A straight piece of a path, which is cut into `count` equal segments.
data Piece { start: Vec, end: Vec, count: Int where it >= 1, specks: Specks = 0 }

fn Piece.new(start: Vec, end: Vec, spacing: F64) -> Piece {
  count = (distance(start, end) / spacing).ceil().to_int(0)
    else panic("the ranges allow at most 3e18 segments")

  // Dividing a tiny length can round it to 0.
  Piece { start, end, count: max(count, 1) }
}

// Unlike a vector's `length`, this is never 0 for two different positions.
fn distance(a: Vec, b: Vec) -> F64 { (b.x - a.x).hypot(b.y - a.y) }

fn Piece.length(self) -> F64 { distance(@start, @end) }

// Where the piece has got to after some of its segments.
fn Piece.position_after(self, segments: Int) -> Vec {
  if segments == @count { @end } else { @start + (@end - @start) * F64(segments) / F64(@count) }
}

// How much ink those segments hold. Rounding this total, and not each share, loses none.
fn Piece.specks_after(self, segments: Int) -> Int {
  @specks.mul_div(segments, @count, :floor) else panic("it's a part of the piece's ink")
}

// The node that ends one of the piece's segments.
fn Piece.node(self, segment: Int, source: SourceId) -> Node {
  specks = @specks_after(segment + 1) - @specks_after(segment)
  Node { position: @position_after(segment + 1), age: 0.0, specks, source }
}

// Returns a line of fresh smoke along a path, which has to have two different positions.
pub fn line_along(path: [Vec], specks: Specks, spacing: F64, source: SourceId) -> List<Node> {
  var pieces = pieces_of(path, spacing)
  share(specks, edit pieces)
  whole_line(pieces, source)
}

fn pieces_of(path: [Vec], spacing: F64) -> List<Piece> {
  var pieces = List<Piece>()
  for i in 1..path.size {
    if path[i] != path[i - 1] { pieces.push(Piece(path[i - 1], path[i], spacing)) }
  }

  pieces
}

fn segment_count(pieces: [Piece]) -> i128 { pieces.sum(piece => i128(piece.count)) }

// Shares the ink by length. A segment with none would break the line, so each gets at least a
// speck, if there are enough to go round.
fn share(specks: Specks, edit pieces: [Piece]) {
  require not pieces.is_empty()

  claim pieces.sum(piece => piece.specks) == specks

  length = pieces.sum(Piece.length)
  segments = segment_count(pieces)
  least = if segments <= specks { 1 } else { 0 }
  var covered = 0.0, given = 0, reserved = Int(segments * least)
  for at in 0..pieces.size {
    covered += pieces[at].length()
    reserved -= pieces[at].count * least
    fair = (F64(specks) * (covered / length)).round().to_int() else panic("it's a part of the ink")
    due = if at + 1 == pieces.size {
      specks
    } else {
      fair.clamp(given + pieces[at].count * least, specks - reserved)
    }

    pieces[at].specks = due - given
    given = due
  }
}

fn whole_line(pieces: [Piece], source: SourceId) -> List<Node> {
  claim total_specks(result) == pieces.sum(piece => piece.specks)

  var nodes: List<Node> = [Node { position: pieces[0].start, age: 0.0, specks: 0, source }]
  for piece in pieces {
    for segment in 0..piece.count { nodes.push(piece.node(segment, source)) }
  }

  nodes
}
