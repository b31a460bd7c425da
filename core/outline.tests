import ./fixtures { circle }
import ./layout { Layout }

fn radians(pieces: [Arc]) -> F64 { pieces.sum(piece => piece.end - piece.start) }

test "two circles through each other's centers each show two thirds of a rim" {
  outline = Outline([circle(0.0, 0.0, 10.0), circle(10.0, 0.0, 10.0)])
  expect radians(outline.pieces()).is_near(tau * 4.0 / 3.0, 1e-9)
  expect outline.crease_distance(vec2(5.0, 0.0)).is_near((0.75).sqrt(), 1e-9)
}

test "pieces are short at a crease, and long far from one" {
  pieces = Outline([circle(0.0, 0.0, 10.0), circle(10.0, 0.0, 10.0)]).pieces()
  expect pieces.size < 32 and radians(pieces[..1]) < 0.02
  expect pieces.any(piece => radians([piece]) > 0.4)
    and pieces.all(piece => radians([piece]) <= 0.5)
}

test "a huge circle needs few pieces, however tiny the one on its rim" {
  expect Outline([circle(0.0, 0.0, 1e9), circle(0.0, 1e9, each(1.0, 1e-9))]).pieces().size < 100
}

type Circles = List<(i8, i8, u8)> where it.size <= 6

test "a place on a rim is on one piece if it's bare, and on none if it's covered" (spots: Circles) {
  circles = Layout(spots.map(((x, y, radius)) => circle(F64(x), F64(y), F64(radius) + 1.0))).shown()
  pieces = Outline(circles).pieces()
  for each in circles {
    for n in 0..40 {
      angle = F64(n) * 0.157 - 3.1
      is_bare = not circles.any(other => other != each and other.covers(on_rim(each, angle)))
      count = pieces.count(piece => {
        piece.circle == each and [angle, angle + tau].any(turn => piece.start <= turn < piece.end)
      })

      expect count == if is_bare { 1 } else { 0 }
    }
  }
}
