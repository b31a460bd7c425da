// How the obstacles lie against one another. It's worked out once, when they're set.
import ./obstacles { Obstacle }

pub type Layout {
  // Just as the caller gave them. Things are kept out of all of these.
  pub readonly obstacles: List<Obstacle>,
  // Those that the air meets, so none is repeated or lies inside another.
  pub readonly circles: List<Obstacle>,
}

pub fn Layout.new(obstacles: [Obstacle]) -> Layout {
  claim identical(result.obstacles, obstacles)

  Layout { obstacles, circles: without_hidden(obstacles) }
}

// A circle that pokes out of another by this share of the radius is only doing so by rounding.
const rounding = 1e-12

fn without_hidden(circles: [Obstacle]) -> List<Obstacle> {
  var is_hidden = List.filled(circles.size, false)
  for_each_overlap(circles, (first, second) => {
    (inner, outer) = if circles[first].radius < circles[second].radius {
      (first, second)
    } else {
      (second, first)
    }

    reach = (circles[inner].center - circles[outer].center).length() + circles[inner].radius
    if reach <= circles[outer].radius * (1.0 + rounding) { is_hidden[inner] = true }
  })

  var shown = List<Obstacle>()
  for i, circle in circles {
    if not is_hidden[i] { shown.push(circle) }
  }

  shown
}

// Visits each two circles that overlap, by their indexes, with the lower first. It sweeps along x,
// so that a wide field of circles doesn't cost a test for every pair.
fn for_each_overlap(circles: [Obstacle], visit: fn(Size, Size)) {
  lefts = circles.map(circle => circle.center.x - circle.radius)
  order = List.filled_by(circles.size, i => i).sorted_by(i => lefts[i])
  for at, a in order {
    for b in order[at + 1..] {
      if lefts[b] > circles[a].center.x + circles[a].radius { break }
      if circles[a].overlaps(circles[b]) { visit(min(a, b), max(a, b)) }
    }
  }
}
