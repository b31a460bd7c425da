// How the obstacles lie against one another. It's worked out once, when they're set, since circles
// that are joined travel together.
import graph { UnionFind }
import ./obstacles { Obstacle }
import ./shape { Shape }

pub type Layout {
  // In the caller's order. Things are kept out of all of these.
  pub readonly obstacles: List<Obstacle>,
  // The circles that the air meets, with those that are joined put together, by their places in
  // `obstacles`. One that's repeated, or lies inside another, is hidden, and is in none of these.
  pub readonly bodies: List<List<Size>>,
  // A shape for each body that's fitted. Shapes are large, and each substep copies the layout, so
  // they're shared.
  pub readonly shapes: List<Frozen<Shape>>,
}

// The time to fit a shape grows with the cube of its circles.
const most_in_shape = 32

// A lone circle needs no fit, and a body of too many gets none.
fn is_fitted(body: [Size]) -> Bool { 2 <= body.size <= most_in_shape }

// Any of the known shapes that's still there is used again, so moving one obstacle costs the rest
// nothing.
pub fn Layout.new(obstacles: [Obstacle], known: [Frozen<Shape>] = []) -> Layout {
  claim identical(result.obstacles, obstacles)

  shown = places_shown(obstacles)
  bodies = groups(shown.map(place => obstacles[place])).map(group => group.map(i => shown[i]))
  var shapes = List<Frozen<Shape>>()
  for body in bodies {
    if not is_fitted(body) { continue }
    members = body.map(place => obstacles[place]).sorted_by(leftmost)
    shapes.push(known.first_where(shape => shape.circles == members) else Frozen.of(Shape(members)))
  }

  shapes.sort_by(shape => leftmost(shape.circles[0]))
  Layout { obstacles, bodies, shapes }
}

// The circles that aren't hidden, in the caller's order.
pub fn Layout.shown(self) -> List<Obstacle> {
  var places = List<Size>()
  for body in @bodies { places.extend(body) }
  places.sort()
  places.map(place => @obstacles[place])
}

// The circles that each bend the air as if they were alone. They are the lone circles, and all
// those of a body that's too large to fit.
pub fn Layout.unfitted(self) -> List<Obstacle> {
  var circles = List<Obstacle>()
  for body in @bodies {
    if is_fitted(body) { continue }
    for place in body { circles.push(@obstacles[place]) }
  }

  circles
}

// Whether these are the same circles as `before`, apart from their centers. If they were all
// standing, nothing has changed.
pub spec fn Layout.has_traveled_from(self, before: Layout) -> Bool {
  @obstacles.size == before.obstacles.size
    and (every at, circle in @obstacles {
      identical(circle, Obstacle { ..before.obstacles[at], center: circle.center })
    })
    and if (every circle in before.obstacles {
      circle.velocity.x == 0.0 and circle.velocity.y == 0.0
    }) {
      identical(self, before)
    }
}

// The same obstacles, some seconds later.
pub fn Layout.after(self, seconds: F64) -> Layout {
  claim result.has_traveled_from(self)

  if not @obstacles.any(Obstacle.is_moving) { return self }

  shapes = @shapes.map(shape => {
    if shape.circles[0].is_moving() { Frozen.of(shape.after(seconds)) } else { shape }
  })

  Layout {
    obstacles: @obstacles.map(circle => circle.after(seconds)),
    bodies: @bodies,
    shapes: shapes.sorted_by(shape => leftmost(shape.circles[0])),
  }
}

// A circle or a shape, by its index in `unfitted()` or in `shapes`.
pub type Owner = circle(Int) | shape(Int)

// The obstacles that overlap a shape, but have another velocity.
pub fn Layout.passing_through(self, shape: Shape) -> List<Owner> {
  var passing = List<Owner>()
  for i, circle in @unfitted() {
    if shape.is_crossed_by(circle) { passing.push(:circle(i)) }
  }

  for i, other in @shapes {
    if other.circles.any(circle => shape.is_crossed_by(circle)) { passing.push(:shape(i)) }
  }

  passing
}

// A fit depends a little on the order of circles and shapes, and the caller's shouldn't matter. In
// this order, a ring comes before whatever is inside it.
fn leftmost(circle: Obstacle) -> (F64, F64) { (circle.center.x - circle.radius, circle.center.y) }

// Puts together the indexes of circles that are joined, directly or through others.
fn groups(circles: [Obstacle]) -> List<List<Size>> {
  var sets = UnionFind(), members = Map<Size, List<Size>>()
  for_each_joint(circles, (first, second) => { _ = sets.union(first, second) })
  for i in 0..circles.size { members.get_or_insert(sets.find(i), []).push(i) }
  members.values()
}

// A circle that pokes out of another by this share of the radius is only doing so by rounding.
const rounding = 1e-12

// The indexes of the circles that aren't hidden.
fn places_shown(circles: [Obstacle]) -> List<Size> {
  var is_hidden = List.filled(circles.size, false)
  for_each_joint(circles, (first, second) => {
    (inner, outer) = if circles[first].radius < circles[second].radius {
      (first, second)
    } else {
      (second, first)
    }

    reach = (circles[inner].center - circles[outer].center).length() + circles[inner].radius
    if reach <= circles[outer].radius * (1.0 + rounding) { is_hidden[inner] = true }
  })

  var shown = List<Size>()
  for i in 0..circles.size {
    if not is_hidden[i] { shown.push(i) }
  }

  shown
}

// Circles whose velocities differ are only passing through each other.
fn are_joined(a: Obstacle, b: Obstacle) -> Bool { a.overlaps(b) and a.velocity == b.velocity }

// Visits each two circles that are joined, by their indexes, with the lower first. It sweeps along
// x, so that a wide field of circles doesn't cost a test for every pair.
fn for_each_joint(circles: [Obstacle], visit: fn(Size, Size)) {
  lefts = circles.map(circle => circle.center.x - circle.radius)
  order = List.filled_by(circles.size, i => i).sorted_by(i => lefts[i])
  for at, a in order {
    for b in order[at + 1..] {
      if lefts[b] > circles[a].center.x + circles[a].radius { break }
      if are_joined(circles[a], circles[b]) { visit(min(a, b), max(a, b)) }
    }
  }
}
