// Circles that overlap, and so act as one solid.
//
// No formula gives the flow round them. So a row of vortices lies just under the outline, and their
// swirls are fitted to cancel the air that would cross it. What can be is worked out in advance.
import ./least_squares { LeastSquares }
import ./obstacles { Obstacle }
import ./outline { Arc, Outline }
import ./plane { Vec }
import ./vortex { Vortex, point_vortex }

// A place on the outline where the air is measured, with the radius of the rim there.
pub data Probe { position: Vec, outward: Vec, radius: F64, weight: F64 }

pub type Shape {
  pub readonly circles: List<Obstacle>,
  pub readonly probes: List<Probe>,
  // The fit takes some amount of each of these.
  row: List<Vortex>,
  // Each vortex is balanced at this circle's center, so that the shape isn't a whirlpool itself.
  hub: Obstacle,
  // It's large, and stays the same as the shape travels.
  fit: Frozen<LeastSquares>,
}

// A vortex lies this many times its piece's length under it, so that its neighbors blend with it,
// but at most this share of the radius.
const depth_in_pieces = 2.0
const deepest = 0.5

// The air can't be fitted right at a crease, and trying would spoil the rest. So within this many
// radii of one, a probe counts for less.
const crease_reach = 0.3

pub fn Shape.new(circles: [Obstacle]) -> Shape {
  outline = Outline(circles)
  pieces = outline.pieces()
  row = pieces.map(piece => vortex_under(piece, outline))

  // With two probes for each vortex, the fit can't swing wide between them.
  probes = pieces.flat_map(piece => [0.25, 0.75].map(share => Probe {
    position: piece.position(share),
    outward: piece.outward(share),
    radius: piece.circle.radius,
    weight: min(outline.crease_distance(piece.position(share)) / crease_reach, 1.0),
  }))

  hub = circles.max_by(circle => circle.radius) else panic("a shape has circles")
  columns = row.map(vortex => {
    opposite = balance([vortex], hub)
    probes.map(
      probe => probe.leak(vortex.velocity_at(probe.position) + opposite.velocity_at(probe.position))
    )
  })

  Shape { circles, probes, row, hub, fit: Frozen.of(LeastSquares(columns)) }
}

// Its swirl gives the piece a speed of 1, whatever the unit of length.
fn vortex_under(piece: Arc, outline: Outline) -> Vortex {
  size = outline.piece_size(piece.circle, (piece.start + piece.end) / 2.0)
  depth = min(depth_in_pieces * size, deepest) * piece.circle.radius
  point_vortex(piece.position(0.5) - piece.outward(0.5) * depth, depth, depth * depth)
}

fn balance(vortices: [Vortex], hub: Obstacle) -> Vortex {
  point_vortex(hub.center, -vortices.sum(vortex => vortex.swirl), hub.radius * hub.radius)
}

pub fn Shape.velocity(self) -> Vec { @hub.velocity }

pub fn Shape.is_crossed_by(self, circle: Obstacle) -> Bool {
  circle.velocity != @velocity() and @circles.any(own => own.overlaps(circle))
}

// The same shape, some seconds later.
pub fn Shape.after(self, seconds: F64) -> Shape {
  shift = @velocity() * seconds
  Shape {
    circles: @circles.map(circle => circle.after(seconds)),
    probes: @probes.map(probe => Probe { ..probe, position: probe.position + shift }),
    row: @row.map(vortex => Vortex { ..vortex, center: vortex.center + shift }),
    hub: @hub.after(seconds),
    fit: @fit,
  }
}

fn Probe.leak(self, velocity: Vec) -> F64 { velocity.dot(@outward) * @weight }

// Returns these vortices, and one more so that they have no swirl in all.
pub fn Shape.balanced(self, vortices: [Vortex]) -> List<Vortex> {
  vortices + [balance(vortices, @hub)]
}

// Given the air's velocity past each probe, returns the vortices that stop it crossing the outline.
pub fn Shape.barrier(self, velocities: [Vec]) -> List<Vortex> {
  amounts = @fit.solve(List.filled_by(@probes.size, i => -@probes[i].leak(velocities[i])))
  @balanced(List.filled_by(@row.size, i => Vortex { ..@row[i], swirl: @row[i].swirl * amounts[i] }))
}
