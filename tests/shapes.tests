// Circles that overlap, and so act as one solid.
import ribbons { Obstacle, Scene, Source, Vec, Whirlpool }
import vectors { vec2 }
import ../core/fixtures { circle, direction }
import ./helpers { after_frames, is_near, ring, scene_with, specks_in, strengths_in, wall }

// Places just outside the outline, with the way out at each. They're at least this share of a
// radius from every other circle, by the smaller radius of the two.
fn outline_of(circles: [Obstacle], margin: F64) -> List<(Vec, Vec)> {
  var places = List<(Vec, Vec)>()
  for own in circles {
    for n in 0..180 {
      outward = direction(F64(n) / 180.0)
      position = own.center + outward * (own.radius * 1.000001)
      is_bare = circles.all(other => {
        gap = (position - other.center).length() - other.radius
        other == own or gap >= min(own.radius, other.radius) * margin
      })

      if is_bare { places.push((position, outward)) }
    }
  }

  places
}

// The fastest that the air crosses the outline, away from the creases.
fn worst_leak(scene: Scene, circles: [Obstacle]) -> F64 {
  places = outline_of(circles, 0.1)
  velocities = scene.flow_at_each(places.map(place => place.0))
  List.filled_by(places.size, i => velocities[i].dot(places[i].1).abs()).max() else 0.0
}

// ---- Walls ----

test "every line that's blown at a wall gets round it, with all its ink" {
  set_time_limit(120s)
  var scene = scene_with(wall)
  ids = [-70.0, -50.0, -30.0, -10.0, 10.0, 30.0, 50.0, 70.0].map(y => {
    scene.add_source(Source { position: vec2(-100.0, y) })
  })

  ribbons = after_frames(edit scene, 900)
  expect ribbons.map(ribbon => ribbon.source) == ids
  expect ribbons.all(ribbon => ribbon.points.any(point => point.position.x > 130.0))
  expect specks_in(ribbons) == 8 * 900 * 833_333_333
}

test "a breeze slows in front of a wall, and is fast past its end" {
  scene = scene_with(wall)
  expect is_near(scene.flow_at(vec2(60.0, 0.0)), vec2(10.4, 0.0), 3.0)
  expect is_near(scene.flow_at(vec2(100.0, 115.0)), vec2(95.7, 0.0), 5.0)
}

test "a whirlpool's air goes round a wall" {
  var scene = scene_with(wall, Vec.zero())
  scene.add_whirlpool(Whirlpool { position: vec2(40.0, 10.0), strength: 12_000, radius: 12.0 })
  expect worst_leak(scene, wall) <= 4.3
}

test "air goes round a wall and its neighbor too, whichever is given first" {
  neighbor =
    each([circle(200.0, 0.0, 20.0)][..], wall.map(each => circle(350.0, each.center.y, 20.0))[..])
  scene = scene_with(wall + neighbor)
  expect worst_leak(scene, wall + neighbor) < 2.5
  expect scene.flow_at(Vec.zero()) == scene_with(neighbor + wall).flow_at(Vec.zero())
}

test "a weak whirlpool and smoke both follow the sampled flow round a wall" {
  var scene = scene_with(wall), leaf = vec2(20.0, 40.0)
  _ = scene.add_source(Source { position: leaf })
  scene.add_whirlpool(Whirlpool { position: leaf, strength: 1 })
  for _ in 0..200 {
    leaf += scene.flow_at(leaf + scene.flow_at(leaf) * 0.01) * 0.02
  }

  smoke = scene.step(4.0)[0].points[0].position
  expect leaf.x > 130.0 and is_near(smoke, leaf, 0.1)
  expect is_near(scene.whirlpools()[0].position, leaf, 0.1) and strengths_in(scene) == [1]
}

// ---- Rings ----

test "the breeze doesn't reach the air inside a ring" {
  expect scene_with(ring).flow_at(Vec.zero()).length() < 5.0
}

test "the air inside a ring is still, whatever stands in it or beside it" {
  inside =
    each([circle(10.0, 0.0, 40.0)][..], [circle(0.0, -20.0, 30.0), circle(0.0, 20.0, 30.0)][..])
  beside =
    each([circle(180.0, 30.0, 40.0)][..], wall.map(each => circle(200.0, each.center.y, 20.0))[..])
  scene = scene_with(inside + ring + beside)
  places = List.filled_by(12, n => direction(F64(n) / 12.0) * 60.0)
  expect scene.flow_at_each(places).all(velocity => velocity.length() < 1.0)
}

// ---- Any shape ----

// A circle that overlaps one of those before it, by anything from a sliver to nearly all of it.
data Limb { parent: u8, radius: u8, angle: u8, overlap: u8 }

type Limbs = List<Limb> where 1 <= it.size <= 7

fn grown_from(limbs: [Limb]) -> List<Obstacle> {
  var circles: List<Obstacle> = [circle(0.0, 0.0, 30.0)]
  for limb in limbs {
    parent = circles[circles.size - 1 - Int(limb.parent) % circles.size]
    radius = F64(limb.radius) / 2.0 + 2.0
    overlap = 2.0 * min(radius, parent.radius) * (F64(limb.overlap) + 1.0) / 257.0
    offset = direction(F64(limb.angle) / 256.0) * (parent.radius + radius - overlap)
    circles.push(Obstacle { center: parent.center + offset, radius })
  }

  circles
}

test "air goes round any shape, and doesn't circle it" (
  limbs: Limbs,
  wind: (i8, i8),
  pools: [(i8, i8, i8); 2],
) {
  set_time_limit(120s)
  circles = grown_from(limbs)
  var scene = scene_with([], vec2(F64(wind.0), F64(wind.1)))
  for (x, y, strength) in pools {
    position = vec2(F64(x), F64(y)) * 3.0
    if circles.any(each => (position - each.center).length() < each.radius * 1.25) { continue }
    scene.add_whirlpool(Whirlpool { position, strength: Int(strength) * 1000 })
  }

  open_air = copy scene
  scene.set_obstacles(circles)
  speeds = open_air.flow_at_each(outline_of(circles, 0.0).map(place => place.0)).map(Vec.length)
  fastest = speeds.max() else panic("a shape has an outline")
  expect worst_leak(scene, circles) <= fastest / 10.0

  // On a wide loop round the shape, the air circles just as it would without it.
  circling = List.filled_by(16, n => direction(F64(n) / 16.0)).sum(outward => {
    outward.cross(scene.flow_at(outward * 1e4) - open_air.flow_at(outward * 1e4))
  })

  expect circling.abs() <= fastest * 1e-9
}
