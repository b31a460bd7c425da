// Obstacles that travel, and push the air.
import ribbons { Obstacle, Scene, Settings, Source, Vec, Whirlpool }
import vectors { vec2 }
import ../core/fixtures { circle, direction }
import ../core/layout { Layout }
import ./flaws { flaw_in, is_clear }
import ./helpers {
  after_frames, ball, ink_in, is_near, moving, pillar, ring, scene_with, specks_in, spoon,
  strengths_in, wall,
}

// A line and a whirlpool are blown at some circles for 3 seconds, while all of it drifts. The wind
// is along the x axis that the circles are given by, so the line meets `ball` head on.
fn passing(circles: [Obstacle], wind: Vec, drift: Vec, strength: Int) -> Scene {
  var scene = Scene()
  scene.set_breeze(wind)
  id = scene.add_source(Source { position: Vec.zero() })
  scene.step(0.5)
  scene.remove_source(id)

  downwind = wind / wind.length()
  turned = circles.map(each => Obstacle { ..each, center: each.center.rotate(downwind) })
  scene.set_breeze(wind + drift)
  scene.set_obstacles(moving(turned, drift))
  scene.add_whirlpool(Whirlpool { position: vec2(0.0, -40.0).rotate(downwind), strength })
  scene.step(3.0)
  scene
}

// Where each point of smoke is, and then each whirlpool.
fn positions_in(edit scene: Scene) -> List<Vec> {
  smoke = scene.step(0.0).flat_map(ribbon => ribbon.points.map(point => point.position))
  smoke + scene.whirlpools().map(whirlpool => whirlpool.position)
}

// ---- Traveling ----

test "circles travel through each step, and are read back in the order given" {
  frames = each(1, 120)
  var scene =
    scene_with([pillar, spoon, spoon, Obstacle { ..ball, velocity: vec2(0.0, -30.0) }], Vec.zero())
  for _ in 0..frames { scene.step(2.0 / F64(frames)) }
  [standing, first, repeat, last] = scene.obstacles() else panic("there were four")
  expect standing == pillar and repeat == first
  expect first == Obstacle { ..spoon, center: first.center }
  expect is_near(first.center, vec2(100.0, 0.0), 1e-9)
    and is_near(last.center, vec2(100.0, -60.0), 1e-9)
}

test "the flow round a wall travels with it, whether or not it's set again in each frame" {
  is_set_again = each(false, true)
  var scene = scene_with(moving(wall, vec2(-50.0, 0.0)), Vec.zero())
  for _ in 0..120 {
    if is_set_again { scene.set_obstacles(copy scene.obstacles()) }
    scene.step(1.0 / 60.0)
  }

  expect is_near(scene.flow_at(vec2(-40.0, 0.0)), vec2(-39.6, 0.0), 3.0)
  expect is_near(
    scene.flow_at(vec2(-40.0, 0.0)),
    scene_with(scene.obstacles(), Vec.zero()).flow_at(vec2(-40.0, 0.0)),
    1e-6,
  )
}

test "a circle that travels out of range goes on, but can't be set again out there" {
  var scene = scene_with(moving([circle(999_999_990.0, 0.0, 20.0)], vec2(100.0, 0.0)), Vec.zero())
  scene.step(1.0)
  expect scene.obstacles()[0].center.x.is_near(1_000_000_090.0, 0.001)
  expect scene.set_obstacles(copy scene.obstacles()) fails :bad_position
  scene.step(1.0)
  expect scene.obstacles()[0].center.x.is_near(1_000_000_190.0, 0.001)
}

// ---- Pushing the air and the smoke ----

test "a circle that moves pushes the air, unless it goes with the breeze" {
  (breeze, ahead, beside) = each((0.0, 12.5, -12.5), (50.0, 50.0, 50.0))
  scene = scene_with([spoon], vec2(breeze, 0.0))
  expect is_near(scene.flow_at(vec2(40.0, 0.0)), vec2(ahead, 0.0), 1e-9)
  expect is_near(scene.flow_at(vec2(0.0, 40.0)), vec2(beside, 0.0), 1e-9)
}

test "a wall that moves pushes the air ahead of it" {
  scene = scene_with(moving(wall, vec2(-50.0, 0.0)), Vec.zero())
  expect is_near(scene.flow_at(vec2(60.0, 0.0)), vec2(-39.6, 0.0), 3.0)
}

test "a leaf inside a circle that moves keeps up with the nearest rim" {
  scene = scene_with([circle(0.0, 500.0, 1.0), spoon], Vec.zero())
  expect is_near(scene.flow_at(vec2(each(15.0, -15.0), 0.0)), spoon.velocity, 1e-6)
}

test "a circle that passes some smoke draws it along, and puts it back on its line" {
  var scene = Scene()
  id = scene.add_source(Source { position: vec2(0.0, 10.0) })
  scene.step(1.0 / 60.0)
  scene.remove_source(id)
  scene.set_obstacles(moving([circle(-200.0, 0.0, 20.0)], vec2(100.0, 0.0)))
  [ribbon] = after_frames(edit scene, 240) else panic("the line broke")
  expect ribbon.points.all(point => is_near(point.position, vec2(13.7, 10.0), 0.5))
}

test "a ring that moves takes the air inside it along" {
  var scene = scene_with(moving(ring, vec2(0.0, 40.0)))
  scene.add_whirlpool(Whirlpool { position: vec2(30.0, 0.0), strength: 1 })
  scene.step(1.0)
  expect is_near(scene.whirlpools()[0].position, vec2(30.0, 40.0), 1.0)
}

test "a source that a circle runs over smokes from its rim" {
  var scene = scene_with([spoon], Vec.zero())
  _ = scene.add_source(Source { position: vec2(30.0, 5.0) })
  for _ in 0..80 {
    [ribbon] = scene.step(1.0 / 60.0) else panic("the line broke")
    expect ribbon.points.all(point => is_clear(scene.obstacles(), point.position))
  }
}

test "moving gives the same picture, shifted, as standing in that wind" (
  angle: u8,
  velocity: (i8, i8)?,
  is_shape: Bool,
  strength: i8?,
) {
  set_time_limit(120s)
  circles = if is_shape { wall[3..5] } else { [ball][..] }
  wind = direction(F64(angle) / 256.0) * 90.0

  // With no velocity given, the circles move through still air.
  drift = velocity.map(((x, y)) => vec2(F64(x), F64(y))) else -wind
  var standing = passing(circles, wind, Vec.zero(), Int(strength else 0) * 10)
  var moved = passing(circles, wind, drift, Int(strength else 0) * 10)
  (expected, seen) = (positions_in(edit standing), positions_in(edit moved))
  expect seen.size == expected.size
  for i, position in expected {
    expect is_near(seen[i], position + drift * 3.0, 1e-3)
    expect is_near(moved.flow_at(seen[i]), standing.flow_at(position) + drift, 1e-3)
  }
}

// ---- Passing through one another ----

test "what passes through a ring makes no gale, and leaves the far side of it calm" {
  x = 60.0 + F64(each(0..27)) * 3.0
  circles = each([circle(x, 0.0, 15.0)][..], [circle(x, 0.0, 15.0), circle(x, 20.0, 15.0)][..])
  all = ring + moving(circles, vec2(100.0, 0.0))
  places = List.filled_by(24 * 24, i => vec2(F64(i % 24), F64(i / 24)) * 15.0 - vec2(170.0, 170.0))
  for i, velocity in scene_with(all, Vec.zero()).flow_at_each(places) {
    expect velocity.length() < if places[i].x < 0.0 { 25.0 } else { 500.0 }
  }
}

test "a circle's center may pass right over a place where a shape's flow is fitted" {
  probes = Layout(wall).shapes[0].probes
  over = Obstacle { ..spoon, center: probes[each(0, 5, 40)].position }
  expect scene_with(wall + [over]).flow_at(vec2(0.0, 0.0)).length() < 100.0
}

test "a spoon runs out through a ring, with nothing inside either, and no ink lost" {
  set_time_limit(120s)
  var scene = Scene(Settings { wake: 1.0, lifetime: F64.infinity(), max_points: 100_000 })
  scene.set_obstacles(ring + moving([circle(0.0, 0.0, 15.0)], vec2(100.0, 0.0)))
  _ = scene.add_source(Source { position: vec2(40.0, 5.0) })
  for _ in 0..120 {
    ribbons = scene.step(1.0 / 60.0)
    expect flaw_in(scene, scene.obstacles(), ribbons) == none
  }

  // Ink is rounded in each substep, and some frames have several.
  expect ink_in(scene.step(0.0)).is_near(100.0, 1e-6)
  expect strengths_in(scene) == [-6000, 6000]
}
