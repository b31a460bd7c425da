// Circles that stand still: the flow round them, and keeping things out of them.
import math { tau }
import ribbons { Obstacle, Scene, Settings, Source, Vec, Whirlpool }
import vectors { vec2 }
import ../core/fixtures { circle }
import ./flaws { is_clear }
import ./helpers {
  ball, is_near, pillar, points_in, ring, scene_with, scene_with_source, specks_in, strengths_in,
  wall,
}

fn after_a_gale(settings: Settings) -> Vec {
  var scene = Scene(settings)
  scene.set_breeze(vec2(500.0, 0.0))
  scene.set_obstacles([Obstacle { center: vec2(103.0, 0.0), radius: 6.0 }])
  scene.add_whirlpool(Whirlpool { position: vec2(0.0, 1.0), strength: 1 })
  scene.step(0.4)
  scene.whirlpools()[0].position
}

// ---- The flow ----

test "a breeze stops in front of an obstacle, and is twice as fast at its sides" {
  var (scene, _) = scene_with_source()
  scene.set_obstacles([pillar])
  expect is_near(scene.flow_at(vec2(80.0, 2.0)), Vec.zero(), 1e-9)
  expect is_near(scene.flow_at(vec2(100.0, 22.0)), vec2(100.0, 0.0), 1e-9)
}

test "no air crosses an obstacle's rim, and none circles it" (whirlpools: [(i8, i8, i8); 3]) {
  var (scene, _) = scene_with_source()
  scene.set_obstacles([pillar])
  for (x, y, strength) in whirlpools {
    position = pillar.center + vec2(F64(x), F64(y))
    scene.add_whirlpool(Whirlpool { position, strength: Int(strength) * 50 })
  }

  normals = List.filled_by(64, i => vec2((tau * F64(i) / 64.0).cos(), (tau * F64(i) / 64.0).sin()))
  velocities = scene.flow_at_each(normals.map(normal => pillar.center + normal * 20.000001))
  for i, normal in normals { expect velocities[i].dot(normal).abs() < 0.01 }

  // Far away, the obstacle makes no difference.
  far = vec2(1e6, 0.0)
  with_pillar = scene.flow_at(far)
  scene.set_obstacles([])
  expect is_near(with_pillar, scene.flow_at(far), 1e-6)
}

test "smoke goes round an obstacle, and a leaf inside it is never led further in" {
  var (scene, _) = scene_with_source()
  scene.set_obstacles([pillar, Obstacle { center: vec2(100.0, 50.0), radius: 20.0 }])
  points = scene.step(6.0)[0].points
  expect points[0].position.x > 200.0 and points.all(point => is_clear([pillar], point.position))
  for n in 0..12 {
    offset = vec2(F64(n).cos(), F64(n).sin()) * 15.0
    expect scene.flow_at(pillar.center + offset).dot(offset) > -1e-6
  }
}

test "inside an obstacle, the flow is that at the nearest rim, less any part that leads further in" {
  var (scene, _) = scene_with_source()
  scene.set_obstacles([pillar, Obstacle { center: vec2(100.0, 50.0), radius: 20.0 }])
  normals = List.filled_by(12, n => vec2(F64(n).cos(), F64(n).sin()))

  // One that's in the open comes before each one that's inside.
  positions =
    normals.flat_map(normal => [pillar.center + normal * 20.000001, pillar.center + normal * 15.0])
  velocities = scene.flow_at_each(positions)
  var inward = 0
  for n, normal in normals {
    (at_rim, inside) = (velocities[2 * n], velocities[2 * n + 1])
    expect inside.cross(normal).is_near(at_rim.cross(normal), 1e-4)
    expect inside.dot(normal).is_near(max(at_rim.dot(normal), 0.0), 1e-4)
    if at_rim.dot(normal) < -0.1 { inward += 1 }
  }

  expect 0 < inward < 12
}

test "the flow is that of the latest obstacles, whatever was there before" {
  moved = wall.map(each => Obstacle { ..each, center: each.center + vec2(0.0, 1.0) })
  earlier = each(wall[..], wall[1..], moved[..], (moved + ring)[..])
  var scene = scene_with(earlier)
  latest = wall + [circle(300.0, 0.0, 20.0)]
  scene.set_obstacles(latest)
  expect scene == scene_with(latest)
}

// ---- Pushing things aside ----

test "what a new obstacle covers is pushed aside, as is a whirlpool that merges inside one" {
  var (scene, _) = scene_with_source(Settings { max_whirlpools: 2 })
  scene.step(4.0)
  scene.add_whirlpool(Whirlpool { position: pillar.center, strength: -1 })
  scene.set_obstacles([pillar])
  expect scene.step(0.0)[0].points.all(point => is_clear([pillar], point.position))
  expect is_clear([pillar], scene.whirlpools()[0].position)
  for x in [70.0, 130.0] {
    scene.add_whirlpool(Whirlpool { position: vec2(x, 0.0), strength: 1 })
  }

  expect strengths_in(scene) == [-1, 2] and is_clear([pillar], scene.whirlpools()[1].position)
}

test "smoke that blows into the crease between two obstacles stays one short line" {
  var (scene, _) = scene_with_source()
  scene.set_obstacles(List.filled_by(9, i => Obstacle {
    center: vec2(100.0, F64(i) * 30.0 - 123.0),
    radius: 20.0,
  }))

  for _ in 0..360 { scene.step(1.0 / 60.0) }
  ribbons = scene.step(0.0)
  expect ribbons.size == 1 and points_in(ribbons) < 300
  expect specks_in(ribbons) == 360 * 833_333_333
}

test "a source inside two obstacles smokes from the outer rim" {
  var scene = Scene()
  scene.set_obstacles([Obstacle { ..pillar, radius: 19.0 }, pillar])
  _ = scene.add_source(Source { position: vec2(101.0, 2.0) })
  expect is_near(scene.step(0.02)[0].points[1].position, vec2(120.0, 2.0), 1e-6)
}

// ---- Hidden circles ----

test "a circle that's repeated, or is inside another, doesn't change the flow" {
  inner = circle(92.0, 0.0, 10.0)
  circles = each([ball][..], [ball, ball][..], [inner, ball][..], [ball, inner][..])
  expect is_near(scene_with(circles).flow_at(vec2(60.0, 0.0)), vec2(37.5, 0.0), 1e-9)
}

// A circle inside one of the others. With no depth it's a repeat, and with no slack it touches the
// rim.
data Hidden { host: u8, depth: u8, slack: u8, angle: u8, index: u8 }

type FewCircles = List<(i8, i8, u8)> where 1 <= it.size <= 4

test "circles that are hidden in others change neither the flow nor where it takes things" (
  shown: FewCircles,
  hidden: [Hidden; 3],
) {
  circles = shown.map(((x, y, radius)) => circle(F64(x), F64(y), F64(radius % 64) + 5.0))
  var all = copy circles
  for each in hidden {
    host = circles[Int(each.host) % circles.size]
    depth = host.radius * F64(each.depth) / 256.0
    offset = vec2(F64(each.angle).cos(), F64(each.angle).sin()) * depth / (F64(each.slack) + 1.0)
    inner = Obstacle { center: host.center + offset, radius: host.radius - depth }
    all.insert(Int(each.index) % (all.size + 1), inner)
  }

  var plain = scene_with(circles), padded = scene_with(all)
  whirlpool = Whirlpool { position: vec2(-210.0, 7.0), strength: 5000 }
  plain.add_whirlpool(whirlpool)
  padded.add_whirlpool(whirlpool)
  for n in 0..12 {
    position = vec2(F64(n).cos(), F64(n).sin()) * 260.0
    expect is_near(padded.flow_at(position), plain.flow_at(position), 1e-6)
  }

  plain.step(0.1)
  padded.step(0.1)
  expect is_near(padded.whirlpools()[0].position, plain.whirlpools()[0].position, 1e-7)
}

// ---- Substeps ----

test "a small obstacle in a gale gets shorter substeps, so nothing jumps it" {
  exact = after_a_gale(Settings { longest_substep: 1e-4, shortest_substep: 1e-4 })
  expect is_near(after_a_gale(Settings {}), exact, 0.3)
  expect not is_near(after_a_gale(Settings { shortest_substep: 0.02 }), exact, 1.0)
}

test "a small obstacle gets shorter substeps in a whirlpool's gale too" {
  var scene = Scene()
  scene.set_obstacles([Obstacle { center: vec2(103.0, 0.0), radius: 6.0 }])
  scene.add_whirlpool(Whirlpool { position: vec2(0.0, 1.0), strength: 1 })

  // Near the obstacle, this makes an even wind of (500, 0).
  scene.add_whirlpool(Whirlpool {
    position: vec2(0.0, 1e8),
    strength: 628_318_530_718,
    radius: 1e8,
  })

  scene.step(0.4)
  expect is_near(scene.whirlpools()[0].position, after_a_gale(Settings {}), 0.1)
}
