// What the package's calls refuse. The tests of what a scene does are in tests/, by subject.
import vectors { vec2 }
import ./tests/helpers { ball, pillar, scene_with, scene_with_source, spoon, strengths_in, stripe }

test "a bad position, breeze or size is refused, and changes nothing" {
  bad = each(F64.nan(), F64.infinity(), -2e9)
  var scene = Scene()
  expect Scene(Settings { strength_unit: bad }) fails :bad_strength_unit
  expect scene.set_breeze(vec2(0.0, bad)) fails :bad_breeze
  expect scene.flow_at(vec2(bad, 0.0)) fails :bad_position
  expect scene.add_whirlpool(Whirlpool {
    position: vec2(bad, 0.0),
    strength: 1,
  }) fails :bad_position

  expect scene.add_whirlpool(Whirlpool {
    position: Vec.zero(),
    strength: 1,
    radius: bad,
  }) fails :bad_radius

  expect scene == Scene()
}

test "a bad time is refused" {
  bad = each(F64.nan(), F64.infinity(), -0.1)
  var scene = Scene()
  expect scene.step(bad) fails :bad_seconds
  expect Scene(Settings { longest_substep: bad }) fails :bad_substep
  expect Scene(Settings { shortest_substep: bad }) fails :bad_substep
  expect Scene(Settings { shortest_substep: 0.2, longest_substep: 0.1 }) fails :bad_substep
}

test "a bad source or spacing is refused" {
  bad = each(F64.nan(), F64.infinity(), -2e9)
  var (scene, id) = scene_with_source(Settings { longest_substep: 100.0 })
  before = copy scene
  expect Scene(Settings { spacing: bad }) fails :bad_spacing
  expect scene.add_source(Source { position: vec2(bad, 0.0) }) fails :bad_position
  expect scene.set_source(id, Source { position: Vec.zero(), ink_per_second: bad }) fails :bad_ink
  expect scene.add_source(Source { position: Vec.zero(), ink_per_second: 1e8 }) fails :bad_ink
  expect scene == before

  // This is too much for a second, though not for a substep.
  var quick = Scene()
  expect quick.add_source(Source { position: Vec.zero(), ink_per_second: 2e9 }) fails :bad_ink
}

test "a bad budget or lifetime is refused" {
  expect Scene(Settings { max_points: -1 }) fails :bad_max_points
  expect Scene(Settings { lifetime: each(0.0, -1.0, F64.nan()) }) fails :bad_lifetime
}

test "a bad obstacle is refused, along with the rest" {
  var scene = Scene()
  expect scene.set_obstacles([pillar, Obstacle { ..pillar, radius: 0.0 }]) fails :bad_radius
  expect scene.set_obstacles([
    Obstacle { ..pillar, center: vec2(F64.nan(), 0.0) },
  ]) fails :bad_position
  expect scene == Scene()
}

test "a bad velocity is refused, and changes nothing" {
  bad = each(F64.nan(), F64.infinity(), -2e9)
  velocity = each(vec2(bad, 0.0), vec2(0.0, bad))
  var scene = scene_with([spoon])
  expect scene.set_obstacles([pillar, Obstacle { ..ball, velocity }]) fails :bad_velocity
  expect scene == scene_with([spoon])
}

test "a bad wake is refused" {
  expect Scene(Settings { wake: each(-1e-9, 1000.001, F64.nan(), F64.infinity()) }) fails :bad_wake
  expect Scene(Settings { wake: 1000.0 }).settings.wake == 1000.0
}

test "a bad half-life is refused" {
  expect Scene(Settings {
    half_life: each(0.0, -1.0, F64.nan(), -F64.infinity()),
  }) fails :bad_half_life
}

test "a bad path or amount of ink is refused, and changes nothing" {
  (bad, spot) = (each(F64.nan(), F64.infinity(), -2e9), vec2(5.0, 5.0))
  var scene = Scene()
  expect scene.add_line([], 1.0) fails :bad_path
  expect scene.add_line([spot], 1.0) fails :bad_path
  expect scene.add_line([spot, spot], each(0.0, 1.0)) fails :bad_path
  expect scene.add_line([vec2(0.0, 0.0), vec2(-0.0, 0.0)], 1.0) fails :bad_path
  expect scene.add_line(stripe + [vec2(5.0, bad)], 1.0) fails :bad_position
  expect scene.add_line(stripe, each(bad, -1.0, 1.1e9)) fails :bad_ink
  expect scene == Scene()
}

test "a strength that could overflow in a merge is refused" {
  (extreme, one) = each((Int.max_value(), 1), (Int.min_value(), -1))
  var scene = Scene(Settings { max_whirlpools: 2 })
  for strength in [extreme - one, -one, one] {
    scene.add_whirlpool(Whirlpool { position: Vec.zero(), strength })
  }

  expect scene.add_whirlpool(Whirlpool { position: Vec.zero(), strength: one }) fails :too_strong
  expect strengths_in(scene) == [extreme, -one]
}

expect "{Problem.unknown_source}" == "the scene has no such source"
