// Whirlpools in open air: the flow that they make, and how they move, merge and die away.
import math { tau }
import ribbons { Scene, Settings, Source, Vec, Whirlpool }
import vectors { vec2 }
import ../core/fixtures { direction }
import ./helpers { is_near, scene_with_source, strengths_in }

// Makes a scene in which a whirlpool's speed at a distance d is strength * d / (d^2 + 1).
fn scene_with_whirlpools(whirlpools: [(F64, Int)]) -> Scene {
  var scene = Scene(Settings { strength_unit: tau })
  for (x, strength) in whirlpools {
    scene.add_whirlpool(Whirlpool { position: vec2(x, 0.0), strength, radius: 1.0 })
  }

  scene
}

const wide_whirlpool = Whirlpool { position: Vec.zero(), strength: 20_000, radius: 200.0 }

// ---- The flow ----

test "with no whirlpools, the flow is the breeze" {
  var scene = Scene()
  scene.set_breeze(vec2(3.0, -4.0))
  expect scene.flow_at(vec2(70.0, 9.0)) == vec2(3.0, -4.0)
}

test "a whirlpool turns the air by its sign, and is still at its center" {
  strength = each(500, -500)
  var scene = Scene(Settings { strength_unit: tau })
  scene.add_whirlpool(Whirlpool { position: vec2(10.0, 20.0), strength, radius: 3.0 })
  speed = F64(strength) * 4.0 / 25.0
  expect is_near(scene.flow_at(vec2(14.0, 20.0)), vec2(0.0, speed), 1e-9)
  expect is_near(scene.flow_at(vec2(10.0, 24.0)), vec2(-speed, 0.0), 1e-9)
  expect scene.flow_at(vec2(10.0, 20.0)) == vec2(0.0, 0.0)
}

// ---- Carrying one another ----

test "a lone whirlpool drifts with the breeze" {
  var scene = scene_with_whirlpools([(0.0, 50)])
  scene.set_breeze(vec2(3.0, 4.0))
  scene.step(2.0)
  expect is_near(scene.whirlpools()[0].position, vec2(6.0, 8.0), 1e-9)
}

test "opposite whirlpools travel side by side" {
  var scene = scene_with_whirlpools([(0.0, 10), (3.0, -10)])
  scene.step(2.0)
  expect is_near(scene.whirlpools()[0].position, vec2(0.0, 6.0), 1e-9)
  expect is_near(scene.whirlpools()[1].position, vec2(3.0, 6.0), 1e-9)
}

test "like whirlpools circle each other, at any frame rate" {
  frames = each(1, 7, 200)
  var scene = scene_with_whirlpools([(-1.5, 5), (1.5, 5)])  // They turn by a radian each second.
  for _ in 0..frames { scene.step(tau / 4.0 / F64(frames)) }
  expect is_near(scene.whirlpools()[1].position, vec2(0.0, 1.5), 1e-3)
}

test "a fast pair gets shorter substeps, and doesn't fly apart" {
  strength = each(100, -100)
  var scene = scene_with_whirlpools([(-1.5, strength), (1.5, strength)])
  scene.step(1.0)
  expect scene.whirlpools()[1].position.length().is_near(1.5, 0.01)
}

test "ten whirlpools on one spot hold what circles them, as one of their total strength does" {
  count = each(1, 10)
  var scene = Scene()
  scene.add_whirlpool(Whirlpool { position: vec2(3.0, 0.0), strength: 1 })
  for _ in 0..count {
    scene.add_whirlpool(Whirlpool { position: Vec.zero(), strength: 80_000 / count })
  }

  scene.step(0.5)
  expect scene.whirlpools()[0].position.length().is_near(3.0, 0.3)
}

// ---- Merging ----

test "whirlpools merge to meet the budget, and can be removed" {
  expect Scene(Settings { max_whirlpools: 1 }) fails :bad_max_whirlpools
  var scene = Scene(Settings { max_whirlpools: 2 })
  for strength in [3, -4, 5, -6] {
    scene.add_whirlpool(Whirlpool { position: Vec.zero(), strength })
  }

  expect strengths_in(scene) == [8, -10]
  scene.retain_whirlpools(each => each.strength < 0)
  expect strengths_in(scene) == [-10]
}

test "after a long time in a breeze, it's the far whirlpools that merge, and not those in the smoke" {
  var (scene, _) = scene_with_source(Settings {
    max_whirlpools: 16,
    lifetime: 4.0,
    spacing: 20.0,
    longest_substep: 0.25,
  })

  for second in 0..200 {
    strength = if second % 2 == 0 { 100 } else { -100 }
    scene.add_whirlpool(Whirlpool { position: Vec.zero(), strength })
    scene.step(1.0)
  }

  nearby = scene.whirlpools().filter(whirlpool => whirlpool.position.x < 225.0)
  expect nearby.map(whirlpool => whirlpool.strength) == [100, -100, 100, -100]
}

test "a pair at either end of the smoke is spared, and an equal pair beyond it merges" {
  direction = each(vec2(1.0, 0.0), vec2(-1.0, 0.0), vec2(0.0, 1.0), vec2(0.0, -1.0))
  (within, beyond) = each((10.0, 260.0), (190.0, -60.0))
  var scene = Scene(Settings { max_whirlpools: 3 })
  scene.set_breeze(direction * 50.0)
  _ = scene.add_source(Source { position: Vec.zero() })
  scene.step(4.0)  // The smoke reaches from 0 to 200.
  for (distance, strength) in [(within, 1), (within + 5.0, 1), (beyond, -1), (beyond + 5.0, -1)] {
    scene.add_whirlpool(Whirlpool { position: direction * distance, strength })
  }

  expect strengths_in(scene) == [1, 1, -2]
}

test "a small whirlpool at the center of a wide one is spared, and two weak ones far away merge" {
  var scene = Scene()
  scene.add_line(List.filled_by(33, n => direction(F64(n % 32) / 32.0) * 17.0), 100.0)
  pair = [wide_whirlpool, Whirlpool { position: Vec.zero(), strength: 4000 }]
  for whirlpool in pair { scene.add_whirlpool(whirlpool) }
  for n in 0..199 {
    scene.add_whirlpool(Whirlpool { position: vec2(2000.0 + 12.0 * F64(n), 0.0), strength: -100 })
  }

  expect scene.whirlpools()[..2] == pair
  expect scene.flow_at(vec2(17.0, 0.0)).length().is_near(27.38, 0.01)
}

test "a small whirlpool inside a wide one is spared, and two of one size in the smoke merge" {
  var scene = Scene(Settings { max_whirlpools: 3 })
  scene.add_line([vec2(-300.0, -300.0), vec2(300.0, 300.0)], 100.0)
  scene.add_whirlpool(wide_whirlpool)
  for (x, strength) in [(2.0, 4000), (200.0, -1000), (212.0, -1000)] {
    scene.add_whirlpool(Whirlpool { position: vec2(x, 0.0), strength })
  }

  expect strengths_in(scene) == [20_000, 4000, -2000]
  expect scene.whirlpools()[2].position == vec2(206.0, 0.0)
  expect scene.flow_at(vec2(12.0, 12.0)).length().is_near(27.97, 0.01)
}

// ---- Dying away ----

test "whirlpools die away by their half-life, at any frame rate" {
  frames = each(120, 480, 1)
  var scene = Scene(Settings { half_life: 2.0 })
  scene.add_whirlpool(Whirlpool { position: Vec.zero(), strength: 8000 })
  scene.add_whirlpool(Whirlpool { position: vec2(500.0, 0.0), strength: -3 })
  for half_lives in 1..=15 {
    for _ in 0..frames { scene.step(2.0 / F64(frames)) }
    if half_lives == 1 {
      expect strengths_in(scene)[0] == 4000 and strengths_in(scene)[1] < 0
    }

    if half_lives == 3 { expect strengths_in(scene) == [1000] }
  }

  expect scene.whirlpools() == []
}

test "whirlpools go on dying away after a merge, and after one is removed" {
  var scene = Scene(Settings { max_whirlpools: 2, half_life: 1.0 })
  scene.add_whirlpool(Whirlpool { position: vec2(1e6, 0.0), strength: -8000 })
  scene.add_whirlpool(Whirlpool { position: Vec.zero(), strength: 1000 })
  scene.step(1.0)
  scene.add_whirlpool(Whirlpool { position: Vec.zero(), strength: 500 })
  expect strengths_in(scene) == [-4000, 1000]
  scene.step(1.0)
  expect strengths_in(scene) == [-2000, 500]
  scene.retain_whirlpools(whirlpool => whirlpool.strength > 0)
  scene.step(1.0)
  expect strengths_in(scene) == [250]
}

// Each step is from a millionth of a second to a quarter of one.
type Cuts = List<(u8, u8)> where it.size <= 40

test "however time is cut, a strength stays near its true curve, and is gone in time" (
  large: Int,
  shift: u8,
  half_life: u8,
  cuts: Cuts,
) {
  (strength, seconds_to_halve) = (large >> (Int(shift) % 64), (F64(half_life) + 1.0).powi(3) / 1e5)
  var scene = Scene(Settings { half_life: seconds_to_halve, shortest_substep: 0.02 })
  scene.add_whirlpool(Whirlpool { position: Vec.zero(), strength })
  var time = 0.0, last = strength
  for (size, power) in cuts {
    seconds = (F64(size) + 1.0) / (10.0).powi(3 + Int(power) % 4)
    scene.step(seconds)
    time += seconds

    (now, curve) = (strengths_in(scene).sum(), F64(strength) * (0.5).pow(time / seconds_to_halve))
    expect F64(now).is_near(curve, max(1.0, curve.abs() / 1e6))
    expect 0 <= now <= last or last <= now <= 0
    if curve.abs() < 0.5 { expect scene.whirlpools() == [] }
    last = now
  }
}
