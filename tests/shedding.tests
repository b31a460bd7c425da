// The eddies that obstacles shed.
import math { tau }
import ribbons { Obstacle, Scene, Settings }
import vectors { vec2 }
import ../core/fixtures { circle, direction }
import ./helpers { after_frames, ball, is_near, moving, scene_with, spoon, strengths_in, wall }

const shedding = Settings { wake: 1.0 }

// ---- When and where ----

test "a circle sheds eddies in opposite pairs, even if the wind changes between the two" {
  var scene = scene_with([ball], settings: shedding)
  _ = after_frames(edit scene, 114)
  expect scene.whirlpools() == []
  _ = after_frames(edit scene, 12)
  [eddy] = scene.whirlpools() else panic("there should be one")
  expect eddy.strength == -4000 and eddy.radius == 10.0
  expect is_near(eddy.position, vec2(144.0, 10.0), 2.0)

  scene.set_breeze(vec2(100.0, 0.0))
  _ = after_frames(edit scene, 126)
  expect strengths_in(scene) == [-4000, 4000, -8000]
}

test "a wall sheds as one obstacle" {
  var scene = scene_with(wall, settings: shedding)
  _ = after_frames(edit scene, 564)
  expect scene.whirlpools() == []
  _ = after_frames(edit scene, 12)
  [eddy] = scene.whirlpools() else panic("there should be one")
  expect eddy.strength == -19_000 and eddy.radius == 47.5
  expect is_near(eddy.position, vec2(219.0, 47.0), 3.0)
}

test "nothing is shed with no wake, or by a circle that goes with the breeze" {
  var scene = each(scene_with([ball]), scene_with([spoon], settings: shedding))
  _ = after_frames(edit scene, 600)
  expect scene.whirlpools() == []
}

test "an eddy is born at the end of its substep, behind where the circle is by then" {
  var scene = Scene(Settings { wake: 0.5, strength_unit: 4.0, shortest_substep: 0.02 })
  scene.set_obstacles([spoon])
  scene.step(1.99)
  expect scene.whirlpools() == []
  scene.step(0.02)
  [eddy] = scene.whirlpools() else panic("there should be one")
  expect eddy.strength == -500 and is_near(eddy.position, vec2(60.5, -10.0), 1e-9)
}

test "a spoon that follows a pointer sheds by how far it has gone, however it turns" {
  var scene = Scene(shedding)
  for frame in 0..9 * 60 {
    outward = direction(F64(frame) / 60.0 * 50.0 / 200.0 / tau)
    scene.set_obstacles([
      Obstacle { ..spoon, center: outward * 200.0, velocity: outward.perpendicular() * 50.0 },
    ])
    scene.step(1.0 / 60.0)
  }

  expect strengths_in(scene) == [-4000, 4000, -4000, 4000]
}

// ---- Canceling in pairs ----

test "eddies merge to meet the budget, and setting a circle again or twice changes nothing" {
  (circles, is_set_again) = (each([ball][..], [ball, ball][..]), each(false, true))
  var scene = scene_with(circles, settings: Settings { ..shedding, max_whirlpools: 2 })
  for _ in 0..21 * 60 {
    if is_set_again { scene.set_obstacles(circles) }
    scene.step(1.0 / 60.0)
  }

  expect strengths_in(scene) == [-20_000, 20_000]
}

test "a spoon that's dipped again and again doesn't wind the air up" {
  var scene = Scene(shedding)
  for _ in 0..20 {
    scene.set_obstacles(moving([circle(0.0, 0.0, 18.0)], vec2(150.0, 0.0)))
    _ = after_frames(edit scene, 45)
    scene.set_obstacles([])
    _ = after_frames(edit scene, 10)
  }

  expect strengths_in(scene) == List.filled_by(20, n => if n % 2 == 0 { -10_800 } else { 10_800 })
}

test "an eddy is born at its full strength, and cancels the first as that was at birth" {
  var scene = scene_with([ball], settings: Settings { ..shedding, half_life: 2.0 })
  for _ in 0..200 { scene.step(0.02) }
  expect strengths_in(scene) == [-2000, 4000]
}
