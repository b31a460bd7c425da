// Runs a scene with the default budgets until both have been full for some time, and checks every
// frame.
import random
import ribbons { Obstacle, Scene, Source, Whirlpool }
import vectors { vec2 }
import ../tests/flaws { flaw_in }

fn main() {
  rocks = [
    Obstacle { center: vec2(200.0, 10.0), radius: 40.0 },
    Obstacle { center: vec2(230.0, -30.0), radius: 25.0 },
  ]

  var scene = Scene(), rng = random.new(1), strength = 0, full_frames = 0
  scene.set_breeze(vec2(60.0, 0.0))
  scene.set_obstacles(rocks)
  for n in -2..=2 {
    _ = scene.add_source(Source { position: vec2(0.0, F64(n) * 10.0) })
  }

  for frame in 0..700 {
    if frame % 2 == 0 {
      added = rng.between(-1500, 1500)
      scene.add_whirlpool(Whirlpool { position: vec2(60.0, rng.normal() * 20.0), strength: added })
      strength += added
    }

    smoke = scene.step(0.02)
    points = smoke.flat_map(ribbon => ribbon.points)
    if points.size > 10_000 or scene.whirlpools().size > 200 { panic("over budget") }
    if points.size >= 9_999 and scene.whirlpools().size == 200 { full_frames += 1 }
    if scene.whirlpools().sum(each => each.strength) != strength { panic("strength changed") }
    if flaw_in(scene, rocks, smoke) is some(flaw) { panic("the scene has a {flaw}") }
  }

  if full_frames < 250 { panic("the budgets were hardly used") }
}
