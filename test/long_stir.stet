// Swings a wall and some spoons to and fro, through one another and through smoke, until both
// budgets have been full for some time, and checks every frame.
import ribbons { Obstacle, Scene, Settings, Source }
import vectors { vec2 }
import ../tests/flaws { flaw_in }

fn main() {
  wall = List.filled_by(7, i => Obstacle { center: vec2(0.0, F64(i - 3) * 25.0), radius: 20.0 })
  spoons =
    List.filled_by(20, i => Obstacle { center: vec2(-200.0, F64(i - 10) * 30.0), radius: 5.0 })

  var scene = Scene(Settings { wake: 1.0, half_life: 20.0, shortest_substep: 0.02 })
  var full_frames = 0
  scene.set_obstacles(wall + spoons)
  for n in -20..20 {
    _ = scene.add_source(Source { position: vec2(-50.0, F64(n) * 15.0) })
  }

  for frame in 0..600 {
    speed = if frame / 150 % 2 == 0 { 100.0 } else { -100.0 }
    scene.set_obstacles(scene.obstacles().map(circle => {
      Obstacle { ..circle, velocity: vec2(if circle.radius == 5.0 { speed } else { -speed }, 0.0) }
    }))

    smoke = scene.step(0.02)
    points = smoke.flat_map(ribbon => ribbon.points)
    if points.size > 10_000 or scene.whirlpools().size > 200 { panic("over budget") }
    if points.size >= 9_999 and scene.whirlpools().size == 200 { full_frames += 1 }
    if flaw_in(scene, scene.obstacles(), smoke) is some(flaw) { panic("the scene has a {flaw}") }
  }

  if full_frames < 200 { panic("the budgets were hardly used") }
}
