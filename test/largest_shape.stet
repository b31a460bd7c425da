// Blows smoke and whirlpools at a wall of as many circles as a shape may have, and checks that the
// air goes round it, and that every line gets past.
import ribbons { Obstacle, Scene, Settings, Source, Whirlpool }
import vectors { vec2 }

fn main() {
  wall =
    List.filled_by(32, i => Obstacle { center: vec2(0.0, (F64(i) - 15.5) * 30.0), radius: 20.0 })

  var scene = Scene(Settings { spacing: 12.0 })
  scene.set_breeze(vec2(100.0, 0.0))
  scene.set_obstacles(wall)
  for velocity in scene.flow_at_each(wall.map(circle => circle.center - vec2(20.001, 0.0))) {
    if not (velocity.x.abs() <= 10.0) { panic("air crosses the wall") }
  }

  for y in [-400.0, -250.0, 250.0, 400.0] {
    position = vec2(-60.0, y)
    _ = scene.add_source(Source { position })
    scene.add_whirlpool(Whirlpool { position: position - vec2(0.0, 10.0), strength: 100 })
  }

  lines = scene.step(8.0)
  if lines.size != 4 { panic("a line broke") }
  if lines.any(line => not (line.points[0].position.x > 20.0)) { panic("a line was stopped") }
  if scene.whirlpools().any(each => not (each.position.x > 20.0)) {
    panic("a whirlpool was stopped")
  }
}
