// Lays paths of 100,000 positions, at the ends of the ranges and across obstacles, into a scene
// that already has smoke, and checks what's left of each.
import random
import ribbons { Obstacle, Scene, Settings }
import vectors { vec2 }
import ../tests/flaws { flaw_in }

fn main() {
  var rng = random.new(1)
  for spacing in [1e-9, 4.0, 1e9] {
    for reach in [1e-9, 100.0, 1e9] {
      rocks = [
        Obstacle { center: vec2(0.0, 0.0), radius: reach },
        Obstacle { center: vec2(reach, 0.0), radius: reach },
      ]

      var scene = Scene(Settings { spacing, shortest_substep: 0.02 })
      scene.set_obstacles(rocks)
      for ink in [1e-4, 1.0, 1e9] {
        path =
          List.filled_by(100_000, _ => vec2(rng.float() - 0.5, rng.float() - 0.5) * 2.0 * reach)
        scene.add_line(path, ink)
        for seconds in [0.0, 0.02] {
          smoke = scene.step(seconds)
          points = smoke.flat_map(ribbon => ribbon.points)
          if not (9_999 <= points.size <= 10_000) { panic("the budget should be just full") }
          if flaw_in(scene, rocks, smoke) is some(flaw) { panic("the scene has a {flaw}") }
        }
      }
    }
  }

  // An even line that crosses the whole range 100,000 times keeps just its end.
  var even = Scene()
  zigzag = List.filled_by(100_000, n => vec2(if n % 2 == 0 { -1e9 } else { 1e9 }, F64(n)))
  even.add_line(zigzag, 1e9)
  [end] = even.step(0.0) else panic("the even line broke")
  if end.points.last()?.position != zigzag.last() { panic("the even line lost its end") }

  // With room for it, a line of a million segments is laid whole.
  var roomy = Scene(Settings { max_points: 1_000_001 })
  roomy.add_line([vec2(0.0, 0.0), vec2(3e6, 0.0), vec2(3e6, 1e6)], 123_456.789)
  [ribbon] = roomy.step(0.0) else panic("the line broke")
  if ribbon.points.size != 1_000_001 { panic("the wrong number of points") }
  if ribbon.points.sum(point => point.specks) != 123_456_789_000_000 { panic("the ink changed") }
}
