// Prints an SVG picture of a spoon that stirs nine lines of cream, inside a ring of circles.
import markup
import math { tau }
import ribbons { Obstacle, Ribbon, Scene, Settings, Vec }
import vectors { vec2 }
import ./drawing { circle, strokes }

const frame_seconds = 1.0 / 60.0

fn direction(turns: F64) -> Vec { vec2((tau * turns).cos(), (tau * turns).sin()) }

const cup: List<Obstacle> =
  List.filled_by(32, i => Obstacle { center: direction(F64(i) / 32.0) * 270.0, radius: 34.0 })

// Where a hand would hold the spoon in each frame.
fn pointer(frame: Int) -> Vec { direction(F64(frame) * frame_seconds / 6.0) * 115.0 }

fn main() {
  var scene =
    Scene(Settings { max_points: 40_000, lifetime: F64.infinity(), wake: 1.0, half_life: 2.0 })
  scene.set_obstacles(cup)
  for line in -4..=4 { pour(edit scene, F64(line) * 45.0) }

  var cream = List<Ribbon>()
  for frame in 0..5 * 60 {
    // The spoon keeps its place in the list, so its shedding carries on from frame to frame.
    velocity = (pointer(frame + 1) - pointer(frame)) / frame_seconds
    spoon = Obstacle { center: pointer(frame), radius: 18.0, velocity }
    scene.set_obstacles(cup[..] + [spoon])
    cream = scene.step(frame_seconds)
  }

  Console.print(picture(cream, scene.obstacles()).text())
}

// Lays a stripe of cream across the cup, with a density of 4.
fn pour(edit scene: Scene, y: F64) {
  reach = (225.0 * 225.0 - y * y).sqrt()
  scene.add_line([vec2(-reach, y), vec2(reach, y)], 2.0 * reach * 4.0)
}

fn picture(cream: [Ribbon], obstacles: [Obstacle]) -> Html {
  solids = obstacles.map(each => circle(each.center, each.radius, "#8c97a6"))
  """
    <svg xmlns="http://www.w3.org/2000/svg" viewBox="-320 -320 640 640">
    <rect x="-320" y="-320" width="640" height="640" fill="#0c0e14"/>
    {circle(Vec.zero(), 270.0, "#3a2214")}
    <g stroke="#fff1d6">{strokes(cream)}</g>
    {solids}
    </svg>
    """
}
