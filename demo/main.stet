// Prints an SVG picture of incense rising past a ball, with sparks that ride the same air.
import markup
import random
import ribbons { Obstacle, Ribbon, Scene, Settings, Source, Vec, Whirlpool }
import vectors { vec2 }
import ./drawing { circle, pair, strokes }

const frame_seconds = 1.0 / 60.0
const tip = vec2(300.0, 840.0)  // In SVG, y points down.
const ball = Obstacle { center: vec2(335.0, 380.0), radius: 32.0 }

fn main() {
  var scene = Scene(Settings { max_points: 40_000, lifetime: 14.0 })
  scene.set_breeze(vec2(0.0, -55.0))
  scene.set_obstacles([ball])
  for strand in -3..=3 {
    _ = scene.add_source(Source { position: tip + vec2(F64(strand) * 2.0, 0.0) })
  }

  var rng = random.new(7), smoke = List<Ribbon>(), sparks = List<Vec>()
  for frame in 0..20 * 60 {
    if frame % 36 == 0 { scene.add_whirlpool(eddy(edit rng, frame / 36 % 2 == 0)) }
    if frame % 20 == 0 { sparks.push(tip + vec2(rng.normal() * 15.0, 0.0)) }

    smoke = scene.step(frame_seconds)
    for i, velocity in scene.flow_at_each(sparks) { sparks[i] += velocity * frame_seconds }

    scene.retain_whirlpools(whirlpool => whirlpool.position.y > -300.0)
    sparks.retain(spark => spark.y > 0.0)
  }

  Console.print(picture(smoke, sparks).text())
}

// A warm plume sheds eddies on either side, which spin so that its middle rises fastest.
fn eddy(edit rng: random.Rng, is_left: Bool) -> Whirlpool {
  side = if is_left { -1 } else { 1 }
  Whirlpool {
    position: tip + vec2(F64(side * rng.between(4, 20)), -F64(rng.between(140, 200))),
    strength: side * rng.between(2500, 5500),
    radius: 11.0,
  }
}

fn picture(smoke: [Ribbon], sparks: [Vec]) -> Html {
  var dots = List<Html>()
  for spark in sparks { dots.push(circle(spark, 1.5, "#ffa040")) }

  """
    <svg xmlns="http://www.w3.org/2000/svg" viewBox="0 0 600 900">
    <rect width="600" height="900" fill="#0c0e14"/>
    <path d="M{pair(tip)} 290,900" stroke="#6b4a32" stroke-width="6"/>
    {circle(ball.center, ball.radius, "#303848")}
    <g stroke="#cfdcf0">{strokes(smoke)}</g>
    {dots}{circle(tip, 4.0, "#ff6a2a")}
    </svg>
    """
}
