import ./fixtures { circle, direction }
import ./layout { Layout }

// Sheds with a wake of 1, in air that doesn't carry the eddies off.
type Rig { air: Air, wakes: Wakes = Wakes(), pools: Whirlpools = Whirlpools(100) }

fn rig_of(circles: [Obstacle], breeze: Vec = vec2(50.0, 0.0)) -> Rig {
  var rig = Rig { air: Air { strength_unit: 1.0, breeze } }
  rig.set(circles)
  rig
}

fn Rig.set(edit self, circles: [Obstacle]) {
  @air.layout = Layout(circles)
  @wakes.resize(circles.size)
}

// Takes one substep, and returns the strengths that were shed in it.
fn Rig.substep(edit self, seconds: F64) -> List<Int> {
  before = @pools.list().size
  _ = @wakes.shed(1.0, @air, seconds, edit @pools, none)
  @pools.list()[before..].map(eddy => eddy.strength)
}

// In the rig's breeze, it sheds every 2 seconds.
const ball = circle(0.0, 0.0, 20.0)

test "what's left over counts toward the next eddy, but no whole one is saved up" {
  var rig = rig_of([ball])
  expect [1.5, 1.5, 0.9, 0.2, 20.0, 0.1, 1.9].map(seconds => rig.substep(seconds))
    == [[], [-4000], [], [4000], [-4000], [], [4000]]
}

test "an eddy that rounds to 0 keeps its turn, but the second of a pair is shed in any wind" {
  var rig = rig_of([ball])
  shed = [0.006, 0.007, 1e-6, 50.0].map(speed => {
    rig.air.breeze = vec2(speed, 0.0)
    rig.substep(101.0 / speed)
  })

  expect shed == [[], [-1], [1], [-4000]]
}

test "an eddy that would overflow its spin's total keeps its turn until it's next due" {
  (huge, waiting, later) =
    each((Int.min_value() + 3999, 0, -4000), (Int.max_value() - 3999, 1, 4000))
  var rig = rig_of([ball])
  rig.pools.add(Whirlpool { position: vec2(500.0, 0.0), strength: huge }, none)
  expect rig.substep(2.0).size == waiting and rig.substep(2.0) == []
  rig.pools.retain(whirlpool => whirlpool.strength != huge)
  expect rig.substep(1.0) == [] and rig.substep(1.0) == [later]
}

test "an eddy that's too strong for an Int, or whose opposite is, isn't shed" {
  // The first of these would have a strength of exactly -2^63.
  var rig = rig_of([circle(0.0, 0.0, 2.0.powi(29))], vec2(2.0.powi(29), 0.0))
  rig.air.strength_unit = each(0.125, 1e-9)
  expect rig.substep(6.0) == []
}

test "each circle carries on from the one that had its place, and an empty place keeps its turn" {
  (near, far) = (circle(0.0, 200.0, 10.0), circle(0.0, 400.0, 20.0))
  var rig = rig_of([ball, far])
  expect rig.substep(2.5) == [-4000, -4000]
  rig.set([near])
  rig.set([near, far])
  expect rig.substep(0.5) == [4000] and rig.substep(1.0) == [-2000] and rig.substep(0.5) == [4000]
}

test "an owed eddy waits at its own place, and is shed whole by a circle of any size" {
  (large, small) = (circle(0.0, 400.0, 100.0), circle(0.0, 200.0, 10.0))
  var rig = rig_of([large, ball])
  expect rig.substep(3.9) == [-4000]
  rig.set([])
  rig.set([small])
  expect rig.substep(0.9) == [] and rig.substep(0.2) == [-2000]
  rig.set([large, small])
  expect rig.substep(0.9) == [] and rig.substep(0.2) == [4000] and rig.substep(1.0) == [-2000]
}

// How many circles there are, their size, and for how many tenths of a second.
type Dips = List<(u8, u8, u8)> where it.size <= 30

test "however circles come and go, no more than one eddy for each place is left uncanceled" (
  dips: Dips,
) {
  var rig = rig_of([]), unpaired = List<Int>()
  for (count, size, tenths) in dips {
    rig.set(List.filled_by(Int(count % 4), i => circle(0.0, F64(i) * 900.0, F64(size) + 1.0)))
    for strength in rig.substep(F64(tenths) / 10.0) {
      if strength < 0 {
        unpaired.push(strength)
      } else {
        _ = unpaired.remove(unpaired.find(-strength) else panic("it cancels no eddy"))
      }
    }

    expect unpaired.size <= 3
  }
}

test "a shape goes by its first circle that isn't hidden, and the others keep their turns" {
  var rig = rig_of([circle(0.0, 0.0, 5.0), ball, circle(0.0, 400.0, 10.0)])
  expect rig.substep(2.0) == [-4000, -2000]
  rig.set([circle(0.0, 0.0, 5.0), circle(10.0, 0.0, 20.0), ball])
  expect rig.substep(2.0) == [4000] and rig.substep(2.0) == [-4000]
  rig.set([circle(0.0, 0.0, 5.0), circle(0.0, 0.0, 6.0), ball])
  expect rig.substep(2.0) == [2000]
}

test "a shape of more circles than can be fitted still sheds as one" {
  var rig = rig_of(List.filled_by(33, i => circle(F64(i), 0.0, 20.0)))
  expect rig.substep(2.0) == [-4000] and rig.pools.list()[0].position == vec2(72.0, 10.0)
}

test "an eddy whose place is covered is pushed out" {
  var rig = rig_of([ball, Obstacle { ..circle(40.0, 8.0, 6.0), velocity: vec2(50.0, 0.0) }])
  expect rig.substep(2.0) == [-4000]
  expect (rig.pools.list()[0].position - vec2(40.0, 14.0)).length() < 1e-6
}

// Each circle's center is within the one before.
type Chain = List<(u8, u8)> where 1 <= it.size <= 4

test "eddies are born where a survey of the rims puts them, in any wind" (
  chain: Chain,
  velocity: (i8, i8),
  angles: [u8; 2],
) {
  var circles = List<Obstacle>(), center = vec2(300.0, -70.0)
  for (size, angle) in chain {
    radius = F64(size) / 4.0 + 5.0
    circles.push(Obstacle { center, radius, velocity: vec2(F64(velocity.0), F64(velocity.1)) })
    center += direction(F64(angle) / 256.0) * radius
  }

  rims = circles.flat_map(
    each => List.filled_by(720, n => each.center + direction(F64(n) / 720.0) * each.radius)
  )
  var rig = rig_of(circles)
  for turn, angle in angles {
    (along, across) = (direction(F64(angle) / 256.0), direction(F64(angle) / 256.0 + 0.25))
    rig.air.breeze = circles[0].velocity + along * 30.0
    [strength] = rig.substep(100.0) else panic("one is due")

    (left, right) = (furthest(rims, across), -furthest(rims, -across))
    half_width = (left - right) / 2.0
    aside = (left + right) / 2.0 + if turn == 0 { half_width / 2.0 } else { -half_width / 2.0 }
    eddy = rig.pools.list()[turn]
    expect (eddy.position - along * (furthest(rims, along) + half_width) - across * aside).length()
      < 0.01
    expect eddy.radius.is_near(half_width / 2.0, 0.01)
    if turn == 0 { expect F64(strength).is_near(-4.0 * 30.0 * half_width, 0.6) }
  }

  expect rig.pools.list()[0].strength == -rig.pools.list()[1].strength
}

fn furthest(places: [Vec], toward: Vec) -> F64 {
  places.map(place => place.dot(toward)).max() else panic("there are some")
}
