// What happens to smoke once it's made: it's carried, gains points where it stretches, and fades.
import math { tau }
import ribbons { Scene, Settings, Source, Vec, Whirlpool }
import vectors { vec2 }
import ../core/fixtures { direction }
import ./helpers {
  after_frames, everlasting, is_near, points_in, scene_with, scene_with_source, specks_in, stripe,
}

// Smoke in a breeze of (50, 0) and some whirlpools, worked out plainly and in very short steps. A
// point of smoke is a whirlpool of no strength.
fn plainly_carried(bodies: [Whirlpool], seconds: F64) -> List<Whirlpool> {
  var now = copy bodies
  for _ in 0..200 {
    ahead = plainly_moved(now, now, seconds / 200.0)
    now = plainly_moved(plainly_moved(now, now, seconds / 400.0), ahead, seconds / 400.0)
  }

  now
}

// Moves each body at the velocity that it has in `probes`.
fn plainly_moved(bodies: [Whirlpool], probes: [Whirlpool], seconds: F64) -> List<Whirlpool> {
  List.filled_by(bodies.size, i => {
    var velocity = vec2(50.0, 0.0)
    for other in probes {
      offset = probes[i].position - other.position
      spread = offset.length_squared() + other.radius * other.radius
      velocity += vec2(-offset.y, offset.x) * (F64(other.strength) / tau / spread)
    }

    Whirlpool { ..bodies[i], position: bodies[i].position + velocity * seconds }
  })
}

// ---- Carrying and stretching ----

test "a line that a whirlpool stretches gains points and thins, with all its ink" {
  var (scene, id) = scene_with_source()
  before = scene.step(2.0)
  scene.remove_source(id)
  scene.add_whirlpool(Whirlpool { position: vec2(50.0, 5.0), strength: 8000 })
  after = scene.step(3.0)
  expect specks_in(before) == 100_000_000_000 and specks_in(after) == 100_000_000_000
  expect after.size == 1 and points_in(after) > 4 * points_in(before)
  expect after[0].points.any(point => point.density < 0.2)
}

test "a whirlpool winds up a line that was laid, with all its ink" {
  var scene = Scene(everlasting)
  scene.add_whirlpool(Whirlpool { position: Vec.zero(), strength: 10_000, radius: 12.0 })
  scene.add_line([vec2(20.0, 0.0), vec2(100.0, 0.0)], 80.0)
  [ribbon] = after_frames(edit scene, 120) else panic("the line broke")
  expect ribbon.points.size > 21 and specks_in([ribbon]) == 80_000_000_000
  expect is_near(ribbon.points[0].position, vec2(18.16, -8.37), 0.1)
  expect is_near(ribbon.points[ribbon.points.size - 1].position, vec2(95.12, 30.87), 0.1)
}

test "smoke among moving whirlpools goes where a plain, slow version takes it" {
  var (scene, id) = scene_with_source(Settings { spacing: 10.0 })
  scene.step(2.04)  // The last segment is now 9 long, so it will soon be split.
  scene.remove_source(id)
  for (x, y, strength) in [
    (20.0, 9.0, 2000),
    (45.0, -8.0, -2500),
    (60.0, 12.0, 1500),
    (85.0, 3.0, -900),
  ] {
    scene.add_whirlpool(Whirlpool { position: vec2(x, y), strength })
  }

  before = scene.step(0.0)[0].points
  tracers = before.map(point => Whirlpool { position: point.position, strength: 0 })
  expected = plainly_carried(tracers + scene.whirlpools(), 0.5)
  after = scene.step(0.5)[0].points
  expect before.size > 10 and after.size > before.size

  // New points have come between the old ones, which are known by their age.
  for i, point in before {
    moved =
      after.first_where(each => each.age.is_near(point.age + 0.5, 1e-9)) else panic("it's lost")
    expect is_near(moved.position, expected[i].position, 0.01)
  }

  for i, whirlpool in scene.whirlpools() {
    expect is_near(whirlpool.position, expected[before.size + i].position, 0.01)
  }
}

test "a ring drifts whole, with its ends together" {
  var scene = scene_with([])
  scene.add_line(
    [Vec.zero(), vec2(40.0, 0.0), vec2(40.0, 40.0), vec2(0.0, 40.0), Vec.zero()],
    160.0,
  )
  [laid] = scene.step(0.0) else panic("there should be one line")
  expect laid.points.size == 41 and laid.points.all(point => point.density.is_near(1.0, 1e-6))

  [ribbon] = after_frames(edit scene, 180) else panic("the line broke")
  expect specks_in([ribbon]) == 160_000_000_000
  expect is_near(ribbon.points[0].position, vec2(150.0, 0.0), 1e-6)
  expect ribbon.points.last()?.position == ribbon.points[0].position
  expect ribbon.points.all(point => point.age.is_near(3.0, 1e-9))
}

// ---- Straight lines gain no points ----

test "stripes whose length is a multiple of the spacing stay whole in an even breeze" {
  set_time_limit(120s)
  var scene = scene_with([], settings: everlasting)
  for n in 0..20 {
    scene.add_line([vec2(0.0, F64(n) * 50.0), vec2(1920.0, F64(n) * 50.0)], 1920.0)
  }

  ribbons = after_frames(edit scene, 1800)
  expect ribbons.size == 20 and points_in(ribbons) == 9620
  expect specks_in(ribbons) == 38_400_000_000_000
}

test "a slanting stripe gains no points in an even breeze" {
  var scene = scene_with([], vec2(50.0, 30.0))
  scene.add_line([Vec.zero(), vec2(60.0, 80.0)], 50.0)
  expect points_in(after_frames(edit scene, 600)) == 26
}

// A place on a straight line, at a whole number of spacings along it, or a hair past that.
data Stop { spacings: Int where -6 <= it <= 6, hair: Int where 0 <= it <= 2 }

type Stops = List<Stop> where it.size <= 4

test "a straight line that's only carried along gains no points, even if it doubles back" (
  stops: Stops,
  start: (i8, i8),
  angle: u8,
  wind: (i8, i8),
  tenths: u8,
) {
  spacing = F64(tenths) / 10.0 + 0.1
  (origin, along) = (vec2(F64(start.0), F64(start.1)), direction(F64(angle) / 256.0) * spacing)
  lengths = [-7.0, 0.0] + stops.map(stop => F64(stop.spacings) + F64(stop.hair) * 1e-14)
  var scene = Scene(Settings { spacing })
  scene.set_breeze(vec2(F64(wind.0), F64(wind.1)))
  scene.add_line(lengths.map(length => origin + along * length), 100.0)
  laid = points_in(scene.step(0.0))
  expect points_in(after_frames(edit scene, 60)) == laid
}

test "a source's straight line gains no points, if each substep gives just the most for a segment" (
  angle: u8,
  hundredths: u8,
) {
  // In a substep, the air goes one spacing, and the smoke lives an eighth of its lifetime.
  seconds = (F64(hundredths) + 1.0) / 100.0
  var (scene, _) = scene_with_source(Settings { longest_substep: seconds, lifetime: 8.0 * seconds })
  scene.set_breeze(direction(F64(angle) / 256.0) * 4.0 / seconds)
  for segments in 1..=8 { expect points_in(scene.step(seconds)) == segments + 1 }
}

// ---- Fading ----

test "smoke fades with age, and is gone at the end of its lifetime" {
  var (scene, id) = scene_with_source(Settings { lifetime: 2.0 })
  points = scene.step(5.0)[0].points
  expect points[0].age.is_near(2.0, 0.05)
  expect points.all(point => point.density.is_near(1.0 - point.age / 2.0, 0.03))
  scene.remove_source(id)
  expect scene.step(2.0) == []
}

test "a line that was laid fades with age, and is gone at the end of its lifetime" {
  var scene = Scene(Settings { lifetime: 2.0 })
  scene.add_line(stripe, 50.0)
  expect scene.step(1.0)[0].points.all(point => point.density.is_near(0.25, 1e-6))
  expect scene.step(1.01) == []
}

test "in still air, smoke piles up, and only takes more points so as to fade" {
  // The first 5 seconds are cut into parts of a sixteenth of 15 seconds, and a last, longer one.
  (lifetime, points) = each((F64.infinity(), 2), (15.0, 6))
  var scene = Scene(Settings { lifetime })
  _ = scene.add_source(Source { position: Vec.zero() })
  ribbons = scene.step(5.0)
  expect points_in(ribbons) == points and ribbons[0].points.all(point => point.density.is_finite())
}

test "in a faint breeze, a source that's on always shows smoke, and none lasts much too long" {
  var (scene, _) = scene_with_source(Settings { lifetime: 1.0 })
  scene.set_breeze(vec2(1.0, 0.0))
  for _ in 0..300 {
    [ribbon] = scene.step(1.0 / 60.0) else panic("there should be one line")
    expect ribbon.points[0].age < 1.2
  }
}

test "at any speed, the smoke that's shown is what was made in the last lifetime" (
  speed: u8,
  halvings: u8,
  tenths: u8,
) {
  lifetime = F64(tenths % 20 + 4) / 10.0
  var (scene, _) = scene_with_source(Settings { lifetime })
  scene.set_breeze(vec2(F64(speed) / F64(1 << (halvings % 12)), 0.0))
  for frame in 1..=250 {
    [ribbon] = scene.step(0.02) else panic("there should be one line")
    seconds = min(F64(frame) * 0.02, lifetime)
    expect ribbon.points.last()?.age == 0.0
    expect ribbon.points[0].age.is_near(seconds, lifetime / 15.0)
    expect (F64(specks_in([ribbon])) / 50e9).is_near(seconds, lifetime / 15.0)
    expect ribbon.points.size <= 18 + (F64(speed) * lifetime).to_int_clamped(0, 1000)
  }
}
