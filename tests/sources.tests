// How a source draws its line, as it stands, pauses or is dragged.
import ribbons { Ribbon, Scene, Settings, Source, Vec, Whirlpool }
import vectors { vec2 }
import ../core/fixtures { circle }
import ./helpers {
  everlasting, ink_in, is_near, is_near_line, pillar, scene_with, scene_with_source, specks_in,
}

// Whether there are points between these two values of x, and all have a density near 1.
fn is_even_between(ribbon: Ribbon, low: F64, high: F64) -> Bool {
  points = ribbon.points.filter(point => low <= point.position.x <= high)
  not points.is_empty() and points.all(point => point.density.is_near(1.0, 0.01))
}

// ---- Standing ----

test "a breeze draws one even line, with the right ages, at any frame rate" {
  frames = each(1, 120, 900)
  var (scene, id) = scene_with_source()
  for _ in 0..frames { scene.step(2.0 / F64(frames)) }
  ribbons = scene.step(0.0)
  expect ribbons.size == 1 and ribbons[0].source == id
  points = ribbons[0].points
  expect 26 <= points.size <= 51
  expect is_near(points[0].position, vec2(100.0, 0.0), 1e-9)
  expect points[points.size - 1].position == Vec.zero()
  for point in points {
    expect point.age.is_near(point.position.x / 50.0, 1e-9)
    expect point.density.is_near(1.0, 1e-6)
  }
}

test "a line isn't broken by the tiny step that's left over when a second is cut into tenths" {
  var (scene, _) = scene_with_source()
  for _ in 0..3 {
    var left = 1.0
    while left > 0.0 {
      scene.step(min(left, 0.1))
      left -= 0.1
    }
  }

  expect scene.step(0.0).size == 1
}

test "a segment that can hold no more ink is followed by a new line" {
  var scene = Scene(Settings { longest_substep: 1.0, lifetime: F64.infinity() })
  _ = scene.add_source(Source { position: Vec.zero(), ink_per_second: 1e9 })
  specks = scene.step(10.0).map(ribbon => ribbon.points[1].specks)
  expect specks == [9_000_000_000_000_000_000, 1_000_000_000_000_000_000]
}

test "a very faint source's ink is rounded in each substep" {
  (frames, ribbons, specks) = each((60, 1, 120), (240, 0, 0))
  var scene = scene_with([], settings: everlasting)
  _ = scene.add_source(Source { position: Vec.zero(), ink_per_second: 1e-7 })
  for _ in 0..frames { scene.step(1.0 / F64(frames)) }
  smoke = scene.step(0.0)
  expect smoke.size == ribbons and specks_in(smoke) == specks
}

// ---- Pausing and removing ----

test "a source can be moved, paused and removed" {
  var (scene, id) = scene_with_source()
  other = scene.add_source(Source { position: vec2(0.0, 30.0) })
  scene.step(1.0)
  scene.set_source(id, Source { position: Vec.zero(), ink_per_second: 0.0 })
  scene.remove_source(other)
  scene.step(1.0)
  scene.set_source(id, Source { position: vec2(0.0, 9.0) })
  ribbons = scene.step(1.0)
  expect ribbons.map(ribbon => ribbon.source) == [id, other, id]
  expect specks_in(ribbons) == 150_000_000_000
  expect ribbons[2].points.all(point => point.position.y == 9.0)
  expect scene.remove_source(other) fails :unknown_source
  expect scene.set_source(other, Source { position: Vec.zero() }) fails :unknown_source
}

test "a new source never gets the id of another, even one that was removed" {
  var (scene, first) = scene_with_source()
  second = scene.add_source(Source { position: Vec.zero() })
  scene.remove_source(each(first, second))
  third = scene.add_source(Source { position: Vec.zero() })
  expect first != second and third != first and third != second
}

test "a source that's off holds up no other, and starts a new line when it's on again" {
  var (scene, id) = scene_with_source()
  other = scene.add_source(Source { position: vec2(0.0, 30.0), ink_per_second: 7.0 })

  // The line is split in the last substep before the pause, for some of these times.
  substeps = each(1..10)
  scene.step(0.02 * F64(substeps))
  scene.set_source(id, Source { position: Vec.zero(), ink_per_second: 0.0 })
  scene.step(0.02)
  scene.set_source(id, Source { position: Vec.zero() })
  expect scene.step(0.02).map(ribbon => (ribbon.source, specks_in([ribbon])))
    == [(id, substeps * 1_000_000_000), (other, (substeps + 2) * 140_000_000), (id, 1_000_000_000)]
}

test "a source that's on again doesn't take hold of its old line, however that has stretched" {
  var (scene, id) = scene_with_source()
  scene.step(1.0)
  scene.add_whirlpool(Whirlpool { position: vec2(25.0, 5.0), strength: 8000 })
  scene.set_source(id, Source { position: Vec.zero(), ink_per_second: 0.0 })
  scene.step(0.02 * F64(each(10..20)))
  scene.set_source(id, Source { position: Vec.zero() })
  expect scene.step(0.02).map(ribbon => specks_in([ribbon])) == [50_000_000_000, 1_000_000_000]
}

test "a source that was off for a step starts at its new position" {
  var scene = Scene(everlasting)
  id = scene.add_source(Source { position: Vec.zero(), ink_per_second: 600.0 })
  scene.step(1.0 / 60.0)
  scene.set_source(id, Source { position: Vec.zero(), ink_per_second: 0.0 })
  scene.step(1.0 / 60.0)
  scene.set_source(id, Source { position: vec2(600.0, 0.0), ink_per_second: 600.0 })
  expect scene.step(1.0).map(ribbon => ribbon.points.map(point => point.position.x))
    == [[0.0, 0.0], [600.0, 600.0]]
}

test "a source that's off for no time, between two steps, still travels to its new position" {
  var scene = Scene(everlasting)
  id = scene.add_source(Source { position: Vec.zero(), ink_per_second: 600.0 })
  scene.step(1.0 / 60.0)
  scene.set_source(id, Source { position: Vec.zero(), ink_per_second: 0.0 })
  scene.step(0.0)
  scene.set_source(id, Source { position: vec2(600.0, 0.0), ink_per_second: 600.0 })
  [ribbon] = scene.step(1.0) else panic("the line broke")
  expect ink_in([ribbon]).is_near(610.0, 1e-6) and is_even_between(ribbon, 100.0, 500.0)
}

test "a source that's moved, but is off or removed by the next step, draws nothing on the way" {
  is_removed = each(false, true)
  var scene = Scene(everlasting)
  id = scene.add_source(Source { position: Vec.zero(), ink_per_second: 600.0 })
  scene.step(1.0 / 60.0)
  ink_per_second = if is_removed { 600.0 } else { 0.0 }
  scene.set_source(id, Source { position: vec2(600.0, 0.0), ink_per_second })
  if is_removed { scene.remove_source(id) }

  [ribbon] = scene.step(1.0) else panic("there should be one line")
  expect ribbon.points.map(point => point.position) == [Vec.zero(), Vec.zero()]
  expect ink_in([ribbon]).is_near(10.0, 1e-6)
}

// ---- Dragging ----

test "a source that's moved draws a line there, and one inside an obstacle smokes from the rim" {
  var scene = Scene()
  scene.set_obstacles([pillar])
  id = scene.add_source(Source { position: vec2(100.0, 38.0) })
  scene.step(0.02)
  scene.set_source(id, Source { position: vec2(100.0, 7.0) })
  [ribbon] = scene.step(0.1) else panic("the line broke")
  expect ribbon.points.size >= 5 and ribbon.points[0].position == vec2(100.0, 38.0)
  expect is_near(ribbon.points[ribbon.points.size - 1].position, vec2(100.0, 22.0), 1e-6)
}

test "a source that jumps across the breeze leaves no smoke upwind" {
  var (scene, id) = scene_with_source()
  scene.step(1.0)
  scene.set_source(id, Source { position: vec2(0.0, 200.0) })
  expect scene.step(0.2)[0].points.all(point => point.position.x > -4.0)
}

test "a source that darts out and back draws a line all the way" {
  var (scene, id) = scene_with_source()
  scene.step(1.0)
  for y in [200.0, 0.0] {
    scene.set_source(id, Source { position: vec2(0.0, y) })
    scene.step(0.02)
  }

  expect scene.step(0.2)[0].points.any(point => point.position.y > 196.0)
}

type TinyPower = Int where -300 <= it <= -12

data Move {
  x: i8,
  y: i8,
  is_short: Bool,
  substeps: Int where 1 <= it <= 3,
  // Before each substep, there may be a step of 10 to this power, which is too short to give ink.
  instant: TinyPower? = none,
}

type Moves = List<Move> where it.size <= 10

test "however a source moves, its line is its path, blown along by the breeze" (
  moves: Moves,
  wind: (i8, i8),
) {
  var (scene, id) = scene_with_source()
  breeze = vec2(F64(wind.0), F64(wind.1)) * 4.0
  scene.set_breeze(breeze)
  scene.step(0.02)

  // The last move waits for the long segments to be split.
  var path: List<Vec> = [breeze * 0.02, Vec.zero()], position = Vec.zero()
  for move in moves + [Move { x: 0, y: 0, is_short: true, substeps: 3 }; 3] {
    position += vec2(F64(move.x), F64(move.y)) / if move.is_short { 32.0 } else { 1.0 }
    scene.set_source(id, Source { position })
    for _ in 0..move.substeps {
      if move.instant is some(power) { scene.step((10.0).powi(power)) }
      scene.step(0.02)
      path = path.map(each => each + breeze * 0.02) + [position]
    }
  }

  // Each stays within one and a half spacings of the other.
  [ribbon] = scene.step(0.0) else panic("the line broke")
  line = ribbon.points.map(point => point.position)
  expect line.all(each => is_near_line(path, each, 6.0))
  expect path.all(each => is_near_line(line, each, 6.0))
}

test "a dragged source draws no beads, at 30 Hz or with a strong whirlpool far away" {
  (frames, strength, breeze) = each((60, 0, 0.0), (60, 40_000, 0.0), (30, 0, 0.0), (30, 0, 50.0))
  var scene = scene_with([], vec2(0.0, breeze), everlasting)
  scene.add_whirlpool(Whirlpool { position: vec2(1e6, 0.0), strength })
  id = scene.add_source(Source { position: Vec.zero(), ink_per_second: 600.0 })
  for frame in 0..frames {
    position = vec2(F64(600 / frames * frame), 0.0)
    scene.set_source(id, Source { position, ink_per_second: 600.0 })
    scene.step(1.0 / F64(frames))
  }

  [ribbon] = scene.step(0.0) else panic("the line broke")
  expect ink_in([ribbon]).is_near(600.0, 1e-6)
  expect is_even_between(ribbon, 100.0, 400.0)
}

test "a source travels to its last position through the next step that takes any time" {
  var scene = Scene(everlasting)
  id = scene.add_source(Source { position: Vec.zero(), ink_per_second: 600.0 })
  scene.step(1.0 / 60.0)
  for position in [vec2(0.0, 500.0), vec2(600.0, 0.0)] {
    scene.set_source(id, Source { position, ink_per_second: 600.0 })
  }

  scene.step(0.0)
  [ribbon] = scene.step(1.0) else panic("the line broke")
  expect specks_in([ribbon]) == 610_000_000_000
  expect ribbon.points.all(point => point.position.y == 0.0)
  expect is_even_between(ribbon, 100.0, 500.0)
  middle = ribbon.points.min_by(point => (point.position.x - 300.0).abs()) else panic("it's empty")
  expect middle.age.is_near(0.5, 0.01)
}

test "passing through a circle doesn't bend a source's way" {
  var scene = scene_with([circle(300.0, 0.0, 30.0)], Vec.zero(), everlasting)
  id = scene.add_source(Source { position: vec2(0.0, 10.0), ink_per_second: 600.0 })
  scene.step(1.0 / 60.0)
  scene.set_source(id, Source { position: vec2(600.0, 10.0), ink_per_second: 600.0 })
  [ribbon] = scene.step(1.0) else panic("the line broke")
  expect ink_in([ribbon]).is_near(610.0, 1e-6)

  beyond = ribbon.points.filter(point => point.position.x > 400.0)
  expect not beyond.is_empty()
  for point in beyond {
    expect point.position.y.is_near(10.0, 0.01) and point.density.is_near(1.0, 0.01)
    expect point.age.is_near(1.0 - point.position.x / 600.0, 0.001)
  }
}

test "when one source is removed, each of the others still goes its own way" {
  var scene = Scene(everlasting)
  ids = [(0.0, 60.0), (100.0, 300.0), (200.0, 600.0)].map(((y, ink_per_second)) => {
    scene.add_source(Source { position: vec2(0.0, y), ink_per_second })
  })

  scene.step(1.0 / 60.0)
  ends = [Vec.zero(), vec2(300.0, 100.0), vec2(-300.0, 200.0)]
  scene.remove_source(ids[0])
  scene.set_source(ids[1], Source { position: ends[1], ink_per_second: 300.0 })
  scene.set_source(ids[2], Source { position: ends[2], ink_per_second: 600.0 })

  ribbons = scene.step(1.0)
  expect ribbons.map(ribbon => ribbon.source) == ids
  for i, ink in [1.0, 305.0, 610.0] {
    expect ink_in([ribbons[i]]).is_near(ink, 1e-6)
    expect ribbons[i].points.all(point => point.position.y == ends[i].y)
    expect ribbons[i].points.last()?.position == ends[i]
  }
}

// A frame's length, in 240ths of a second. It has up to 14 substeps.
type FrameTime = Int where 1 <= it <= 64
type FrameTimes = List<FrameTime> where 1 <= it.size <= 4

test "a source that's dragged evenly draws an even line, however time is cut into frames" (
  times: FrameTimes,
  drag: (i8, i8),
  wind: (i8, i8),
) {
  velocity = vec2(F64(drag.0) + 0.5, F64(drag.1)) * 8.0
  breeze = vec2(F64(wind.0), F64(wind.1))
  ink_per_second = (breeze - velocity).length()
  if ink_per_second == 0.0 { return }

  // It starts in a step that's too short to leave a dot.
  var scene = scene_with([], breeze, everlasting), time = 0.0, frame = 0
  id = scene.add_source(Source { position: Vec.zero(), ink_per_second })
  scene.step(1e-300)
  while time < 0.5 {
    seconds = F64(times[frame % times.size]) / 240.0
    (time, frame) = (time + seconds, frame + 1)
    scene.set_source(id, Source { position: velocity * time, ink_per_second })
    scene.step(seconds)
  }

  // Each point was made where the source was at the time, and has drifted since.
  [ribbon] = scene.step(0.0) else panic("the line broke")
  for point in ribbon.points {
    expect point.density.is_near(1.0, 1e-6)
    expect is_near(point.position, velocity * (time - point.age) + breeze * point.age, 1e-6)
  }
}
