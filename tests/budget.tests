// The budget of points, and the order in which segments go to meet it.
import ribbons { Ribbon, Scene, Settings, Source, SourceId, Vec }
import vectors { vec2 }
import ../core/fixtures { direction }
import ./helpers {
  after_frames, everlasting, ink_in, points_in, scene_with, scene_with_source, specks_in, stripe,
}

// The line, the age and the two ends of each segment, in the order that they're drawn.
fn segments_in(ribbons: [Ribbon]) -> List<(SourceId, F64, Vec, Vec)> {
  ribbons.flat_map(ribbon => List.filled_by(ribbon.points.size - 1, i => {
    (ribbon.source, ribbon.points[i].age, ribbon.points[i].position, ribbon.points[i + 1].position)
  }))
}

// ---- The faintest go first ----

test "a budget too small for the sources is still kept" {
  max_points = each(0..8)
  var scene = Scene(Settings { max_points })
  for n in 0..5 { _ = scene.add_source(Source { position: vec2(F64(n), 0.0) }) }
  expect points_in(scene.step(0.1)) == max_points / 2 * 2
}

test "over budget, the thinner line goes first, and then the other's oldest end" {
  var (scene, thick) = scene_with_source(Settings { max_points: 60 })
  thin = scene.add_source(Source { position: vec2(0.0, 30.0), ink_per_second: 5.0 })
  expect scene.step(1.0).map(ribbon => ribbon.source) == [thick, thin]
  ribbons = scene.step(6.0)
  expect ribbons.map(ribbon => ribbon.source) == [thick] and points_in(ribbons) == 60
  expect ribbons[0].points[59].position == Vec.zero()
}

test "over budget, a thin middle goes before an older, thicker end, and the gap never closes" {
  var (scene, id) = scene_with_source(Settings { max_points: 40, lifetime: F64.infinity() })
  for (ink_per_second, seconds) in [(50.0, 0.5), (1.0, 1.0), (50.0, 1.0)] {
    scene.set_source(id, Source { position: Vec.zero(), ink_per_second })
    scene.step(seconds)
  }

  scene.remove_source(id)
  [older, newer] = scene.step(1.0) else panic("the line should be in two")
  expect points_in([older, newer]) == 40

  // Both ends are there, and the gap lies within the thin smoke, which is from 2 to 3 seconds old.
  expect older.points[0].age.is_near(3.5, 1e-9)
  expect newer.points[newer.points.size - 1].age.is_near(1.0, 1e-9)
  expect 2.0 < newer.points[0].age < older.points[older.points.size - 1].age < 3.0
}

test "over budget, the fainter of an old line and a new one loses its first points" {
  (ink, starts) = each((10.0, [0.0, 48.0]), (90.0, [48.0, 0.0]))
  var scene = Scene(Settings { max_points: 40 })
  ids = [scene.add_line(stripe, 50.0), scene.add_line(stripe, ink)]
  ribbons = scene.step(0.0)
  expect ribbons.map(ribbon => ribbon.source) == ids and points_in(ribbons) == 40
  expect ribbons.map(ribbon => ribbon.points[0].position.x) == starts
}

// ---- Even smoke goes in order ----

test "an even line that's over budget loses just its start, however long it is" {
  set_time_limit(120s)
  (max_points, length, ink, segments) =
    each((250, 1001.0, 500.0, 251.0), (10_000, 1_000_001.0, 500_000.0, 250_001.0))
  var scene = Scene(Settings { max_points })
  scene.add_line([Vec.zero(), vec2(length, 0.0)], ink)
  [ribbon] = scene.step(0.0) else panic("the line broke")
  share = F64(max_points - 1) / segments
  expect ribbon.points.size == max_points and ribbon.points.last()?.position == vec2(length, 0.0)
  expect ribbon.points[0].position.x.is_near(length * (1.0 - share), 1e-6)
  expect ink_in([ribbon]).is_near(ink * share, 1e-6)
}

test "of even stripes that are over budget, those that were laid first go first" {
  var scene = Scene()
  ids = List.filled_by(45, n => {
    scene.add_line([vec2(0.0, F64(n) * 10.0), vec2(1001.0, F64(n) * 10.0)], 500.0)
  })

  ribbons = scene.step(0.0)
  expect ribbons.map(ribbon => ribbon.source) == ids[5..]
  expect ribbons.map(ribbon => ribbon.points.size) == [172] + List.filled(39, 252)
  expect ribbons.all(ribbon => ribbon.points.last()?.position.x == 1001.0)
}

test "a new line that's a little fainter goes before an old one, unless the two are even" {
  (ink, sizes, starts) = each((49.9, [26, 14], [0.0, 48.0]), (49.99999, [14, 26], [48.0, 0.0]))
  var scene = Scene(Settings { ..everlasting, max_points: 40 })
  first = scene.add_line(stripe, 50.0)
  scene.step(1.0)
  second = scene.add_line([vec2(0.0, 10.0), vec2(100.0, 10.0)], ink)
  ribbons = scene.step(0.0)
  expect ribbons.map(ribbon => ribbon.source) == [first, second]
  expect ribbons.map(ribbon => ribbon.points.size) == sizes
  expect ribbons.map(ribbon => ribbon.points[0].position.x) == starts
}

test "steady sources keep their newest smoke, in one piece each, once the budget is full" {
  var scene = scene_with([], settings: Settings { ..everlasting, max_points: 1000 })
  places = [Vec.zero(), vec2(0.0, 100.0)]
  for position in places { _ = scene.add_source(Source { position }) }

  ribbons = after_frames(edit scene, 3600)
  expect ribbons.size == 2
  for i, ribbon in ribbons {
    expect ribbon.points.last()?.position == places[i] and ribbon.points[0].position.x >= 900.0
  }
}

// A line of two pieces, whose density is up to a millionth over the others'. A frame may follow. It
// has no corner, since rounding one off would thin the smoke there.
data Stroke { angle: u8, middle: i8, end: i8, excess: u8, waits: Bool }

type Strokes = List<Stroke> where it.size <= 6

test "even smoke that's over budget loses its oldest segments, in the order that they were laid" (
  strokes: Strokes,
  room: u8,
  shade: u16,
  wind: (i8, i8),
) {
  breeze = vec2(F64(wind.0), F64(wind.1))
  var scene = scene_with([], breeze, Settings { ..everlasting, max_points: Int(room) })
  var roomy = scene_with([], breeze, everlasting)
  for stroke in strokes {
    along = direction(F64(stroke.angle) / 256.0)
    (middle, end) = (along * (F64(stroke.middle) + 0.5), along * F64(stroke.end))
    density = (F64(shade) + 1.0) / 100.0 * (1.0 + F64(stroke.excess) / 256e6)
    ink = density * (middle.length() + (end - middle).length())
    scene.add_line([Vec.zero(), middle, end], ink)
    roomy.add_line([Vec.zero(), middle, end], ink)

    seconds = if stroke.waits { 1.0 / 60.0 } else { 0.0 }
    (kept, all) = (scene.step(seconds), roomy.step(seconds))
    expect points_in(kept) >= min(points_in(all), Int(room) - 1)
    expect segments_in(kept) == segments_in(all).last_items(segments_in(kept).size)
  }
}

test "an even line doesn't break, however near its density is to another's" {
  // Half of each line's 20 segments hold an odd billionth of ink, which is a millionth of theirs.
  for millionths in -1100..=1100 {
    var scene = Scene(Settings { ..everlasting, max_points: 30 })
    for share in [1.0, 1.0 + F64(millionths) / 1e6] {
      scene.add_line([Vec.zero(), vec2(79.0, 0.0)], 0.02 * share + 1e-8)
    }

    ribbons = scene.step(0.0)
    expect ribbons.size == 2 and ribbons.all(ribbon => ribbon.points.last()?.position.x == 79.0)
  }
}

// ---- Very long lines ----

test "a line of far more segments than memory holds fills the budget, and spares denser smoke" {
  set_time_limit(120s)
  spacing = each(4.0, 1e-9)
  var scene = Scene(Settings { spacing, max_points: 100 })
  scene.add_line([Vec.zero(), vec2(spacing, 0.0)], 1e9)
  before = scene.step(0.0)
  scene.add_line(List.filled_by(9, n => vec2(1e9, 1e9) * if n % 2 == 0 { 1.0 } else { -1.0 }), 1e9)
  ribbons = scene.step(0.0)
  expect ribbons[..1] == before and 99 <= points_in(ribbons) <= 100
}

test "a very long line keeps all its ink, if the few segments that have any fit the budget" {
  var scene = Scene()
  scene.add_line([vec2(-1e9, 0.0), vec2(1e9, 0.0)], 1e-6)
  ribbons = scene.step(0.0)
  expect specks_in(ribbons) == 1000 and ribbons.size == 1000
  for i, ribbon in ribbons {
    end = vec2(F64(i + 1) * 2e6 - 1e9, 0.0)
    expect ribbon.points.map(point => point.position) == [end - vec2(4.0, 0.0), end]
  }
}
