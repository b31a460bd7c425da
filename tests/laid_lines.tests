// Laying a whole line of smoke at once, with `add_line`.
import ribbons { Scene, Source, Vec }
import vectors { vec2 }
import ../core/fixtures { direction }
import ./flaws { is_clear }
import ./helpers { after_frames, ink_in, is_near, pillar, scene_with, specks_in, stripe }

// ---- Cutting the path, and sharing the ink ----

test "a line is laid at once, as one even ribbon of fresh smoke" {
  var scene = Scene()
  id = scene.add_line(stripe, 50.0)
  [ribbon] = scene.step(0.0) else panic("there should be one line")
  expect ribbon.source == id and ribbon.points.size == 26
  expect specks_in([ribbon]) == 50_000_000_000
  for i, point in ribbon.points {
    expect is_near(point.position, vec2(F64(i) * 4.0, 0.0), 1e-6)
    expect point.age == 0.0 and point.density.is_near(0.5, 1e-6)
  }
}

test "each piece of a path is cut by itself, and a repeated position is skipped" {
  var scene = Scene()
  scene.add_line([Vec.zero(), vec2(10.0, 0.0), vec2(10.0, 0.0), vec2(10.0, 6.0)], 32.0)
  [ribbon] = scene.step(0.0) else panic("there should be one line")
  expect ribbon.points.size == 6 and specks_in([ribbon]) == 32_000_000_000
  places = [(0.0, 0.0), (10.0 / 3.0, 0.0), (20.0 / 3.0, 0.0), (10.0, 0.0), (10.0, 3.0), (10.0, 6.0)]
  for i, (x, y) in places {
    expect is_near(ribbon.points[i].position, vec2(x, y), 1e-6)
    expect ribbon.points[i].density.is_near(2.0, 1e-6)
  }
}

test "a line's odd billionth goes to one of its segments" {
  var scene = Scene()
  scene.add_line([Vec.zero(), vec2(12.0, 0.0)], 1.0)
  expect scene.step(0.0)[0].points.map(point => Int(point.specks)).sorted()
    == [0, 333_333_333, 333_333_333, 333_333_334]
}

test "a line's ink is rounded to a billionth, and none is lost if it's too little to go round" {
  (ink, specks) = each((0.4e-9, 0), (0.6e-9, 1), (7.4e-9, 7), (1e9, 1_000_000_000_000_000_000))
  var scene = Scene()
  scene.add_line(stripe, ink)
  expect specks_in(scene.step(0.0)) == specks
}

test "a ring that's closed again after a rounding error is still one ribbon" {
  var scene = Scene()
  round = List.filled_by(33, n => direction(F64(n) / 32.0) * 40.0)
  expect round[32] != round[0]
  scene.add_line(round + [round[0]], 100.0)
  [ribbon] = scene.step(0.0) else panic("the line broke")
  expect ribbon.points.last()?.position == round[0] and specks_in([ribbon]) == 100_000_000_000
}

test "a line that's laid across an obstacle is pushed aside, with all its ink" {
  var scene = scene_with([pillar]), later = scene_with([])
  path = [Vec.zero(), vec2(200.0, 0.0)]
  scene.add_line(path, 50.0)
  later.add_line(path, 50.0)
  later.set_obstacles([pillar])
  [ribbon] = scene.step(0.0) else panic("the line broke")
  expect ribbon.points.all(point => is_clear([pillar], point.position))
  expect specks_in([ribbon]) == 50_000_000_000 and later.step(0.0) == [ribbon]
}

// ---- Ids ----

test "a line leaves a source's smoke alone, and its id is no source's" {
  var scene = scene_with([])
  source = scene.add_source(Source { position: vec2(0.0, 50.0) })
  before = after_frames(edit scene, 60)
  line = scene.add_line(stripe, 50.0)
  [first, second] = scene.step(0.0) else panic("there should be two lines")
  expect before == [first] and second.source == line and line != source

  expect scene.remove_source(line) fails :unknown_source
  expect scene.set_source(line, Source { position: Vec.zero() }) fails :unknown_source
  third = scene.add_source(Source { position: Vec.zero() })
  scene.remove_source(third)
  expect third != source and third != line

  own = after_frames(edit scene, 60).filter(ribbon => ribbon.source == source)
  expect own.size == 1 and ink_in(own).is_near(100.0, 1e-6)
}

test "a line with no ink lays nothing, but has an id of its own" {
  var scene = Scene()
  id = scene.add_line(stripe, 0.0)
  expect scene.step(0.0) == [] and scene.add_line(stripe, 0.0) != id
}
