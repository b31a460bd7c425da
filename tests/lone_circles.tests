// How a line of smoke gets round a lone circle in one piece.
import ribbons { Obstacle, Ribbon, Scene, Settings, Source, Vec }
import vectors { vec2 }
import ../core/fixtures { circle, direction }
import ./helpers {
  after_frames, ball, everlasting, is_near, is_near_line, moving, points_in, scene_with,
  scene_with_source, specks_in,
}

// Whether the line gets past a circle, and is on this side of it all the while that it's alongside.
fn passes(ribbon: Ribbon, circle: Obstacle, downwind: Vec, side: Vec) -> Bool {
  offsets = ribbon.points.map(point => (point.position - circle.center) / circle.radius)
  alongside = offsets.filter(offset => offset.dot(downwind).abs() < 0.9)
  offsets[0].dot(downwind) > 1.0
    and not alongside.is_empty()
    and alongside.all(offset => offset.dot(side) > 0.0)
}

// ---- Meeting it head on ----

test "a line that's aimed at a circle's center goes round it, and carries on" {
  (y, side) = each((0.0, 1.0), (0.2, 1.0), (-0.2, -1.0))
  var scene = scene_with([ball])
  _ = scene.add_source(Source { position: vec2(0.0, y) })
  [ribbon] = after_frames(edit scene, 600) else panic("the line broke")
  expect passes(ribbon, ball, vec2(1.0, 0.0), vec2(0.0, side))
  expect specks_in([ribbon]) == 600 * 833_333_333
  beyond = ribbon.points.filter(point => point.position.x > 120.0)
  expect beyond.sum(point => point.specks) >= 300 * 833_333_333
  expect is_near(scene.flow_at(vec2(80.0, 0.0)), Vec.zero(), 1e-9)
}

test "incense goes round a circle that's straight above it" {
  above = circle(300.0, 450.0, 50.0)
  var scene = scene_with([above], vec2(0.0, -55.0))
  _ = scene.add_source(Source { position: vec2(300.0, 840.0) })
  [ribbon] = after_frames(edit scene, 900) else panic("the line broke")
  expect passes(ribbon, above, vec2(0.0, -1.0), vec2(1.0, 0.0))
}

test "a line that's aimed at a lone circle gets past it whole, on the side that it should" (
  wind: (i8, i8),
  size: u8,
  distance: u8,
  aim: i8,
  is_jerky: Bool,
) {
  breeze = if wind == (0, 0) { vec2(50.0, 0.0) } else { vec2(F64(wind.0), F64(wind.1)) }
  (radius, downwind) = (F64(size) + 8.0, breeze / breeze.length())
  target = circle(300.0, -70.0, radius)

  // The source is from 1 to 5 radii from the center, and is aimed up to 0.127 of one aside.
  offset = vec2(-1.0 - F64(distance) / 64.0, F64(aim) / 1000.0) * radius
  crossing = radius / breeze.length()
  var scene = Scene(Settings { lifetime: F64.infinity(), longest_substep: crossing })
  scene.set_breeze(breeze)
  scene.set_obstacles([target])
  _ = scene.add_source(Source { position: target.center + offset.rotate(downwind) })
  frames = if is_jerky { 4 } else { 400 }
  for _ in 0..frames { scene.step(20.0 * crossing / F64(frames)) }

  // A line that's aimed less than a hundredth to the negative side may take either.
  [ribbon] = scene.step(0.0) else panic("the line broke")
  sides: List<F64> = if aim >= 0 { [1.0] } else if aim <= -10 { [-1.0] } else { [1.0, -1.0] }
  expect sides.any(side => passes(ribbon, target, downwind, downwind.perpendicular() * side))
}

test "a line goes round a circle that's put right on it, and leaves no dot behind" {
  var (scene, _) = scene_with_source()
  scene.step(4.0)
  scene.set_obstacles([ball])
  [ribbon] = after_frames(edit scene, 420) else panic("the line broke")
  expect passes(ribbon, ball, vec2(1.0, 0.0), vec2(0.0, 1.0))
  expect ribbon.points.all(point => not is_near(point.position, vec2(120.0, 0.0), 0.1))
}

test "a line goes round each of a row of circles, on one side" {
  row = [ball, circle(each(145.0, 200.0), 0.0, 20.0), circle(300.0, 0.0, 40.0)]
  var (scene, _) = scene_with_source()
  scene.set_obstacles(row)
  [ribbon] = scene.step(18.0) else panic("the line broke")
  expect row.all(each => passes(ribbon, each, vec2(1.0, 0.0), vec2(0.0, 1.0)))
}

test "a circle that runs straight along a line passes it on the side that its wind gives" {
  var (scene, id) = scene_with_source()
  scene.step(1.0)
  scene.remove_source(id)
  scene.set_breeze(Vec.zero())

  // The line is from 0 to 50. A second circle, far off, has the opposite wind.
  (x, speed, side) = each((-100.0, 50.0, -1.0), (150.0, -50.0, 1.0))
  other = Obstacle { center: vec2(0.0, 1e6), radius: 1.0, velocity: vec2(-speed, 0.0) }
  scene.set_obstacles([other] + moving([circle(x, 0.0, 20.0)], vec2(speed, 0.0)))
  [ribbon] = after_frames(edit scene, 480) else panic("the line broke")
  expect ribbon.points.all(point => point.position.y * side > 0.0)
  expect ribbon.points.all(
    point => (scene.obstacles()[1].center.x - point.position.x) / speed > 0.5
  )
}

// ---- Lying across it ----

test "a stripe through a circle's center gets round it in ten frames, and stays whole" {
  (start, is_laid_first) =
    each((vec2(-100.0, 0.0), false), (vec2(0.0, -99.0), false), (vec2(-100.0, 0.0), true))

  var scene = Scene(everlasting)
  if not is_laid_first { scene.set_obstacles([circle(0.0, 0.0, 30.0)]) }
  scene.add_line([start, start.normalize_or_zero() * -100.0], 200.0)
  if is_laid_first { scene.set_obstacles([circle(0.0, 0.0, 30.0)]) }

  [early] = after_frames(edit scene, 10) else panic("the line broke")
  expect not is_near_line(early.points.map(point => point.position), Vec.zero(), 29.0)
  [late] = after_frames(edit scene, 110) else panic("the line broke")
  expect specks_in([late]) == 200_000_000_000
}

test "a stripe gets round a circle that moves, and round each of two" {
  (circles, reach) = each(
    (moving([circle(0.0, 0.0, 30.0)], vec2(0.0, 20.0)), 100.0),
    ([-100.0, 100.0].map(x => circle(x, 0.0, 30.0)), 200.0),
  )

  var scene = scene_with(circles, Vec.zero(), everlasting)
  scene.add_line([vec2(-reach, 0.0), vec2(reach, 0.0)], 2.0 * reach)
  [early] = after_frames(edit scene, 10) else panic("the line broke")
  line = early.points.map(point => point.position)
  expect not scene.obstacles().any(each => is_near_line(line, each.center, 29.0))
  [late] = after_frames(edit scene, 110) else panic("the line broke")
  expect F64(specks_in([late])) == 2.0 * reach * 1e9
}

test "a line across a lone circle of any size gets round it whole, whichever way it points" (
  center: (i8, i8),
  size: u8,
  angle: u8,
  aim: i8?,
  ends: (u8, u8),
  wind: (i8, i8)?,
  is_laid_first: Bool,
) {
  // The radius is from a sixteenth of the spacing to 64 spacings. With no aim, the line is straight
  // through the center. Either end may be inside the circle.
  target = circle(F64(center.0), F64(center.1), (F64(size) / 25.5 - 2.0).exp2())
  along = direction(F64(angle) / 256.0)
  middle = target.center + along.perpendicular() * (target.radius * F64(aim else 0) / 128.0)
  path = [middle - along * (F64(ends.0) + 1.0), middle + along * (F64(ends.1) + 1.0)]

  // In ten frames, a breeze goes up to about a radius.
  var scene = Scene(everlasting)
  if wind is some((x, y)) {
    scene.set_breeze(vec2(F64(x), F64(y)) * (target.radius / 25.0))
  }

  if not is_laid_first { scene.set_obstacles([target]) }
  scene.add_line(path, 200.0)
  if is_laid_first { scene.set_obstacles([target]) }

  for frames in if wind is none { [10, 110][..] } else { [10][..] } {
    [ribbon] = after_frames(edit scene, frames) else panic("the line broke")
    expect specks_in([ribbon]) == 200_000_000_000
    line = ribbon.points.map(point => point.position)
    expect not is_near_line(line, target.center, target.radius * 0.9)
  }
}

test "smoke that's blown past a tiny circle isn't caught on it, and gains few points" {
  var (scene, _) = scene_with_source()
  scene.set_obstacles([circle(20.0, 0.0, 0.3)])
  scene.add_line([vec2(10.0, -49.0), vec2(10.0, 49.0)], 98.0)
  ribbons = after_frames(edit scene, 120)
  expect ribbons.size == 2 and points_in(ribbons) < 100
}
