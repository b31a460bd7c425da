// Scenes at any scale, and at the ends of the ranges.
import ribbons { Obstacle, Point, Scene, Settings, Source, SourceId, Vec, Whirlpool }
import vectors { vec2 }
import ../core/fixtures { circle, direction }
import ../core/plane { is_in_range }
import ./flaws { flaw_in }
import ./helpers { is_near, moving, pillar, points_in, specks_in, strengths_in, wall }

// Curls some smoke round an obstacle, with both budgets full. A pixel is `unit` long.
fn curls_in(unit: F64) -> List<Point> {
  var scene = Scene(Settings {
    max_points: 60,
    max_whirlpools: 3,
    spacing: 4.0 * unit,
    strength_unit: unit * unit,
  })

  scene.set_breeze(vec2(50.0, 0.0) * unit)
  _ = scene.add_source(Source { position: vec2(40.0, 0.0) * unit })
  scene.step(2.0)
  scene.set_obstacles([Obstacle { center: pillar.center * unit, radius: pillar.radius * unit }])
  for n in 0..5 {
    position = vec2(45.0 + 9.0 * F64(n), F64(n % 2) * 12.0 - 6.0) * unit
    scene.add_whirlpool(Whirlpool { position, strength: 3000 - 1400 * n, radius: 7.0 * unit })
    scene.step(0.2)
  }

  scene.step(0.0).flat_map(ribbon => ribbon.points)
}

// Aims one line at a lone circle's center, and another at a wall beyond it.
fn detours_in(unit: F64) -> List<Vec> {
  var scene = Scene(Settings { spacing: 4.0 * unit })
  scene.set_breeze(vec2(100.0, 0.0) * unit)
  scene.set_obstacles((wall[2..5] + [circle(-20.0, 0.0, 10.0)]).map(each => Obstacle {
    center: each.center * unit,
    radius: each.radius * unit,
  }))

  for y in [0.0, 15.0] {
    _ = scene.add_source(Source { position: vec2(-40.0, y) * unit })
  }

  scene.step(2.5).flat_map(ribbon => ribbon.points.map(point => point.position / unit))
}

// Ordinary numbers, and those at the ends of the ranges.
table Magnitude | value: F64 {
  tiny          | 1e-9
  small         | 1.0
  medium        | 30.0
  huge          | 1e9
}

data Place { x: i8, y: i8, scale: Magnitude }

fn Place.position(self) -> Vec { vec2(F64(@x), F64(@y)) / 128.0 * @scale.value }

// With no ink, it's off.
fn source_at(place: Place, ink: Magnitude?, substep: F64) -> Source {
  Source {
    position: place.position(),
    ink_per_second: (ink?.value else 0.0) / max(2.0 * substep, 1.0),
  }
}

// ---- Any unit of length ----

test "the smoke is the same in any unit of length" {
  unit = each(1.0 / 1024.0, 1024.0)  // A power of two doesn't change how floats round.
  in_pixels = curls_in(1.0)
  expect in_pixels.size >= 59
  expect curls_in(unit) == in_pixels.map(point => Point {
    ..point,
    position: point.position * unit,
    density: point.density / unit,
  })
}

test "smoke gets round obstacles in the same way in any unit of length" {
  (in_pixels, scaled) = (detours_in(1.0), detours_in(each(1e-7, 0.3, 1e6)))
  expect in_pixels.size > 100 and scaled.size == in_pixels.size
  for i, position in scaled { expect is_near(position, in_pixels[i], 1e-3) }
}

// ---- All stays finite and clear of obstacles ----

type Action =
  | breeze(Place)
  | source(Place, Magnitude)
  | whirlpool(Place, Int, Magnitude)
  | obstacle(Place, Magnitude)
  | step(u8)
  | move_source(u8, Place, Magnitude?)
  | remove_source(u8)
  | remove_negative_whirlpools
  | remove_obstacles
  | line([Place; 3], Magnitude)

type Actions = List<Action> where it.size <= 48

test "whatever is done, the budgets hold, and all is finite and clear of obstacles" (
  actions: Actions,
  spacing: Magnitude,
  unit: Magnitude,
  seconds: Magnitude,
  is_everlasting: Bool,
) {
  substep = min(seconds.value, 1e9 / 4.0)
  var scene = Scene(Settings {
    max_points: 25,
    max_whirlpools: 3,
    spacing: spacing.value,
    lifetime: if is_everlasting { F64.infinity() } else { 20.0 * substep },
    strength_unit: unit.value,
    longest_substep: substep,
    shortest_substep: substep,
  })

  var circles = List<Obstacle>(), total = i128(0), ids = List<SourceId>()
  for action in actions {
    match action {
      :breeze(place) => scene.set_breeze(place.position())
      :source(place, ink) => ids.push(scene.add_source(source_at(place, ink, substep)))
      :whirlpool(place, strength, radius) => {
        scene.add_whirlpool(Whirlpool {
          position: place.position(),
          strength,
          radius: radius.value,
        }) catch :too_strong {
          continue
        }

        total += strength
      }
      :obstacle(place, radius) => {
        circles.push(Obstacle { center: place.position(), radius: radius.value })
        scene.set_obstacles(circles)
      }
      :step(count) => scene.step(substep * F64(count % 5))
      :move_source(which, place, ink) => if not ids.is_empty() {
        scene.set_source(ids[Int(which) % ids.size], source_at(place, ink, substep))
      }
      :remove_source(which) => if not ids.is_empty() {
        scene.remove_source(ids.remove(Int(which) % ids.size))
      }
      :remove_negative_whirlpools => {
        total -= scene.whirlpools().sum(whirlpool => i128(min(whirlpool.strength, 0)))
        scene.retain_whirlpools(whirlpool => whirlpool.strength > 0)
      }
      :remove_obstacles => {
        circles.clear()
        scene.set_obstacles(circles)
      }
      :line(places, ink) => {
        // It stays within 30 spacings of its start. test/long_line.stet lays longer ones.
        start = places[0].position()
        path = places.map(place => {
          offset = place.position() - start
          if offset.length() <= 30.0 * spacing.value { return place.position() }
          start + offset * (30.0 * spacing.value / offset.length())
        })

        scene.add_line(path, ink.value) catch :bad_path { continue }
      }
    }

    ribbons = scene.step(0.0)
    expect points_in(ribbons) <= 25 and scene.whirlpools().size <= 3
    expect scene.whirlpools().sum(whirlpool => i128(whirlpool.strength)) == total
    expect flaw_in(scene, circles, ribbons) == none
    for ribbon in ribbons {
      expect ribbon.points.size >= 2 and ribbon.points.map(point => -point.age).is_sorted()
    }
  }
}

// A circle that's within 10 to some power of touching the one before, from outside or inside.
data Graze { radius: Magnitude, angle: u8, is_inside: Bool, power: Int where -17 <= it <= 0 }

type Grazes = List<Graze> where it.size <= 4

test "however circles lie, all is finite and clear of them, and no ink is made or lost" (
  start: Place,
  grazes: Grazes,
  wind: Place,
  strength: Int,
  core: Magnitude,
) {
  set_time_limit(120s)
  var last = Obstacle { center: start.position(), radius: core.value }
  var circles: List<Obstacle> = [last]
  for graze in grazes {
    (radius, slack) =
      (graze.radius.value, min(graze.radius.value, last.radius) * (10.0).powi(graze.power))
    gap = if graze.is_inside {
      (last.radius - radius).abs() + slack
    } else {
      last.radius + radius - slack
    }

    center = last.center + direction(F64(graze.angle) / 256.0) * gap
    if not is_in_range(center) { continue }
    last = Obstacle { center, radius }
    circles.push(last)
  }

  var scene = Scene(Settings { shortest_substep: 0.02 })
  scene.set_breeze(wind.position())
  scene.set_obstacles(circles)
  scene.add_whirlpool(Whirlpool { position: last.center, strength, radius: core.value })
  for each in circles { _ = scene.add_source(Source { position: each.center }) }

  ribbons = scene.step(0.08)
  expect specks_in(ribbons) == circles.size * 4_000_000_000
  expect strengths_in(scene).sum() == strength
  expect flaw_in(scene, circles, ribbons) == none
}

// Circles that pick the same velocity can make a shape.
data Mover { place: Place, radius: Magnitude, velocity: Int where 0 <= it <= 2 }

type Movers = List<Mover> where it.size <= 6

test "however circles move and shed, all is finite and clear of them, and the budgets hold" (
  movers: Movers,
  velocities: [Place; 3],
  wind: Place,
  unit: Magnitude,
  seconds: Magnitude,
  wake: Magnitude?,
  half_life: Magnitude?,
  is_roomy: Bool,
) {
  set_time_limit(120s)
  substep = min(seconds.value, 1e9 / 4.0)
  max_points = if is_roomy { 100_000 } else { 9 }
  var scene = Scene(Settings {
    max_points,
    max_whirlpools: 3,
    lifetime: F64.infinity(),
    strength_unit: unit.value,
    longest_substep: substep,
    shortest_substep: substep,
    wake: min(wake?.value else 0.0, 1000.0),
    half_life: half_life?.value else F64.infinity(),
  })

  scene.set_breeze(wind.position())
  scene.set_obstacles(movers.map(mover => Obstacle {
    center: mover.place.position(),
    radius: mover.radius.value,
    velocity: velocities[mover.velocity].position(),
  }))

  scene.add_whirlpool(Whirlpool { position: Vec.zero(), strength: 5000 })
  for mover in movers {
    _ = scene.add_source(Source {
      position: mover.place.position(),
      ink_per_second: 0.5 / max(substep, 1e-6),
    })
  }

  given = (0.5 / max(substep, 1e-6) * substep * 1e9).round().to_int() else panic("it's small")
  for count in 1..=6 {
    ribbons = scene.step(substep)
    expect points_in(ribbons) <= max_points and scene.whirlpools().size <= 3
    if is_roomy { expect specks_in(ribbons) == count * movers.size * given }
    expect flaw_in(scene, scene.obstacles(), ribbons) == none
  }
}

test "tiny circles that go so far that they round to one spot give no NaN" {
  tiny = [circle(0.0, 0.0, 1e-9), circle(1e-9, 0.0, 1e-9), circle(9e-9, 0.0, 1e-9)]
  var scene = Scene(Settings { longest_substep: 0.5, shortest_substep: 0.5 })
  scene.set_obstacles(moving(tiny, vec2(1e9, 1e9)))
  scene.step(0.5)
  expect scene.flow_at(Vec.zero()).is_finite()
}
