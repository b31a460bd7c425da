// What the tests of whole scenes share. A helper that only one file needs is at the top of that
// file.
import ribbons { Obstacle, Ribbon, Scene, Settings, Source, SourceId, Vec }
import vectors { vec2 }
import ../core/fixtures { circle, direction }

// ---- Obstacles and paths ----

pub const pillar = Obstacle { center: vec2(100.0, 2.0), radius: 20.0 }

pub const ball = circle(100.0, 0.0, 20.0)

pub const wall: List<Obstacle> = List.filled_by(7, i => circle(100.0, F64(i - 3) * 25.0, 20.0))

pub const ring: List<Obstacle> =
  List.filled_by(16, i => Obstacle { center: direction(F64(i) / 16.0) * 100.0, radius: 25.0 })

pub const spoon = Obstacle { center: Vec.zero(), radius: 20.0, velocity: vec2(50.0, 0.0) }

pub fn moving(circles: [Obstacle], velocity: Vec) -> List<Obstacle> {
  circles.map(each => Obstacle { ..each, velocity })
}

pub const stripe: List<Vec> = [Vec.zero(), vec2(100.0, 0.0)]

// ---- Setting a scene up, and running it ----

pub const everlasting = Settings { lifetime: F64.infinity() }

// Some circles, in clear air. Unless it's given another, the breeze is 50 along x.
pub fn scene_with(
  circles: [Obstacle],
  breeze: Vec = vec2(50.0, 0.0),
  settings: Settings = Settings {},
) -> Scene {
  var scene = Scene(settings)
  scene.set_breeze(breeze)
  scene.set_obstacles(circles)
  scene
}

// That breeze, and a source at the origin, whose fresh smoke has a density of 1.
pub fn scene_with_source(settings: Settings = everlasting) -> (Scene, SourceId) {
  var scene = scene_with([], settings: settings)
  id = scene.add_source(Source { position: Vec.zero() })
  (scene, id)
}

pub fn after_frames(edit scene: Scene, count: Int) -> List<Ribbon> {
  for _ in 0..count { scene.step(1.0 / 60.0) }
  scene.step(0.0)
}

// ---- Measuring what it gives ----

pub fn is_near(a: Vec, b: Vec, tolerance: F64) -> Bool { (a - b).length() <= tolerance }

pub fn is_near_line(line: [Vec], position: Vec, tolerance: F64) -> Bool {
  for i in 1..line.size {
    (chord, offset) = (line[i] - line[i - 1], position - line[i - 1])
    share = if chord == Vec.zero() { 0.0 } else { offset.dot(chord) / chord.length_squared() }
    if is_near(offset, chord * share.clamp(0.0, 1.0), tolerance) { return true }
  }

  false
}

pub fn specks_in(ribbons: [Ribbon]) -> Int {
  ribbons.sum(ribbon => ribbon.points.sum(point => point.specks))
}

pub fn ink_in(ribbons: [Ribbon]) -> F64 { F64(specks_in(ribbons)) / 1e9 }

pub fn points_in(ribbons: [Ribbon]) -> Int { ribbons.sum(ribbon => ribbon.points.size) }

pub fn strengths_in(scene: Scene) -> List<Int> { scene.whirlpools().map(each => each.strength) }
