// Times a frame of a scene whose budgets are full, at several sizes.
import random
import ribbons { Obstacle, Scene, Settings, Source, Vec, Whirlpool }
import vectors { vec2 }

const frames = 30

fn anywhere(edit rng: random.Rng) -> Vec { vec2(rng.float() * 1920.0, rng.float() * 1080.0) }

fn small_whirlpool(edit rng: random.Rng) -> Whirlpool {
  Whirlpool { position: anywhere(edit rng), strength: rng.between(-4000, 4000) }
}

// The obstacles are scattered, or else overlap in a wall across the middle.
fn time_frames(max_points: Int, max_whirlpools: Int, obstacle_count: Int, is_wall: Bool = false) {
  var rng = random.new(1), scene = Scene(Settings { max_points, max_whirlpools })
  scene.set_breeze(vec2(20.0, 0.0))
  scene.set_obstacles(List.filled_by(obstacle_count, i => {
    if not is_wall { return Obstacle { center: anywhere(edit rng), radius: 40.0 } }
    Obstacle { center: vec2(960.0, 540.0 + F64(i - obstacle_count / 2) * 25.0), radius: 20.0 }
  }))

  for _ in 0..max_whirlpools { scene.add_whirlpool(small_whirlpool(edit rng)) }
  for _ in 0..max_points / 100 {
    _ = scene.add_source(Source { position: anywhere(edit rng) })
  }

  while scene.step(0.1).sum(ribbon => ribbon.points.size) < max_points - 1 {}

  // Each frame has a merge in it too.
  start = Clock.monotonic()
  for _ in 0..frames {
    scene.add_whirlpool(small_whirlpool(edit rng))
    scene.step(1.0 / 60.0)
  }

  ms = (Clock.monotonic() - start).float_seconds() * 1000.0 / F64(frames)
  kind = if is_wall { "circles in a wall" } else { "obstacles" }
  Console.print(
    "{max_points} points, {max_whirlpools} whirlpools, {obstacle_count} {kind}: {ms.to_fixed(1)} ms"
  )
}

fn main() {
  time_frames(10_000, 20, 0)
  time_frames(10_000, 200, 0)
  time_frames(10_000, 200, 4)
  time_frames(10_000, 200, 30)
  time_frames(10_000, 200, 7, is_wall: true)
  time_frames(10_000, 200, 32, is_wall: true)
  time_frames(100_000, 1000, 4)
}
