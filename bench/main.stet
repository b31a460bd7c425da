// Times a frame of a scene whose budgets are full, at several sizes.
import random
import ribbons { Obstacle, Scene, Settings, Source, Vec, Whirlpool }
import vectors { vec2 }

const frames = 30

fn anywhere(edit rng: random.Rng) -> Vec { vec2(rng.float() * 1920.0, rng.float() * 1080.0) }

fn small_whirlpool(edit rng: random.Rng) -> Whirlpool {
  Whirlpool { position: anywhere(edit rng), strength: rng.between(-4000, 4000) }
}

// A wall's circles overlap, across the middle. One that moves has a wake, and follows a pointer, so
// it's fitted again in each frame.
table Kind    | label: Str {
  scattered   | "obstacles"
  wall        | "circles in a wall"
  moving_wall | "circles in a moving wall"
}

fn time_frames(max_points: Int, max_whirlpools: Int, obstacle_count: Int, kind: Kind = :scattered) {
  (wake, half_life) = if kind is :moving_wall { (1.0, 30.0) } else { (0.0, F64.infinity()) }
  var rng = random.new(1), scene = Scene(Settings { max_points, max_whirlpools, wake, half_life })
  scene.set_breeze(vec2(20.0, 0.0))
  scene.set_obstacles(List.filled_by(obstacle_count, i => {
    if kind is :scattered { return Obstacle { center: anywhere(edit rng), radius: 40.0 } }
    Obstacle { center: vec2(960.0, 540.0 + F64(i - obstacle_count / 2) * 25.0), radius: 20.0 }
  }))

  for _ in 0..max_whirlpools { scene.add_whirlpool(small_whirlpool(edit rng)) }
  for _ in 0..max_points / 100 {
    _ = scene.add_source(Source { position: anywhere(edit rng) })
  }

  while scene.step(0.1).sum(ribbon => ribbon.points.size) < max_points - 1 {}

  // Each frame has a merge in it too.
  start = Clock.monotonic()
  for frame in 0..frames {
    if kind is :moving_wall {
      velocity = vec2(-200.0, F64(frame))
      scene.set_obstacles(scene.obstacles().map(circle => Obstacle { ..circle, velocity }))
    }

    scene.add_whirlpool(small_whirlpool(edit rng))
    scene.step(1.0 / 60.0)
  }

  ms = (Clock.monotonic() - start).float_seconds() * 1000.0 / F64(frames)
  Console.print(
    "{max_points} points, {max_whirlpools} whirlpools, {obstacle_count} {kind.label}: {ms.to_fixed(1)} ms"
  )
}

fn main() {
  time_frames(10_000, 20, 0)
  time_frames(10_000, 200, 0)
  time_frames(10_000, 200, 4)
  time_frames(10_000, 200, 30)
  time_frames(10_000, 200, 7, :wall)
  time_frames(10_000, 200, 32, :wall)
  time_frames(10_000, 200, 7, :moving_wall)
  time_frames(10_000, 200, 32, :moving_wall)
  time_frames(100_000, 1000, 4)
}
