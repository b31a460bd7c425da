# ribbons
Curling ribbons of smoke, for Stet programs. You place sources, a breeze, round obstacles and small
whirlpools in a plane. The whirlpools carry one another along and drag the smoke, whose lines gain
points where they stretch or curl, and fade as they thin. Each step returns ribbons for you to draw.
The package uses no ports, and the same calls always give the same smoke.

Add it with `stet add PATH/TO/THIS/FOLDER smoke/ribbons`, and then:

```stet
import smoke/ribbons { Obstacle, Scene, Settings, Source, Whirlpool }
import vectors { vec2 }

fn main() {
  var scene = Scene(Settings { max_points: 5000 })
  scene.set_breeze(vec2(0.0, 50.0))
  scene.set_obstacles([Obstacle { center: vec2(10.0, 300.0), radius: 30.0 }])
  _ = scene.add_source(Source { position: vec2(0.0, 0.0) })

  var leaf = vec2(20.0, 0.0)
  for frame in 0..300 {
    if frame % 40 == 0 {
      side = if frame % 80 == 0 { 1 } else { -1 }
      scene.add_whirlpool(Whirlpool { position: vec2(F64(side) * -8.0, 40.0), strength: side * 4000 })
    }

    ribbons = scene.step(1.0 / 60.0)
    leaf += scene.flow_at(leaf) / 60.0

    // Draw a line through each ribbon's points, as opaque as their density.
    if frame == 299 {
      for ribbon in ribbons {
        for point in ribbon.points {
          Console.print("{point.position.x} {point.position.y} {point.age} {point.density}")
        }
      }
    }
  }
}
```

demo/main.stet draws a stick of incense:

    stet build demo/main.stet -o tmp/demo && tmp/demo > tmp/incense.svg

## Calls
Times are in seconds. Lengths are in any unit, and the defaults suit pixels. For meters, scale
`spacing`, `strength_unit`, each whirlpool's `radius` and each source's `ink_per_second`.

| Call | What it does |
|-|-|
| `Scene(settings)` | Makes still, clear air. `Settings` in ribbons.stet explains each budget and default. |
| `set_breeze(velocity)` | Sets the wind. |
| `set_obstacles(circles)` | Replaces the obstacles, and pushes aside what they now cover. |
| `add_source(source)` | Returns an id, for `set_source` and `remove_source`. Its ribbons carry that id. |
| `add_whirlpool(whirlpool)` | A positive strength turns x toward y. Over budget, two of one spin merge. |
| `whirlpools()`, `retain_whirlpools(keep)` | Lists them, and removes some. They never die by themselves. |
| `step(seconds)` | Moves everything, and returns the ribbons. `step(0.0)` only returns them. |
| `flow_at(position)`, `flow_at_each(positions)` | The air's velocity, for leaves and sparks. |

A ribbon's points run from its oldest smoke to its newest. Density is ink for each unit of length,
and also fades to 0 over the smoke's `lifetime`. It can be over 1, so a good opacity is
`1 - exp(-density)`. If your ribbons break into bright scraps, raise `max_points` or `spacing`.

A call fails with a `Problem` if a number is a NaN or out of range, and then changes nothing.
Positions may be up to 1e9 from 0, and sizes from 1e-9 to 1e9.

The flow round one obstacle has no air crossing its rim. With several it's approximate, most of all
where they touch, and smoke that would leak in slides along the rim.

## Speed
A substep's time grows with points times whirlpools. A frame at 60 Hz is one substep, unless a
whirlpool spins very fast or an obstacle is small for the breeze. On one core of a Xeon with
AVX-512, bench/main.stet gives about:

| Points | Whirlpools | Obstacles | A frame |
|-:|-:|-:|-:|
| 10,000 | 20 | 0 | 1 ms |
| 10,000 | 200 | 4 | 5 ms |
| 10,000 | 200 | 30 | 12 ms |
| 100,000 | 1,000 | 4 | 170 ms |

## What's proved
- Adding a whirlpool, with any merge that it causes, changes the total strength of each spin by
  just what was added. So opposite spins never cancel in a merge. A step changes no strength.
- There are never more than `max_whirlpools`, and none is merged while there's room.
- Splitting a segment gives each part half its ink, and none is made or lost. Ink is counted in
  whole billionths, and an odd one goes to one of the parts.
  Drifting keeps the total too.
- A step never returns more than `max_points` points. (It works on a longer list inside, between
  splitting and dropping.)
- Given the segments' densities, none is dropped while a fainter one stays, and if all that can be
  seen fits, it all stays. Working out the densities is only tested, and so is that no more are
  dropped than need to be.

Each position that's moved out of an obstacle is checked to be clear of them all, on every call.
That this reaches every point and whirlpool is tested. The flow, the motion, where points and merged
whirlpools go, and that all numbers stay finite are also only tested: against known solutions, a
plain version of the flow, and generated scenes at the ends of the ranges.
