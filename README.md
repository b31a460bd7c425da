# ribbons
This Stet package works out how smoke curls, for programs that draw rising incense or cream in
coffee. You place sources of smoke, a breeze, round obstacles and small whirlpools in a plane. In
each frame it moves everything on, and gives you the smoke as lines of points, called ribbons. The
drawing is up to you. The package does no input or output, and the same calls always give the same
smoke.

## A first program
With this package in a folder called `ribbons`, make a program beside it:

    stet new incense tool empty
    cd incense
    stet add ../ribbons smoke/ribbons

Put this in its src/main.stet:

```stet
import vectors { vec2 }
import smoke/ribbons { Obstacle, Scene, Source, Whirlpool }

fn main() {
  // A stick of incense, in air that rises toward a ball.
  var scene = Scene()
  scene.set_breeze(vec2(0.0, 50.0))
  scene.set_obstacles([Obstacle { center: vec2(10.0, 150.0), radius: 30.0 }])
  _ = scene.add_source(Source { position: vec2(0.0, 0.0) })
  scene.add_whirlpool(Whirlpool { position: vec2(-8.0, 20.0), strength: 4000 })

  for frame in 1..=180 {
    ribbons = scene.step(1.0 / 60.0)

    // Here you would draw a line through each ribbon's points. This describes them once a second.
    if frame % 60 != 0 { continue }
    for ribbon in ribbons {
      tip = ribbon.points[0]
      Console.print("{ribbon.points.size} points, and the oldest is {tip.age.to_fixed(1)} s old,")
      (x, y) = (tip.position.x.to_fixed(1), tip.position.y.to_fixed(1))
      Console.print("  at ({x}, {y}), with a density of {tip.density.to_fixed(2)}")
    }
  }
}
```

Then `stet run` prints this. The line gains points as it grows and is stretched, and its tip thins
as it passes the ball.

    26 points, and the oldest is 1.0 s old,
      at (12.5, 63.5), with a density of 0.44
    51 points, and the oldest is 2.0 s old,
      at (4.1, 114.9), with a density of 0.16
    144 points, and the oldest is 3.0 s old,
      at (0.2, 183.0), with a density of 0.06

To see some smoke, run the demos from this package's own folder, and open the SVG pictures that they
write. The first draws a stick of incense, and the second a spoon that stirs cream in a cup.

    stet build demo/main.stet -o tmp/demo && tmp/demo > tmp/incense.svg
    stet build demo/spoon.stet -o tmp/spoon && tmp/spoon > tmp/spoon.svg

The rest of this page explains the [words](#words) and the [calls](#calls), and then gives the fine
print. It ends with the [limits](#limits), and with [what's proved](#whats-proved) and what's only
tested.

## Words
- A **ribbon** is an unbroken line of smoke. Its points run from its oldest smoke to its newest.
- A **segment** is the straight piece between two neighboring points. It's split in two when it
  grows longer than the setting `spacing`, or curls tightly.
- **Ink** is the amount of smoke. A source gives some in each second, and each segment holds its
  share.
- **Density** is ink for each unit of length, so smoke thins as it's stretched. It also fades to 0
  over the smoke's `lifetime`. It can be over 1, so a good opacity is `1 - exp(-density)`.
- A **step** moves the scene on by the time that you give. The package cuts it into equal
  **substeps**, which are short enough to follow the air. A frame at 60 Hz is usually one substep.
- A **whirlpool** turns the air round it, and carries the smoke and the other whirlpools along. Its
  strength is a whole number, whose sign is its **spin**.
- An **obstacle** is made of circles. Circles that overlap act as one solid, which is a **shape**,
  and one that's in no shape is a **lone circle**.
- The **budgets** are the settings `max_points` and `max_whirlpools`. To meet them, the faintest
  segments are dropped, and whirlpools of one spin are merged.

## Calls
Times are in seconds. Lengths are in any unit, and the defaults suit pixels. For meters, scale
`spacing`, `strength_unit`, each whirlpool's `radius`, and the ink of each source and line.

| Call | What it does |
|-|-|
| `Scene(settings)` | Makes still, clear air. `Settings` in ribbons.stet explains each budget and default. |
| `set_breeze(velocity)` | Sets the air's velocity, far from everything. |
| `set_obstacles(circles)` | Replaces the obstacles, and pushes aside what they now cover. |
| `obstacles()` | Lists them where they are now, in your order. |
| `add_source(source)` | Adds a source. Returns an id, for `set_source` and `remove_source`. Its ribbons carry that id. |
| `add_line(path, ink)` | Lays smoke along a list of positions, at once. Returns a new id, which its ribbons carry. |
| `add_whirlpool(whirlpool)` | Adds one. A positive strength turns x toward y. Over budget, two of one spin merge. |
| `whirlpools()`, `retain_whirlpools(keep)` | Lists them, and removes some. With a `half_life`, they also die away. |
| `step(seconds)` | Moves everything, and returns the ribbons. `step(0.0)` only returns them. |
| `flow_at(position)`, `flow_at_each(positions)` | Returns the air's velocity, for leaves and sparks. |

A call fails with a `Problem` if a number is a NaN or out of range, and then changes nothing.

## The fine print
### The budget of points
Over `max_points`, the faintest segments go first. If the faintest smoke is even, to within a
millionth, it goes in order: the oldest first, whichever ribbon it's in, and at equal ages the line
that was laid first, from its path's start. To allow for that, a segment may go while one that's up
to a thousandth fainter stays. If your ribbons break into bright scraps, raise `max_points` or
`spacing`.

### Dragging a source
A source that you move with `set_source` travels to its new position in a straight line, at an even
speed, through the next step that takes any time. So if you drag it evenly, it draws an even line at
any frame rate. Only the last position that you give before that step counts. One that's new, or was
off, starts at its new position, so turn it off for a step to make it jump.

### Laying a line
`scene.add_line([vec2(0.0, 0.0), vec2(100.0, 0.0)], 50.0)` lays a stripe with a density of 0.5. It's
ordinary smoke of age 0, in one ribbon from the first position to the last, and `step(0.0)` shows
it. For a ring, end the path where it began.

- Each straight piece is cut into the fewest equal segments that are no longer than `spacing`. A
  position that repeats the one before is skipped, and a path needs two different ones.
- A straight line that's only carried along gains no points. To allow for rounding, a segment can
  grow up to a thousandth longer than `spacing` before it's split.
- The ink, from 0 to 1e9, is rounded to a billionth and spread evenly by length. With none, nothing
  is laid. With less than a billionth for each segment, the line has gaps.
- The id is in each ribbon's `source`, but `set_source` and `remove_source` refuse it.
- Obstacles push the line aside. Over `max_points`, the faintest segments go at once, whether
  they're new or old, and an even line loses just its start. So a path of any length is safe: it
  isn't refused, and the work goes by its positions and the budget.

### Obstacles
Circles that overlap, directly or through others, act as one solid shape, so you can build a wall or
a hand from up to 32 of them. The breeze doesn't reach air that a ring of them shuts in. A circle
that's repeated, or lies inside another, is hidden: it makes no difference and doesn't count. All of
that is only so for circles whose velocities are equal.

A line that's aimed at a lone circle's center goes round it, on the side that a positive turn from
its *wind* leads to. That wind is the breeze less the circle's own velocity, so in a wind along x,
the line takes the side of greater y. A line that's aimed a hundredth of the radius or more to one
side goes on that side. One that's laid across a lone circle, or has one set on it, gets round it
whole within ten frames, on either side.

### Stirring
A circle with a `velocity` travels through each step, and pushes the air. Moving gives the same
picture, shifted, as standing in its wind. Obstacles whose velocities differ pass through each
other. While they overlap, air leaks through both.

To follow a pointer, set the obstacles again in each frame, as demo/spoon.stet does. Give the circle
the velocity that takes it to the pointer by the end of the frame, since one that's only put in a
new place doesn't push the air.

With a `wake` above 0, obstacles shed eddies, which are ordinary whirlpools. A shape sheds as one.
Where R is half of an obstacle's width across its wind:

- An eddy is due each time the wind has gone another 5R, but at most once in a substep.
- Its radius is R/2. It's born R behind the obstacle, and R/2 to one side of the middle.
- The first is on the side that a positive turn from the wind leads to, and has a strength of
  -4 × `wake` × wind speed × R / `strength_unit`, rounded. The second is on the other side, and has
  exactly the opposite strength. Then it starts over.
- One that rounds to 0, or would overflow its spin's total, keeps its turn for the next time.

When you set the obstacles again, each circle carries on shedding from the one that had its place in
the list, and a shape goes by its first circle that isn't hidden. A place remembers the eddy that it
owes, even while the list is too short to have it. The next circle there counts its wind from 0, and
sheds that eddy first, so dipping a spoon again and again doesn't wind the air up.

With a finite `half_life`, every whirlpool's strength halves in that time. It stays within 1 or a
millionth of the true curve, and is gone by the time that's under a half. Without one, eddies pile
up until they merge to meet the budget.

### Speed
A substep's time grows with points times whirlpools. A frame at 60 Hz is one substep, unless
whirlpools spin very fast or an obstacle is small for the wind round it. On one core of a Xeon with
AVX-512, bench/main.stet gives about:

| Points | Whirlpools | Obstacles | A frame |
|-:|-:|-:|-:|
| 10,000 | 20 | 0 | 1 ms |
| 10,000 | 200 | 4 | 5 ms |
| 10,000 | 200 | 30 | 12 ms |
| 10,000 | 200 | a wall of 7 | 6 ms |
| 10,000 | 200 | a wall of 32 | 12 ms |
| 100,000 | 1,000 | 4 | 170 ms |

An obstacle that moves needs as many substeps as one that stands in its wind. So a frame takes about
twice as long if the wall of 7 moves at 200, with a wake, and is set again each time.

`set_obstacles` fits each shape that isn't just as `obstacles()` has it. That takes 1 ms for the
wall of 7, 6 ms for a ring of 16, and up to 300 ms for 32 circles, so only steer small shapes in
every frame. One that travels by its velocity needs no new fit. Shapes allow for one another, which
is slow if there are very many: with 300 circles of radius 20 scattered over a screen, a frame takes
0.3 s.

## Limits
### Ranges
- Positions and velocities may be up to 1e9 from 0, and sizes may be from 1e-9 to 1e9. A circle that
  travels out of that range goes on, but can't be set again out there.
- Ink is counted in billionths, and a source's is rounded in each substep. So 1e-7 a second comes
  out 20% high at 60 Hz, and as nothing at 240 Hz.
- A line with under about 3,500 billionths of ink in a segment is uneven by its odd billionths, and
  can come out in scraps when it's over budget. At the default spacing, it's far too faint to see.

### Shapes
- A shape may have up to 32 circles. In a larger one, each bends the air as if it were alone.
- A spoon at rest against a cup of 32 circles is a 33rd, and lets a breeze in. Build the cup from
  31, or give the spoon a tiny velocity.
- Circles that are steered one by one get velocities that differ by rounding, and aren't one shape.
  Work out one velocity, and give it to them all.
- Moving circles that only touch can overlap by rounding, and join into a shape when they're set
  again. Leave a small gap between them, or don't set them again.

### Air that leaks
The flow round one circle has no air crossing its rim. With several, or a shape, it's approximate.
This is the fastest that air was measured to cross an outline, as a share of the fastest that the
breeze and whirlpools alone would give there. It leaves out the creases: places that are nearer to
another circle than a tenth of the smaller one's radius. The wall is seven circles of radius 20, 25
apart, and a whirlpool has the default radius.

| Scene | Air that crosses |
|-|-:|
| The wall, in a breeze or with a whirlpool at any distance | 1% |
| Random shapes of up to 32 circles of radius 10 to 40, in a breeze | 2% |
| The same, with a whirlpool 15 from the outline, 5 from it, or touching it | 4%, 5%, 9% |
| Circles that overlap by less than a fiftieth of a radius, in a breeze | 2% |
| The same, with a whirlpool at those three distances | 2%, 8%, 14% |
| Radii from 2 to 200 in one shape, in a breeze | 3% |
| The same, with a whirlpool at those three distances | 4%, 10%, 18% |
| Two walls, with a gap of 40, 20, 10 or 2 | 8%, 13%, 28%, 160% |
| A lone circle of radius 20, at those gaps from the wall | 2%, 7%, 22%, 110% |
| Two lone circles of radius 20, with a gap of 80, 40, 20 or none | 4%, 11%, 25%, about 80% |
| A wall of 33 circles, each of which bends the air as if it were alone | 110% |

Smoke that would leak in slides along the rim, and may gather in a crease.

- Two lone circles leak more than a circle beside a wall does. So have neighbors overlap, or leave
  at least two radii between them.
- Very unequal radii can leak. A rock of radius 20 on a floor of radius 1e6 swallows the smoke
  that's blown at it. On a floor of 3e5 or less, the smoke goes over.
- A breeze can nudge smoke beside a lone circle that's shut in a ring, though the air there is
  still. If all your smoke is inside the ring, set no breeze.
- A whirlpool that a ring shuts in is still felt outside it.

### Lines that cross, stop or tear
- Only points are kept out of obstacles, so the segment between two can cut across a rim.
- A circle that's no wider than `spacing` can be crossed by smoke that blows past it at over 19
  radii a second. Use a larger circle, or a smaller `spacing`.
- The part of a line that goes round a circle is thin, so it's the first to go if the budget is
  full. A wind that holds it against the circle's front will tear it in time, however tiny the
  circle is.
- A line can go both ways round a circle, and tear, if whirlpools drape it across the circle. So can
  one that's aimed just where the side changes, a few thousandths of the radius from the center.
- A line that's laid across a shape may break, since a cup leaves no way round. One that's aimed at
  the exact middle of a shape can stop there, so aim it a little to one side.
- At the very front of a circle, `flow_at` is the circle's own velocity, so a leaf can stop there.
- A ring of smoke that's closed after a rounding error has a clear notch. That happens if you work
  out a full turn by sine and cosine, and then add the first position again. Put the first position
  in place of the last one.
- A source that's put at a moving circle's very center scribbles. If it rides on a spoon, put it
  where the center starts each frame, and not where the center ends it.

### Fast whirlpools and long steps
- A strong whirlpool slowly widens what's in its core, unless substeps are shorter. At a strength of
  50,000, a ring of radius 3 grows to nearly 6 in 15 s. It stays at 3 if `longest_substep` and
  `shortest_substep` are both 0.0002, at the cost of many more substeps.
- A whirlpool that turns too fast for `shortest_substep` throws the smoke out of its core. Lower
  that setting, or give the whirlpool a larger radius.
- A step chooses its substeps from how things are when it starts, and not from the eddies that it
  sheds. So a step of many seconds can be less accurate than the same time in frames.

## What's proved
Stet's prover has shown that the rules below hold for every input, on every call that returns. That
no call panics is only tested. To check it all yourself, run these in this folder:

    stet prove --thorough
    stet test --thorough --scripts

If you lay a line that has over 100,000 more segments than `max_points`, which of them are kept, and
how much ink they hold, is only tested. That limits this section and the next.

- **Strength.** Adding a whirlpool, with any merge that it causes, changes the total strength of
  each spin by just what was added. So opposite spins never cancel in a merge. A step adds just its
  eddies to each spin's total, and takes nothing from it unless there's a half-life. With no wake
  and no half-life, it changes no strength. Nor does any other call, though `retain_whirlpools`
  removes those that you tell it to.
- **Eddies cancel.** The eddies that a step sheds add up to 0, apart from any whose opposite was
  shed in an earlier step, or is still owed. Each place in the list of obstacles gives a negative
  eddy, and then exactly its opposite. That each obstacle sheds from its own place is only tested.
  Setting the obstacles again never changes what a place owes, even one that the list no longer has.
  Only such a place's count of the wind goes back to 0. With no wake, nothing is shed.
- **Dying away** never strengthens a whirlpool or turns its spin round, and changes nothing else
  about those that are left.
- **Moving.** A step changes nothing about the obstacles but their centers, and not those if none
  has a velocity.
- **Budgets.** There are never more than `max_whirlpools`. None is merged while there's room, and
  merging leaves just that many. A step never returns more than `max_points` points, though it can
  hold more while it works.
- **Sources.** Adding, changing or removing a source does just that, and leaves the others alone.
- **Ids.** No id is given twice in a scene, to a source or a line, and a line's is never a source's.
  That each ribbon carries the right id is only tested.
- **Laying a line** takes no time: it adds smoke of age 0, drops what the budget calls for, and
  changes nothing else. With no ink, the smoke doesn't change. Before that drop, the line's segments
  hold exactly its ink, and it's unbroken if there's a billionth for each. That it follows your
  path, with its ink spread evenly, is only tested.
- **Ink.** The ribbons that a step returns hold the ink that there was, plus what the sources gave,
  less what was on the segments that were dropped. No other call but `add_line` changes the total.
  Ink is counted in whole billionths, and a source's is rounded to that in each substep. A split
  gives each part half, and an odd one goes to one of the parts.
- **The faintest go first.** In each substep of a step, and when a line is laid, no segment is
  dropped while one that's more than a thousandth fainter stays, and one of no density never stays.
  That even smoke goes in order is only tested.
- **Ribbons.** A step returns every point that the scene keeps, in order. Each unbroken stretch of
  smoke is one ribbon, of two or more points. A point's density is the average of the segments that
  meet there. A segment's is its ink over its length, faded by age, and that length counts as at
  least a thousandth of `spacing`.
- **New obstacles** only move what they cover, and change nothing else about a point or a whirlpool.
- **Refusals.** A call fails just when a number is a NaN or out of range, the source is unknown, a
  path lacks two different positions, or a spin's total would overflow. A call that fails changes
  nothing.

## What's checked as it runs
Each of these is proved from a check that the code makes on every call, and that would end in a
panic if it couldn't be met.

- No point and no whirlpool is inside an obstacle, after any call, however obstacles move. Each new
  position is checked against them all. The segment between two points can still cross one.
- Visible smoke only goes to meet the budget: there's no room for a segment that's within a
  thousandth of the brightest that went. The order that `sorted.select_nth` gives is checked for
  this.

## What's only tested
Tests cover the gaps that are named above, and these things too:

- The flow and the motion, against known solutions and plain versions of both.
- Which circles make a shape, that the air goes round it, and that hidden circles change nothing.
- How far a circle travels, that moving looks like standing in a wind, and that the flow stays calm
  where obstacles pass through each other.
- That an eddy is shed when it's due, which circle it goes by, and its place, radius and strength.
- That a strength follows its half-life, and that the whirlpool is gone in time.
- That a line which meets a lone circle head on gets round it whole, and on which side. That one
  which lies across it gets round too.
- That a source's line follows its path, that an even drag draws an even line, and that smoke lasts
  for its lifetime at any speed.
- That a laid line is cut into the fewest equal segments that are no longer than `spacing`, and that
  a ring's ends stay together.
- The number of substeps, the points' ages, and which line and source each bit of ink belongs to.
- That a straight line which is only carried along gains no points.
- When and where a segment is split.
- That a merge touches only one pair, which pair that is, and the result's position and radius.
- That what's pushed out of an obstacle goes to the nearest clear place, and that the unit of
  length makes no difference.
- Which `Problem` a refusal names.
- That all numbers stay finite, on generated scenes at the ends of the ranges. The proofs don't rule
  out a NaN, which they count as outside every obstacle.
