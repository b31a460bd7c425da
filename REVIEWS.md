# Reviews

## 2027-01-08, at eb57a42
Tried from a separate program that added the package. Settings are the defaults and steps are
1/60 s, unless given.

- README.md's example, and 4,000 random scenes on a grid, for ties: rings of smoke, circles that
  touch, repeat or pass through each other, wakes, half-lives and small budgets. None gave a panic or
  a NaN. Where the budget had room, each ring kept its own ink, and its ends stayed together.
- Air crossing the outlines of 1,500 shapes on a grid (3% at worst), walls of 32 and nested rings.
- A fast spoon near the demo cup's rim. After 5 s, no cream and no eddy was outside the cup.
- Lines across circles and walls, a line across the whole range (11 ms), 20,000 short lines (4 s),
  and 10,000 whirlpools on one spot, whose totals were exact.
- The same scene at two frame rates, moving or standing, and with or without setting obstacles again.

### Bugs
**1. A source that's dragged evenly draws beads, at 30 frames a second or with a strong whirlpool
anywhere.**
- Input: still air, an infinite lifetime, and a source of 600 ink a second. Before each frame f of
  60, `set_source` puts it at (10f, 0). Do it again with a whirlpool of strength 40,000 at (1e6, 0),
  which moves the air at the source by 0.006 a second.
- Right answer: the same line both times, of density 1, since the source gives 1 of ink for each
  unit that it travels, and that whirlpool is too far away to matter.
- What it did: between x = 100 and 400, every density is 1 without the whirlpool. With it, the line
  is about 0.3, with a dot of 833 at each frame's position. With no whirlpool and 30 steps of 1/30 s,
  at the same speed, it's 0.5 with dots of 1,250. In a breeze of (0, 50), both still have dots of 6.

**2. Setting circles that touch and move together again, just as they are, joins them into a shape.**
- Input: a wake of 1, and circles of radius 20 at (0, 0) and (0, 40), both with the velocity
  (100, 10). After each of 240 steps, call `scene.set_obstacles(copy scene.obstacles())`.
- Right answer: eight eddies of ±8,040, and no change in the flow from that call. NOTES.md says that
  circles that only touch aren't one shape, and README.md that moving gives the same picture as
  standing in that wind. There are eight if the call is left out, and eight if the circles stand in
  a breeze of (-100, -10), with or without it.
- What it did: two eddies, of ±16,040. The call after step 2 changes the flow at (28.33, 20.33) from
  (17.1, -1.7) to (83.2, -0.4). The flow beside the pair jumps back at the call after step 220, and
  again after step 222. A row of seven such circles sheds 15 eddies, where it should shed 28.

### For the owner to decide
README.md or NOTES.md allows each of these, but a user could be hurt by it.

- **A spoon that rests against a cup of 32 circles lets the breeze in.** Take the spoon demo's cup,
  a breeze of (100, 0), and a spoon of radius 18 at (0, 220). While the spoon's velocity is (1, 0),
  the air at the middle moves at 0.009. At (0, 0) the spoon is a 33rd circle, and that's 100.7.
- **A stripe across an obstacle is drawn through it, and can then break.** In still air, with an
  infinite lifetime, lay (-100, 0), (100, 0) with 200 of ink across a circle of radius 30 at (0, 0).
  One segment spans the circle. Its dimmer end has a density of 500 at first, 16 after 5 frames and
  0.5 after 10. By frame 40 the line is two ribbons, and keeps dots of density 1,000. The same stripe
  along y stays whole. One across the wall of seven breaks too.
- **An even line that's over budget comes out in scraps.** (0, 0), (50,001, 0) with 10,000 of ink
  gives 3,487 ribbons that hold 52% of the ink, though its densities differ only by rounding. One
  unbroken ribbon could hold 80%. This is NOTES.md's second question. The gaps of its first are
  harmless: a line of length 100 with 1e-8 of ink has a density of 2.5e-10.
- **A ring that's closed after a rounding error has a clear notch.** Take 65 positions by cosine and
  sine, from 0 to a full turn at a radius of 40, and then the first again, with 251 of ink. It's one
  ribbon, but its density falls from 1 to 2.5e-7 where it closes.
- **Two lone circles leak more than README.md's table suggests.** With radii of 20, air crosses their
  rims at 25% of the breeze with a gap of one radius, 11% with two, and 79% if they touch. README.md
  advises a gap of a radius or two, and gives 7% and 2% for a circle at those gaps from the wall.

## 2027-01-09, at e62103b
Tried from a separate program again, with the same defaults. The code hasn't changed, so the two bugs
above are still open. This review looked at long runs, known answers and mixed sizes. These held:

- 20 minutes of shedding, with both budgets full, and 40 minutes of one source in a breeze.
- A minute of stirring in each of six cups, with a thin wall, a paddle, a large spoon or a breeze.
  No cream got out. Rings that overlap by as little as 0.001% kept a breeze and its smoke out.
- Whirlpools that circle a lone circle, the wall or the inside of a cup for two minutes.
- Over 1,000 lines aimed at a circle's center, at radii of 1 to 300 and 30 to 240 Hz. All took the
  right side. The 17 that broke were very long lines with a spacing of 1.
- Stripes blown onto obstacles, obstacles that pass through shapes, 2,500 circles in one blob (3 s
  to set), and ids as the keys of a caller's map.

### Bugs
**1. Stripes that fit the budget fall apart in an even breeze, if the spacing divides their length.**
- Input: a breeze of (50, 0), an infinite lifetime, and no whirlpool or obstacle. For n from 0 to
  19, lay (0, 50n), (1920, 50n) with 1,920 of ink. That's 9,620 points, of the 10,000 allowed.
- Right answer: 20 ribbons with all 38,400 of ink, for ever. SPEC.md has lines gain points where they
  stretch, and nothing stretches here. Stripes 1,919 long do keep their 9,620 points and their ink.
- What it did: after 1 s there are 96 ribbons. After 10 s there are 1,259, with 27,842 of ink, and
  after 30 s there are 3,906, with 12,548. The first 10 s are the same with the default lifetime. In
  that breeze, README.md's stripe from (0, 0) to (100, 0) goes from 26 points to 51 in 10 s.

**2. A small whirlpool at the center of a wide one is merged away, though a harmless pair is there.**
- Input: a ring of smoke of radius 17 about (0, 0). Add two whirlpools at (0, 0), one of strength
  20,000 and radius 200, and one of 4,000 and radius 12. Then, for n from 0 to 198, add one of -100
  at (2000 + 12n, 0). The last of those is one over the budget.
- Right answer: two of the far ones merge, and the flow at the smoke all but stays the same. NOTES.md
  says that the pair that merges is the one whose merging least disturbs the smoke.
- What it did: the two at (0, 0) became one of radius 183, and the flow at (17, 0) fell from 27.4 to
  3.0. They needn't be on one spot. With a budget of 3, a line from (-300, -300) to (300, 300), the
  small one at (2, 0), and a pair of -1,000 at (200, 0) and (212, 0), the flow at (12, 12) is 3.2
  where it should be 28.

**3. A rock on a nearly flat floor swallows smoke.**
- Input: a floor of radius 1e6 at (0, -1e6), a rock of radius 20 at (0, 0), a breeze of (50, 0), an
  infinite lifetime, and sources at (-150, 3) and (-150, 5).
- Right answer: both lines go over the rock, and are past x = 790 after 10 s, as they are with a
  floor of radius 1e5 or 3e5. Circles that overlap act as one solid, and the ticket in d96d45d lets
  air cross the outline at a tenth of the breeze, away from creases, with no limit on the radii.
  README.md has only measured radii from 2 to 200, but sizes up to 1e9 are accepted.
- What it did: both lines end at (-20, 0), in dots of density 312. At (-25, 0.01), the air goes into
  the floor at 31, which is 62% of the breeze.

**4. A strong whirlpool slowly throws out what's in its core, though it isn't too fast to follow.**
- Input: an infinite lifetime, a whirlpool of strength 50,000 at (0, 0), and a ring of radius 3 about
  it, of 24 pieces, with 20 of ink. Run it for 15 s.
- Right answer: the radius is still 3 and the density 1.06, since the air only goes in circles. That's
  what it gives if both substep settings are 0.0002. NOTES.md allows this only for a whirlpool that's
  too fast for `shortest_substep`, and this one's substeps are twice as long as that.
- What it did: the radius is 5.85, and the density 0.55. At a strength of 100,000 the radius is 7.9.
  At 13,000 it's 3.85 at 60 Hz, and 3.01 at 240 Hz. Two whirlpools of 50,000 that start 6 apart end
  12.2 apart.

### For the owner to decide
README.md or NOTES.md allows each of these, but a user could be hurt by it.

- **A shape that's steered circle by circle comes apart.** README.md says to give a circle the
  velocity that takes it to the pointer. Do that for each circle of the wall of seven, along the
  spoon demo's path, with a wake of 1. The velocities differ by rounding in 304 frames of 360, so it
  isn't one shape in those, and it sheds 21 eddies. With one velocity for all seven, it sheds 2.
- **A breeze moves smoke beside a circle that's shut inside a ring.** Stand a circle of radius 60 at
  the middle of the demo's cup, in a breeze of (100, 0), and lay (65, -50), (65, 50). The air at
  (65, 0) moves at 0.003, but after 10 s the stripe has a spike that reaches x = 90.
- **A source that rides at a moving circle's center scribbles.** In each frame, set the demo's spoon,
  and put a source of 120 a second where the spoon's center will be at the end of that frame. After
  3 s there are 11 ribbons, with dots of density 2,000. With the source where the center starts the
  frame, there's one ribbon, and its density is at most 20.
- **A steady source comes out in dashes once the budget is full, if the lifetime is infinite.** With
  1,000 points and a breeze of (50, 0), 30 to 45% of the ink within 1,000 of the source is missing
  from the first minute on. Meanwhile its first smoke is still kept, 120,000 away after 40 minutes.
  A caller can remove whirlpools that have left the picture, but not smoke.
