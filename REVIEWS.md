# Reviews

## 2027-01-08, at eb57a42
Tried from a separate program that added the package. Settings are the defaults and steps are
1/60 s, unless given.

- README.md's example, and 4,000 random scenes on a grid, for ties: rings of smoke, circles that
  touch, repeat or pass through each other, wakes, half-lives and small budgets. None gave a panic or
  a NaN. Where the budget had room, each ring kept its own ink, and its ends stayed together.
- Air crossing the outlines of 1,500 shapes on a grid (3% at worst), walls of 32 and nested rings.
- A fast spoon near the demo cup's rim. After 5 s, no cream and no eddy was outside the cup.
- Lines across circles and walls, a line across the whole range (11 ms), 20,000 short lines (4 s),
  and 10,000 whirlpools on one spot, whose totals were exact.
- The same scene at two frame rates, moving or standing, and with or without setting obstacles again.

### Bugs
**1. A source that's dragged evenly draws beads, at 30 frames a second or with a strong whirlpool
anywhere.**
- Input: still air, an infinite lifetime, and a source of 600 ink a second. Before each frame f of
  60, `set_source` puts it at (10f, 0). Do it again with a whirlpool of strength 40,000 at (1e6, 0),
  which moves the air at the source by 0.006 a second.
- Right answer: the same line both times, of density 1, since the source gives 1 of ink for each
  unit that it travels, and that whirlpool is too far away to matter.
- What it did: between x = 100 and 400, every density is 1 without the whirlpool. With it, the line
  is about 0.3, with a dot of 833 at each frame's position. With no whirlpool and 30 steps of 1/30 s,
  at the same speed, it's 0.5 with dots of 1,250. In a breeze of (0, 50), both still have dots of 6.

**2. Setting circles that touch and move together again, just as they are, joins them into a shape.**
- Input: a wake of 1, and circles of radius 20 at (0, 0) and (0, 40), both with the velocity
  (100, 10). After each of 240 steps, call `scene.set_obstacles(copy scene.obstacles())`.
- Right answer: eight eddies of ±8,040, and no change in the flow from that call. NOTES.md says that
  circles that only touch aren't one shape, and README.md that moving gives the same picture as
  standing in that wind. There are eight if the call is left out, and eight if the circles stand in
  a breeze of (-100, -10), with or without it.
- What it did: two eddies, of ±16,040. The call after step 2 changes the flow at (28.33, 20.33) from
  (17.1, -1.7) to (83.2, -0.4). The flow beside the pair jumps back at the call after step 220, and
  again after step 222. A row of seven such circles sheds 15 eddies, where it should shed 28.

### For the owner to decide
README.md or NOTES.md allows each of these, but a user could be hurt by it.

- **A spoon that rests against a cup of 32 circles lets the breeze in.** Take the spoon demo's cup,
  a breeze of (100, 0), and a spoon of radius 18 at (0, 220). While the spoon's velocity is (1, 0),
  the air at the middle moves at 0.009. At (0, 0) the spoon is a 33rd circle, and that's 100.7.
- **A stripe across an obstacle is drawn through it, and can then break.** In still air, with an
  infinite lifetime, lay (-100, 0), (100, 0) with 200 of ink across a circle of radius 30 at (0, 0).
  One segment spans the circle. Its dimmer end has a density of 500 at first, 16 after 5 frames and
  0.5 after 10. By frame 40 the line is two ribbons, and keeps dots of density 1,000. The same stripe
  along y stays whole. One across the wall of seven breaks too.
- **An even line that's over budget comes out in scraps.** (0, 0), (50,001, 0) with 10,000 of ink
  gives 3,487 ribbons that hold 52% of the ink, though its densities differ only by rounding. One
  unbroken ribbon could hold 80%. This is NOTES.md's second question. The gaps of its first are
  harmless: a line of length 100 with 1e-8 of ink has a density of 2.5e-10.
- **A ring that's closed after a rounding error has a clear notch.** Take 65 positions by cosine and
  sine, from 0 to a full turn at a radius of 40, and then the first again, with 251 of ink. It's one
  ribbon, but its density falls from 1 to 2.5e-7 where it closes.
- **Two lone circles leak more than README.md's table suggests.** With radii of 20, air crosses their
  rims at 25% of the breeze with a gap of one radius, 11% with two, and 79% if they touch. README.md
  advises a gap of a radius or two, and gives 7% and 2% for a circle at those gaps from the wall.
