# Notes

## Rules that must always hold
1. A spin's total strength changes only by what's added, removed or shed, and by dying away. So
   merging never changes it, and whirlpools that spin opposite ways are never merged.
2. Dying away never strengthens a whirlpool or turns its spin round.
3. There are never more points or whirlpools than their budgets.
4. Ink is neither made nor lost in sharing it among a line's segments, splitting a segment, moving
   an obstacle or getting round one.
5. No segment is dropped while one that's more than a thousandth fainter stays, and visible smoke
   only goes to meet the budget.
6. No point of smoke and no whirlpool is ever inside an obstacle, however obstacles move.
7. A bad number is refused and changes nothing. There's never a NaN to draw, however the circles
   lie.
8. Stirring never winds the air up: at birth, an obstacle's eddies cancel exactly, two by two.
   That's so even if it's taken away between the two, and another is later put in its place.
9. Laying a line takes no time, so nothing drifts or ages.
10. A line's id is never given to a source or another line in the scene.
11. A source that's dragged evenly draws an even line, at any frame rate.
12. Rounding alone never adds points to a straight line, or breaks an even one into scraps while
    it's dense enough to see.

## Other rules that a user would notice
### Whirlpools
- A whirlpool of strength 0 is accepted and ignored.
- The pair that merges is the one whose merging least disturbs the smoke, by an estimate: close,
  weak, alike in radius, and far from the smoke.
- A merged whirlpool lies at the two's center of strength, and its radius grows to their spread. It
  dies away from the sum of the two unrounded strengths, but from no further than a half from the
  sum of the rounded ones.
- A whirlpool has died away once its unrounded strength is under two thirds, so that a merged one is
  gone in time too.

### Splitting, fading and dropping
- A segment is halved at most once in a substep, so one that's stretched very fast can briefly be
  longer than `spacing`. A curved one is split down to a quarter of `spacing`. Two points
  that are within a thousandth of `spacing` of each other don't make a curve.
- The new point is on the curve, but at most a quarter of `spacing` from the segment. Just in front
  of a lone circle it's nearer still, so that it goes round on the same side as its neighbors.
- A segment's age is that of its middle, both for fading and for the order of dropping. It's split
  if its ends' ages are more than an eighth of `lifetime` apart, give or take a thousandth. So its
  older end can outlive `lifetime` by about a sixteenth.
- In still air, smoke piles up at its source, in about 16 dense segments.
- The faintest segment is the one of lowest density, and not the one with the least ink.
- Over budget, smoke counts as even if it's within 0.03% of the density at which the room runs out,
  and never beyond 0.05%. At equal ages, a source's ribbon counts as laid when it began.
- Dropping a segment from the middle of a ribbon breaks it in two, and the gap never closes. So does
  splitting a segment that's down to its last billionth of ink.

### Sources and laid lines
- A source is new, or was off, unless it was on in the last step that took any time. So turning it
  off and on again between steps doesn't make it jump.
- A source inside an obstacle smokes from the rim.
- A source's line goes on through a step that's too short to give any ink. A source that gives less
  than a billionth of ink in a second counts as off.
- A source's or a line's id belongs to its scene. Another scene may take it for one of its own.
- A line that's laid across an obstacle is cut and given its ink first, and then pushed aside.
- A line with over 100,000 more segments than `max_points` loses that excess first, by the usual
  rule, but by their densities as they're cut, before any position is rounded or pushed aside.
- However short a piece of a path is, it gets a billionth of the ink, so that the ribbon doesn't
  break there.
- A line with no ink still gets an id, and its path is still checked.
- A ring's two ends aren't joined. They stay together because the same air carries both.

### Obstacles
- Circles that only touch aren't one shape. One that pokes out of another by a trillionth of the
  radius or less counts as inside it.
- Whatever an obstacle covers is pushed to the nearest place that none covers.
- Inside an obstacle, the flow is that at the nearest rim, less any part that leads further in, as
  seen from the obstacle.
- A segment that cuts into a lone circle by more than about a thirtieth of its radius gets a new
  point on the rim, on the nearer side, unless the air at either end is passing at over 19 radii a
  second.
- Smoke that has all but stopped at a lone circle's very front or back, as its wind has them, is
  moved on at up to a tenth of that wind's speed. Whirlpools and the sampled flow get no such help,
  and with no wind nor does smoke. If a whirlpool or another obstacle has already turned a line
  aside, it goes on that side.
- A line that's aimed up to about 0.0014 of the radius to the negative side still takes the positive
  one, and up to 0.005 if its source is close.

### Shedding
- A shape of more than 32 circles sheds as one obstacle too.
- A circle that's hidden, or isn't the first of its shape, keeps its own count of the wind and its
  own turn, and goes on from those once it sheds again.
- A place in the list of obstacles owes its eddy for as long as it takes. The next circle there
  sheds just that strength, whatever its own size and wind.
- The wind that has passed an obstacle is counted as a distance, in any direction, and is held
  against the obstacle's present width. What's left over after an eddy counts toward the next.
- An eddy isn't shed if its opposite wouldn't fit in an Int.
