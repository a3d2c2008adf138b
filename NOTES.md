# Notes

## Open questions about the spec
- Should a steeply tilted box be measured more accurately, though that would move some of its marks?
  With `to-right=45`, about one box in eight that was tried had its last mark 0.1 to 0.4 mm too low, and
  held up to 0.02% less than its summary said. At other tilts, one in 7,000 was 0.1 mm low. For now the
  answers stay as they are, and README.md gives this as a limit.

## Rules that must always hold
They hold whether or not a meter has corrected the gauge.

1. When the wet line is at a mark, the tank holds what the mark says.
2. Every marked volume is a whole multiple of my step, and the volumes rise along the stick. Between
   marks too, the volume never falls as more of the stick is wet.
3. There's no mark where the stick would be dry, or above the level where the real rim would overflow
   or the overflow pipe runs. No round volume is missing from the tip right up to the overflow.
4. Once the strips are joined, every mark is at its true distance from the tip, across every joint.
5. The section shows the liquid that the stick can't detect, and says how much it is.
6. A misspelled word or an impossible number is refused with the reason, and is never ignored.
7. Every extra reaches outside the body, and every obstruction into the tank, or I'm told which doesn't.
8. Between any two dips of a run, the gauge changes by exactly what the meter counted.
9. The stick's tip always touches a wall or an obstruction.

## Other rules

### The description
- `#` begins a comment, except in a name.
- An oval's dome is spherical as seen from the side, and stretched to the tank's width.
- An extra that meets the tank at even one point is counted. One that only meets the neck is refused.
- An extra that's flush with the walls is still wholly inside the body, which is taken as it was before
  the hole was cut. One that stands out of the body may be inside another extra.
- An obstruction that only touches a wall from outside is refused. One that reaches in may be inside
  another obstruction, or above the overflow.
- Only the first extra or obstruction that's refused is reported, with its line. An extra that doesn't
  touch the tank is reported before one that's inside it.

### The opening and the stick
- The opening overflows at the lowest point of its rim. With no neck, the rim follows the wall.
- The rim's distance and its arrow are where a ruler laid across the hole meets the stick. On a
  rounded roof the ruler lies as high as it can, which on a cylinder is lengthwise.
- A neck is square to the tank's floor, and the liquid in it counts. Its rim may be lower than a peak
  that was cut away.
- The hole cuts a peak from any body or extra, with or without a neck. That peak isn't drawn, and an
  obstruction there is refused, unless it reaches into the neck.
- The stick is a line with no thickness, through the center of the opening.
- It's said to rest on an obstruction, in a warning and in the section, only when it does, and not when
  one is under the floor or beside it.
- It passes a ball that it only grazes, or the round side of a pipe that crosses its path. It rests on
  the very edge of a box or a pipe whose side it would run along.
- In a corner, a steep wall is warned of only if the tip could slide on down it. So it isn't at the
  foot of a wall, or at the point of a cone.
- A stick that's blocked, that hits the neck, or that would still be dry at overflow is refused.

### The marks
- A mark's distance is rounded up to a tenth of a millimeter.
- A volume that only just reaches the tip isn't marked, and so 0 never is.
- A round volume exactly at the brim, or at the overflow pipe, is marked if that's at a whole tenth of a
  millimeter of the stick. It's judged to the milliliter. If the overflow is between two tenths, that
  volume isn't marked, since no mark may be above the overflow, and the summary gives the volume at the
  tenth below.
- A tank that holds very nearly a round volume is measured again, more finely. That's used only if it
  changes the last mark, and then for the whole gauge. So the summary can differ very slightly from
  one step to another.
- A step is refused if it gives no marks, or puts two on one tenth of a millimeter. Marks under 1 mm
  apart get a warning. Where marks are under 5 mm apart, all are drawn but only the roundest numbered.

### The overflow pipe
- A gauge that stops at the opening, below the pipe, is worded as if there were no pipe. Its warning
  names the `overflow` line.
- If the pipe and the opening overflow in the same tenth of a millimeter of the stick, it's the pipe
  that's said to run, with no warning.
- A pipe that's above the tip, but too low for any mark, is refused as a step with no marks is.
- The word OVERFLOW stays above the rim's arrow, though the shading begins at the pipe.

### Metered runs
- A dip's numbers are plain digits, with at most one more after a point. `0048.5` is accepted, and
  `.5`, `5.`, `5.00`, `+5` and `1e3` aren't.
- `full` may begin a draw-off. Next to the overflow's own distance it neither rises nor falls, and is
  refused.
- Two runs from `empty` always overlap. A run from `empty` to 0 shares an end with one from 0, and has
  no green bar, since none of it is on the stick.
- Of several runs that don't fit the tank or each other, the one on the earliest line is refused.
- Half, twice and 5% are judged on the shape's volume to the milliliter, and not as it's printed.
  Exactly half or twice is accepted, and exactly 5% gets no warning.
- Warnings about runs come in the order of their lines, and each gives its run's lowest leg that's
  over 5% out.
