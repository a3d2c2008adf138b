# Notes

## Open questions about the spec
- Should a round volume be marked if it's exactly at a pipe or a brim that falls between two tenths of
  a millimeter of the stick, as it usually does with a plumb stick in a tilted tank? A mark's distance
  is rounded up, which would put this one above the overflow, against rules 7 and 12. For now it isn't
  marked, and the summary gives the slightly smaller volume at the tenth below.

## Rules that must always hold
1. When the wet line is at a mark, the tank holds what the mark says.
2. Every marked volume is a whole multiple of my step, and the volumes rise along the stick.
3. There's no mark where the stick would be dry or the tank would overflow, at its opening or down
   its overflow pipe, and no round volume is missing from the tip right up to the overflow.
4. Once the strips are joined, every mark is at its true distance from the tip, across every joint.
5. The section shows the liquid that the stick can't detect, and says how much it is.
6. A misspelled word or an impossible number is refused with the reason, and is never ignored.
7. No mark is above the level where the real rim would overflow.
8. Every extra reaches outside the body, and every obstruction into the tank, or I'm told which doesn't.
9. Between any two dips of a run, the gauge changes by exactly what the meter counted.
10. However it's corrected, the volume never falls as more of the stick is wet, and the rules above
    still hold.
11. A description with no `metered` or `overflow` line gives exactly the table and pictures that it
    gave before there were such lines. This yields to the rules here about a graze, an extra inside the
    body, a steep wall, the last mark and a peak that's cut away, and to nothing else.
12. No mark is above the level where the overflow pipe runs.
13. The stick's tip always touches a wall or an obstruction.

## Other rules
- The stick is a line with no thickness. It goes through the center of the opening, and stays where
  it first touches a wall or an obstruction, without sliding. It's said to rest on an obstruction,
  in a warning and in the section, only when it does, and not when one is under the floor or beside it.
- The stick passes a ball that it only grazes, or the round side of a pipe that crosses its path. It
  rests on the very edge of a box or a pipe whose side it would run along.
- In a corner, a steep wall is warned of only if the tip could slide on down it. So it isn't at the
  foot of a wall, or at the point of a cone.
- The opening overflows at the lowest point of its rim. With no neck, the rim follows the wall.
- The rim's distance and its arrow are where a ruler laid across the hole meets the stick. On a
  rounded roof the ruler lies as high as it can, which on a cylinder is lengthwise.
- A neck is square to the tank's floor, and the liquid in it counts. Its rim is flat, and `neck` above
  the highest point of the hole's edge, even where that's lower than a peak that was cut away.
- A stick that's blocked, that hits the neck, or that would still be dry at overflow is refused.
- A round volume exactly at the brim, or at the overflow pipe, is marked. That's judged to the
  milliliter, at the overflow's distance as it's printed.
- A tank that holds very nearly a round volume is measured again, more finely. That's used only if it
  changes the last mark, and then for the whole gauge. So the summary can differ very slightly from
  one step to another.
- If the overflow pipe is higher than the lowest point of the opening's rim, the gauge stops at the
  opening, is worded as if there were no pipe, and warns of the `overflow` line.
- If the pipe and the opening overflow in the same tenth of a millimeter of the stick, it's the pipe
  that's said to run, with no warning.
- A pipe that's above the tip, but too low for any mark, is refused as a step with no marks is.
- The strips' shading begins at the overflow pipe, but the word OVERFLOW stays above the rim's arrow.
- The tank is vented, and its liquid finds one level. A wall across it isn't refused.
- With both tilts, `to-right` is a roll about the tank's own length.
- A volume that only just reaches the tip isn't marked, and so 0 never is.
- A mark's distance is rounded up to a tenth of a millimeter.
- A step is refused if it gives no marks, or puts two on one tenth of a millimeter. Marks under 1 mm
  apart get a warning. Where marks are under 5 mm apart, all are drawn but only the roundest numbered.
- A tank's strips are all the same whole number of centimeters, and go at least 15 mm past the rim.
- An `extra` that meets the tank at even one point is counted. One that only meets the neck is refused.
- The first extra that's wholly inside the body is refused, with its line, even if it's flush with the
  walls. Standing out by 1 mm is always enough, even inside another extra. The body is taken as it was
  before the hole was cut. An extra that doesn't touch the tank is reported before one that's inside it.
- An obstruction has to reach into the body, an extra or the neck, or the first that doesn't is
  refused, with its line. Touching a wall from outside isn't enough, and 1 mm always is, even inside
  another obstruction or above the overflow.
- On any body or extra, with or without a neck, what stood inside the hole and above the highest point
  of its edge is gone. It isn't drawn, and an obstruction there is refused, unless it reaches into the
  neck. Cutting it away moves no mark.
- An oval's dome is spherical as seen from the side, and stretched to the tank's width.
- `#` begins a comment, except in a name.
- A dip's numbers are plain digits, with at most one more after a point. `0048.5` is accepted, and
  `.5`, `5.`, `5.00`, `+5` and `1e3` aren't.
- `full` may begin a draw-off. Next to the overflow's own distance it neither rises nor falls, and is
  refused.
- Two runs from `empty` always overlap. A run from `empty` to 0 shares an end with one from 0, and has
  no green bar, since none of it is on the stick.
- Of several runs that don't fit the tank or each other, the one on the earliest line is refused.
- Half, twice and 5% are judged on the shape's volume to the milliliter, and not as it's printed.
  Exactly half or twice is accepted, and exactly 5% gets no warning.
- Warnings about runs come in the order of their lines, and each gives its run's lowest leg that's
  over 5% out.
