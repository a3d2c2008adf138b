# Notes

## Open questions about the spec
None.

## Rules that must always hold
1. When the wet line is at a mark, the tank holds what the mark says.
2. Every marked volume is a whole multiple of my step, and the volumes rise along the stick.
3. There's no mark where the stick would be dry or the opening would overflow, and no round volume
   between those two is missing.
4. Once the strips are joined, every mark is at its true distance from the tip, across every joint.
5. The section shows the liquid that the stick can't detect, and says how much it is.
6. A misspelled word or an impossible number is refused with the reason, and is never ignored.
7. No mark is above the level where the real rim would overflow.
8. Every obstruction that I describe is in the tank, or I'm told which one isn't.

## Other rules
- The stick is a line with no thickness. It goes through the center of the opening, and stays where
  it first touches a wall or an obstruction, without sliding. It's said to rest on an obstruction,
  in a warning and in the section, only when it does, and not when one is under the floor or beside it.
- The opening overflows at the lowest point of its rim. With no neck, the rim follows the wall.
- The rim's distance and its arrow are where a ruler laid across the hole meets the stick. On a
  rounded roof the ruler lies as high as it can, which on a cylinder is lengthwise.
- A neck is square to the tank's floor, and the liquid in it counts. Its rim is flat, and `neck` above
  the highest point of the hole's edge, even where that's lower than a peak that was cut away.
- A stick that's blocked, that hits the neck, or that would still be dry at overflow is refused.
- A round volume exactly at the brim is marked.
- The tank is vented, and its liquid finds one level. A wall across it isn't refused.
- With both tilts, `to-right` is a roll about the tank's own length.
- A volume that only just reaches the tip isn't marked, and so 0 never is.
- A mark's distance is rounded up to a tenth of a millimeter.
- A step is refused if it gives no marks, or puts two on one tenth of a millimeter. Marks under 1 mm
  apart get a warning. Where marks are under 5 mm apart, all are drawn but only the roundest numbered.
- A tank's strips are all the same whole number of centimeters, and go at least 15 mm past the rim.
- An `extra` that meets the tank at even one point is counted. One that only meets the neck is refused.
- An obstruction has to reach into the body, an extra or the neck, or the first that doesn't is
  refused, with its line. Touching a wall from outside isn't enough, and 1 mm always is, even inside
  another obstruction or above the overflow.
- Where a hole takes the peak off a cone or a dome, what stood above the hole's edge isn't part of the
  body. An obstruction there is refused, unless it reaches into the neck.
- An oval's dome is spherical as seen from the side, and stretched to the tank's width.
- `#` begins a comment, except in a name.
