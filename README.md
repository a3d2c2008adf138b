# Dipstick for Any Tank

Prints a full-length gauge strip for a tilted or oddly shaped tank. You describe the tank in a few
lines. It adds up thin slices to find the volume at every depth, and marks each round number of
liters.

    stet build
    tmp/main examples/paddock.tank tmp/paddock --step 100

That prints a table of the marks, and saves these in the folder that you named:

- `strips-1.svg`, `strips-2.svg` and so on. Print them at 100%, and check a strip with a ruler. Cut
  each strip along its lower line and glue it over the tab of the one before. Lay the whole strip on
  the stick, with 0 mm at the tip, and copy the marks across. Then put the stick in the tank: the
  rim of the opening should be at the red arrow. If it isn't, check your measurements.
- `section.svg`, the tank cut through the stick, with the liquid that it can't detect in orange.

`--step` is in whole liters. Without it, you get the smallest round step that leaves room to number
every mark. `--paper` is `a4`, `letter`, or `roll` for one strip with no joints. A run replaces
`section.svg` and all the `strips-N.svg` files in its folder. It exits with 1 if it can't gauge the
tank, 2 for a wrong command line or an unreadable file, and 3 if it can't write.

## Describing a tank

    name     Top paddock water tank
    body     cylinder length=2400 diameter=1200 ends=dome:250
    tilt     toward-drain=3
    opening  along=1900 diameter=400 neck=120
    obstruction  box from=350,-120,0 to=700,120,320  # a pump

Only `body` and `opening` are required. Lengths are in millimeters, from 0.1 to 100000, measured
inside the tank. A point is `along,across,up`, measured as if the tank stood level:

- `along` is from the drain end of the body's straight part, or from the center of an upright or a barrel.
- `across` is from the center line, to your right as you look from the drain end.
- `up` is from the floor of the body, not counting a domed or conical bottom.

| Line | What it says |
|-|-|
| `body cylinder length= diameter=` | A round tank on its side. `length` leaves out the ends. |
| `body oval length= width= height=` | The same, but elliptical. |
| `body box length= width= height=` | A rectangular tank. |
| `body trough length= widths=0:400,300:900,1000:900` | Flat ends, and a width at each height. |
| `body upright height= diameter=` | A round tank that stands on end. `height` leaves out the ends. |
| `body barrel diameters=0:600,450:720,900:600` | The same, with a diameter at each height. |
| `tilt toward-drain= to-right=` | Which way it slopes down, in degrees (`2`) or as fall over level distance (`35/1000`). Each is optional, may be negative, and is 45 degrees at most. With both, `to-right` is a roll about the tank's own length. |
| `opening along= diameter= across= neck=` | A round hole in the top. `neck` is the height of its flat rim above the highest point of the hole's edge, so measure the neck's shortest side. The last two are optional. |
| `stick plumb` or `stick square` | The stick hangs straight down (the default), or is square to the tank's floor. |
| `obstruction SOLID` | Something that takes up room. It has to reach into the body, an extra or the neck, and 1 mm is enough. Repeat it as you need. |
| `extra SOLID` | More room, such as a sump. It has to touch or overlap the body, or another extra that does. |
| `name TEXT` | A title for the pictures. |

A cylinder or an oval may have `ends=`, or `drain-end=` and `far-end=`. An upright or a barrel may
have `bottom=` and `top=`. An end is `flat`, or a shape and how far it stands out: `dome:250` (part
of a sphere), `ellipsoid:300` or `cone:400`.

A SOLID is `box from=POINT to=POINT`, `ball center=POINT diameter=`, or `pipe from=POINT to=POINT
diameter=`, which tapers if you add `to-diameter=`. Solids may overlap each other and the walls.
The tank is taken to be vented, and its liquid to find one level throughout. A wall across it isn't
refused, but the marks can't be trusted below the top of that wall, where the stick only sees its own
side. See examples/ for a hopper and a boat's tank.

## What's proved, and what's tested

The program first works out where the stick's tip rests, how far up it the rim and the overflow are,
and a chart of what the tank holds at each tenth of a millimeter of the stick. Given those, it's
proved of every gauge that the program makes that:

- It has at least one mark, and uses your step if you gave one. Every marked volume is a whole
  multiple of the step, and both volume and distance rise from each mark to the next.
- Each mark is at the tenth of a millimeter where the chart reaches its volume.
- The chart ends at the last whole tenth of a millimeter before the overflow, give or take 0.0001 mm.
  (The proof covers up to a kilometer of stick, which is more than any description needs.)
- No mark is at the tip or past the chart's end, and no round volume between them is left out.
- Every mark is on a strip, and when the strips are laid end to end, every tick is at its mark's
  distance from the tip.
- The strips are all the same whole number of centimeters, fit the height of the paper, and go at
  least 15 mm past both the rim and the overflow.

The proofs stop at the list of strips and ticks, before anything is drawn or printed. They don't say
that a tank is accepted, or that a run can't panic. The rest is only tested:

- **The volumes, the tip, the rim and the overflow.** Volumes are compared with formulas, to 0.01%.
  Whole gauges are compared, to 0.15 L, with a separate model that counts points. Its tanks are
  about half a meter across, and have every body and end, a sump, a ball, a slanting or tapered
  pipe, and tilts up to 45 degrees. The model also says which of them have to be refused, and
  whether the stick rests on an obstruction. A neck's rim and overflow are compared with formulas, on
  cones, domes and ellipsoids.
- **The strips as drawn.** The tests read the SVG files back, join the strips and measure what can be
  seen: each tick and its number, the rim arrow, the overflow shading, the 100 mm bar, and the
  instructions. They assume Helvetica's size of digit. Each file asks a browser for its own size of
  page. That was tried by hand in Chromium, printing to PDF, but never on a real printer.
- **The section.** Its colors are compared with the same model, point by point in both views, as are
  its levels and the numbers on its stick. Its volumes are checked on tanks worked out by hand.
- **Descriptions.** For every shape and field, the tests misspell each word and spoil each number.
  They put extras and obstructions at the wall of each body and just beyond it, to see which are
  refused, and obstructions in and around a sump and a neck.
- **The table and the files.** That includes a power cut during a run, which may leave pictures
  missing but never leaves those of two tanks together, and two runs at once in one folder, which
  take turns.

While it runs, the program doesn't check a gauge again. Checking the print with a ruler, and the rim
arrow against the tank, is up to you.
