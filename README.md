# Dipstick for Any Tank

Prints a full-length gauge strip for a tilted or oddly shaped tank. You describe the tank in a few
lines. It adds up thin slices to find the volume at every depth, and marks each round number of
liters.

    stet build
    tmp/main examples/paddock.tank tmp/paddock --step 100

That prints a table of the marks, and saves these in the folder that you named:

- `strips-1.svg`, `strips-2.svg` and so on. Print them at 100%, and check a strip with a ruler. Cut
  each strip along its lower line and glue it over the tab of the one before. Lay the whole strip on
  the stick, with 0 mm at the tip, and copy the marks across. Then put the stick in the tank: the
  rim of the opening should be at the red arrow. If it isn't, check your measurements.
- `section.svg`, the tank cut through the stick, with the liquid that it can't detect in orange.

`--step` is in whole liters. Without it, you get the smallest round step that leaves room to number
every mark. `--paper` is `a4`, `letter`, or `roll` for one strip with no joints. A run replaces
`section.svg` and all the `strips-N.svg` files in its folder. It exits with 1 if it can't gauge the
tank, 2 for a wrong command line or an unreadable file, and 3 if it can't write.

## Describing a tank

    name     Top paddock water tank
    body     cylinder length=2400 diameter=1200 ends=dome:250
    tilt     toward-drain=3
    opening  along=1900 diameter=400 neck=120
    obstruction  box from=350,-120,0 to=700,120,320  # a pump

Only `body` and `opening` are required. Lengths are in millimeters, from 0.1 to 100000, measured
inside the tank. A point is `along,across,up`, measured as if the tank stood level:

- `along` is from the drain end of the body's straight part, or from the center of an upright or a barrel.
- `across` is from the center line, to your right as you look from the drain end.
- `up` is from the floor of the body, not counting a domed or conical bottom.

| Line | What it says |
|-|-|
| `body cylinder length= diameter=` | A round tank on its side. `length` leaves out the ends. |
| `body oval length= width= height=` | The same, but elliptical. |
| `body box length= width= height=` | A rectangular tank. |
| `body trough length= widths=0:400,300:900,1000:900` | Flat ends, and a width at each height. |
| `body upright height= diameter=` | A round tank that stands on end. `height` leaves out the ends. |
| `body barrel diameters=0:600,450:720,900:600` | The same, with a diameter at each height. |
| `tilt toward-drain= to-right=` | Which way it slopes down, in degrees (`2`) or as fall over level distance (`35/1000`). Each is optional, may be negative, and is 45 degrees at most. With both, `to-right` is a roll about the tank's own length. |
| `opening along= diameter= across= neck=` | A round hole in the top. What stood inside it, above the highest point of its edge, is cut away. `neck` is the height of its flat rim above the highest point of the hole's edge, so measure the neck's shortest side. The last two are optional. |
| `overflow at=POINT` | Where the liquid starts to run away down an overflow pipe, as described below. |
| `stick plumb` or `stick square` | The stick hangs straight down (the default), or is square to the tank's floor. |
| `obstruction SOLID` | Something that takes up room. It has to reach into the body, an extra or the neck, and 1 mm is enough. Repeat it as you need. |
| `extra SOLID` | More room, such as a sump. It has to touch or overlap the body, or another extra that does. It also has to stand out of the body, and 1 mm is enough. |
| `metered dips=empty:0,242:500,409:1000` | A run of dips that corrects the gauge, as described below. Repeat it as you need. |
| `name TEXT` | A title for the pictures. |

A cylinder or an oval may have `ends=`, or `drain-end=` and `far-end=`. An upright or a barrel may
have `bottom=` and `top=`. An end is `flat`, or a shape and how far it stands out: `dome:250` (part
of a sphere), `ellipsoid:300` or `cone:400`.

A SOLID is `box from=POINT to=POINT`, `ball center=POINT diameter=`, or `pipe from=POINT to=POINT
diameter=`, which tapers if you add `to-diameter=`. Solids may overlap each other and the walls.
The tank is taken to be vented, and its liquid to find one level throughout. A wall across it isn't
refused, but the marks can't be trusted below the top of that wall, where the stick only sees its own
side. See examples/ for a hopper and a boat's tank.

The stick is taken to stay where its tip first touches. You get a warning if that's on an obstruction,
or on a wall that's less than 30 degrees from the stick's own line. A real stick may slide down such a
wall, and would then read too much.

## An overflow pipe

A tank with an overflow pipe never fills past it. Give the point where the liquid starts to run away,
on one line anywhere in the description:

    overflow at=2400,0,1000

The point tilts with the tank, and only its level matters. It may be outside the tank, as where a pipe
bends upward. It takes up no room, and isn't drawn. The gauge stops at the last whole tenth of a
millimeter of the stick at or below that level, and the strips are shaded from there up. They still
reach the rim's arrow. With that line added to examples/paddock.tank, the summary says:

    The overflow pipe runs above 2,790.8 L, at 1,028.4 mm.

A pipe at or below the level of the stick's tip is refused. If the opening would overflow before the
liquid reached the pipe, the gauge stops at the opening, and you get a warning.

## Correcting the gauge with a meter

Few tanks can be measured inside, and the rim arrow won't show a mistake such as the wrong kind of
end. To correct for that, dip the tank as you fill it or draw it off through a meter:

1. Let the liquid settle, and put the stick in as the sheet says, through the center of the opening.
2. Measure the wet length from the tip in millimeters, and read the meter in liters.
3. Run a good amount more through the meter, with nothing else going in or out, and dip again.
4. Write the dips on one line of the description in the order that you took them, each as the wet
   length, a colon and the reading. Then run the command again, and mark the stick afresh.

These are one tank's fill, and another's draw-off:

    metered dips=empty:0,242:500,409:1000,full:3068
    metered dips=900:48210.5,700:48414.5

Each line is a run of two or more dips. The meter may start anywhere, and has to rise at each dip.
The wet lengths have to all rise or all fall. Numbers are from 0 to 10000000000, with one decimal at
most. `empty` means no liquid at all, and may only come first. A dry stick isn't enough, since there
may be liquid that it can't detect. `full` is the overflow's distance, as it's printed, so with an
overflow pipe, fill the tank until the pipe runs.

Two neighboring dips make a leg, which holds exactly the metered liters, shared out in proportion to
what the shape holds at each level. Every other stretch holds what the shape says, so the volumes
above a leg shift by its correction. The summary lists the legs, as it does here when the first line
above is added to examples/paddock.tank:

    From empty to 242.0 mm, the meter gave 500.0 L and the shape 481.4 L.
    From 242.0 mm to 409.0 mm, the meter gave 500.0 L and the shape 489.8 L.
    From 409.0 mm to 1,311.3 mm, the meter gave 2,068.0 L and the shape 2,019.3 L.

The pictures say "Corrected by metered dips.", and a green bar on the strips' right edge covers the
legs. The tip, the rim, the overflow's distance and the drawn shape don't move.

A leg that's more than 5% from the shape is used, with a warning. A line is refused if a leg is under
half or over twice what the shape gives, as when gallons are typed for liters, if a dip is above the
overflow, or if it overlaps an earlier run on the stick. Runs may share an end.

The correction has limits:

- **Short legs magnify a misread dip.** Being 2 mm out changes a leg of 20 mm by about 10%, and one
  of 200 mm by about 1%.
- **A run that doesn't start from `empty` can't correct what lies beneath it.** Its marks are the
  right number of liters apart, but any error in the shape below the run is in all of them.

## What's proved, and what's tested

The program first measures the tank that you described. It finds the stick's tip, the rim, the levels
where the opening and any pipe overflow, and a chart of what the tank holds at each tenth of a
millimeter of the stick. **Those measurements are only tested**, so it isn't proved that the tank
holds what a mark says. Taking them as right, these are proved of every gauge:

- It has at least one mark, and uses your step if you gave one. Every marked volume is a whole
  multiple of the step, and both volume and distance rise from each mark to the next.
- Each mark is at the tenth of a millimeter where the chart reaches its volume.
- No mark is at the tip, or above the level where the opening or the pipe overflows. The chart ends at
  the last whole tenth of a millimeter at or below the lower of those. Levels are give or take
  0.0001 mm.
- No round volume that the chart reaches above the tip is left out.
- Between any two dips of a run, the chart changes by exactly what the meter counted.
- Every mark is on a strip, and at its own distance from the tip once the strips are laid end to end.
- The strips are all the same whole number of centimeters, fit the height of the paper, and go at
  least 15 mm past both the rim and the overflow.

These are proved of the correction by a meter, taking its legs as right:

- Each leg's liters are shared out in proportion to the shape, to the milliliter. Every stretch
  outside the legs holds what the shape says, so with no legs nothing changes.
- The corrected volume never falls as more of the stick is wet, unless the shape's does. That the
  shape's never does is only tested.
- The green bars cover the legs, and nothing else.

The proofs stop before anything is drawn or printed. They don't say which tanks are accepted, which
step is chosen if you give none, or that the program can't crash. The rest is only tested:

- **The volumes, the tip, the rim and the overflow.** Volumes are compared with formulas, to 0.01%.
  Whole gauges are compared, to 0.15 L, with a separate model that counts points. Its tanks are
  about half a meter across, and have every body and end, a sump, a ball, a slanting or tapered
  pipe, and tilts up to 45 degrees. The model also says which of them have to be refused, and
  whether the stick rests on an obstruction. A neck's rim and overflow are compared with formulas, on
  cones, domes and ellipsoids.
- **The last mark.** A round volume exactly at the pipe or the brim is marked, and one that's 2 mL more
  than the tank holds isn't. That's compared with formulas for troughs, with and without a meter, and
  for boxes at any tilt.
- **A graze, and a steep wall.** The tip is compared with formulas beside balls and pipes that the stick
  just misses, grazes or just hits. The warning is tried on flat, conical and round walls, down to half a
  degree either side of its limit.
- **The overflow pipe.** Its distance up the stick is compared with the same model, for pipes inside
  and outside the tank, below the tip and above the opening. Its wording, its warning, and how the
  strips and the section show it are checked on tanks worked out by hand.
- **The strips as drawn.** The tests read the SVG files back, join the strips and measure what can
  be seen: each tick and its number, the rim arrow, the overflow shading, the green bar, the 100 mm
  bar, and the instructions. They assume Helvetica's size of digit. Each file asks a browser for its
  own size of page. That was tried by hand in Chromium, printing to PDF, but never on a real
  printer.
- **The section.** Its colors are compared with the same model, point by point in both views, as are
  its levels and the numbers on its stick. Its volumes are checked on tanks worked out by hand. That
  the hole cuts off a peak, and nothing else, is tried on standing and lying bodies and on extras.
- **Descriptions.** For every shape and field, the tests misspell each word and spoil each number.
  They put extras and obstructions at the wall of each body and just beyond it, to see which are
  refused, and obstructions in and around a sump and a neck. They also put extras flush with the walls
  from inside, and 1 mm out.
- **Metered lines.** Reading them, which are refused or warned of, and that the legs are only those
  of your dips. With no `metered` or `overflow` line, two of the examples are compared byte for byte
  with what the program gave before it had them.
- **The table and the files.** That includes a power cut during a run, which may leave pictures
  missing but never leaves those of two tanks together, and two runs at once in one folder, which
  take turns.

While it runs, the program doesn't check a gauge again. Checking the print with a ruler, and the rim
arrow against the tank, is up to you.
