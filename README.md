# Dipstick for Any Tank

This program makes a dipstick that reads in liters, for a tank that's tilted or oddly shaped. In such
a tank, half the depth isn't half the volume. You describe the tank in a few lines of text, and the
program works out where each round number of liters falls on a stick. It prints those distances, and
draws full-size paper strips from which you can copy the marks onto the stick.

## Making a stick

The file examples/paddock.tank describes a farm's water tank, which lies on its side, has domed ends
and slopes toward its drain. From the top of this project, build the program, and ask it for a mark
every 500 liters:

    stet build
    tmp/main examples/paddock.tank tmp/paddock --step 500

It prints a summary, and how far each mark is from the stick's tip:

    Top paddock water tank
    The stick is 1,321.8 mm from its tip to the rim of the opening.
    It can't detect the lowest 27.4 L.
    The opening overflows above 2,990.5 L, at 1,311.3 mm.

        Liters  mm from tip
           500        249.2
         1,000        418.2
         1,500        572.2
         2,000        730.4
         2,500        902.3

It also saves pictures in the folder that you named, tmp/paddock. The file `section.svg` shows the tank
cut through the stick, with the liquid that the stick can't detect in orange. The files `strips-1.svg`,
`strips-2.svg` and so on hold the strips, which you use like this:

1. Print them at 100%, and check a strip with a ruler.
2. Cut each strip along its lower line, and glue it over the tab of the one before.
3. Lay the whole strip on the stick, with 0 mm at the tip, and copy the marks across.
4. Put the stick in the tank. The rim of the opening should be at the red arrow. If it isn't, check
   your measurements.

The command has two options:

- `--step` or `-s` gives the whole liters from one mark to the next. Without it, the program chooses a
  round step that leaves room to number every mark.
- `--paper` or `-p` is `a4`, which is the default, `letter`, or `roll` for one strip with no joints.

A run replaces `section.svg` and all the `strips-N.svg` files in its folder. The program exits with 1 if
it can't gauge the tank, with 2 for a wrong command line or an unreadable file, and with 3 if it can't
write.

## Describing a tank

A description is a text file with one line for each fact about the tank, such as this:

    name     Top paddock water tank
    body     cylinder length=2400 diameter=1200 ends=dome:250
    tilt     toward-drain=3
    opening  along=1900 diameter=400 neck=120
    obstruction  box from=350,-120,0 to=700,120,320  # a pump

Only `body` and `opening` are required. Lengths are in millimeters, measured inside the tank. A point
is `along,across,up`, measured as if the tank stood level:

- `along` is from the drain end of the body's straight part, or from the center of an upright or a barrel.
- `across` is from the center line, to your right as you look from the drain end.
- `up` is from the floor of the body, not counting a domed or conical bottom.

| Line | What it says |
|-|-|
| `body cylinder length= diameter=` | A round tank on its side. `length` leaves out the ends. |
| `body oval length= width= height=` | The same, but elliptical. |
| `body box length= width= height=` | A rectangular tank. |
| `body trough length= widths=0:400,300:900,1000:900` | Flat ends, and a width at each height. |
| `body upright height= diameter=` | A round tank that stands on end. `height` leaves out the ends. |
| `body barrel diameters=0:600,450:720,900:600` | The same, with a diameter at each height. |
| `tilt toward-drain= to-right=` | Which way it slopes down, in degrees (`2`) or as fall over level distance (`35/1000`). Each is optional, and may be negative. With both, `to-right` is a roll about the tank's own length. |
| `opening along= diameter= across= neck=` | A round hole in the top. What stood inside it, above the highest point of its edge, is cut away. `neck` is the height of its flat rim above the highest point of the hole's edge, so measure the neck's shortest side. The last two are optional. |
| `overflow at=POINT` | Where the liquid starts to run away down an overflow pipe, as described below. |
| `stick plumb` or `stick square` | The stick hangs straight down (the default), or is square to the tank's floor. |
| `obstruction SOLID` | Something that takes up room. It has to reach into the body, an extra or the neck, and 1 mm is enough. Repeat it as you need. |
| `extra SOLID` | More room, such as a sump. It has to touch or overlap the body, or another extra that does. It also has to stand out of the body, and 1 mm is enough. |
| `metered dips=empty:0,242:500,409:1000` | A run of dips that corrects the gauge, as described below. Repeat it as you need. |
| `name TEXT` | A title for the pictures. |

A cylinder or an oval may have `ends=`, or `drain-end=` and `far-end=`. An upright or a barrel may
have `bottom=` and `top=`. An end is `flat`, or a shape and how far it stands out: `dome:250` (part
of a sphere), `ellipsoid:300` or `cone:400`.

A SOLID is `box from=POINT to=POINT`, `ball center=POINT diameter=`, or `pipe from=POINT to=POINT
diameter=`, which tapers if you add `to-diameter=`. Solids may overlap each other and the walls.
The folder examples/ also has a hopper and a boat's tank.

## An overflow pipe

A tank with an overflow pipe never fills past it. Give the point where the liquid starts to run away,
on one line anywhere in the description:

    overflow at=2400,0,1000

The point tilts with the tank, and only its level matters. It may be outside the tank, as where a pipe
bends upward. It takes up no room, and isn't drawn. The gauge stops at the last whole tenth of a
millimeter of the stick at or below that level, and the strips are shaded from there up. They still
reach the rim's arrow. With that line added to examples/paddock.tank, the summary says:

    The overflow pipe runs above 2,790.8 L, at 1,028.4 mm.

A pipe at or below the level of the stick's tip is refused. If the opening would overflow before the
liquid reached the pipe, the gauge stops at the opening, and you get a warning.

## Correcting the gauge with a meter

Few tanks can be measured inside, and the rim arrow won't show a mistake such as the wrong kind of
end. To correct for that, dip the tank as you fill it or draw it off through a meter:

1. Let the liquid settle, and put the stick in as the sheet says, through the center of the opening.
2. Measure the wet length from the tip in millimeters, and read the meter in liters.
3. Run a good amount more through the meter, with nothing else going in or out, and dip again.
4. Write the dips on one line of the description in the order that you took them, each as the wet
   length, a colon and the reading. Then run the command again, and mark the stick afresh.

These are one tank's fill, and another's draw-off:

    metered dips=empty:0,242:500,409:1000,full:3068
    metered dips=900:48210.5,700:48414.5

Each line is a run of two or more dips. The meter may start anywhere, and has to rise at each dip.
The wet lengths have to all rise or all fall. `empty` means no liquid at all, and may only come first.
A dry stick isn't enough, since there may be liquid that it can't detect. `full` is the overflow's
distance, as it's printed, so with an overflow pipe, fill the tank until the pipe runs.

Two neighboring dips make a leg, which holds exactly the metered liters, shared out in proportion to
what the shape holds at each level. Every other stretch holds what the shape says, so the volumes
above a leg shift by its correction. The summary lists the legs, as it does here when the first line
above is added to examples/paddock.tank:

    From empty to 242.0 mm, the meter gave 500.0 L and the shape 481.4 L.
    From 242.0 mm to 409.0 mm, the meter gave 500.0 L and the shape 489.8 L.
    From 409.0 mm to 1,311.3 mm, the meter gave 2,068.0 L and the shape 2,019.3 L.

The pictures say "Corrected by metered dips.", and a green bar on the strips' right edge covers the
legs. The tip, the rim, the overflow's distance and the drawn shape don't move.

A leg that's more than 5% from the shape is used, with a warning. A line is refused if a leg is under
half or over twice what the shape gives, as when gallons are typed for liters, if a dip is above the
overflow, or if it overlaps an earlier run on the stick. Runs may share an end.

## Limits

- A size is from 0.1 mm to 100,000 mm, and a position is within 100,000 mm either way. Each tilt is 45
  degrees at most. A dip's numbers are from 0 to 10,000,000,000, with one decimal at most.
- Volumes come from thin slices, and are usually right to 0.01%. A box that's tilted steeply to one side
  has been seen to come out 0.02% too large, which put a mark 0.4 mm too low.
- The tank is taken to be vented, and its liquid to find one level throughout. A wall across it isn't
  refused, but the marks can't be trusted below the top of that wall, where the stick only sees its own
  side.
- The stick is taken to stay where its tip first touches. You get a warning if that's on an obstruction,
  or on a wall that's less than 30 degrees from the stick's own line. A real stick may slide down such a
  wall, and would then read too much.
- At an extreme tilt on a peaked roof, a stick whose tip is against the neck's wall may be gauged and not
  refused.
- The automatic step always leaves room for every number, but may be one size larger than it needs to be.
- Short metered legs magnify a misread dip. Being 2 mm out changes a leg of 20 mm by about 10%, and one
  of 200 mm by about 1%.
- A run that doesn't start from `empty` can't correct what lies beneath it. Its marks are the right
  number of liters apart, but any error in the shape below the run is in all of them.
- The program can't check your tank or your printer. Checking the print with a ruler, and the rim's arrow
  against the tank, is up to you.

## What's proved, and what's tested

The program first measures the tank that you described. It finds the stick's tip, the rim, the levels
where the opening and any pipe overflow, and a chart of what the tank holds at each tenth of a
millimeter of the stick. **Those measurements are only tested**, so it isn't proved that the tank
holds what a mark says. Taking them as right, these are proved of every gauge:

- It has at least one mark, and uses your step if you gave one. Every marked volume is a whole
  multiple of the step, and both volume and distance rise from each mark to the next.
- Each mark is at the tenth of a millimeter where the chart reaches its volume.
- No mark is at the tip, or above the level where the opening or the pipe overflows. The chart ends at
  the last whole tenth of a millimeter at or below the lower of those. Levels are give or take
  0.0001 mm.
- No round volume that the chart reaches above the tip is left out.
- Between any two dips of a run, the chart changes by exactly what the meter counted.
- Every mark is on a strip, and at its own distance from the tip once the strips are laid end to end.
- The strips are all the same whole number of centimeters, fit the height of the paper, and go at
  least 15 mm past both the rim and the overflow.

These are proved of the correction by a meter, taking its legs as right:

- Each leg's liters are shared out in proportion to the shape, to the milliliter. Every stretch
  outside the legs holds what the shape says, so with no legs nothing changes.
- The corrected volume never falls as more of the stick is wet, unless the shape's does. That the
  shape's never does is only tested.
- The green bars cover the legs, and nothing else.

The proofs stop before anything is drawn or printed. They don't say which tanks are accepted, which
step is chosen if you give none, or that the program can't crash. The rest is only tested:

- The volumes are compared with formulas from geometry, to 0.01%. Whole gauges are compared, to 0.15 L,
  with a separate model that counts points in tanks about half a meter across. Those have every kind of
  body and end, sumps, obstructions, necks, overflow pipes and tilts.
- Where the stick stops, where the tank overflows, and whether the last round volume is marked are
  compared with formulas or with that model.
- The pictures are read back from their SVG and measured, as someone with a ruler would measure them.
  Printing was tried by hand in Chromium, to PDF, but never on a real printer.
- Refusals and warnings are tried with misspelled words, impossible numbers, misplaced solids and
  metered runs that don't fit.
- The whole command is run to check its table, its files and its exit codes. Two runs at once in one
  folder take turns. A power cut may leave pictures missing, but never leaves those of two tanks together.

## Working on the program

`stet prove` proves the claims, and `stet test --scripts` runs the tests. NOTES.md has the rules that the
program has to keep.

A run goes through the files in src/ in this order. description.stet reads the tank as a list of solids.
opening.stet cuts the hole, and stick.stet lowers the stick. survey.stet charts the volumes, from
slices.stet and any metered runs. gauge.stet finds where the gauge ends and places its marks. Then
sheets.stet and section.stet draw the pictures, and report.stet writes the table.
