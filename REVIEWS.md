# Reviews

Of the bugs below, two are still open: a stick that hits the neck can be accepted, and the automatic
step isn't always the smallest. The owner has decided on an extra that adds no room, and on a steep wall.

## 2027-01-07, after the overflow pipe was added
Three small bugs. None puts a mark more than 0.1 mm out of place, or above the overflow.

### Bugs, worst first
**1. A round volume exactly at the overflow pipe can be left unmarked.**

    body trough length=6000 widths=0:3000,1200:600
    opening along=500 diameter=300
    overflow at=0,0,1000

- Right answer: at 1,000 mm the width is 1,000 mm, so the tank holds 6 m × 2 m × 1 m, or exactly
  12,000 L. The last mark should be 12,000 at 1,000.0 mm. The ticket and NOTES.md both say that a
  round volume exactly at the pipe is marked.
- What it did: it printed "The overflow pipe runs above 12,000.0 L, at 1,000.0 mm.", but the last mark
  is 11,900. With `--step 1000` it's 11,000, at 854.6 mm. There's no warning.
- Also: `body trough length=4000 widths=0:1200,1500:1200,1900:400`, with the same opening and
  `overflow at=0,0,1750`, holds exactly 8,150 L. Its marks go by 50 and end at 8,100. Of 681 troughs
  that hold an exactly round volume at the pipe or the brim, 24 lost that mark.

**2. A stick that hits the neck can be accepted.** It was only seen at an extreme tilt.

    body upright height=1000 diameter=1200 top=cone:800
    opening along=100 diameter=600 neck=50
    tilt toward-drain=-45

- Right answer: a refusal, since NOTES.md says that a stick that hits the neck is refused. The rim is
  1,583.3 mm up. The stick meets the neck's wall at 400,0,1283.3, where the roof is only 1,266.7 mm
  up. With `neck=150` it is refused.
- What it did: it exited with 0 and no warning, and gauged a 424.3 mm stick whose tip is against the
  neck's wall, and that can't detect 959.1 L of 1,213.6 L.

**3. The automatic step isn't always the smallest that README.md promises.**

    body cylinder length=1800 diameter=900
    opening along=500 diameter=200
    overflow at=0,0,100

- Right answer: 5 L, "the smallest round step that leaves room to number every mark". With `--step 5`
  all 13 marks are at least 5.0 mm apart, and all are numbered.
- What it did: it chose 10 L. The marks are true. This was 1 of 64 cylinders tried.

### For the owner to decide
README.md or NOTES.md allows each of these, but each can give wrong marks with no warning. The tank is
`body box length=2000 width=1000 height=1000`, with `opening along=500 diameter=300`.

- **A wall across the tank.** With `obstruction box from=995,-500,0 to=1005,500,600`, the 200 L mark is
  at 100.6 mm. Filled from the stick's side, the tank holds 100 L there. Should it warn?
- **An extra that meets the tank at one point.** `extra ball center=2500,0,500 diameter=1000` adds
  523.6 L that no liquid could reach, starting below the point where it touches. Should it be refused?
- **A run that doesn't start from `empty`.** `metered dips=500:0,900:832` shows the shape to be 4%
  small. If it's 4% small all the way down, the marks beside the green bar are all 40 L out, though
  the sheet says that they "were measured". Only README.md gives that limit. Should the sheet?

### What was tried, with nothing else found
- 3,000 random tanks, with every body and end, extras, obstructions, tilts, necks and overflow pipes.
  None panicked. Of the 2,083 that were gauged, 2,077 matched a separate model on the rim and the
  overflow (to 1.5 mm), and roughly on the undetected and full volumes (by random points). The model
  couldn't measure three, and differed on three where it seems too coarse for a point or a corner.
  Those six weren't followed up, and the 917 refusals weren't checked.
- A pipe at the tip, just above it, at the rim and just above it, given twice, malformed, and with
  `full` or a dip above it. The same run twice.
- CRLF, text that isn't UTF-8, names with markup and other scripts, and a description cut at every byte.
- Links to the description, the folder and a sheet; a full disk for the table; piping it into itself.
- A coil of 360 pipes, bundles of over 200 tubes, 500 balls, 200 extras and a barrel of 301 diameters.
  The slowest took 18 s.
- Six sections and two sheets, looked at in Chromium. Nothing was printed on paper.

## 2027-01-07, a second review of the same code
Two more bugs. The first is rare, but puts every mark in the wrong place. The three above are still open.

### Bugs, worst first
**1. A stick that just grazes a ball can stop in midair, and then every mark is wrong.**

    body box length=2000 width=1000 height=1000
    opening along=500 diameter=300
    obstruction ball center=600,0,250 diameter=200

- Right answer: NOTES.md says that the stick stays where it first touches something. It touches the
  ball's side 250 mm up, so it's 750.0 mm to the rim, and can't detect 497.9 L. Passing the ball and
  reaching the floor would be fair too. With the ball at 599.9 it gives 745.5 mm, and at 600.1, 1,000.0.
- What it did: it gave 650.0 mm and 695.8 L, and said that the stick rests on an obstruction. The tip
  is level with the ball's top, and the section shows it touching nothing. With the tip on the ball's
  side, the tank holds about 600 L at the 800 L mark. Checking the rim arrow would catch it.
- It happened with 15 of 130 balls of round sizes, each centered exactly one radius from the stick.

**2. A peak that the hole cuts away is sometimes still part of the tank.** No mark was seen to change.

    body upright height=1500 diameter=1400 top=cone:700
    opening along=0 diameter=600

- Right answer: a section whose roof ends at the rim, as it does with `neck=1`. NOTES.md says that where
  a hole takes the peak off a cone or a dome, what stood above its edge isn't part of the body.
- What it did: both views draw the whole cone over the hole, with the stick's handle shut inside it.
- Also: `body cylinder length=100 diameter=1200 ends=dome:600`, with `opening along=50 diameter=600
  neck=20`, is drawn bulging above its rim, which is 1,165.4 mm up. It accepts
  `obstruction box from=30,-20,1175 to=70,20,1195`, which is in the open air above the neck, and should
  be refused. The same shape described as an upright does refuse a box there.

### For the owner to decide
README.md or NOTES.md allows each of these, but each can give wrong marks with no warning.

- **An extra that adds no room.** In the box above, with no ball, leave the minus off a sump's depth:
  `extra box from=1400,-250,400 to=1900,250,0`. It's wholly inside the body and changes nothing, so every
  mark is 100 L low, and the rim arrow still fits. Should it be refused, as a stray obstruction is?
- **A tank with no vent.** `body box length=4000 width=1000 height=1000`, with
  `tilt toward-drain=50/1000` and `opening along=300 diameter=300 neck=300`, is marked up to 4,000 L. If
  the neck is its only vent, about 300 L of that is trapped air. Should it warn when it counts room
  that's above the hole and outside the neck?
- **A tip that stops on a steep wall.** `body upright height=2400 diameter=1200`, with
  `tilt toward-drain=5` and `opening along=-450 diameter=200`, rests the stick 685 mm above the floor, on
  a wall that's 5 degrees from plumb. A real stick would slide down and read about 780 L too much, though
  the rim arrow would show it. Should it warn, as it does of an obstruction?

### What was tried, with nothing else found
- Refusals: 2,000 random bodies, openings and tilts, against a separate model of the stick. Both gauged
  the same 1,599 and refused the same 360, one for a different reason. The other 41 were over the size
  limit. Rims and overflows agreed to 0.5 mm.
- Every mark of 20 level tanks, 0.6 m to 40 m across, against formulas. Round tanks came out up to 0.003%
  small, which is within what README.md says. That moves a mark by up to 1 mm on a 10 m cylinder.
- Every mark of 400 random sets of metered runs on one tank, with and without a pipe, against exact
  fractions. Shuffled lines, and the same obstruction or extra twice.
- 400 extras and obstructions, 1 mm inside or outside a dome. Sticks that graze pipes and a box.
- Overlapping or cut-off text in 950 pictures, measured in Chromium. A section's two volumes can overlap
  when their levels are very close, but its legend gives both. A4, letter and an 8 m roll each printed
  to a PDF of one page, of the right size.
- Odd steps, numbers and folder names, one output folder inside another, and six runs at once, 30 times.
- A reservoir of 60 m by 40 m with 126 columns, which took 28 s.
