# Reviews

## 2027-01-07, after the overflow pipe was added
Three small bugs. None puts a mark more than 0.1 mm out of place, or above the overflow.

### Bugs, worst first
**1. A round volume exactly at the overflow pipe can be left unmarked.**

    body trough length=6000 widths=0:3000,1200:600
    opening along=500 diameter=300
    overflow at=0,0,1000

- Right answer: at 1,000 mm the width is 1,000 mm, so the tank holds 6 m × 2 m × 1 m, or exactly
  12,000 L. The last mark should be 12,000 at 1,000.0 mm. The ticket and NOTES.md both say that a
  round volume exactly at the pipe is marked.
- What it did: it printed "The overflow pipe runs above 12,000.0 L, at 1,000.0 mm.", but the last mark
  is 11,900. With `--step 1000` it's 11,000, at 854.6 mm. There's no warning.
- Also: `body trough length=4000 widths=0:1200,1500:1200,1900:400`, with the same opening and
  `overflow at=0,0,1750`, holds exactly 8,150 L. Its marks go by 50 and end at 8,100. Of 681 troughs
  that hold an exactly round volume at the pipe or the brim, 24 lost that mark.

**2. A stick that hits the neck can be accepted.** It was only seen at an extreme tilt.

    body upright height=1000 diameter=1200 top=cone:800
    opening along=100 diameter=600 neck=50
    tilt toward-drain=-45

- Right answer: a refusal, since NOTES.md says that a stick that hits the neck is refused. The rim is
  1,583.3 mm up. The stick meets the neck's wall at 400,0,1283.3, where the roof is only 1,266.7 mm
  up. With `neck=150` it is refused.
- What it did: it exited with 0 and no warning, and gauged a 424.3 mm stick whose tip is against the
  neck's wall, and that can't detect 959.1 L of 1,213.6 L.

**3. The automatic step isn't always the smallest that README.md promises.**

    body cylinder length=1800 diameter=900
    opening along=500 diameter=200
    overflow at=0,0,100

- Right answer: 5 L, "the smallest round step that leaves room to number every mark". With `--step 5`
  all 13 marks are at least 5.0 mm apart, and all are numbered.
- What it did: it chose 10 L. The marks are true. This was 1 of 64 cylinders tried.

### For the owner to decide
README.md or NOTES.md allows each of these, but each can give wrong marks with no warning. The tank is
`body box length=2000 width=1000 height=1000`, with `opening along=500 diameter=300`.

- **A wall across the tank.** With `obstruction box from=995,-500,0 to=1005,500,600`, the 200 L mark is
  at 100.6 mm. Filled from the stick's side, the tank holds 100 L there. Should it warn?
- **An extra that meets the tank at one point.** `extra ball center=2500,0,500 diameter=1000` adds
  523.6 L that no liquid could reach, starting below the point where it touches. Should it be refused?
- **A run that doesn't start from `empty`.** `metered dips=500:0,900:832` shows the shape to be 4%
  small. If it's 4% small all the way down, the marks beside the green bar are all 40 L out, though
  the sheet says that they "were measured". Only README.md gives that limit. Should the sheet?

### What was tried, with nothing else found
- 3,000 random tanks, with every body and end, extras, obstructions, tilts, necks and overflow pipes.
  None panicked. Of the 2,083 that were gauged, 2,077 matched a separate model on the rim and the
  overflow (to 1.5 mm), and roughly on the undetected and full volumes (by random points). The model
  couldn't measure three, and differed on three where it seems too coarse for a point or a corner.
  Those six weren't followed up, and the 917 refusals weren't checked.
- A pipe at the tip, just above it, at the rim and just above it, given twice, malformed, and with
  `full` or a dip above it. The same run twice.
- CRLF, text that isn't UTF-8, names with markup and other scripts, and a description cut at every byte.
- Links to the description, the folder and a sheet; a full disk for the table; piping it into itself.
- A coil of 360 pipes, bundles of over 200 tubes, 500 balls, 200 extras and a barrel of 301 diameters.
  The slowest took 18 s.
- Six sections and two sheets, looked at in Chromium. Nothing was printed on paper.
