// Runs main on tanks with an overflow pipe.
import server/scenarios
import ./main { cube, drum_tank, expect_refusal, expect_table, output_of, paddock }

test "the gauge stops at an overflow pipe, and a round volume exactly there is marked"
    with scenarios {
  tank = "{cube()}overflow at=1000,0,750"
  expect_table(tank, 250, """
    Tank
    The stick is 1,000.0 mm from its tip to the rim of the opening.
    It can't detect the lowest 0.0 L.
    The overflow pipe runs above 750.0 L, at 750.0 mm.

        Liters  mm from tip
           250        250.0
           500        500.0
           750        750.0

    """)
}

test "a round volume exactly at the pipe is marked, where the walls lean" with scenarios {
  opening = "opening along=500 diameter=300"
  narrowing = "body trough length=6000 widths=0:3000,1200:600\n{opening}\noverflow at=0,0,1000"
  expect_table(narrowing, 2000, """
    Tank
    The stick is 1,200.0 mm from its tip to the rim of the opening.
    It can't detect the lowest 0.0 L.
    The overflow pipe runs above 12,000.0 L, at 1,000.0 mm.

        Liters  mm from tip
         2,000        115.6
         4,000        241.7
         6,000        382.0
         8,000        542.6
        10,000        736.3
        12,000      1,000.0

    """)
}

test "a round volume exactly at the pipe is marked, above a shoulder" with scenarios {
  tank = """
    body trough length=4000 widths=0:1200,1500:1200,1900:400
    opening along=500 diameter=300
    overflow at=0,0,1750
    """
  expect_table(tank, 1630, """
    Tank
    The stick is 1,900.0 mm from its tip to the rim of the opening.
    It can't detect the lowest 0.0 L.
    The overflow pipe runs above 8,150.0 L, at 1,750.0 mm.

        Liters  mm from tip
         1,630        339.6
         3,260        679.2
         4,890      1,018.8
         6,520      1,358.4
         8,150      1,750.0

    """)
}

// The pipe is at the box's center, where it holds exactly 1,000 L. That's 501.87 mm up the stick.
test "a round volume isn't marked at a pipe that's between two tenths of a millimeter"
    with scenarios {
  tank = """
    body box length=2000 width=1000 height=1000
    tilt toward-drain=50/1000
    opening along=1000 diameter=200
    overflow at=1000,0,500
    """
  expect_table(tank, 250, """
    Tank
    The stick is 1,001.2 mm from its tip to the rim of the opening.
    It can't detect the lowest 22.6 L.
    The overflow pipe runs above 999.9 L, at 501.8 mm.

        Liters  mm from tip
           250        127.4
           500        252.2
           750        377.1

    """)
}

test "a pipe tilts with the tank, and its distance is rounded down" with scenarios {
  tank = """
    overflow at=0,0,543.25
    body box length=2000 width=970 height=600
    tilt toward-drain=50/1000
    opening along=1400 diameter=230
    stick square
    """
  expect_table(tank, 200, """
    Tank
    The stick is 600.0 mm from its tip to the rim of the opening.
    It can't detect the lowest 47.5 L.
    The overflow pipe runs above 956.8 L, at 473.2 mm.

        Liters  mm from tip
           200         83.1
           400        186.2
           600        289.3
           800        392.4

    """)
}

test "a pipe may be outside the tank, and to one side" with scenarios {
  tank = """
    body box length=1530 width=1000 height=800
    tilt to-right=100/1000
    opening along=700 diameter=100
    overflow at=200,650,700
    """
  expect_table(tank, 300, """
    Tank
    The stick is 804.0 mm from its tip to the rim of the opening.
    It can't detect the lowest 13.5 L.
    The overflow pipe runs above 971.5 L, at 639.8 mm.

        Liters  mm from tip
           300        203.1
           600        398.2
           900        593.3

    """)
}

test "full is where the pipe runs, though the pipe is described later" with scenarios {
  tank = """
    body cylinder length=2000 diameter=1000
    opening along=1500 diameter=200 neck=100
    metered dips=empty:0,400:600,full:1480
    overflow at=2000,0,880
    """
  expect_table(tank, 250, """
    Tank
    The stick is 1,100.0 mm from its tip to the rim of the opening.
    It can't detect the lowest 0.0 L.
    The overflow pipe runs above 1,480.0 L, at 880.0 mm.
    From empty to 400.0 mm, the meter gave 600.0 L and the shape 586.7 L.
    From 400.0 mm to 880.0 mm, the meter gave 880.0 L and the shape 877.3 L.

        Liters  mm from tip
           250        212.9
           500        349.5
           750        475.5
         1,000        600.8
         1,250        733.5

    """)
}

test "the automatic step ignores what's above the pipe" with scenarios {
  tank = """
    body trough length=1000 widths=0:900,60:900,70:3000,100:3000
    opening along=500 diameter=100
    overflow at=0,0,32
    """
  expect_table(tank, none, """
    Tank
    The stick is 100.0 mm from its tip to the rim of the opening.
    It can't detect the lowest 0.0 L.
    The overflow pipe runs above 28.8 L, at 32.0 mm.

        Liters  mm from tip
             5          5.6
            10         11.2
            15         16.7
            20         22.3
            25         27.8

    """)
}

test "the README's pipe in the paddock tank gives the line that it shows" with scenarios {
  output = output_of("{paddock.utf8_lossy()}overflow at=2400,0,1000")
  expect output.stdout.lines()[3] == "The overflow pipe runs above 2,790.8 L, at 1,028.4 mm."
}

// The volume is the cylinder's, less a segment that's 34.4 mm deep.
test "a pipe that's level with the opening's overflow is said to run" with scenarios {
  output = output_of("{drum_tank}overflow at=0,0,{each("1165.6", "1165.69")}")
  expect output.stderr == ""
  expect output.stdout.lines()[3] == "The overflow pipe runs above 2,692.2 L, at 1,165.6 mm."
}

// The drum's hole has no neck, and so overflows at its sides, at 1,165.69 mm. Its rim's center is
// at 1,200 mm.
test "a pipe that's above the opening's overflow changes neither the table nor the pictures"
    with scenarios {
  tank = "{drum_tank}{each("", "metered dips=empty:0,full:2700\n")}"
  piped = output_of("{tank}overflow at=0,0,{each("1165.7", "1190", "100000")}")
  plain = output_of(tank)
  expect piped.stdout == plain.stdout and piped.pictures == plain.pictures
}

test "a pipe above the opening is warned of, and a dip between them is refused" with scenarios {
  tank = "{drum_tank}overflow at=0,0,1190\n"
  warning = "line 3: the opening overflows before the liquid reaches the overflow pipe, so the gauge stops at the opening"
  expect_table(tank, none, output_of(drum_tank).stdout, warning)
  stdout = """
    Tank
    The stick is 1,200.0 mm from its tip to the rim of the opening.
    It can't detect the lowest 0.0 L.
    The opening overflows above 2,692.2 L, at 1,165.6 mm.

        Liters  mm from tip
           600        327.5
         1,200        545.4
         1,800        755.6
         2,400        992.2

    """
  expect_table(tank, 600, stdout, warning)

  message = "line 4: a dip of 1,170.0 mm is above the overflow, at 1,165.6 mm"
  expect_refusal("{tank}metered dips=300:0,1170:2160", none, message)
}

const too_low = "the overflow pipe is at or below the level of the stick's tip"

test "a bad overflow line, or a dip above it, is refused, and the folder is left alone"
    with scenarios {
  sloping = """
    body box length=2000 width=1000 height=600
    tilt toward-drain=50/1000
    overflow at=0,0,60
    opening along=1400 diameter=230
    stick square
    """
  (text, message) = each(
    (
      "{cube()}metered dips=100:0,850.1:750\noverflow at=1000,0,850",
      "line 3: a dip of 850.1 mm is above the overflow, at 850.0 mm",
    ),
    (sloping, "line 3: {too_low}"),
    (sloping.replace("0,0,60", "0,0,70"), "line 3: {too_low}"),  // Just level with the tip.
    ("{cube()}overflow at=0,0,0", "line 3: {too_low}"),
    ("{cube()}obstruction box from=0,-50,0 to=600,50,90\noverflow at=0,0,90", "line 4: {too_low}"),
    (
      "{cube()}overflow at=0,0,0.05",
      "the stick reads from 0.0 L to 0.0 L, which has no multiple of 100 L",
    ),
    (
      "{cube()}overflow at=1000,0,850\noverflow at=0,0,800",
      "line 4: there's already a line for overflow",
    ),
    ("{cube()}overflow", "line 3: at is missing"),
  )

  expect_refusal(text, 100, message)
}
