// Runs main on tanks that are corrected by metered dips.
import server/scenarios
import ./main { cube, drum_tank, expect_refusal, expect_table, output_of, paddock }

test "a fill from empty puts the marks at its dips, and shifts those above it" with scenarios {
  tank = "{cube()}metered dips=empty:0,243.1:250,484.6:500,730.3:750"
  expect_table(tank, 125, """
    Tank
    The stick is 1,000.0 mm from its tip to the rim of the opening.
    It can't detect the lowest 0.0 L.
    The opening overflows above 1,019.7 L, at 1,000.0 mm.
    From empty to 243.1 mm, the meter gave 250.0 L and the shape 243.1 L.
    From 243.1 mm to 484.6 mm, the meter gave 250.0 L and the shape 241.5 L.
    From 484.6 mm to 730.3 mm, the meter gave 250.0 L and the shape 245.7 L.

        Liters  mm from tip
           125        121.6
           250        243.1
           375        363.9
           500        484.6
           625        607.5
           750        730.3
           875        855.3
         1,000        980.3

    """)
}

test "a leg's liters follow the tank's curve, and leave the marks below it alone" with scenarios {
  tank = """
    body cylinder length=2000 diameter=1000
    opening along=1500 diameter=200 neck=100
    metered dips=280:0,850:1094
    """
  expect_table(tank, 250, """
    Tank
    The stick is 1,100.0 mm from its tip to the rim of the opening.
    It can't detect the lowest 0.0 L.
    The opening overflows above 1,605.0 L, at 1,100.0 mm.
    From 280.0 mm to 850.0 mm, the meter gave 1,094.0 L and the shape 1,063.0 L.

        Liters  mm from tip
           250        216.3
           500        353.2
           750        476.8
         1,000        598.9
         1,250        727.9
         1,500        883.9

    """)
}

test "a fill from empty to full corrects the undetected liquid and the capacity" with scenarios {
  tank = """
    body box length=2000 width=1000 height=600
    tilt toward-drain=50/1000
    opening along=1400 diameter=230
    stick square
    metered dips=empty:0,200:457,full:1215
    """
  expect_table(tank, 200, """
    Tank
    The stick is 600.0 mm from its tip to the rim of the opening.
    It can't detect the lowest 50.9 L.
    The opening overflows above 1,215.0 L, at 594.2 mm.
    From empty to 200.0 mm, the meter gave 457.0 L and the shape 440.0 L.
    From 200.0 mm to 594.2 mm, the meter gave 758.0 L and the shape 747.2 L.

        Liters  mm from tip
           200         76.3
           400        172.6
           600        270.5
           800        369.1
         1,000        467.7
         1,200        577.5

    """)
}

test "runs may be anywhere and share an end, and the automatic step follows them" with scenarios {
  tank = """
    body box length=1000 width=980 height=60
    metered dips=20:7,full:47.7
    opening along=500 diameter=100
    metered dips=empty:0,20:19.3
    """
  expect_table(tank, none, """
    Tank
    The stick is 60.0 mm from its tip to the rim of the opening.
    It can't detect the lowest 0.0 L.
    The opening overflows above 60.0 L, at 60.0 mm.
    From empty to 20.0 mm, the meter gave 19.3 L and the shape 19.6 L.
    From 20.0 mm to 60.0 mm, the meter gave 40.7 L and the shape 39.2 L.

        Liters  mm from tip
            10         10.4
            20         20.7
            30         30.6
            40         40.4
            50         50.2
            60         60.0

    """)
}

test "the README's fill of the paddock tank gives the legs that it shows" with scenarios {
  output = output_of("{paddock.utf8_lossy()}metered dips=empty:0,242:500,409:1000,full:3068")
  expect output.stderr == ""
  expect output.stdout.lines()[3..7] == [
    "The opening overflows above 3,068.0 L, at 1,311.3 mm.",
    "From empty to 242.0 mm, the meter gave 500.0 L and the shape 481.4 L.",
    "From 242.0 mm to 409.0 mm, the meter gave 500.0 L and the shape 489.8 L.",
    "From 409.0 mm to 1,311.3 mm, the meter gave 2,068.0 L and the shape 2,019.3 L.",
  ]
}

test "a draw-off and a fill are both used, and the one that's 10% out is warned of" with scenarios {
  tank = "{cube()}metered dips=900:48210.5,700:48414.5,520:48587.3\nmetered dips=100:0,310:231"
  stdout = """
    Tank
    The stick is 1,000.0 mm from its tip to the rim of the opening.
    It can't detect the lowest 0.0 L.
    The opening overflows above 1,017.8 L, at 1,000.0 mm.
    From 100.0 mm to 310.0 mm, the meter gave 231.0 L and the shape 210.0 L.
    From 520.0 mm to 700.0 mm, the meter gave 172.8 L and the shape 180.0 L.
    From 700.0 mm to 900.0 mm, the meter gave 204.0 L and the shape 200.0 L.

        Liters  mm from tip
           150        145.5
           300        281.9
           450        429.0
           600        581.5
           750        735.5
           900        882.6

    """
  warning = "line 4: a leg differs from the shape by more than 5%: from 100.0 mm to 310.0 mm, the meter gave 231.0 L and the shape 210.0 L"
  expect_table(tank, 150, stdout, warning)
}

test "a run that's malformed or doesn't fit is refused, and the folder is left alone"
    with scenarios {
  (text, message) = each(
    ("{cube()}metered dips=100:0", "line 3: a run needs two or more dips"),
    (
      "{cube()}metered dips=400:0,900:505\nmetered dips=empty:0,400.1:404",
      "line 4: this run overlaps an earlier one on the stick",
    ),
    (
      drum_tank.replace("opening", "metered dips=300:0,1170:2160\nopening"),
      "line 2: a dip of 1,170.0 mm is above the overflow, at 1,165.6 mm",
    ),
    (
      "{cube()}metered dips=100:0,300:202,800:335",
      "line 3: a leg is under half what the shape gives: from 300.0 mm to 800.0 mm, the meter gave 133.0 L and the shape 500.0 L",
    ),
  )

  expect_refusal(text, 100, message)
}
