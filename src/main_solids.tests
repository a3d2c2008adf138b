// Runs main on tanks with extras and obstructions.
import server/scenarios
import ./helpers { gauge_of }
import ./main { cube, cube_body, drum_tank, expect_refusal, expect_table, long_box }
import ./pictures { Picture }
import ./section

test "an extra that stands out of the body by 1 mm is counted" with scenarios {
  expect_table("{long_box}extra box from=1400,-300,-1 to=1900,300,400", 500, """
    Tank
    The stick is 1,000.0 mm from its tip to the rim of the opening.
    It can't detect the lowest 0.3 L.
    The opening overflows above 2,000.3 L, at 1,000.0 mm.

        Liters  mm from tip
           500        249.9
         1,000        499.9
         1,500        749.9
         2,000        999.9

    """)
}

test "an extra that's wholly inside the body is refused, and the folder is left alone"
    with scenarios {
  domed = """
    body cylinder length=2400 diameter=1200 ends=dome:250
    opening along=1900 diameter=400
    extra pipe from=300,0,-150 to=300,0,100 diameter=200
    extra ball center=0,0,600 diameter=400
    extra ball center=900,0,600 diameter=400
    """
  (text, line) = each(("{long_box}extra box from=1400,-250,400 to=1900,250,0", 3), (domed, 4))
  expect_refusal(text, 200, "line {line}: this extra is wholly inside the body, so it adds no room")
}

test "an extra that doesn't touch the tank is refused" with scenarios {
  tank = """
    body cylinder length=2000 diameter=1000
    extra box from=100,-150,-400 to=400,150,-100
    opening along=1000 diameter=100
    """
  expect_refusal(
    tank,
    100,
    "line 2: this extra doesn't touch the tank, so no liquid could reach it",
  )
}

test "a stick on a tapered pipe is warned of, and can't detect the liquid around it"
    with scenarios {
  tank = """
    body box length=1200 width=900 height=1000
    opening along=500 diameter=100
    obstruction pipe from=500,0,250 to=500,0,0 diameter=200 to-diameter=100
    """
  stdout = """
    Tank
    The stick is 750.0 mm from its tip to the rim of the opening.
    It can't detect the lowest 265.4 L.
    The opening overflows above 1,075.4 L, at 750.0 mm.

        Liters  mm from tip
           400        124.7
           600        309.8
           800        495.0
         1,000        680.2

    """
  expect_table(tank, 200, stdout, "the stick rests on an obstruction, and not on the floor")
}

test "a pump that's beside the stick gets no warning, even in the section" with scenarios {
  tank = "{cube(along: 800)}obstruction box from=100,-100,0 to=400,100,300"
  expect_table(tank, 200, """
    Tank
    The stick is 1,000.0 mm from its tip to the rim of the opening.
    It can't detect the lowest 0.0 L.
    The opening overflows above 982.0 L, at 1,000.0 mm.

        Liters  mm from tip
           200        212.8
           400        418.0
           600        618.0
           800        818.0

    """)
  expect not Picture.of(section.draw(gauge_of(tank, 200))).says("rests on an obstruction")
}

test "an obstruction may be in an extra or a neck that's described after it" with scenarios {
  tank = """
    {cube_body}
    obstruction box from=150,-50,-150 to=250,50,-50
    obstruction box from=650,-50,1050 to=750,50,1150
    extra box from=100,-100,-200 to=300,100,0
    opening along=600 diameter=400 neck=200
    """
  expect_table(tank, 250, """
    Tank
    The stick is 1,200.0 mm from its tip to the rim of the opening.
    It can't detect the lowest 7.0 L.
    The opening overflows above 1,031.1 L, at 1,200.0 mm.

        Liters  mm from tip
           250        243.0
           500        493.0
           750        743.0
         1,000        993.0

    """)
}

// One is past the far end, one is against the underside of the floor, and one is beside the curve.
test "an obstruction outside the tank is refused, and the folder is left alone" with scenarios {
  ball = "obstruction ball center=200,0,500 diameter=100\n"
  (text, line) = each(
    ("{drum_tank}obstruction box from=3500,-120,0 to=7000,120,320", 3),
    ("{cube(along: 800)}{ball}obstruction box from=100,-100,-300 to=400,100,0", 4),
    ("{drum_tank}obstruction ball center=1000,550,50 diameter=100", 3),
  )

  expect_refusal(text, 100, "line {line}: this obstruction doesn't reach into the tank")
}

test "an obstruction in the open air, where a lying tank's top was, is refused" with scenarios {
  tank = """
    body cylinder length=100 diameter=1200 ends=dome:600
    opening along=50 diameter=600 neck=20
    obstruction box from=30,-20,1175 to=70,20,1195
    """
  expect_refusal(tank, 100, "line 3: this obstruction doesn't reach into the tank")
}
