// Runs main on tanks with necks and peaks, and on those where the stick has an awkward way down.
import codec
import sha256
import server/scenarios
import ./helpers { gauge_of }
import ./main { expect_refusal, expect_table, long_box, output_of }

test "a neck on top of a cylinder is measured from its top line" with scenarios {
  tank = "body cylinder length=2000 diameter=1000\nopening along=1500 diameter=200 neck=100"
  expect_table(tank, 500, """
    Tank
    The stick is 1,100.0 mm from its tip to the rim of the opening.
    It can't detect the lowest 0.0 L.
    The opening overflows above 1,574.0 L, at 1,100.0 mm.

        Liters  mm from tip
           500        355.3
         1,000        608.2
         1,500        909.4

    """)
}

const peaked_body = "body upright height=2000 diameter=2000 top=cone:400\n"

// The roof is cut 2310 up, and its peak was at 2400.
test "a collar on a peaked roof is measured from where the roof is cut" with scenarios {
  tank = "{peaked_body}opening along=0 diameter=450 neck=75"
  expect_table(tank, 1000, """
    Tank
    The stick is 2,385.0 mm from its tip to the rim of the opening.
    It can't detect the lowest 0.0 L.
    The opening overflows above 6,709.2 L, at 2,385.0 mm.

        Liters  mm from tip
         1,000        318.4
         2,000        636.7
         3,000        955.0
         4,000      1,273.3
         5,000      1,591.6
         6,000      1,909.9

    """)
  expect gauge_of(tank, 5).marks.last()?.liters == 6705
}

// The hole's edge is highest 300 from the peak, at 2280.
test "a neck on a slope is measured on its shortest side" with scenarios {
  expect_table("{peaked_body}opening along=500 diameter=400 neck=160", 2000, """
    Tank
    The stick is 2,440.0 mm from its tip to the rim of the opening.
    It can't detect the lowest 0.0 L.
    The opening overflows above 6,732.7 L, at 2,440.0 mm.

        Liters  mm from tip
         2,000        636.7
         4,000      1,273.3
         6,000      1,909.9

    """)
}

// The hashes are of tables with a mark at every liter, so that even a slight shift would show.
test "cutting a peak away moves no mark" with scenarios {
  (body, opening, hash) = each(
    (
      "body upright height=1500 diameter=1400 top=cone:700",
      "along=0 diameter=600",
      "465ebcfb8f75537b",
    ),
    (
      "body upright height=1500 diameter=1400 top=dome:700",
      "along=90 diameter=600 neck=20",
      "5c4203032e47fc2e",
    ),
    (
      "body cylinder length=100 diameter=2400 ends=dome:1200",
      "along=50 diameter=900 neck=20",
      "fefdd1b773fba3ff",
    ),
  )

  output = output_of("{body}\nopening {opening}\ntilt toward-drain=10", "--step 1")
  expect codec.hex(sha256.sha256(output.stdout)).starts_with(hash)
}

// If the tank were sliced with its peak cut off, one of these marks would move.
test "a lying tank whose peak is in the hole is sliced whole" with scenarios {
  tank = """
    body cylinder length=100 diameter=1600 ends=dome:800
    opening along=50 diameter=500
    """
  expect_table(tank, 511, """
    Tank
    The stick is 1,574.6 mm from its tip to the rim of the opening.
    It can't detect the lowest 0.0 L.
    The opening overflows above 2,340.4 L, at 1,559.9 mm.

        Liters  mm from tip
           511        478.4
         1,022        730.4
         1,533        968.4
         2,044      1,245.9

    """)
}

// The neck's cut takes just a rounding error off this roof. Without it, the section would change.
test "a flat roof under a neck gives the same table and pictures as ever" with scenarios {
  body = "body upright height=426.7 diameter=1201 bottom=dome:326"
  output = output_of("{body}\nopening along=0 diameter=450 neck=150")
  hash = codec.hex(sha256.sha256(output.stdout + output.pictures.join("")))
  expect hash.starts_with("74967ffab42a135f")
}

test "a plumb stick that hits the neck is refused" with scenarios {
  tank = """
    body cylinder length=2000 diameter=1000
    tilt toward-drain=20
    opening along=1500 diameter=100 neck=300
    """
  message = "the stick hits the neck before it reaches the tank; try \"stick square\""
  expect_refusal(tank, 100, message)
}

test "the stick passes a ball that it only grazes, and rests on one that's any closer"
    with scenarios {
  tank = "{long_box}obstruction ball center=600,0,250 diameter=200"
  expect_table(tank, 400, """
    Tank
    The stick is 1,000.0 mm from its tip to the rim of the opening.
    It can't detect the lowest 0.0 L.
    The opening overflows above 1,995.8 L, at 1,000.0 mm.

        Liters  mm from tip
           400        200.4
           800        402.1
         1,200        602.1
         1,600        802.1

    """)
  closer = gauge_of(tank.replace("600,", "599.9,"))
  expect closer.rim_at() == 7455 and closer.stick.rests_on_obstruction
}

test "the user is warned of a tip on a steep wall, and still gets the table" with scenarios {
  tank = """
    body box length=1500 width=1000 height=2000
    tilt toward-drain=80/1000
    opening along=120 diameter=200
    """
  stdout = """
    Tank
    The stick is 1,504.8 mm from its tip to the rim of the opening.
    It can't detect the lowest 660.0 L.
    The opening overflows above 2,912.4 L, at 1,496.8 mm.

        Liters  mm from tip
         1,000        226.0
         1,500        558.3
         2,000        890.5
         2,500      1,222.8

    """
  warning = "the stick stops on a steep wall, and may slide down it"
  expect_table(tank, 500, stdout, warning)
}
