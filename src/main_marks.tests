// Runs main on plain tanks, to see where the marks go and which steps can be used.
import server/scenarios
import ./main { box_tank, expect_refusal, expect_table, output_of }

test "a level box is marked evenly, up to its brim" with scenarios {
  expect_table(box_tank, 50, """
    Box
    The stick is 400.0 mm from its tip to the rim of the opening.
    It can't detect the lowest 0.0 L.
    The opening overflows above 200.0 L, at 400.0 mm.

        Liters  mm from tip
            50        100.0
           100        200.0
           150        300.0
           200        400.0

    """)
}

// The floor falls 80 mm from the tip to the drain end, which hides 500 * 800 * 80 / 2 cubic mm. The
// opening's low edge is 50 mm from the stick, and so 5 mm lower. Once the floor is covered, the
// tank holds half a liter for each millimeter of depth at its middle, which is 30 more than the
// stick reads. When it overflows, a wedge of air 25 mm deep is left at the far end.
test "a sloping box has no marks where the stick is dry or the opening overflows" with scenarios {
  tank = "{box_tank}tilt toward-drain=1/10\nstick square"
  expect_table(tank, 50, """
    Box
    The stick is 400.0 mm from its tip to the rim of the opening.
    It can't detect the lowest 16.0 L.
    The opening overflows above 198.4 L, at 395.0 mm.

        Liters  mm from tip
            50         70.0
           100        170.0
           150        270.0

    """)
}

// Before the floor is covered, the liquid is a wedge, and holds 2500 * (80 + reading)² cubic mm.
test "a sloping box's lowest marks follow the wedge of liquid on its floor" with scenarios {
  output = output_of("{box_tank}tilt toward-drain=1/10\nstick square")
  rows = output.stdout.lines()[6..].map(row => row.words().list().join(" "))
  expect rows[..3] == ["20 9.5", "25 20.0", "30 30.0"] and rows[rows.size - 1] == "195 375.3"
}

test "a step that gives no marks, or two in one place, is refused" with scenarios {
  tank = "body box length=8000 width=5000 height=50\nopening along=100 diameter=50"
  (step, message) = each(
    (1, "with a step of 1 L, two marks would be in one place; try --step 50"),
    (2001, "the stick reads from 0.0 L to 2,000.0 L, which has no multiple of 2001 L"),
  )

  expect_refusal(tank, step, message)
}

// A liter is half a millimeter deep.
const shallow_box = "body box length=2000 width=1000 height=50\nopening along=100 diameter=50\n"

test "the user is warned of a stick on an obstruction, and of crowded marks" with scenarios {
  output = output_of("{shallow_box}obstruction box from=0,-50,0 to=200,50,10", "--step 1")
  expect output.stderr.lines() == [
    "dipstick: warning: the stick rests on an obstruction, and not on the floor",
    "dipstick: warning: some marks are under 1.0 mm apart; try --step 2",
  ]
}

test "the step that's suggested for crowded marks gets no warning" with scenarios {
  expect output_of(shallow_box, "--step 2").stderr == ""
}
