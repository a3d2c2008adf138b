import ./helpers { gauge_of }

type Slant = Int where 10 <= it <= 44  // Degrees between the wall and the stick.
type Bearing = Int where 0 <= it < 360
type Wall = end | side | trough | cone | drum | bowl | seam | sump

// Returns a tank whose stick meets this kind of wall at `slant`, in radians. `bearing` is which way
// the wall faces, if it goes all the way around.
fn Wall.tank(self, slant: F64, bearing: F64) -> Text {
  degrees = slant.to_degrees()
  depth = 200.0 / slant.tan()
  on_slope = hole_at(100.0, bearing)
  on_curve = hole_at(200.0 * slant.cos(), bearing)
  box = "body box length=400 width=400 height=400"
  upright = "body upright height=200 diameter=400"
  match self {
    :end => "{box}\ntilt toward-drain={degrees}\n{hole_at(40.0, 0.0)}"
    :side => "{box}\ntilt to-right={degrees}\nopening along=200 across=160 diameter=4"
    :trough => "body trough length=400 widths=0:0,{depth}:400\n{hole_at(100.0, 1.0)}"
    :cone => "{upright} bottom=cone:{depth}\n{on_slope}\ntilt toward-drain=20\nstick square"
    :drum => """
      body cylinder length=400 diameter=400
      opening along=200 across={200.0 * slant.cos()} diameter=4
      """
    :bowl => "{upright} bottom=dome:200\n{on_curve}"
    :seam => """
      {upright} bottom=dome:200
      tilt toward-drain={degrees}
      opening along={200.0 * slant.tan() - 200.0} diameter=4
      """
    :sump => "{upright}\nextra ball center=0,0,-20 diameter=400\n{on_curve}"
  }
}

fn hole_at(distance: F64, bearing: F64) -> Text {
  "opening along={distance * bearing.cos()} across={distance * bearing.sin()} diameter=4"
}

// Leaves out the warning of crowded marks.
fn stick_warnings(gauge: Gauge) -> List<Text> {
  warnings(gauge).filter(warning => warning.starts_with("the stick"))
}

fn expect_warnings(wall: Wall, degrees: F64, bearing: Bearing) {
  tank = wall.tank(degrees.to_radians(), F64(bearing).to_radians())
  gauge = gauge_of(tank, 1)
  if degrees < 30.0 {
    expect stick_warnings(gauge) == ["the stick stops on a steep wall, and may slide down it"]
  } else {
    expect stick_warnings(gauge).is_empty()
  }

  // The stick meets the steep side of this ball, just above the wall.
  tip = gauge.stick.line.origin
  ball = "obstruction ball center={tip.x + 9.9},{tip.y},{tip.z} diameter=20"
  expect stick_warnings(gauge_of("{tank}\n{ball}", 1))
    == ["the stick rests on an obstruction, and not on the floor"]
}

test "any wall under 30 degrees from the stick is warned of, unless an obstruction stops it first" (
  wall: Wall,
  slant: Slant,
  bearing: Bearing,
) {
  set_time_limit(120s)
  for degrees in [F64(slant) + 0.5, 29.5, 30.5] { expect_warnings(wall, degrees, bearing) }
}
