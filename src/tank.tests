import ./solid

type Place = Int where 0 <= it <= 12
data Stretch { from: Place, to: Place } where from < to

fn Stretch.solid(self) -> Solid {
  solid.box(vec3(F64(@from), -1.0, -1.0), vec3(F64(@to), 1.0, 1.0))
}

fn Stretch.covers(self, cell: Int) -> Bool { @from <= cell < @to }

test "a line is open just once where it's in a space and in no obstruction" (
  spaces: List<Stretch>,
  obstructions: List<Stretch>,
) {
  tank = Tank {
    spaces: spaces.map(stretch => stretch.solid()),
    obstructions: obstructions.map(stretch => stretch.solid()),
    attitude: tilted(0.0, 0.0),
  }

  open = tank.open_spans(Line { origin: Point.zero(), direction: vec3(1.0, 0.0, 0.0) })
  for cell in -1..=12 {
    is_open = spaces.any(space => space.covers(cell))
      and not obstructions.any(obstruction => obstruction.covers(cell))
    expect open.count(span => span.has(F64(cell) + 0.5)) == if is_open { 1 } else { 0 }
  }
}

test "a tilt raises the far end and lowers the right side" {
  expect (tilted(30.0, 0.0).level(vec3(100.0, 0.0, 0.0)) - 50.0).abs() < 1e-9
  expect (tilted(0.0, 30.0).level(vec3(0.0, 100.0, 0.0)) + 50.0).abs() < 1e-9
}

test "the world's directions are at right angles" {
  Attitude { lengthwise, sideways, up } = tilted(each(-40.0, 0.0, 3.0), each(-7.0, 0.0, 45.0))
  expect (lengthwise.cross(sideways) - up).length() < 1e-12
  expect (sideways.cross(up) - lengthwise).length() < 1e-12
  expect (up.length() - 1.0).abs() < 1e-12
}
