fn is_span(span: Span?, from: F64, to: F64) -> Bool {
  span is some(found) and (found.from - from).abs() < 1e-6 and (found.to - to).abs() < 1e-6
}

fn lengthwise(y: F64, z: F64) -> Line {
  Line { origin: vec3(0.0, y, z), direction: vec3(1.0, 0.0, 0.0) }
}

fn crosswise(x: F64, z: F64) -> Line {
  Line { origin: vec3(x, 0.0, z), direction: vec3(0.0, 1.0, 0.0) }
}

test "a line through a box, whichever corners are given" {
  solid = box(vec3(50.0, -10.0, 30.0), vec3(20.0, 40.0, 0.0))
  expect is_span(solid.span(lengthwise(0.0, 10.0)), 20.0, 50.0)
  expect is_span(solid.span(crosswise(30.0, 10.0)), -10.0, 40.0)
  expect solid.span(lengthwise(41.0, 10.0)) is none
  expect solid.span(crosswise(30.0, 31.0)) is none
}

test "a trough widens as it rises" {
  range = Span { from: 0.0, to: 100.0 }
  trough = Block { along: range, up: range, center_across: 0.0, bottom_width: 0.0, top_width: 80.0 }
  expect is_span(trough.span(crosswise(50.0, 25.0)), -10.0, 10.0)
}

test "a line along, across and beside a pipe" {
  solid = pipe(vec3(10.0, 0.0, 0.0), vec3(90.0, 0.0, 0.0), 10.0, 10.0)
  expect is_span(solid.span(lengthwise(3.0, 3.0)), 10.0, 90.0)
  expect is_span(solid.span(crosswise(50.0, 3.0)), -4.0, 4.0)
  expect solid.span(lengthwise(4.0, 4.0)) is none
  expect solid.span(crosswise(91.0, 0.0)) is none
}

test "a cone has no mirror image beyond its tip" {
  solid = pipe(vec3(0.0, 0.0, 0.0), vec3(100.0, 0.0, 0.0), 100.0, 0.0)
  expect is_span(solid.span(lengthwise(0.0, 10.0)), 0.0, 80.0)
  expect is_span(solid.span(lengthwise(0.0, 0.0)), 0.0, 100.0)
  expect solid.span(crosswise(120.0, 0.0)) is none
}

test "a line through a ball" {
  expect is_span(ball(vec3(20.0, 0.0, 0.0), 10.0).span(lengthwise(3.0, 0.0)), 16.0, 24.0)
}

test "a line from inside leaves at each point of the surface" {
  middle = vec3(10.0, 20.0, 30.0)
  reach = vec3(40.0, -25.0, 15.0)
  solid = each(
    box(middle - reach, middle + reach),
    pipe(middle - reach, middle + reach, 30.0, 12.0),
    ball(middle, 70.0),
  )

  for point in solid.surface() {
    distance = (point - middle).length()
    line = Line { origin: middle, direction: (point - middle).scale(1.0 / distance) }
    expect solid.span(line) is some(span) and (span.to - distance).abs() < 1e-6
  }
}

test "a cone that's cut off keeps its lower part, whichever end it was given from" {
  (floor, tip) = (Point.zero(), vec3(0.0, 0.0, 100.0))
  cone = each(pipe(floor, tip, 100.0, 0.0), pipe(tip, floor, 0.0, 100.0))
  stump = cone.up_to(60.0) else panic("it begins below that")
  expect is_span(stump.span(Line { origin: floor, direction: vec3(0.0, 0.0, 1.0) }), 0.0, 60.0)
  for z in [10.0, 30.0, 50.0] {
    expect is_span(stump.span(lengthwise(0.0, z)), z / 2.0 - 50.0, 50.0 - z / 2.0)
  }

  expect cone.up_to(0.0) is none
}
