import ./bodies { End, Station }
import ./model { Offset }
import ./solid { ball, box, pipe }

fn direction_of(toward: (Offset, Offset, Offset)) -> Point {
  vec3(F64(toward.0), F64(toward.1), F64(toward.2) + 0.5).normalize_or_zero()
}

// The points are spaced along the curves, so they may fall a little short.
test "a solid reaches as far as the points of its surface" (toward: (Offset, Offset, Offset)) {
  direction = direction_of(toward)
  (from, to) = (vec3(10.0, 20.0, 30.0), vec3(90.0, -25.0, 65.0))
  stations = [Station { height: 0.0, width: 30.0 }, Station { height: 50.0, width: 80.0 }]
  var solids =
    [box(from, to), pipe(from, to, 40.0, 0.0), ball(to, 70.0)] + bodies.trough(60.0, stations)
  for shape in bodies.EndShape.all {
    solids += bodies.lying(60.0, 90.0, 50.0, End { shape, depth: 3.0 }, End { shape, depth: 25.0 })
  }

  for solid in solids + solids.filter_map(whole => whole.up_to(41.0)) {
    furthest = solid.surface().map(point => point.dot(direction)).max() else panic("it has points")
    expect -1e-5 < solid.reach(direction) - furthest < 0.05
  }
}

test "solids that just meet touch, and a tenth of a millimeter parts or overlaps them" (
  toward: (Offset, Offset, Offset),
) {
  set_time_limit(120s)
  out = direction_of(toward)
  sideways = out.unit_perpendicular() else panic("a direction has a length")
  across = out.cross(sideways)
  for size in [1.0, 700.0, 50_000.0] {
    for gap in [-0.1, 0.0, 0.1] {
      // The first of each of these ends at the origin, and the second begins `gap` beyond it.
      near = out.scale(gap)
      (behind, beyond) = (out.scale(-size / 2.0), near + out.scale(size / 2.0))
      firsts = [
        ball(behind, size),
        pipe(behind, Point.zero(), size, size),
        pipe(behind - sideways.scale(size), behind + sideways.scale(size), size, size),
      ]

      seconds = [
        ball(beyond, size),
        pipe(beyond, near, size, 0.0),
        pipe(beyond - across.scale(size), beyond + across.scale(size), size, size),
      ]

      for index, first in firsts {
        if gap >= 0.0 { expect touches(first, seconds[index]) == (gap == 0.0) }
        if gap <= 0.0 { expect reaches_into(seconds[index], [first]) == (gap < 0.0) }
      }
    }
  }
}

test "a box beside a round wall is apart from it, though it's within its width and height" {
  drum = pipe(vec3(0.0, 0.0, 500.0), vec3(2000.0, 0.0, 500.0), 1000.0, 1000.0)
  corner = vec3(400.0, 600.0, -100.0)
  expect touches(drum, box(vec3(100.0, 300.0, 100.0), corner))
  expect not touches(drum, box(vec3(100.0, 300.0, 99.9), corner))
}
