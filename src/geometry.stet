// Points and lines, in millimeters.
//
// Points are in the tank's own frame: x runs along it from the drain end, y across it, and z up.
import vectors { Vec3, vec3 }
import ./spans { Span }

// Distances that are closer than this, in millimeters, differ only by rounding.
pub const tolerance = 1e-5

pub type Point = Vec3<F64>

pub const vertical: Point = vec3(0.0, 0.0, 1.0)

pub fn center_of(points: [Point]) -> Point {
  var total = Point.zero()
  for point in points { total += point }
  total.scale(1.0 / F64(points.size))
}

// Returns where the straight way between two points passes a height, if it does.
pub fn passing(from: Point, to: Point, height: F64) -> Point? {
  share = (height - from.z) / (to.z - from.z)
  if 0.0 < share < 1.0 { from.mix(to, share) } else { none }
}

// `direction` has length 1, so a distance along the line is in millimeters.
pub data Line { origin: Point, direction: Point }

pub fn Line.at(self, distance: F64) -> Point { @origin + @direction.scale(distance) }

// Every distance along a line. It's far longer than any tank, but finite, so that every part of it
// has a middle.
pub const whole_line = Span { from: -1e9, to: 1e9 }
