// A tank as it stands: the room inside it, what's in the way, and which way is up.
import vectors { vec3 }
import ./geometry { Line, Point, tolerance }
import ./solid { Solid }
import ./spans { Span }

// The world's directions, in the tank's frame. `lengthwise` and `sideways` are level.
pub data Attitude { lengthwise: Point, sideways: Point, up: Point }

// Returns the attitude of a tank that slopes down toward its drain end, and down to its right.
pub fn tilted(toward_drain_degrees: F64, to_right_degrees: F64) -> Attitude {
  pitch = toward_drain_degrees.to_radians()
  roll = to_right_degrees.to_radians()
  unpitched_up = vec3(0.0, -roll.sin(), roll.cos())
  axis = vec3(1.0, 0.0, 0.0)
  Attitude {
    lengthwise: axis.scale(pitch.cos()) - unpitched_up.scale(pitch.sin()),
    sideways: vec3(0.0, roll.cos(), roll.sin()),
    up: axis.scale(pitch.sin()) + unpitched_up.scale(pitch.cos()),
  }
}

// Returns how far a point is above the tank's origin.
pub fn Attitude.level(self, point: Point) -> F64 { point.dot(@up) }

// Liquid can be wherever there's a space and no obstruction. Any of them may overlap.
pub data Tank { spaces: List<Solid>, obstructions: List<Solid>, attitude: Attitude }

// Returns the stretches of a line that are inside any of the solids, in order and apart.
pub fn spans_inside(solids: [Solid], line: Line) -> List<Span> {
  var spans = solids.filter_map(solid => solid.span(line)), merged = List<Span>()
  spans.sort_by(span => span.from)
  for span in spans {
    if edit merged.last() is some(last) and span.from <= last.to + tolerance {
      last.to = max(last.to, span.to)
    } else {
      merged.push(span)
    }
  }

  merged
}

// Returns the stretches of a line where liquid can be, in order and apart.
pub fn Tank.open_spans(self, line: Line) -> List<Span> {
  blocked = spans_inside(@obstructions, line)
  var open = List<Span>()
  for space in spans_inside(@spaces, line) {
    var from = space.from
    for obstacle in blocked {
      if obstacle.from >= space.to { break }
      if obstacle.from > from { open.push(Span { from, to: obstacle.from }) }
      from = max(from, obstacle.to)
    }

    if from < space.to { open.push(Span { from, to: space.to }) }
  }

  open
}
