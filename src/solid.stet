// The convex pieces that tanks and obstructions are built from. Lengths are in millimeters.
import vectors { vec3 }
import ./blocks { Block }
import ./curves { Quadratic }
import ./geometry { Line, Point, vertical }
import ./rounds { Turned }
import ./spans { Span }
import ./stumps { Stump }

pub type Solid = block(Block) | turned(Turned) | stump(Stump)

// Returns the stretch of the line that's inside the solid.
pub fn Solid.span(self, line: Line) -> Span? {
  match self {
    :block(block) => block.span(line)
    :turned(turned) => turned.span(line)
    :stump(stump) => stump.span(line)
  }
}

// Whether the point is inside the solid. One that's on its surface may go either way.
pub fn Solid.has(self, point: Point) -> Bool {
  @span(Line { origin: point, direction: vertical }) is some(span) and span.has(0.0)
}

// Whether the line crosses a round side of the solid, and goes less than `depth` into it.
pub fn Solid.is_grazed_by(self, line: Line, depth: F64) -> Bool {
  match self {
    :block(_) => false
    :turned(turned) => turned.is_grazed_by(line, depth)
    :stump(stump) => stump.span(line) is not none and stump.whole.is_grazed_by(line, depth)
  }
}

// Returns points on the surface, with every corner, and enough of the curves to outline them.
pub fn Solid.surface(self) -> List<Point> {
  match self {
    :block(block) => block.corners()
    :turned(turned) => turned.surface()
    :stump(stump) => stump.surface()
  }
}

// Whether `test` holds for the two ends of every rib. Ribs are straight lines that run along a
// solid's side, and make a cage that a box, a pipe or a ball stands out of by `max_sag` at most.
// A stump has none, since only a solid that the user described is ever tested this way.
pub fn Solid.all_ribs(self, test: fn(Point, Point) -> Bool) -> Bool {
  match self {
    :block(block) => block.all_ribs(test)
    :turned(turned) => turned.all_ribs(test)
    :stump(_) => panic("an extra's ribs are tested before the hole is cut")
  }
}

// Returns the most that `point.dot(direction)` comes to, for any point of the solid.
pub fn Solid.reach(self, direction: Point) -> F64 {
  match self {
    :block(block) => block.reach(direction)
    :turned(turned) => turned.reach(direction)
    :stump(stump) => stump.reach(direction)
  }
}

// Returns a point that's well inside the solid.
pub fn Solid.middle(self) -> Point {
  match self {
    :block(block) => block.middle()
    :turned(turned) => turned.middle()
    :stump(stump) => stump.middle()
  }
}

// Returns the part of the solid that's no higher than this, if there is any.
pub fn Solid.up_to(self, height: F64) -> Solid? {
  match self {
    :block(block) => :block(try block.up_to(height))

    // A level cut runs along the rings of a solid that stands on end, and so only shortens it.
    :turned(turned) if turned.stands_on_end() => :turned(try turned.shortened_to(height))
    :turned(turned) => :stump(try Stump.of(turned, height))
    :stump(stump) => :stump(try Stump.of(stump.whole, min(height, stump.ceiling)))
  }
}

// Returns the box that has these opposite corners.
pub fn box(first: Point, second: Point) -> Solid {
  low = first.min(second)
  high = first.max(second)
  :block(Block {
    along: Span { from: low.x, to: high.x },
    up: Span { from: low.z, to: high.z },
    center_across: (low.y + high.y) / 2.0,
    bottom_width: high.y - low.y,
    top_width: high.y - low.y,
  })
}

// Returns a cylinder between two points, or a cone's frustum if the diameters differ.
pub fn pipe(from: Point, to: Point, from_diameter: F64, to_diameter: F64) -> Solid {
  axis = to - from
  first = axis.unit_perpendicular() else panic("a pipe's ends are apart")
  second = axis.cross(first).scale(1.0 / axis.length())
  radius = from_diameter / 2.0
  growth = to_diameter / 2.0 - radius
  profile = Quadratic {
    constant: radius * radius,
    linear: 2.0 * radius * growth,
    square: growth * growth,
  }

  :turned(Turned { base: from, axis, first, second, profile })
}

pub fn ball(center: Point, diameter: F64) -> Solid {
  :turned(Turned {
    base: center - vec3(0.0, 0.0, diameter / 2.0),
    axis: vec3(0.0, 0.0, diameter),
    first: vec3(diameter, 0.0, 0.0),
    second: vec3(0.0, diameter, 0.0),
    profile: Quadratic { constant: 0.0, linear: 1.0, square: -1.0 },
  })
}
