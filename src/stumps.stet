// Round solids whose tops have been cut off across their rings.
import ./geometry { Line, Point, center_of, passing, vertical, whole_line }
import ./rounds { Turned, points_per_ring }
import ./spans { Span }

// What's left of a round solid that lies or leans, once it's cut off level at `ceiling`.
pub data Stump { whole: Turned, ceiling: F64 }

// In millimeters. Anything thinner that's left under a ceiling can't be measured or drawn.
const least_stump = 0.01

// Returns none if nothing is left.
pub fn Stump.of(whole: Turned, ceiling: F64) -> Stump? {
  if whole.surface().all(point => point.z > ceiling - least_stump) { return none }
  Stump { whole, ceiling }
}

pub fn Stump.span(self, line: Line) -> Span? {
  below_ceiling = try whole_line.where_at_most(line.origin.z, line.direction.z, @ceiling)
  @whole.span(line, within: below_ceiling)
}

pub fn Stump.reach(self, direction: Point) -> F64 {
  // Leaning the direction down, and adding back what that costs at the ceiling, can only overstate
  // the reach of a point below it. The least such bound is exact (Lagrange duality).
  breadth = @whole.reach(direction) + @whole.reach(-direction)
  leans = Span { from: 0.0, to: breadth / (@ceiling + @whole.reach(-vertical)) }
  -leans.peak(lean => -@whole.reach(direction - vertical.scale(lean)) - lean * @ceiling)
}

pub fn Stump.surface(self) -> List<Point> {
  points = @whole.surface()

  // The cut's edge is wherever the ceiling passes between a point and the next, around or along.
  var kept = points.filter(point => point.z <= @ceiling)
  for index, point in points {
    around = index - index % points_per_ring + (index + 1) % points_per_ring
    for neighbor in [around, index + points_per_ring] {
      next = points.get(neighbor) else continue
      if passing(point, next, @ceiling) is some(on_edge) { kept.push(on_edge) }
    }
  }

  kept
}

pub fn Stump.middle(self) -> Point { center_of(@surface()) }
