// Flattens solids into the outlines that a section is drawn from.
import vectors { Vec2, vec2 }
import ./geometry { Line, Point }
import ./solid { Solid }

// A place in a view, in the tank's millimeters. x is to the right, and y is the level.
pub type Spot = Vec2<F64>

// The corners of a convex shape, counterclockwise.
pub type Outline = List<Spot>

pub data Bounds { low: Spot, high: Spot }

pub fn Bounds.of(spots: [Spot]) -> Bounds {
  var low = spots[0], high = spots[0]
  for spot in spots {
    low = low.min(spot)
    high = high.max(spot)
  }

  Bounds { low, high }
}

pub fn Bounds.size(self) -> Spot { @high - @low }

// A level look at the tank. It's cut by the plane that holds both the stick and `right`.
pub data View { right: Point, up: Point, stick: Line }

pub fn View.spot(self, point: Point) -> Spot { vec2(point.dot(@right), point.dot(@up)) }

// Returns the outline of all of a solid, wherever it is.
pub fn View.silhouette(self, solid: Solid) -> Outline {
  outline_of(solid.surface().map(point => @spot(point)))
}

const scan_lines = 1000

// Returns the outline of the part of a solid that the plane cuts, which is empty if it misses.
pub fn View.cut(self, solid: Solid) -> Outline {
  Bounds { low, high } = Bounds.of(@silhouette(solid).map(spot => @place_in_plane(spot)))

  // Scanning both ways finds the sides that either way alone would run along.
  var edge = List<Spot>()
  for index in 0..scan_lines {
    place = low.mix(high, (F64(index) + 0.5) / F64(scan_lines))
    origin = @stick.at(place.y) + @right.scale(place.x)
    for direction in [@right, @stick.direction] {
      line = Line { origin, direction }
      span = solid.span(line) else continue
      edge.push(@spot(line.at(span.from)))
      edge.push(@spot(line.at(span.to)))
    }
  }

  outline_of(edge)
}

// Returns how far to the right of the stick a spot is, and how far up the stick.
fn View.place_in_plane(self, spot: Spot) -> Vec2<F64> {
  from_tip = spot - @spot(@stick.origin)
  slant = @spot(@stick.direction)
  up_stick = from_tip.y / slant.y
  vec2(from_tip.x - up_stick * slant.x, up_stick)
}

// A corner is left out if that changes the area by less than this share of the outline's bounds.
const negligible_area = 1e-6

// Returns the convex hull, by Andrew's monotone chain.
fn outline_of(spots: [Spot]) -> Outline {
  if spots.is_empty() { return [] }
  size = Bounds.of(spots).size()
  least_turn = 2.0 * negligible_area * size.x * size.y
  from_left = spots.sorted_by(spot => (spot.x, spot.y))
  lower = chain(from_left, 0.0)
  upper = chain(from_left.reversed(), 0.0)
  closed = chain(lower + upper[1..], least_turn)
  closed[..closed.size - 1]
}

// Follows the spots in order, and keeps those where the way turns left by more than `least_turn`.
fn chain(spots: [Spot], least_turn: F64) -> List<Spot> {
  var kept = List<Spot>()
  for spot in spots {
    while kept.size >= 2 {
      before = kept[kept.size - 2]
      if (kept[kept.size - 1] - before).cross(spot - before) > least_turn { break }
      _ = kept.pop()
    }

    kept.push(spot)
  }

  kept
}
