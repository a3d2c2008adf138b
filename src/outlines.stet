// Flattens solids into the outlines that a section is drawn from.
import math { tau }
import vectors { Vec2, vec2 }
import ./solid { Line, Point, Solid }

// A place in a view, in the tank's millimeters. x is to the right, and y is the level.
pub type Spot = Vec2<F64>

// The corners of a convex shape, counterclockwise.
pub type Outline = List<Spot>

// A level look at the tank. It's cut by the plane that holds both the stick and `right`.
pub data View { right: Point, up: Point, stick: Line }

pub fn View.spot(self, point: Point) -> Spot { vec2(point.dot(@right), point.dot(@up)) }

// Returns the outline of all of a solid, wherever it is.
pub fn View.silhouette(self, solid: Solid) -> Outline {
  outline_of(solid.surface().map(point => @spot(point)))
}

const scan_lines = 1000

// Returns the outline of the part of a solid that the plane cuts, which is empty if it misses.
pub fn View.cut(self, solid: Solid) -> Outline {
  places = @silhouette(solid).map(spot => @place_in_plane(spot))
  var low = places[0], high = places[0], edge = List<Spot>()
  for place in places {
    low = low.min(place)
    high = high.max(place)
  }

  // Scanning both ways finds the sides that either way alone would run along.
  for index in 0..scan_lines {
    place = low.mix(high, (F64(index) + 0.5) / F64(scan_lines))
    origin = @stick.at(place.y) + @right.scale(place.x)
    for direction in [@right, @stick.direction] {
      line = Line { origin, direction }
      span = solid.span(line) else continue
      edge.push(@spot(line.at(span.from)))
      edge.push(@spot(line.at(span.to)))
    }
  }

  outline_of(edge)
}

// Returns how far to the right of the stick a spot is, and how far up the stick.
fn View.place_in_plane(self, spot: Spot) -> Vec2<F64> {
  from_tip = spot - @spot(@stick.origin)
  slant = @spot(@stick.direction)
  up_stick = from_tip.y / slant.y
  vec2(from_tip.x - up_stick * slant.x, up_stick)
}

const directions = 360

// Keeps the spot that's furthest in each direction. The directions are half a degree off
// the axes, so that a level or upright side gives its corners and nothing between them.
fn outline_of(spots: [Spot]) -> Outline {
  var corners = List<Spot>()
  for index in 0..directions {
    angle = tau * (F64(index) + 0.5) / F64(directions)
    outward = vec2(angle.cos(), angle.sin())
    furthest = spots.max_by(spot => spot.dot(outward)) else return []
    if corners.last() != furthest { corners.push(furthest) }
  }

  corners
}
