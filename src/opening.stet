// Fits an opening to a tank: cuts its hole, adds its neck, and finds its rim.
import math { tau }
import vectors { vec3 }
import ./geometry { Line, Point, tolerance, vertical }
import ./solid { Solid }
import ./tank { Tank, spans_inside }

// A round hole in the top of the tank. If `neck` isn't 0, the rim is flat, and is that far above
// the highest point of the hole's edge.
pub data Opening { along: F64, across: F64, diameter: F64, neck: F64 }

// Why a tank can't be gauged through its opening.
pub table Problem  | message: Str {
  opening_off_tank | "the opening isn't wholly on top of the tank"
  blocked          | "the stick can't get in, because the opening is blocked"
  jammed_in_neck   | "the stick hits the neck before it reaches the tank; try \"stick square\""
  always_dry       | "the opening would overflow before the liquid reached the stick"
}

const points_per_rim = 720
const angle_tolerance = 1e-10  // In radians. On the widest rim, that's less than `tolerance`.

// An opening, as it's cut in one tank.
pub type Hole {
  body: Tank,  // As it was before.
  opening: Opening,
  highest_edge: F64,
  neck: Solid?,
  pub readonly walls: List<Solid>,  // What's left of the body's spaces, without the neck.
  pub readonly center: Point,       // Of the rim.
  pub readonly rim: List<Point>,
}

pub fn Hole.of(body: Tank, opening: Opening) -> Hole {
  wall = top_of(body, opening.along, opening.across)
  edge = rim_angles().map(angle => edge_point(body, opening, angle))
  highest_edge = -lowest_around(angle => -edge_point(body, opening, angle).z)
  height = if opening.neck > 0.0 {
    highest_edge + opening.neck
  } else {
    level_with_rim(edge, wall.z)
  }

  center = vec3(wall.x, wall.y, height)

  var neck: Solid? = none
  if opening.neck > 0.0 or height > wall.z + tolerance {
    foot = edge.map(point => point.z).min() else panic("an edge has points")
    base = vec3(center.x, center.y, min(foot, wall.z))
    neck = solid.pipe(base, center, opening.diameter, opening.diameter)
  }

  // Whatever `tank_to_slice` cuts is cut here too, even if it's only by a rounding error.
  walls = cut_down(body.spaces, highest_edge, space => {
    opening.has_neck_on_axis_of(space) or opening.surrounds_top_of(space, highest_edge)
  })

  rim = edge.map(point => opening.rim_above(point, height))
  Hole { body, opening, highest_edge, neck, walls, center, rim }
}

// Returns the tank as it really is, with its neck, and with no peak in the hole.
pub fn Hole.tank(self) -> Tank { @with_neck(@walls) }

// Returns the tank that volumes are measured in. It keeps its peak, unless that stands on end under
// a neck. A peak is in the neck or above the overflow, so this holds the same liquid as `tank`. But
// slices are spaced from each solid's bottom to its top, so slicing `tank` would shift them, and
// move a few marks by a tenth of a millimeter.
pub fn Hole.tank_to_slice(self) -> Tank {
  @with_neck(cut_down(@body.spaces, @highest_edge, space => @opening.has_neck_on_axis_of(space)))
}

// Returns the level of the rim's lowest point.
pub fn Hole.spill_level(self) -> F64 {
  lowest_around(angle => {
    @body.attitude.level(@opening.rim_above(edge_point(@body, @opening, angle), @center.z))
  })
}

fn Hole.with_neck(self, take spaces: List<Solid>) -> Tank {
  if @neck is some(neck) { spaces.push(neck) }
  Tank { ..@body, spaces }
}

// Returns the spaces, with each one that's a peak cut off at this height.
fn cut_down(spaces: [Solid], height: F64, is_peak: fn(Solid) -> Bool) -> List<Solid> {
  spaces.filter_map(space => if is_peak(space) { space.up_to(height) } else { space })
}

// Whether the space rises above the hole's edge, inside the hole. A space is convex, so what it has
// up there is all in the hole, or all beside it.
fn Opening.surrounds_top_of(self, space: Solid, highest_edge: F64) -> Bool {
  top = space.surface().filter(point => point.z > highest_edge + tolerance)
  not top.is_empty() and top.all(point => @surrounds(point))
}

// Whether the space is round and stands on end, as a conical roof does, with a neck over its
// middle.
fn Opening.has_neck_on_axis_of(self, space: Solid) -> Bool {
  @neck > 0.0 and space is :turned(turned) and turned.stands_on_end() and @surrounds(turned.base)
}

fn Opening.surrounds(self, point: Point) -> Bool {
  (point.x - @along).hypot(point.y - @across) < @diameter / 2.0
}

// A neck's rim is all at `height`. With no neck, the rim is the hole's edge, and so it's lower at
// the sides of a round tank.
fn Opening.rim_above(self, on_edge: Point, height: F64) -> Point {
  if @neck > 0.0 { vec3(on_edge.x, on_edge.y, height) } else { on_edge }
}

pub fn rim_angles() -> List<F64> {
  List.filled_by(points_per_rim, index => tau * F64(index) / F64(points_per_rim))
}

// Returns the nearest height to this one that's halfway between two opposite points of the rim. The
// wall at a hole's center has been cut away, and on a dome or a cone it was well above the rim.
fn level_with_rim(rim: [Point], height: F64) -> F64 {
  half = rim.size / 2
  middles = List.filled_by(half, index => (rim[index].z + rim[index + half].z) / 2.0)
  lowest = middles.min() else panic("a rim has points")
  highest = middles.max() else panic("a rim has points")
  height.clamp(lowest, highest)
}

// Returns where the hole's edge meets the wall, at this angle around it.
fn edge_point(body: Tank, opening: Opening, angle: F64) -> Point {
  radius = opening.diameter / 2.0 - tolerance  // So that an opening may be as wide as its tank.
  top_of(body, opening.along + radius * angle.cos(), opening.across + radius * angle.sin())
}

// Returns the lowest level around a hole. That may be between two of its points, as where the hole
// crosses a step, so this looks closer wherever the points turn upward.
fn lowest_around<E>(level_at: fn(F64) -> F64 fails E) -> F64 {
  angles = rim_angles()
  levels = angles.map(angle => level_at(angle))
  var lowest = levels[0]
  for index, level in levels {
    before = levels[(index - 1).floor_mod(points_per_rim)]
    after = levels[(index + 1) % points_per_rim]
    if not (level < before and level <= after) { continue }

    var best = angles[index], best_level = level, stride = tau / F64(points_per_rim)
    while stride > angle_tolerance {
      stride /= 2.0
      for angle in [best - stride, best + stride] {
        found = level_at(angle)
        if found < best_level {
          best = angle
          best_level = found
        }
      }
    }

    lowest = min(lowest, best_level)
  }

  lowest
}

// Returns the highest point of the tank's wall at this place in its plan.
fn top_of(body: Tank, along: F64, across: F64) -> Point {
  line = Line { origin: vec3(along, across, 0.0), direction: vertical }
  spans = spans_inside(body.spaces, line)
  highest = spans.last() else fail Problem.opening_off_tank
  line.at(highest.to)
}
