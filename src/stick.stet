// Puts a stick into a tank: where it comes to rest, and the level at which the opening overflows.
import math { tau }
import vectors { vec3 }
import ./contact
import ./solid { Line, Point, Solid, vertical }
import ./tank { Tank, spans_inside, tolerance }

// A round hole in the top of the tank. If `neck` isn't 0, the rim is flat, and is that far above
// the highest point of the hole's edge.
pub data Opening { along: F64, across: F64, diameter: F64, neck: F64 }

// A plumb stick hangs straight down. A square one is held at right angles to the tank's floor.
pub type Aim = plumb | square

pub table Problem  | message: Str {
  opening_off_tank | "the opening isn't wholly on top of the tank"
  blocked          | "the stick can't get in, because the opening is blocked"
  jammed_in_neck   | "the stick hits the neck before it reaches the tank; try \"stick square\""
  always_dry       | "the opening would overflow before the liquid reached the stick"
}

// A stick at rest in a tank.
pub data Stick {
  tank: Tank,      // The neck is one of its spaces.
  to_slice: Tank,  // It holds the same liquid, but may still have its peak.
  line: Line,      // From the tip, upward.
  length: F64,     // From the tip to the center of the rim.
  rim: List<Point>,
  spill_level: F64,  // The level of the rim's lowest point.
  rests_on_obstruction: Bool,
  stops_on_steep_wall: Bool,
}

// Returns the level of the point that's this far up the stick.
pub fn Stick.level_at(self, distance: F64) -> F64 { @tank.attitude.level(@line.at(distance)) }

// Returns how far up the stick a level is. That's negative if it's below the tip.
fn Stick.distance_to(self, level: F64) -> F64 {
  (level - @level_at(0.0)) / @line.direction.dot(@tank.attitude.up)
}

// Returns how much of the stick is wet when the opening is about to overflow.
pub fn Stick.wet_length(self) -> F64 { @distance_to(@spill_level) }

// Returns how much of the stick is wet when the liquid is level with a point.
pub fn Stick.wet_length_at(self, point: Point) -> F64 { @distance_to(@tank.attitude.level(point)) }

// Lowers the stick through the center of the opening, until its tip touches something.
pub fn Stick.of(body: Tank, opening: Opening, aim: Aim) -> Stick {
  mouth = Mouth(body, opening)

  // A peak is in the neck or above the overflow, so it adds nothing to any volume. But cutting it
  // shifts the slices, which could move a mark. So the tank is sliced with just the cut that sticks
  // already in use were measured with.
  sliced_walls = if opening.neck > 0.0 { without_standing_peak(body, opening) } else { body.spaces }
  walls = without_peak(sliced_walls, opening, highest_edge(body, opening))
  tank = Tank { ..body, spaces: mouth.with_neck(walls) }

  upward = match aim {
    :plumb => tank.attitude.up
    :square => vertical
  }

  descent = Line { origin: mouth.center, direction: -upward }
  in_the_way = tank.obstructions.filter(solid => not solid.is_grazed_by(descent, tolerance))
  open = Tank { ..tank, obstructions: in_the_way }.open_spans(descent)
  way_in = open.first_where(span => span.from <= tolerance < span.to) else fail Problem.blocked
  length = way_in.to

  // If the tank goes on below the tip, then it wasn't a wall that stopped the stick.
  rests_on_obstruction =
    spans_inside(tank.spaces, descent).any(span => span.has(length + tolerance))

  if not spans_inside(walls, descent).any(span => span.from < length and span.to > 0.0) {
    fail if rests_on_obstruction { Problem.blocked } else { Problem.jammed_in_neck }
  }

  spill_level = lowest_around(angle => {
    tank.attitude.level(rim_point(body, opening, mouth.center.z, angle))
  })

  line = Line { origin: descent.at(length), direction: upward }
  stick = Stick {
    tank,
    to_slice: Tank { ..body, spaces: mouth.with_neck(sliced_walls) },
    line,
    length,
    rim: mouth.rim,
    spill_level,
    rests_on_obstruction,
    stops_on_steep_wall: not rests_on_obstruction and may_slide(line, tank.spaces),
  }

  if stick.wet_length() <= tolerance { fail Problem.always_dry }
  stick
}

// A wall is steep if it's less than this from the stick's own line.
const steep_degrees = 30.0

// In millimeters. It's far more than rounding, but too short for a wall to curve.
const trial_slide = 0.001

// Whether the tip could go on at `steep_degrees` from its own line, toward any side. Asking that of
// all the spaces at once means that a seam between two is never taken for a wall.
fn may_slide(stick: Line, spaces: [Solid]) -> Bool {
  one_side = stick.direction.unit_perpendicular() else panic("a stick has a direction")
  other_side = stick.direction.cross(one_side)
  aside = trial_slide * steep_degrees.to_radians().tan()
  rim_angles().any(angle => {
    sideways = one_side.scale(angle.cos()) + other_side.scale(angle.sin())
    contact.is_in(spaces, stick.at(-trial_slide) + sideways.scale(aside))
  })
}

// Returns the solids that make up the inside of a tank, once its opening is cut and has its neck.
pub fn room_in(body: Tank, opening: Opening) -> List<Solid> {
  Mouth(body, opening).with_neck(without_peak(body.spaces, opening, highest_edge(body, opening)))
}

const points_per_rim = 720
const angle_tolerance = 1e-10  // In radians. On the widest rim, that's less than `tolerance`.

// An opening, fitted to the tank's wall.
type Mouth { center: Point, rim: List<Point>, neck: Solid? }

fn Mouth.new(body: Tank, opening: Opening) -> Mouth {
  wall = top_of(body, opening.along, opening.across)
  hole = rim_angles().map(angle => hole_point(body, opening, angle))
  height = if opening.neck > 0.0 {
    highest_edge(body, opening) + opening.neck
  } else {
    level_with_rim(hole, wall.z)
  }

  center = vec3(wall.x, wall.y, height)
  rim = rim_angles().map(angle => rim_point(body, opening, height, angle))
  if opening.neck == 0.0 and height <= wall.z + tolerance {
    return Mouth { center, rim, neck: none }
  }

  foot = hole.map(point => point.z).min() else panic("a hole has points")
  base = vec3(center.x, center.y, min(foot, wall.z))
  Mouth { center, rim, neck: solid.pipe(base, center, opening.diameter, opening.diameter) }
}

fn Mouth.with_neck(self, take walls: List<Solid>) -> List<Solid> {
  if @neck is some(neck) { walls.push(neck) }
  walls
}

fn highest_edge(body: Tank, opening: Opening) -> F64 {
  -lowest_around(angle => -hole_point(body, opening, angle).z)
}

// Returns the tank's spaces, less any round peak that stood on end in the hole.
fn without_standing_peak(body: Tank, opening: Opening) -> List<Solid> {
  edge = highest_edge(body, opening)
  body.spaces.filter_map(space => {
    :turned(turned) = space else return space
    is_peak = turned.stands_on_end() and opening.surrounds(turned.base)
    if is_peak { space.up_to(edge) } else { space }
  })
}

// Returns the spaces, less whatever stood in the hole above the highest point of its edge. A space
// is convex, so what it has up there is all in the hole, or all beside it.
fn without_peak(spaces: [Solid], opening: Opening, edge: F64) -> List<Solid> {
  spaces.filter_map(space => {
    top = space.surface().filter(point => point.z > edge + tolerance)
    is_peak = not top.is_empty() and top.all(point => opening.surrounds(point))
    if is_peak { space.up_to(edge) } else { space }
  })
}

fn Opening.surrounds(self, point: Point) -> Bool {
  (point.x - @along).hypot(point.y - @across) < @diameter / 2.0
}

fn rim_angles() -> List<F64> {
  List.filled_by(points_per_rim, index => tau * F64(index) / F64(points_per_rim))
}

// Returns the nearest height to this one that's halfway between two opposite points of the rim. The
// wall at a hole's center has been cut away, and on a dome or a cone it was well above the rim.
fn level_with_rim(rim: [Point], height: F64) -> F64 {
  half = rim.size / 2
  middles = List.filled_by(half, index => (rim[index].z + rim[index + half].z) / 2.0)
  lowest = middles.min() else panic("a rim has points")
  highest = middles.max() else panic("a rim has points")
  height.clamp(lowest, highest)
}

// Returns where the hole's edge meets the wall, at this angle around it.
fn hole_point(body: Tank, opening: Opening, angle: F64) -> Point {
  radius = opening.diameter / 2.0 - tolerance  // So that an opening may be as wide as its tank.
  top_of(body, opening.along + radius * angle.cos(), opening.across + radius * angle.sin())
}

// A neck's rim is all at `height`. With no neck, the rim follows the wall, and so it dips at the
// sides of a round tank.
fn rim_point(body: Tank, opening: Opening, height: F64, angle: F64) -> Point {
  point = hole_point(body, opening, angle)
  if opening.neck > 0.0 { vec3(point.x, point.y, height) } else { point }
}

// Returns the lowest level around a hole. That may be between two of its points, as where the hole
// crosses a step, so this looks closer wherever the points turn upward.
fn lowest_around<E>(level_at: fn(F64) -> F64 fails E) -> F64 {
  angles = rim_angles()
  levels = angles.map(angle => level_at(angle))
  var lowest = levels[0]
  for index, level in levels {
    before = levels[(index - 1).floor_mod(points_per_rim)]
    after = levels[(index + 1) % points_per_rim]
    if not (level < before and level <= after) { continue }

    var best = angles[index], best_level = level, stride = tau / F64(points_per_rim)
    while stride > angle_tolerance {
      stride /= 2.0
      for angle in [best - stride, best + stride] {
        found = level_at(angle)
        if found < best_level {
          best = angle
          best_level = found
        }
      }
    }

    lowest = min(lowest, best_level)
  }

  lowest
}

// Returns the highest point of the tank's wall at this place in its plan.
fn top_of(body: Tank, along: F64, across: F64) -> Point {
  line = Line { origin: vec3(along, across, 0.0), direction: vertical }
  spans = spans_inside(body.spaces, line)
  highest = spans.last() else fail Problem.opening_off_tank
  line.at(highest.to)
}
