// Lowers a stick into a tank, and finds where it comes to rest.
import ./contact
import ./geometry { Line, Point, tolerance, vertical }
import ./opening { Hole, Problem, rim_angles }
import ./solid { Solid }
import ./tank { Tank, spans_inside }

// A plumb stick hangs straight down. A square one is held at right angles to the tank's floor.
pub type Aim = plumb | square

// A stick at rest in a tank.
pub data Stick {
  tank: Tank,   // With its hole cut, and its neck.
  line: Line,   // From the tip, upward.
  length: F64,  // From the tip to the center of the rim.
  rim: List<Point>,
  spill_level: F64,  // The level of the rim's lowest point.
  rests_on_obstruction: Bool,
  stops_on_steep_wall: Bool,
}

// Returns the level of the point that's this far up the stick.
pub fn Stick.level_at(self, distance: F64) -> F64 { @tank.attitude.level(@line.at(distance)) }

// Returns how far up the stick a level is. That's negative if it's below the tip.
fn Stick.distance_to(self, level: F64) -> F64 {
  (level - @level_at(0.0)) / @line.direction.dot(@tank.attitude.up)
}

// Returns how much of the stick is wet when the opening is about to overflow.
pub fn Stick.wet_length(self) -> F64 { @distance_to(@spill_level) }

// Returns how much of the stick is wet when the liquid is level with a point.
pub fn Stick.wet_length_at(self, point: Point) -> F64 { @distance_to(@tank.attitude.level(point)) }

// Lowers the stick through the center of the opening, until its tip touches something.
pub fn Stick.of(hole: Hole, aim: Aim) -> Stick {
  tank = hole.tank()
  upward = match aim {
    :plumb => tank.attitude.up
    :square => vertical
  }

  descent = Line { origin: hole.center, direction: -upward }
  in_the_way = tank.obstructions.filter(solid => not solid.is_grazed_by(descent, tolerance))
  open = Tank { ..tank, obstructions: in_the_way }.open_spans(descent)
  way_in = open.first_where(span => span.from <= tolerance < span.to) else fail Problem.blocked
  length = way_in.to

  // If the tank goes on below the tip, then it wasn't a wall that stopped the stick.
  rests_on_obstruction =
    spans_inside(tank.spaces, descent).any(span => span.has(length + tolerance))

  if not spans_inside(hole.walls, descent).any(span => span.from < length and span.to > 0.0) {
    fail if rests_on_obstruction { Problem.blocked } else { Problem.jammed_in_neck }
  }

  line = Line { origin: descent.at(length), direction: upward }
  stick = Stick {
    tank,
    line,
    length,
    rim: hole.rim,
    spill_level: hole.spill_level(),
    rests_on_obstruction,
    stops_on_steep_wall: not rests_on_obstruction and may_slide(line, tank.spaces),
  }

  if stick.wet_length() <= tolerance { fail Problem.always_dry }
  stick
}

// A wall is steep if it's less than this from the stick's own line.
const steep_degrees = 30.0

// In millimeters. It's far more than rounding, but too short for a wall to curve.
const trial_slide = 0.001

// Whether the tip could go on at `steep_degrees` from its own line, toward any side. Asking that of
// all the spaces at once means that a seam between two is never taken for a wall.
fn may_slide(stick: Line, spaces: [Solid]) -> Bool {
  one_side = stick.direction.unit_perpendicular() else panic("a stick has a direction")
  other_side = stick.direction.cross(one_side)
  aside = trial_slide * steep_degrees.to_radians().tan()
  rim_angles().any(angle => {
    sideways = one_side.scale(angle.cos()) + other_side.scale(angle.sin())
    contact.is_in(spaces, stick.at(-trial_slide) + sideways.scale(aside))
  })
}
