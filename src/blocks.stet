// Solids with flat faces.
import vectors { vec3 }
import ./geometry { Line, Point, whole_line }
import ./spans { Span }

// A box whose two long sides may lean, as a trough's do.
pub data Block { along: Span, up: Span, center_across: F64, bottom_width: F64, top_width: F64 }

pub fn Block.span(self, line: Line) -> Span? {
  Line { origin, direction } = line
  between_ends = try whole_line.where_within(origin.x, direction.x, @along)
  between_floors = try between_ends.where_within(origin.z, direction.z, @up)

  flare = (@top_width - @bottom_width) / 2.0 / @up.length()
  half_width = @bottom_width / 2.0 + flare * (origin.z - @up.from)
  offset = origin.y - @center_across
  one_side = try between_floors.where_at_most(offset, direction.y - flare * direction.z, half_width)
  one_side.where_at_most(-offset, -direction.y - flare * direction.z, half_width)
}

pub fn Block.reach(self, direction: Point) -> F64 {
  bottom = direction.z * @up.from + direction.y.abs() * @bottom_width / 2.0
  top = direction.z * @up.to + direction.y.abs() * @top_width / 2.0
  lengthwise = max(direction.x * @along.from, direction.x * @along.to)
  lengthwise + direction.y * @center_across + max(bottom, top)
}

pub fn Block.up_to(self, height: F64) -> Block? {
  up = try @up.where_at_most(0.0, 1.0, height)
  top_width = @bottom_width + (@top_width - @bottom_width) * up.length() / @up.length()
  Block { ..self, up, top_width }
}

pub fn Block.middle(self) -> Point { vec3(@along.middle(), @center_across, @up.middle()) }

pub fn Block.all_ribs(self, test: fn(Point, Point) -> Bool) -> Bool {
  @corners().chunks(4).all(end => { test(end[0], end[2]) and test(end[1], end[3]) })
}

pub fn Block.corners(self) -> List<Point> {
  var corners = List<Point>()
  for x in [@along.from, @along.to] {
    for (z, width) in [(@up.from, @bottom_width), (@up.to, @top_width)] {
      for side in [-0.5, 0.5] { corners.push(vec3(x, @center_across + side * width, z)) }
    }
  }

  corners
}
