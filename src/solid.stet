// The convex pieces that tanks and obstructions are built from. Lengths are in millimeters.
import math { pi, tau }
import vectors { vec3 }
import ./curves { Quadratic }
import ./geometry { Line, Point, center_of, passing, vertical }
import ./spans { Span, cosine_share }

// Far longer than any tank. It's finite so that every part of it has a middle.
const whole_line = Span { from: -1e9, to: 1e9 }

pub type Solid = block(Block) | turned(Turned) | stump(Stump)

// Returns the stretch of the line that's inside the solid.
pub fn Solid.span(self, line: Line) -> Span? {
  match self {
    :block(block) => block.span(line)
    :turned(turned) => turned.span(line)
    :stump(stump) => stump.span(line)
  }
}

// Whether the point is inside the solid. One that's on its surface may go either way.
pub fn Solid.has(self, point: Point) -> Bool {
  @span(Line { origin: point, direction: vertical }) is some(span) and span.has(0.0)
}

// Whether the line crosses a round side of the solid, and goes less than `depth` into it.
pub fn Solid.is_grazed_by(self, line: Line, depth: F64) -> Bool {
  match self {
    :block(_) => false
    :turned(turned) => turned.is_grazed_by(line, depth)
    :stump(stump) => stump.span(line) is not none and stump.whole.is_grazed_by(line, depth)
  }
}

// Returns points on the surface, with every corner, and enough of the curves to outline them.
pub fn Solid.surface(self) -> List<Point> {
  match self {
    :block(block) => block.corners()
    :turned(turned) => turned.surface()
    :stump(stump) => stump.surface()
  }
}

// Whether `test` holds for the two ends of every rib. Ribs are straight lines that run along a
// solid's side, and make a cage that a box, a pipe or a ball stands out of by `max_sag` at most.
// A stump has none, since only a solid that the user described is ever tested this way.
pub fn Solid.all_ribs(self, test: fn(Point, Point) -> Bool) -> Bool {
  match self {
    :block(block) => block.all_ribs(test)
    :turned(turned) => turned.all_ribs(test)
    :stump(_) => panic("an extra's ribs are tested before the hole is cut")
  }
}

// Returns the most that `point.dot(direction)` comes to, for any point of the solid.
pub fn Solid.reach(self, direction: Point) -> F64 {
  match self {
    :block(block) => block.reach(direction)
    :turned(turned) => turned.reach(direction)
    :stump(stump) => stump.reach(direction)
  }
}

// Returns a point that's well inside the solid.
pub fn Solid.middle(self) -> Point {
  match self {
    :block(block) => block.middle()
    :turned(turned) => turned.middle()
    :stump(stump) => stump.middle()
  }
}

// Returns the part of the solid that's no higher than this, if there is any.
pub fn Solid.up_to(self, height: F64) -> Solid? {
  match self {
    :block(block) => :block(try block.up_to(height))

    // A level cut runs along the rings of a solid that stands on end, and so only shortens it.
    :turned(turned) if turned.stands_on_end() => :turned(try turned.shortened_to(height))
    :turned(turned) => :stump(try Stump.of(turned, height))
    :stump(stump) => :stump(try Stump.of(stump.whole, min(height, stump.ceiling)))
  }
}

// A box whose two long sides may lean, as a trough's do.
pub data Block { along: Span, up: Span, center_across: F64, bottom_width: F64, top_width: F64 }

// Returns the box that has these opposite corners.
pub fn box(first: Point, second: Point) -> Solid {
  low = first.min(second)
  high = first.max(second)
  :block(Block {
    along: Span { from: low.x, to: high.x },
    up: Span { from: low.z, to: high.z },
    center_across: (low.y + high.y) / 2.0,
    bottom_width: high.y - low.y,
    top_width: high.y - low.y,
  })
}

fn Block.span(self, line: Line) -> Span? {
  Line { origin, direction } = line
  between_ends = try whole_line.where_within(origin.x, direction.x, @along)
  between_floors = try between_ends.where_within(origin.z, direction.z, @up)

  flare = (@top_width - @bottom_width) / 2.0 / @up.length()
  half_width = @bottom_width / 2.0 + flare * (origin.z - @up.from)
  offset = origin.y - @center_across
  one_side = try between_floors.where_at_most(offset, direction.y - flare * direction.z, half_width)
  one_side.where_at_most(-offset, -direction.y - flare * direction.z, half_width)
}

fn Block.reach(self, direction: Point) -> F64 {
  bottom = direction.z * @up.from + direction.y.abs() * @bottom_width / 2.0
  top = direction.z * @up.to + direction.y.abs() * @top_width / 2.0
  lengthwise = max(direction.x * @along.from, direction.x * @along.to)
  lengthwise + direction.y * @center_across + max(bottom, top)
}

fn Block.up_to(self, height: F64) -> Block? {
  up = try @up.where_at_most(0.0, 1.0, height)
  top_width = @bottom_width + (@top_width - @bottom_width) * up.length() / @up.length()
  Block { ..self, up, top_width }
}

fn Block.middle(self) -> Point { vec3(@along.middle(), @center_across, @up.middle()) }

fn Block.all_ribs(self, test: fn(Point, Point) -> Bool) -> Bool {
  @corners().chunks(4).all(end => { test(end[0], end[2]) and test(end[1], end[3]) })
}

fn Block.corners(self) -> List<Point> {
  var corners = List<Point>()
  for x in [@along.from, @along.to] {
    for (z, width) in [(@up.from, @bottom_width), (@up.to, @top_width)] {
      for side in [-0.5, 0.5] { corners.push(vec3(x, @center_across + side * width, z)) }
    }
  }

  corners
}

// A round or oval solid, such as a cylinder, a cone or a dome. It's a stack of rings, from `base`
// at t = 0 to `base + axis` at t = 1. A ring's half-axes are `first` and `second`, both scaled by
// the square root of `profile` at t. The three vectors are at right angles to each other.
pub data Turned { base: Point, axis: Point, first: Point, second: Point, profile: Quadratic }

// Returns a cylinder between two points, or a cone's frustum if the diameters differ.
pub fn pipe(from: Point, to: Point, from_diameter: F64, to_diameter: F64) -> Solid {
  axis = to - from
  first = axis.unit_perpendicular() else panic("a pipe's ends are apart")
  second = axis.cross(first).scale(1.0 / axis.length())
  radius = from_diameter / 2.0
  growth = to_diameter / 2.0 - radius
  profile = Quadratic {
    constant: radius * radius,
    linear: 2.0 * radius * growth,
    square: growth * growth,
  }

  :turned(Turned { base: from, axis, first, second, profile })
}

pub fn ball(center: Point, diameter: F64) -> Solid {
  :turned(Turned {
    base: center - vec3(0.0, 0.0, diameter / 2.0),
    axis: vec3(0.0, 0.0, diameter),
    first: vec3(diameter, 0.0, 0.0),
    second: vec3(0.0, diameter, 0.0),
    profile: Quadratic { constant: 0.0, linear: 1.0, square: -1.0 },
  })
}

pub fn Turned.stands_on_end(self) -> Bool { @axis.x == 0.0 and @axis.y == 0.0 }

// Returns the part that's no higher than this, if there is any.
fn Turned.shortened_to(self, height: F64) -> Turned? {
  require @stands_on_end()

  kept = try Span { from: 0.0, to: 1.0 }.where_at_most(@base.z, @axis.z, height)
  share = kept.length()
  profile = Quadratic {
    constant: @profile.at(kept.from),
    linear: (@profile.linear + 2.0 * @profile.square * kept.from) * share,
    square: @profile.square * share * share,
  }

  Turned { ..self, base: @base + @axis.scale(kept.from), axis: @axis.scale(share), profile }
}

// Returns a vector's parts as multiples of `first`, `second` and `axis`.
fn Turned.local(self, vector: Point) -> Point {
  vec3(
    vector.dot(@first) / @first.length_squared(),
    vector.dot(@second) / @second.length_squared(),
    vector.dot(@axis) / @axis.length_squared(),
  )
}

// At each distance along a line, this is positive outside the ring there, and negative inside.
// `start` and `rate` are the line's origin and direction, in local parts.
fn Turned.excess(self, start: Point, rate: Point) -> Quadratic {
  Quadratic {
    constant: start.xy().length_squared() - @profile.at(start.z),
    linear: 2.0 * start.xy().dot(rate.xy())
      - rate.z * (@profile.linear + 2.0 * @profile.square * start.z),
    square: rate.xy().length_squared() - @profile.square * rate.z * rate.z,
  }
}

// Only the stretch of the line that's `within` is looked at.
fn Turned.span(self, line: Line, within: Span = whole_line) -> Span? {
  start = @local(line.origin - @base)
  rate = @local(line.direction)
  between_ends = try within.where_within(start.z, rate.z, Span { from: 0.0, to: 1.0 })
  excess = @excess(start, rate)
  (low_root, high_root) = excess.roots()

  // This line touches the side at one point at most. If that point were tested below, a long part
  // of the line would be taken to be inside.
  if excess.square > 0.0 and not (low_root < high_root) { return none }

  // The roots cut the line into as many as three parts. The solid is convex, so those that are
  // inside it adjoin.
  var inside: Span? = none, from = between_ends.from
  for to in [low_root, high_root, between_ends.to] {
    if not (from < to <= between_ends.to) { continue }
    if excess.at((from + to) / 2.0) <= 0.0 { inside = Span { from: inside?.from else from, to } }
    from = to
  }

  inside
}

fn Turned.is_grazed_by(self, line: Line, depth: F64) -> Bool {
  span = @span(line) else return false
  deepest = @local(line.at(span.middle()) - @base)
  crosses = @excess(deepest, @local(line.direction)).square > 0.0
  spoke = @first.scale(deepest.x) + @second.scale(deepest.y)
  size = deepest.xy().length()
  crosses and spoke.length() * (@ring_size(deepest.z) - size) < depth * size
}

// Returns how much the ring at t is scaled by. Rounding can take the profile just below 0 at a tip.
fn Turned.ring_size(self, t: F64) -> F64 { max(@profile.at(t), 0.0).sqrt() }

fn Turned.reach(self, direction: Point) -> F64 {
  rise = direction.dot(@axis)
  spread = direction.dot(@first).hypot(direction.dot(@second))
  ends = max(spread * @ring_size(0.0), rise + spread * @ring_size(1.0))
  if @profile.square >= 0.0 { return direction.dot(@base) + ends }

  // A side that bulges is part of an ellipse, and may reach further between its ends.
  widest = -@profile.linear / (2.0 * @profile.square)
  half_length = (@profile.at(widest) / -@profile.square).sqrt()
  share = rise / rise.hypot(spread * (-@profile.square).sqrt())
  t = (widest + half_length * share).clamp(0.0, 1.0)
  direction.dot(@base) + max(ends, rise * t + spread * @ring_size(t))
}

const points_per_ring = 256
const rings_per_curve = 48
const max_sag = 0.25  // In millimeters.

// Returns t for each of some rings. Only a profile that bulges needs rings between its ends.
fn Turned.ring_places(self, gaps_per_curve: Int) -> List<F64> {
  gaps = if @profile.square < 0.0 { gaps_per_curve } else { 1 }
  List.filled_by(gaps + 1, ring => cosine_share(ring, gaps))
}

// Returns the ways from the center of a full-sized ring to points that are spread around it.
fn Turned.spokes(self, count: Int) -> List<Point> {
  List.filled_by(count, index => {
    angle = tau * F64(index) / F64(count)
    @first.scale(angle.cos()) + @second.scale(angle.sin())
  })
}

fn Turned.point_at(self, t: F64, spoke: Point) -> Point {
  @base + @axis.scale(t) + spoke.scale(@ring_size(t))
}

// The points come ring by ring, with `points_per_ring` in each.
fn Turned.surface(self) -> List<Point> {
  spokes = @spokes(points_per_ring)
  @ring_places(rings_per_curve).flat_map(t => spokes.map(spoke => @point_at(t, spoke)))
}

fn Turned.middle(self) -> Point { @base + @axis.scale(0.5) }

fn Turned.all_ribs(self, test: fn(Point, Point) -> Bool) -> Bool {
  widest = max(@ring_size(0.5), max(@ring_size(0.0), @ring_size(1.0)))
  radius = widest * max(@first.length(), @second.length())
  needed = (pi * (radius / max_sag).sqrt()).ceil().to_int() else panic("a solid is finite")
  count = max(needed, points_per_ring)
  places = @ring_places(count / 2)
  @spokes(count).all(spoke => {
    rib = places.map(t => @point_at(t, spoke))
    every i in 1..rib.size { test(rib[i - 1], rib[i]) }
  })
}

// What's left of a round solid that lies or leans, once it's cut off level at `ceiling`.
pub data Stump { whole: Turned, ceiling: F64 }

// In millimeters. Anything thinner that's left under a ceiling can't be measured or drawn.
const least_stump = 0.01

// Returns none if nothing is left.
fn Stump.of(whole: Turned, ceiling: F64) -> Stump? {
  if whole.surface().all(point => point.z > ceiling - least_stump) { return none }
  Stump { whole, ceiling }
}

fn Stump.span(self, line: Line) -> Span? {
  below_ceiling = try whole_line.where_at_most(line.origin.z, line.direction.z, @ceiling)
  @whole.span(line, within: below_ceiling)
}

fn Stump.reach(self, direction: Point) -> F64 {
  // Leaning the direction down, and adding back what that costs at the ceiling, can only overstate
  // the reach of a point below it. The least such bound is exact (Lagrange duality).
  breadth = @whole.reach(direction) + @whole.reach(-direction)
  leans = Span { from: 0.0, to: breadth / (@ceiling + @whole.reach(-vertical)) }
  -leans.peak(lean => -@whole.reach(direction - vertical.scale(lean)) - lean * @ceiling)
}

fn Stump.surface(self) -> List<Point> {
  points = @whole.surface()

  // The cut's edge is wherever the ceiling passes between a point and the next, around or along.
  var kept = points.filter(point => point.z <= @ceiling)
  for index, point in points {
    around = index - index % points_per_ring + (index + 1) % points_per_ring
    for neighbor in [around, index + points_per_ring] {
      next = points.get(neighbor) else continue
      if passing(point, next, @ceiling) is some(on_edge) { kept.push(on_edge) }
    }
  }

  kept
}

fn Stump.middle(self) -> Point { center_of(@surface()) }
