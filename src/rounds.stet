// Solids with round sides.
import math { pi, tau }
import vectors { vec3 }
import ./curves { Quadratic }
import ./geometry { Line, Point, whole_line }
import ./spans { Span, cosine_share }

// A round or oval solid, such as a cylinder, a cone or a dome. It's a stack of rings, from `base`
// at t = 0 to `base + axis` at t = 1. A ring's half-axes are `first` and `second`, both scaled by
// the square root of `profile` at t. The three vectors are at right angles to each other.
pub data Turned { base: Point, axis: Point, first: Point, second: Point, profile: Quadratic }

pub fn Turned.stands_on_end(self) -> Bool { @axis.x == 0.0 and @axis.y == 0.0 }

// Returns the part that's no higher than this, if there is any.
pub fn Turned.shortened_to(self, height: F64) -> Turned? {
  require @stands_on_end()

  kept = try Span { from: 0.0, to: 1.0 }.where_at_most(@base.z, @axis.z, height)
  share = kept.length()
  profile = Quadratic {
    constant: @profile.at(kept.from),
    linear: (@profile.linear + 2.0 * @profile.square * kept.from) * share,
    square: @profile.square * share * share,
  }

  Turned { ..self, base: @base + @axis.scale(kept.from), axis: @axis.scale(share), profile }
}

// Returns a vector's parts as multiples of `first`, `second` and `axis`.
fn Turned.local(self, vector: Point) -> Point {
  vec3(
    vector.dot(@first) / @first.length_squared(),
    vector.dot(@second) / @second.length_squared(),
    vector.dot(@axis) / @axis.length_squared(),
  )
}

// At each distance along a line, this is positive outside the ring there, and negative inside.
// `start` and `rate` are the line's origin and direction, in local parts.
fn Turned.excess(self, start: Point, rate: Point) -> Quadratic {
  Quadratic {
    constant: start.xy().length_squared() - @profile.at(start.z),
    linear: 2.0 * start.xy().dot(rate.xy())
      - rate.z * (@profile.linear + 2.0 * @profile.square * start.z),
    square: rate.xy().length_squared() - @profile.square * rate.z * rate.z,
  }
}

// Only the stretch of the line that's `within` is looked at.
pub fn Turned.span(self, line: Line, within: Span = whole_line) -> Span? {
  start = @local(line.origin - @base)
  rate = @local(line.direction)
  between_ends = try within.where_within(start.z, rate.z, Span { from: 0.0, to: 1.0 })
  excess = @excess(start, rate)
  (low_root, high_root) = excess.roots()

  // This line touches the side at one point at most. If that point were tested below, a long part
  // of the line would be taken to be inside.
  if excess.square > 0.0 and not (low_root < high_root) { return none }

  // The roots cut the line into as many as three parts. The solid is convex, so those that are
  // inside it adjoin.
  var inside: Span? = none, from = between_ends.from
  for to in [low_root, high_root, between_ends.to] {
    if not (from < to <= between_ends.to) { continue }
    if excess.at((from + to) / 2.0) <= 0.0 { inside = Span { from: inside?.from else from, to } }
    from = to
  }

  inside
}

pub fn Turned.is_grazed_by(self, line: Line, depth: F64) -> Bool {
  span = @span(line) else return false
  deepest = @local(line.at(span.middle()) - @base)
  crosses = @excess(deepest, @local(line.direction)).square > 0.0
  spoke = @first.scale(deepest.x) + @second.scale(deepest.y)
  size = deepest.xy().length()
  crosses and spoke.length() * (@ring_size(deepest.z) - size) < depth * size
}

// Returns how much the ring at t is scaled by. Rounding can take the profile just below 0 at a tip.
fn Turned.ring_size(self, t: F64) -> F64 { max(@profile.at(t), 0.0).sqrt() }

pub fn Turned.reach(self, direction: Point) -> F64 {
  rise = direction.dot(@axis)
  spread = direction.dot(@first).hypot(direction.dot(@second))
  ends = max(spread * @ring_size(0.0), rise + spread * @ring_size(1.0))
  if @profile.square >= 0.0 { return direction.dot(@base) + ends }

  // A side that bulges is part of an ellipse, and may reach further between its ends.
  widest = -@profile.linear / (2.0 * @profile.square)
  half_length = (@profile.at(widest) / -@profile.square).sqrt()
  share = rise / rise.hypot(spread * (-@profile.square).sqrt())
  t = (widest + half_length * share).clamp(0.0, 1.0)
  direction.dot(@base) + max(ends, rise * t + spread * @ring_size(t))
}

pub const points_per_ring = 256
const rings_per_curve = 48
const max_sag = 0.25  // In millimeters.

// Returns t for each of some rings. Only a profile that bulges needs rings between its ends.
fn Turned.ring_places(self, gaps_per_curve: Int) -> List<F64> {
  gaps = if @profile.square < 0.0 { gaps_per_curve } else { 1 }
  List.filled_by(gaps + 1, ring => cosine_share(ring, gaps))
}

// Returns the ways from the center of a full-sized ring to points that are spread around it.
fn Turned.spokes(self, count: Int) -> List<Point> {
  List.filled_by(count, index => {
    angle = tau * F64(index) / F64(count)
    @first.scale(angle.cos()) + @second.scale(angle.sin())
  })
}

fn Turned.point_at(self, t: F64, spoke: Point) -> Point {
  @base + @axis.scale(t) + spoke.scale(@ring_size(t))
}

// The points come ring by ring, with `points_per_ring` in each.
pub fn Turned.surface(self) -> List<Point> {
  spokes = @spokes(points_per_ring)
  @ring_places(rings_per_curve).flat_map(t => spokes.map(spoke => @point_at(t, spoke)))
}

pub fn Turned.middle(self) -> Point { @base + @axis.scale(0.5) }

pub fn Turned.all_ribs(self, test: fn(Point, Point) -> Bool) -> Bool {
  widest = max(@ring_size(0.5), max(@ring_size(0.0), @ring_size(1.0)))
  radius = widest * max(@first.length(), @second.length())
  needed = (pi * (radius / max_sag).sqrt()).ceil().to_int() else panic("a solid is finite")
  count = max(needed, points_per_ring)
  places = @ring_places(count / 2)
  @spokes(count).all(spoke => {
    rib = places.map(t => @point_at(t, spoke))
    every i in 1..rib.size { test(rib[i - 1], rib[i]) }
  })
}
