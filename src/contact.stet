// Finds whether two solids touch or overlap. They're convex, so they do unless a plane parts them.
import vectors { vec3 }
import ./solid { Line, Point, Solid }

// In millimeters. It's well under the smallest size that a description can give.
const least_gap = 0.01

// Each round leaves two thirds of the range, so this is enough for the largest solids.
const search_rounds = 50

// Whether the solids overlap, or meet at even one point.
pub fn touches(first: Solid, second: Solid) -> Bool { is_gap_under(first, second, least_gap) }

// Whether a solid reaches into any of the others, and doesn't just meet them.
pub fn reaches_into(solid: Solid, others: [Solid]) -> Bool {
  // Its middle is usually inside one, which saves a search.
  line = Line { origin: solid.middle(), direction: vec3(0.0, 0.0, 1.0) }
  others.any(other => other.span(line) is some(span) and span.has(0.0))
    or others.any(other => is_gap_under(solid, other, -least_gap))
}

// Solids that overlap have a negative gap in every direction.
fn is_gap_under(first: Solid, second: Solid, limit: F64) -> Bool {
  // Every direction points at a face of the cube around the origin. Most pairs are told apart by
  // the middle of a face, which saves searching it.
  faces = [vec3(1.0, 0.0, 0.0), vec3(0.0, 1.0, 0.0), vec3(0.0, 0.0, 1.0)].flat_map(axis => {
    [axis, -axis]
  })

  faces.all(face => gap(first, second, face) < limit)
    and faces.all(face => widest_gap(first, second, face) < limit)
}

// Returns how far `second` begins beyond the end of `first`, times the direction's length.
fn gap(first: Solid, second: Solid, direction: Point) -> F64 {
  -second.reach(-direction) - first.reach(direction)
}

// Returns the widest gap in any direction that points at the face which has this middle.
fn widest_gap(first: Solid, second: Solid, face: Point) -> F64 {
  one_side = vec3(face.y, face.z, face.x)
  other_side = vec3(face.z, face.x, face.y)
  peak(u => peak(v => gap(first, second, face + one_side.scale(u) + other_side.scale(v))))
}

// Returns the highest value between -1 and 1 of a concave function, which the gap is on any line.
fn peak(f: fn(F64) -> F64) -> F64 {
  var low = -1.0, high = 1.0
  for _ in 0..search_rounds {
    third = (high - low) / 3.0
    if f(low + third) < f(high - third) { low += third } else { high -= third }
  }

  f((low + high) / 2.0)
}
