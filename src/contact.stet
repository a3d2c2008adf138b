// Finds whether two solids touch or overlap. They're convex, so they do unless a plane parts them.
// Also finds whether one is wholly inside a tank's body.
import vectors { vec3 }
import ./geometry { Point, passing, vertical }
import ./solid { Solid }
import ./spans { Span }

// In millimeters. It's well under the smallest size that a description can give.
const least_gap = 0.01

// Whether the solids overlap, or meet at even one point.
pub fn touches(first: Solid, second: Solid) -> Bool { is_gap_under(first, second, least_gap) }

// Whether a solid reaches into any of the others, and doesn't just meet them.
pub fn reaches_into(solid: Solid, others: [Solid]) -> Bool {
  // Its middle is usually inside one, which saves a search.
  is_in(others, solid.middle()) or others.any(other => is_gap_under(solid, other, -least_gap))
}

// Whether all of a solid is in the body, even if it's flush with the walls. A body is convex from
// the top of one of its pieces to the next, so a rib is inside if it is there and at its ends.
pub fn is_wholly_inside(solid: Solid, body: [Solid]) -> Bool {
  middle = solid.middle()
  (bottom, top) = (-solid.reach(-vertical), solid.reach(vertical))
  pieces = body.filter(piece => -piece.reach(-vertical) < top and piece.reach(vertical) > bottom)
  seams = pieces.map(piece => piece.reach(vertical))
  is_in(pieces, middle) and solid.all_ribs((one_end, other_end) => {
    (from, to) = (nudged(one_end, middle), nudged(other_end, middle))
    is_in(pieces, from) and is_in(pieces, to) and seams.all(height => {
      on_seam = passing(from, to, height) else return true
      is_in(pieces, on_seam)
    })
  })
}

pub fn is_in(solids: [Solid], point: Point) -> Bool { solids.any(solid => solid.has(point)) }

fn nudged(point: Point, toward: Point) -> Point {
  point + (toward - point).normalize_or_zero().scale(least_gap)
}

// Solids that overlap have a negative gap in every direction.
fn is_gap_under(first: Solid, second: Solid, limit: F64) -> Bool {
  // Every direction points at a face of the cube around the origin. Most pairs are told apart by
  // the middle of a face, which saves searching it.
  faces = [vec3(1.0, 0.0, 0.0), vec3(0.0, 1.0, 0.0), vec3(0.0, 0.0, 1.0)].flat_map(axis => {
    [axis, -axis]
  })

  faces.all(face => gap(first, second, face) < limit)
    and faces.all(face => widest_gap(first, second, face) < limit)
}

// Returns how far `second` begins beyond the end of `first`, times the direction's length.
fn gap(first: Solid, second: Solid, direction: Point) -> F64 {
  -second.reach(-direction) - first.reach(direction)
}

// Returns the widest gap in any direction that points at the face which has this middle.
fn widest_gap(first: Solid, second: Solid, face: Point) -> F64 {
  one_side = vec3(face.y, face.z, face.x)
  other_side = vec3(face.z, face.x, face.y)
  side = Span { from: -1.0, to: 1.0 }

  // The gap is concave on any line.
  side.peak(u => side.peak(v => gap(first, second, face + one_side.scale(u) + other_side.scale(v))))
}
