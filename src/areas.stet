// Finds the area of the liquid's surface at one level.
import ./curves { Accuracy, integrate }
import ./geometry { Line, Point, center_of }
import ./solid { Solid }
import ./spans { Span, split_at_ends }
import ./tank { Attitude, Tank }

// A solid, with what's needed to find it in a slice.
pub type Piece {
  solid: Solid,
  pub readonly is_obstruction: Bool,
  pub readonly levels: Span,
  lowest: Point,
  center: Point,
  highest: Point,
  diameter: F64,
}

pub fn Piece.new(solid: Solid, is_obstruction: Bool, attitude: Attitude) -> Piece {
  points = solid.surface()
  lowest = points.min_by(point => attitude.level(point)) else panic("a solid has a surface")
  highest = points.max_by(point => attitude.level(point)) else panic("a solid has a surface")
  center = center_of(points)
  var diameter = 0.0
  for point in points { diameter = max(diameter, 2.0 * (point - center).length()) }

  levels = Span { from: attitude.level(lowest), to: attitude.level(highest) }
  Piece { solid, is_obstruction, levels, lowest, center, highest, diameter }
}

// Returns the level line that runs lengthwise at this distance sideways.
fn line_at(attitude: Attitude, level: F64, sideways: F64) -> Line {
  origin = attitude.up.scale(level) + attitude.sideways.scale(sideways)
  Line { origin, direction: attitude.lengthwise }
}

// Returns how far the piece reaches to each side at a level that passes through it.
fn Piece.breadth_at(self, attitude: Attitude, level: F64, resolution: F64) -> Span {
  // The solid is convex, so the way from its center to its top or its bottom is inside it.
  center_level = attitude.level(@center)
  extreme = if level < center_level { @lowest } else { @highest }
  share = (level - center_level) / (attitude.level(extreme) - center_level)
  inside = @center.mix(extreme, share).dot(attitude.sideways)

  Span {
    from: @edge_between(attitude, level, inside, inside - 2.0 * @diameter, resolution),
    to: @edge_between(attitude, level, inside, inside + 2.0 * @diameter, resolution),
  }
}

// Bisects between two distances sideways, of which only the first passes through the piece.
fn Piece.edge_between(
  self,
  attitude: Attitude,
  level: F64,
  inside: F64,
  outside: F64,
  resolution: F64,
) -> F64 {
  var hit = inside, miss = outside
  while (miss - hit).abs() > resolution / 10.0 {
    middle = (hit + miss) / 2.0
    if @solid.span(line_at(attitude, level, middle)) is none { miss = middle } else { hit = middle }
  }

  (hit + miss) / 2.0
}

// Returns the area of the liquid's surface at a level, given the pieces that it passes through.
// The surface is split into bands at each piece's edges, so its length never jumps within a band.
pub fn area_at(pieces: [Piece], attitude: Attitude, level: F64, accuracy: Accuracy) -> F64 {
  breadths = pieces.map(piece => piece.breadth_at(attitude, level, accuracy.resolution))
  var area = 0.0
  for band in split_at_ends(breadths, accuracy.resolution) {
    var nearby = Tank { spaces: [], obstructions: [], attitude }
    for index, piece in pieces {
      if not breadths[index].has(band.middle()) { continue }
      edit solids = if piece.is_obstruction { nearby.obstructions } else { nearby.spaces }
      solids.push(piece.solid)
    }

    area += integrate(band, accuracy, sideways => {
      nearby.open_spans(line_at(attitude, level, sideways)).sum(span => span.length())
    })
  }

  area
}
