// Finds the volume below any level, by adding up thin level slices.
import math { pi }
import ./solid { Line, Point, Solid, Span }
import ./tank { Attitude, Tank, tolerance }

const mean_slice_mm = 0.5
const min_slices_per_layer = 16
const cells_per_band = 4
const cell_error = 1e-5  // As a share of the band's area.

// `below` is the volume under the slice, in cubic millimeters.
type Slice { levels: Span, area: F64, below: F64 }

fn Slice.volume_at(self, level: F64) -> F64 {
  @below + @area * (min(level, @levels.to) - @levels.from)
}

pub type Slices { from_bottom: List<Slice> }

// Returns the cubic millimeters of liquid in the tank when its surface is at this level.
pub fn Slices.volume_at(self, level: F64) -> F64 {
  wet = @from_bottom.partition_point(slice => slice.levels.from < level)
  if wet == 0 { 0.0 } else { @from_bottom[wet - 1].volume_at(level) }
}

// Slices the whole tank. A new layer begins wherever a solid begins or ends, so that no slice
// straddles a level face, and even the thinnest solid has slices of its own.
pub fn Slices.of(tank: Tank) -> Slices {
  pieces = tank.spaces.map(solid => Piece(solid, false, tank.attitude))
    + tank.obstructions.map(solid => Piece(solid, true, tank.attitude))
  var from_bottom = List<Slice>(), below = 0.0
  for layer in split_at_ends(pieces.map(piece => piece.levels)) {
    present = pieces.filter(piece => piece.levels.has(layer.middle()))
    if present.all(piece => piece.is_obstruction) { continue }
    needed = (layer.length() / mean_slice_mm).ceil().to_int() else panic("a tank's size is finite")
    count = max(needed, min_slices_per_layer)
    for index in 0..count {
      levels = Span {
        from: slice_edge(layer, index, count),
        to: slice_edge(layer, index + 1, count),
      }

      slice = Slice { levels, area: area_at(present, tank.attitude, levels.middle()), below }
      below = slice.volume_at(levels.to)
      from_bottom.push(slice)
    }
  }

  Slices { from_bottom }
}

// Slices are thinnest at a layer's top and bottom, where a round wall turns fastest.
fn slice_edge(layer: Span, index: Int, count: Int) -> F64 {
  part_way(layer, (1.0 - (pi * F64(index) / F64(count)).cos()) / 2.0)
}

fn part_way(span: Span, share: F64) -> F64 { span.from + span.length() * share }

// Returns the stretches between one end of any span and the next, in order.
fn split_at_ends(spans: [Span]) -> List<Span> {
  var ends = spans.map(span => span.from) + spans.map(span => span.to), parts = List<Span>()
  ends.sort_by(end => end)
  for index in 1..ends.size {
    part = Span { from: ends[index - 1], to: ends[index] }
    if part.length() > tolerance { parts.push(part) }
  }

  parts
}

// A solid, with what's needed to find it in a slice.
type Piece {
  solid: Solid,
  is_obstruction: Bool,
  levels: Span,
  lowest: Point,
  center: Point,
  highest: Point,
  diameter: F64,
}

fn Piece.new(solid: Solid, is_obstruction: Bool, attitude: Attitude) -> Piece {
  points = solid.surface()
  lowest = points.min_by(point => attitude.level(point)) else panic("a solid has a surface")
  highest = points.max_by(point => attitude.level(point)) else panic("a solid has a surface")
  var total = Point.zero(), diameter = 0.0
  for point in points { total += point }
  center = total.scale(1.0 / F64(points.size))
  for point in points { diameter = max(diameter, 2.0 * (point - center).length()) }

  levels = Span { from: attitude.level(lowest), to: attitude.level(highest) }
  Piece { solid, is_obstruction, levels, lowest, center, highest, diameter }
}

// Returns the level line that runs lengthwise at this distance sideways.
fn line_at(attitude: Attitude, level: F64, sideways: F64) -> Line {
  origin = attitude.up.scale(level) + attitude.sideways.scale(sideways)
  Line { origin, direction: attitude.lengthwise }
}

// Returns how far the piece reaches to each side at a level that passes through it.
fn Piece.breadth_at(self, attitude: Attitude, level: F64) -> Span {
  // The solid is convex, so the way from its center to its top or its bottom is inside it.
  center_level = attitude.level(@center)
  extreme = if level < center_level { @lowest } else { @highest }
  share = (level - center_level) / (attitude.level(extreme) - center_level)
  inside = @center.mix(extreme, share).dot(attitude.sideways)

  Span {
    from: @edge_between(attitude, level, inside, inside - 2.0 * @diameter),
    to: @edge_between(attitude, level, inside, inside + 2.0 * @diameter),
  }
}

// Bisects between two distances sideways, of which only the first passes through the piece.
fn Piece.edge_between(self, attitude: Attitude, level: F64, inside: F64, outside: F64) -> F64 {
  var hit = inside, miss = outside
  while (miss - hit).abs() > tolerance / 10.0 {
    middle = (hit + miss) / 2.0
    if @solid.span(line_at(attitude, level, middle)) is none { miss = middle } else { hit = middle }
  }

  (hit + miss) / 2.0
}

// Returns the area of the liquid's surface at a level, given the pieces that it passes through.
// The surface is split into bands at each piece's edges, so its length never jumps within a band.
fn area_at(pieces: [Piece], attitude: Attitude, level: F64) -> F64 {
  breadths = pieces.map(piece => piece.breadth_at(attitude, level))
  var area = 0.0
  for band in split_at_ends(breadths) {
    var nearby = Tank { spaces: [], obstructions: [], attitude }
    for index, piece in pieces {
      if not breadths[index].has(band.middle()) { continue }
      edit solids = if piece.is_obstruction { nearby.obstructions } else { nearby.spaces }
      solids.push(piece.solid)
    }

    area += integrate(band, sideways => {
      nearby.open_spans(line_at(attitude, level, sideways)).sum(span => span.length())
    })
  }

  area
}

type Sample { at: F64, value: F64 }

// Integrates by Simpson's rule, with more samples wherever the function bends or has a corner.
fn integrate(band: Span, f: fn(F64) -> F64) -> F64 {
  // The function may jump at the band's edges, so they're sampled from just inside.
  inner = Span { from: band.from + tolerance / 4.0, to: band.to - tolerance / 4.0 }
  samples = List.filled_by(2 * cells_per_band + 1, index => {
    at = part_way(inner, F64(index) / F64(2 * cells_per_band))
    Sample { at, value: f(at) }
  })

  mean = samples.sum(sample => sample.value) / F64(samples.size)
  allowed_error = cell_error * max(mean, 1.0) * band.length()
  var total = 0.0
  for index in 0..cells_per_band {
    total += refine(
      samples[2 * index],
      samples[2 * index + 1],
      samples[2 * index + 2],
      allowed_error,
      f,
    )
  }

  total * band.length() / inner.length()
}

fn simpson(first: Sample, middle: Sample, last: Sample) -> F64 {
  (last.at - first.at) * (first.value + 4.0 * middle.value + last.value) / 6.0
}

// Halves a cell until that no longer changes its integral by more than the allowed error.
fn refine(
  first: Sample,
  middle: Sample,
  last: Sample,
  allowed_error: F64,
  f: fn(F64) -> F64,
) -> F64 {
  left_at = (first.at + middle.at) / 2.0
  right_at = (middle.at + last.at) / 2.0
  left = Sample { at: left_at, value: f(left_at) }
  right = Sample { at: right_at, value: f(right_at) }
  halves = simpson(first, left, middle) + simpson(middle, right, last)
  change = (halves - simpson(first, middle, last)).abs()
  if change <= allowed_error or last.at - first.at < tolerance { return halves }
  refine(first, left, middle, allowed_error, f) + refine(middle, right, last, allowed_error, f)
}
