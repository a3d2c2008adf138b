// Finds the volume below any level, by adding up thin level slices.
import ./areas { Piece, area_at }
import ./curves { Accuracy, Quadratic, Sample, parabola }
import ./geometry { tolerance }
import ./spans { Span, cosine_share, split_at_ends }
import ./tank { Attitude, Tank }

const mean_slice_mm = 0.5
const min_slices_per_layer = 16

// Ordinary slices are good to 0.01%, or to 0.02% in a box that's rolled by 45 degrees. Fine ones
// are good to a fraction of a milliliter.
pub type Grade = ordinary | fine

const fine_error = 5.0  // In cubic millimeters, for each fine slice or cell.
const fine_resolution = tolerance / 1000.0

// A layer is first cut about this thin, so that fine slices don't miss where two solids cross.
const mean_stretch_mm = 16.0
const max_stretches_per_layer = 64

const even_cells: List<F64> = [0.0, 0.125, 0.25, 0.375, 0.5, 0.625, 0.75, 0.875, 1.0]

// Round measurements can put two corners where, in even cells, each hides the other's error.
const uneven_cells: List<F64> = [0.0, 0.1093, 0.2186, 0.3527, 0.4868, 0.6071, 0.7274, 0.8637, 1.0]

// `area` is by the height above the slice's bottom. `below` is the volume under the slice, in cubic
// millimeters.
type Slice { levels: Span, area: Quadratic, below: F64 }

fn Slice.volume_at(self, level: F64) -> F64 {
  @below + @area.integral(min(level, @levels.to) - @levels.from)
}

pub type Slices { from_bottom: List<Slice> }

// Returns the cubic millimeters of liquid in the tank when its surface is at this level.
pub fn Slices.volume_at(self, level: F64) -> F64 {
  wet = @from_bottom.partition_point(slice => slice.levels.from < level)
  if wet == 0 { 0.0 } else { @from_bottom[wet - 1].volume_at(level) }
}

// Slices the whole tank. A new layer begins wherever a solid begins or ends, so that no slice
// straddles a level face, and even the thinnest solid has slices of its own.
pub fn Slices.of(tank: Tank, grade: Grade = :ordinary) -> Slices {
  pieces = tank.spaces.map(solid => Piece(solid, false, tank.attitude))
    + tank.obstructions.map(solid => Piece(solid, true, tank.attitude))
  var slices = Slices { from_bottom: [] }
  for layer in split_at_ends(pieces.map(piece => piece.levels), tolerance) {
    present = pieces.filter(piece => piece.levels.has(layer.middle()))
    if present.all(piece => piece.is_obstruction) { continue }
    match grade {
      :ordinary => slices.add_ordinary(layer, present, tank.attitude)
      :fine => slices.add_fine(layer, present, tank.attitude)
    }
  }

  slices
}

fn Slices.add(edit self, levels: Span, area: Quadratic) {
  below = if @from_bottom.last() is some(last) { last.volume_at(last.levels.to) } else { 0.0 }
  @from_bottom.push(Slice { levels, area, below })
}

// An ordinary slice has the area at its middle all the way through.
fn Slices.add_ordinary(edit self, layer: Span, pieces: [Piece], attitude: Attitude) {
  accuracy = Accuracy { resolution: tolerance, max_cell_error: F64.infinity(), shares: even_cells }
  count = max(parts_in(layer, mean_slice_mm), min_slices_per_layer)
  for index in 0..count {
    levels = slice_of(layer, index, count)
    area = area_at(pieces, attitude, levels.middle(), accuracy)
    @add(levels, Quadratic { constant: area, linear: 0.0, square: 0.0 })
  }
}

// A fine slice's area follows a parabola, and the slice is as thin as that needs to fit.
fn Slices.add_fine(edit self, layer: Span, pieces: [Piece], attitude: Attitude) {
  accuracy = Accuracy {
    resolution: fine_resolution,
    max_cell_error: fine_error / layer.length(),
    shares: uneven_cells,
  }

  count = min(parts_in(layer, mean_stretch_mm), max_stretches_per_layer)
  for index in 0..count {
    @follow(slice_of(layer, index, count), level => {
      // The area may jump at the layer's ends, so they're sampled from just inside.
      inside = level.clamp(layer.from + fine_resolution, layer.to - fine_resolution)
      Sample { at: level, value: area_at(pieces, attitude, inside, accuracy) }
    })
  }
}

// Halves each stretch until its parabola also fits the samples a quarter of the way from each end.
fn Slices.follow(edit self, levels: Span, sample_at: fn(F64) -> Sample) {
  var stretches: List<(Sample, Sample, Sample)> = [
    (sample_at(levels.from), sample_at(levels.middle()), sample_at(levels.to)),
  ]
  while stretches.pop() is some((bottom, middle, top)) {
    lower = sample_at((bottom.at + middle.at) / 2.0)
    upper = sample_at((middle.at + top.at) / 2.0)
    area = parabola(bottom, middle, top)
    misfit = [lower, upper].sum(sample => (area.at(sample.at - bottom.at) - sample.value).abs())
    height = top.at - bottom.at
    if misfit * height <= fine_error or height < fine_resolution {
      @add(Span { from: bottom.at, to: middle.at }, parabola(bottom, lower, middle))
      @add(Span { from: middle.at, to: top.at }, parabola(middle, upper, top))
    } else {
      stretches.push((middle, upper, top))
      stretches.push((bottom, lower, middle))
    }
  }
}

fn parts_in(layer: Span, height: F64) -> Int {
  (layer.length() / height).ceil().to_int() else panic("a tank's size is finite")
}

// Slices are thinnest at a layer's top and bottom, where a round wall turns fastest.
fn slice_of(layer: Span, index: Int, count: Int) -> Span {
  Span { from: layer.at(cosine_share(index, count)), to: layer.at(cosine_share(index + 1, count)) }
}
