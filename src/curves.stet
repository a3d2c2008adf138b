// Quadratics, and the area under any function that can be sampled.
import ./geometry { tolerance }
import ./spans { Span }

// The polynomial `constant + linear * t + square * t * t`.
pub data Quadratic { constant: F64, linear: F64, square: F64 }

pub fn Quadratic.at(self, t: F64) -> F64 { @constant + t * (@linear + t * @square) }

// Returns the integral from 0 to t.
pub fn Quadratic.integral(self, t: F64) -> F64 {
  t * (@constant + t * (@linear / 2.0 + t * @square / 3.0))
}

// Returns where the sign changes, in order. Those that don't exist are infinite or not a number.
pub fn Quadratic.roots(self) -> (F64, F64) {
  // This form stays accurate when `square` is at or near zero, as it is for a line along a pipe.
  root = (@linear * @linear - 4.0 * @square * @constant).sqrt()
  half_sum = -(@linear + root.copysign(@linear)) / 2.0
  first = half_sum / @square
  second = @constant / half_sum
  if second < first { (second, first) } else { (first, second) }
}

pub data Sample { at: F64, value: F64 }

// Returns the parabola through evenly spaced samples, by the distance from the first. If it would
// sag so far that it might go below 0, it's held up, since the volume would then fall.
pub fn parabola(first: Sample, middle: Sample, last: Sample) -> Quadratic {
  // As in a Bézier curve.
  control = max(2.0 * middle.value - (first.value + last.value) / 2.0, 0.0)
  length = last.at - first.at
  Quadratic {
    constant: first.value,
    linear: 2.0 * (control - first.value) / length,
    square: (first.value - 2.0 * control + last.value) / (length * length),
  }
}

const cell_error = 1e-5  // As a share of the band's area.

// A band's edges are known to within `resolution`, and each of its cells is integrated to
// `max_cell_error`. `shares` are how far across the band the ends and middles of its cells are.
pub data Accuracy { resolution: F64, max_cell_error: F64, shares: List<F64> }

// Integrates by Simpson's rule, with more samples wherever the function bends or has a corner.
pub fn integrate(band: Span, accuracy: Accuracy, f: fn(F64) -> F64) -> F64 {
  // The function may jump at the band's edges, so they're sampled from just inside.
  margin = accuracy.resolution / 4.0
  inner = Span { from: band.from + margin, to: band.to - margin }
  samples = accuracy.shares.map(share => {
    at = inner.at(share)
    Sample { at, value: f(at) }
  })

  mean = samples.sum(sample => sample.value) / F64(samples.size)
  allowed_error = min(cell_error * max(mean, 1.0) * band.length(), accuracy.max_cell_error)
  var total = 0.0
  for index in 0..samples.size / 2 {
    total += refine(
      samples[2 * index],
      samples[2 * index + 1],
      samples[2 * index + 2],
      allowed_error,
      f,
    )
  }

  total * band.length() / inner.length()
}

fn simpson(first: Sample, middle: Sample, last: Sample) -> F64 {
  (last.at - first.at) * (first.value + 4.0 * middle.value + last.value) / 6.0
}

// Halves a cell until that no longer changes its integral by more than the allowed error.
fn refine(
  first: Sample,
  middle: Sample,
  last: Sample,
  allowed_error: F64,
  f: fn(F64) -> F64,
) -> F64 {
  left_at = (first.at + middle.at) / 2.0
  right_at = (middle.at + last.at) / 2.0
  left = Sample { at: left_at, value: f(left_at) }
  right = Sample { at: right_at, value: f(right_at) }
  halves = simpson(first, left, middle) + simpson(middle, right, last)
  change = (halves - simpson(first, middle, last)).abs()
  if change <= allowed_error or last.at - first.at < tolerance { return halves }
  refine(first, left, middle, allowed_error, f) + refine(middle, right, last, allowed_error, f)
}
