// Ranges of numbers, and how to narrow, divide and search them.
import math { pi }

// A stretch of a line, or any other range of numbers.
pub data Span { from: F64, to: F64 }

pub fn Span.length(self) -> F64 { @to - @from }

pub fn Span.middle(self) -> F64 { (@from + @to) / 2.0 }

// Returns the value that's this share of the way through the span.
pub fn Span.at(self, share: F64) -> F64 { @from + @length() * share }

pub fn Span.has(self, value: F64) -> Bool { @from <= value <= @to }

// Each round leaves two thirds of the range, so this is enough for the largest solids.
const search_rounds = 50

// Returns the highest value that a concave function has in the span.
pub fn Span.peak(self, f: fn(F64) -> F64) -> F64 {
  var low = @from, high = @to
  for _ in 0..search_rounds {
    third = (high - low) / 3.0
    if f(low + third) < f(high - third) { low += third } else { high -= third }
  }

  f((low + high) / 2.0)
}

// Narrows a span to where `start + rate * distance` is at most `limit`.
pub fn Span.where_at_most(self, start: F64, rate: F64, limit: F64) -> Span? {
  if rate == 0.0 {
    return if start <= limit { self } else { none }
  }

  crossing = (limit - start) / rate
  narrowed = if rate > 0.0 {
    Span { from: @from, to: min(@to, crossing) }
  } else {
    Span { from: max(@from, crossing), to: @to }
  }

  if narrowed.from < narrowed.to { narrowed } else { none }
}

// Narrows a span to where `start + rate * distance` is in `range`.
pub fn Span.where_within(self, start: F64, rate: F64, range: Span) -> Span? {
  below_top = try @where_at_most(start, rate, range.to)
  below_top.where_at_most(-start, -rate, -range.from)
}

// Returns the stretches between one end of any span and the next, in order.
pub fn split_at_ends(spans: [Span], resolution: F64) -> List<Span> {
  var ends = spans.map(span => span.from) + spans.map(span => span.to), parts = List<Span>()
  ends.sort_by(end => end)
  for index in 1..ends.size {
    part = Span { from: ends[index - 1], to: ends[index] }
    if part.length() > resolution { parts.push(part) }
  }

  parts
}

// Returns how far through a span a division is, if there are `parts` that are thinnest at its ends.
pub fn cosine_share(index: Int, parts: Int) -> F64 {
  (1.0 - (pi * F64(index) / F64(parts)).cos()) / 2.0
}
