// Reads runs of metered dips, and fits them to a tank.
import ./correction { Leg, WetLength, empty, gain, held_at }
import ./fields { Fields, Mistake, mistake_on }
import ./marks { Chart }
import ./units { Milliliters, Tenths, liters_text, mm_text }

const max_number = 10_000_000_000

// A leg that's further than this from the shape is used, but with a warning.
pub const doubtful_percent = 5

// Where `full` is on the stick isn't known until the whole description has been read.
pub type Depth = empty | wet(Tenths) | full

// One dip: how deep the liquid was, and what the meter read.
pub data Dip { depth: Depth, meter: Milliliters }

// The dips are in the order that they were taken.
pub data Run { dips: List<Dip>, line_number: Int }

// Where a dip is, on a chart that ends at `overflow`.
spec fn Run.wet_length(self, index: Int, overflow: Tenths) -> WetLength {
  match @dips.get(index)?.depth else :empty {
    :empty => -1
    :wet(length) => length
    :full => overflow
  }
}

// What the meter counted from one dip to a later one.
spec fn Run.counted(self, first: Int, last: Int) -> Int {
  (@dips.get(last)?.meter else 0) - (@dips.get(first)?.meter else 0)
}

// Whether the chart changes by just what the meter counted, from one dip to a later one.
pub spec fn Run.agrees_between(self, chart: [Milliliters], first: Int, last: Int) -> Bool {
  (one, other) = (@wet_length(first, chart.size - 1), @wet_length(last, chart.size - 1))
  gain(chart, min(one, other), max(one, other)) == @counted(first, last)
}

pub spec fn Run.agrees_with(self, chart: [Milliliters]) -> Bool {
  every last in 0..@dips.size {
    every first in 0..last { @agrees_between(chart, first, last) }
  }
}

spec fn Run.goes_one_way(self, overflow: Tenths) -> Bool {
  (every i in 1..@dips.size { @wet_length(i - 1, overflow) < @wet_length(i, overflow) })
    or (every i in 1..@dips.size { @wet_length(i - 1, overflow) > @wet_length(i, overflow) })
}

// Whether this is the leg from the dip before `index` to the one at it.
spec fn Run.has_leg(self, index: Int, leg: Leg, overflow: Tenths) -> Bool {
  (one, other) = (@wet_length(index - 1, overflow), @wet_length(index, overflow))
  leg.from == min(one, other)
    and leg.to == max(one, other)
    and leg.metered == @counted(index - 1, index)
}

pub spec fn Run.is_among(self, legs: [Leg], overflow: Tenths) -> Bool {
  @goes_one_way(overflow) and every i in 1..@dips.size {
    any leg in legs { @has_leg(i, leg, overflow) }
  }
}

// A chart that's right for each leg of a run is right between any two of its dips.
pub proof fn legs_add_up(run: Run, legs: [Leg], chart: [Milliliters]) {
  require run.is_among(legs, chart.size - 1)
  require every leg in legs { gain(chart, leg.from, leg.to) == leg.metered }
  claim run.agrees_with(chart)

  prove every last in 0..run.dips.size {
    every first in 0..last { run.agrees_between(chart, first, last) }
  } by {
    neighbors_add_up(run, chart, first, last)
  }
}

proof fn neighbors_add_up(run: Run, chart: [Milliliters], first: Int, last: Int) {
  require 0 <= first < last < run.dips.size, run.goes_one_way(chart.size - 1)
  require every i in 1..run.dips.size { run.agrees_between(chart, i - 1, i) }
  claim run.agrees_between(chart, first, last)
  claim (run.wet_length(first, chart.size - 1) < run.wet_length(last, chart.size - 1))
    == (run.wet_length(0, chart.size - 1) < run.wet_length(1, chart.size - 1))

  if first + 1 < last { neighbors_add_up(run, chart, first, last - 1) }
}

// Reads the words after `metered`.
pub fn Run.parse(words: [Str], line_number: Int) -> Run {
  given = Fields(words, ["dips"])
  var dips = List<Dip>()
  for written in given.text("dips").split(',') {
    dip = parse_dip(written) else {
      form = "a wet length, empty or full, then a colon and the meter's reading"
      numbers = "Numbers are from 0 to {max_number}, with one decimal at most"
      fail Mistake { message: "the dip \"{written}\" should be {form}. {numbers}" }
    }

    if dips.last() is some(before) {
      if dip.depth is :empty { fail Mistake { message: "empty may only come first" } }
      if dip.meter <= before.meter {
        fail Mistake { message: "the meter has to rise at each dip, and doesn't at {written}" }
      }
    }

    dips.push(dip)
  }

  if dips.size < 2 { fail Mistake { message: "a run needs two or more dips" } }
  Run { dips, line_number }
}

fn parse_dip(text: Str) -> Dip? {
  (length, meter) = text.cut(':')
  depth: Depth = match length {
    "empty" => :empty
    "full" => :full
    else => :wet(try parse_tenths(length))
  }

  Dip { depth, meter: try parse_tenths(try meter) * 100 }
}

// Returns ten times the number.
fn parse_tenths(text: Str) -> Int? {
  (before_point, after_point) = text.cut('.')
  decimal = after_point else "0"
  whole = try before_point.parse_digits(10)
  if decimal.size != 1 or whole > max_number { return none }
  tenths = whole * 10 + try decimal.parse_digits(10)
  if tenths <= max_number * 10 { tenths } else { none }
}

// Returns the legs of all the runs, lowest first. Fails at the first run that doesn't fit the
// shape, or overlaps an earlier one.
pub fn legs_of(runs: [Run], shape: Chart) -> List<Leg> {
  claim if succeeds {
    every run in runs { run.is_among(result, shape.size - 1) }
  }

  claim if runs.is_empty() { succeeds and result.is_empty() }

  // Item i is whether a leg covers the step up to a wet length of i, from the one before it.
  var is_covered = List.filled(shape.size, false), legs = List<Leg>()
  for run in runs {
    for leg in run.legs(shape) {
      for at in leg.from + 1..=leg.to {
        if is_covered[at] {
          fail mistake_on(run.line_number, "this run overlaps an earlier one on the stick")
        }

        is_covered[at] = true
      }

      legs.push(leg)
    }
  }

  legs.sort_by_int(leg => leg.from)
  legs
}

// Returns the run's legs, in the order that they were metered.
fn Run.legs(self, shape: Chart) -> List<Leg> {
  claim if succeeds {
    @goes_one_way(shape.size - 1) and result.size == max(@dips.size - 1, 0)
  }

  claim if succeeds {
    every i in 1..@dips.size { @has_leg(i, result[i - 1], shape.size - 1) }
  }

  overflow = shape.size - 1
  lengths = @dips.map(dip => dip.depth.wet_length(overflow))
  if lengths.first_where(length => length > overflow) is some(length) {
    message =
      "a dip of {wet_length_text(length)} is above the overflow, at {wet_length_text(overflow)}"
    fail mistake_on(@line_number, message)
  }

  all_rise = every i in 1..lengths.size { lengths[i - 1] < lengths[i] }
  all_fall = every i in 1..lengths.size { lengths[i - 1] > lengths[i] }
  if not (all_rise or all_fall) {
    fail mistake_on(@line_number, "the wet lengths have to all rise or all fall")
  }

  var legs = List<Leg>()
  for i in 1..lengths.size {
    (from, to) = (min(lengths[i - 1], lengths[i]), max(lengths[i - 1], lengths[i]))
    metered = @dips[i].meter - @dips[i - 1].meter
    shaped = shape[to] - held_at(shape, from)
    leg = Leg { from, to, metered, shaped, line_number: @line_number }
    if 2 * metered < shaped or metered > 2 * shaped {
      size = if metered < shaped { "under half" } else { "over twice" }
      fail mistake_on(@line_number, "a leg is {size} what the shape gives: from {leg_text(leg)}")
    }

    legs.push(leg)
  }

  legs
}

// Returns the first doubtful leg of each line that has any, in the order of the lines.
pub fn doubtful(legs: [Leg]) -> List<Leg> {
  var found =
    legs.filter(leg => (leg.metered - leg.shaped).abs() * 100 > leg.shaped * doubtful_percent)
  found.sort_by_int(leg => leg.line_number)
  found.dedup_by(leg => leg.line_number)
  found
}

fn Depth.wet_length(self, overflow: Tenths) -> WetLength {
  match self {
    :empty => empty
    :wet(length) => length
    :full => overflow
  }
}

fn wet_length_text(length: WetLength) -> Text {
  if length == empty { "empty" } else { "{mm_text(length)} mm" }
}

// Returns the words that follow "from", wherever a leg is reported.
pub fn leg_text(leg: Leg) -> Text {
  volumes = "the meter gave {liters_text(leg.metered)} and the shape {liters_text(leg.shaped)}"
  "{wet_length_text(leg.from)} to {wet_length_text(leg.to)}, {volumes}"
}
