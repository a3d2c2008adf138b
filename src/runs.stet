// Reads runs of metered dips, and fits them to a tank.
import ./correction { Leg, Level, empty, held_at }
import ./fields { Fields, Mistake, mistake_on }
import ./marks { Chart, Milliliters, Tenths, liters_text, mm_text }

const max_number = 10_000_000_000

// A leg that's further than this from the shape is used, but with a warning.
pub const doubtful_percent = 5

// Where `full` is on the stick isn't known until the whole description has been read.
pub type Depth = empty | wet(Tenths) | full

// One dip: how deep the liquid was, and what the meter read.
pub data Reading { depth: Depth, meter: Milliliters }

// The readings are in the order that they were taken.
pub data Run { readings: List<Reading>, line_number: Int }

// Reads the words after `metered`.
pub fn Run.parse(words: [Str], line_number: Int) -> Run {
  given = Fields(words, ["dips"])
  var readings = List<Reading>()
  for dip in given.text("dips").split(',') {
    reading = parse_reading(dip) else {
      form = "a wet length, empty or full, then a colon and the meter's reading"
      numbers = "Numbers are from 0 to {max_number}, with one decimal at most"
      fail Mistake { message: "the dip \"{dip}\" should be {form}. {numbers}" }
    }

    if readings.last() is some(before) {
      if reading.depth is :empty { fail Mistake { message: "empty may only come first" } }
      if reading.meter <= before.meter {
        fail Mistake { message: "the meter has to rise at each dip, and doesn't at {dip}" }
      }
    }

    readings.push(reading)
  }

  if readings.size < 2 { fail Mistake { message: "a run needs two or more dips" } }
  Run { readings, line_number }
}

fn parse_reading(dip: Str) -> Reading? {
  (length, meter) = dip.cut(':')
  depth: Depth = match length {
    "empty" => :empty
    "full" => :full
    else => :wet(try parse_tenths(length))
  }

  Reading { depth, meter: try parse_tenths(try meter) * 100 }
}

// Returns ten times the number.
fn parse_tenths(text: Str) -> Int? {
  (before_point, after_point) = text.cut('.')
  decimal = after_point else "0"
  whole = try before_point.parse_digits(10)
  if decimal.size != 1 or whole > max_number { return none }
  tenths = whole * 10 + try decimal.parse_digits(10)
  if tenths <= max_number * 10 { tenths } else { none }
}

// Returns the legs of all the runs, lowest first. Fails at the first run that doesn't fit the
// shape, or overlaps an earlier one.
pub fn legs_of(runs: [Run], shape: Chart) -> List<Leg> {
  // Item i is whether a leg covers the step up to a wet length of i, from the level below it.
  var is_covered = List.filled(shape.size, false), legs = List<Leg>()
  for run in runs {
    for leg in run.legs(shape) {
      for at in leg.from + 1..=leg.to {
        if is_covered[at] {
          fail mistake_on(run.line_number, "this run overlaps an earlier one on the stick")
        }

        is_covered[at] = true
      }

      legs.push(leg)
    }
  }

  legs.sort_by_int(leg => leg.from)
  legs
}

// Returns the run's legs, in the order that they were metered.
fn Run.legs(self, shape: Chart) -> List<Leg> {
  overflow = shape.size - 1
  levels = @readings.map(reading => reading.depth.level(overflow))
  if levels.first_where(level => level > overflow) is some(level) {
    message = "a dip of {level_text(level)} is above the overflow, at {level_text(overflow)}"
    fail mistake_on(@line_number, message)
  }

  all_rise = every i in 1..levels.size { levels[i - 1] < levels[i] }
  all_fall = every i in 1..levels.size { levels[i - 1] > levels[i] }
  if not (all_rise or all_fall) {
    fail mistake_on(@line_number, "the wet lengths have to all rise or all fall")
  }

  var legs = List<Leg>()
  for i in 1..levels.size {
    (from, to) = (min(levels[i - 1], levels[i]), max(levels[i - 1], levels[i]))
    metered = @readings[i].meter - @readings[i - 1].meter
    shaped = shape[to] - held_at(shape, from)
    leg = Leg { from, to, metered, shaped, line_number: @line_number }
    if 2 * metered < shaped or metered > 2 * shaped {
      size = if metered < shaped { "under half" } else { "over twice" }
      fail mistake_on(@line_number, "a leg is {size} what the shape gives: from {leg_text(leg)}")
    }

    legs.push(leg)
  }

  legs
}

// Returns the first doubtful leg of each line that has any, in the order of the lines.
pub fn doubtful(legs: [Leg]) -> List<Leg> {
  var found =
    legs.filter(leg => (leg.metered - leg.shaped).abs() * 100 > leg.shaped * doubtful_percent)
  found.sort_by_int(leg => leg.line_number)
  found.dedup_by(leg => leg.line_number)
  found
}

fn Depth.level(self, overflow: Tenths) -> Level {
  match self {
    :empty => empty
    :wet(length) => length
    :full => overflow
  }
}

fn level_text(level: Level) -> Text {
  if level == empty { "empty" } else { "{mm_text(level)} mm" }
}

// Returns the words that follow "from", wherever a leg is reported.
pub fn leg_text(leg: Leg) -> Text {
  volumes = "the meter gave {liters_text(leg.metered)} and the shape {liters_text(leg.shaped)}"
  "{level_text(leg.from)} to {level_text(leg.to)}, {volumes}"
}
