// Reads runs of metered dips, and fits them to a tank.
import ./fields { Fields, Mistake }
import ./marks { Milliliters, Tenths }

const max_number = 10_000_000_000

// Where `full` is on the stick isn't known until the whole description has been read.
pub type Depth = empty | wet(Tenths) | full

// One dip: how deep the liquid was, and what the meter read.
pub data Reading { depth: Depth, meter: Milliliters }

// The readings are in the order that they were taken.
pub data Run { readings: List<Reading>, line_number: Int }

// Reads the words after `metered`.
pub fn Run.parse(words: [Str], line_number: Int) -> Run {
  given = Fields(words, ["dips"])
  var readings = List<Reading>()
  for dip in given.text("dips").split(',') {
    reading = parse_reading(dip) else {
      form = "a wet length, empty or full, then a colon and the meter's reading"
      numbers = "Numbers are from 0 to {max_number}, with one decimal at most"
      fail Mistake { message: "the dip \"{dip}\" should be {form}. {numbers}" }
    }

    if readings.last() is some(before) {
      if reading.depth is :empty { fail Mistake { message: "empty may only come first" } }
      if reading.meter <= before.meter {
        fail Mistake { message: "the meter has to rise at each dip, and doesn't at {dip}" }
      }
    }

    readings.push(reading)
  }

  if readings.size < 2 { fail Mistake { message: "a run needs two or more dips" } }
  Run { readings, line_number }
}

fn parse_reading(dip: Str) -> Reading? {
  (length, meter) = dip.cut(':')
  depth: Depth = match length {
    "empty" => :empty
    "full" => :full
    else => :wet(try parse_tenths(length))
  }

  Reading { depth, meter: try parse_tenths(try meter) * 100 }
}

// Returns ten times the number.
fn parse_tenths(text: Str) -> Int? {
  (before_point, after_point) = text.cut('.')
  decimal = after_point else "0"
  whole = try before_point.parse_digits(10)
  if decimal.size != 1 or whole > max_number { return none }
  tenths = whole * 10 + try decimal.parse_digits(10)
  if tenths <= max_number * 10 { tenths } else { none }
}
