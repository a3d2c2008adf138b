// Reads the `name=value` words on one line of a description, and checks each value's range.
import vectors { vec3 }
import ./bodies { End, EndShape, Station }
import ./geometry { Point }

// What's wrong with a description, in words for whoever wrote it.
pub data Mistake { message: Text }

pub fn mistake_on(line_number: Int, message: Str) -> Mistake {
  Mistake { message: "line {line_number}: {message}" }
}

// These keep the arithmetic accurate, and the number of slices within reach.
const min_size_mm = 0.1
const max_size_mm = 100_000.0

// A difference of two numbers may be rounded to just under the smallest size.
pub fn is_apart(distance: F64) -> Bool { distance >= min_size_mm / 2.0 }

// A tank that's tilted further is described as standing the other way.
const max_tilt_degrees = 45.0

pub type Fields { values: Map<Text, Text> }

// Any name but those allowed is a mistake, so that a misspelled one is never ignored.
pub fn Fields.new(words: [Str], allowed: [Str]) -> Fields {
  var values = Map<Text, Text>()
  for word in words {
    (name, some(value)) = word.cut('=')
      else fail Mistake { message: "expected name=value with no spaces, but found \"{word}\"" }

    if not allowed.has(name) {
      fail Mistake { message: "\"{name}\" isn't one of {allowed.join(", ")}" }
    }

    if values.has(name) { fail Mistake { message: "{name} is given twice" } }
    values[name] = value
  }

  Fields { values }
}

pub fn Fields.has(self, name: Str) -> Bool { @values.has(name) }

pub fn Fields.text(self, name: Str) -> Str {
  @values.get(name) else fail Mistake { message: "{name} is missing" }
}

// Returns the field as `parse` reads it. `expected` says what that accepts.
fn Fields.read<T: Owned>(self, name: Str, expected: Str, parse: fn(Str) -> T?) -> T {
  text = @text(name)
  parse(text) else fail Mistake { message: "{name}={text} should be {expected}" }
}

fn number_in(text: Str, low: F64, high: F64) -> F64? {
  number = try text.to_float()
  if low <= number <= high { number } else { none }
}

fn parse_size(text: Str) -> F64? { number_in(text, min_size_mm, max_size_mm) }

fn parse_size_or_zero(text: Str) -> F64? { number_in(text, 0.0, 0.0) else parse_size(text) }

fn parse_position(text: Str) -> F64? { number_in(text, -max_size_mm, max_size_mm) }

pub fn Fields.size(self, name: Str) -> F64 {
  @read(name, "from {min_size_mm} to {max_size_mm} mm", parse_size)
}

pub fn Fields.size_or_zero(self, name: Str) -> F64 {
  @read(name, "0, or from {min_size_mm} to {max_size_mm} mm", parse_size_or_zero)
}

pub fn Fields.position(self, name: Str) -> F64 {
  @read(name, "from -{max_size_mm} to {max_size_mm} mm", parse_position)
}

pub fn Fields.point(self, name: Str) -> Point {
  @read(name, "along,across,up, each from -{max_size_mm} to {max_size_mm} mm", text => {
    [x, y, z] = text.split(',').list() else return none
    vec3(try parse_position(x), try parse_position(y), try parse_position(z))
  })
}

// Returns degrees. A slope is written in degrees, or as a fall over a level distance.
pub fn Fields.slope(self, name: Str) -> F64 {
  expected =
    "degrees or fall/distance, such as 2 or 35/1000, and {max_tilt_degrees} degrees at most"
  @read(name, expected, text => {
    (first, second) = text.cut('/')
    distance = second else return number_in(first, -max_tilt_degrees, max_tilt_degrees)
    degrees = (try parse_position(first)).atan2(try parse_size(distance)).to_degrees()
    if degrees.abs() <= max_tilt_degrees { degrees } else { none }
  })
}

// Returns the end for a body of this diameter, or none if it's flat or isn't given.
pub fn Fields.end(self, name: Str, diameter: F64) -> End? {
  if not @has(name) or @values[name] == "flat" { return none }
  end = @read(name, "flat, or dome, ellipsoid or cone with its depth, such as dome:250", text => {
    (shape, depth) = text.cut(':')
    End { shape: try EndShape.from_name(shape), depth: try parse_size(try depth) }
  })

  if not end.fits(diameter) {
    fail Mistake { message: "{name} is deeper than half a sphere; use ellipsoid:{end.depth}" }
  }

  end
}

// Returns two or more stations. If `may_be_pointed`, the first may have no width.
pub fn Fields.stations(self, name: Str, may_be_pointed: Bool) -> List<Station> {
  expected = "height:size pairs that rise from 0, such as 0:400,300:900,1000:900"
  @read(name, expected, text => {
    var stations = List<Station>()
    for pair in text.split(',') {
      (height, width) = pair.cut(':')
      station = Station {
        height: try parse_size_or_zero(height),
        width: try parse_size_or_zero(try width),
      }

      is_valid = if stations.last() is some(below) {
        is_apart(station.height - below.height) and station.width > 0.0
      } else {
        station.height == 0.0 and (may_be_pointed or station.width > 0.0)
      }

      if not is_valid { return none }
      stations.push(station)
    }

    if stations.size >= 2 { stations } else { none }
  })
}
