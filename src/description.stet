// Reads the text that describes a tank. README.md gives the format.
import ./bodies { Station }
import ./contact
import ./fields { Fields, Mistake, is_apart, mistake_on }
import ./geometry { Point }
import ./opening { Hole, Opening }
import ./runs { Run }
import ./solid { Solid }
import ./stick { Aim }
import ./tank { Attitude, Tank, tilted }

pub data Description {
  name: Text,
  tank: Tank,
  opening: Opening,
  overflow_pipe: OverflowPipe?,
  aim: Aim,
  runs: List<Run>,
}

// `at` is where the liquid starts to run away down the pipe. Only its level matters.
pub data OverflowPipe { at: Point, line_number: Int }

pub table Keyword | may_repeat: Bool {
  name            | false
  body            | false
  extra           | true
  obstruction     | true
  tilt            | false
  opening         | false
  overflow        | false
  stick           | false
  metered         | true
}

// Fails with the first Mistake, whose message begins with its line number if it has one.
pub fn parse(text: Str) -> Description {
  var draft = Draft {}
  for index, line in text.trim_prefix("\u{feff}").lines() {
    draft.add(line, index + 1) catch Mistake { message } { fail mistake_on(index + 1, message) }
  }

  if not draft.seen.has(:body) { fail Mistake { message: "there's no body line" } }
  opening = draft.opening else fail Mistake { message: "there's no opening line" }
  if first_stray(draft.body, draft.extras) is some(line_number) {
    fail mistake_on(line_number, "this extra doesn't touch the tank, so no liquid could reach it")
  }

  if draft.extras.first_where(extra => contact.is_wholly_inside(extra.solid, draft.body))
      is some(lost) {
    fail mistake_on(lost.line_number, "this extra is wholly inside the body, so it adds no room")
  }

  spaces = draft.body + draft.extras.map(extra => extra.solid)
  obstructions = draft.obstructions.map(obstruction => obstruction.solid)
  tank = Tank { spaces, obstructions, attitude: draft.attitude }
  if first_outside(tank, opening, draft.obstructions) is some(line_number) {
    fail mistake_on(line_number, "this obstruction doesn't reach into the tank")
  }

  Description {
    name: draft.name,
    tank,
    opening,
    overflow_pipe: draft.overflow_pipe,
    aim: draft.aim,
    runs: draft.runs,
  }
}

// An extra or an obstruction, and the line that it's on.
type Listed { solid: Solid, line_number: Int }

// Returns the line of the first extra that isn't joined to the body, directly or through others.
fn first_stray(body: [Solid], extras: [Listed]) -> Int? {
  var to_follow = copy body, strays = copy extras
  while to_follow.pop() is some(joined) {
    var still_apart = List<Listed>()
    for extra in strays {
      if contact.touches(joined, extra.solid) {
        to_follow.push(extra.solid)
      } else {
        still_apart.push(extra)
      }
    }

    strays = still_apart
  }

  strays.first()?.line_number
}

// Returns the line of the first obstruction that doesn't reach into the body, an extra or the neck.
fn first_outside(tank: Tank, opening: Opening, obstructions: [Listed]) -> Int? {
  if obstructions.is_empty() { return none }
  hole = Hole.of(tank, opening) catch problem { fail Mistake { message: problem.message } }
  room = hole.tank().spaces
  obstructions.first_where(listed => not contact.reaches_into(listed.solid, room))?.line_number
}

// What the lines so far have said.
type Draft {
  seen: List<Keyword> = [],
  name: Text = "Tank",
  body: List<Solid> = [],
  extras: List<Listed> = [],
  obstructions: List<Listed> = [],
  attitude: Attitude = tilted(0.0, 0.0),
  opening: Opening? = none,
  overflow_pipe: OverflowPipe? = none,
  aim: Aim = :plumb,
  runs: List<Run> = [],
}

fn Draft.add(edit self, line: Str, line_number: Int) {
  words = line.cut('#').0.words().list()
  first = words.first() else return
  keyword = Keyword.from_name(first) else {
    known = Keyword.all.map(each_one => each_one.name).join(", ")
    fail Mistake { message: "\"{first}\" isn't one of {known}" }
  }

  if @seen.has(keyword) and not keyword.may_repeat {
    fail Mistake { message: "there's already a line for {first}" }
  }

  @seen.push_unique(keyword)
  rest = words[1..]
  match keyword {
    :name => @name = parse_name(line)
    :body => @body = parse_body(rest)
    :extra => @extras.push(Listed { solid: parse_solid(rest), line_number })
    :obstruction => @obstructions.push(Listed { solid: parse_solid(rest), line_number })
    :tilt => @attitude = parse_tilt(rest)
    :opening => @opening = parse_opening(rest)
    :overflow => @overflow_pipe = OverflowPipe { at: Fields(rest, ["at"]).point("at"), line_number }
    :stick => @aim = parse_aim(rest)
    :metered => @runs.push(Run.parse(rest, line_number))
  }
}

// A name is all the rest of its line, so that it can be "Tank #2".
fn parse_name(line: Str) -> Text {
  name = line.words().list()[1..].join(" ")
  if name.is_empty() { fail Mistake { message: "the name is missing" } }
  if name.chars.any(char => char.is_unsafe_to_print()) {
    fail Mistake { message: "the name has a character that can't be printed" }
  }

  name
}

fn parse_body(words: [Str]) -> List<Solid> {
  match words {
    ["cylinder", ..] => {
      given = Fields(words[1..], ["length", "diameter", "ends", "drain-end", "far-end"])
      parse_lying(given, given.size("diameter"), given.size("diameter"))
    }
    ["oval", ..] => {
      given = Fields(words[1..], ["length", "width", "height", "ends", "drain-end", "far-end"])
      parse_lying(given, given.size("width"), given.size("height"))
    }
    ["box", ..] => {
      given = Fields(words[1..], ["length", "width", "height"])
      bodies.trough(given.size("length"), straight_walls(given.size("width"), given.size("height")))
    }
    ["trough", ..] => {
      given = Fields(words[1..], ["length", "widths"])
      bodies.trough(given.size("length"), given.stations("widths", may_be_pointed: true))
    }
    ["upright", ..] => {
      given = Fields(words[1..], ["height", "diameter", "bottom", "top"])
      parse_upright(given, straight_walls(given.size("diameter"), given.size("height")))
    }
    ["barrel", ..] => {
      given = Fields(words[1..], ["diameters", "bottom", "top"])
      parse_upright(given, given.stations("diameters", may_be_pointed: false))
    }
    else => fail Mistake { message: "expected cylinder, oval, box, trough, upright or barrel" }
  }
}

fn straight_walls(width: F64, height: F64) -> List<Station> {
  [Station { height: 0.0, width }, Station { height, width }]
}

fn parse_lying(given: Fields, width: F64, height: F64) -> List<Solid> {
  if given.has("ends") and (given.has("drain-end") or given.has("far-end")) {
    fail Mistake { message: "ends can't be given along with drain-end or far-end" }
  }

  both = given.end("ends", height)
  drain_end = given.end("drain-end", height) else both
  far_end = given.end("far-end", height) else both
  bodies.lying(given.size("length"), width, height, drain_end, far_end)
}

fn parse_upright(given: Fields, stations: [Station]) -> List<Solid> {
  bottom = given.end("bottom", stations[0].width)
  top = given.end("top", stations[stations.size - 1].width)
  bodies.upright(stations, bottom, top)
}

fn parse_solid(words: [Str]) -> Solid {
  match words {
    ["box", ..] => {
      given = Fields(words[1..], ["from", "to"])
      (from, to) = (given.point("from"), given.point("to"))
      extent = (to - from).abs()
      if not [extent.x, extent.y, extent.z].all(is_apart) {
        fail Mistake { message: "a box's corners have to differ along, across and up" }
      }

      solid.box(from, to)
    }
    ["pipe", ..] => {
      given = Fields(words[1..], ["from", "to", "diameter", "to-diameter"])
      (from, to) = (given.point("from"), given.point("to"))
      if not is_apart((to - from).length()) {
        fail Mistake { message: "a pipe's ends have to be apart" }
      }

      diameter = given.size("diameter")
      to_diameter = if given.has("to-diameter") {
        given.size_or_zero("to-diameter")
      } else {
        diameter
      }

      solid.pipe(from, to, diameter, to_diameter)
    }
    ["ball", ..] => {
      given = Fields(words[1..], ["center", "diameter"])
      solid.ball(given.point("center"), given.size("diameter"))
    }
    else => fail Mistake { message: "expected box, pipe or ball" }
  }
}

fn parse_tilt(words: [Str]) -> Attitude {
  if words.is_empty() {
    fail Mistake { message: "expected toward-drain or to-right" }
  }

  given = Fields(words, ["toward-drain", "to-right"])
  toward_drain = if given.has("toward-drain") { given.slope("toward-drain") } else { 0.0 }
  to_right = if given.has("to-right") { given.slope("to-right") } else { 0.0 }
  tilted(toward_drain, to_right)
}

fn parse_opening(words: [Str]) -> Opening {
  given = Fields(words, ["along", "across", "diameter", "neck"])
  Opening {
    along: given.position("along"),
    across: if given.has("across") { given.position("across") } else { 0.0 },
    diameter: given.size("diameter"),
    neck: if given.has("neck") { given.size_or_zero("neck") } else { 0.0 },
  }
}

fn parse_aim(words: [Str]) -> Aim {
  if words is [word] and Aim.from_name(word) is some(aim) { return aim }
  fail Mistake { message: "expected plumb or square" }
}
