import vectors { vec3 }
import ./bodies { End }
import ./geometry { Line }
import ./model { Offset, Place, Sample }
import ./runs { Dip }
import ./solid

const opening_line = "opening along=0 diameter=50\n"

fn body(words: Str) -> List<Solid> { parse("{opening_line}body {words}").tank.spaces }

fn mistake(text: Str) -> Text {
  _ = parse(text) catch Mistake { message } { return message }
  "accepted"
}

test "a description with every kind of line" {
  found = parse("""
    # The tank behind the shed
    name   Tank #2

    body   cylinder length=2400 diameter=1200  # measured inside
    tilt   toward-drain=2 to-right=-1
    extra  box from=0,-100,-50 to=200,100,50
    obstruction ball center=900,0,300 diameter=150
    obstruction pipe from=0,0,200 to=800,0,200 diameter=90 to-diameter=40
    opening along=1800 across=-20 diameter=450 neck=80
    stick  square
    metered dips=empty:0,full:2700  # in March
    overflow at=2400,-10,1000
    """)

  sump = solid.box(vec3(0.0, -100.0, -50.0), vec3(200.0, 100.0, 50.0))
  tank = Tank {
    spaces: bodies.lying(2400.0, 1200.0, 1200.0, none, none) + [sump],
    obstructions: [
      solid.ball(vec3(900.0, 0.0, 300.0), 150.0),
      solid.pipe(vec3(0.0, 0.0, 200.0), vec3(800.0, 0.0, 200.0), 90.0, 40.0),
    ],
    attitude: tilted(2.0, -1.0),
  }

  opening = Opening { along: 1800.0, across: -20.0, diameter: 450.0, neck: 80.0 }
  dips = [Dip { depth: :empty, meter: 0 }, Dip { depth: :full, meter: 2_700_000 }]
  run = Run { dips: copy dips[..], line_number: 11 }
  overflow_pipe = OverflowPipe { at: vec3(2400.0, -10.0, 1000.0), line_number: 12 }
  expect found
    == Description { name: "Tank #2", tank, opening, overflow_pipe, aim: :square, runs: [run] }
}

test "a tank is level and its stick is plumb, unless it says otherwise" {
  found = parse("\u{feff}body box length=1 width=2 height=3\r\n{opening_line}")
  expect found.tank.attitude == tilted(0.0, 0.0) and found.aim == :plumb
  expect found.opening == Opening { along: 0.0, across: 0.0, diameter: 50.0, neck: 0.0 }
}

test "each body gets its own sizes and ends" {
  dome = End { shape: :dome, depth: 1.0 }
  cone = End { shape: :cone, depth: 2.0 }
  expect body("cylinder length=9 diameter=4 ends=dome:1") == bodies.lying(9.0, 4.0, 4.0, dome, dome)
  expect body("oval length=9 width=5 height=4 drain-end=cone:2 far-end=dome:1")
    == bodies.lying(9.0, 5.0, 4.0, cone, dome)
  expect body("box length=9 width=5 height=4") == body("trough length=9 widths=0:5,4:5")
  expect body("upright height=9 diameter=4 top=dome:1")
    == body("barrel diameters=0:4,9:4 top=dome:1")

  stations = [Station { height: 0.0, width: 4.0 }, Station { height: 9.0, width: 6.0 }]
  expect body("trough length=7 widths=0:4,9:6") == bodies.trough(7.0, stations)
  expect body("barrel diameters=0:4,9:6 bottom=cone:2 top=dome:1")
    == bodies.upright(stations, cone, dome)
}

test "a mistake is reported with its line" {
  expect mistake("") == "there's no body line"
  expect mistake("body box length=1 width=1 height=1") == "there's no opening line"
  expect mistake("\n# note\nbody egg")
    == "line 3: expected cylinder, oval, box, trough, upright or barrel"
  expect mistake("tilt toward-drain=1\ntilt to-right=1")
    == "line 2: there's already a line for tilt"
  expect mistake("tlit 2").starts_with("line 1: \"tlit\" isn't one of name, body")
}

test "a line that makes no sense is refused" {
  line = each(
    "name",
    "name a\u{1b}b",
    "tilt",
    "tilt 2",
    "stick",
    "stick plumb square",
    "opening along=5",
    "overflow",
    "overflow 850",
    "overflow at=850",
    "overflow at=0,850",
    "overflow at=0,0,850,0",
    "overflow at=0,0,850 at=0,0,800",
    "overflow at=0,0,850 diameter=50",
    "body box length=1 width=1 height=1 ends=dome:1",
    "body cylinder length=9 diameter=4 ends=dome:1 far-end=flat",
    "obstruction box from=0,0,0 to=5,0,5",
    "obstruction pipe from=1,2,3 to=1,2,3 diameter=5",
    "extra",
  )

  expect mistake(line).starts_with("line 1: ")
}

// These have every shape and field, and every keyword but `name` and `metered` (see runs.tests).
const every_line: List<Text> = [
  "body cylinder length=90 diameter=40 ends=dome:10",
  "body cylinder length=90 diameter=40 drain-end=cone:10 far-end=flat",
  "body oval length=90 width=50 height=40 ends=ellipsoid:10",
  "body oval length=90 width=50 height=40 drain-end=flat far-end=dome:10",
  "body box length=90 width=50 height=40",
  "body trough length=90 widths=0:40,30:50,60:70",
  "body upright height=90 diameter=40 bottom=cone:10 top=dome:12",
  "body barrel diameters=0:40,30:50,60:70 bottom=dome:10 top=cone:12",
  "extra box from=1,2,3 to=40,50,60",
  "extra ball center=1,2,3 diameter=40",
  "obstruction pipe from=1,2,3 to=40,50,60 diameter=20 to-diameter=10",
  "tilt toward-drain=2 to-right=3/100",
  "opening along=10 across=5 diameter=20 neck=30",
  "overflow at=1,2,3",
  "stick square",
]

// Returns a whole description that begins with the line, which is a change to `original`.
fn completed(line: Str, original: Str) -> Text {
  others = ["body upright height=9 diameter=90\n", opening_line]
  "{line}\n{others.filter(other => other.cut(' ').0 != original.cut(' ').0).join("")}"
}

// Returns the line with each word or number changed in turn. `is_part` says what they're made of.
fn with_each_changed(line: Str, is_part: fn(u8) -> Bool, change: fn(Str) -> Text) -> List<Text> {
  var changed = List<Text>(), from = 0
  for run in line.bytes.chunks_by(byte => is_part(byte)) {
    to = from + run.size
    if is_part(run[0]) {
      changed.push("{line[..from]}{change(line[from..to])}{line[to..]}")
    }

    from = to
  }

  changed
}

test "any word that's misspelled is refused" {
  line = each(every_line)
  expect mistake(completed(line, line)) == "accepted"
  longer = with_each_changed(line, byte => byte.is_letter(), word => "{word}x")
  shorter = with_each_changed(line, byte => byte.is_letter(), word => word[..word.size - 1])
  for changed in longer + shorter + ["{line} x", "{line} x=1"] {
    expect mistake(completed(changed, line)).starts_with("line 1: ")
  }
}

test "any number that's impossible is refused, with the field that it's in" {
  (line, wrong) = (each(every_line), each("", "nan", "inf", "1e999", "100001", "-100001", "5mm"))
  for changed in with_each_changed(line, byte => byte.is_digit(), _ => wrong) {
    field =
      changed.words().first_where(word => not line.words().has(word)) else panic("one changed")
    expect mistake(completed(changed, line)).starts_with("line 1: {field} should be ")
  }
}

test "no number is ignored" {
  line = each(every_line)
  for changed in with_each_changed(line, byte => byte.is_digit(), digits => "{digits}.5") {
    if changed.contains("=0.5:") {  // The first station has to be on the floor.
      expect mistake(completed(changed, line)).starts_with("line 1: ")
    } else {
      expect parse(completed(changed, line)) != parse(completed(line, line))
    }
  }
}

test "no size is negative or tiny, and only a neck or a pipe's far end can be zero" {
  (line, size) = (each(every_line), each("0", "-5", "0.09"))
  for word in line.words() {
    name = word.cut('=').0
    if name is not "length" | "width" | "height" | "diameter" | "to-diameter" | "neck" { continue }
    found = mistake(completed(line.replace(" {word}", " {name}={size}"), line))
    if size == "0" and name is "to-diameter" | "neck" {
      expect found == "accepted"
    } else {
      expect found.starts_with("line 1: {name}={size} should be ")
    }
  }
}

test "a slope that's left out is level" {
  (line, attitude) =
    each(("tilt toward-drain=4", tilted(4.0, 0.0)), ("tilt to-right=4", tilted(0.0, 4.0)))
  expect parse(completed(line, line)).tank.attitude == attitude
}

test "only extras, obstructions and runs can be given twice" {
  line = each(every_line + ["name A", "metered dips=1:0,2:1"])
  keyword = line.cut(' ').0
  expect mistake(completed("{line}\n{line}", line))
    == if keyword is "extra" | "obstruction" | "metered" {
      "accepted"
    } else {
      "line 2: there's already a line for {keyword}"
    }
}

test "a dome may be half a sphere on its own end of the body, and no more" {
  (start, depth) = each(
    ("oval length=90 width=80 height=40 ends", 20),
    ("oval length=90 width=80 height=40 drain-end", 20),
    ("oval length=90 width=80 height=40 far-end", 20),
    ("barrel diameters=0:40,30:90,60:70 bottom", 20),
    ("barrel diameters=0:40,30:90,60:70 top", 35),
  )

  expect mistake("{opening_line}body {start}=dome:{depth}") == "accepted"
  expect mistake("{opening_line}body {start}=dome:{depth}.1").contains("deeper than half a sphere")
}

test "a sump that stops short of the floor is refused" {
  expect mistake("""
    body cylinder length=2000 diameter=1000
    extra box from=100,-150,-400 to=400,150,-100
    opening along=1000 diameter=100
    """)
    == "line 2: this extra doesn't touch the tank, so no liquid could reach it"
}

// Returns the line that leaves the model's tank in this direction, from where it meets the wall.
fn way_out(sample: Sample, direction: Point) -> Line {
  rim = sample.rim_center()
  var origin = vec3(rim.x - F64(sample.along), 0.0, 150.0)
  loop {
    next = origin + direction.scale(0.02)
    place = Place { x: next.x, y: next.y, z: next.z }
    if not (sample.body_has(place) or sample.is_inside(place, rim)) { break }
    origin = next
  }

  Line { origin, direction }
}

fn point_text(point: Point) -> Text { "{point.x},{point.y},{point.z}" }

test "extras are accepted if they lead to the tank, in any order, and refused if they don't" (
  drawn: Sample,
  toward: (Offset, Offset, Offset),
) {
  set_time_limit(120s)
  sample = Sample { ..drawn.with_pipe_inside(), neck: 0, has_sump: false }
  direction = vec3(F64(toward.0), F64(toward.1), F64(toward.2) - 0.5).normalize_or_zero()
  way = way_out(sample, direction)
  diagonal = direction.map(part => 1.0.copysign(part))
  for gap in [0.0, 15.0] {
    (near, far) = (point_text(way.at(gap)), point_text(way.at(400.0)))
    pipe = "extra pipe from={near} to={far} diameter=2 to-diameter=30"
    far_ball = "extra ball center={far} diameter=100"
    for extras in [
      "extra ball center={near} diameter=2",
      "extra box from={near} to={point_text(way.at(gap) + diagonal)}",
      "{pipe}\n{far_ball}",
      "{far_ball}\n{pipe}",
    ] {
      expect mistake("{extras}\n{sample.text()}")
        == if gap == 0.0 {
          "accepted"
        } else {
          "line 1: this extra doesn't touch the tank, so no liquid could reach it"
        }
    }
  }
}

const adds_no_room = "line 1: this extra is wholly inside the body, so it adds no room"

// Many of these are in two or more of a body's pieces, and wholly in none.
test "an extra that's flush with the walls is refused, and 1 mm out it's accepted" {
  cube = "box length=1000 width=1000 height=1000"
  drum = "cylinder length=2000 diameter=1000 drain-end=dome:500 far-end=cone:300"
  oval = "oval length=2000 width=2000 height=1000 ends=ellipsoid:200"
  hopper = "upright height=1500 diameter=1400 bottom=cone:600"
  waist = "0:1000,400:600,900:1000"
  out = each(0, 1)
  (shape, solid) = each(
    (cube, "box from=0,-500,0 to={1000 + out},500,1000"),
    (cube, "ball center=500,{out},500 diameter=1000"),
    (cube, "pipe from=500,0,{-out} to=500,0,1000 diameter=1000"),
    (drum, "pipe from=0,0,500 to=2000,0,500 diameter={1000 + 2 * out}"),
    (drum, "ball center={-out},0,500 diameter=1000"),
    (drum, "pipe from=2000,0,500 to={2300 + out},0,500 diameter=1000 to-diameter=0"),
    (drum, "box from=-300,0,500 to=2000,{240 + 2 * out},820"),
    (oval, "box from=0,-600,{100 - 2 * out} to=2000,600,900"),
    (hopper, "pipe from=0,0,0 to=0,0,{-600 - out} diameter=1400 to-diameter=0"),
    (hopper, "pipe from=0,0,-300 to=0,0,{1500 + out} diameter=700"),
    ("trough length=900 widths={waist}", "box from=0,-300,100 to=900,{300 + 2 * out},850"),
    ("barrel diameters={waist}", "pipe from=0,0,50 to=0,0,900 diameter={600 + 3 * out}"),
    ("barrel diameters={waist}", "ball center=0,0,500 diameter={632 + 3 * out}"),
  )

  expect mistake("extra {solid}\nbody {shape}\n{opening_line}")
    == if out == 0 { adds_no_room } else { "accepted" }
}

table Bowl | radius: F64 {
  small    | 10.0
  usual    | 700.0
  largest  | 50_000.0
}

test "an extra has to stand out of a bowl of any size, in any direction" (
  toward: (Offset, Offset, Offset),
  size: Bowl,
) {
  set_time_limit(120s)
  offset = vec3(F64(toward.0) + 0.5, F64(toward.1) + 0.5, -F64(toward.2).abs())
  outward = offset.normalize_or_zero()
  radius = size.radius

  // The body's bottom is half of a sphere around the origin.
  bowl = "body upright height={radius} diameter={2.0 * radius} bottom=dome:{radius}"
  for out in [-1.0, 0.0, 1.0] {
    reach = radius + out
    for solid in [
      "ball center={point_text(outward.scale(reach - 0.1 * radius))} diameter={0.2 * radius}",
      "pipe from=0,0,0 to={point_text(outward.scale(0.8 * reach))} diameter={1.2 * reach}",
      "pipe from=0,0,1 to={point_text(outward.scale(reach))} diameter=2 to-diameter=0",
      "box from=0,0,1 to={point_text(outward.scale(reach))}",
    ] {
      expect mistake("extra {solid}\n{bowl}\n{opening_line}")
        == if out > 0.0 { "accepted" } else { adds_no_room }
    }
  }
}

fn stray_obstruction(line: Int) -> Text {
  "line {line}: this obstruction doesn't reach into the tank"
}

// The balls are 2 in diameter, so one whose center is in the tank reaches in by 1 or more. One
// that's outside, but within 3 of the tank, isn't judged.
test "an obstruction is accepted just where the model has a body, a sump or a neck" (
  drawn: Sample,
  toward: (Offset, Offset, Offset),
) {
  set_time_limit(120s)
  sample = drawn.with_pipe_inside()
  rim = sample.rim_center()
  offset = vec3(F64(toward.0), F64(toward.1), F64(toward.2) - 0.5)
  way = way_out(sample, offset.normalize_or_zero())
  by_rim = vec3(rim.x, rim.y, rim.z) + offset
  by_sump = vec3(rim.x - F64(sample.along) - 105.0, 0.0, -95.0) + offset
  steps = [-3.0, 0.0, 3.0]
  for center in [way.at(0.0), way.at(8.0), by_rim, by_sump] {
    Point { x, y, z } = center
    found = mistake("obstruction ball center={point_text(center)} diameter=2\n{sample.text()}")
    is_near = steps.any(dx => steps.any(dy => steps.any(dz => {
      sample.is_inside(Place { x: x + dx, y: y + dy, z: z + dz }, rim)
    })))

    if sample.is_inside(Place { x, y, z }, rim) { expect found == "accepted" }
    if not is_near { expect found == stray_obstruction(1) }
  }
}

test "an obstruction that touches a wall from outside is refused, and 1 mm in it's accepted" {
  drum = """
    body cylinder length=2000 diameter=1000 far-end=cone:300
    extra box from=100,-100,-200 to=300,100,100
    opening along=1500 diameter=200 neck=100
    """
  silo = "body upright height=2000 diameter=2000 top=cone:400\nopening along=0 diameter=450"
  depth = each(0, 1)
  (tank, solid) = each(
    (drum, "box from=-100,-50,400 to={depth},50,600"),             // The flat end
    (drum, "box from=2400,-50,400 to={2300 - depth},50,600"),      // The cone's tip
    (drum, "ball center=1000,330,60 diameter={100 + 2 * depth}"),  // The curve
    (drum, "pipe from=900,-900,1050 to=900,900,1050 diameter={100 + 2 * depth}"),
    (drum, "pipe from=200,0,-500 to=200,0,{depth - 200} diameter=90 to-diameter=0"),  // The sump
    (drum, "box from=1400,200,1020 to=1600,{100 - depth},1080"),  // The neck's side
    (drum, "box from=1300,-200,1200 to=1700,200,{1100 - depth}"),  // A lid
    ("{silo} neck=75", "box from=-300,-300,2500 to=300,300,{2385 - depth}"),  // Where the peak was
    (silo, "box from=-300,-300,2500 to=300,300,{2310 - depth}"),
  )

  expect mistake("obstruction {solid}\n{tank}")
    == if depth == 0 { stray_obstruction(1) } else { "accepted" }
}

test "an obstruction may be tiny, hold the tank, be inside another or be above the overflow" {
  expect mistake("""
    body box length=1000 width=1000 height=1000
    tilt toward-drain=20
    opening along=100 diameter=100
    obstruction box from=400,-100,0 to=600,100,200
    obstruction ball center=500,0,100 diameter=0.1
    obstruction ball center=900,0,950 diameter=50
    obstruction ball center=500,0,500 diameter=5000
    """)
    == "accepted"
}

test "the first stray obstruction is named, though it overlaps one that reaches in" {
  expect mistake("""
    body box length=1000 width=1000 height=1000
    obstruction box from=100,-100,-300 to=400,100,50

    obstruction ball center=200,0,-200 diameter=50
    opening along=800 diameter=100
    obstruction ball center=5000,0,0 diameter=50
    """)
    == stray_obstruction(4)
}
