import vectors { vec3 }
import ./bodies { End }

const opening_line = "opening along=0 diameter=50\n"

fn body(words: Str) -> List<Solid> { parse("{opening_line}body {words}").tank.spaces }

fn mistake(text: Str) -> Text {
  _ = parse(text) catch Mistake { message } { return message }
  "accepted"
}

test "a description with every kind of line" {
  found = parse("""
    # The tank behind the shed
    name   Tank #2

    body   cylinder length=2400 diameter=1200  # measured inside
    tilt   toward-drain=2 to-right=-1
    extra  box from=0,-100,-50 to=200,100,50
    obstruction ball center=900,0,300 diameter=150
    obstruction pipe from=0,0,200 to=800,0,200 diameter=90 to-diameter=40
    opening along=1800 across=-20 diameter=450 neck=80
    stick  square
    """)

  sump = solid.box(vec3(0.0, -100.0, -50.0), vec3(200.0, 100.0, 50.0))
  tank = Tank {
    spaces: bodies.lying(2400.0, 1200.0, 1200.0, none, none) + [sump],
    obstructions: [
      solid.ball(vec3(900.0, 0.0, 300.0), 150.0),
      solid.pipe(vec3(0.0, 0.0, 200.0), vec3(800.0, 0.0, 200.0), 90.0, 40.0),
    ],
    attitude: tilted(2.0, -1.0),
  }

  opening = Opening { along: 1800.0, across: -20.0, diameter: 450.0, neck: 80.0 }
  expect found == Description { name: "Tank #2", tank, opening, aim: :square }
}

test "a tank is level and its stick is plumb, unless it says otherwise" {
  found = parse("\u{feff}body box length=1 width=2 height=3\r\n{opening_line}")
  expect found.tank.attitude == tilted(0.0, 0.0) and found.aim == :plumb
  expect found.opening == Opening { along: 0.0, across: 0.0, diameter: 50.0, neck: 0.0 }
}

test "each body gets its own sizes and ends" {
  dome = End { shape: :dome, depth: 1.0 }
  cone = End { shape: :cone, depth: 2.0 }
  expect body("cylinder length=9 diameter=4 ends=dome:1") == bodies.lying(9.0, 4.0, 4.0, dome, dome)
  expect body("oval length=9 width=5 height=4 drain-end=cone:2 far-end=dome:1")
    == bodies.lying(9.0, 5.0, 4.0, cone, dome)
  expect body("box length=9 width=5 height=4") == body("trough length=9 widths=0:5,4:5")
  expect body("upright height=9 diameter=4 top=dome:1")
    == body("barrel diameters=0:4,9:4 top=dome:1")

  stations = [Station { height: 0.0, width: 4.0 }, Station { height: 9.0, width: 6.0 }]
  expect body("trough length=7 widths=0:4,9:6") == bodies.trough(7.0, stations)
  expect body("barrel diameters=0:4,9:6 bottom=cone:2 top=dome:1")
    == bodies.upright(stations, cone, dome)
}

test "a mistake is reported with its line" {
  expect mistake("") == "there's no body line"
  expect mistake("body box length=1 width=1 height=1") == "there's no opening line"
  expect mistake("\n# note\nbody egg")
    == "line 3: expected cylinder, oval, box, trough, upright or barrel"
  expect mistake("tilt toward-drain=1\ntilt to-right=1")
    == "line 2: there's already a line for tilt"
  expect mistake("tlit 2").starts_with("line 1: \"tlit\" isn't one of name, body")
}

test "a line that makes no sense is refused" {
  line = each(
    "name",
    "name a\u{1b}b",
    "tilt",
    "tilt 2",
    "stick",
    "stick plumb square",
    "opening along=5",
    "body box length=1 width=1 height=1 ends=dome:1",
    "body cylinder length=9 diameter=4 ends=dome:1 far-end=flat",
    "obstruction box from=0,0,0 to=5,0,5",
    "obstruction pipe from=1,2,3 to=1,2,3 diameter=5",
    "extra",
  )

  expect mistake(line).starts_with("line 1: ")
}
