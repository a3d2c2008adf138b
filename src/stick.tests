import vectors { vec3 }
import ./bodies { End, Station }
import ./helpers { is_close }
import ./model { Degrees }
import ./opening { Opening }
import ./tank { tilted }

// It's 2000 long and 1000 in diameter.
fn cylinder(tilt: F64 = 0.0, obstructions: List<Solid> = [], ends: End? = none) -> Tank {
  spaces = bodies.lying(2000.0, 1000.0, 1000.0, ends, ends)
  Tank { spaces, obstructions, attitude: tilted(tilt, 0.0) }
}

// It's 2000 in diameter, and its roof begins 2000 above the floor.
fn silo(roof: End, tilt: F64 = 0.0, obstructions: List<Solid> = []) -> Tank {
  walls = [Station { height: 0.0, width: 2000.0 }, Station { height: 2000.0, width: 2000.0 }]
  Tank { spaces: bodies.upright(walls, none, roof), obstructions, attitude: tilted(tilt, 0.0) }
}

fn hatch(
  along: F64 = 1500.0,
  across: F64 = 0.0,
  diameter: F64 = 100.0,
  neck: F64 = 0.0,
) -> Opening {
  Opening { along, across, diameter, neck }
}

fn lowered(body: Tank, opening: Opening, aim: Aim) -> Stick {
  Stick.of(Hole.of(body, opening), aim)
}

fn shelf(top: F64) -> Solid {
  solid.box(vec3(1400.0, -100.0, 100.0), vec3(1600.0, 100.0, top))
}

test "in a level tank, the stick runs from the floor to the top of the neck" {
  stick = lowered(cylinder(), hatch(neck: 80.0), each(Aim.all))
  expect is_close(stick.length, 1080.0) and is_close(stick.wet_length(), 1080.0)
  expect not stick.rests_on_obstruction
}

test "in a tilted tank, a plumb stick is longer than a square one, and lands nearer the drain" {
  tilt = 10.0.to_radians()
  plumb = lowered(cylinder(10.0), hatch(), :plumb)
  expect is_close(plumb.length, 1000.0 / tilt.cos())
  expect is_close(plumb.line.origin.x, 1500.0 - 1000.0 * tilt.tan())

  square = lowered(cylinder(10.0), hatch(), :square)
  expect is_close(square.length, 1000.0) and is_close(square.line.origin.x, 1500.0)
}

test "off center, the stick lands on the curve of the wall" {
  expect is_close(lowered(cylinder(), hatch(across: 300.0), :plumb).length, 800.0)
}

test "the stick passes from an end into the body, and along the seam between them" {
  domes = End { shape: :dome, depth: 200.0 }
  expect lowered(cylinder(10.0, ends: domes), hatch(along: 2050.0), :plumb).line.origin.x < 1900.0

  // The dome falls away from the seam, so the rim is highest across it, 50 to each side.
  on_seam = lowered(cylinder(ends: domes), hatch(along: 0.0), :plumb)
  expect is_close(on_seam.length, 500.0 + (500.0 * 500.0 - 50.0 * 50.0).sqrt())
}

test "a hole with no neck overflows at its sides" {
  expect is_close(lowered(cylinder(), hatch(diameter: 600.0), :plumb).wet_length(), 900.0)
}

// The roof rises 400 in 1000, so a hole with a radius of 225 cuts off the top 90 of it. What's left
// has a level rim, 2310 above the floor.
test "a hole in the peak of a roof has its rim where the roof is cut, and not at the peak" {
  tilt = each(0.0, 10.0)
  tank = silo(End { shape: :cone, depth: 400.0 }, tilt)
  stick = lowered(tank, hatch(along: 0.0, diameter: 450.0), :plumb)
  expect is_close(stick.length, 2310.0 / tilt.to_radians().cos())
}

test "a tilted neck overflows at the low side of its rim" {
  stick = lowered(cylinder(10.0), hatch(diameter: 400.0, neck: 100.0), :square)
  expect is_close(stick.wet_length(), 1100.0 - 200.0 * 10.0.to_radians().tan())
}

// The hole's edge is highest 110 from the top line. The tank leans that way, where the neck is
// shortest.
test "a short neck on a sloping wall has a flat rim, and overflows at its low side" {
  neck = F64(each(1..=20))
  tank = Tank { ..cylinder(), attitude: tilted(0.0, -10.0) }
  stick = lowered(tank, hatch(across: 300.0, diameter: 380.0, neck: neck), :square)

  above_axis = (500.0 * 500.0 - 110.0 * 110.0).sqrt() + neck
  wet = 400.0 + above_axis - 190.0 * 10.0.to_radians().tan()
  expect (stick.wet_length() - wet).abs() < 1e-4
}

type Percent = Int where 1 <= it <= 100
type Aside = Int where -350 <= it <= 350

// A round roof is highest where it's nearest its axis, so the hole's edge has a formula.
test "on any roof, a neck's rim is flat, is as high as a tape says, and is where it overflows" (
  shape: bodies.EndShape,
  rise: Percent,
  width: Percent,
  neck: Percent,
  along: Aside,
  across: Aside,
  tilt: Degrees,
) {
  (depth, radius) = (10.0 * F64(rise), 5.0 * F64(width))
  opening = hatch(F64(along), F64(across), 2.0 * radius, F64(neck))
  stick = lowered(silo(End { shape, depth }, F64(tilt)), opening, :square)

  nearest = (opening.along.hypot(opening.across) - radius).abs()
  sphere = (1e6 + depth * depth) / (2.0 * depth)
  rim = 2000.0 + opening.neck + match shape {
    :cone => depth * (1.0 - nearest / 1000.0)
    :ellipsoid => depth * (1.0 - nearest * nearest / 1e6).sqrt()
    :dome => depth - sphere + (sphere * sphere - nearest * nearest).sqrt()
  }

  expect (stick.length - rim).abs() < 1e-3 and stick.rim.all(point => (point.z - rim).abs() < 1e-3)
  expect (stick.wet_length() - (rim - radius * F64(tilt).to_radians().tan().abs())).abs() < 1e-3
}

// The roof is cut 2800 up. Its peak was at 3000, and the neck's rim is at 2950.
test "a stick that stops where the peak was hasn't got past the neck" {
  roof = End { shape: :cone, depth: 1000.0 }
  opening = hatch(along: 0.0, diameter: 400.0, neck: 150.0)
  strainer = solid.box(vec3(-200.0, -200.0, 2850.0), vec3(200.0, 200.0, 2860.0))
  expect lowered(silo(roof, 0.0, [strainer]), opening, :plumb) fails :blocked

  steep = Tank { ..silo(roof), attitude: tilted(45.0, 45.0) }
  expect lowered(steep, opening, :plumb) fails :jammed_in_neck
}

// The hatch's box stands 50 above the wall, and its edge crosses the hole 30 from the center.
test "a hole that crosses a step overflows at the foot of the step" {
  body = solid.box(vec3(0.0, -500.0, 0.0), vec3(2000.0, 500.0, 1000.0))
  raised = solid.box(vec3(1000.0, -300.0, 900.0), vec3(1530.0, 300.0, 1050.0))
  tank = Tank { spaces: [body, raised], obstructions: [], attitude: tilted(5.0, 0.0) }
  stick = lowered(tank, hatch(diameter: 400.0), :square)
  expect (stick.wet_length() - (1000.0 + 30.0 * 5.0.to_radians().tan())).abs() < 1e-4
}

test "the stick rests on an obstruction that's in its way" {
  stick = lowered(cylinder(0.0, [shelf(250.0)]), hatch(), :plumb)
  expect is_close(stick.length, 750.0) and stick.rests_on_obstruction
}

// Level directions that give the solids round measurements, as a user's have.
const sideways: List<Point> = [vec3(1.0, 0.0, 0.0), vec3(0.0, -1.0, 0.0), vec3(-0.6, 0.8, 0.0)]

// Returns a ball, a level pipe, a slanting one and a tapered one. The side of each is `radius` from
// `center`, in the direction opposite to `away`.
fn round_solids(center: Point, radius: F64, away: Point, up: Point) -> List<Solid> {
  level = away.cross(up).scale(150.0)
  slanting = level + up.scale(300.0)
  [
    solid.ball(center, 2.0 * radius),
    solid.pipe(center - level, center + level, 2.0 * radius, 2.0 * radius),
    solid.pipe(center - slanting, center + slanting, 2.0 * radius, 2.0 * radius),
    solid.pipe(center - level, center + level, 3.0 * radius, radius),
  ]
}

test "the tip is on a round side that's in its way, and on the floor if it only grazes one" (
  height: Percent,
  tilt: Degrees?,
) {
  set_time_limit(120s)
  attitude = tilted(F64(tilt else 0), 0.0)
  room = solid.box(vec3(-2000.0, -2000.0, 0.0), vec3(2000.0, 2000.0, 1000.0))
  to_floor = 1000.0 / attitude.up.z
  down = 400.0 + 4.0 * F64(height)
  for way in sideways {
    away = attitude.lengthwise.scale(way.x) + attitude.sideways.scale(way.y)
    for (radius, overlap) in [(100.0, 0.0), (75.0, 0.0), (12.5, 0.0), (75.0, 0.01), (75.0, -0.01)] {
      center = vec3(500.0, 0.0, 1000.0) - attitude.up.scale(down) + away.scale(radius - overlap)
      half_chord = (overlap * (2.0 * radius - overlap)).sqrt()
      stretches = [1.0, 1.0, 5.0.sqrt(), 1.0]  // The stick meets the slanting pipe obliquely.
      for index, round in round_solids(center, radius, away, attitude.up) {
        stick =
          lowered(Tank { spaces: [room], obstructions: [round], attitude }, hatch(500.0), :plumb)
        length = if overlap > 0.0 { down - half_chord * stretches[index] } else { to_floor }
        expect (stick.length - length).abs() < 1e-3
          and stick.rests_on_obstruction == (overlap > 0.0)
      }
    }
  }
}

test "the stick doesn't go through the floor where it grazes a round sump" {
  for radius in 50..=250 by 25 {
    for up in 0..radius by 25 {
      var tank = cylinder()
      tank.spaces.push(solid.ball(vec3(1500.0 + F64(radius), 0.0, F64(up)), F64(2 * radius)))
      expect (lowered(tank, hatch(), :plumb).length - 1000.0).abs() < 1e-3
    }
  }
}

// The plate reaches into a sump, and so it's allowed. Under the stick it's outside the tank.
test "the stick rests on an obstruction only if that's in the tank, and not just under its floor" {
  (along, top, rests) = each((1500.0, 0.0, false), (1500.0, 1.0, true), (200.0, 0.0, true))
  plate = solid.box(vec3(0.0, -50.0, -20.0), vec3(1800.0, 50.0, top))
  var tank = cylinder(0.0, [plate])
  tank.spaces.push(solid.box(vec3(100.0, -100.0, -200.0), vec3(300.0, 100.0, 100.0)))
  expect lowered(tank, hatch(along: along), :plumb).rests_on_obstruction == rests
}

test "a stick that can't measure anything is refused" {
  expect lowered(cylinder(), hatch(along: 2500.0), :plumb) fails :opening_off_tank
  expect lowered(cylinder(), hatch(across: 480.0), :plumb) fails :opening_off_tank
  expect lowered(cylinder(0.0, [shelf(1100.0)]), hatch(), :plumb) fails :blocked
  expect lowered(cylinder(0.0, [shelf(1050.0)]), hatch(neck: 100.0), :plumb) fails :blocked
  expect lowered(cylinder(20.0), hatch(neck: 300.0), :plumb) fails :jammed_in_neck
  expect lowered(cylinder(0.0, [shelf(950.0)]), hatch(diameter: 600.0), :plumb) fails :always_dry
}
