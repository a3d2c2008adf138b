// Each volume is compared with a formula from geometry.
import math { pi }
import vectors { vec3 }
import ./geometry { Point }
import ./helpers { is_close }
import ./solid { Solid, ball, box, pipe }
import ./tank { tilted }

const full = 1e6  // A level above any tank.

fn cube() -> Solid { box(vec3(0.0, -200.0, 0.0), vec3(400.0, 200.0, 400.0)) }

fn drum() -> Solid {
  pipe(vec3(0.0, 0.0, 200.0), vec3(900.0, 0.0, 200.0), 400.0, 400.0)
}

fn slice(space: Solid, attitude: Attitude, obstructions: List<Solid> = []) -> Slices {
  Slices.of(Tank { spaces: [space], obstructions, attitude })
}

test "a level box fills evenly" {
  slices = slice(cube(), tilted(0.0, 0.0))
  expect slices.volume_at(-5.0) == 0.0
  expect (slices.volume_at(123.4) - 160_000.0 * 123.4).abs() < 1.0
  expect (slices.volume_at(full) - 64e6).abs() < 1.0
}

test "a level cylinder fills as a circle's segment" {
  slices = slice(drum(), tilted(0.0, 0.0))
  for depth in [40.0, 100.0, 200.0, 333.3, 400.0] {
    angle = 2.0 * (1.0 - depth / 200.0).acos()
    expect is_close(slices.volume_at(depth), 900.0 * 200.0 * 200.0 * (angle - angle.sin()) / 2.0)
  }
}

test "a tilted cylinder, filled to the middle of its low end, holds Archimedes' hoof" {
  tilt = 20.0.to_radians()
  hoof = 2.0 / 3.0 * 200.0 * 200.0 * (200.0 / tilt.tan())
  expect is_close(slice(drum(), tilted(20.0, 0.0)).volume_at(200.0 * tilt.cos()), hoof)
}

test "a ball fills as a cap, however it's tilted" {
  slices = slice(ball(Point.zero(), 400.0), tilted(each(0.0, 33.0), 12.0))
  for depth in [100.0, 250.0, 400.0] {
    expect is_close(slices.volume_at(depth - 200.0), pi * depth * depth * (600.0 - depth) / 3.0)
  }
}

test "a box on its corner holds a tetrahedron" {
  attitude = tilted(25.0, -35.0)
  corner = attitude.level(vec3(0.0, -200.0, 0.0))
  tetrahedron = 120.0.powi(3) / (6.0 * attitude.up.x * attitude.up.y * attitude.up.z)
  expect is_close(slice(cube(), attitude).volume_at(corner + 120.0), tetrahedron)
}

test "a thin plate or rod displaces its own volume, whichever way it lies" {
  (obstruction, volume) = each(
    (box(vec3(100.0, -150.0, 50.0), vec3(102.0, 150.0, 350.0)), 180_000.0),
    (box(vec3(50.0, 31.0, 50.0), vec3(350.0, 33.0, 350.0)), 180_000.0),
    (box(vec3(50.0, -150.0, 77.0), vec3(350.0, 150.0, 79.0)), 180_000.0),
    (pipe(vec3(50.0, -100.0, 50.0), vec3(150.0, 100.0, 250.0), 8.0, 8.0), pi * 16.0 * 300.0),
  )

  attitude = each(tilted(0.0, 0.0), tilted(3.0, 10.0))
  displaced =
    slice(cube(), attitude).volume_at(full) - slice(cube(), attitude, [obstruction]).volume_at(full)
  expect (displaced - volume).abs() < 1000.0  // That's one milliliter.
}

test "obstructions count once where they overlap, and not at all outside the tank" {
  first = box(vec3(-500.0, -500.0, -500.0), vec3(200.0, 500.0, 100.0))
  second = box(vec3(100.0, -500.0, 0.0), vec3(300.0, 500.0, 100.0))
  slices = slice(cube(), tilted(0.0, 0.0), [first, second])
  expect is_close(slices.volume_at(100.0), 100.0 * 400.0 * 100.0)
}

// In even cells, two corners of this one's surface hid an error of 0.7 L.
test "fine slices find a tilted box's volume to a tenth of a milliliter" {
  room = box(vec3(0.0, -1000.0, 0.0), vec3(6000.0, 1000.0, 2800.0))
  slices = Slices.of(Tank { spaces: [room], obstructions: [], attitude: tilted(18.0, 45.0) }, :fine)
  expect (slices.volume_at(full) - 33.6e9).abs() < 100.0
}

// Where they cross, the rods share a Steinmetz solid.
test "fine slices find a drum's volume to a tenth of a milliliter, with two rods crossing in it" {
  rods = [
    pipe(vec3(350.0, 0.0, 100.0), vec3(550.0, 0.0, 300.0), 12.0, 12.0),
    pipe(vec3(470.0, 0.0, 100.0), vec3(270.0, 0.0, 300.0), 12.0, 12.0),
  ]

  attitude = each(tilted(0.0, 0.0), tilted(3.0, 0.0))
  slices = Slices.of(Tank { spaces: [drum()], obstructions: rods, attitude }, :fine)
  displaced = 2.0 * pi * 36.0 * 200.0 * 2.0.sqrt() - 16.0 / 3.0 * 216.0
  expect (slices.volume_at(full) - (pi * 200.0 * 200.0 * 900.0 - displaced)).abs() < 100.0
}
