// Each volume is compared with a formula from geometry.
import math { pi }
import ./helpers { is_close }
import ./slices { Slices }
import ./tank { Tank, tilted }

const full = 1e6  // A level above any tank.

fn volume(spaces: List<Solid>, level: F64, tilt: F64 = 0.0) -> F64 {
  Slices.of(Tank { spaces, obstructions: [], attitude: tilted(tilt, tilt / 2.0) }).volume_at(level)
}

fn stations(pairs: [(F64, F64)]) -> List<Station> {
  pairs.map(((height, width)) => Station { height, width })
}

test "each shape of end adds its own volume, at any tilt" {
  disk = pi * 200.0 * 200.0
  (shape, added) = each(
    (EndShape.dome, 90.0 * (disk / 2.0 + pi * 90.0 * 90.0 / 6.0)),
    (EndShape.ellipsoid, 90.0 * disk * 2.0 / 3.0),
    (EndShape.cone, 90.0 * disk / 3.0),
  )

  end = End { shape, depth: 90.0 }
  tilt = each(0.0, 7.0)
  expect is_close(volume(lying(100.0, 400.0, 400.0, end, none), full, tilt), 100.0 * disk + added)
  expect is_close(volume(lying(100.0, 400.0, 400.0, none, end), full, tilt), 100.0 * disk + added)

  drum = stations([(0.0, 400.0), (100.0, 400.0)])
  expect is_close(volume(upright(drum, end, end), full, tilt), 100.0 * disk + 2.0 * added)
}

test "an oval tank is half full at half its height" {
  expect is_close(volume(lying(500.0, 600.0, 200.0, none, none), 100.0), pi * 300.0 * 100.0 * 250.0)
}

test "a hopper fills from its tip, which is below the body" {
  hopper =
    upright(stations([(0.0, 400.0), (100.0, 400.0)]), End { shape: :cone, depth: 200.0 }, none)
  expect is_close(volume(hopper, -100.0), pi * 100.0.powi(3) / 3.0)
}

test "a trough and a barrel follow their stations" {
  shape = stations([(0.0, 200.0), (100.0, 400.0), (300.0, 400.0)])
  expect is_close(volume(trough(500.0, shape), 150.0), 500.0 * (300.0 * 100.0 + 400.0 * 50.0))

  frustum = pi * 100.0 * (100.0 * 100.0 + 100.0 * 200.0 + 200.0 * 200.0) / 3.0
  expect is_close(volume(upright(shape, none, none), 150.0), frustum + pi * 200.0 * 200.0 * 50.0)
}

expect End { shape: :dome, depth: 200.0 }.fits(400.0)
expect not End { shape: :dome, depth: 201.0 }.fits(400.0)
expect End { shape: :cone, depth: 900.0 }.fits(400.0)
