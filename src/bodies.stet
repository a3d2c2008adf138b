// The usual shapes of tank, as lists of solids. Each body's floor is at z = 0, and its center line
// at y = 0.
import vectors { vec3 }
import ./blocks { Block }
import ./curves { Quadratic }
import ./geometry { Point }
import ./rounds { Turned }
import ./solid { Solid }
import ./spans { Span }

// A dome is part of a sphere. An ellipsoid is half of one that's been squashed or stretched.
pub type EndShape = dome | ellipsoid | cone

// An end that stands out from the body by `depth`. A flat end is the lack of one.
pub data End { shape: EndShape, depth: F64 }

// A dome that's deeper than a hemisphere would be wider than its body.
pub fn End.fits(self, diameter: F64) -> Bool { @shape != :dome or @depth <= diameter / 2.0 }

// Returns the solid that caps a ring with these half-axes. A dome is spherical along `first`.
fn End.solid(self, base: Point, outward: Point, first: Point, second: Point) -> Solid {
  // Every shape's profile is (1 - t) * (1 + bulge * t).
  bulge = match @shape {
    :dome => @depth * @depth / first.length_squared()
    :ellipsoid => 1.0
    :cone => -1.0
  }

  profile = Quadratic { constant: 1.0, linear: bulge - 1.0, square: -bulge }
  :turned(Turned { base, axis: outward.scale(@depth), first, second, profile })
}

// A round or oval tank on its side. Its straight part runs from x = 0 to `length`.
pub fn lying(length: F64, width: F64, height: F64, drain_end: End?, far_end: End?) -> List<Solid> {
  forward = vec3(1.0, 0.0, 0.0)
  base = vec3(0.0, 0.0, height / 2.0)
  axis = forward.scale(length)
  first = vec3(0.0, 0.0, height / 2.0)
  second = vec3(0.0, width / 2.0, 0.0)
  profile = Quadratic { constant: 1.0, linear: 0.0, square: 0.0 }
  var solids: List<Solid> = [:turned(Turned { base, axis, first, second, profile })]
  if drain_end is some(end) { solids.push(end.solid(base, -forward, first, second)) }
  if far_end is some(end) { solids.push(end.solid(base + axis, forward, first, second)) }
  solids
}

// A body's width or diameter at one height. The wall runs straight from each to the next.
pub data Station { height: F64, width: F64 }

// A tank with flat ends at x = 0 and `length`, whose width may change with height.
pub fn trough(length: F64, stations: [Station]) -> List<Solid> {
  List.filled_by(stations.size - 1, index => {
    Solid.block(Block {
      along: Span { from: 0.0, to: length },
      up: Span { from: stations[index].height, to: stations[index + 1].height },
      center_across: 0.0,
      bottom_width: stations[index].width,
      top_width: stations[index + 1].width,
    })
  })
}

// A round tank that stands on the z axis, and whose diameter may change with height.
pub fn upright(stations: [Station], bottom: End?, top: End?) -> List<Solid> {
  var solids = List.filled_by(stations.size - 1, index => {
    lower = stations[index]
    upper = stations[index + 1]
    solid.pipe(lower.center(), upper.center(), lower.width, upper.width)
  })

  if bottom is some(end) { solids.push(stations[0].cap(end, -1.0)) }
  if top is some(end) { solids.push(stations[stations.size - 1].cap(end, 1.0)) }
  solids
}

fn Station.center(self) -> Point { vec3(0.0, 0.0, @height) }

fn Station.cap(self, end: End, upward: F64) -> Solid {
  radius = @width / 2.0
  end.solid(@center(), vec3(0.0, 0.0, upward), vec3(radius, 0.0, 0.0), vec3(0.0, radius, 0.0))
}
