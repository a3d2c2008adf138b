// A slow model of a tank, which shares no code with the program. It only knows whether a point is
// in the tank, and it finds a volume by counting points.
import random

pub type Size300 = Int where 300 <= it <= 500
pub type Depth = Int where 20 <= it <= 150
pub type Degrees = Int where -45 <= it <= 45
pub type Offset = Int where -60 <= it <= 60
pub type Neck = Int where 0 <= it <= 40
pub type Taper = Int where -70 <= it <= 50
pub type Shortfall = Int where 0 <= it <= 450
pub type Cap = flat | dome | ellipsoid | cone
pub type Form = cylinder | oval | box | trough | upright | barrel

pub data Sample {
  form: Form,
  length: Size300,
  width: Size300,
  near_cap: Cap,
  far_cap: Cap,
  depth: Depth,
  toward_drain: Degrees,
  to_right: Degrees,
  along: Offset,
  across: Offset,
  neck: Neck,
  is_plumb: Bool,
  ball_at: Offset,
  has_sump: Bool,
  pipe: Pipe,
}

// How a pipe differs from a straight brace that runs from side to side.
pub data Pipe { along: Offset, up: Offset, shortfall: Shortfall, taper: Taper }

pub data Place { x: F64, y: F64, z: F64 }

fn Sample.middle(self) -> Int {
  if @form is :upright | :barrel { 0 } else { @length / 2 }
}

fn Sample.cap_text(self, cap: Cap) -> Text {
  if cap == :flat { "flat" } else { "{cap.name}:{@depth}" }
}

pub fn Sample.text(self) -> Text {
  (near, far) = (@cap_text(@near_cap), @cap_text(@far_cap))
  body = match @form {
    :cylinder => "length={@length} diameter={@width} drain-end={near} far-end={far}"
    :oval => "length={@length} width={@width} height=300 drain-end={near} far-end={far}"
    :box => "length={@length} width={@width} height=300"
    :trough => "length={@length} widths=0:100,200:{@width},300:{@width}"
    :upright => "height={@length} diameter={@width} bottom={near} top={far}"
    :barrel => "diameters=0:300,150:{@width},{@length}:340 bottom={near} top={far}"
  }

  x = @middle()
  sump = if @has_sump { "extra box from={x - 140},-40,-130 to={x - 70},40,60" } else { "" }
  pipe_end = "{x - 110 + @pipe.along},{400 - @pipe.shortfall},{120 + @pipe.up}"
  """
    body {@form.name} {body}
    {sump}
    obstruction ball center={x + @ball_at},70,60 diameter=160
    obstruction pipe from={x - 110},-400,120 to={pipe_end} diameter=70 to-diameter={70 + @pipe.taper}
    tilt toward-drain={@toward_drain} to-right={@to_right}
    opening along={x + @along} across={@across} diameter=80 neck={@neck}
    stick {if @is_plumb { "plumb" } else { "square" }}
    """
}

// `beyond` is how far the point is past the end of the body, and `off_axis` is a share of `radius`.
fn Sample.cap_has(self, cap: Cap, beyond: F64, off_axis: F64, radius: F64) -> Bool {
  depth = F64(@depth)
  match cap {
    :flat => false
    :cone => off_axis + beyond / depth <= 1.0
    :ellipsoid => off_axis.hypot(beyond / depth) <= 1.0
    :dome => {
      sphere = (radius * radius + depth * depth) / (2.0 * depth)
      (off_axis * radius).hypot(beyond + sphere - depth) <= sphere
    }
  }
}

fn Sample.round_has(self, on_axis: F64, off_axis: F64, radius: F64) -> Bool {
  if on_axis < 0.0 { return @cap_has(@near_cap, -on_axis, off_axis, radius) }
  if on_axis <= F64(@length) { return off_axis <= 1.0 }
  @cap_has(@far_cap, on_axis - F64(@length), off_axis, radius)
}

// This is the body as it was before the hole was cut.
pub fn Sample.body_has(self, place: Place) -> Bool {
  Place { x, y, z } = place
  half = F64(@width) / 2.0
  match @form {
    :cylinder => @round_has(x, y.hypot(z - half) / half, half)
    :oval => @round_has(x, (y / half).hypot(z / 150.0 - 1.0), 150.0)
    :upright => @round_has(z, x.hypot(y) / half, half)
    :barrel => {
      radius = if z < 150.0 {
        150.0 + (half - 150.0) * max(z, 0.0) / 150.0
      } else {
        half + (170.0 - half) * min((z - 150.0) / F64(@length - 150), 1.0)
      }

      @round_has(z, x.hypot(y) / radius, radius)
    }
    :box => 0.0 <= x <= F64(@length) and 0.0 <= z <= 300.0 and y.abs() <= half
    :trough => 0.0 <= x <= F64(@length)
      and 0.0 <= z <= 300.0
      and y.abs() <= min(half, 50.0 + (half - 50.0) * z / 200.0)
  }
}

// Returns the point of the wall that's above this spot, by creeping down to it.
fn Sample.roof(self, x: F64, y: F64) -> Place {
  var z = 700.0
  for stride in [10.0, 1.0, 0.1, 0.01, 1e-3, 1e-4, 1e-5] {
    while not @body_has(Place { x, y, z: z - stride }) { z -= stride }
  }

  Place { x, y, z: z - 1e-5 }
}

// A neck's rim is its height above the highest point of the hole's edge. With no neck, this is the
// middle of a ruler that lies across the hole, as high as it can.
pub fn Sample.rim_center(self) -> Place {
  roof = @roof(F64(@middle() + @along), F64(@across))
  edge = @around_hole(roof)
  if @neck > 0 {
    highest = edge.map(place => place.z).max() else panic("there's an edge")
    return Place { ..roof, z: highest + F64(@neck) }
  }

  half = edge.size / 2
  middles = List.filled_by(half, index => (edge[index].z + edge[index + half].z) / 2.0)
  Place { ..roof, z: middles.max() else panic("there are middles") }
}

// The place is measured from the center of the pipe's fixed end.
fn Pipe.has(self, place: Place) -> Bool {
  Place { x, y, z } = place
  (along, across, up) = (F64(@along), F64(800 - @shortfall), F64(@up))
  share = (x * along + y * across + z * up) / (along * along + across * across + up * up)
  off_axis = (x - share * along).hypot(y - share * across).hypot(z - share * up)
  0.0 < share < 1.0 and off_axis < 35.0 + share * F64(@taper) / 2.0
}

// Whether the body holds any of some points that are well inside the pipe.
fn Sample.pipe_reaches_in(self) -> Bool {
  any percent in 1..=95 {
    share = F64(percent) / 100.0
    spread = 0.6 * (35.0 + share * F64(@pipe.taper) / 2.0)
    x = F64(@middle() - 110) + share * F64(@pipe.along)
    y = share * F64(800 - @pipe.shortfall) - 400.0
    z = 120.0 + share * F64(@pipe.up)
    [-spread, 0.0, spread].any(dx => {
      [-spread, 0.0, spread].any(dz => @body_has(Place { x: x + dx, y, z: z + dz }))
    })
  }
}

// A short pipe can miss a small tank, and is then refused. This lengthens it until it reaches in.
pub fn Sample.with_pipe_inside(self) -> Sample {
  var sample = self
  while not sample.pipe_reaches_in() { sample.pipe.shortfall -= 1 }
  sample
}

pub fn Sample.holds_liquid_at(self, place: Place, rim: Place) -> Bool {
  @is_inside(place, rim) and not @is_obstructed(place)
}

pub fn Sample.is_inside(self, place: Place, rim: Place) -> Bool {
  Place { x, y, z } = place
  from_middle = x - F64(@middle())
  if @neck > 0 and (x - rim.x).hypot(y - rim.y) <= 40.0 and z >= 200.0 { return z <= rim.z }
  if @is_cut_away(place, rim) { return false }
  in_sump = @has_sump and -140.0 <= from_middle <= -70.0 and y.abs() <= 40.0 and -130.0 <= z <= 60.0
  @body_has(place) or in_sump
}

// Only a tank that stands on end is short enough to have a peak in the hole. The hole's edge is
// highest where it's nearest the axis.
fn Sample.is_cut_away(self, place: Place, rim: Place) -> Bool {
  @form is :upright | :barrel
    and (place.x - rim.x).hypot(place.y - rim.y) <= 40.0
    and place.z > @roof(rim.x.hypot(rim.y) - 40.0, 0.0).z
}

pub fn Sample.is_obstructed(self, place: Place) -> Bool {
  Place { x, y, z } = place
  from_middle = x - F64(@middle())
  in_ball = (from_middle - F64(@ball_at)).hypot(y - 70.0).hypot(z - 60.0) < 80.0
  in_pipe = @pipe.has(Place { x: from_middle + 110.0, y: y + 400.0, z: z - 120.0 })
  in_ball or in_pipe
}

// Rolls the tank to its right, and then lifts its far end. Returns where a point is then.
pub fn Sample.tilted(self, place: Place) -> Place {
  (roll, pitch) = (F64(@to_right).to_radians(), F64(@toward_drain).to_radians())
  rolled = place.z * roll.cos() - place.y * roll.sin()
  Place {
    x: place.x * pitch.cos() - rolled * pitch.sin(),
    y: place.y * roll.cos() + place.z * roll.sin(),
    z: rolled * pitch.cos() + place.x * pitch.sin(),
  }
}

// Undoes `tilted`.
pub fn Sample.leveled(self, place: Place) -> Place {
  (roll, pitch) = (F64(@to_right).to_radians(), F64(@toward_drain).to_radians())
  rolled = place.z * pitch.cos() - place.x * pitch.sin()
  Place {
    x: place.x * pitch.cos() + place.z * pitch.sin(),
    y: place.y * roll.cos() - rolled * roll.sin(),
    z: rolled * roll.cos() + place.y * roll.sin(),
  }
}

pub fn Sample.height_of(self, place: Place) -> F64 { @tilted(place).z }

// Returns the point that's this far down the stick from the rim.
pub fn Sample.down_stick(self, rim: Place, distance: F64) -> Place {
  if not @is_plumb { return Place { ..rim, z: rim.z - distance } }
  Place {
    x: rim.x - @height_of(Place { x: distance, y: 0.0, z: 0.0 }),
    y: rim.y - @height_of(Place { x: 0.0, y: distance, z: 0.0 }),
    z: rim.z - @height_of(Place { x: 0.0, y: 0.0, z: distance }),
  }
}

// The edge has corners where it crosses a seam, so it takes many points to find its extremes.
fn Sample.around_hole(self, center: Place) -> List<Place> {
  List.filled_by(3600, index => {
    angle = (F64(index) / 10.0).to_radians()
    @roof(center.x + 40.0 * angle.cos(), center.y + 40.0 * angle.sin())
  })
}

pub fn Sample.around_rim(self, rim: Place) -> List<Place> {
  @around_hole(rim).map(edge => if @neck > 0 { Place { ..edge, z: rim.z } } else { edge })
}

pub fn Sample.spill_height(self, rim: Place) -> F64 {
  @around_rim(rim).map(place => @height_of(place)).min() else panic("there are heights")
}

// Returns how far the stick goes in before it touches something.
pub fn Sample.stick_length(self, rim: Place) -> F64 {
  var length = 0.0
  for stride in [0.02, 0.001] {
    while @holds_liquid_at(@down_stick(rim, length + stride), rim) { length += stride }
  }

  length
}

// Whether what stops the stick is an obstruction, where the tank itself would have let it go on.
pub fn Sample.rests_on_obstruction(self, rim: Place) -> Bool {
  @is_inside(@down_stick(rim, @stick_length(rim) + 0.001), rim)
}

// A peak that stood above the hole's edge has been cut away, and its place is part of the neck.
fn Sample.is_past_neck(self, place: Place, rim: Place) -> Bool {
  @body_has(place) and place.z <= rim.z - F64(@neck)
}

// Whether the stick gets into the body, and far enough down to be wet before the opening overflows.
pub fn Sample.can_be_gauged(self, rim: Place) -> Bool {
  length = @stick_length(rim)
  var entry = 0.02
  while entry <= length and not @is_past_neck(@down_stick(rim, entry), rim) { entry += 0.02 }
  entry <= length and @height_of(@down_stick(rim, length)) < @spill_height(rim)
}

const cells_per_side = 100
pub const liters_per_point = 0.8 * 0.5 * 0.85 * 1000.0 / F64(cells_per_side.pow(3))

// Divides a box around the tank into cells, and returns a random point in each. A regular pattern
// would line up with the liquid's surface at some tilts, and so be miscounted.
pub fn Sample.spread(self, per_side: Int) -> List<Place> {
  var rng = random.new(1)
  List.filled_by(per_side.pow(3), index => {
    (column, row, layer) =
      (index % per_side, index / per_side % per_side, index / per_side / per_side)
    Place {
      x: F64(@middle()) - 400.0 + 800.0 * (F64(column) + rng.float()) / F64(per_side),
      y: -250.0 + 500.0 * (F64(row) + rng.float()) / F64(per_side),
      z: -150.0 + 850.0 * (F64(layer) + rng.float()) / F64(per_side),
    }
  })
}

// Returns the heights of the points that are in the tank, sorted.
pub fn Sample.heights_inside(self, rim: Place) -> List<F64> {
  inside = @spread(cells_per_side).filter(place => @holds_liquid_at(place, rim))
  inside.map(place => @height_of(place)).sorted_by(height => height)
}

// The model's own count is off by as much as this, in tanks of 20 to 140 liters.
pub const counting_error_liters = 0.15
