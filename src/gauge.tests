// Compares gauges with the slow model.
import math { pi }
import vectors { vec3 }
import ./helpers { gauge_of, is_close }
import ./model {
  Degrees, Form, Offset, Pipe, Place, Sample, counting_error_liters, liters_per_point,
}

// `outlet` is where an overflow pipe begins. It has to be high enough to leave room for a mark.
fn expect_true_gauge(sample: Sample, outlet: Place? = none) {
  rim = sample.rim_center()
  text = sample.text() + (outlet.map(overflow_line) else "")
  if not sample.can_be_gauged(rim) {
    expect gauge_of(text, 1) fails Mistake { .. }
    return
  }

  gauge = gauge_of(text, 1)
  length = sample.stick_length(rim)
  expect (F64(gauge.rim_at()) / 10.0 - length).abs() < 0.1
  expect gauge.stick.rests_on_obstruction == sample.rests_on_obstruction(rim)
  expect gauge.chart.is_sorted()

  heights = sample.heights_inside(rim)
  readings = [
    (0, F64(gauge.undetected()) / 1000.0),
    (gauge.overflow_at(), F64(gauge.capacity()) / 1000.0),
  ] + gauge.marks.map(mark => (mark.at, F64(mark.liters)))
  var spill = sample.spill_height(rim)
  if outlet is some(place) { spill = min(spill, sample.height_of(place)) }
  for (at, liters) in readings {
    level = sample.height_of(sample.down_stick(rim, length - F64(at) / 10.0))
    counted = F64(heights.partition_point(height => height < level)) * liters_per_point
    expect (counted - liters).abs() < counting_error_liters
    expect level < spill + 0.1
    if at == gauge.overflow_at() { expect level > spill - 0.2 }
  }
}

fn overflow_line(place: Place) -> Text { "\noverflow at={place.x},{place.y},{place.z}" }

test "each mark holds its volume, between the tip and the overflow" (drawn: Sample) {
  set_time_limit(120s)
  expect_true_gauge(drawn.with_pipe_inside())
}

test "each mark holds its volume in every body at the steepest tilt, unless the stick jams" {
  set_time_limit(120s)
  (neck, is_plumb, can_be_gauged) = each((15, true, true), (40, false, true), (40, true, false))
  sample = Sample {
    form: each(Form.all),
    length: 420,
    width: 380,
    near_cap: :cone,
    far_cap: :dome,
    depth: 30,
    toward_drain: 45,
    to_right: -45,
    along: 25,
    across: 10,
    neck,
    is_plumb,
    ball_at: 50,
    has_sump: true,
    pipe: Pipe { along: 40, up: -50, shortfall: 350, taper: -45 },
  }

  expect sample.can_be_gauged(sample.rim_center()) == can_be_gauged
  expect_true_gauge(sample)
}

test "each mark holds its volume where the stick only grazes an obstruction" {
  expect_true_gauge(Sample {
    form: :upright,
    length: 300,
    width: 380,
    near_cap: :ellipsoid,
    far_cap: :cone,
    depth: 55,
    toward_drain: 13,
    to_right: 5,
    along: 1,
    across: 0,
    neck: 13,
    is_plumb: true,
    ball_at: 0,
    has_sump: false,
    pipe: Pipe { along: 0, up: 0, shortfall: 0, taper: 0 },
  })
}

type PercentUp = Int where -20 <= it <= 130  // Of the way from the tip's level to the rim's.

// The pipe may be anywhere within 3 m of the tank, below the tip or above the opening.
test "each mark holds its volume with an overflow pipe, unless that's too low for any mark" (
  drawn: Sample,
  aside: (Offset, Offset),
  up: PercentUp,
) {
  set_time_limit(120s)
  sample = drawn.with_pipe_inside()
  rim = sample.rim_center()
  if not sample.can_be_gauged(rim) { return }
  tip = sample.height_of(sample.down_stick(rim, sample.stick_length(rim)))
  level = tip + (sample.spill_height(rim) - tip) * (F64(up) + 0.5) / 100.0
  outlet = sample.leveled(Place { x: 50.0 * F64(aside.0), y: 50.0 * F64(aside.1), z: level })
  gauge = gauge_of(sample.text() + overflow_line(outlet), 1) catch Mistake { message } {
    if up < 0 {
      expect message == "line 8: the overflow pipe is at or below the level of the stick's tip"
    } else {
      // Without the pipe, even the first mark is above its level.
      first = gauge_of(sample.text(), 1).marks[0]
      down = sample.stick_length(rim) - F64(first.at) / 10.0
      expect sample.height_of(sample.down_stick(rim, down)) > level - 0.01
      expect message.ends_with("which has no multiple of 1 L")
    }

    return
  }

  expect up >= 0
  if up < 100 { expect gauge.stops_at_overflow_pipe }
  expect_true_gauge(sample, outlet)
}

// Whatever shape the roof had before the hole was cut in it, a user can only check the arrow
// against what's left.
test "with no neck, a ruler laid across the hole can meet the stick at the rim's mark" (
  drawn: Sample,
) {
  set_time_limit(120s)
  sample = Sample { ..drawn.with_pipe_inside(), neck: 0 }
  rim = sample.rim_center()
  if not sample.can_be_gauged(rim) { return }
  gauge = gauge_of(sample.text(), 1)
  marked = gauge.stick.line.at(F64(gauge.rim_at()) / 10.0)
  edge = sample.around_rim(rim).map(place => vec3(place.x, place.y, place.z))
  half = edge.size / 2
  expect any i in 0..half { (edge[i].mix(edge[i + half], 0.5) - marked).length() < 0.06 }
}

// The opening's low edge is 50.3 mm down a slope of 1 in 10, so it overflows at 394.97 mm. The tank
// would hold 31,750 L at 395 mm, which is its 32,000 less a wedge of air 25 mm deep.
test "a round volume that's a hair above the overflow isn't marked" {
  gauge = gauge_of(
    """
      body box length=1000 width=80000 height=400
      tilt toward-drain=1/10
      opening along=800 diameter=100.6
      stick square
      """,
    250,
  )

  expect gauge.overflow_at() == 3949 and gauge.marks.last()?.liters == 31_500
}

// The tank holds exactly `liters` at its overflow, which is `mm` up the stick. It has to be marked
// there, or at most `slack` lower, unless a pebble of 2 mL is put in it.
fn expect_last_mark(tank: Str, liters: Int, mm: Int, slack: Tenths = 0) {
  gauge = gauge_of(tank, liters)
  [mark] = gauge.marks else panic("there's one mark")
  expect mark.liters == liters and 10 * mm - slack <= mark.at <= 10 * mm
  expect gauge.overflow_at() == 10 * mm and gauge.chart.is_sorted()
  pebble = "obstruction box from=0,-10,0 to=10,10,10"
  expect gauge_of("{tank}\n{pebble}", liters) fails Mistake { .. }
}

type Count = Int where 1 <= it <= 10
type Flare = Int where -10 <= it <= 10

test "any trough's last round volume is marked, at its pipe or its brim, and with a meter" (
  size: (Count, Count, Count),
  flare: Flare,
  headroom: Count?,
) {
  set_time_limit(120s)

  // The trough is built of courses that are 200 mm high.
  (meters, wet) = (size.0, size.2)
  courses = wet + (headroom else 0)
  bottom = 400 * size.1 + max(-80 * flare * courses, 0)
  tank = """
    body trough length={1000 * meters} widths=0:{bottom},{200 * courses}:{bottom + 80 * flare * courses}
    opening along=500 diameter=300
    {if headroom is none { "" } else { "overflow at=0,0,{200 * wet}" }}
    """
  liters = meters * wet * (bottom + 40 * flare * wet) / 5
  expect_last_mark(tank, liters, 200 * wet)

  // The meter finds a liter more in the upper half of the depth.
  lower_half = meters * wet * (bottom + 20 * flare * wet) / 10
  run = "metered dips={100 * wet}:0,full:{liters - lower_half + 1}"
  expect_last_mark("{tank}\n{run}", liters + 1, 200 * wet)
}

test "a box's last round volume is marked at any tilt, at an overflow pipe through its center" (
  size: (Count, Count, Count),
  tilt: (Degrees, Degrees),
) {
  set_time_limit(120s)
  (length, width, height) = (1000 * size.0, 500 * size.1, 400 * size.2)
  tank = """
    body box length={length} width={width} height={height}
    tilt toward-drain={tilt.0.abs()} to-right={tilt.1}
    opening along={length / 2} diameter=50
    overflow at={length / 2},0,{height / 2}
    stick square
    """

  // At the steepest roll, ordinary slices can be 0.02% over. README.md has that among its limits.
  slack = if tilt.1.abs() == 45 { 4 } else { 0 }
  expect_last_mark(tank, length * width * height / 2_000_000, height / 2, slack)
}

// It holds exactly 5,600 L at 400 mm. Fine slices find that, but they add or remove no mark, and so
// they aren't used. NOTES.md asks whether this should change.
test "a box at the steepest roll is measured 0.8 L over, and its mark is a tenth too low" {
  gauge = gauge_of(
    """
      body box length=7000 width=2000 height=800
      tilt toward-drain=10 to-right=45
      opening along=3500 diameter=50
      overflow at=3500,0,400
      stick square
      """,
    5600,
  )

  expect liters_text(gauge.capacity()) == "5,600.8 L"
  expect gauge.marks == [Mark { liters: 5600, at: 3999 }]
}

// It holds 7,853,981.6 L.
test "a large round tank's last round volume is marked, though it's within a liter of the brim" {
  set_time_limit(120s)
  tank = "body cylinder length=100000 diameter=10000\nopening along=500 diameter=20 neck=1"
  expect gauge_of(tank, 7_853_981).marks.size == 1
  expect gauge_of(tank, 7_853_982) fails Mistake { .. }
}

test "the liquid in a neck counts" {
  gauge =
    gauge_of("body box length=1000 width=500 height=400\nopening along=500 diameter=400 neck=300")
  expect is_close(F64(gauge.capacity()), 200_000.0 + pi * 20.0 * 20.0 * 30.0)
}

const hopper: [u8] = embed "../examples/hopper.tank"

test "the example hopper's neck is measured from the high side of its hole" {
  expect gauge_of(hopper.utf8_lossy()).rim_at() == 20_322
}

test "the rim is given to the nearest tenth" {
  for (height, rim) in [("400.04", 4000), ("400.06", 4001)] {
    tank = "body box length=100 width=100 height={height}\nopening along=50 diameter=20"
    expect gauge_of(tank).rim_at() == rim
  }
}

const whole_format = """
  name A
  body oval length=300 width=200 height=150 drain-end=dome:40 far-end=cone:30
  extra pipe from=50,0,-20 to=50,0,20 diameter=30 to-diameter=40
  obstruction box from=10,-20,0 to=40,20,50
  obstruction ball center=90,0,60 diameter=30
  tilt toward-drain=3/100 to-right=2
  opening along=200 across=10 diameter=40 neck=15
  overflow at=300,0,160
  stick plumb
  metered dips=empty:0,60.5:2.8,full:7.6
  """

expect gauge_of(whole_format).legs.size == 2

test "a damaged description is gauged or refused, and never panics" (position: u16, byte: u8?) {
  var text = copy whole_format.bytes
  index = Int(position) % text.size
  if byte is some(new_byte) { text[index] = new_byte } else { _ = text.remove(index) }
  gauge = gauge_of(text.utf8_lossy()) catch Mistake { message } {
    expect not message.is_empty()
    return
  }

  expect not gauge.marks.is_empty()
}

const small_drum = """
  body cylinder length=400 diameter=250 ends=dome:60
  tilt toward-drain=8
  opening along=300 diameter=120 neck=20

  """

type Rise = Int where 150 <= it <= 700  // In tenths of a millimeter.
type Percent = Int where 70 <= it <= 170

// A run that begins `gap` above the one before it, or else at its end.
data Pour { gap: Rise?, first: (Rise, Percent), more: List<(Rise, Percent)>, is_draw_off: Bool }

// A run's dips from the lowest, each with the tenths of a liter between it and the lowest. A wet
// length of none is `empty`.
type Dips = List<(Tenths?, Int)>

fn volume_at(gauge: Gauge, length: Tenths?) -> Int {
  if length is some(at) { gauge.chart[at] } else { 0 }
}

// Returns dips that are each some percent of what the plain gauge says. They stop short of its top.
fn Pour.dips(self, plain: Gauge, start: Tenths?) -> Dips {
  var dips: Dips = [(start, 0)]
  for (rise, percent) in [@first] + @more {
    (from, poured) = dips[dips.size - 1]
    to = (from else 0) + rise
    if to > plain.overflow_at() { break }
    shaped = volume_at(plain, to) - volume_at(plain, from)
    dips.push((to, poured + (shaped * percent / 100 + 50) / 100))
  }

  dips
}

fn line_of(dips: Dips, is_draw_off: Bool) -> Text {
  words = dips.map(((length, poured)) => {
    meter = if is_draw_off { 9000 - poured } else { 9000 + poured }
    "{length.map(at => "{at / 10}.{at % 10}") else "empty"}:{meter / 10}.{meter % 10}"
  })

  "metered dips={(if is_draw_off { words.reversed() } else { words }).join(",")}\n"
}

test "the gauge follows the meter between any two dips of a run, and the shape elsewhere" (
  pours: List<Pour>,
) {
  set_time_limit(120s)
  plain = gauge_of(small_drum)
  var text: Text = small_drum, all = List<Dips>(), top: Tenths? = none
  for pour in pours {
    start = if pour.gap is some(gap) { some((top else 0) + gap) } else { top }
    dips = pour.dips(plain, start)
    if dips.size < 2 { break }
    line = line_of(dips, pour.is_draw_off and start is not none)
    text = if all.size % 2 == 0 { line + text } else { text + line }
    top = dips[dips.size - 1].0
    all.push(dips)
  }

  gauge = gauge_of(text)
  expect gauge.stick == plain.stick and gauge.overflow_at() == plain.overflow_at()
  expect gauge.chart.is_sorted()
  for dips in all {
    for (one, poured) in dips {
      for (other, other_poured) in dips {
        expect volume_at(gauge, one) - volume_at(gauge, other) == (poured - other_poured) * 100
      }
    }
  }

  for at in 0..=gauge.overflow_at() {
    below = if at > 0 { some(at - 1) } else { none }
    if all.any(dips => (dips[0].0 else -1) < at <= (dips[dips.size - 1].0 else -1)) { continue }
    expect gauge.chart[at] - volume_at(gauge, below) == plain.chart[at] - volume_at(plain, below)
  }
}
