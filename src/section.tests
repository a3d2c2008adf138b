import vectors { vec3 }
import ./bodies { EndShape }
import ./description
import ./fields { Mistake }
import ./helpers { gauge_of }
import ./model { Neck, Offset, Place, Sample }
import ./pictures { Dot, Picture, Shape }

const box_tank = "body box length=1000 width=500 height=400\nopening along=800 diameter=100\n"

// Returns the corners of what's cut in each view, on the page.
fn cuts(picture: Picture) -> List<List<Dot>> {
  picture.shapes.filter(shape => shape.get("class") == "cut").map(shape => shape.dots())
}

// From the bottom of the tank to its top.
fn liquid_colors(picture: Picture) -> List<Text> {
  picture.stops().map(stop => stop.get("stop-color"))
}

// The floor falls 1 in 10 over the 800 mm from the tip to the drain end.
test "the liquid below the tip is shown in its own color, at its true depth, with its volume" {
  picture = Picture.of(draw(gauge_of("{box_tank}tilt toward-drain=1/10\nstick square")))
  expect picture.says("can't detect the lowest 16.0 L")

  [bottom, top] = picture.gradient().dots() else panic("a gradient has two ends")
  side = cuts(picture)[0]
  lowest = side.max_by(dot => dot.y) else panic("the cut has corners")
  highest = side.min_by(dot => dot.y) else panic("the cut has corners")
  expect (lowest.y - bottom.y).abs() < 2.0 and (highest.y - top.y).abs() < 2.0
  expect lowest.x < highest.x

  // The tank is 100 higher at its far end, and 400 tall. It overflows 25 below its highest point.
  expect picture.stops().map(stop => stop.number("offset"))
    == [80.0 / 500.0, 80.0 / 500.0, 475.0 / 500.0, 475.0 / 500.0]
  expect liquid_colors(picture) == [undetected_color, measured_color, measured_color, "white"]
}

test "a stick that reaches the bottom misses nothing" {
  picture = Picture.of(draw(gauge_of(box_tank)))
  expect picture.says("no liquid that it can't detect")
  expect not liquid_colors(picture).has(undetected_color)
}

test "even a little undetected liquid is reported" {
  picture = Picture.of(draw(gauge_of("{box_tank}extra box from=0,0,-10 to=100,100,0")))
  expect picture.says("can't detect the lowest 0.1 L")
  expect liquid_colors(picture).has(undetected_color)
}

test "both views are on the page, side by side, whatever the tank's proportions" {
  body = each(
    "box length=20000 width=300 height=200",
    "box length=300 width=20000 height=200",
    "upright height=5000 diameter=400 bottom=cone:900",
  )

  picture = Picture.of(draw(gauge_of("body {body}\nopening along=100 diameter=50")))
  [side, end] = cuts(picture) else panic("there are two views")
  for dot in side + end {
    expect F64(margin + label_width) <= dot.x <= F64(page_width - margin)
    expect views_top - 1.0 <= dot.y <= views_top + views_height + 1.0
  }

  expect side.all(left => end.all(right => left.x + F64(label_width) < right.x))
}

// Returns the height on the page of each dashed line in a view, and the volume that's beside it.
fn levels_in(view: [Shape]) -> List<(F64, Text)> {
  view.filter(shape => shape.get("class") == "level").map(line => {
    expect line.top_left().y == line.bottom_right().y
    label = view.first_where(shape => {
      shape.name == "text"
        and (shape.start() - line.start()).length() < 15.0
        and shape.get("fill") == line.get("stroke")
    })

    (line.start().y, label?.words else panic("a level has a label"))
  })
}

fn stroked(view: [Shape], color: Str) -> Shape {
  view.first_where(shape => shape.name == "path" and shape.get("stroke") == color)
    else panic("a path is stroked in {color}")
}

// The stick's path begins at its tip.
fn stick_in(view: [Shape]) -> Shape { stroked(view, "#e3c07f") }

test "the line at the tip has the undetected volume, and the one above it has the capacity" {
  picture = Picture.of(draw(gauge_of("{box_tank}tilt toward-drain=1/10\nstick square")))
  expect picture.groups().size == 2
  for view in picture.groups() {
    [(spill, full), (tip, hidden)] = levels_in(view) else panic("there are two levels")
    expect tip == stick_in(view).start().y and hidden == "16.0 L"
    expect spill < tip and full == "198.4 L"
  }
}

test "the legend says what each color is, and how much of it there is" {
  pump = "obstruction box from=700,-50,0 to=900,50,100"
  picture = Picture.of(draw(gauge_of("{box_tank}{pump}")))
  rows = picture.shapes
    .filter(shape => shape.name == "text" and shape.start().y > views_top + views_height + 150.0)
    .map(text => (picture.color_at(text.start() - vec2(50.0, 10.0)), text.words))
  expect rows == [
    (
      "#f28c1e",
      "The stick can't detect the lowest 48.0 L. With that much or less in the tank, it comes out dry.",
    ),
    ("#a6d4f2", "It measures from there up to 198.0 L."),
    (
      "#b3261e",
      "Any more overflows at the opening. Its rim is 300.0 mm from the stick's tip, where it rests on an obstruction.",
    ),
    ("#767f87", "Obstructions, which hold no liquid."),
  ]
}

// The stick is 800 of the 1000 mm along, and 100 mm to the right of the middle of the 500.
test "the drain end is at the left of one view, and the tank's right is at the right of the other" {
  tank = box_tank.replace("along=800", "along=800 across=100")
  [side, end] = Picture.of(draw(gauge_of(tank))).groups() else panic("there are two views")
  for (view, caption, share) in [
    (side, "From the side, with the drain end at the left", 0.8),
    (end, "From the drain end", 0.7),
  ] {
    expect view.any(shape => shape.words == caption)
    walls = view[0]
    (left, right) = (walls.top_left().x, walls.bottom_right().x)
    expect ((stick_in(view).start().x - left) / (right - left) - share).abs() < 0.001
  }
}

test "a collar is the top of the tank, though the peak that was cut away was higher" {
  tank = "body upright height=2000 diameter=2000 top=cone:400\nopening along=0 diameter=450 neck=20"
  for view in Picture.of(draw(gauge_of(tank))).groups() {
    (walls, rim) = (view[0], stroked(view, overflow_color))
    expect rim.top_left().y == rim.bottom_right().y == walls.top_left().y
    expect (walls.bottom_right().y - rim.start().y - views_height).abs() < 0.2
  }
}

test "with no neck, the roof ends at the rim" {
  tank = "body upright height=1500 diameter=1400 top=cone:700\nopening along=0 diameter=600"
  for view in Picture.of(draw(gauge_of(tank))).groups() {
    rim = stroked(view, overflow_color).top_left().y
    expect view[0].top_left().y == rim and (stroked(view, "#22303a").top_left().y - rim).abs() < 0.2
  }
}

// The baffle is under the stick, and is given as far wider than the tank, which cuts it off.
test "an obstruction that sticks out of one view doesn't hide the liquid in the other" {
  baffle = "obstruction box from=780,-5000,0 to=820,5000,100"
  picture = Picture.of(draw(gauge_of("{box_tank}{baffle}")))
  tip = stick_in(picture.groups()[0]).start()
  expect picture.color_at(tip + vec2(0.0, 50.0)) == obstruction_color
  expect picture.color_at(tip + vec2(-200.0, 50.0)) == undetected_color
}

// One view of a modeled tank. Places are as the tank stands, with z straight up. `dot` is where the
// stick's tip is on the page.
data Sight { is_side: Bool, tip: Place, dot: Dot, scale: F64, bounds: Bounds }

fn Sight.has(self, dot: Dot) -> Bool { dot.max(@bounds.low).min(@bounds.high) == dot }

fn Sight.rightward(self, place: Place) -> F64 {
  if @is_side { place.x } else { place.y }
}

fn Sight.dot_of(self, place: Place) -> Dot {
  @dot + vec2(@rightward(place) - @rightward(@tip), @tip.z - place.z).scale(@scale)
}

fn Sight.to_the_right(self, place: Place, distance: F64) -> Place {
  if @is_side {
    Place { ..place, x: place.x + distance }
  } else {
    Place { ..place, y: place.y + distance }
  }
}

// Takes the view's scale from the width of the rim, and its position from the stick's tip.
fn Sight.of(view: [Shape], is_side: Bool, sample: Sample, rim: Place) -> Sight {
  tip = sample.tilted(sample.down_stick(rim, sample.stick_length(rim)))
  bounds = Bounds.of(view[0].dots())
  sight = Sight { is_side, tip, dot: stick_in(view).start(), scale: 1.0, bounds }
  around = sample.around_rim(rim).map(place => sight.dot_of(sample.tilted(place)))
  drawn = stroked(view, overflow_color)
  Sight { ..sight, scale: (drawn.bottom_right() - drawn.top_left()).x / Bounds.of(around).size().x }
}

// An edge may be drawn a millimeter or so from where it is, so each probe has a few tries.
const nudges = [(0.0, 0.0), (1.5, 0.5), (-1.5, -0.5), (0.5, -1.5), (-0.5, 1.5)]

// Probes the plane of the cut, down the stick and to each side of it.
fn expect_true_cut(picture: Picture, sight: Sight, sample: Sample, rim: Place, spill: F64) {
  for down in -200..900 by 37 {
    for right in -600..600 by 37 {
      expect nudges.any(((lower, further)) => {
        on_stick = sample.tilted(sample.down_stick(rim, F64(down) + lower))
        place = sight.to_the_right(on_stick, F64(right) + further)
        seen = picture.color_at(sight.dot_of(place))
        if not sample.is_inside(sample.leveled(place), rim) {
          return not sight.has(sight.dot_of(place))
            or (seen != undetected_color and seen != measured_color)
        }

        if sample.is_obstructed(sample.leveled(place)) { return seen == obstruction_color }
        if place.z < sight.tip.z { return seen == undetected_color }
        seen == if place.z < spill { measured_color } else { "white" }
      })
    }
  }
}

// The cut may miss the undetected liquid altogether, so all of it has to be in the paler orange.
fn expect_all_undetected(
  picture: Picture,
  view: [Shape],
  sight: Sight,
  sample: Sample,
  rim: Place,
) {
  pale = view.first_where(shape => shape.number("opacity") >= 0.3) else panic("there's a pale fill")
  for place in sample.spread(27).filter(place => sample.holds_liquid_at(place, rim)) {
    standing = sample.tilted(place)
    if standing.z > sight.tip.z - 3.0 { continue }
    expect nudges.any(((right, down)) => {
      dot = sight.dot_of(standing) + vec2(right, down).scale(sight.scale)
      pale.fills(dot) and picture.paint_at(pale, dot) == undetected_color
    })
  }
}

fn expect_true_numbers(view: [Shape], sight: Sight, sample: Sample, rim: Place, gauge: Gauge) {
  length = sample.stick_length(rim)
  stick = stick_in(view)
  expect stick.top_left().y < sight.dot_of(sample.tilted(rim)).y

  texts = view.filter(shape => shape.words.to_int() is not none)
  ticks = view.filter(shape => shape.get("stroke") == "black")
  expect texts.size == ticks.size > 0
  for index, text in texts {
    mark = gauge.marks.first_where(mark => mark.liters == text.words.to_int())
      else panic("each number is a mark's")
    on_stick = sample.tilted(sample.down_stick(rim, length - F64(mark.at) / 10.0))
    middle = text.start() - vec2(24.0, 0.36 * text.number("font-size"))
    expect (middle - sight.dot_of(on_stick)).length() < 1.5 * sight.scale
    expect (ticks[index].bottom_right().y - middle.y).abs() < 1.0
    if index > 0 {
      expect texts[index - 1].start().y - text.start().y >= text.number("font-size")
    }
  }
}

test "each view colors the model's liquid, and has the stick's numbers in place" (drawn: Sample) {
  set_time_limit(120s)
  sample = drawn.with_pipe_inside()
  rim = sample.rim_center()
  if not sample.can_be_gauged(rim) { return }
  gauge = gauge_of(sample.text(), 1)
  picture = Picture.of(draw(gauge))
  spill = sample.spill_height(rim)
  for index, view in picture.groups() {
    sight = Sight.of(view, index == 0, sample, rim)
    [(spill_y, _), (tip_y, _)] = levels_in(view) else panic("there are two levels")
    expect tip_y == sight.dot.y
    expect ((tip_y - spill_y) / sight.scale - (spill - sight.tip.z)).abs() < 1.5

    expect_true_cut(picture, sight, sample, rim, spill)
    expect_all_undetected(picture, view, sight, sample, rim)
    expect_true_numbers(view, sight, sample, rim, gauge)
  }
}

// The shape gives 16 L below the tip, and 198.4 L in all.
test "a corrected section says so, has the corrected volumes, and draws the same tank" {
  tank = "{box_tank}tilt toward-drain=1/10\nstick square\n"
  plain = Picture.of(draw(gauge_of(tank, 50)))
  picture =
    Picture.of(draw(gauge_of("{tank}metered dips=empty:0,70:55,170:100,270:150,full:200", 50)))
  expect picture.texts().has("Corrected by metered dips.")
  expect picture.texts().has("It measures from there up to 200.0 L.")
  expect picture.says("can't detect the lowest 17.6 L")
  for index, view in picture.groups() {
    plain_view = plain.groups()[index]
    [(spill, _), (tip, _)] = levels_in(plain_view) else panic("there are two levels")
    expect levels_in(view) == [(spill, "200.0 L"), (tip, "17.6 L")]
    expect view[0] == plain_view[0] and stick_in(view) == stick_in(plain_view)

    // 50 L comes sooner, 100 and 150 stay where they were, and there's now room for 200.
    ticks = view.filter(shape => shape.get("stroke") == "black")
    plain_ticks = plain_view.filter(shape => shape.get("stroke") == "black")
    expect ticks[0].start().y > plain_ticks[0].start().y and ticks[1..3] == plain_ticks[1..]
    expect ticks.size == 4
  }
}

// The tank is so small that the 0.09 mm from the overflow's distance up to the pipe would show.
test "the liquid stops at the overflow pipe's distance, and the tank is drawn as it was" {
  tank = "body box length=100 width=100 height=200\nopening along=50 diameter=20\n"
  plain = Picture.of(draw(gauge_of(tank, 1)))
  picture = Picture.of(draw(gauge_of("{tank}overflow at=900,0,150.09", 1)))
  expect picture.texts().has("It measures from there up to 1.5 L.")
  expect picture.texts().has(
    "Any more runs out of the overflow pipe. The opening's rim is 200.0 mm from the stick's tip."
  )

  for index, view in picture.groups() {
    plain_view = plain.groups()[index]
    [(brim, _), (tip, _)] = levels_in(plain_view) else panic("there are two levels")
    [(spill, full), lower] = levels_in(view) else panic("there are two levels")
    expect (spill - (tip + 0.75 * (brim - tip))).abs() < 0.11 and full == "1.5 L"
    expect lower == (tip, "0.0 L")

    beside_stick = stick_in(view).start().x - 100.0
    expect picture.color_at(vec2(beside_stick, spill + 0.2)) == measured_color
    expect picture.color_at(vec2(beside_stick, spill - 0.2)) == "white"
    expect view[0] == plain_view[0] and stick_in(view) == stick_in(plain_view)
    expect stroked(view, overflow_color) == stroked(plain_view, overflow_color)
  }
}

type Peak = upright | barrel | cylinder | oval | box_extra | pipe_extra | ball_extra | loose_extra

// Each has a top that's within 100 of the origin in plan. The turret is beside the hole, and stays.
fn Peak.tank(self, end: EndShape) -> Text {
  flat_roof = "body upright height=600 diameter=900"
  turret = "extra box from=-20,280,300 to=20,340,1000"
  peaked = match self {
    :upright => "{flat_roof} top={end.name}:300"
    :barrel => "body barrel diameters=0:800,500:800,700:200,800:100 top={end.name}:50"
    :cylinder => "body cylinder length=50 diameter=800 ends={end.name}:400"
    :oval => "body oval length=50 width=900 height=700 ends={end.name}:350"
    :box_extra => "{flat_roof}\nextra box from=-50,-50,500 to=50,50,700"
    :pipe_extra => "{flat_roof}\nextra pipe from=-300,0,300 to=30,20,700 diameter=80"
    :ball_extra => "{flat_roof}\nextra ball center=0,0,600 diameter=180"
    :loose_extra => "{flat_roof}\nextra pipe from=-50,0,640 to=50,0,640 diameter=80"
  }

  "{peaked}\n{turret}"
}

test "on any body, what stood in the hole above its edge is gone, and nothing else is" (
  peak: Peak,
  end: EndShape,
  aside: (Offset, Offset),
  neck: Neck?,
) {
  set_time_limit(120s)
  (x, y) = (F64(aside.0), F64(aside.1))
  holed = "{peak.tank(end)}\nopening along={x} across={y} diameter=400"
  text = "{holed} neck={neck else 0}"
  gauge = gauge_of(text)

  // The edge's highest point may be between two points of a bare rim, so it's found from a flat
  // one.
  edge = gauge_of("{holed} neck=1").stick.rim[0].z - 1.0
  rim = edge + F64(neck else 0)

  // What's drawn in the hole goes as high as the rim, and no higher.
  in_hole = gauge.stick.tank.spaces
    .flat_map(solid => solid.surface())
    .filter(point => (point.x - x).hypot(point.y - y) < 200.1)
  if peak == :loose_extra and rim == edge {
    expect in_hole.is_empty()  // All of it is gone, and the flat roof has no corners there.
  } else {
    expect in_hole.map(point => point.z).max() is some(top) and (top - rim).abs() < 0.1
  }

  // A small obstruction fits wherever the tank is left, and nowhere above the rim.
  described = description.parse(text).tank.spaces
  for z in [edge - 50.0, edge - 0.2, rim + 1.2, rim + 20.0] {
    for point in [vec3(0.0, 0.0, z), vec3(-50.0, 15.0, z), vec3(0.0, 310.0, z)] {
      is_left = described.any(solid => solid.has(point)) and (z < edge or point.y > 300.0)
      if not is_left and z < edge { continue }  // It may be in the neck.
      expect gauge.stick.tank.spaces.any(solid => solid.has(point)) == is_left
      with_ball = "obstruction ball center={point.x},{point.y},{z} diameter=2\n{text}"
      if is_left {
        expect description.parse(with_ball) succeeds
      } else {
        expect description.parse(with_ball) fails Mistake {
          message: "line 1: this obstruction doesn't reach into the tank",
        }
      }
    }
  }

  // So does a lid, if it comes 1 mm below the rim.
  lid = "obstruction box from=-260,-260,{rim - 1.0} to=260,260,2000"
  expect description.parse("{lid}\n{text}") succeeds
}
