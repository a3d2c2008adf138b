// These tests read the SVG files back, and measure them as someone with a ruler would.
import vectors { vec2 }
import ./helpers { gauge_of }
import ./marks { Mark }
import ./pictures { Dot, Picture, Shape }

// A strip that's been cut out, and glued `from` the tip. Its end lines were at `bottom` and `top`.
data Cutout { shapes: List<Shape>, from: F64, bottom: F64, top: F64, left: F64, right: F64 }

// Joins the strips end line to end line.
fn cut_out(sheets: [Text]) -> List<Cutout> {
  var cutouts = List<Cutout>(), from = 0.0
  for shapes in sheets.flat_map(sheet => Picture.of(sheet).groups()) {
    [bottom, top] =
      of_class(shapes, "joint").map(line => line.start().y) else panic("a strip has two end lines")
    edge =
      shapes.first_where(shape => shape.get("fill") == "none") else panic("a strip has an edge")
    (left, right) = (edge.top_left().x, edge.bottom_right().x)
    cutouts.push(Cutout { shapes, from, bottom, top, left, right })
    from += bottom - top
  }

  cutouts
}

fn of_class(shapes: [Shape], class: Str) -> List<Shape> {
  shapes.filter(shape => shape.get("class") == class)
}

fn whole(length: F64) -> Tenths { length.round().to_int() else panic("a length is finite") }

// Returns how far from the tip this dot of a shape ends up. Returns none if it can't be seen there,
// because it's cut off, under the next strip, clipped or painted over.
fn Cutout.distance(self, shape: Shape, dot: Dot) -> Tenths? {
  if not (@top < dot.y <= @bottom and @left <= dot.x <= @right) { return none }
  index = @shapes.find(shape) else panic("the shape is on this strip")
  if shape.is_clipped_at(dot) or @shapes[index + 1..].any(over => over.fills(dot)) { return none }
  whole(@from + @bottom - dot.y)
}

data SeenTick { at: Tenths, length: F64 }

// `foot` and `head` are from the tip, and `left` is from the strip's edge.
data SeenNumber { liters: Int, foot: Tenths, head: Tenths, left: F64 }

fn ticks_on(cutouts: [Cutout]) -> List<SeenTick> {
  cutouts.flat_map(cutout => of_class(cutout.shapes, "mark").filter_map(line => {
    [start, end] = line.dots() else panic("a line has two ends")
    at = try cutout.distance(line, start)
    expect start.x == cutout.left and cutout.distance(line, end) == at
    expect line.get("stroke") == "black" and line.number("stroke-width") >= 1.0
    SeenTick { at, length: end.x - start.x }
  }))
}

// The size of a digit in Helvetica, as a share of the font's size.
const digit_size = vec2(0.56, 0.72)

// A joint may run through a number. Then it takes both strips to show all of it.
fn numbers_on(cutouts: [Cutout]) -> List<SeenNumber> {
  var feet = List<SeenNumber>(), heads = List<SeenNumber>()
  for cutout in cutouts {
    for text in of_class(cutout.shapes, "liters") {
      size = digit_size.scale(text.number("font-size"))
      start = text.start()
      end = start + vec2(size.x * F64(text.words.size), -size.y)
      seen = SeenNumber {
        liters: text.words.replace(",", "").to_int() else panic("a volume is a whole number"),
        foot: whole(cutout.from + cutout.bottom - start.y),
        head: whole(cutout.from + cutout.bottom - end.y),
        left: start.x - cutout.left,
      }

      if cutout.distance(text, start) is not none { feet.push(seen) }
      if cutout.distance(text, end) is not none { heads.push(seen) }
    }
  }

  expect feet == heads
  feet
}

// Returns each tick's distance from the tip once the strips are joined, and the number beside it.
fn join_strips(sheets: [Text]) -> List<(Tenths, Int?)> {
  cutouts = cut_out(sheets)
  ticks = ticks_on(cutouts)
  var found: List<(Tenths, Int?)> = ticks.map(tick => (tick.at, none))
  numbers = numbers_on(cutouts)
  for index, seen in numbers {
    if index > 0 { expect numbers[index - 1].head < seen.foot }

    // A number belongs to the one tick that comes up to it, and is centered on that tick unless it
    // has been moved up to clear the tip.
    beside = ticks.filter(tick => {
      seen.foot - 4 <= tick.at <= seen.head and tick.length > seen.left - 10.0
    })

    expect beside.size == 1 and beside[0].length < seen.left
    off_center = (seen.foot + seen.head) / 2 - beside[0].at
    expect off_center.abs() <= 1 or (off_center > 0 and seen.foot <= 4)
    found[ticks.find(beside[0]) else panic("it's one of the ticks")].1 = seen.liters
  }

  found
}

// Each millimeter of depth is one liter.
fn box_of_height(height: Int) -> Text {
  "body box length=1000 width=1000 height={height}\nopening along=500 diameter=100\n"
}

type Height = Int where 50 <= it <= 2000

test "joined strips have each mark at its true distance, even on a joint" (
  height: Height,
  paper: Paper,
) {
  expected = List.filled_by(height / 10, index => ((index + 1) * 100, some((index + 1) * 10)))
  expect join_strips(draw(gauge_of(box_of_height(height), 10), paper)) == expected
}

test "joined strips have all the marks of a tilted tank, even if there's no room to number them" {
  gauge = gauge_of(
    """
      body cylinder length=2400 diameter=1200 ends=dome:250
      tilt toward-drain=3
      opening along=1900 diameter=400 neck=120
      """,
    5,
  )
  found = join_strips(draw(gauge, each(Paper.all)))
  expect found.map(tick => tick.0) == gauge.marks.map(mark => mark.at)
  expect found.any(tick => tick.1 is none)
  for (at, number) in found {
    if number is some(liters) { expect gauge.marks.has(Mark { liters, at }) }
  }
}

// The marks are 5 mm apart, and the sump moves them all down by a tenth at a time. So in one tank
// or another, a joint cuts through each part of a number.
test "without a chosen step, every mark has all of its number, even at a joint or the tip" {
  first_at = each(1..=50)
  sump = "extra box from=0,200,{first_at - 100} to=1000,300,0"
  gauge = gauge_of("{box_of_height(400)}{sump}")
  expect gauge.marks[0] == Mark { liters: 10, at: first_at } and gauge.step == 5
  expect join_strips(draw(gauge, :a4)) == gauge.marks.map(mark => (mark.at, some(mark.liters)))
}

test "a long number is made small enough for its strip" {
  gauge =
    gauge_of("body box length=100000 width=100000 height=1200\nopening along=500 diameter=100")
  expect join_strips(draw(gauge, :a4)) == gauge.marks.map(mark => (mark.at, some(mark.liters)))
  expect gauge.marks.last()?.liters == 12_000_000
}

// The floor slopes 1 in 10, so the opening overflows `drop` mm below the center of its rim.
fn sloping_box(height: Int, drop: Int) -> Gauge {
  gauge_of("""
    body box length=1000 width=1000 height={height}
    tilt toward-drain=1/10
    opening along=500 diameter={20 * drop}
    stick square
    """)
}

fn of_color(shapes: [Shape], name: Str, color: Str) -> List<Shape> {
  shapes.filter(shape => shape.name == name and shape.get("fill") == color)
}

// Returns the stretches of the joined strips that have this color, `inset` from their left edge.
fn colored_on(cutouts: [Cutout], color: Str, inset: F64) -> List<(Tenths, Tenths)> {
  var stretches = List<(Tenths, Tenths)>()
  for cutout in cutouts {
    for shade in of_color(cutout.shapes, "rect", color) {
      for height in 0..whole(cutout.bottom - cutout.top) {
        if not shade.fills(vec2(cutout.left + inset, cutout.bottom - F64(height) - 0.5)) {
          continue
        }

        at = whole(cutout.from) + height
        if edit stretches.last() is some(last) and last.1 == at {
          last.1 += 1
        } else {
          stretches.push((at, at + 1))
        }
      }
    }
  }

  stretches
}

// `rim` and `overflow` are in millimeters from the tip.
fn expect_true_opening(sheets: [Text], rim: Int, overflow: Int) {
  cutouts = cut_out(sheets)
  end = whole(cutouts.sum(cutout => cutout.bottom - cutout.top))
  expect end >= (max(rim, overflow) + 15) * 10
  expect colored_on(cutouts, "#fbdad5", 10.0) == [(overflow * 10, end)]

  // An arrow's path begins at its point.
  arrows = cutouts.flat_map(cutout => {
    of_color(cutout.shapes, "path", "#b3261e")
      .filter_map(arrow => { cutout.distance(arrow, arrow.start()) })
  })

  expect arrows == [rim * 10]

  words = cutouts.flat_map(cutout => {
    of_color(cutout.shapes, "text", "#b3261e")
      .filter_map(text => (text.words, try cutout.distance(text, text.start())))
  })

  [warning, label] = words.sorted() else panic("there are two words in red")
  expect warning.0 == "OVERFLOW" and warning.1 > overflow * 10
  expect label.0 == "rim" and rim * 10 < label.1 < rim * 10 + 30
}

type Drop = Int where 1 <= it <= 45

test "the arrow is at the rim, and the shading begins at the overflow" (
  height: Height,
  drop: Drop,
  paper: Paper,
) {
  expect_true_opening(draw(sloping_box(height, drop), paper), height, height - drop)
}

// This stick takes 26 strips of 220 mm, so the last joint is at 5,500 mm.
test "the rim's arrow and the overflow's shading are true below a joint, on it or above it" {
  (height, drop) = (each(5486, 5499, 5500, 5501, 5520), each(1, 20, 45))
  expect_true_opening(draw(sloping_box(height, drop), :a4), height, height - drop)
}

// The hole's center is in a well 150 mm deep, and all of its rim is on the raised part around that.
test "the rim's arrow and the overflow's shading are true where the hole takes in a well" {
  var tank = "body box length=1000 width=1000 height=150\nopening along=500 diameter=300\n"
  for (from, to) in [
    ("0,-500", "450,500"),
    ("550,-500", "1000,500"),
    ("0,-500", "1000,-50"),
    ("0,50", "1000,500"),
  ] {
    tank.add("extra box from={from},100 to={to},300\n")
  }

  expect_true_opening(draw(gauge_of(tank), :a4), 300, 300)
}

test "what a sheet says to measure is what a ruler finds" (height: Height, paper: Paper) {
  sheets = draw(gauge_of(box_of_height(height)), paper)
  cutouts = cut_out(sheets)
  for sheet in sheets {
    picture = Picture.of(sheet)
    [bar] = picture.shapes.filter(shape => shape.name == "path" and shape.group is none)
      else panic("a sheet has one bar")
    expect bar.bottom_right().x - bar.top_left().x == 1000.0
    expect picture.says("This bar must measure 100 mm.")
    expect picture.says("glue it over the tab before, line to line") == (cutouts.size > 1)
    for cutout in cutouts {
      expect picture.says("each strip must measure {(cutout.bottom - cutout.top) / 10.0} mm.")
    }
  }

  // Each end line says how far it is from the tip, just above itself.
  for cutout in cutouts {
    labels = of_color(cutout.shapes, "text", "#1769aa")
    expect labels.size == 2
    for index, y in [cutout.bottom, cutout.top] {
      expect labels[index].words == "{(cutout.from + cutout.bottom - y) / 10.0} mm"
      expect 0.0 < y - labels[index].start().y < 20.0
    }
  }
}

test "the strips say what order they go in, and each but the last has a tab" {
  cutouts = cut_out(draw(gauge_of("name Big\n{box_of_height(1000)}"), :a4))
  captions = cutouts.map(cutout => of_color(cutout.shapes, "text", "#555").map(text => text.words))
  expect captions == [
    ["Tab for strip 2", "Tip of the stick"],
    ["Tab for strip 3", "Goes on strip 1"],
    ["Tab for strip 4", "Goes on strip 2"],
    ["Tab for strip 5", "Goes on strip 3"],
    ["Goes on strip 4"],
  ]

  for index, cutout in cutouts {
    expect cutout.shapes.any(shape => shape.words == "Strip {index + 1} of 5 · liters · Big")
    tabs = of_color(cutout.shapes, "rect", "#e4e4e4").map(rect => {
      (cutout.top - rect.bottom_right().y, cutout.top - rect.top_left().y)
    })

    expect tabs == if index < 4 { [(0.0, 100.0)] } else { [] }
  }
}

test "every sheet gives the step, and says to hold the stick as it was gauged" {
  (line, held) =
    each(("", "plumb"), ("stick plumb", "plumb"), ("stick square", "square to the tank's floor"))

  sheets = draw(gauge_of("{box_of_height(1000)}tilt toward-drain=2\n{line}", 25), :a4)
  expect sheets.size == 2
  for index, sheet in sheets {
    expect Picture.of(sheet)
      .texts()
      .has(
        "Sheet {index + 1} of 2. A mark every 25 liters. Hold the stick {held}, in the center of the opening."
      )
  }
}

fn expect_room_for_all(height: Height, paper: Paper) {
  plain = box_of_height(height)
  corrected = "{plain}metered dips=empty:0,full:{height}"
  for sheet in [plain, corrected].flat_map(text => draw(gauge_of(text), paper)) {
    picture = Picture.of(sheet)
    for shape in picture.shapes[1..] {  // The first is the paper itself.
      for dot in shape.dots().filter(dot => not shape.is_clipped_at(dot)) {
        expect 150.0 <= dot.x <= picture.size.x - 150.0 and 150.0 <= dot.y <= picture.size.y - 150.0
      }
    }

    cutouts = cut_out([sheet])
    for index in 1..cutouts.size {
      expect cutouts[index - 1].right + 100.0 <= cutouts[index].left
    }
  }
}

test "nothing is drawn where a printer can't reach, and no strip runs into another" (
  height: Height,
  paper: Paper,
) {
  expect_room_for_all(height, paper)
}

test "a sheet that's full of strips keeps them apart, and where a printer can reach" {
  expect_room_for_all(2000, each(Paper.all))
}

test "a sheet is the size of its paper, and its strips are clear of the heading and the margin" {
  (paper, count, size) = each(
    (Paper.a4, 2, vec2(2100.0, 2970.0)),
    (Paper.letter, 3, vec2(2159.0, 2794.0)),
    (Paper.roll, 1, vec2(2100.0, 18370.0)),
  )

  sheets = draw(gauge_of(box_of_height(1745)), paper)
  expect sheets.size == count
  for sheet in sheets { expect Picture.of(sheet).size == size }
  for cutout in cut_out(sheets) {
    expect cutout.right <= size.x - F64(margin)
    expect cutout.shapes.all(shape => shape.name != "line" or shape.start().y >= F64(header))
  }
}

test "a name can't break the picture" {
  sheet = draw(gauge_of("name A & <b>\n{box_of_height(100)}"), :a4)[0]
  expect Picture.of(sheet).texts().has("A & <b>")
}

const green = "#1e9e46"

// Expects a bar over just these stretches of the joined strips, and the gauge's marks beside it.
fn expect_true_bar(gauge: Gauge, paper: Paper, stretches: [(Tenths, Tenths)]) {
  sheets = draw(gauge, paper)
  cutouts = cut_out(sheets)
  expect colored_on(cutouts, green, 312.0) == stretches
  expect join_strips(sheets) == gauge.marks.map(mark => (mark.at, some(mark.liters)))
  for cutout in cutouts {
    for bar in of_color(cutout.shapes, "rect", green) {
      left = bar.top_left().x
      expect bar.bottom_right().x == cutout.right
      for tick in of_class(cutout.shapes, "mark") { expect tick.bottom_right().x < left }
      for text in of_class(cutout.shapes, "liters") {
        expect text.start().x + digit_size.x * text.number("font-size") * F64(text.words.size)
          < left
      }

      // The strip's name runs upward, and its descenders are on the right.
      for text in of_color(cutout.shapes, "text", "#666") {
        expect text.start().x + 0.25 * text.number("font-size") < left
      }

      // Nothing is painted over the bar, and it isn't painted over the rim's arrow.
      index = cutout.shapes.find(bar) else panic("the bar is on this strip")
      expect of_color(cutout.shapes[..index], "path", "#b3261e").is_empty()
      middle = bar.top_left().mix(bar.bottom_right(), 0.5)
      expect not cutout.shapes[index + 1..].any(over => over.fills(middle))
    }
  }
}

type WholeMm = Int where 0 <= it <= 700

// Each run has three of the dips, so there's a gap after every second leg.
test "the green bar covers just the legs, and hides no mark or number" (
  drawn: List<WholeMm>,
  paper: Paper,
) {
  set_time_limit(120s)
  ends = Set.of(drawn).keys().sorted()
  var text = box_of_height(700), stretches = List<(Tenths, Tenths)>()
  for run in ends.chunks(3) {
    if run.size < 2 { break }
    text.add("metered dips={run.map(at => "{at}:{at}").join(",")}\n")
    stretches.push((run[0] * 10, run[run.size - 1] * 10))
  }

  expect_true_bar(gauge_of(text), paper, stretches)
}

// The joints are at 180, 360 and 540 mm.
test "the green bar is true where a leg ends below a joint, on it, under its tab or past that" {
  at = each(1799, 1800, 1801, 1850, 1900, 1901)
  (low, high) = ("{at / 10}.{at % 10}", "{at / 10 + 180}.{at % 10}")
  runs = "metered dips=empty:0,{low}:190\nmetered dips=full:0,{high}:330"
  gauge = gauge_of("{box_of_height(700)}{runs}")
  expect cut_out(draw(gauge, :a4)).map(cutout => cutout.from) == [0.0, 1800.0, 3600.0, 5400.0]
  expect_true_bar(gauge, :a4, [(0, at), (at + 1800, 7000)])
}

test "the green bar is clear of long numbers, and a leg that's wholly below the tip has none" {
  wide = "body box length=100000 width=100000 height=300\nopening along=500 diameter=100\n"
  expect_true_bar(gauge_of("{wide}metered dips=0:0,full:3100000"), :a4, [(0, 3000)])
  sump = "extra box from=0,200,-100 to=1000,300,0\n"
  expect_true_bar(gauge_of("{box_of_height(300)}{sump}metered dips=empty:0,0:11"), :a4, [])
}

test "a correction doesn't move the rim's arrow or the overflow" {
  gauge = gauge_of("""
    body box length=1000 width=1000 height=500
    tilt toward-drain=1/10
    opening along=500 diameter=400
    stick square
    metered dips=empty:0,full:600
    """)
  expect_true_opening(draw(gauge, :a4), 500, 480)
  expect_true_bar(gauge, :a4, [(0, 4800)])
}

test "every corrected sheet says so, and what the bar means, clear of all else" {
  gauge = gauge_of("{box_of_height(1745)}metered dips=10:0,20:10")
  for sheet in draw(gauge, each(Paper.all)) {
    shapes = Picture.of(sheet).shapes[1..]
    [note] = shapes.filter(shape => shape.words.starts_with("Corrected by metered dips."))
      else panic("a sheet says it once")
    expect note.words.contains("The marks beside the green bar were measured")
    for other in shapes.filter(shape => shape != note) {
      for dot in other.dots().filter(dot => not other.is_clipped_at(dot)) {
        expect not (-40.0 < dot.y - note.start().y < 20.0)
      }
    }
  }
}

// The joints are 180 mm apart, so the shading may cover several whole strips below the rim's.
test "the shading and the bar follow an overflow pipe, and the arrow and the strips don't" {
  (pipe, paper) = (each(20, 179, 180, 181, 500, 699, 700), each(Paper.all))
  gauge = gauge_of("{box_of_height(700)}overflow at=0,0,{pipe}\nmetered dips=0:0,full:{pipe}")
  sheets = draw(gauge, paper)
  expect_true_opening(sheets, 700, pipe)
  expect_true_bar(gauge, paper, [(0, pipe * 10)])

  plain = cut_out(draw(gauge_of(box_of_height(700)), paper))
  expect cut_out(sheets).map(cutout => (cutout.bottom, cutout.top))
    == plain.map(cutout => (cutout.bottom, cutout.top))
}
