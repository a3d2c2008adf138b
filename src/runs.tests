fn run_of(dips: Str, line_number: Int = 1) -> Run { Run.parse(["dips={dips}"], line_number) }

fn mistake_in(dips: Str) -> Text {
  _ = run_of(dips) catch Mistake { message } { return message }
  "accepted"
}

test "a run keeps its dips in order, in tenths of a millimeter and milliliters" {
  expect run_of("empty:0,0:7,242.5:0500.1,full:10000000000.0").dips == [
    Dip { depth: :empty, meter: 0 },
    Dip { depth: :wet(0), meter: 7000 },
    Dip { depth: :wet(2425), meter: 500_100 },
    Dip { depth: :full, meter: 10_000_000_000_000 },
  ]
}

test "a number is plain, in range, and has one decimal at most" {
  not_plain = ["", "-1", "+5", ".5", "5.", "5.x", "5.5.5", "1e3", "nan", "5mm", "1_0", "Full"]
  too_large = ["10000000000.1", "10000000001", "9223372036854775807", "99999999999999999999"]
  wrong = each(not_plain[..] + too_large + ["5.00", "5.25", "emptyx"])
  for dip in ["{wrong}:9", "9:{wrong}"] {
    expect mistake_in("1:0,{dip}").starts_with("the dip \"{dip}\" should be a wet length")
  }
}

test "a dip has just two parts, and only its first may be a word" {
  dips =
    each("", "1:0,", ",1:0,2:1", "1:0,2", "1:0,2:1:3", "1:0,2:1,500", "1:0,2:full", "1:empty,2:1")
  expect mistake_in(dips).starts_with("the dip ")
}

test "a run has two dips, a meter that rises, and empty only at its start" {
  expect mistake_in(each("empty:0", "5:5")) == "a run needs two or more dips"
  expect mistake_in(each("5:0,empty:5", "empty:0,empty:5")) == "empty may only come first"
  expect mistake_in(each("1:4,2:5,3:5", "5:0,4:5.1,3:5"))
    == "the meter has to rise at each dip, and doesn't at 3:5"
}

test "a run is one field, with no spaces in it" {
  rest = each("", "dip=1:0,2:1", "1:0,2:1", "dips=1:0, 2:1", "dips=1:0,2:1 dips=3:0,4:1")
  expect Run.parse(rest.words().list(), 1) fails Mistake { .. }
}

// The stick can't detect 20 L, each millimeter holds 10 L more, and it overflows at 100 mm.
const even_shape: Chart = List.filled_by(1001, at => Milliliters(20_000 + 1000 * at))

// The runs are on lines 1, 2 and so on.
fn runs_of(lines: [Text]) -> List<Run> {
  List.filled_by(lines.size, index => run_of(lines[index], index + 1))
}

// Returns the legs of these runs, or else the mistake.
fn fitted(lines: [Text], shape: Chart = even_shape) -> List<Text> {
  legs = legs_of(runs_of(lines), shape) catch Mistake { message } { return [message] }
  legs.map(leg => "{leg.line_number}: {leg_text(leg)}")
}

test "the legs of fills and draw-offs come lowest first, with their lower ends first" {
  expect fitted(["full:5000,90:5101,70.5:5300", "empty:3,0:24,10:123"]) == [
    "2: empty to 0.0 mm, the meter gave 21.0 L and the shape 20.0 L",
    "2: 0.0 mm to 10.0 mm, the meter gave 99.0 L and the shape 100.0 L",
    "1: 70.5 mm to 90.0 mm, the meter gave 199.0 L and the shape 195.0 L",
    "1: 90.0 mm to 100.0 mm, the meter gave 101.0 L and the shape 100.0 L",
  ]
}

test "a dip may be at the overflow, but not above it" {
  expect fitted(["90:0,100:100"]) == fitted(["90:0,full:100"])
  expect fitted([each("90:0,100.1:100", "100.1:0,90:100", "100.1:0,full:1")])
    == ["line 1: a dip of 100.1 mm is above the overflow, at 100.0 mm"]
}

test "the wet lengths all rise or all fall" {
  dips = each(
    "5:0,5:1",
    "1:0,3:20,2:30",
    "3:0,1:20,2:30",
    "3:0,1:20,1:30",
    "empty:0,3:50,2:60",
    "90:0,full:100,95:150",
    "100:0,full:1",
    "full:0,full:1",
  )

  expect fitted([dips]) == ["line 1: the wet lengths have to all rise or all fall"]
}

test "a leg may be half or twice what the shape gives, and no further out" {
  expect fitted(["10:0,20:50,30:250"]).size == 2
  expect fitted(["10:0,20:100,30:149.9"]) == [
    "line 1: a leg is under half what the shape gives: from 20.0 mm to 30.0 mm, the meter gave 49.9 L and the shape 100.0 L",
  ]

  expect fitted(["20:0,10:200.1"]) == [
    "line 1: a leg is over twice what the shape gives: from 10.0 mm to 20.0 mm, the meter gave 200.1 L and the shape 100.0 L",
  ]
}

test "a leg where the shape holds nothing is refused" {
  [message] = fitted([each("empty:0,0:0.1", "0.1:0,0.2:0.1")], [0, 500, 500])
    else panic("there's one mistake")
  expect message.starts_with("line 1: a leg is over twice")
}

type ShortLength = Int where -1 <= it <= 8
data Reach { low: ShortLength, high: ShortLength, is_draw_off: Bool } where low < high

fn Reach.dips(self) -> Text {
  if @low == empty { return "empty:0,0.{@high}:{20 + @high}" }
  (first, second) = if @is_draw_off { (@high, @low) } else { (@low, @high) }
  "0.{first}:0,0.{second}:{@high - @low}"
}

test "the first run to overlap an earlier one is refused, but runs may share an end" (
  reaches: List<Reach>,
) {
  found = fitted(reaches.map(reach => reach.dips()))
  for index, reach in reaches {
    if reaches[..index].any(earlier => earlier.low < reach.high and reach.low < earlier.high) {
      expect found == ["line {index + 1}: this run overlaps an earlier one on the stick"]
      return
    }
  }

  expect found.size == reaches.size and found.all(leg => leg.contains("the meter gave"))
}

// Returns the line and the lower end of each leg that's warned of.
fn doubts(lines: [Text]) -> List<(Int, WetLength)> {
  doubtful(legs_of(runs_of(lines), even_shape)).map(leg => (leg.line_number, leg.from))
}

test "a leg is doubtful if it's out by more than 5% of the shape's figure" {
  expect doubts(["10:0,20:{each("95", "100", "105")}"]).is_empty()
  expect doubts(["10:0,20:{each("94.9", "105.1")}"]) == [(1, 100)]
}

test "each doubtful line is warned of once, in order, even if its legs cancel out" {
  expect doubts(["90:0,80:110,70:200,60:300", "50:0,60:100", "10:0,20:100,30:220,40:340"])
    == [(1, 700), (3, 200)]
}
