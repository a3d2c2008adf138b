fn run_of(dips: Str, line_number: Int = 1) -> Run { Run.parse(["dips={dips}"], line_number) }

fn mistake_in(dips: Str) -> Text {
  _ = run_of(dips) catch Mistake { message } { return message }
  "accepted"
}

test "a run keeps its dips in order, in tenths of a millimeter and milliliters" {
  expect run_of("empty:0,0:7,242.5:0500.1,full:10000000000.0").readings == [
    Reading { depth: :empty, meter: 0 },
    Reading { depth: :wet(0), meter: 7000 },
    Reading { depth: :wet(2425), meter: 500_100 },
    Reading { depth: :full, meter: 10_000_000_000_000 },
  ]
}

test "a number is plain, in range, and has one decimal at most" {
  not_plain = ["", "-1", "+5", ".5", "5.", "5.x", "5.5.5", "1e3", "nan", "5mm", "1_0", "Full"]
  too_large = ["10000000000.1", "10000000001", "9223372036854775807", "99999999999999999999"]
  wrong = each(not_plain[..] + too_large + ["5.00", "5.25", "emptyx"])
  for dip in ["{wrong}:9", "9:{wrong}"] {
    expect mistake_in("1:0,{dip}").starts_with("the dip \"{dip}\" should be a wet length")
  }
}

test "a dip has just two parts, and only its first may be a word" {
  dips =
    each("", "1:0,", ",1:0,2:1", "1:0,2", "1:0,2:1:3", "1:0,2:1,500", "1:0,2:full", "1:empty,2:1")
  expect mistake_in(dips).starts_with("the dip ")
}

test "a run has two dips, a meter that rises, and empty only at its start" {
  expect mistake_in(each("empty:0", "5:5")) == "a run needs two or more dips"
  expect mistake_in(each("5:0,empty:5", "empty:0,empty:5")) == "empty may only come first"
  expect mistake_in(each("1:4,2:5,3:5", "5:0,4:5.1,3:5"))
    == "the meter has to rise at each dip, and doesn't at 3:5"
}

test "a run is one field, with no spaces in it" {
  rest = each("", "dip=1:0,2:1", "1:0,2:1", "dips=1:0, 2:1", "dips=1:0,2:1 dips=3:0,4:1")
  expect Run.parse(rest.words().list(), 1) fails Mistake { .. }
}
