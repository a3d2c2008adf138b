import ./helpers { between, gauge_of }

const box_tank = "body box length=1000 width=500 height=400\nopening along=800 diameter=100\n"

fn number(text: Str) -> F64 { text.to_float() else panic("{text} is a number") }

// Returns the corners of what's cut in each view, on the page.
fn cuts(picture: Str) -> List<List<Spot>> {
  picture.split_text(`class="cut" d="`).list()[1..].map(rest => {
    rest.cut('"').0.replace("M", " ").replace("Z", " ").words().map(pair => {
      vec2(number(pair.cut(',').0), number(pair.cut(',').1 else panic("a spot has two numbers")))
    })
  })
}

// The floor falls 1 in 10 over the 800 mm from the tip to the drain end.
test "the liquid below the tip is shown in its own color, at its true depth, with its volume" {
  picture = draw(gauge_of("{box_tank}tilt toward-drain=1/10\nstick square"))
  expect picture.contains("can&#39;t detect the lowest 16.0 L")

  paint = between(picture, "<linearGradient", "</linearGradient>")
  (bottom, top) = (number(between(paint, `y1="`, `"`)), number(between(paint, `y2="`, `"`)))
  side = cuts(picture)[0]
  lowest = side.max_by(spot => spot.y) else panic("the cut has corners")
  highest = side.min_by(spot => spot.y) else panic("the cut has corners")
  expect (lowest.y - bottom).abs() < 2.0 and (highest.y - top).abs() < 2.0
  expect lowest.x < highest.x

  // The tank is 100 higher at its far end, and 400 tall. It overflows 25 below its highest point.
  stops = paint.lines().filter(line => line.starts_with("<stop")).map(line => {
    (number(between(line, `offset="`, `"`)), between(line, `color="`, `"`))
  })

  expect stops.map(stop => stop.0) == [80.0 / 500.0, 80.0 / 500.0, 475.0 / 500.0, 475.0 / 500.0]
  expect stops.map(stop => stop.1) == [undetected_color, measured_color, measured_color, "white"]
}

test "a stick that reaches the bottom misses nothing" {
  picture = draw(gauge_of(box_tank))
  expect picture.contains("no liquid that it can&#39;t detect")
  expect not between(picture, "<linearGradient", "</linearGradient>").contains(undetected_color)
}

test "both views are on the page, side by side, whatever the tank's proportions" {
  body = each(
    "box length=20000 width=300 height=200",
    "box length=300 width=20000 height=200",
    "upright height=5000 diameter=400 bottom=cone:900",
  )

  [side, end] = cuts(draw(gauge_of("body {body}\nopening along=100 diameter=50")))
    else panic("there are two views")
  for spot in side + end {
    expect F64(margin + label_width) <= spot.x <= F64(page_width - margin)
    expect views_top - 1.0 <= spot.y <= views_top + views_height + 1.0
  }

  expect side.all(left => end.all(right => left.x + F64(label_width) < right.x))
}
