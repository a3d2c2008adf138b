// These tests read the SVG files back, and measure them as someone with a ruler would.
import ./helpers { between, gauge_of }
import ./marks { Mark }

fn attribute(element: Str, name: Str) -> Int {
  between(element, " {name}=\"", "\"").to_int() else panic("{name} is a whole number")
}

// Joins the strips end line to end line. Returns each tick's distance from the tip, and its number.
fn join_strips(sheets: [Text]) -> List<(Tenths, Int?)> {
  var found = List<(Tenths, Int?)>(), joined = 0
  for sheet in sheets {
    for strip in sheet.split_text("class=\"strip\"").list()[1..] {
      lines = strip.lines()
      [bottom, top] = lines
          .filter(line => line.contains("\"joint\""))
          .map(line => attribute(line, "y1"))
        else panic("a strip has two end lines")
      for index, line in lines {
        if not line.contains("class=\"mark\"") { continue }
        y = attribute(line, "y1")
        if not (top < y <= bottom) { continue }  // It's cut off, or the next strip covers it.
        next = lines[index + 1]
        number = if next.contains("\"liters\"") {
          between(next, ">", "<").replace(",", "").to_int()
        } else {
          none
        }

        found.push((joined + bottom - y, number))
      }

      joined += bottom - top
    }
  }

  found
}

// Each millimeter of depth is one liter.
fn box_of_height(height: Int) -> Text {
  "body box length=1000 width=1000 height={height}\nopening along=500 diameter=100\n"
}

type Height = Int where 50 <= it <= 2000

test "joined strips have each mark at its true distance, even on a joint" (
  height: Height,
  paper: Paper,
) {
  expected = List.filled_by(height / 10, index => ((index + 1) * 100, some((index + 1) * 10)))
  expect join_strips(draw(gauge_of(box_of_height(height), 10), paper)) == expected
}

test "joined strips have all the marks of a tilted tank, even if there's no room to number them" {
  gauge = gauge_of(
    """
      body cylinder length=2400 diameter=1200 ends=dome:250
      tilt toward-drain=3
      opening along=1900 diameter=400 neck=120
      """,
    5,
  )
  found = join_strips(draw(gauge, each(Paper.all)))
  expect found.map(tick => tick.0) == gauge.marks.map(mark => mark.at)
  expect found.any(tick => tick.1 is none)
  for (at, number) in found {
    if number is some(liters) { expect gauge.marks.has(Mark { liters, at }) }
  }
}

test "a sheet is drawn at full size, and its strips are inside its margins" {
  (paper, count, size) = each(
    (Paper.a4, 2, `width="210.0mm" height="297.0mm" viewBox="0 0 2100 2970"`),
    (Paper.letter, 3, `width="215.9mm" height="279.4mm" viewBox="0 0 2159 2794"`),
    (Paper.roll, 1, `width="210.0mm" height="1837.0mm" viewBox="0 0 2100 18370"`),
  )

  sheets = draw(gauge_of(box_of_height(1745)), paper)
  expect sheets.size == count
  for sheet in sheets {
    expect sheet.contains(size)
    for strip in sheet.split_text("class=\"strip\"").list()[1..] {
      [left, bottom] = between(strip, "translate(", ")").words().filter_map(word => word.to_int())
        else panic("a strip has a place")
      expect left + strip_width <= paper.width - margin
      expect strip.lines()
        .all(line => not line.contains(" y1=\"") or bottom + attribute(line, "y1") >= header)
    }
  }
}

test "a name can't break the picture" {
  sheet = draw(gauge_of("name A & <b>\n{box_of_height(100)}"), :a4)[0]
  expect sheet.contains("A &amp; &lt;b&gt;") and not sheet.contains("<b>")
}
