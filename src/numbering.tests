import ./gauge { label_gap }

type Gap = Int where 1 <= it <= 60

// The marks are 10 liters apart.
fn spaced(first: Int, gaps: [Gap]) -> List<Mark> {
  var marks = List<Mark>(), at = 0
  for index, gap in gaps {
    at += gap
    marks.push(Mark { liters: (first + index) * 10, at })
  }

  marks
}

fn numbered(marks: [Mark]) -> List<Mark> {
  var found = List<Mark>()
  for index, mark in marks {
    if is_numbered(marks, index, 10, label_gap) { found.push(mark) }
  }

  found
}

test "every mark is numbered where there's room, and the roundest where there isn't" {
  gaps = List.filled(3, Gap(50)) + List.filled(14, Gap(10))
  expect numbered(spaced(1, gaps)).map(mark => mark.liters) == [10, 20, 50, 100, 150]
  expect numbered(spaced(1, List.filled(30, Gap(5)))).map(mark => mark.liters) == [100, 200, 300]
}

test "two numbers never collide" (first: u8, gaps: List<Gap>) {
  found = numbered(spaced(Int(first) + 1, gaps))
  for i in 1..found.size { expect found[i].at - found[i - 1].at >= label_gap }
}
