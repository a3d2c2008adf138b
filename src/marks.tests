fn pairs(chart: Chart, step: Step) -> List<(Int, Int)>? {
  place(chart, step).map(marks => marks.map(mark => (mark.liters, mark.at)))
}

test "each mark is where the tank first holds its volume" {
  expect pairs([0, 4000, 9999, 10_000, 15_000, 21_000, 29_999], 10) == some([(10, 3), (20, 5)])
}

test "a round volume isn't marked if it only just reaches the tip, but is at the brim" {
  expect pairs([20_000, 25_000, 30_000, 35_000, 40_000], 10) == some([(30, 2), (40, 4)])
}

test "there may be nothing to mark" {
  expect pairs([12_000, 19_000], 10) == some([])
  expect pairs([10_000], 10) == some([])
}

test "two marks can't share a place" { expect pairs([0, 9000, 20_000], 10) is none }

test "a suggested step is the smallest round one that's far enough apart" {
  chart = List.filled_by(100, at => Milliliters(at * 3000))
  expect step_for_gap(chart, 1) == 5
  expect step_for_gap(chart, 5) == 20
  expect step_for_gap(chart, 500) == 500
}

type Gap = Int where 1 <= it <= 6

test "a suggested step is never refused, and keeps its gap" (rises: List<u16>, gap: Gap) {
  var chart: Chart = [0]
  for rise in rises { chart.push(chart[chart.size - 1] + Int(rise)) }
  marks = place(chart, step_for_gap(chart, gap)) else panic("the step was refused")
  for i in 1..marks.size { expect marks[i].at - marks[i - 1].at >= gap }
}
