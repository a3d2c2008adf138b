fn lengths(reach: Tenths) -> List<Tenths> { cut([], reach, 2200).map(strip => strip.length) }

test "strips are as few as possible, equal, and whole centimeters" {
  expect lengths(1) == [100]
  expect lengths(2200) == [2200]
  expect lengths(2201) == [1200, 1200]
  expect lengths(6001) == [2100, 2100, 2100]
}

test "a mark at or near a joint is on both strips" {
  marks = [500, 1990, 2000, 2101].map(at => Mark { liters: at, at })
  heights = cut(marks, 4000, 2000).map(strip => strip.ticks.map(tick => tick.height))
  expect heights == [[500, 1990, 2000], [-10, 0, 101]]
}
