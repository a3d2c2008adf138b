fn leg_of(chart: Chart, from: WetLength, to: Tenths, metered: Milliliters) -> Leg {
  Leg { from, to, metered, shaped: chart[to] - held_at(chart, from), line_number: 1 }
}

const shape: Chart = [100, 200, 500, 600, 600, 1000]

test "with no legs, the chart is the shape's" { expect apply(shape, []) == shape }

test "a leg is shared out as the shape is, leaves what's below it, and shifts what's above it" {
  expect apply(shape, [leg_of(shape, 1, 3, 440)]) == [100, 200, 530, 640, 640, 1040]
}

test "a leg from empty corrects what the stick can't detect, and one from 0 doesn't" {
  expect apply(shape, [leg_of(shape, empty, 1, 180)]) == [90, 180, 480, 580, 580, 980]
  expect apply(shape, [leg_of(shape, empty, 0, 150)]) == [150, 250, 550, 650, 650, 1050]
  expect apply(shape, [leg_of(shape, 0, 1, 180)]) == [100, 280, 580, 680, 680, 1080]
}

test "a share is rounded down, even in the largest tank" {
  huge: Chart = [0, 1_000_000_000_000, 2_000_000_000_000, 3_000_000_000_000]
  expect apply(huge, [leg_of(huge, 0, 3, 4_000_000_000_000)])
    == [0, 1_333_333_333_333, 2_666_666_666_666, 4_000_000_000_000]
}

// A stretch of a chart: what each of its tenths of a millimeter holds, and any metered volume.
data Stretch { rises: List<u16>, metered: u16? }

// The model scales each tenth of a millimeter by itself, and adds them up from the bottom.
test "a corrected chart matches a simple model, and never falls" (stretches: List<Stretch>) {
  var rises = List<Int>(), scaled = List<F64>(), legs = List<Leg>()
  for stretch in stretches {
    from = rises.size - 1
    rises.append(stretch.rises.map(rise => Int(rise)))
    shaped = rises[from + 1..].sum()
    var scale = 1.0
    if stretch.metered is some(metered) and shaped > 0 {
      legs.push(Leg { from, to: rises.size - 1, metered, shaped, line_number: 1 })
      scale = F64(metered) / F64(shaped)
    }

    scaled.append(stretch.rises.map(rise => F64(rise) * scale))
  }

  if rises.is_empty() { return }
  chart = apply(List.filled_by(rises.size, at => Milliliters(rises[..at + 1].sum())), legs)
  expect chart.size == rises.size and chart.is_sorted()
  for at, volume in chart { expect -0.001 < scaled[..at + 1].sum() - F64(volume) < 1.0 }
}
