// Corrects the chart that a tank's shape gives, so that it agrees with a meter.
import ./marks { Chart, Milliliters, Tenths }

// A wet length, or `empty`.
pub type Level = Tenths

// No liquid at all. That's lower than a wet length of 0, which leaves what the stick can't detect.
pub const empty: Level = -1

// The stretch between two neighboring dips, with `from` the lower. `metered` is what the meter
// counted between them, and `shaped` is what the shape holds there.
pub data Leg {
  from: Level,
  to: Tenths,
  metered: Milliliters,
  shaped: Milliliters,
  line_number: Int,
}

pub fn held_at(chart: [Milliliters], level: Level) -> Milliliters {
  if level == empty { 0 } else { chart[level] }
}

// Returns a chart in which each leg holds what was metered, and the rest holds what the shape says.
// The legs come lowest first.
pub fn apply(shape: Chart, legs: [Leg]) -> Chart {
  require every leg in legs {
    empty <= leg.from < leg.to < shape.size
      and leg.shaped == shape[leg.to] - held_at(shape, leg.from)
      and leg.shaped > 0
  }

  require every i in 1..legs.size { legs[i - 1].to <= legs[i].from }

  // `shift` is the sum of the corrections of the legs so far.
  var chart = List<Milliliters>(), shift = 0
  for leg in legs {
    for at in chart.size..leg.from + 1 { chart.push(shape[at] + shift) }
    foot = held_at(shape, leg.from)
    for at in leg.from + 1..leg.to + 1 { chart.push(foot + shift + leg.share(shape[at] - foot)) }
    shift += leg.metered - leg.shaped
  }

  for at in chart.size..shape.size { chart.push(shape[at] + shift) }
  chart
}

// Returns the metered volume in a part of the leg where the shape holds `part`. It's rounded down,
// so that a mark is never placed before the tank holds its volume.
fn Leg.share(self, part: Int) -> Int {
  @metered.mul_div(part, @shaped, :floor) else panic("a part is no more than its leg")
}
