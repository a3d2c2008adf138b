// Corrects the chart that a tank's shape gives, so that it agrees with a meter.
import ./marks { Chart }
import ./units { Milliliters, Tenths }

// How much of the stick is wet, or `empty`.
pub type WetLength = Tenths

// No liquid at all. That's lower than a wet length of 0, which leaves what the stick can't detect.
pub const empty: WetLength = -1

// The stretch between two neighboring dips, with `from` the lower. `metered` is what the meter
// counted between them, and `shaped` is what the shape holds there.
pub data Leg {
  from: WetLength,
  to: Tenths,
  metered: Milliliters,
  shaped: Milliliters,
  line_number: Int,
}

pub fn held_at(chart: [Milliliters], length: WetLength) -> Milliliters {
  if length == empty { 0 } else { chart[length] }
}

// What a chart gains from one wet length up to another.
pub spec fn gain(chart: [Milliliters], from: WetLength, to: WetLength) -> Int {
  (chart.get(to) else 0) - (chart.get(from) else 0)
}

// Whether a leg covers the tenth of a millimeter below this wet length.
pub spec fn is_covered(legs: [Leg], at: Tenths) -> Bool {
  any leg in legs { leg.from < at <= leg.to }
}

spec fn share_of(volume: Int, part: Int, whole: Int) -> Int {
  if whole > 0 { (volume * part).floor_div(whole) } else { 0 }
}

// Whether the leg holds exactly its metered volume, and shares it out as the shape does, to within
// a milliliter.
pub spec fn follows_meter(chart: [Milliliters], shape: [Milliliters], leg: Leg) -> Bool {
  whole = gain(shape, leg.from, leg.to)
  gain(chart, leg.from, leg.to) == leg.metered and every at in leg.from + 1..leg.to + 1 {
    gain(chart, leg.from, at) == share_of(leg.metered, gain(shape, leg.from, at), whole)
  }
}

// Whether the chart never falls, unless the shape's does.
pub spec fn rises_with(chart: [Milliliters], shape: [Milliliters]) -> Bool {
  every at in 1..chart.size {
    if gain(shape, at - 1, at) >= 0 { chart[at - 1] <= chart[at] }
  }
}

// Returns a chart in which each leg holds what was metered, and the rest holds what the shape says.
// The legs come lowest first.
pub fn apply(shape: Chart, legs: [Leg]) -> Chart {
  require every leg in legs {
    empty <= leg.from < leg.to < shape.size
      and leg.shaped == shape[leg.to] - held_at(shape, leg.from)
      and leg.shaped > 0
  }

  require every i in 1..legs.size { legs[i - 1].to <= legs[i].from }

  claim result.size == shape.size
  claim every leg in legs { follows_meter(result, shape, leg) }

  // Each tenth of a millimeter that no leg covers holds what the shape says.
  claim every at in 0..shape.size {
    if not is_covered(legs, at) { gain(result, at - 1, at) == gain(shape, at - 1, at) }
  }

  claim rises_with(result, shape)
  claim if legs.is_empty() { result == shape }

  var chart = List<Milliliters>()
  for index, leg in legs {
    invariant every i in 0..index {
      legs[i].to < chart.size and follows_meter(chart, shape, legs[i])
    }

    invariant every at in 0..chart.size {
      if not is_covered(legs, at) { gain(chart, at - 1, at) == gain(shape, at - 1, at) }
    }

    invariant rises_with(chart, shape)

    follow_shape(edit chart, shape, leg.from)
    follow_meter(edit chart, shape, leg)
  }

  follow_shape(edit chart, shape, shape.size - 1)
  chart
}

// Extends the chart to `last`, by what the shape holds on the way.
fn follow_shape(edit chart: List<Milliliters>, shape: Chart, last: WetLength) {
  proved require chart.size - 1 <= last < shape.size
  claim chart.size == last + 1 and every at in 0..(old chart).size { chart[at] == (old chart)[at] }
  claim every at in (old chart).size..chart.size {
    gain(chart, at - 1, at) == gain(shape, at - 1, at)
  }

  claim if (old chart).is_empty() {
    every at in 0..chart.size { chart[at] == shape[at] }
  }

  shift = held_at(chart, chart.size - 1) - held_at(shape, chart.size - 1)
  for at in chart.size..last + 1 { chart.push(shape[at] + shift) }
}

// Extends the chart from the lower end of a leg to its upper end.
fn follow_meter(edit chart: List<Milliliters>, shape: Chart, leg: Leg) {
  proved require chart.size - 1 == leg.from < leg.to < shape.size
  proved require leg.shaped == gain(shape, leg.from, leg.to) > 0
  claim chart.size == leg.to + 1
    and every at in 0..(old chart).size { chart[at] == (old chart)[at] }
  claim follows_meter(chart, shape, leg)
  claim if rises_with(old chart, shape) { rises_with(chart, shape) }

  (below, shaped_below) = (held_at(chart, leg.from), held_at(shape, leg.from))
  for at in chart.size..leg.to + 1 {
    invariant chart.size == at and gain(chart, empty, leg.from) == below
    invariant every done in leg.from + 1..at {
      chart[done] == below + share_of(leg.metered, shape[done] - shaped_below, leg.shaped)
    }

    chart.push(below + leg.share(shape[at] - shaped_below))
  }
}

// Returns the metered volume in a part of the leg where the shape holds `part`. It's rounded down,
// so that a mark is never placed before the tank holds its volume.
fn Leg.share(self, part: Int) -> Int {
  claim if @shaped > 0 { result == share_of(@metered, part, @shaped) }

  @metered.mul_div(part, @shaped, :floor) else panic("a part is no more than its leg")
}
