// Decides where each round volume falls on the stick. From here on, everything is in whole numbers.
import ./units { Milliliters, Tenths }

pub type Step = Int where 1 <= it <= 1_000_000_000_000  // In liters.

// Item i is what the tank holds when i tenths of a millimeter of the stick are wet. So the first is
// what the stick can't detect. The last is what it holds just before it overflows.
pub type Chart = List<Milliliters> where it.size > 0

// `at` is measured from the stick's tip.
pub data Mark { liters: Int, at: Tenths }

// Whether the stick is wet at this volume, and the tank doesn't overflow.
pub spec fn is_readable(chart: [Milliliters], liters: Int) -> Bool {
  chart.size > 0 and chart[0] < liters * 1000 <= chart[chart.size - 1]
}

// Whether the mark is at the tenth of a millimeter where the tank comes to hold its volume.
pub spec fn is_true(chart: [Milliliters], mark: Mark) -> Bool {
  0 < mark.at < chart.size and chart[mark.at - 1] < mark.liters * 1000 <= chart[mark.at]
}

// Returns a mark for each multiple of the step that the stick can read, from the tip upward.
// Returns none if two of them would be in the same place.
pub fn place(chart: Chart, step: Step) -> List<Mark>? {
  claim if result is some(marks) {
    every mark in marks { mark.liters % step == 0 and is_true(chart, mark) }
  }

  claim if result is some(marks) {
    every i in 1..marks.size {
      marks[i].liters == marks[i - 1].liters + step and marks[i].at > marks[i - 1].at
    }
  }

  // No mark is where the stick is dry, or above the last reading before the tank overflows.
  claim if result is some(marks) {
    every mark in marks {
      mark.liters * 1000 > chart[0] and 0 < mark.at <= chart.size - 1
    }
  }

  // No round volume is left out.
  claim if result is some(marks) {
    every count: Int {
      if is_readable(chart, count * step) {
        any mark in marks { mark.liters == count * step }
      }
    }
  }

  // A step is only refused if it's less than one tenth of a millimeter holds.
  claim if result is none {
    any i in 1..chart.size { chart[i] - chart[i - 1] > step * 1000 }
  }

  first = chart[0] / 1000 / step + 1
  var marks = List<Mark>(), liters = first * step
  for at in 1..chart.size {
    invariant liters == (first + marks.size) * step and chart[at - 1] < liters * 1000
    invariant every i in 0..marks.size { marks[i].liters == (first + i) * step }

    if chart[at] < liters * 1000 { continue }
    marks.push(Mark { liters, at })
    liters += step
    if chart[at] >= liters * 1000 { return none }
  }

  prove every count: Int {
    if is_readable(chart, count * step) {
      first <= count < first + marks.size and marks[count - first].liters == count * step
    }
  }

  marks
}

// Returns the smallest of 1, 2, 5, 10, 20 and so on that keeps all marks at least `gap` apart.
pub fn step_for_gap(chart: Chart, gap: Tenths) -> Step {
  require gap > 0

  most = most_held_in(chart, gap)
  var power = 1
  loop {
    for digit in [1, 2, 5] {
      if digit * power * 1000 >= most { return digit * power }
    }

    power *= 10
  }
}

// Returns the most that any stretch of the stick holds, if it's `gap` long.
pub fn most_held_in(chart: Chart, gap: Tenths) -> Int {
  var most = 0
  for at in 0..chart.size {
    most = max(most, chart[min(at + gap, chart.size - 1)] - chart[at])
  }

  most
}
