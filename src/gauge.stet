// Works out everything that goes on a stick, from the description of its tank.
import ./correction { Leg, gain }
import ./description { Description, OverflowPipe }
import ./fields { Mistake, mistake_on }
import ./geometry { tolerance }
import ./marks { Chart, Mark, Step, is_readable, is_true }
import ./opening { Hole }
import ./stick { Aim, Stick }
import ./survey { Measurement, Survey }
import ./units { Milliliters, Tenths, liters_text }

// Marks this far apart all have room for their numbers.
pub const label_gap: Tenths = 50

// Marks any closer than this are hard to tell apart on a stick.
pub const legible_gap: Tenths = 10

pub type Gauge {
  pub readonly name: Text,
  pub readonly aim: Aim,
  pub readonly stick: Stick,
  pub readonly overflow_pipe: OverflowPipe?,
  pub readonly stops_at_overflow_pipe: Bool,  // Otherwise it stops at the opening.
  pub readonly legs: List<Leg>,               // Lowest first.
  pub readonly chart: Chart,                  // Corrected by the legs.
  pub readonly step: Step,
  pub readonly marks: List<Mark>,
}
  claim ends_at_overflow(@chart.size - 1, @stick, @overflow_pipe)

  // Each leg holds exactly what the meter counted.
  claim every leg in @legs { gain(@chart, leg.from, leg.to) == leg.metered }

  // The marks are those of this gauge's own chart and step.
  claim @marks.size > 0
  claim every mark in @marks { mark.liters % @step == 0 and is_true(@chart, mark) }
  claim every i in 1..@marks.size {
    @marks[i].liters == @marks[i - 1].liters + @step and @marks[i].at > @marks[i - 1].at
  }

  // None is where the stick is dry or past the chart's end, and none between those is left out.
  claim every mark in @marks { mark.liters * 1000 > @chart[0] and 0 < mark.at < @chart.size }
  claim every count: Int {
    if is_readable(@chart, count * @step) {
      any mark in @marks { mark.liters == count * @step }
    }
  }

// Whether a chart's last reading is the last whole tenth of a millimeter before the opening
// overflows or the pipe runs, give or take rounding of 0.0001 mm at most. No tank that can be
// described needs a kilometer of stick.
spec fn ends_at_overflow(last: Tenths, stick: Stick, overflow_pipe: OverflowPipe?) -> Bool {
  wet_mm = match overflow_pipe {
    some(given) => min(stick.wet_length(), stick.wet_length_at(given.at))
    none => stick.wet_length()
  }

  if 0.0 <= wet_mm <= 1e6 { -0.00005 <= wet_mm - F64(last) / 10.0 <= 0.1001 } else { true }
}

// Whether a reading is no further up the stick than `wet_mm`, give or take 0.0001 mm. That's a
// little more than `ends_at_overflow` allows, so that it follows from that however floats round.
spec fn is_at_or_below(at: Tenths, wet_mm: F64) -> Bool {
  if 0.0 <= wet_mm <= 1e6 { F64(at) / 10.0 - wet_mm <= 0.0001 } else { true }
}

// A chart that ends at the lower of the opening and the overflow pipe has no reading above either.
proof fn none_overflows(chart: Chart, stick: Stick, overflow_pipe: OverflowPipe?) {
  require ends_at_overflow(chart.size - 1, stick, overflow_pipe)
  require stick.wet_length() >= 0.0
  require if overflow_pipe is some(given) { stick.wet_length_at(given.at) > 0.0 }
  claim every at in 1..chart.size { is_at_or_below(at, stick.wet_length()) }
  claim if overflow_pipe is some(given) {
    every at in 1..chart.size { is_at_or_below(at, stick.wet_length_at(given.at)) }
  }
}

// If no step is chosen, this picks one that gives every mark room for its number.
pub fn Gauge.of(description: Description, chosen_step: Step?) -> Gauge {
  claim if succeeds and chosen_step is some(chosen) { result.step == chosen }

  claim if succeeds { identical(result.overflow_pipe, description.overflow_pipe) }

  // No mark is above the level where the pipe runs, and no pipe lets one be above the opening's.
  claim if succeeds and description.overflow_pipe is some(given) {
    result.stick.wet_length_at(given.at) > 0.0 and every mark in result.marks {
      is_at_or_below(mark.at, result.stick.wet_length_at(given.at))
    }
  }

  claim if succeeds {
    every mark in result.marks { is_at_or_below(mark.at, result.stick.wet_length()) }
  }

  // Between any two dips of a run, the gauge changes by exactly what the meter counted.
  claim if succeeds {
    every run in description.runs { run.agrees_with(result.chart) }
  }

  hole = Hole.of(description.tank, description.opening) catch problem {
    fail Mistake { message: problem.message }
  }

  stick = Stick.of(hole, description.aim) catch problem {
    fail Mistake { message: problem.message }
  }

  overflow = Overflow.of(stick, description.overflow_pipe)

  survey = Survey { tank: hole.tank_to_slice(), stick, last: overflow.at, runs: description.runs }
  ordinary = survey.measure(:ordinary)
  step = chosen_step else marks.step_for_gap(ordinary.chart, label_gap)
  Measurement { legs, chart } = survey.settle_last_mark(ordinary, step)
  proof none_overflows(chart, stick, description.overflow_pipe)

  placed = marks.place(chart, step) else {
    advice = "try --step {marks.step_for_gap(chart, legible_gap)}"
    fail Mistake { message: "with a step of {step} L, two marks would be in one place; {advice}" }
  }

  if placed.is_empty() {
    range = "{liters_text(chart[0])} to {liters_text(chart[chart.size - 1])}"
    fail Mistake { message: "the stick reads from {range}, which has no multiple of {step} L" }
  }

  Gauge {
    name: description.name,
    aim: description.aim,
    stick,
    overflow_pipe: description.overflow_pipe,
    stops_at_overflow_pipe: overflow.is_down_pipe,
    legs,
    chart,
    step,
    marks: placed,
  }
}

// Where a gauge ends: at its last reading before the liquid runs away, by whichever way is lower.
type Overflow { at: Tenths, is_down_pipe: Bool }

// If the overflow pipe and the opening are in the same tenth of a millimeter, it's the pipe that
// runs.
fn Overflow.of(stick: Stick, overflow_pipe: OverflowPipe?) -> Overflow {
  require stick.wet_length() >= 0.0
  claim if succeeds { ends_at_overflow(result.at, stick, overflow_pipe) }
  claim if succeeds and overflow_pipe is some(given) { stick.wet_length_at(given.at) > 0.0 }

  to_opening = stick.wet_length()
  given = overflow_pipe else return Overflow { at: last_tenth(to_opening), is_down_pipe: false }
  to_pipe = stick.wet_length_at(given.at)
  if not (to_pipe > tolerance) {
    message = "the overflow pipe is at or below the level of the stick's tip"
    fail mistake_on(given.line_number, message)
  }

  at = last_tenth(min(to_opening, to_pipe))
  Overflow { at, is_down_pipe: last_tenth(to_pipe) == at }
}

// This rounds down, so that no reading is above the level where the tank overflows.
fn last_tenth(wet_length: F64) -> Tenths {
  claim if 0.0 <= wet_length <= 1e6 {
    0 <= result <= 10_000_001 and -0.00002 <= wet_length - F64(result) / 10.0 <= 0.10002
  }

  ((wet_length + tolerance) * 10.0).floor().to_int() else panic("a stick is finite")
}

pub fn Gauge.is_corrected(self) -> Bool { not @legs.is_empty() }

// Returns what the tank holds when the liquid just reaches the stick's tip.
pub fn Gauge.undetected(self) -> Milliliters { @chart[0] }

// Returns what the tank holds just before it overflows.
pub fn Gauge.capacity(self) -> Milliliters { @chart[@overflow_at()] }

pub fn Gauge.overflow_at(self) -> Tenths { @chart.size - 1 }

// Returns the level that the section shows the tank overflowing at.
pub fn Gauge.overflow_level(self) -> F64 {
  if @stops_at_overflow_pipe {
    @stick.level_at(F64(@overflow_at()) / 10.0)
  } else {
    @stick.spill_level
  }
}

// Returns where the stick passes the center of the opening's rim.
pub fn Gauge.rim_at(self) -> Tenths {
  (@stick.length * 10.0).round().to_int() else panic("a stick is finite")
}
