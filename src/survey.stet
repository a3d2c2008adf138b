// Measures what a tank holds at each tenth of a millimeter of its stick.
import ./correction { Leg, gain }
import ./marks { Chart, Step }
import ./runs { Run }
import ./slices { Grade, Slices }
import ./stick { Stick }
import ./tank { Tank }
import ./units { Milliliters, Tenths }

// What's to be measured. `last` is the highest reading on the stick.
pub data Survey { tank: Tank, stick: read Stick, last: Tenths, runs: [Run] }

// The legs of the runs, lowest first, and the chart as they correct it.
pub data Measurement { legs: List<Leg>, chart: Chart }

// Whether the chart ends where it should, and has just what the meter counted in each leg and run.
pub spec fn Measurement.fits(self, survey: Survey) -> Bool {
  @chart.size - 1 == survey.last
    and (every leg in @legs { gain(@chart, leg.from, leg.to) == leg.metered })
    and every run in survey.runs { run.agrees_with(@chart) }
}

pub fn Survey.measure(self, grade: Grade) -> Measurement {
  claim if succeeds { result.fits(self) }

  shape = @chart_of_shape(grade)
  legs = runs.legs_of(@runs, shape)
  chart = correction.apply(shape, legs)
  prove every run in @runs { run.agrees_with(chart) } by { runs.legs_add_up(run, legs, chart) }

  Measurement { legs, chart }
}

fn Survey.chart_of_shape(self, grade: Grade) -> Chart {
  slices = Slices.of(@tank, grade)
  List.filled_by(@last + 1, at => {
    cubic_mm = slices.volume_at(@stick.level_at(F64(at) / 10.0))
    Milliliters((cubic_mm / 1000.0).round().to_int() else panic("a tank is finite"))
  })
}

// Measures again, finely, if the last mark is in doubt. That may shift any mark a little, so it's
// only used if it adds or removes the last one.
pub fn Survey.settle_last_mark(self, take ordinary: Measurement, step: Step) -> Measurement {
  claim if succeeds and (old ordinary).fits(self) { result.fits(self) }

  if not ends_near_multiple(ordinary.chart, step) { return ordinary }
  fine = @measure(:fine)
  if steps_held(fine.chart, step) != steps_held(ordinary.chart, step) { fine } else { ordinary }
}

fn steps_held(chart: Chart, step: Step) -> Int { chart[chart.size - 1] / (step * 1000) }

// Whether ordinary slices may have put the chart's end on the wrong side of a round volume. Beyond
// their 0.01%, a sharp change in area can cost as much as the widest tenth of a millimeter holds.
fn ends_near_multiple(chart: Chart, step: Step) -> Bool {
  capacity = chart[chart.size - 1]
  doubt = capacity / 10_000 + marks.most_held_in(chart, 1)
  over = capacity % (step * 1000)
  min(over, step * 1000 - over) <= doubt
}
