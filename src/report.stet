// What the command says about a gauge.
import ./gauge { Gauge, legible_gap }
import ./marks
import ./runs { doubtful_percent, leg_text }
import ./units { liters_text, mm_text }

// Returns a summary and a table of the marks, which is enough to mark a stick with a tape measure.
pub fn table_of(gauge: Gauge) -> Text {
  overflows = if gauge.stops_at_overflow_pipe {
    "The overflow pipe runs"
  } else {
    "The opening overflows"
  }

  var text = """
    {gauge.name}
    The stick is {mm_text(gauge.rim_at())} mm from its tip to the rim of the opening.
    It can't detect the lowest {liters_text(gauge.undetected())}.
    {overflows} above {liters_text(gauge.capacity())}, at {mm_text(gauge.overflow_at())} mm.

    """
  for leg in gauge.legs { text.add("From {leg_text(leg)}.\n") }
  text.add("\n")
  text.add(row("Liters", "mm from tip"))
  for mark in gauge.marks { text.add(row(mark.liters.with_commas(), mm_text(mark.at))) }

  text
}

fn row(liters: Str, distance: Str) -> Text { "{liters.pad_start(10)}  {distance.pad_start(11)}\n" }

// Returns what the user may not have intended.
pub fn warnings(gauge: Gauge) -> List<Text> {
  var found = List<Text>()
  if gauge.stick.rests_on_obstruction {
    found.push("the stick rests on an obstruction, and not on the floor")
  }

  if gauge.stick.stops_on_steep_wall {
    found.push("the stick stops on a steep wall, and may slide down it")
  }

  if gauge.overflow_pipe is some(given) and not gauge.stops_at_overflow_pipe {
    reason = "the opening overflows before the liquid reaches the overflow pipe"
    found.push("line {given.line_number}: {reason}, so the gauge stops at the opening")
  }

  for leg in runs.doubtful(gauge.legs) {
    doubt = "a leg differs from the shape by more than {doubtful_percent}%"
    found.push("line {leg.line_number}: {doubt}: from {leg_text(leg)}")
  }

  if any i in 1..gauge.marks.size { gauge.marks[i].at - gauge.marks[i - 1].at < legible_gap } {
    step = marks.step_for_gap(gauge.chart, legible_gap)
    found.push("some marks are under {mm_text(legible_gap)} mm apart; try --step {step}")
  }

  found
}
