// Draws the strips, at full size, on sheets of paper.
import markup
import ./gauge { Gauge, label_gap }
import ./marks
import ./numbering
import ./strips { Bar, Strip, Tick, joined_below, shows, tab }
import ./svg { margin }
import ./units { Tenths }

// A roll is as long as it needs to be, and so has one strip with no joints.
pub table Paper | width: Tenths | height: Tenths? {
  a4            | 2100          | 2970
  letter        | 2159          | 2794
  roll          | 2100          | none
}

const strips_per_sheet = 4
const strip_width: Tenths = 320
const column_width: Tenths = 450
const joint_overhang: Tenths = 10  // How far an end line goes past the right of its strip.
const bar_width: Tenths = 16       // The green bar is at the right edge, away from the marks.
const header: Tenths = 380
const footer: Tenths = 290

// The strips go on this far past the rim, to leave room for what's written there.
const headroom: Tenths = 150

// Returns the strips for a gauge, and the height of the sheets that they go on.
fn lay_out(gauge: Gauge, paper: Paper) -> (List<Strip>, Tenths) {
  // Each of the gauge's marks is on a strip, and each tick is at its mark once they're joined.
  claim every m in 0..gauge.marks.size {
    any strip in result.0 { shows(strip, m, gauge.marks[m].at) }
  }

  claim every i in 0..result.0.size {
    result.0[i].from == joined_below(result.0, i) and every tick in result.0[i].ticks {
      0 <= tick.mark < gauge.marks.size
        and joined_below(result.0, i) + tick.height == gauge.marks[tick.mark].at
    }
  }

  // They go at least 15 mm past both the rim and the overflow.
  claim result.0.sum(strip => strip.length) >= max(gauge.rim_at(), gauge.chart.size - 1) + 150

  // They're all the same whole number of centimeters, and fit the paper with their tabs.
  claim every strip in result.0 {
    strip.length == result.0[0].length
      and strip.length % 100 == 0
      and header + tab + strip.length + footer <= result.1
  }

  claim if paper.height is some(height) { result.1 == height } else { result.0.size == 1 }

  reach = max(gauge.rim_at(), gauge.overflow_at()) + headroom
  height = paper.height else header + tab + reach.round_up(100) + footer
  (strips.cut(gauge.marks, reach, (height - header - tab - footer) / 100 * 100), height)
}

// Returns an SVG file for each sheet, beginning at the stick's tip.
pub fn draw(gauge: Gauge, paper: Paper) -> List<Text> {
  (all, height) = lay_out(gauge, paper)
  count = all.size.ceil_div(strips_per_sheet)
  List.filled_by(count, sheet => {
    var parts = instructions(gauge, paper, "Sheet {sheet + 1} of {count}", all, height)
    first = sheet * strips_per_sheet
    for index in first..min(first + strips_per_sheet, all.size) {
      left = margin + (index - first + 1) * column_width - strip_width - joint_overhang
      parts.push(draw_strip(gauge, all, index, left, height - footer))
    }

    svg.page("{gauge.name}: sheet {sheet + 1} of {count}", paper.width, height, parts)
  })
}

fn instructions(
  gauge: Gauge,
  paper: Paper,
  title: Str,
  all: [Strip],
  height: Tenths,
) -> List<Html> {
  length = all[0].length
  aim = match gauge.aim {
    :plumb => "plumb"
    :square => "square to the tank's floor"
  }

  joining = if all.size > 1 {
    "Cut each strip along its lower line, and glue it over the tab before, line to line. "
  } else {
    ""
  }

  lines = [
    "{title}. A mark every {gauge.step.with_commas()} liters. Hold the stick {aim}, in the center of the opening.",
    "Print at 100%, not \"fit to page\". Between its two end lines, each strip must measure {length / 10} mm.",
    "{joining}0 mm goes at the stick's tip.",
  ]

  var parts: List<Html> = [
    "<clipPath id='strip'><rect y='{-length - tab}' width='{strip_width}' height='{length + tab}'/></clipPath>\n",
    svg.heading(gauge.name, 190, paper.width - 2 * margin),
    scale_bar(height - margin),
  ]

  for index, line in lines { parts.push(svg.note(line, margin, 245 + 42 * index)) }

  // The longest strips leave no room for a fourth line above them, so this goes below.
  if gauge.is_corrected() {
    meaning =
      "The marks beside the green bar were measured, and any others follow the tank's shape."
    parts.push(svg.note("{svg.corrected_notice} {meaning}", margin, height - footer + 90))
  }

  parts
}

fn scale_bar(y: Tenths) -> Html {
  caption = svg.note("This bar must measure 100 mm.", margin + 1030, y)
  "<path d='M{margin} {y - 25}v25h1000v-25' fill='none' stroke='black' stroke-width='3'/>{caption}"
}

// The strip is drawn with its origin at the left of its bottom joint, so that y is minus a height.
fn draw_strip(gauge: Gauge, all: [Strip], index: Int, left: Tenths, bottom: Tenths) -> Html {
  strip = all[index]
  has_tab = index + 1 < all.size
  top = if has_tab { strip.length + tab } else { strip.length }
  ticks = strip.ticks.map(tick => draw_tick(gauge, tick))
  bars = strip.bars(gauge.legs).map(draw_bar)
  identity = "Strip {index + 1} of {all.size} · liters · {gauge.name}"
  identity_size = svg.size_to_fit(identity, 22, strip.length - 60)
  identity_x = strip_width - if gauge.is_corrected() { bar_width + 7 } else { 12 }
  caption = if index == 0 { "Tip of the stick" } else { "Goes on strip {index}" }
  glue: Html = if has_tab {
    """
      <rect y="{-top}" width="{strip_width}" height="{tab}" fill="#e4e4e4"/>
      <text x="{strip_width / 2}" y="{-top - 15}" font-size="24" text-anchor="middle" fill="#555">Tab for strip {index + 2}</text>
      """
  } else {
    ""
  }

  """
    <g class="strip" transform="translate({left} {bottom})">
    {glue}
    <g clip-path="url(#strip)">
    {bars}{draw_opening(gauge, strip)}
    {ticks}</g>
    <text transform="translate({identity_x} -30) rotate(-90)" font-size="{identity_size}" fill="#666">{identity}</text>
    <rect y="{-top}" width="{strip_width}" height="{top}" fill="none" stroke="#999" stroke-width="1"/>
    {draw_joint(strip, 0)}
    {draw_joint(strip, strip.length)}
    <text x="{strip_width / 2}" y="45" font-size="24" text-anchor="middle" fill="#555">{caption}</text>
    </g>

    """
}

// A joint is dashed and blue, and stands out past the strip, so that it isn't taken for a mark.
fn draw_joint(strip: Strip, height: Tenths) -> Html {
  """
    <line class="joint" x1="-110" y1="{-height}" x2="{strip_width + joint_overhang}" y2="{-height}" stroke="#1769aa" stroke-width="1.5" stroke-dasharray="14 6"/>
    <text x="-8" y="{-height - 10}" font-size="21" text-anchor="end" fill="#1769aa">{(strip.from + height) / 10} mm</text>
    """
}

fn draw_tick(gauge: Gauge, tick: Tick) -> Html {
  mark = gauge.marks[tick.mark]
  y = -tick.height
  is_major = numbering.rank(mark, gauge.step) > 1
  if not numbering.is_numbered(gauge.marks, tick.mark, gauge.step, label_gap) {
    return tick_line(y, if is_major { 80 } else { 55 })
  }

  (reach, weight) = if is_major { (115, "bold") } else { (85, "normal") }
  number = mark.liters.with_commas()
  size = svg.size_to_fit(number, if is_major { 42 } else { 34 }, 160)

  // A number is centered on its mark, unless that would put part of it past the stick's tip.
  baseline = y + min(size * 36 / 100, mark.at - 4)
  """
    {tick_line(y, reach)}<text class="liters" x="{reach + 8}" y="{baseline}" font-size="{size}" font-weight="{weight}">{number}</text>

    """
}

fn tick_line(y: Tenths, reach: Tenths) -> Html {
  """
    <line class="mark" x1="0" y1="{y}" x2="{reach}" y2="{y}" stroke="black" stroke-width="2"/>

    """
}

fn draw_bar(bar: Bar) -> Html {
  """
    <rect class="metered" x="{strip_width - bar_width}" y="{-bar.to}" width="{bar_width}" height="{bar.to - bar.from}" fill="#1e9e46"/>

    """
}

// Shades the part of the stick that liquid can't reach, and shows where the opening's rim comes.
fn draw_opening(gauge: Gauge, strip: Strip) -> Html {
  overflow = gauge.overflow_at() - strip.from
  rim = gauge.rim_at() - strip.from
  if min(overflow, rim) > strip.length + tab { return "" }
  """
    <rect y="{-strip.length}" width="{strip_width}" height="{max(strip.length - overflow, 0)}" fill="#fbdad5"/>
    <text x="20" y="{-max(overflow, rim) - 85}" font-size="32" font-weight="bold" fill="#b3261e">OVERFLOW</text>
    <path d="M280 {-rim}l-24 -12v24zh40" fill="#b3261e" stroke="#b3261e" stroke-width="2"/>
    <text x="280" y="{-rim - 22}" font-size="24" text-anchor="end" fill="#b3261e">rim</text>
    """
}
