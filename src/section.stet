// Draws the tank cut through its stick, from the side and from the drain end, to show the liquid
// that the stick can't detect.
import markup
import vectors { vec2 }
import ./gauge { Gauge }
import ./numbering
import ./outlines { Bounds, Outline, Spot, View }
import ./svg { margin }
import ./units { Milliliters, Tenths, liters_text, mm_text }

// The page is A4, on its side.
const page_width: Tenths = 2970
const page_height: Tenths = 2100

// The two views share this part of it, and have the same scale.
const views_top = 420.0
const views_height = 1130.0
const views_width = 2200.0
const between_views = 260.0
const label_width = 190  // Each view has the volumes at two levels written to its left.

// The least distance on the page between two numbers on the stick.
const number_gap = 60.0

const undetected_color = "#f28c1e"
const measured_color = "#a6d4f2"
const obstruction_color = "#767f87"
const overflow_color = "#b3261e"

// A view, and where it is on the page. `origin` is where the tank's own origin falls.
type Panel { view: View, bounds: Bounds, origin: Spot, scale: F64 }

// Returns the side view and the end view, as large as will fit beside each other.
fn lay_out(gauge: Gauge) -> (Panel, Panel) {
  tank = gauge.stick.tank
  side = View { right: tank.attitude.lengthwise, up: tank.attitude.up, stick: gauge.stick.line }
  end = View { ..side, right: tank.attitude.sideways }
  side_bounds = Bounds.of(tank.spaces.flat_map(solid => side.silhouette(solid)))
  end_bounds = Bounds.of(tank.spaces.flat_map(solid => end.silhouette(solid)))

  total_width = side_bounds.size().x + end_bounds.size().x
  scale = min(views_width / total_width, views_height / side_bounds.size().y)
  gap = between_views + (views_width - total_width * scale) / 3.0
  left = (F64(page_width + label_width) - total_width * scale - gap) / 2.0
  y = views_top + views_height / 2.0 + scale * (side_bounds.low.y + side_bounds.high.y) / 2.0
  side_x = left - scale * side_bounds.low.x
  end_x = side_x + scale * (side_bounds.high.x - end_bounds.low.x) + gap
  (
    Panel { view: side, bounds: side_bounds, origin: vec2(side_x, y), scale },
    Panel { view: end, bounds: end_bounds, origin: vec2(end_x, y), scale },
  )
}

fn Panel.x(self, distance: F64) -> Text { (@origin.x + @scale * distance).to_fixed(1) }

// `lower` moves it down the page, in the page's units.
fn Panel.y(self, level: F64, lower: F64 = 0.0) -> Text {
  (@origin.y - @scale * level + lower).to_fixed(1)
}

// Returns the data for one SVG path that holds all the outlines.
fn Panel.path(self, outlines: [Outline]) -> Text {
  var path = ""
  for outline in outlines {
    if outline.is_empty() { continue }
    path.add("M{outline.map(spot => "{@x(spot.x)},{@y(spot.y)}").join(" ")}Z")
  }

  path
}

pub fn draw(gauge: Gauge) -> Text {
  (side, end) = lay_out(gauge)
  subtitle = "The tank as it stands, cut through the stick. What's in front of the cut or behind it is paler."
  notice: Html = if gauge.is_corrected() { svg.note(svg.corrected_notice, margin, 287) } else { "" }
  svg.page("{gauge.name}: section", page_width, page_height, [
    liquid_paint(gauge, side),
    svg.heading(gauge.name, 190, page_width - 2 * margin),
    svg.note(subtitle, margin, 245),
    notice,
    draw_panel(gauge, side, "side", "From the side, with the drain end at the left"),
    draw_panel(gauge, end, "end", "From the drain end"),
    draw_legend(gauge),
  ])
}

// A paint whose color depends on the level, with sharp changes at the tip and at the overflow.
fn liquid_paint(gauge: Gauge, panel: Panel) -> Html {
  (bottom, top) = (panel.bounds.low.y, panel.bounds.high.y)
  tip = ((gauge.stick.level_at(0.0) - bottom) / (top - bottom)).to_fixed(5)
  spill = ((gauge.overflow_level() - bottom) / (top - bottom)).to_fixed(5)

  // A paint's end colors go on past its ends, where they'd tint the wall.
  lowest = if gauge.undetected() > 0 { undetected_color } else { measured_color }
  """
    <linearGradient id="liquid" gradientUnits="userSpaceOnUse" x1="0" x2="0" y1="{panel.y(bottom)}" y2="{panel.y(top)}">
    <stop offset="{tip}" stop-color="{lowest}"/>
    <stop offset="{tip}" stop-color="{measured_color}"/>
    <stop offset="{spill}" stop-color="{measured_color}"/>
    <stop offset="{spill}" stop-color="white"/>
    </linearGradient>

    """
}

// Each wall is stroked first and filled afterward, which hides the seams between a tank's pieces.
// Each view has its own clip, or an obstruction that sticks out of one would be drawn in the other.
fn draw_panel(gauge: Gauge, panel: Panel, id: Literal, caption: Str) -> Html {
  tank = gauge.stick.tank
  walls = panel.path(tank.spaces.map(solid => panel.view.silhouette(solid)))
  cut_walls = panel.path(tank.spaces.map(solid => panel.view.cut(solid)))
  obstructions = panel.path(tank.obstructions.map(solid => panel.view.silhouette(solid)))
  cut_obstructions = panel.path(tank.obstructions.map(solid => panel.view.cut(solid)))
  rim = panel.path([gauge.stick.rim.map(point => panel.view.spot(point))])
  middle = panel.x((panel.bounds.low.x + panel.bounds.high.x) / 2.0)
  """
    <clipPath id="{id}"><path d="{walls}"/></clipPath>
    <g class="view" stroke-linejoin="round">
    <path d="{walls}" fill="none" stroke="#8a949c" stroke-width="9"/>
    <path d="{walls}" fill="white" stroke="white" stroke-width="3"/>
    <path d="{walls}" fill="url(#liquid)" opacity="0.55"/>
    <path d="{cut_walls}" fill="none" stroke="#22303a" stroke-width="15"/>
    <path class="cut" d="{cut_walls}" fill="url(#liquid)" stroke="url(#liquid)" stroke-width="4"/>
    <g clip-path="url(#{id})" fill="{obstruction_color}">
    <path d="{obstructions}" fill-opacity="0.3"/>
    <path d="{cut_obstructions}"/>
    </g>
    <path d="{rim}" fill="none" stroke="{overflow_color}" stroke-width="13"/>
    {draw_level(panel, gauge.overflow_level(), overflow_color, gauge.capacity())}
    {draw_level(panel, gauge.stick.level_at(0.0), "#b85c00", gauge.undetected())}
    {draw_stick(gauge, panel)}
    <text x="{middle}" y="{panel.y(panel.bounds.low.y, 90.0)}" font-size="32" text-anchor="middle">{caption}</text>
    </g>

    """
}

fn draw_level(panel: Panel, level: F64, color: Str, volume: Milliliters) -> Html {
  left = panel.x(panel.bounds.low.x - 20.0 / panel.scale)
  right = panel.x(panel.bounds.high.x)
  y = panel.y(level)
  text = liters_text(volume)
  """
    <line class="level" x1="{left}" y1="{y}" x2="{right}" y2="{y}" stroke="{color}" stroke-width="2.5" stroke-dasharray="14 9"/>
    <text x="{left}" y="{y}" dx="-8" dy="10" font-size="{svg.size_to_fit(text, 32, label_width)}" font-weight="bold" text-anchor="end" fill="{color}">{text}</text>
    """
}

// Draws the stick with a handle above the rim, and a few of its marks.
fn draw_stick(gauge: Gauge, panel: Panel) -> Html {
  stick = gauge.stick.line
  tip = panel.view.spot(stick.origin)
  handle = panel.view.spot(stick.at(gauge.stick.length + 110.0 / panel.scale))
  line = "M{panel.x(tip.x)},{panel.y(tip.y)} {panel.x(handle.x)},{panel.y(handle.y)}"
  var numbers = List<Html>()
  gap = (number_gap * 10.0 / panel.scale).ceil().to_int() else panic("a tank has a size")
  for index, mark in gauge.marks {
    if not numbering.is_numbered(gauge.marks, index, gauge.step, gap) { continue }
    spot = panel.view.spot(stick.at(F64(mark.at) / 10.0))
    (x, y) = (panel.x(spot.x), panel.y(spot.y))
    numbers.push("""
      <path d="M{x},{y}m-8,0h26" stroke="black" stroke-width="2.5"/>
      <text x="{x}" y="{y}" dx="24" dy="9" font-size="26">{mark.liters.with_commas()}</text>

      """)
  }

  """
    <path d="{line}" stroke="#5c3d17" stroke-width="16"/>
    <path d="{line}" stroke="#e3c07f" stroke-width="11"/>
    {numbers}
    """
}

fn draw_legend(gauge: Gauge) -> Html {
  rest = if gauge.stick.rests_on_obstruction { ", where it rests on an obstruction" } else { "" }
  hidden = if gauge.undetected() == 0 {
    "The stick reaches the bottom, so there's no liquid that it can't detect."
  } else {
    "The stick can't detect the lowest {liters_text(gauge.undetected())}. With that much or less in the tank, it comes out dry."
  }

  overflows = if gauge.stops_at_overflow_pipe {
    "Any more runs out of the overflow pipe. The opening's rim is"
  } else {
    "Any more overflows at the opening. Its rim is"
  }

  var rows: List<(Str, Text)> = [
    (undetected_color, hidden),
    (measured_color, "It measures from there up to {liters_text(gauge.capacity())}."),
    (overflow_color, "{overflows} {mm_text(gauge.rim_at())} mm from the stick's tip{rest}."),
  ]

  if not gauge.stick.tank.obstructions.is_empty() {
    rows.push((obstruction_color, "Obstructions, which hold no liquid."))
  }

  var parts = List<Html>()
  for index, (color, text) in rows {
    y = 1770 + 60 * index
    parts.push("<rect x='{margin}' y='{y - 30}' width='60' height='38' fill='{color}'/>")
    parts.push(svg.note(text, margin + 85, y))
  }

  "{parts}"
}
