// Reads an SVG file as a printer would, so that tests can measure what ends up on the paper. It
// knows only the parts of SVG that we draw with, and panics at the rest.
import vectors { Vec2, vec2 }

// A place on the paper, in tenths of a millimeter from its top left corner.
pub type Dot = Vec2<F64>

pub data Shape {
  name: Text,
  attributes: Map<Text, Text>,  // Its own, and those of the groups that it's in.
  group: Int?,                  // Which of the page's outermost groups it's in.
  outlines: List<List<Dot>>,    // For a text, this is just the point that it's written at.
  clip: List<List<Dot>>?,
  words: Text = "",
}

// The shapes are in the order that they're painted.
pub data Picture { title: Text, size: Dot, shapes: List<Shape> }

fn number(text: Str) -> F64 { text.to_float() else panic("{text} is a number") }

pub fn Shape.get(self, name: Str) -> Text { @attributes.get(name) else "" }

// A number that's left out is 0 in SVG.
pub fn Shape.number(self, name: Str) -> F64 {
  if @attributes.has(name) { number(@get(name)) } else { 0.0 }
}

pub fn Shape.dots(self) -> List<Dot> { @outlines.join([]) }

pub fn Shape.start(self) -> Dot { @outlines[0][0] }

pub fn Shape.top_left(self) -> Dot {
  var corner = @start()
  for dot in @dots() { corner = corner.min(dot) }
  corner
}

pub fn Shape.bottom_right(self) -> Dot {
  var corner = @start()
  for dot in @dots() { corner = corner.max(dot) }
  corner
}

// Whether the dot is on an edge, or the outlines wind around it.
fn encloses(outlines: [List<Dot>], dot: Dot) -> Bool {
  var winding = 0
  for outline in outlines {
    for index, corner in outline {
      (from, to) = (corner - dot, outline[(index + 1) % outline.size] - dot)
      turn = from.cross(to)
      if turn == 0.0 and from.dot(to) <= 0.0 { return true }
      if from.y <= 0.0 < to.y and turn > 0.0 { winding += 1 }
      if to.y <= 0.0 < from.y and turn < 0.0 { winding -= 1 }
    }
  }

  winding != 0
}

pub fn Shape.is_clipped_at(self, dot: Dot) -> Bool {
  @clip is some(outlines) and not encloses(outlines, dot)
}

pub fn Shape.fills(self, dot: Dot) -> Bool {
  @name[..] is "rect" | "path"
    and @get("fill") != "none"
    and encloses(@outlines, dot)
    and not @is_clipped_at(dot)
}

// Returns the color of the topmost fill at a dot. A fill that shows what's under it doesn't count.
pub fn Picture.color_at(self, dot: Dot) -> Text {
  top = @shapes.last_where(shape => {
    is_pale = ["opacity", "fill-opacity"].any(name => 0.0 < shape.number(name) <= 0.6)
    not is_pale and shape.fills(dot)
  })

  if top is some(shape) { @paint_at(shape, dot) } else { "white" }
}

// A picture has one gradient at most, whose colors change sharply and only with height.
pub fn Picture.gradient(self) -> Shape {
  @shapes.first_where(shape => shape.name == "linearGradient") else panic("there's a gradient")
}

pub fn Picture.stops(self) -> List<Shape> { @shapes.filter(shape => shape.name == "stop") }

pub fn Picture.paint_at(self, shape: Shape, dot: Dot) -> Text {
  if not shape.get("fill").starts_with("url(") { return shape.get("fill") }
  gradient = @gradient()
  if shape.get("fill") != "url(#{gradient.get("id")})" { panic("the fill is that gradient") }
  [from, to] = gradient.dots() else panic("a gradient has two ends")
  if from.x != to.x or gradient.get("gradientUnits") != "userSpaceOnUse" { panic("it's upright") }

  stops = @stops()
  share = (dot.y - from.y) / (to.y - from.y)
  (stops.last_where(stop => stop.number("offset") <= share) else stops[0]).get("stop-color")
}

pub fn Picture.texts(self) -> List<Text> {
  @shapes.filter(shape => shape.name == "text").map(shape => shape.words)
}

pub fn Picture.says(self, words: Str) -> Bool { @texts().any(text => text.contains(words)) }

pub fn Picture.groups(self) -> List<List<Shape>> {
  @shapes.filter(shape => shape.group is not none).group_by(shape => shape.group).values()
}

pub fn Picture.of(svg: Str) -> Picture {
  var shapes = List<Shape>(), open = List<Element>(), clips = Map<Text, List<List<Dot>>>()
  var size = Dot.zero(), groups = 0, title = "", style = ""
  for event in read_tags(svg) {
    match event {
      :open(name, own) => {
        if name == "svg" {
          size = paper_size(own)
          open.push(Element {})
          continue
        }

        element = open[open.size - 1].child(name, own, clips, groups)
        if name == "g" and open.size == 1 { groups += 1 }
        open.push(element)
      }
      :text(words) => open[open.size - 1].shape.words.add(words)
      :close(name) => {
        element = open.pop() else panic("a tag was opened")
        if element.shape.name != name { panic("</{name}> closes the latest tag") }
        if open.last() is some(parent) and parent.shape.name == "clipPath" {
          clips["url(#{parent.shape.get("id")})"] = element.shape.outlines
        } else if name == "style" {
          style = element.shape.words
        } else if name == "title" {
          title = element.shape.words
        } else if element.shape.name is not "svg" | "g" | "clipPath" {
          shapes.push(element.shape)
        }
      }
    }
  }

  if not open.is_empty() { panic("every tag is closed") }

  // Otherwise a browser picks the paper, adds margins, and shrinks the picture to fit between them.
  page = "size: {in_mm(size.x)} {in_mm(size.y)}; margin: 0"
  if style != "@page \{ {page} }" { panic("it prints at full size") }
  Picture { title, size, shapes }
}

type Event = open(Text, Map<Text, Text>) | text(Text) | close(Text)

fn read_tags(svg: Str) -> List<Event> {
  var events = List<Event>()
  for piece in svg.split('<').list()[1..] {
    (tag, some(after)) = piece.cut('>') else panic("a tag ends")
    if tag.strip_prefix("/") is some(name) {
      events.push(:close(name))
    } else {
      (name, rest) = tag.trim_suffix("/").cut(' ')
      events.push(:open(name, read_attributes(rest else "")))
      if tag.ends_with("/") { events.push(:close(name)) }
    }

    if not after.is_blank() { events.push(:text(unescaped(after))) }
  }

  events
}

fn read_attributes(text: Str) -> Map<Text, Text> {
  var found = Map<Text, Text>()
  for pair in text.replace("'", "\"").split('"').list().chunks(2) {
    if pair is [last] and last.is_blank() { break }
    name = pair[0].trim().strip_suffix("=") else panic("a value is quoted")
    if found.has(name) { panic("{name} is given once") }
    found[name] = pair[1]
  }

  found
}

// The ampersand is last, so that nothing is unescaped twice.
const escapes: List<(Text, Text)> = [
  ("&#39;", "'"),
  ("&quot;", "\""),
  ("&lt;", "<"),
  ("&gt;", ">"),
  ("&amp;", "&"),
]

fn unescaped(text: Str) -> Text {
  if text.contains(">") or text.count("&") != escapes.sum(((code, _)) => text.count(code)) {
    panic("{text} is escaped")
  }

  var plain: Text = text
  for (code, char) in escapes { plain = plain.replace(code, char) }
  plain
}

fn in_mm(tenths: F64) -> Text { "{(tenths / 10.0).to_fixed(1)}mm" }

fn paper_size(svg: Map<Text, Text>) -> Dot {
  ["0", "0", across, down] = svg["viewBox"].words().list() else panic("the view begins at 0,0")
  size = vec2(number(across), number(down))
  if svg["width"] != in_mm(size.x) or svg["height"] != in_mm(size.y) {
    panic("one unit is a tenth of a millimeter")
  }

  size
}

// A tag that's being read. `origin` is where its own 0,0 is on the paper.
type Element {
  shape: Shape = Shape { name: "svg", attributes: Map(), group: none, outlines: [], clip: none },
  origin: Dot = vec2(0.0, 0.0),
}

fn Element.child(
  self,
  name: Str,
  own: Map<Text, Text>,
  clips: Map<Text, List<List<Dot>>>,
  next_group: Int,
) -> Element {
  var shape = Shape { ..@shape, name, words: "" }, origin = @origin
  for key, value in own { shape.attributes[key] = value }
  if name == "g" and shape.group is none { shape.group = next_group }
  if own.get("transform") is some(transform) {
    // Turning a text doesn't move the point that it's written at.
    move = if name == "text" { transform.trim_suffix(" rotate(-90)") } else { transform[..] }
    [x, y] = move.trim_prefix("translate(").trim_suffix(")").words().map(number)
      else panic("{transform} only moves")
    origin += vec2(x, y)
  }

  if own.get("clip-path") is some(id) { shape.clip = moved(clips[id], origin) }
  shape.outlines = moved(outlines_of(shape), origin)
  Element { shape, origin }
}

fn moved(outlines: [List<Dot>], by: Dot) -> List<List<Dot>> {
  outlines.map(outline => outline.map(dot => dot + by))
}

fn outlines_of(shape: Shape) -> List<List<Dot>> {
  at = vec2(shape.number("x"), shape.number("y"))
  match shape.name[..] {
    "g" | "clipPath" | "title" | "style" | "stop" => []
    "path" => trace_path(shape.get("d"))
    "text" => [[at + vec2(shape.number("dx"), shape.number("dy"))]]
    "line" | "linearGradient" => [
      [vec2(shape.number("x1"), shape.number("y1")), vec2(shape.number("x2"), shape.number("y2"))],
    ]
    "rect" => {
      far = at + vec2(shape.number("width"), shape.number("height"))
      [[at, vec2(far.x, at.y), far, vec2(at.x, far.y)]]
    }
    else => panic("<{shape.name}> is a known shape")
  }
}

fn trace_path(path: Str) -> List<List<Dot>> {
  var spaced = path.replace(",", " ")
  for letter in ["M", "m", "l", "h", "v", "z", "Z"] {
    spaced = spaced.replace(letter, ";{letter} ")
  }

  var outlines = List<List<Dot>>(), pen = Dot.zero()
  for command in spaced.split(';').list()[1..] {
    (letter, numbers) = (command[0], command[1..].words().map(number))
    if letter is 'M' | 'm' { outlines.push([]) }
    edit outline = outlines.last() else panic("a path begins with a move")
    match letter {
      'h' => outline.push(pen + vec2(numbers[0], 0.0))
      'v' => outline.push(pen + vec2(0.0, numbers[0]))
      'z' | 'Z' => outline.push(outline[0])
      else => for pair in numbers.chunks(2) {
        pen = vec2(pair[0], pair[1]) + if letter == 'M' { Dot.zero() } else { pen }
        outline.push(pen)
      }
    }

    pen = outline[outline.size - 1]
  }

  outlines
}
