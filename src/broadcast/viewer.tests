// A small SVG viewer, which says what is on the screen at a moment. It knows just the parts of SVG
// that a broadcast uses, and nothing of the code that draws one. It moves evenly between keyframes,
// where a browser would ease.

// Something that can be seen, placed in the frame by all of the transforms around it.
pub data Shape {
  kind: Text,  // Its tag, or for a `use`, its piece of art without the prefix, as in #sedan.
  x: Int,
  y: Int,
  width: Int,
  points: List<(Int, Int)>,
  words: Text,
  color: Text,
  scale: F64,  // This is negative if the shape is mirrored.
  opacity: F64,
}

data Animation { target: Text, length: Int, times: List<Int>, values: List<List<F64>> }

data Element {
  tag: Text,
  attributes: Map<Text, Text>,
  words: Text = "",
  children: List<Int> = [],
  animation: Animation? = none,
}

pub type Viewer { elements: List<Element>, ids: Map<Text, Int>, roots: List<Int> }

pub fn Viewer.new(svg: Str) -> Viewer { Viewer.of_page(["{svg}"]) }

// Shows pictures that were pasted into one page, where an id means the first element that has it.
pub fn Viewer.of_page(pictures: [Text]) -> Viewer {
  var viewer = Viewer { elements: [], ids: Map(), roots: [] }
  for svg in pictures { viewer.paste(svg) }
  viewer
}

fn Viewer.paste(edit self, svg: Str) {
  var open: List<Int> = [@elements.size]
  @roots.push(@elements.size)
  @elements.push(Element { tag: "g", attributes: Map() })
  for piece in svg.split('<') {
    (markup, some(words)) = piece.cut('>') else continue
    if markup.starts_with("!") { continue }
    if markup.starts_with("/") {
      _ = open.pop()
      continue
    }

    (index, parent) = (@elements.size, open[open.size - 1])
    element = Element { tag: markup.cut(' ').0, attributes: attributes_in(markup), words }
    if element.attributes.get("id") is some(id) { _ = @ids.get_or_insert("#{id}", index) }
    if element.attributes.has("keyTimes") {
      @elements[parent].animation = animation_of(element.attributes)
    } else {
      @elements[parent].children.push(index)
    }

    @elements.push(element)
    if not markup.ends_with("/") { open.push(index) }
  }
}

fn attributes_in(markup: Str) -> Map<Text, Text> {
  var attributes = Map<Text, Text>(), rest = markup.cut(' ').1 else ""
  while rest.cut('=') is (name, some(quoted)) {
    (value, after) = if quoted.starts_with("'") {
      quoted[1..].cut('\'')
    } else {
      quoted[1..].cut('"')
    }

    attributes[name.trim()] = value
    rest = after else panic("{name} has no closing quote")
  }

  attributes
}

fn number(text: Str) -> F64 { text.to_float() else panic("{text} isn't a number") }

fn numbers(text: Str) -> List<F64> { text.words().map(word => number(word)) }

fn rounded(value: F64) -> Int { value.round().to_int() else panic("{value} is out of range") }

fn animation_of(attributes: Map<Text, Text>) -> Animation {
  length = number(attributes["dur"].trim_suffix("ms"))
  times = attributes["keyTimes"].split(';').map(time => rounded(number(time) * length))
  values = attributes["values"].split(';').map(value => numbers(value))

  // A browser ignores an animation whose lists don't agree.
  expect times.is_sorted() and times.first() == 0 and times.last() == rounded(length)
  expect values.size == times.size and attributes["keySplines"].count(";") == times.size - 2
  expect attributes["repeatCount"] == "indefinite"
  target = attributes.get("type") else attributes["attributeName"]
  Animation { target, length: rounded(length), times, values }
}

fn Animation.value_at(self, time: Int) -> List<F64> {
  now = time % @length
  next = @times.partition_point(key => key <= now)
  (from, to) = (@values[next - 1], @values[next])
  progress = F64(now - @times[next - 1]) / F64(@times[next] - @times[next - 1])
  List.filled_by(from.size, index => from[index] + (to[index] - from[index]) * progress)
}

// Returns the numbers in an attribute, or in the part of the transform that has this name.
fn Element.value_at(self, name: Str, time: Int) -> List<F64> {
  if @animation is some(animation) and animation.target == name { return animation.value_at(time) }
  if @attributes.get(name) is some(text) { return numbers(text) }
  arguments = (@attributes.get("transform") else return []).strip_prefix(name) else return []
  numbers(arguments.trim_chars(ascii_set("()")))
}

// What an element inherits from those around it.
data Pen {
  x: F64 = 0,
  y: F64 = 0,
  x_scale: F64 = 1,
  y_scale: F64 = 1,
  opacity: F64 = 1,
  color: Text = "",
}

fn Pen.place(self, x: F64, y: F64) -> (Int, Int) {
  (rounded(@x + x * @x_scale), rounded(@y + y * @y_scale))
}

// Lists what can be seen of a picture at a time, from back to front.
pub fn Viewer.frame(self, time: Int, picture: Int = 0) -> List<Shape> {
  var shapes = List<Shape>()
  @draw(@roots[picture], Pen {}, time, edit shapes)
  shapes
}

fn Viewer.draw(self, index: Int, outer: Pen, time: Int, edit shapes: List<Shape>) {
  element = @elements[index]
  if element.tag == "defs" or element.tag == "title" { return }
  opacity = outer.opacity * (element.value_at("opacity", time).first() else 1)
  if opacity == 0 { return }

  (shift, scale) = (element.value_at("translate", time), element.value_at("scale", time))
  pen = Pen {
    x: outer.x + outer.x_scale * (shift.get(0) else 0),
    y: outer.y + outer.y_scale * (shift.get(1) else 0),
    x_scale: outer.x_scale * (scale.first() else 1),
    y_scale: outer.y_scale * (scale.last() else 1),
    opacity,
    color: element.attributes.get("stroke") else element.attributes.get("fill") else outer.color,
  }

  if element.tag == "g" or element.tag == "svg" {
    for child in element.children { @draw(child, pen, time, edit shapes) }
  } else if element.attributes.get("href") is some(href) {
    if not @ids.has(href) { panic("there is no {href} to use") }
    shapes.push(shape_of(art_name(href), element, pen, time))
  } else {
    shapes.push(shape_of(element.tag, element, pen, time))
  }
}

fn art_name(href: Str) -> Text { "#{href.cut('-').1 else href[1..]}" }

// Counts the uses of a piece of art, as in #sedan, whether or not they are ever seen.
pub fn Viewer.uses_of(self, name: Str) -> Int {
  @elements.count(
    element => element.attributes.get("href") is some(href) and art_name(href) == name
  )
}

// Something that a picture refers to, and that the page finds in an earlier one.
pub data Loan { id: Text, is_animated: Bool }

pub fn Viewer.loans_to_last_picture(self) -> List<Loan> {
  start = @roots[@roots.size - 1]
  var loans = List<Loan>()
  for element in @elements[start..] {
    for name, value in element.attributes {
      id = if name == "href" {
        value[..]
      } else {
        (value.cut_text("url(").1 else continue).cut(')').0
      }

      target = @ids.get(id) else panic("there is no {id} to use")
      if target < start { loans.push(Loan { id, is_animated: @is_animated(target) }) }
    }
  }

  loans
}

fn Viewer.is_animated(self, index: Int) -> Bool {
  element = @elements[index]
  element.animation is not none
    or element.tag.starts_with("animate")
    or element.children.any(child => @is_animated(child))
}

fn shape_of(kind: Str, element: Element, pen: Pen, time: Int) -> Shape {
  (x_name, y_name) = if element.attributes.has("cx") { ("cx", "cy") } else { ("x", "y") }
  (x, y) = pen.place(
    element.value_at(x_name, time).first() else 0,
    element.value_at(y_name, time).first() else 0,
  )
  Shape {
    kind,
    x,
    y,
    width: rounded((element.value_at("width", time).first() else 0) * pen.x_scale),
    points: element.value_at("points", time).chunks(2).map(point => pen.place(point[0], point[1])),
    words: element.words,
    color: pen.color,
    scale: pen.x_scale,
    opacity: pen.opacity,
  }
}

test "the viewer applies transforms and keyframes, and leaves out what is hidden" {
  keys = `dur="100ms" repeatCount="indefinite" keyTimes="0;0.5;1" keySplines="0 0 1 1;0 0 1 1"`
  viewer = Viewer("""
    <svg><defs><g id="car"/></defs><g transform="scale(2)" fill="red">
    <g><animateTransform attributeName="transform" type="translate" {keys} values="0 0;10 4;10 4"/>
    <use href='#car' x='1'/></g>
    <text y="3"><animate attributeName="opacity" {keys} values="1;0;0"/>Hi</text>
    </g></svg>
    """)
  seen = [0, 25, 50, 100].map(
    time => viewer.frame(time).map(shape => "{shape.kind} {shape.x} {shape.y}")
  )
  expect seen == [
    ["#car 2 0", "text 0 6"],
    ["#car 12 4", "text 0 6"],
    ["#car 22 8"],
    ["#car 2 0", "text 0 6"],
  ]
  expect viewer.frame(0).all(shape => shape.color == "red")
}
