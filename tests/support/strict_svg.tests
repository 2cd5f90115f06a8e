// Reads a document for the other tests, and fails on what an XML parser or an SVG viewer would
// object to. An HTML parser won't do, since it forgives a repeated attribute or a missing end tag.
// This uses none of the package's code.

pub data Element { tag: Text, attributes: Map<Text, Text> = Map(), children: List<Element> = [] }

// `definitions` has each one by its id, and `body` has all the other elements in the <svg>.
pub data Document { view_box: List<F64>, definitions: Map<Text, Element>, body: List<Element> }

pub type Flaw =
  | not_xml(Text)
  | unknown(Text)
  | bad_number(Text)
  | repeated(Text)
  | dangling(Text)
  | unused(Text)
  | flat(Text)

const inherited = "fill fill-opacity stroke stroke-opacity stroke-width stroke-linecap stroke-linejoin stroke-miterlimit stroke-dasharray"

table own_attributes(tag: Str) -> Str? {
  "g"              => "transform opacity clip-path"
  "rect"           => "x y width height rx"
  "circle"         => "cx cy r"
  "ellipse"        => "cx cy rx ry"
  "path"           => "d fill-rule clip-rule transform role aria-label"
  "clipPath"       => "id"
  "linearGradient" => "id x1 y1 x2 y2 gradientUnits gradientTransform xlink:href"
  "radialGradient" => "id cx cy r gradientUnits gradientTransform xlink:href"
  "stop"           => "offset stop-color stop-opacity"
  else             => none
}

pub fn read_document(svg: Str) -> Document {
  root = parse_xml(svg)
  if root.tag != "svg" or root.attributes.get("xmlns") != "http://www.w3.org/2000/svg" {
    fail Flaw.unknown(root.tag)
  }

  view_box = numbers_in(root.attributes["viewBox"])
  size = numbers_in("{root.attributes["width"]} {root.attributes["height"]}")
  if size != view_box[2..] or size.any(side => side <= 0) { fail Flaw.bad_number("viewBox") }

  var definitions = Map<Text, Element>(), body = List<Element>(), used = Set<Text>()
  for child in root.children {
    if child.tag == "defs" { add_definitions(edit definitions, child) } else { body.push(child) }
  }

  for element in definitions.values() + body { check(element, definitions, edit used) }
  for element in body { check_invertible(element, [1, 0, 0, 1]) }
  for id, _ in definitions {
    if not used.has(id) { fail Flaw.unused(id) }
  }

  Document { view_box, definitions, body }
}

// Spells all of an element but its id, as in "clipPath circle cx=0 cy=0 r=4".
pub fn summary(element: Element) -> Text {
  var out = copy element.tag
  for name, value in element.attributes {
    if name != "id" { out.add(" {name}={value}") }
  }

  for child in element.children { out.add(" {summary(child)}") }
  out
}

pub fn referenced_id(value: Str) -> Str? { (try value.strip_prefix("url(#")).strip_suffix(")") }

fn add_definitions(edit definitions: Map<Text, Element>, section: Element) {
  for element in section.children {
    id = element.attributes["id"]
    if element.attributes.has("xlink:href")
        and section.attributes.get("xmlns:xlink") != "http://www.w3.org/1999/xlink" {
      fail Flaw.not_xml("xlink")
    }

    if definitions.any((other_id, other) => other_id == id or summary(other) == summary(element)) {
      fail Flaw.repeated(id)
    }

    definitions[id] = element
  }
}

fn check(element: Element, definitions: Map<Text, Element>, edit used: Set<Text>) fails Flaw {
  own = own_attributes(element.tag) else fail :unknown(element.tag)
  for name, value in element.attributes {
    if not own.words().has(name) and not inherited.words().has(name) { fail :unknown(name) }
    if name == "aria-label" { continue }
    if referenced_id(value) is some(id) {
      target = definitions.get(id) else fail :dangling(id)
      if (target.tag == "clipPath") != (name == "clip-path") { fail :dangling(id) }
      used.add(id)
    } else if name == "xlink:href" {
      id = value.trim_prefix("#")
      if not value.starts_with("#") or definitions.get(id)?.tag != element.tag {
        fail :dangling(id)
      }

      used.add(id)
    } else if name != "id" {
      _ = numbers_in(value)
    }
  }

  for child in element.children { check(child, definitions, edit used) }
}

// A viewer has to invert the product of each element's transforms, and may give up on the whole
// document if its determinant is lost in rounding.
fn check_invertible(element: Element, outer: [F64; 4]) fails Flaw {
  var whole = outer
  if element.attributes.get("transform") is some(text) and numbers_in(text) is [a, b, c, d, _, _] {
    [p, q, r, s] = outer
    whole = [p * a + r * b, q * a + s * b, p * c + r * d, q * c + s * d]
    (rising, falling) = (whole[0] * whole[3], whole[1] * whole[2])
    if (rising - falling).abs() <= rising.abs() * F64(F32.epsilon()) { fail :flat(text) }
  }

  for child in element.children { check_invertible(child, whole) }
}

const separators = ascii_set(" ()MLCZ")

// Fails on a number that single precision can't hold.
pub fn numbers_in(value: Str) -> List<F64> {
  numbers = value.split_in(separators).filter_map(word => word.to_float())
  if value.contains("NaN")
      or value.lower_ascii().contains("inf")
      or numbers.any(number => number.abs() > F64(F32.max_value())) {
    fail Flaw.bad_number(value)
  }

  numbers
}

// Accepts only tags, attributes in double quotes and space.
fn parse_xml(text: Str) -> Element {
  var open: List<Element> = [Element { tag: "" }]
  for piece in (text.trim().strip_suffix(">") else fail Flaw.not_xml(text)).split('>') {
    inside = piece.trim_start().strip_prefix("<") else fail Flaw.not_xml(piece)
    if inside.strip_prefix("/") is some(tag) {
      if open.size == 1 or open[open.size - 1].tag != tag { fail Flaw.not_xml(inside) }
    } else {
      open.push(parse_tag(inside.trim_suffix("/")))
      if not inside.ends_with("/") { continue }
    }

    finished = open.remove(open.size - 1)
    open[open.size - 1].children.push(finished)
  }

  if open.size != 1 or open[0].children.size != 1 { fail Flaw.not_xml(text) }
  open[0].children[0]
}

fn parse_tag(text: Str) -> Element {
  tag = text.cut(' ').0
  var element = Element { tag }, rest = text[tag.size..]
  while not rest.is_empty() {
    (before, some(after)) = rest.cut_text(`="`) else fail Flaw.not_xml(text)
    (value, some(more)) = after.cut('"') else fail Flaw.not_xml(text)
    name = before.strip_prefix(" ") else fail Flaw.not_xml(text)
    if element.attributes.has(name) or value.has('<') { fail Flaw.not_xml(text) }
    element.attributes[name] = unescaped(value)
    rest = more
  }

  element
}

table entity(name: Str) -> Str? {
  "amp"  => "&"
  "lt"   => "<"
  "gt"   => ">"
  "quot" => "\""
  "#10"  => "\n"
  else   => none
}

// As XML says, a plain newline in a value is read as a space.
fn unescaped(value: Str) -> Text {
  flat = value.replace("\n", " ")
  parts = flat.split('&').list()
  var out = copy parts[0]
  for part in parts[1..] {
    (name, some(rest)) = part.cut(';') else fail Flaw.not_xml(value)
    out.add("{entity(name) else fail Flaw.not_xml(value)}{rest}")
  }

  out
}

fn read_body(body: Str) -> Document {
  read_document(
    `<svg xmlns="http://www.w3.org/2000/svg" width="1" height="1" viewBox="0 0 1 1">`
      + body
      + "</svg>"
  )
}

test "the reader refuses each kind of flaw" {
  expect read_body(`<g><circle r="1"/></g>`) succeeds
  for body in [`<g>`, `</g>`, `<g></rect>`, `<circle r="1" r="1"/>`, `<circle cx="1"r="1"/>`] {
    expect read_body(body) fails :not_xml(_)
  }

  expect read_body(`<path aria-label="a & b"/>`) fails :not_xml(_)
  expect read_body(`<circle radius="1"/>`) fails :unknown("radius")
  expect read_body(`<path d="M0 0L1e39 0"/>`) fails :bad_number(_)
  expect read_body(`<g transform="matrix(1 0.99999999 1 1 0 0)"/>`) fails :flat(_)

  clip = `<defs><clipPath id="a"/></defs>`
  expect read_body(clip) fails :unused("a")
  expect read_body(clip + `<g clip-path="url(#b)"/>`) fails :dangling("b")
  expect read_body(clip + `<g fill="url(#a)"/>`) fails :dangling("a")
  expect read_body(`<defs><clipPath id="a"/><clipPath id="b"/></defs>`) fails :repeated("b")

  fitted = `<linearGradient id="a" xlink:href="#b"/></defs><g fill="url(#a)"/>`
  expect read_body(`<defs>` + fitted) fails :not_xml("xlink")
  expect read_body(`<defs xmlns:xlink="http://www.w3.org/1999/xlink">` + fitted) fails :dangling(
    "b"
  )
}
