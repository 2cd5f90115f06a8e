// Builds generated drawings, reads each document as a viewer would, and compares what it paints
// with a plain list of what was added. Neither the reader nor the list uses any of the package's
// code.

import drawing { Cap, Drawing, Gradient, Group, Join, Paint, Shape, Stop, Stroke, Style, Transform }
import ./strict_svg { Document, Element, read_document, referenced_id, summary }

// There are few choices, so that styles and definitions often repeat.
type Ink = black | red | sunset | halo
type Pen { ink: Ink, is_wide: Bool, is_faint: Bool, is_dashed: Bool, cap: Cap, join: Join }
type Brush { fill: Ink?, is_faint: Bool, pen: Pen? }
type Effect = plain | moved | faded | round_clip | square_clip
type Action = add(Brush) | add_again | begin | end(Effect) | end_twice(Effect, Effect)

// A shape is known by its radius. `effects` are those of its groups, outermost first.
data Painted { radius: Text, effects: List<Text> = [], style: Map<Text, Text> }
data Layer { drawing: Drawing = Drawing.new(), painted: List<Painted> = [] }

fn paint_of(ink: Ink) -> Paint {
  match ink {
    :black => :color(0)
    :red => :color(0xff0000)
    :sunset => :gradient(Gradient.linear(Stop.evenly([0xff8800, 0x000088])))
    :halo => :gradient(Gradient.radial(Stop.evenly([0xff8800, 0x000088])))
  }
}

fn style_of(brush: Brush) -> Style {
  var style = Style { fill_opacity: if brush.is_faint { 0.5 } else { 1 } }
  if brush.fill is some(ink) { style.fill = paint_of(ink) }
  pen = brush.pen else return style
  style.stroke = Stroke {
    paint: paint_of(pen.ink),
    width: if pen.is_wide { 3 } else { 1 },
    miter_limit: if pen.is_wide { 9 } else { 4 },
    opacity: if pen.is_faint { 0.25 } else { 1 },
    dashes: if pen.is_dashed { [2, 1] } else { [] },
    cap: pen.cap,
    join: pen.join,
  }

  style
}

fn group_of(effect: Effect) -> Group {
  match effect {
    :plain => Group {}
    :moved => Group { transform: Transform.translate(7, 0) }
    :faded => Group { opacity: 0.5 }
    :round_clip => Group { clip: Shape.circle(0, 0, 4) }
    :square_clip => Group { clip: Shape.rect(0, 0, 4, 4) }
  }
}

// A reference stands for the tags of its definition.
table spelled_ink(ink: Ink?) -> Str {
  none          => "none"
  some(:black)  => "#000000"
  some(:red)    => "#ff0000"
  some(:sunset) => "linearGradient x1=0 y1=0 x2=1 y2=0 stop offset=0 stop-color=#ff8800 stop offset=1 stop-color=#000088"
  some(:halo)   => "radialGradient cx=0.5 cy=0.5 r=0.5 stop offset=0 stop-color=#ff8800 stop offset=1 stop-color=#000088"
}

table spelled_effect(effect: Effect) -> Str? {
  :plain       => none
  :moved       => "transform=translate(7 0)"
  :faded       => "opacity=0.5"
  :round_clip  => "clip-path=clipPath circle cx=0 cy=0 r=4"
  :square_clip => "clip-path=clipPath rect x=0 y=0 width=4 height=4"
}

// Has only the properties that affect how the shape looks.
fn spelled_brush(brush: Brush) -> Map<Text, Text> {
  var style = Map<Text, Text>()
  style["fill"] = spelled_ink(brush.fill)
  style["stroke"] = spelled_ink(brush.pen?.ink)
  if brush.fill is not none {
    style["fill-opacity"] = if brush.is_faint { "0.5" } else { "1" }
  }

  pen = brush.pen else return style
  style["stroke-opacity"] = if pen.is_faint { "0.25" } else { "1" }
  style["stroke-width"] = if pen.is_wide { "3" } else { "1" }
  style["stroke-dasharray"] = if pen.is_dashed { "2 1" } else { "none" }
  style["stroke-linecap"] = pen.cap.name
  style["stroke-linejoin"] = pen.join.name
  if pen.join is :miter {
    style["stroke-miterlimit"] = if pen.is_wide { "9" } else { "4" }
  }

  style
}

fn Layer.place(edit self, inner: Layer, effect: Effect) {
  @drawing.place(inner.drawing, group_of(effect))
  for shape in inner.painted {
    var placed = shape
    if spelled_effect(effect) is some(text) { placed.effects.insert(0, text) }
    @painted.push(placed)
  }
}

fn build(actions: [Action]) -> Layer {
  var layer = Layer {}
  var outer = List<Layer>()
  var brush = Brush { fill: :red, is_faint: false, pen: none }
  for index, action in actions {
    if action is :add(chosen) { brush = chosen }
    match action {
      :add(_) | :add_again => {
        layer.drawing.add(Shape.circle(0, 0, F64(index + 1)), style_of(brush))
        if brush.fill is none and brush.pen is none { continue }
        layer.painted.push(Painted { radius: "{index + 1}", style: spelled_brush(brush) })
      }
      :begin => outer.push(replace(edit layer, Layer {}))
      :end(effect) => {
        inner = replace(edit layer, outer.pop() else Layer {})
        layer.place(inner, effect)
      }
      :end_twice(first, second) => {
        inner = replace(edit layer, outer.pop() else Layer {})
        layer.place(inner, first)

        // Doubling without end would only make the test slow.
        if inner.painted.size < 20 { layer.place(inner, second) }
      }
    }
  }

  for parent in outer.reversed() { layer.place(parent, :plain) }
  layer
}

const initial_style: Map<Text, Text> = Map.of_pairs([
  ("fill", "#000000"),
  ("fill-opacity", "1"),
  ("stroke", "none"),
  ("stroke-opacity", "1"),
  ("stroke-width", "1"),
  ("stroke-linecap", "butt"),
  ("stroke-linejoin", "miter"),
  ("stroke-miterlimit", "4"),
  ("stroke-dasharray", "none"),
])

// `around` has the style and the effects of the groups that the elements are in.
fn read_shapes(elements: [Element], around: Painted, document: Document) -> List<Painted> {
  var shapes = List<Painted>()
  for element in elements {
    var own = around
    for name, written in element.attributes {
      value = if referenced_id(written) is some(id) {
        summary(document.definitions[id])
      } else {
        written
      }

      if initial_style.has(name) { own.style[name] = value }
      if name is "transform" | "opacity" | "clip-path" { own.effects.push("{name}={value}") }
      if name == "r" { own.radius = value }
    }

    if element.tag == "g" {
      shapes.append(read_shapes(element.children, own, document))
    } else {
      shapes.push(own)
    }
  }

  shapes
}

fn shift_in(effect: Str) -> Int? {
  (try (try effect.strip_prefix("transform=translate(")).strip_suffix(" 0)")).to_int()
}

// Shifts with no clip or fade between them may be written as one.
fn with_shifts_summed(effects: [Text]) -> List<Text> {
  var out = List<Text>(), total = 0
  for effect in effects {
    if shift_in(effect) is some(shift) {
      total += shift
    } else {
      out.push("{total} then {effect}")
      total = 0
    }
  }

  out + ["{total}"]
}

test "a document paints what was added, in order and in its own style" (actions: List<Action>) {
  model = build(actions)
  document = read_document(model.drawing.svg())
  shapes = read_shapes(document.body, Painted { radius: "", style: initial_style }, document)
  expect shapes.map(shape => shape.radius) == model.painted.map(shape => shape.radius)
  for index, expected in model.painted {
    expect with_shifts_summed(shapes[index].effects) == with_shifts_summed(expected.effects)
    for name, value in expected.style { expect shapes[index].style[name] == value }
  }
}
