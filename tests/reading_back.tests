// Builds generated drawings, reads each document as a viewer would, and compares what it paints
// with a plain list of what was added. Neither the reader nor the list uses any of the package's
// code.

import drawing {
  Cap, Drawing, Gradient, Group, Join, Outline, Paint, Shape, Stop, Stroke, Style, Transform,
}
import ./support/strict_svg { Document, Element, numbers_in, read_document, referenced_id, summary }

// There are few choices, so that styles and definitions often repeat.
type Ink = black | red | sunset | halo | fading | pinned_ramp | pinned_glow
type Pen { ink: Ink, width: Width, is_faint: Bool, is_dashed: Bool, cap: Cap, join: Join }
type Brush { fill: Ink?, is_faint: Bool, pen: Pen? }
type Figure = circle | ellipse | rect | pill | level | upright | slanted | triangle | curve
type Effect = plain | moved | faded | round_clip | square_clip | all_three

type Action =
  | add(Figure, Brush)
  | add_again(Figure)
  | begin
  | end(Effect)
  | end_twice(Effect, Effect)

table Width | size: F64 | miter_limit: F64 {
  usual     | 1         | 4
  wide      | 3         | 9
  hairline  | 0.001     | 1
}

// `shape` is a tag and its geometry, and each that's added has a size of its own. `effects` are
// those of its groups, outermost first.
data Painted { shape: Text, effects: List<Text> = [], style: Map<Text, Text> }
data Layer { drawing: Drawing = Drawing.new(), painted: List<Painted> = [], inks: Set<Ink> = Set() }

fn shape_of(figure: Figure, size: F64) -> Shape {
  match figure {
    :circle => Shape.circle(1, 2, size)
    :ellipse => Shape.ellipse(1, 2, size, 0.5)
    :rect => Shape.rect(1, 2, size, 3)
    :pill => Shape.rect(1, 2, size, 0.125, radius: 9)
    :level => Shape.line(0, 0, size, 0)
    :upright => Shape.line(0, 0, 0, size)
    :slanted => Shape.line(0, 1, size, 1.125)
    :triangle => Shape.polygon([(0, 1), (size, 2), (3, 4)], :even_odd)
    :curve => Shape.path([Outline.from(0, 1).curve_to(2, 3, 4, 5, 6, size)])
  }
}

fn paint_of(ink: Ink) -> Paint {
  stops = Stop.evenly([0xff8800, 0x000088])
  match ink {
    :black => :color(0)
    :red => :color(0xff0000)
    :sunset => :gradient(Gradient.linear(stops))
    :halo => :gradient(Gradient.radial(stops))
    :fading => :gradient(Gradient.linear([stops[0], Stop { ..stops[1], opacity: 0 }]))
    :pinned_ramp => :gradient(Gradient.linear(stops, (1, 2), (3, 4), :drawing))
    :pinned_glow => :gradient(Gradient.radial(stops, (1, 2), 3, :drawing))
  }
}

fn style_of(brush: Brush) -> Style {
  var style = Style { fill_opacity: if brush.is_faint { 0.5 } else { 1 } }
  if brush.fill is some(ink) { style.fill = paint_of(ink) }
  pen = brush.pen else return style
  style.stroke = Stroke {
    paint: paint_of(pen.ink),
    width: pen.width.size,
    miter_limit: pen.width.miter_limit,
    opacity: if pen.is_faint { 0.25 } else { 1 },
    dashes: if pen.is_dashed { [2, 1] } else { [] },
    cap: pen.cap,
    join: pen.join,
  }

  style
}

fn group_of(effect: Effect) -> Group {
  match effect {
    :plain => Group {}
    :moved => Group { transform: Transform.translate(7, 0) }
    :faded => Group { opacity: 0.5 }
    :round_clip => Group { clip: Shape.circle(0, 0, 4) }
    :square_clip => Group { clip: Shape.rect(0, 0, 4, 4) }
    :all_three => Group {
      transform: Transform.translate(7, 0),
      clip: Shape.circle(0, 0, 4),
      opacity: 0.01,
    }
  }
}

fn spelled_figure(figure: Figure, size: F64) -> Text {
  match figure {
    :circle => "circle cx=1 cy=2 r={size}"
    :ellipse => "ellipse cx=1 cy=2 rx={size} ry=0.5"
    :rect => "rect x=1 y=2 width={size} height=3"
    :pill => "rect x=1 y=2 width={size} height=0.125 rx=0.0625"
    :level => "path d=M0 0L{size} 0"
    :upright => "path d=M0 0L0 {size}"
    :slanted => "path d=M0 1L{size} 1.125"
    :triangle => "path d=M0 1L{size} 2L3 4Z fill-rule=evenodd"
    :curve => "path d=M0 1C2 3 4 5 6 {size}"
  }
}

// A reference stands for the tags of its definition. `fit` has the attributes that fit a gradient
// to a stroke, which one that's pinned to the drawing never gets.
fn spelled_ink(ink: Ink?, fit: Str = "") -> Text {
  stops = "stop offset=0 stop-color=#ff8800 stop offset=1 stop-color=#000088"
  match ink else return "none" {
    :black => "#000000"
    :red => "#ff0000"
    :sunset => "linearGradient x1=0 y1=0 x2=1 y2=0{fit} {stops}"
    :halo => "radialGradient cx=0.5 cy=0.5 r=0.5{fit} {stops}"
    :fading => "linearGradient x1=0 y1=0 x2=1 y2=0{fit} {stops} stop-opacity=0"
    :pinned_ramp => "linearGradient x1=1 y1=2 x2=3 y2=4 gradientUnits=userSpaceOnUse {stops}"
    :pinned_glow => "radialGradient cx=1 cy=2 r=3 gradientUnits=userSpaceOnUse {stops}"
  }
}

// A level or upright line has no area, so a gradient has to run across the box of its stroke.
fn spelled_fit(figure: Figure, size: F64, pen: Pen) -> Text {
  side = pen.width.size / 2
  end = if pen.cap is :butt { 0.0 } else { side }
  (length, breadth) = (size + end + end, side + side)
  matrix: [F64; 6] = match figure {
    :level => [length, 0, 0, breadth, 0 - end, -side]
    :upright => [breadth, 0, 0, length, -side, 0 - end]
    else => return ""
  }

  " gradientUnits=userSpaceOnUse gradientTransform={spelled_matrix(matrix)}"
}

// A fit is worked out and not given, so it's compared in a viewer's single precision.
fn spelled_matrix(numbers: [F64]) -> Text {
  if numbers is [x, y] { return spelled_matrix([1, 0, 0, 1, x, y]) }
  "{numbers.map(number => F32(number))}"
}

// Shapes that overlap look different if they're faded one by one, so a fade says how many it holds.
fn spelled_effect(effect: Effect, shape_count: Int) -> List<Text> {
  (shift, round) = ("transform=translate(7 0)", "clip-path=clipPath circle cx=0 cy=0 r=4")
  match effect {
    :plain => []
    :moved => [shift]
    :faded => ["opacity=0.5 of {shape_count}"]
    :round_clip => [round]
    :square_clip => ["clip-path=clipPath rect x=0 y=0 width=4 height=4"]
    :all_three => [shift, round, "opacity=0.01 of {shape_count}"]
  }
}

// Has only the properties that affect how the shape looks.
fn spelled_brush(brush: Brush, figure: Figure, size: F64) -> Map<Text, Text> {
  var style = Map<Text, Text>()
  style["fill"] = spelled_ink(brush.fill)
  style["stroke"] = "none"
  if brush.fill is not none {
    style["fill-opacity"] = if brush.is_faint { "0.5" } else { "1" }
  }

  pen = brush.pen else return style
  style["stroke"] = spelled_ink(pen.ink, spelled_fit(figure, size, pen))
  style["stroke-opacity"] = if pen.is_faint { "0.25" } else { "1" }
  style["stroke-width"] = "{pen.width.size}"
  style["stroke-dasharray"] = if pen.is_dashed { "2 1" } else { "none" }
  style["stroke-linecap"] = pen.cap.name
  style["stroke-linejoin"] = pen.join.name
  if pen.join is :miter { style["stroke-miterlimit"] = "{pen.width.miter_limit}" }

  style
}

fn Layer.place(edit self, inner: Layer, effect: Effect) {
  @drawing.place(inner.drawing, group_of(effect))
  @inks.add_all(inner.inks)
  effects = spelled_effect(effect, inner.painted.size)
  for each in inner.painted {
    @painted.push(Painted { ..each, effects: effects + each.effects })
  }
}

fn Layer.add(edit self, figure: Figure, size: F64, brush: Brush) {
  @drawing.add(shape_of(figure, size), style_of(brush))
  if brush.fill is some(ink) { @inks.add(ink) }
  if brush.pen is some(pen) { @inks.add(pen.ink) }
  if brush.fill is none and brush.pen is none { return }
  @painted.push(Painted {
    shape: spelled_figure(figure, size),
    style: spelled_brush(brush, figure, size),
  })
}

fn build(actions: [Action]) -> Layer {
  var layer = Layer {}
  var outer = List<Layer>()
  var brush = Brush { fill: :red, is_faint: false, pen: none }
  for index, action in actions {
    if action is :add(_, chosen) { brush = chosen }
    match action {
      :add(figure, _) | :add_again(figure) => layer.add(figure, F64(index + 1), brush)
      :begin => outer.push(replace(edit layer, Layer {}))
      :end(effect) => {
        inner = replace(edit layer, outer.pop() else Layer {})
        layer.place(inner, effect)
      }
      :end_twice(first, second) => {
        inner = replace(edit layer, outer.pop() else Layer {})
        layer.place(inner, first)

        // Doubling without end would only make the test slow.
        if inner.painted.size < 20 { layer.place(inner, second) }
      }
    }
  }

  for parent in outer.reversed() { layer.place(parent, :plain) }
  layer
}

const initial_style: Map<Text, Text> = Map.of_pairs([
  ("fill", "#000000"),
  ("fill-opacity", "1"),
  ("stroke", "none"),
  ("stroke-opacity", "1"),
  ("stroke-width", "1"),
  ("stroke-linecap", "butt"),
  ("stroke-linejoin", "miter"),
  ("stroke-miterlimit", "4"),
  ("stroke-dasharray", "none"),
])

const effect_names: List<Text> = ["transform", "clip-path", "opacity"]

// `inherited` is the style of the group that the elements are in.
fn read_shapes(
  elements: [Element],
  inherited: Map<Text, Text>,
  document: Document,
) -> List<Painted> {
  var shapes = List<Painted>()
  for element in elements {
    var style = copy inherited, shape = copy element.tag
    for name, value in element.attributes {
      if style.has(name) {
        style[name] = resolved(value, document)
      } else {
        shape.add(" {name}={value}")
      }
    }

    if element.tag != "g" {
      shapes.push(Painted { shape, style })
      continue
    }

    inside = read_shapes(element.children, style, document)
    effects = effect_names.filter_map(name => {
      effect = "{name}={resolved(try element.attributes.get(name), document)}"
      if name == "opacity" { "{effect} of {inside.size}" } else { effect }
    })

    for each in inside {
      shapes.push(Painted { ..each, effects: effects + each.effects })
    }
  }

  shapes
}

fn resolved(value: Str, document: Document) -> Text {
  var definition = copy document.definitions[referenced_id(value) else return value]
  if edit definition.attributes.get("gradientTransform") is some(fit) {
    fit = spelled_matrix(numbers_in(fit))
  }

  if definition.attributes.swap_remove("xlink:href") is some(link) {
    definition.children = document.definitions[link[1..]].children
  }

  summary(definition)
}

fn shift_in(effect: Str) -> Int? {
  (try (try effect.strip_prefix("transform=translate(")).strip_suffix(" 0)")).to_int()
}

// Shifts with no clip or fade between them may be written as one.
fn with_shifts_summed(effects: [Text]) -> List<Text> {
  var out = List<Text>(), total = 0
  for effect in effects {
    if shift_in(effect) is some(shift) {
      total += shift
    } else {
      out.push("{total} then {effect}")
      total = 0
    }
  }

  out + ["{total}"]
}

fn expect_painted_as_added(actions: [Action]) {
  model = build(actions)
  svg = model.drawing.svg()

  // Each gradient that was given has two stops, and is written once.
  expect svg.count("<stop") == 2 * model.inks.count(ink => ink is not :black | :red)

  document = read_document(svg)
  shapes = read_shapes(document.body, initial_style, document)
  expect shapes.map(each => each.shape) == model.painted.map(each => each.shape)
  for index, expected in model.painted {
    expect with_shifts_summed(shapes[index].effects) == with_shifts_summed(expected.effects)
    for name, value in expected.style { expect shapes[index].style[name] == value }
  }
}

test "a document paints what was added, in order and in its own style" (actions: List<Action>) {
  expect_painted_as_added(actions)
}

test "every kind of shape can have every kind of paint" {
  ink = each(Ink.all)
  pen = Pen {
    ink,
    width: :wide,
    is_faint: false,
    is_dashed: false,
    cap: each(Cap.all),
    join: :miter,
  }

  expect_painted_as_added([:add(each(Figure.all), Brush { fill: ink, is_faint: false, pen })])
}

test "shapes keep their groups when those are deep enough to be folded" {
  level: List<Action> = [:add_again(:circle), :end(:moved)]
  inner: List<Action> = [
    :add_again(:rect),
    :end(each(Effect.all)),
    :add_again(:pill),
    :end(each(Effect.all)),
  ]
  expect_painted_as_added(level + inner + List.filled(70, level).join([]))
}

fn depth_of(elements: [Element]) -> Int {
  elements.map(element => 1 + depth_of(element.children)).max() else 0
}

test "any number of transforms leave room for 185 fades, in the 256 levels that a viewer reads" {
  actions = [Action.add_again(:circle)]
    + List.filled(185, Action.end(:faded))
    + List.filled(500, Action.end(:moved))
  expect 1 + depth_of(read_document(build(actions).drawing.svg()).body) <= 256
}

test "a trail of 130 fades, each inside a shift, can be opened" {
  level: List<Action> = [:end(:faded), :end(:moved)]
  actions = [Action.add_again(:circle)] + List.filled(130, level).join([])
  expect 1 + depth_of(read_document(build(actions).drawing.svg()).body) <= 256
}
