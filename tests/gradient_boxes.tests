// Checks the box that a gradient with `:shape` units is spread across.

import drawing { Drawing, Gradient, Group, Paint, Shape, Stop, Stroke, Style, Transform }
import ./strict_svg { numbers_in, read_document }

fn ramp() -> Paint {
  :gradient(Gradient.linear(Stop.evenly([0xff0000, 0x0000ff])))
}

fn svg_of(shape: Shape, style: Style) -> Text {
  var picture = Drawing.new()
  picture.add(shape, style)
  picture.svg()
}

test "a line that's nearly level, or a tiny shape, isn't left for a viewer to measure" {
  stroke = Stroke { paint: ramp(), width: 10 }
  expect svg_of(Shape.line(0, 0, 100, 0.001), Style { stroke }).contains("gradientTransform")
  expect svg_of(Shape.rect(1, 2, 0.003, 0.002), Style { fill: ramp() })
    .contains("gradientTransform")
}

test "a line that rises by 100 isn't level, however far along the x axis it is" {
  stroke = Stroke { paint: ramp(), width: 10 }
  day = Shape.line(1.7e9, 0, 1.7e9 + 86_400, 100)
  expect not svg_of(day, Style { stroke }).contains("gradientTransform")
}

test "dashes don't move a level line's gradient" {
  stroke = Stroke { paint: ramp(), width: 20, cap: :square, dashes: [5, 30] }
  expect svg_of(Shape.line(0, 0, 100, 0), Style { stroke }).contains("matrix(120 0 0 20 -10 -10)")
}

const places: List<F64> = [0, -7.3, 1e6, 1.7e9]
const sides: List<F64> = [0, 1e-9, 1e-4, 0.003, 0.02, 100, 86_400]

// Whether a side is over two steps long, in single precision and on librsvg's grid.
fn can_be_measured(start: F64, length: F64) -> Bool {
  length > 2 * start.abs() * F64(F32.epsilon()) and length > 2.0 / 256
}

// Returns the x, y, width and height of the box that the document gives its gradient, if any.
fn given_box(svg: Str) -> [F64; 4]? {
  fit = try read_document(svg).definitions
    .filter_map((_, each) => each.attributes.get("gradientTransform").map(text => numbers_in(text)))
    .first()
  [width, _, _, height, x, y] = fit else panic("no box here is 1 by 1")
  [x, y, width, height]
}

fn expect_near(found: [F64; 4]?, wanted: [F64; 4]) {
  box = found else panic("the gradient has to be given its box")
  for at in 0..4 { expect box[at].is_near(wanted[at], 1e-6) }
}

// A box that's plainly wide enough has to be left to the viewer, or shapes couldn't share a
// gradient.
fn expect_own_box(svg: Str, box: [F64; 4]) {
  [x, y, width, height] = box
  is_measured = can_be_measured(x, width) and can_be_measured(y, height)
  if not is_measured or given_box(svg) is not none { expect_near(given_box(svg), box) }
  if width >= 1 + x.abs() / 1e6 and height >= 1 + y.abs() / 1e6 { expect given_box(svg) is none }
}

fn is_sliver(width: F64, height: F64) -> Bool { min(width, height) * 1000 < max(width, height) }

test "a fill's gradient runs across its shape's box, wherever and however thin that is" {
  (x, y, width, height) = (each(places), each(places), each(sides), each(sides))
  if x + width == x or y + height == y { return }
  svg = svg_of(Shape.rect(x, y, width, height), Style { fill: ramp() })
  if is_sliver(width, height) {
    expect given_box(svg) is none
  } else {
    expect_own_box(svg, [x, y, width, height])
  }
}

test "a stroke's gradient runs across its shape's box, or its own if the line is level or upright" {
  (x, y, width, height) = (each(places), each(places), each(sides), each(sides))
  pen = each(0.015, 5)
  stroke = Stroke { paint: ramp(), width: pen, cap: :round }
  svg = svg_of(Shape.line(x, y, x + width, y + height), Style { stroke })
  is_measured = can_be_measured(x, width) and can_be_measured(y, height)
  if min(width, height) <= pen / 100 or (is_sliver(width, height) and not is_measured) {
    expect_near(given_box(svg), [x - pen / 2, y - pen / 2, width + pen, height + pen])
  } else {
    expect_own_box(svg, [x, y, width, height])
  }
}

test "a grid's lines share their gradient's stops, though each has its own box" {
  var grid = Drawing.new()
  for y in 0..100 {
    grid.add(Shape.line(0, F64(y), 100, F64(y)), Style { stroke: Stroke { paint: ramp() } })
  }

  expect grid.svg().count("<stop") == 2
}

// Transforms are listed innermost first.
fn under(transforms: [Transform], shape: Shape, style: Style) -> Drawing {
  var picture = Drawing.new()
  picture.add(shape, style)
  for transform in transforms {
    inner = replace(edit picture, Drawing.new())
    picture.place(inner, Group { transform })
  }

  picture
}

test "an area chart in its own units is given its box where it's stretched, and shares its stops" {
  area = Shape.polygon([(0, 0), (0, 0.002), (1200, 0.003), (2400, 0.001), (3600, 0.002), (3600, 0)])
  var picture = under([Transform.scale(0.1, -50_000)], area, Style { fill: ramp() })
  expect picture.svg().contains(`viewBox="0 -150 360 150"`)
  expect_near(given_box(picture.svg()), [0, 0, 3600, 0.003])

  picture.place(under([Transform.rotate(30)], area, Style { fill: ramp() }))
  expect picture.svg().count("gradientTransform") == 1 and picture.svg().count("<stop") == 2
}
