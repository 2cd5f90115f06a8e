// Checks the box that a gradient with `:shape` units is spread across.

import drawing { Drawing, Gradient, Paint, Shape, Stop, Stroke, Style }

fn ramp() -> Paint {
  :gradient(Gradient.linear(Stop.evenly([0xff0000, 0x0000ff])))
}

fn svg_of(shape: Shape, style: Style) -> Text {
  var picture = Drawing.new()
  picture.add(shape, style)
  picture.svg()
}

test "a line that's nearly level, or a tiny shape, isn't left for a viewer to measure" {
  stroke = Stroke { paint: ramp(), width: 10 }
  expect svg_of(Shape.line(0, 0, 100, 0.001), Style { stroke }).contains("gradientTransform")
  expect svg_of(Shape.rect(1, 2, 0.003, 0.002), Style { fill: ramp() })
    .contains("gradientTransform")
}

test "a line that rises by 100 isn't level, however far along the x axis it is" {
  stroke = Stroke { paint: ramp(), width: 10 }
  day = Shape.line(1.7e9, 0, 1.7e9 + 86_400, 100)
  expect not svg_of(day, Style { stroke }).contains("gradientTransform")
}

test "dashes don't move a level line's gradient" {
  stroke = Stroke { paint: ramp(), width: 20, cap: :square, dashes: [5, 30] }
  expect svg_of(Shape.line(0, 0, 100, 0), Style { stroke }).contains("matrix(120 0 0 20 -10 -10)")
}
