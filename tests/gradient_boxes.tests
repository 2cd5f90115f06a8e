// Checks the box that a gradient with `:shape` units is spread across.

import drawing { Drawing, Gradient, Group, Paint, Shape, Stroke, Style, Transform }
import ./support/placement { read_transforms }
import ./support/strict_svg { numbers_in, read_document }
import /test/support/building { filled, ramp, red_to_blue, styled, under }

test "a line that's nearly level, or a tiny shape, isn't left for a viewer to measure" {
  stroke = Stroke { paint: ramp(), width: 10 }
  expect styled(Shape.line(0, 0, 100, 0.001), Style { stroke }).svg().contains("gradientTransform")
  expect filled(Shape.rect(1, 2, 0.003, 0.002), ramp()).svg().contains("gradientTransform")
}

test "a line that rises by 100 isn't level, however far along the x axis it is" {
  stroke = Stroke { paint: ramp(), width: 10 }
  day = Shape.line(1.7e9, 0, 1.7e9 + 86_400, 100)
  expect not styled(day, Style { stroke }).svg().contains("gradientTransform")
}

test "dashes don't move a level line's gradient" {
  stroke = Stroke { paint: ramp(), width: 20, cap: :square, dashes: [5, 30] }
  expect styled(Shape.line(0, 0, 100, 0), Style { stroke })
    .svg()
    .contains("matrix(120 0 0 20 -10 -10)")
}

const places: List<F64> = [0, -7.3, 1e6, 1.7e9]
const sides: List<F64> = [0, 1e-9, 1e-4, 0.003, 0.02, 100, 86_400]

// Whether a side is over two steps long, in single precision and on librsvg's grid.
fn can_be_measured(start: F64, length: F64) -> Bool {
  length > 2 * start.abs() * F64(F32.epsilon()) and length > 2.0 / 256
}

// Returns the x, y, width and height of the box that the document gives its gradient, if any. The
// ramp runs from one side of that to the other, in whatever units it's written.
fn given_box(svg: Str) -> [F64; 4]? {
  fitted = try read_document(svg).definitions
    .values()
    .first_where(each => each.attributes.has("gradientUnits"))
  place = read_transforms(fitted.attributes["gradientTransform"], Transform {}, false)
  end = numbers_in(fitted.attributes["x2"])[0]
  [place.e, place.f, place.a * end, place.d * end]
}

fn expect_near(found: [F64; 4]?, wanted: [F64; 4]) {
  box = found else panic("the gradient has to be given its box")
  for at in 0..4 { expect box[at].is_near(wanted[at], 1e-6) }
}

// A box that's plainly wide enough has to be left to the viewer, or shapes couldn't share a
// gradient.
fn expect_own_box(svg: Str, box: [F64; 4]) {
  [x, y, width, height] = box
  is_measured = can_be_measured(x, width) and can_be_measured(y, height)
  if not is_measured or given_box(svg) is not none { expect_near(given_box(svg), box) }
  if width >= 1 + x.abs() / 1e6 and height >= 1 + y.abs() / 1e6 { expect given_box(svg) is none }
}

fn is_sliver(width: F64, height: F64) -> Bool { min(width, height) * 1000 < max(width, height) }

test "a fill's gradient runs across its shape's box, wherever and however thin that is" {
  (x, y, width, height) = (each(places), each(places), each(sides), each(sides))
  if x + width == x or y + height == y { return }
  svg = filled(Shape.rect(x, y, width, height), ramp()).svg()
  if is_sliver(width, height) {
    expect given_box(svg) is none
  } else {
    expect_own_box(svg, [x, y, width, height])
  }
}

test "a stroke's gradient runs across its shape's box, or its own if the line is level or upright" {
  (x, y, width, height) = (each(places), each(places), each(sides), each(sides))
  pen = each(0.015, 5)
  stroke = Stroke { paint: ramp(), width: pen, cap: :round }
  svg = styled(Shape.line(x, y, x + width, y + height), Style { stroke }).svg()
  rise = min(width, height)
  if rise <= pen / 100 or (is_sliver(width, height) and rise <= 2.0 / 256) {
    expect_near(given_box(svg), [x - pen / 2, y - pen / 2, width + pen, height + pen])
  } else {
    expect_own_box(svg, [x, y, width, height])
  }
}

test "a grid's lines share their gradient's stops, though each has its own box" {
  var grid = Drawing.new()
  for y in 0..100 {
    grid.add(Shape.line(0, F64(y), 100, F64(y)), Style { stroke: Stroke { paint: ramp() } })
  }

  expect grid.svg().count("<stop") == 2
}

test "shapes in large units share one definition for a gradient in those units" {
  paint = Paint.gradient(Gradient.linear(red_to_blue, to: (0, 25_000), units: :drawing))
  var plan = Drawing.new()
  for x in 0..100 {
    plan.add(Shape.rect(F64(x * 500), 0, 400, 25_000), Style { fill: paint })
  }

  expect plan.svg().count("gradientTransform") == 1 and plan.svg().count("<stop") == 2
}

test "so do the rooms of a plan on a map, though a viewer rounds each in its own way" {
  top = 5_432_100.0
  paint = Paint.gradient(Gradient.linear(red_to_blue, (0, top), (0, top + 30), :drawing))
  var plan = Drawing.new()
  for y in 0..100 {
    plan.add(Shape.rect(0, top + F64(y) * 0.3, 12, 0.3), Style { fill: paint })
  }

  expect plan.svg().count("gradientTransform") == 1
}

test "an area chart in its own units is given its box where it's stretched, and shares its stops" {
  area = Shape.polygon([(0, 0), (0, 0.002), (1200, 0.003), (2400, 0.001), (3600, 0.002), (3600, 0)])
  var picture = under([Transform.scale(0.1, -50_000)], filled(area, ramp()))
  expect picture.svg().contains(`viewBox="0 -150 360 150"`)
  expect_near(given_box(picture.svg()), [0, 0, 3600, 0.003])

  picture.place(under([Transform.rotate(30)], filled(area, ramp())))
  expect picture.svg().count("gradientTransform") == 1 and picture.svg().count("<stop") == 2
}

// Returns the x, y, width and height of a box, as fractions of another.
fn relative_to(box: [F64; 4], found: [F64; 4]?) -> [F64; 4]? {
  [x, y, width, height] = try found
  [(x - box[0]) / box[2], (y - box[1]) / box[3], width / box[2], height / box[3]]
}

test "any sliver that its groups stretch out has its gradient across its own box" {
  (length, thickness) = (each(0.005, 3600, 3e7), each(1e-12, 1e-6, 0.003, 2))
  if not is_sliver(length, thickness) { return }
  (width, height) = each((length, thickness), (thickness, length))
  box = [-3 * width, 5 * height, width, height]

  // It ends up 300 wide, and either fairly tall or just short of a sliver.
  across = Transform.scale(300 / width, 1)
  down = Transform.scale(1, each(-200, 0.31) / height)
  (turn, is_slanted) = each((0.0, false), (90.0, false), (30.0, true))
  transforms: List<Transform> = each(
    [across.then(down).then(Transform.rotate(turn))],
    [across, down, Transform.rotate(turn)] + List.filled(70, Transform.translate(1, 0)),
  )

  stroke = Stroke { paint: ramp(), width: thickness / 10 }
  style = each(Style { fill: ramp() }, Style { stroke })
  svg = under(transforms, styled(Shape.rect(box[0], box[1], width, height), style)).svg()

  // On a slant, librsvg measures a box that's too large.
  if thickness == 2 and not is_slanted {
    expect given_box(svg) is none
  } else {
    expect_near(relative_to(box, given_box(svg)), [0, 0, 1, 1])
  }
}

test "a fill that stays a sliver is left to the viewer, whichever way it's stretched" {
  transforms: List<Transform> = each(
    [Transform.scale(1, 1190)],
    [Transform.scale(1e6)],
    [Transform.scale(1, 2e9)],
    [Transform.rotate(90), Transform.scale(100, 1)],
    [Transform.scale(0.1, 50_000), Transform.skew(89)],
  )

  svg = under(transforms, filled(Shape.rect(0, 0, 3600, 0.003), ramp())).svg()
  expect given_box(svg) is none
}

// librsvg refuses a document in which a gradient's box is under 1/32,768 of a pixel thick.
test "no box that's given is too thin to draw, at the document's own size or at 16 pixels" {
  (width, height) = (each(0.003, 3600), each(1e-9, 0.003))
  (x_scale, y_scale) = (each(1e-9, 1e-3, 1), each(1e-9, 1e-3, 1, 1e6))
  scale = Transform.scale(x_scale, y_scale)
  var picture =
    under([scale, Transform.rotate(30)], filled(Shape.rect(0, 0, width, height), ramp()))
  picture.add(Shape.circle(0, 0, each(0, 2, 5000)), Style { fill: :color(0) })
  box = given_box(picture.svg()) else return

  frame = picture.frame()
  size = max(frame.width, frame.height)
  for pixels in [size.ceil(), 16] {
    expect min(box[2] * x_scale, box[3] * y_scale) * pixels / size > 1.0 / 32_768
  }

  expect (box[0] + box[2] / 2).is_near(width / 2, box[2] * 1e-9)
  expect (box[1] + box[3] / 2).is_near(height / 2, box[3] * 1e-9)
}

test "a sliver that's turned sideways is given a box of at least 1/20,000 of the frame" {
  stroke = Stroke { paint: ramp(), width: 0.05 }
  (shape, style) = each(
    (Shape.rect(0, -0.025, 3600, 0.05), Style { fill: ramp() }),
    (Shape.line(0, 0, 3600, 0), Style { stroke }),
  )

  svg = under([Transform.rotate(each(90, -90))], styled(shape, style)).svg()
  expect_near(given_box(svg), [0, -0.09, 3600, 0.18])
}

test "small shapes that are turned sideways still share a definition" {
  var dots = Drawing.new(), picture = Drawing.new()
  for x in 0..100 {
    dots.add(Shape.circle(F64(x * 100), 0, 0.1), Style { fill: ramp() })
  }

  picture.place(dots, Group { transform: Transform.rotate(90) })
  expect picture.svg().count("gradientTransform") == 1 and picture.svg().count("<stop") == 2
}

test "an upright sliver that's sheared until it lies down is sideways too" {
  shear = Transform { c: 1, d: 0.01, a: 0.01 }
  svg = under([shear], filled(Shape.rect(0, 0, 0.05, 3600), ramp())).svg()
  expect given_box(svg) is some(box) and box[2] > 0.05
}

test "a level line whose pen is squashed flat has a box that's thick enough to draw" {
  stroke = Stroke { paint: ramp() }
  svg = under([Transform.scale(1, 1e-9)], styled(Shape.line(0, 0, 320, 0), Style { stroke })).svg()

  // At 16 pixels across, that's 1/20,000 of a pixel.
  expect_near(given_box(svg), [0, -5e5, 320, 1e6])
}

test "a line's fill has no area, so it's never given a box" {
  line = under([Transform.rotate(each(0, 30, 90))], filled(Shape.line(0, 0, 9, 0), ramp()))
  expect given_box(line.svg()) is none
}
