// Asks for pages, and reads back their size and where the drawing is on them.

import drawing { Bounds, Drawing, Gradient, Group, Label, Shape, Stop, Stroke, Style, Transform }
import ./support/placement { sheet_of }
import ./support/strict_svg { read_document }
import /test/support/building { black, clipped_by, drawn, filled, ink_of, under }

fn plot() -> Drawing { filled(Shape.rect(10, 20, 30, 12)) }

test "a drawing fills the one side that's given, and is left as it was" {
  picture = plot()
  before = picture.svg()
  expect picture.svg(width: 600) == """
    <svg xmlns="http://www.w3.org/2000/svg" width="600" height="240" viewBox="0 0 600 240">
      <g transform="matrix(20 0 0 20 -200 -400)">
        <rect x="10" y="20" width="30" height="12"/>
      </g>
    </svg>

    """

  low = sheet_of(picture, height: 120)
  expect low.size == (300, 120) and low.runs((0, 0), (300, 120))
  expect picture.svg() == before and before.contains(`viewBox="10 20 30 12"`)
}

test "with both sides, it's as large as the margin allows, and centered" {
  expect sheet_of(plot(), 400, 400, 20).runs((20, 128), (380, 272))
  expect sheet_of(plot(), 400, 100, 20).runs((125, 20), (275, 80))
  expect sheet_of(plot(), 100, 40, 19).runs((47.5, 19), (52.5, 21))
}

test "a large drawing is shrunk, with its stroke" {
  var seal = Drawing.new()
  seal.add(Shape.circle(-1000, 3000, 450), Style {
    stroke: Stroke { paint: :color(0), width: 100 },
  })

  icon = sheet_of(seal, 64, 64, 2)
  expect icon.runs((2, 2), (62, 62)) and icon.transform.a == 0.06
}

test "the other side is rounded up, but not for an error in the last digit" {
  strip = sheet_of(filled(Shape.rect(0, 0, 40, 7)), width: 100, margin: 5)
  expect strip.size == (100, 26) and strip.runs((5, 5.125), (95, 20.875))

  (x, unit) = (each(0, 0.1, 0.7), each(0.001, 0.07, 0.1, 0.3, 1.1))
  speck = sheet_of(filled(Shape.rect(x, x, 2 * unit, unit)), width: 400)
  expect speck.size == (400, 200) and speck.runs((0, 0), (400, 200))
  expect sheet_of(filled(Shape.rect(0, 0, 400, 200.001)), width: 400).size == (400, 201)
}

test "a side can be 1 or 1,000,000, and the other has no such limit" {
  expect sheet_of(plot(), width: 1).size == (1, 1)
  vast = sheet_of(plot(), height: 1_000_000)
  expect vast.size == (2_500_000, 1_000_000) and vast.runs((0, 0), vast.size)
}

test "README.md's first example is drawn at twice its size" {
  sky = Gradient.linear(Stop.evenly([0x88ccff, 0x2255aa]))
  edge = Stroke { paint: :color(0x112244), width: 4 }
  var badge = Drawing.new(), pair = Drawing.new()
  badge.add(Shape.rect(0, 0, 80, 30, radius: 8), Style { fill: :gradient(sky), stroke: edge })
  pair.place(badge)
  pair.place(badge, Group { transform: Transform.rotate(90).then(Transform.translate(120, 0)) })

  page = read_document(pair.svg(margin: 10, width: 268))
  placed = read_document(under([Transform { a: 2, d: 2, e: 14, f: 14 }], pair).svg())
  expect page.view_box == [0, 0, 268, 188]
  expect page.body == placed.body and page.definitions == placed.definitions
}

test "a badge has digits that grow with it" {
  label = Label { ..black("1234"), align: :center, anchor: :middle }
  Bounds { left, top, right, bottom } = label.box()
  var badge = filled(Shape.rect(left, top, right - left, bottom - top))
  badge.label(label)
  sheet = sheet_of(badge, height: 90)
  expect sheet.size == (160, 90)
  digits = ink_of(under([sheet.transform], drawn([label])))
  expect (digits.bottom - digits.top).is_near(50, 0.01)
}

test "a drawing with nothing to see gives an empty page" {
  hidden = clipped_by(Shape.rect(0, 0, 5, 5), plot())
  nothing = each(Drawing.new(), hidden)
  expect sheet_of(nothing, 200, 100).ink is none
  expect sheet_of(nothing, width: 200).size == (200, 1)
  expect sheet_of(nothing, width: 200, margin: 5).size == (200, 10)
  expect read_document(Drawing.new().svg(width: 200, height: 100)).body.is_empty()
}

test "a drawing isn't scaled where nothing limits it" {
  line = filled(Shape.line(0, 0, 10, 0))
  expect sheet_of(line, 100, 50).runs((0, 25), (100, 25))
  unscaled = sheet_of(line, height: 50)
  expect unscaled.size == (10, 50) and unscaled.runs((0, 25), (10, 25))
  expect sheet_of(filled(Shape.line(3, 4, 3, 4)), 100, 50).transform == Transform.translate(47, 21)
}

test "the least height limits the scale, unless a width does first" {
  line = filled(Shape.line(0, 0, 10, 1e-15))
  expect sheet_of(line, height: 50).size.0.is_near(5e17, 1e3)
  expect sheet_of(line, 100, 50).runs((0, 25), (100, 25))
}

test "a bad side or margin is refused" {
  picture = each(plot(), Drawing.new())
  for side in [0, -5, 1_000_001, Int.min_value(), Int.max_value()] {
    expect picture.svg(width: side) fails :bad_number("width")
    expect picture.svg(margin: 20, width: 10, height: side) fails :bad_number("height")
  }

  for margin in [-1, F64.nan(), F64.infinity()] {
    expect picture.svg(margin, width: 100) fails :bad_number("margin")
  }
}

test "a page whose margins meet has no room" {
  picture = each(plot(), filled(Shape.line(0, 0, 10, 0)), Drawing.new())
  expect picture.svg(margin: 20, width: 100, height: 40) fails :no_room
  expect picture.svg(margin: each(20, 21, 3e38), width: 40) fails :no_room
}

test "a scale or a side that SVG can't hold is refused" {
  for picture in [
    filled(Shape.rect(0, 0, 1e-37, 1e-37)),
    filled(Shape.rect(0, 0, 1, 1e37)),
    under([Transform.scale(1e37)], filled(Shape.rect(0, 0, 1e-37, 1e-37))),
    under([Transform.scale(1e37)], filled(Shape.rect(0, 0, 1e37, 1e37))),
  ] {
    expect picture.svg(width: 100) fails :too_large
  }
}
