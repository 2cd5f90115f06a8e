const red = Style { fill: :color(0xff0000) }
const pen = Stroke { paint: :color(0), width: 2 }

fn of(shape: Shape, style: Style = red) -> Drawing {
  var drawing = Drawing.new()
  drawing.add(shape, style)
  drawing
}

test "shapes are written in order, inside a fitted view box" {
  var drawing = of(Shape.rect(10, 20, 100, 30, radius: 99))
  drawing.add(Shape.circle(0, 0, 5), Style { fill: :color(0x0000ff), fill_opacity: 0.5 })
  drawing.add(Shape.ellipse(50, 50, 8, 4), Style { fill: :color(0) })
  expect drawing.bounds() == Bounds { left: -5, top: -5, right: 110, bottom: 54 }
  expect drawing.svg(margin: 1) == """
    <svg xmlns="http://www.w3.org/2000/svg" width="117" height="61" viewBox="-6 -6 117 61">
      <rect x="10" y="20" width="100" height="30" rx="15" fill="#ff0000"/>
      <circle cx="0" cy="0" r="5" fill="#0000ff" fill-opacity="0.5"/>
      <ellipse cx="50" cy="50" rx="8" ry="4"/>
    </svg>

    """
}

test "a shape that can't be seen takes no room" {
  var drawing = of(Shape.circle(9, 9, 9), Style {})
  drawing.add(Shape.circle(9, 9, 9), Style { ..red, fill_opacity: 0 })
  drawing.add(Shape.circle(9, 9, 0), red)
  drawing.add(Shape.rect(9, 9, 0, 9), red)
  drawing.add(Shape.circle(9, 9, 9), Style { stroke: Stroke { ..pen, width: 0 } })
  drawing.add(Shape.circle(9, 9, 9), Style { stroke: Stroke { ..pen, opacity: 0 } })
  drawing.add(Shape.polygon([]), red)
  drawing.add(Shape.polyline([(9, 9)]), red)
  expect drawing.bounds() is none
  expect drawing.svg() == Drawing.new().svg()
  expect drawing.frame() == Frame { x: 0, y: 0, width: 1, height: 1 }
}

test "a bad opacity or margin is refused" {
  bad = each(-0.1, F64.nan(), F64.infinity())
  expect of(Shape.circle(0, 0, 1), Style { ..red, fill_opacity: bad }) fails :bad_number(
    "fill_opacity"
  )
  expect Drawing.new().svg(margin: bad) fails :bad_number("margin")
}

test "a path has all of its outlines, and its fill rule" {
  leaf = Outline.from(0, 0).quad_to(3, -6, 6, 0).line_to(3, 9).close()
  drawing =
    of(Shape.path([leaf, Outline.from(99, 99), Outline.from(2, 1).line_to(8, 1)], :even_odd))
  expect drawing.svg().contains(`<path d="M0 0C2 -4 4 -4 6 0L3 9ZM2 1L8 1" fill-rule="evenodd" `)
  expect drawing.bounds() == Bounds { left: 0, top: -3, right: 8, bottom: 9 }
}

test "a polygon is closed, and a polyline isn't" {
  points: List<(F64, F64)> = [(0, 0), (4, 0), (0, 3)]
  expect of(Shape.polygon(points)).svg().contains(`<path d="M0 0L4 0L0 3Z" `)
  expect of(Shape.polyline(points)).svg().contains(`<path d="M0 0L4 0L0 3" `)
}

test "closing twice changes nothing" {
  outline = Outline.from(0, 0).line_to(100, 0).line_to(100, 100).close().close()
  expect of(Shape.path([outline])).svg().contains(`<path d="M0 0L100 0L100 100Z" `)
}

test "a stroke is written, and widens the frame" {
  stroke = Stroke { ..pen, opacity: 0.5, cap: :round, join: :bevel, dashes: [3, 1.5] }
  drawing = of(Shape.rect(0, 0, 100, 20), Style { stroke })
  expect drawing.frame() == Frame { x: -1, y: -1, width: 102, height: 22 }
  expect drawing.svg()
    .contains(`fill="none" stroke="#000000" stroke-opacity="0.5" stroke-width="2"`)
  expect drawing.svg().contains(`cap="round" stroke-linejoin="bevel" stroke-dasharray="3 1.5"/>`)
}

fn stroked(stroke: Stroke) -> Drawing { of(Shape.circle(0, 0, 1), Style { stroke }) }

test "a bad stroke is refused" {
  expect stroked(Stroke { ..pen, width: -1 }) fails :bad_number("width")
  expect stroked(Stroke { ..pen, opacity: 2 }) fails :bad_number("opacity")
  expect stroked(Stroke { ..pen, miter_limit: 0.5 }) fails :bad_number("miter_limit")
  expect stroked(Stroke { ..pen, dashes: [1, -1] }) fails :bad_number("dashes")
}

// The document without its first and last lines.
fn body(drawing: Drawing) -> Text {
  svg = drawing.svg()
  lines = svg.lines()
  lines[1..lines.size - 1].map(line => line[2..]).join("\n")
}

fn placed(inner: Drawing, group: Group) -> Drawing {
  var outer = Drawing.new()
  outer.place(inner, group)
  outer
}

test "nested transforms apply from the inside out, and end with their groups" {
  var drawing = Drawing.new()
  drawing.group(Group { transform: Transform.translate(100, 0), opacity: 0.5 }, (edit moved) => {
    moved.place(of(Shape.rect(0, 0, 20, 10)), Group { transform: Transform.rotate(90) })
    moved.add(Shape.circle(0, 0, 1), red)
  })

  drawing.add(Shape.circle(0, 0, 2), red)
  expect drawing.bounds() == Bounds { left: -2, top: -2, right: 101, bottom: 20 }
  expect body(drawing) == """
    <g fill="#ff0000">
      <g transform="translate(100 0)" opacity="0.5">
        <g transform="matrix(0 1 -1 0 0 0)">
          <rect x="0" y="0" width="20" height="10"/>
        </g>
        <circle cx="0" cy="0" r="1"/>
      </g>
      <circle cx="0" cy="0" r="2"/>
    </g>
    """
}

test "turning a drawing there and back doesn't widen its frame" {
  turned = placed(of(Shape.rect(0, 0, 20, 10)), Group { transform: Transform.rotate(45) })
  bounds = placed(turned, Group { transform: Transform.rotate(-45) }).bounds() else panic("empty")
  expect bounds.right.is_near(20, 1e-12) and bounds.bottom.is_near(10, 1e-12)
}

test "a drawing is placed as it was at the time, even inside itself" {
  var drawing = of(Shape.circle(0, 0, 1))
  outer = placed(drawing, Group {})
  drawing.place(drawing, Group { transform: Transform.translate(5, 0) })
  expect drawing.svg().count("<circle") == 2
  expect outer.svg() == of(Shape.circle(0, 0, 1)).svg()
}

test "a group that hides everything takes no room" {
  group = each(Group { opacity: 0 }, Group { transform: Transform.scale(1, 0) })
  expect placed(of(Shape.circle(9, 9, 9)), group).svg() == Drawing.new().svg()
}

test "an empty drawing leaves no group or clip behind" {
  expect placed(Drawing.new(), Group { clip: Shape.circle(0, 0, 1) }).svg() == Drawing.new().svg()
}

test "a bad group is refused, and one that fails partway adds nothing" {
  var drawing = Drawing.new()
  dot = of(Shape.circle(0, 0, 1))
  expect drawing.place(dot, Group { opacity: 2 }) fails :bad_number("opacity")
  expect drawing.place(dot, Group { transform: Transform.skew(90) }) fails :bad_number("transform")
  expect drawing.group(Group {}, (edit inner) => {
    inner.place(dot)
    inner.add(Shape.circle(0, 0, -1), red)
  }) fails :bad_number("radius")

  expect drawing.steps.is_empty()
}

test "transforms that add up to more than SVG can hold are refused" {
  huge = Group { transform: Transform.scale(1e30) }
  expect placed(of(Shape.circle(0, 0, 1e30)), huge).svg() fails :too_large
  var drawing = of(Shape.circle(0, 0, 1))
  for _ in 0..20 { drawing = placed(drawing, huge) }
  expect drawing.bounds() fails :too_large
}

fn shaded(colors: [Rgb]) -> Drawing {
  of(Shape.circle(0, 0, 9), Style { fill: :gradient(Gradient.linear(Stop.evenly(colors))) })
}

// Returns what follows each `start` in the text, up to the next `end`.
fn between(text: Str, start: Str, end: Str) -> List<Text> {
  text.split_text(start).list()[1..].map(rest => copy rest.cut_text(end).0)
}

test "equal gradients from separate drawings are written once" {
  var drawing = shaded([1, 2])
  drawing.place(shaded([3, 4]))
  drawing.place(shaded([1, 2]))
  svg = drawing.svg()
  [first, second] = between(svg, ` id="`, `"`) else panic("there should be two gradients")
  expect between(svg, "url(#", ")") == [first, second, first]
  expect svg.contains("""
      <defs>
        <linearGradient id="{first}" x1="0" y1="0" x2="1" y2="0">
          <stop offset="0" stop-color="#000001"/>
          <stop offset="1" stop-color="#000002"/>
        </linearGradient>
    """)
}

test "stops at 0 and at -0 tie, so they keep their order, and are spelled alike" {
  gradient = Gradient.linear([
    Stop { offset: 0, color: 0xff0000 },
    Stop { offset: -0.0, color: 0x0000ff },
    Stop { offset: 1, color: 0x00ff00 },
  ])

  svg = of(Shape.rect(0, 0, 9, 9), Style { fill: :gradient(gradient) }).svg()
  expect between(svg, `offset="`, `"`) == ["0", "0", "1"]
  expect between(svg, `stop-color="`, `"`) == ["#ff0000", "#0000ff", "#00ff00"]
}

test "documents with different gradients can share an HTML page" {
  expect between(shaded([1, 2]).svg(), ` id="`, `"`) != between(shaded([1, 3]).svg(), ` id="`, `"`)
}

test "a gradient on a level line is fitted to the stroke" {
  stroke = Stroke { ..pen, paint: :gradient(Gradient.linear(Stop.evenly([1, 2]))) }
  expect of(Shape.line(10, 5, 30, 5), Style { stroke })
    .svg()
    .contains(`gradientUnits="userSpaceOnUse" gradientTransform="matrix(20 0 0 2 10 4)"`)
  expect of(Shape.line(10, 0, 30, 1e-15), Style { stroke }).svg().contains("gradientTransform")
  expect not of(Shape.line(10, 5, 30, 6), Style { stroke }).svg().contains("gradientUnits")
}

test "a line is found to be level or upright wherever it is, even if it's off by a rounding error" {
  at = each(-1e6, -5, 5, 1e6)
  off = at * each(1, 1 + 1e-8)
  line = each(
    Shape.line(0, at, 9, off),
    Shape.line(at, 0, off, 9),
    Shape.line(0, 0, at, off - at),
    Shape.line(0, 0, off - at, at),
  )
  stroke = Stroke { ..pen, paint: :gradient(Gradient.linear(Stop.evenly([1, 2]))) }
  expect of(line, Style { stroke }).svg().contains("gradientTransform")
}

test "a gradient is fitted to a dot, unless that has no caps and so no box" {
  cap = each(Cap.all)
  stroke = Stroke { ..pen, cap, paint: :gradient(Gradient.linear(Stop.evenly([1, 2]))) }
  expect of(Shape.line(0, 0, 0, 0), Style { stroke }).svg().contains("gradientTransform")
    == (cap != :butt)
}

test "a gradient that's clear all through takes no room" {
  clear = Paint.gradient(Gradient.radial([Stop { offset: 0, color: 0, opacity: 0 }]))
  style = Style { fill: clear, stroke: Stroke { paint: clear } }
  expect of(Shape.circle(9, 9, 9), style).svg() == Drawing.new().svg()
}

test "a clip moves with its group, and the frame holds only what shows" {
  var inner = of(Shape.rect(5, 2, 100, 4))
  inner.add(Shape.circle(-50, 0, 9), red)
  inner.add(Shape.rect(-9, 0, 9, 10), red)
  group = Group { transform: Transform.translate(100, 0), clip: Shape.rect(0, 0, 10, 10) }
  var drawing = placed(inner, group)
  expect drawing.bounds() == Bounds { left: 105, top: 2, right: 110, bottom: 6 }
  drawing.add(Shape.circle(0, 0, 1), red)
  expect drawing.bounds() == Bounds { left: -1, top: -1, right: 110, bottom: 6 }
}

test "nested clips all apply" {
  clipped = placed(of(Shape.circle(0, 0, 99)), Group { clip: Shape.rect(0, 0, 10, 10) })
  expect placed(clipped, Group { clip: Shape.rect(5, -5, 10, 10) }).bounds()
    == Bounds { left: 5, top: 0, right: 10, bottom: 5 }
  expect placed(clipped, Group { clip: Shape.rect(20, 0, 10, 10) }).bounds() is none
  expect placed(clipped, Group { clip: Shape.polygon([]) }).svg() == Drawing.new().svg()
}

test "equal clips are written once, with their rule" {
  var drawing = Drawing.new()
  for x in [0.0, 50.0] {
    clip = Shape.polygon([(0, 0), (9, 0), (0, 9)], :even_odd)
    drawing.place(of(Shape.circle(0, 0, 9)), Group { transform: Transform.translate(x, 0), clip })
  }

  svg = drawing.svg()
  [id] = between(svg, `<clipPath id="`, `"`) else panic("there should be one clip")
  expect between(svg, `clip-path="url(#`, ")") == [id, id]
  expect svg.contains(`<path d="M0 0L9 0L0 9Z" clip-rule="evenodd"/>`)
}

test "a run of shapes shares a group, but nothing is moved to join one" {
  var drawing = Drawing.new()
  for index, rgb in [1, 1, 2, 1] {
    drawing.add(Shape.circle(0, 0, F64(index + 1)), Style { fill: :color(rgb), stroke: pen })
  }

  expect body(drawing) == """
    <g stroke="#000000" stroke-width="2">
      <g fill="#000001">
        <circle cx="0" cy="0" r="1"/>
        <circle cx="0" cy="0" r="2"/>
      </g>
      <circle cx="0" cy="0" r="3" fill="#000002"/>
      <circle cx="0" cy="0" r="4" fill="#000001"/>
    </g>
    """
}

test "a shape with no stroke doesn't get one, or keep the others from sharing its width" {
  var drawing = stroked(pen)
  drawing.add(Shape.circle(0, 0, 2), red)
  drawing.place(stroked(pen))
  expect body(drawing) == """
    <g stroke-width="2">
      <circle cx="0" cy="0" r="1" fill="none" stroke="#000000"/>
      <circle cx="0" cy="0" r="2" fill="#ff0000"/>
      <circle cx="0" cy="0" r="1" fill="none" stroke="#000000"/>
    </g>
    """
}
