// Gives the package the numbers that are likeliest to overflow or vanish in its geometry.

import drawing {
  Cap, Drawing, Gradient, Group, Join, Label, Outline, Paint, Shape, Stop, Stroke, Style, Transform,
  Units,
}
import ./support/strict_svg { read_document }

table Odd       | number: F64 {
  zero          | 0
  one           | 1
  minus_one     | -1
  nearly_one    | 1.0000000000000002
  small         | 1e-30
  tiny          | 1e-200
  least         | 5e-324
  large         | 1e19
  largest       | 3.4e38
  most_negative | -3.4e38
}

type Kind = rect | ellipse | polygon | curve | arc

fn shape_of(kind: Kind, n: [F64]) -> Shape {
  match kind {
    :rect => Shape.rect(n[0], n[1], n[2].abs(), n[3].abs(), n[4].abs())
    :ellipse => Shape.ellipse(n[0], n[1], n[2].abs(), n[3].abs())
    :polygon => Shape.polygon([(n[0], n[1]), (n[2], n[3]), (n[4], n[5])])
    :curve => Shape.path([Outline.from(0, 0).curve_to(n[0], n[1], n[2], n[3], n[4], n[5]).close()])
    :arc => Shape.path([Outline.from(n[5], 0).arc(n[0], n[1], n[2].abs(), n[3], n[4])])
  }
}

data Scene { kind: Kind, clip: Kind?, cap: Cap, join: Join, is_dashed: Bool, numbers: [Odd; 18] }

fn drawing_of(scene: Scene) -> Drawing {
  n = scene.numbers.map(odd => odd.number)
  stroke = Stroke {
    paint: Paint.gradient(Gradient.linear(Stop.evenly([0, 1]))),
    width: n[6].abs(),
    miter_limit: 1 + n[7].abs(),
    cap: scene.cap,
    join: scene.join,
    dashes: if scene.is_dashed { [n[8].abs()] } else { [] },
  }

  var picture = Drawing.new()
  picture.add(shape_of(scene.kind, n), Style { fill: :color(0), stroke })
  var group = Group { transform: Transform { a: n[9], b: n[10], c: n[11], d: n[12], e: n[13] } }
  if scene.clip is some(kind) { group.clip = shape_of(kind, n[12..]) }
  for _ in 0..2 { picture.place(picture, group) }
  picture
}

test "odd numbers give a document with finite numbers, or are refused for their size" (
  scene: Scene,
) {
  svg = drawing_of(scene).svg() catch problem {
    // An arc can reach further than its center and its radius do.
    has_arc = scene.kind == :arc or scene.clip == :arc
    expect problem == :too_large or (has_arc and problem is :bad_number("x" | "y"))
    return
  }

  expect not svg.contains("NaN") and not svg.lower_ascii().contains("inf")
  expect read_document(svg) succeeds
  expect_pages(drawing_of(scene), false)
}

// With no margin, only a pinned label can leave a page without room.
fn expect_pages(picture: Drawing, is_pinned: Bool) {
  sizes: List<(Int?, Int?)> = [(1, none), (none, 1_000_000), (300, 200)]
  for (width, height) in sizes {
    svg = picture.svg(0, width, height) catch problem {
      expect problem == :too_large or (is_pinned and problem == :no_room)
      continue
    }

    view = read_document(svg).view_box
    if width is some(given) { expect view[2] == F64(given) }
    if height is some(given) { expect view[3] == F64(given) }
  }
}

test "a gradient isn't fitted to a box that SVG can't hold" {
  stroke = Stroke { paint: :gradient(Gradient.linear(Stop.evenly([0, 1]))) }
  var line = Drawing.new(), picture = Drawing.new()
  line.add(Shape.line(-3e38, 0, 3e38, 0), Style { stroke })
  picture.place(line, Group { transform: Transform.scale(1e-36, 1) })
  expect read_document(picture.svg()) succeeds
}

test "so do odd numbers in a label and its groups" (
  numbers: [Odd; 10],
  units: Units,
  is_pinned: Bool,
) {
  n = numbers.map(odd => odd.number)
  paint = Paint.gradient(Gradient.linear(Stop.evenly([0, 1]), units: units))
  label = Label { text: "i\n7", at: (n[0], n[1]), size: n[2].abs(), angle: n[3], paint, is_pinned }
  expect label.box() succeeds

  var picture = Drawing.new()
  picture.label(label)
  transform = Transform { a: n[4], b: n[5], c: n[6], d: n[7], e: n[8], f: n[9] }
  for _ in 0..2 { picture.place(picture, Group { transform }) }
  expect_pages(picture, is_pinned)
  svg = picture.svg() catch :too_large { return }
  expect read_document(svg) succeeds
}
