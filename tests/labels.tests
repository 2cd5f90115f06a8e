// Draws labels, and reads back their bounds and documents.

import drawing {
  Align, Anchor, Bounds, Drawing, Frame, Gradient, Group, Label, Shape, Stop, Style, Transform,
}
import ./support/samples { bad_labels }
import ./support/strict_svg { Element, numbers_in, read_document }
import /test/support/building { black, drawn, ink_of }

fn is_inside(inner: Bounds, outer: Bounds) -> Bool { outer.union(inner) == outer }

fn leaves(elements: [Element]) -> List<Element> {
  elements.flat_map(each => if each.tag == "g" { leaves(each.children) } else { [each] })
}

// The shapes and labels of its document, in order.
fn painted(picture: Drawing) -> List<Element> { leaves(read_document(picture.svg()).body) }

fn characters() -> List<Char> {
  codes = List.filled_by(95, at => 0x20 + at) + List.filled_by(64, at => 0xc0 + at)
  codes.filter_map(code => Char.of(u32(code))) + "°±²³µ£€−".char_list()
}

test "a capital is as tall as the size" {
  ink = ink_of(drawn([Label { ..black("H"), size: 100, is_bold: each(false, true) }]))
  expect ink.top.is_near(-100, 5) and ink.bottom.is_near(0, 5)
}

test "an angle turns the label about its point" {
  ink = ink_of(drawn([Label { ..black("2027", 100, 50), angle: -90 }]))
  expect is_inside(ink, Bounds { left: 86, top: 18, right: 104, bottom: 50 })
  expect ink.top < 20 and ink.bottom > 48
}

test "each line is aligned by itself, and an empty one has no ink" {
  expect ink_of(drawn([Label { ..black("1 000\n25\n"), align: :end }])).bottom <= 22
  second = ink_of(drawn([Label { ..black("     \n25\n"), align: :end }]))
  expect is_inside(second, Bounds { left: -16, top: 4, right: 0, bottom: 22 })
}

test "every character has its ink inside its own box, and bold has more" {
  expect characters().size == 167
  for character in characters()[1..] {
    label = black("{character}")
    (plain, bold) = (ink_of(drawn([label])), ink_of(drawn([Label { ..label, is_bold: true }])))
    expect is_inside(plain, bold) and plain != bold and is_inside(bold, label.box())
  }
}

test "a label that can't be seen leaves no trace" {
  clear = Gradient.linear([Stop { offset: 0, color: 0, opacity: 0 }])
  picture = drawn([
    black(""),
    black("  "),
    black("\n \n"),
    Label { ..black("a"), size: 0 },
    Label { ..black("a"), opacity: 0 },
    Label { ..black("a"), paint: :gradient(clear) },
  ])

  expect picture.bounds() is none
  expect picture.svg() == Drawing.new().svg() and picture.svg().contains(`viewBox="0 0 1 1"`)
}

test "a refused label leaves the drawing as it was" {
  var picture = drawn([black("ok")])
  for (label, wanted) in bad_labels() {
    expect picture.label(label) fails problem and problem == wanted
    expect picture.svg() == drawn([black("ok")]).svg()
  }
}

test "a badge is as large as its label's box, and they're painted in order" {
  label = Label { ..black("1234"), align: :center, anchor: :middle, is_bold: each(false, true) }
  Bounds { left, top, right, bottom } = label.box()
  var badge = drawn([label])
  badge.add(Shape.rect(left, top, right - left, bottom - top), Style { fill: :color(0x0000ff) })
  badge.label(Label { ..label, paint: :color(0xffffff), opacity: 0.5 })
  expect badge.frame() == Frame { x: -16, y: -9, width: 32, height: 18 }

  [below, plate, over] = painted(badge) else panic("three things were added")
  expect below.attributes["stroke"] == "#000000" and plate.tag == "rect"
  expect over.attributes["stroke"] == "#ffffff" and over.attributes["stroke-opacity"] == "0.5"
}

test "a label is mirrored by its groups" {
  var picture = Drawing.new()
  picture.place(drawn([black("T")]), Group { transform: Transform.scale(1, -1) })
  expect ink_of(picture) == Bounds { left: 0.5, top: 0, right: 7.5, bottom: 10 }
}

test "a reader gets back a label's exact text, and a viewer has none to draw" {
  text =
    each("<b a=\"1\">&'\n]]>", " &amp; url(#a)  NaN \n\n", characters().map(c => "{c}").join(""))
  [label] = painted(drawn([black(text)])) else panic("one label was added")
  expect label.tag == "path" and label.attributes["role"] == "img"
  expect label.attributes["aria-label"] == text
}

test "a label's letters are spelled alike in map coordinates" {
  (near, far) = (black("Room 12"), black("Room 12", 500_010, 5_432_106.3))
  expect painted(drawn([Label { ..far, size: 0.5 }]))
    == painted(drawn([Label { ..near, size: 0.5 }]))
}

// The points of a lone, level label's strokes, where its document puts them.
fn points_of(label: Label) -> List<(F64, F64)> {
  group = read_document(drawn([label]).svg()).body.first() else return []
  [scale, _, _, _, x, y] = numbers_in(group.attributes["transform"]) else panic("it's a matrix")
  numbers_in(group.children[0].attributes["d"])
    .chunks(2)
    .map(n => (x + scale * n[0], y + scale * n[1]))
}

test "a label draws each of its characters in turn, as it would alone, and all inside its box" (
  picks: List<u8>,
  align: Align,
  anchor: Anchor,
) {
  choices = characters() + List.filled(30, '\n') + List.filled(10, ' ')
  text = picks.map(pick => "{choices[Int(pick) % choices.size]}").join("")
  label = Label { ..black(text, 3, 4), align, anchor, is_bold: true }

  var wanted = List<(F64, F64)>(), y = label.box().top + 14
  for line in text.split('\n') {
    var x = 3 - black(line).box().right * [0, 0.5, 1][Int(align)]
    for character in line.chars {
      wanted.append(points_of(black("{character}", x, y)))
      x = black("{character}", x, y).box().right
    }

    y += 18
  }

  expect points_of(label) == wanted
  if drawn([label]).bounds() is some(ink) { expect is_inside(ink, label.box()) }
}
