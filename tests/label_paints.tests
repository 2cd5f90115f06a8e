// Reads back where a label's gradient lies.

import drawing { Drawing, Gradient, Label, Shape, Stop, Style, Transform, Units }
import random
import ./support/placement { first_path, read_transforms }
import ./support/samples { any_transform }
import ./support/strict_svg { numbers_in, read_document }
import /test/support/building { black, drawn, ink_of, ramp, under }

// Returns what takes the gradient of a drawing's one label to the document.
fn gradient_place(picture: Drawing, is_single: Bool = false) -> Transform {
  document = read_document(picture.svg())
  fitted = document.definitions.values().first_where(each => each.attributes.has("xlink:href"))
    else panic("a label has a definition of its own")
  expect fitted.attributes["gradientUnits"] == "userSpaceOnUse"
  (_, whole) = first_path(document.body, Transform {}, is_single)
  read_transforms(fitted.attributes.get("gradientTransform") else "", whole, is_single)
}

test "a gradient runs across the whole label's ink, even a dash's" {
  label = Label {
    ..black(each("HHHHHHHH", " a\n\ng ", "-", "|"), 3, 4),
    paint: ramp(:shape),
    is_bold: each(false, true),
    is_pinned: each(false, true),
  }

  picture = under([Transform.scale(2, 4)], drawn([label]))
  ink = ink_of(picture)
  expect gradient_place(picture)
    == Transform { a: ink.right - ink.left, d: ink.bottom - ink.top, e: ink.left, f: ink.top }
}

test "it turns with the label" {
  picture = drawn([Label { ..black("HH"), paint: ramp(:shape), angle: 90 }])
  expect gradient_place(picture) == Transform { a: 0, b: 16, c: -10, d: 0, e: 10, f: 1 }
}

test "labels and shapes share a gradient's stops" {
  paint = ramp(each(Units.all))
  var picture = drawn([Label { ..black("HHHHHHHH"), paint }, Label { ..black("i", 5, 5), paint }])
  picture.add(Shape.rect(0, 0, 9, 9), Style { fill: paint })
  expect read_document(picture.svg()) succeeds
  expect picture.svg().count("<stop") == 2
}

// A power of two, which no viewer rounds.
const radius = 2.0.powi(40)

// Returns what takes the drawing's units to the document, going by a glow of that radius around
// their origin, in whatever units it's written.
fn glow_place(picture: Drawing, is_single: Bool) -> Transform {
  fitted = read_document(picture.svg()).definitions.values().last() else panic("it has a gradient")
  expect fitted.attributes["cx"] == "0" and fitted.attributes["cy"] == "0"
  Transform.scale(numbers_in(fitted.attributes["r"])[0] / radius)
    .then(gradient_place(picture, is_single))
}

test "a gradient in the drawing's units lies as it does on a shape beside the label" {
  var rng = random.new(each(0..100))
  transforms = List.filled_by(rng.below(4), _ => any_transform(edit rng))
  at = if rng.chance(0.5) { (500_010.0, 5_432_106.3) } else { (3.0, 4.0) }
  label = Label {
    ..black("L"),
    at,
    size: 0.7,
    paint: :gradient(Gradient.radial(Stop.evenly([0, 1]), (0, 0), radius, :drawing)),
    angle: F64(rng.below(4) * 50),
  }

  picture = under(transforms, drawn([Label { ..label, is_pinned: each(false, true) }]))
  if picture.bounds() is none { return }

  var beside = Drawing.new()
  beside.add(Shape.line(0, 0, 1, 1), Style { fill: ramp(:drawing) })
  model = read_document(under(transforms, beside).svg())
  for is_single in [false, true] {
    found = glow_place(picture, is_single)
    (_, wanted) = first_path(model.body, Transform {}, is_single)

    // A viewer rounds the label's point. From there, each axis has to run the same way.
    (x, y) = if is_single { (F64(F32(at.0)), F64(F32(at.1))) } else { at }
    (seen, goal) = (Transform.translate(x, y).then(found), Transform.translate(x, y).then(wanted))
    blur = 1e-9
      + (wanted.a.hypot(wanted.b) * x + wanted.c.hypot(wanted.d) * y + goal.e.hypot(goal.f)) * 1e-12
    expect (seen.e - goal.e).hypot(seen.f - goal.f) <= blur
    expect (seen.a - goal.a).hypot(seen.b - goal.b) <= goal.a.hypot(goal.b) * 1e-4
    expect (seen.c - goal.c).hypot(seen.d - goal.d) <= goal.c.hypot(goal.d) * 1e-4
  }
}
