// Has librsvg draw pages, and checks their pixels.

import drawing {
  Bounds, Drawing, Gradient, Group, Label, Paint, Shape, Stop, Stroke, Style, Transform,
}
import ./support/building { filled, ink_of, red_to_blue, styled, under, within }
import ./support/checking { check, run_checks }

fn sky() -> Paint {
  :gradient(Gradient.linear(Stop.evenly([0x88ccff, 0x2255aa])))
}

// This is README.md's first example.
fn badges() -> Text {
  edge = Stroke { paint: :color(0x112244), width: 4 }
  var pair = styled(Shape.rect(0, 0, 80, 30, radius: 8), Style { fill: sky(), stroke: edge })
  pair.place(pair, Group { transform: Transform.rotate(90).then(Transform.translate(120, 0)) })
  check("looks_like_at", ["268 188", pair.svg(margin: 10, width: 268), pair.svg(margin: 5)])
}

fn speck() -> Text {
  page = filled(Shape.rect(0, 0, 0.002, 0.001)).svg(width: 400)
  ["0 0", "399 0", "200 100", "0 199", "399 199"]
    .map(point => check("has_color", [point, "0 0 0 255", page]))
    .join("")
}

// All their lengths are in this unit.
fn samples(unit: F64) -> List<Drawing> {
  pen = Stroke { paint: sky(), width: unit / 10 }
  (plate, disc) = (Shape.rect(0, 0, 2 * unit, unit), Shape.circle(unit, unit, unit))

  var labeled = filled(plate, :color(0xffffff))
  labeled.label(Label { text: "Lot", at: (0, unit), size: unit / 2, paint: sky() })
  labeled.label(Label { text: "30 m", at: (2 * unit, 0), size: 12, paint: sky(), is_pinned: true })
  [
    labeled,
    filled(plate, sky()),
    within([Group { clip: disc, opacity: 0.5 }], filled(plate)),
    styled(disc, Style { fill: :gradient(Gradient.radial(red_to_blue)), stroke: pen }),
    styled(Shape.line(0, 0, unit, 0), Style { stroke: pen }),
  ]
}

// librsvg rounds these in their own units, however they're scaled afterward (see README.md).
fn coarse_samples(unit: F64) -> List<Drawing> {
  fade = Paint.gradient(Gradient.linear(red_to_blue, to: (2 * unit, 0), units: :drawing))
  dashed = Stroke { paint: sky(), width: unit / 10, dashes: [unit / 7] }
  plate = Shape.rect(0, 0, 2 * unit, unit)
  [filled(plate, fade), styled(plate, Style { stroke: dashed })]
}

fn page_of(picture: Drawing) -> Text { picture.svg(margin: 3, width: 200, height: 120) }

fn look_alike(pictures: [Drawing], models: [Drawing]) -> Text {
  var checks = ""
  for index, picture in pictures {
    checks.add(check("looks_like_at", ["200 120", page_of(picture), page_of(models[index])]))
  }

  checks
}

fn looks_placed_by_hand(picture: Drawing) -> Text {
  Bounds { left, top, right, bottom } = ink_of(picture)
  transform = Transform.translate(-(left + right) / 2, -(top + bottom) / 2)
    .then(Transform.scale(min(194 / (right - left), 114 / (bottom - top))))
    .then(Transform.translate(100, 60))
  check("looks_like", [under([transform], picture).svg(), page_of(picture)])
}

// Their clip hides both labels until it's enlarged, and must then cut off nothing.
fn clipped_layer() -> Text {
  var labels = Drawing.new(), layer = Drawing.new()
  for (text, at) in [("A", (0.001, 0.001)), ("B", (0.009, 0.005))] {
    labels.label(Label { text, at, size: 12, paint: :color(0), is_pinned: true })
  }

  layer.place(labels, Group { clip: Shape.rect(0, 0, 0.01, 0.006) })
  check("looks_like_at", ["600 308", layer.svg(width: 600), labels.svg(width: 600)])
    + check("looks_like_at", ["585 300", layer.svg(height: 300), labels.svg(height: 300)])
}

fn main() -> u8 {
  var checks = badges() + speck() + clipped_layer()

  // A page looks the same whatever units its drawing is in.
  for unit in [1e-6, 0.001, 1, 1000, 1e6, 1e9] {
    checks.add(look_alike(samples(unit), samples(100)))
    if unit >= 1 {
      checks.add(look_alike(coarse_samples(unit), coarse_samples(100)))
    }

    for sample in coarse_samples(unit) { checks.add(looks_placed_by_hand(sample)) }
  }

  run_checks(:colors, checks)
}
