// Has librsvg draw labels, and checks their pixels.

import drawing { Bounds, Drawing, Frame, Gradient, Group, Label, Paint, Shape, Style, Transform }
import random { Rng }
import ./support/building { black, clipped_by, drawn, ramp, red_to_blue, under, within }
import ./support/checking { check, run_checks }

const chart = Transform.scale(0.1, -50_000)

fn badge(is_bold: Bool) -> Text {
  label = Label {
    ..black("1234"),
    paint: :color(0xffffff),
    align: :center,
    anchor: :middle,
    is_bold,
  }

  Bounds { left, top, right, bottom } = label.box()
  var plate = Drawing.new(), covered = drawn([label])
  plate.add(Shape.rect(left, top, right - left, bottom - top), Style { fill: :color(0x0000ff) })
  covered.place(plate)
  var lettered = copy plate
  lettered.label(label)
  check("has_color", ["-12 4", "255 255 255 255"], [lettered])
    + check("looks_like", [], [covered, plate])
}

// A faint rectangle gives them all the same frame.
fn alphabet(is_bold: Bool) -> Text {
  codes = List.filled_by(95, at => 0x20 + at) + List.filled_by(64, at => 0xc0 + at)
  characters = codes.filter_map(code => Char.of(u32(code))) + "°±²³µ£€−".char_list()
  check("all_differ", [], characters.map(character => {
    var picture = drawn([Label { ..black("{character}"), size: 8, is_bold }])
    picture.add(Shape.rect(0, -12, 12, 16), Style { fill: :color(0), fill_opacity: 0.001 })
    picture
  }))
}

fn pinned_reading() -> Text {
  reading = drawn([Label { ..black("0.003", 1200, 0.003), is_pinned: true }])
  plain = drawn([black("0.003", 120, -150)])
  turned = Transform.rotate(90).then(Transform.scale(2))
  clipped = within([Group { transform: chart, clip: Shape.rect(0, 0, 1360, 0.004) }], reading)
  cut = clipped_by(Shape.rect(0, -200, 136, 200), plain)
  check("looks_like", [], [under([chart], reading), plain])
    + check("looks_like", [], [under([chart, turned], reading), drawn([black("0.003", 300, 240)])])
    + check("looks_like", [], [clipped, cut])
    + check("has_as_much_ink", ["10"], [clipped, cut])
}

// The group squashes any shape beside it, but mustn't get its gradient spread as a sliver's is.
fn pinned_in_a_squash() -> Text {
  paint = Paint.gradient(Gradient.linear(red_to_blue, to: (0, 1)))
  label = Label { ..black("HHHH"), size: 40, paint }
  pinned = under([Transform.scale(1, 1e-8)], drawn([Label { ..label, is_pinned: true }]))
  Frame { x, y, width, height } = drawn([label]).frame()
  check("has_view_box", ["{x} {y} {width} {height}"], [pinned])
    + check("looks_like", [], [pinned, drawn([label])])
}

fn paints() -> Text {
  row = drawn([Label { ..black("HHHHHHHH"), size: 40, paint: ramp() }])

  check("has_color", ["5 -10", "254 0 1 255"], [row])
    + check("has_color", ["281 -10", "2 0 253 255"], [row])
    + check("is_at_most", ["128"], [drawn([Label { ..black("X+#"), size: 100, opacity: 0.5 }])])
}

// Across its ink, a gradient has to look as on a plain label. In the drawing's units, it has to
// look as on a shape beside it.
fn pinned_with_gradient(edit rng: Rng) -> Text {
  (wide, tall) = (10.0.powi(rng.between(-4, 4)), 10.0.powi(rng.between(-4, 4)))
  (turn, stretch) = (F64(rng.below(2)) * rng.float() * 180, Transform.scale(wide, -tall))
  groups = [Group { transform: Transform.rotate(turn) }, Group { transform: stretch }]
  glow = Paint.gradient(Gradient.radial(red_to_blue))
  label = Label { ..black("Lot 7"), paint: glow, angle: F64(rng.below(3) * 40), is_bold: true }
  pinned = Label { ..label, is_pinned: true }
  as_plain = check("looks_like", [], [within(groups, drawn([pinned])), drawn([label])])

  // These are turned back, so that they're level in the document.
  back = Transform.rotate(-turn)
  to = Transform.translate(30 / wide, 0).then(back)
  paint = Paint.gradient(Gradient.linear(red_to_blue, to: (to.e, to.f), units: :drawing))
  var beside = Drawing.new()
  beside.add(
    Shape.polygon([(-99.0, 0.0), (0.0, 99.0), (99.0, 0.0), (0.0, -99.0)].map(((x, y)) => {
      corner = Transform.translate(x / wide, y / tall).then(back)
      (corner.e, corner.f)
    })),
    Style { fill: paint },
  )

  // How a gradient is written goes by the frame, so the shape is cut down to the label's.
  lettered = within(groups, drawn([Label { ..pinned, paint }]))
  Frame { x, y, width, height } = lettered.frame()
  cut = Group { clip: Shape.rect(x, y, width, height) }
  as_plain + check("has_colors_of", [], [lettered, within(groups + [cut], beside)])
}

// However small or squashed labels end up, they mustn't take the rest of the drawing with them.
fn squashed_labels(edit rng: Rng) -> Text {
  var picture = Drawing.new()
  picture.add(Shape.rect(-100, -100, 200, 200), Style { fill: :color(0) })
  for _ in 0..10 {
    label = Label {
      ..black(["-", "|", "Lot 7"][rng.below(3)]),
      size: 10.0.powi(rng.between(-6, 1)),
      paint: :gradient(Gradient.linear(red_to_blue, to: (1, 1))),
      angle: F64(rng.below(8) * 45),
      is_pinned: rng.chance(0.3),
    }

    squash = Transform.scale(10.0.powi(rng.between(-4, 1)), 10.0.powi(rng.between(-9, 0)))
    turn = Transform.rotate(F64(rng.below(12) * 30))
    picture.place(under([squash, turn], drawn([label])))
  }

  check("can_be_drawn", [], [picture])
}

fn main() -> u8 {
  var rng = random.new(1), checks = pinned_reading() + pinned_in_a_squash() + paints()
  for is_bold in [false, true] { checks.add(badge(is_bold) + alphabet(is_bold)) }
  checks.add(check("says", [`<b a="1">&'|]]>`], [drawn([black("<b a=\"1\">&'\n]]>")])]))

  room = Label { ..black("Room 12"), size: 0.5 }
  checks.add(
    check(
      "has_as_much_ink",
      ["40"],
      [drawn([Label { ..room, at: (500_010, 5_432_106.3) }]), drawn([room])],
    )
  )
  for _ in 0..100 {
    checks.add(pinned_with_gradient(edit rng) + squashed_labels(edit rng))
  }

  run_checks(:colors, checks)
}
