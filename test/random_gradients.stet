// Has librsvg draw gradients on random thin, small, large and far shapes, and checks their colors.

import drawing {
  Cap, Drawing, Gradient, Group, Label, Paint, Shape, Stop, Stroke, Style, Transform, Units,
}
import random { Rng }
import ./support/building { drawn, filled, red_to_blue, styled, under }
import ./support/checking { check, run_checks }

fn any_size(edit rng: Rng, low: Int, high: Int) -> F64 {
  (1 + rng.float() * 9) * 10.0.powi(rng.between(low, high))
}

fn any_turn(edit rng: Rng) -> Transform {
  Transform.rotate(if rng.chance(0.5) { F64(rng.below(4) * 90) } else { rng.float() * 360 })
}

fn kite(width: F64, height: F64) -> Shape {
  Shape.polygon([(0, height / 3), (width / 2, 0), (width, height), (width / 4, height)])
}

// A sliver that's stretched to 100 by 100 has to look like a shape that's drawn at that size.
fn stretched_sliver(edit rng: Rng) -> Text {
  length = any_size(edit rng, -2, 6)
  thickness = length * any_size(edit rng, -12, -4)
  (width, height) = if rng.chance(0.5) { (length, thickness) } else { (thickness, length) }
  (own, pinned) = if rng.chance(0.5) {
    (
      Gradient.linear(red_to_blue, to: (1, 1)),
      Gradient.linear(red_to_blue, to: (100, 100), units: :drawing),
    )
  } else {
    (Gradient.radial(red_to_blue), Gradient.radial(red_to_blue, (50, 50), 50, :drawing))
  }

  (stretch, turn) = (Transform.scale(100 / width, 100 / height), any_turn(edit rng))
  check(
    "looks_like",
    [],
    [
      under([stretch, turn], filled(kite(width, height), :gradient(own))),
      under([turn], filled(kite(100, 100), :gradient(pinned))),
    ],
  )
}

// However thin or small shapes end up, they mustn't take the rest of the drawing with them.
fn squashed_shapes(edit rng: Rng) -> Text {
  paint = Paint.gradient(Gradient.linear(red_to_blue, to: (1, 1)))
  var picture = filled(Shape.rect(-100, -100, 200, 200))
  for _ in 0..10 {
    (width, height) = (any_size(edit rng, -4, 3), any_size(edit rng, -9, -2))
    stroke = Stroke { paint, width: height * any_size(edit rng, -2, 2) }
    scale = Transform.scale(any_size(edit rng, -5, 1) / width, any_size(edit rng, -9, -2) / height)
    picture.place(
      under(
        [scale, any_turn(edit rng), Transform.translate(rng.float() * 50, rng.float() * 50)],
        styled(
          kite(width, height),
          if rng.chance(0.5) { Style { fill: paint } } else { Style { stroke } },
        ),
      )
    )
  }

  check("can_be_drawn", [], [picture])
}

// Returns a turn that's often at or near a quarter, and may mirror or skew too.
fn any_lie(edit rng: Rng) -> Transform {
  tilt = if rng.chance(0.5) { 0 } else { (rng.float() - 0.5) * any_size(edit rng, -7, 0) }
  mirror = Transform.scale(1, if rng.chance(0.5) { 1 } else { -1 })
  skew = Transform.skew(if rng.chance(0.8) { 0 } else { rng.float() * 170 - 85 })
  mirror.then(skew).then(any_turn(edit rng)).then(Transform.rotate(tilt))
}

// Returns a fill, a stroke or a label of about this size.
fn any_mark(edit rng: Rng, width: F64, height: F64, paint: Paint) -> Drawing {
  stroke = Stroke { paint, width: min(width, height) * any_size(edit rng, -2, 1) }
  match rng.below(6) {
    0 => filled(Shape.rect(0, 0, width, height), paint)
    1 => filled(Shape.ellipse(0, 0, width / 2, height / 2), paint)
    2 => filled(kite(width, height), paint)
    3 => styled(Shape.rect(0, 0, width, height), Style { stroke })
    4 => styled(Shape.line(0, 0, width, if rng.chance(0.5) { 0 } else { height }), Style { stroke })
    else => drawn([Label { text: "HLH", at: (0, 0), size: min(width, height), paint }])
  }
}

// librsvg is strictest with a shape that points at the picture's top left corner, as one on the top
// or the left edge does. No size, thickness or turn may keep a document from opening there either.
fn shapes_facing_the_corner(edit rng: Rng) -> Text {
  size = any_size(edit rng, -1, 4)
  backdrop = Shape.rect(0, 0, size * (0.3 + rng.float()), size * (0.3 + rng.float()))
  var picture = filled(backdrop)
  for _ in 0..100 {
    paint = Paint.gradient(
      if rng.chance(0.5) { Gradient.linear(red_to_blue) } else { Gradient.radial(red_to_blue) }
    )

    (length, unit) = (size * any_size(edit rng, -4, -2), 10.0.powi(rng.between(-5, 2)))
    thickness = length * any_size(edit rng, -5, -1)
    (width, height) = if rng.chance(0.5) { (length, thickness) } else { (thickness, length) }
    var thin = Drawing.new()
    thin.place(any_mark(edit rng, width / unit, height / unit, paint), Group {
      transform: Transform.scale(unit).then(any_lie(edit rng)),
    })

    box = thin.bounds() else panic("it has ink")
    (across, down) = (box.right - box.left, box.bottom - box.top)
    steps = (if rng.chance(0.2) { 0 } else { rng.float() }) * size / max(across, down)
    shift = Transform.translate(across * steps - box.left, down * steps - box.top)
    picture.place(thin, Group { transform: shift })
  }

  svg = if rng.chance(0.5) { picture.svg() } else { picture.svg(width: rng.between(100, 600)) }
  check("opens_at_any_size", [svg])
}

// Returns a fill, a stroke or a label with a gradient in the drawing's units. A seed gives the same
// picture, about 100 across, in any `unit`. Its own x or y may be up to 100 times as fine again.
fn in_units(seed: Int, unit: F64) -> Drawing {
  var rng = random.new(seed)
  fineness = any_size(edit rng, 0, 1)
  (wide, tall) = [(unit, unit), (unit * fineness, unit), (unit, unit * fineness)][rng.below(3)]
  (width, height) = ((5 + rng.float() * 5) * wide, (5 + rng.float() * 5) * tall)

  from = (rng.float() * width, rng.float() * height)
  length = min(width, height) * any_size(edit rng, -1, 0)
  way = Transform.translate(length, 0).then(any_turn(edit rng))
  paint = Paint.gradient(
    if rng.chance(0.6) {
      Gradient.linear(red_to_blue, from, (from.0 + way.e, from.1 + way.f), :drawing)
    } else {
      Gradient.radial(red_to_blue, from, length, :drawing)
    }
  )

  var own = Drawing.new(), picture = Drawing.new()
  word = Label { text: "Lot", at: (0, height), size: min(width, height), paint, is_bold: true }
  match rng.below(4) {
    0 => own.add(kite(width, height), Style { fill: paint })
    1 => own.add(kite(width, height), Style {
      stroke: Stroke { paint, width: word.size, join: :bevel },
    })
    2 => own.label(word)
    else => own.label(Label { ..word, size: 40, is_pinned: true })
  }

  transform = Transform.scale(10 / wide, 10 / tall).then(any_lie(edit rng))
  picture.place(own, Group { transform })
  picture
}

// However large its units are, it has to look as it does in units that librsvg has no trouble with.
fn large_units(edit rng: Rng) -> Text {
  (seed, unit) = (rng.below(1_000_000), any_size(edit rng, 1, if rng.chance(0.8) { 8 } else { 30 }))
  check("looks_like", [], [in_units(seed, unit), in_units(seed, 1)])
}

// Returns a fill or a stroke with a gradient across it. A seed gives the same picture, about 50
// pixels across, wherever it is. `x` and `y` are in pixels, and `unit` is its own units in a pixel.
fn mark_at(seed: Int, unit: F64, x: F64, y: F64) -> Drawing {
  var rng = random.new(seed)
  (left, top) = (x * unit, y * unit)
  (width, height) = ((40 + rng.float() * 20) * unit, (40 + rng.float() * 20) * unit)
  (right, bottom) = (left + width, top + height)
  paint = Paint.gradient(match rng.below(3) {
    0 => Gradient.linear(red_to_blue)
    1 => Gradient.linear(red_to_blue, to: (0, 1))
    else => Gradient.radial(red_to_blue)
  })

  stroke = Stroke { paint, width: 8 * unit, cap: Cap.all[rng.below(3)] }
  (either, stroked) =
    (if rng.chance(0.5) { Style { fill: paint } } else { Style { stroke } }, Style { stroke })
  (shape, style) = match rng.below(7) {
    0 => (Shape.rect(left, top, width, height), either)
    1 => (Shape.ellipse(left, top, width / 2, height / 2), either)
    2 => (Shape.polygon([(left, top), (right, top), (right, bottom), (left, bottom)]), either)
    3 => (Shape.line(left, top, right, top), stroked)
    4 => (Shape.line(left, top, left, bottom), stroked)
    5 => (Shape.rect(left, top, width, unit / 20), stroked)
    else => (Shape.line(left, top, left + width * 4, top + unit / 8), stroked)
  }

  under([Transform.scale(1 / unit), any_turn(edit rng)], styled(shape, style))
}

// Wherever a viewer's rounding moves a shape, its gradient has to lie on it as near the origin.
fn far_from_the_origin(edit rng: Rng) -> Text {
  (seed, unit) = (rng.below(1_000_000), any_size(edit rng, -3, 2))
  reach = if rng.chance(0.8) { 2e9 } else { 2e7 }
  (x, y) = ((rng.float() - 0.5) * reach, (rng.float() - 0.5) * reach)
  documents = [mark_at(seed, unit, x, y), mark_at(seed, unit, 0, 0)].map(each => each.svg(50))
  check("has_shades_of", documents)
}

// Only a sliver's gradient may be spread. Any other keeps its colors, however far I zoom in.
fn sideways_speck(edit rng: Rng) -> Text {
  (width, height) = (any_size(edit rng, -3, -2), any_size(edit rng, -3, -2))
  gradient = if rng.chance(0.5) {
    Gradient.linear(red_to_blue)
  } else {
    Gradient.radial(red_to_blue)
  }

  speck = under([Transform.rotate(90)], filled(kite(width, height), :gradient(gradient)))
  check("looks_like", [speck.svg(margin: 1000), speck.svg()])
}

// A gradient that has no room to run has to look like the color of its last stop, on any shape.
fn collapsed_gradient(edit rng: Rng) -> Text {
  stops = List.filled_by(rng.between(1, 4), _ => Stop {
    offset: F64(rng.below(3)) / 2,
    color: rng.below(0x1000000),
    opacity: 0.25 + F64(rng.below(4)) / 4,
  })

  var last = stops[0]
  for stop in stops {
    if stop.offset >= last.offset { last = stop }
  }

  at = (rng.float(), rng.float())
  units = Units.all[rng.below(2)]
  paint = Paint.gradient(match rng.below(3) {
    0 => Gradient.radial(stops, at, 0, units)
    1 => Gradient.radial(stops, at, any_size(edit rng, -20, -6))
    else => Gradient.linear(stops, at, at, units)
  })

  (width, height) = [(100.0, 60.0), (0.001, 0.001), (3600.0, 0.003), (1e8, 1e8)][rng.below(4)]
  transforms = [Transform.scale(100 / width, 60 / height), any_turn(edit rng)]
  pen = Stroke { paint, width: height / 5 }
  plain_pen = Stroke { ..pen, paint: :color(last.color), opacity: last.opacity }
  (shape, shaded, plain) = match rng.below(3) {
    0 => (
      kite(width, height),
      Style { fill: paint },
      Style { fill: :color(last.color), fill_opacity: last.opacity },
    )
    1 => (kite(width, height), Style { stroke: pen }, Style { stroke: plain_pen })
    else => (Shape.line(0, 0, width, 0), Style { stroke: pen }, Style { stroke: plain_pen })
  }

  check(
    "looks_like",
    [],
    [under(transforms, styled(shape, shaded)), under(transforms, styled(shape, plain))],
  )
}

fn main() -> u8 {
  var rng = random.new(1), checks = ""
  for _ in 0..100 {
    checks.add(stretched_sliver(edit rng) + squashed_shapes(edit rng))
  }

  for _ in 0..100 { checks.add(collapsed_gradient(edit rng)) }
  for _ in 0..300 { checks.add(large_units(edit rng)) }
  for _ in 0..200 { checks.add(far_from_the_origin(edit rng)) }
  for _ in 0..20 { checks.add(sideways_speck(edit rng)) }
  for _ in 0..200 { checks.add(shapes_facing_the_corner(edit rng)) }
  run_checks(:colors, checks)
}
