// Has librsvg draw random drawings, to check their frames against a real viewer's ink.

import drawing {
  Align, Anchor, Bounds, Cap, Drawing, Gradient, Group, Join, Label, Outline, Paint, Shape, Stop,
  Stroke, Style, Transform,
}
import random { Rng }
import ./support/building { drawn, ramp, red_to_blue, styled, under }
import ./support/checking { one_line, run_checks }

fn number(edit rng: Rng, low: Int, high: Int) -> F64 { F64(rng.between(low, high)) }
fn coordinate(edit rng: Rng) -> F64 { number(edit rng, -40, 40) }

fn points(edit rng: Rng, count: Size) -> List<(F64, F64)> {
  List.filled_by(count, _ => (coordinate(edit rng), coordinate(edit rng)))
}

// The frame should touch these on all four sides, under any solid stroke.
fn simple_shape(edit rng: Rng) -> Shape {
  (x, y) = (coordinate(edit rng), coordinate(edit rng))
  (width, height) = (number(edit rng, 15, 60), number(edit rng, 15, 60))
  match rng.below(5) {
    0 => Shape.rect(x, y, width, height)
    1 => Shape.rect(x, y, width, height, number(edit rng, 1, 40))
    2 => Shape.ellipse(x, y, width, height)
    3 => Shape.polygon(points(edit rng, rng.between(3, 5)))
    else => Shape.polyline(points(edit rng, rng.between(2, 5)))
  }
}

fn curved_shape(edit rng: Rng) -> Shape {
  var outline = Outline.from(coordinate(edit rng), coordinate(edit rng))
  for _ in 0..rng.between(1, 3) {
    n = List.filled_by(6, _ => coordinate(edit rng))
    outline = match rng.below(4) {
      0 => outline.line_to(n[0], n[1])
      1 => outline.quad_to(n[0], n[1], n[2], n[3])
      2 => outline.curve_to(n[0], n[1], n[2], n[3], n[4], n[5])
      else => outline.arc(n[0], n[1], n[2].abs(), n[3] * 9, n[4] * 9)
    }
  }

  Shape.path([if rng.chance(0.5) { outline.close() } else { outline }])
}

fn any_shape(edit rng: Rng) -> Shape {
  if rng.chance(0.5) { simple_shape(edit rng) } else { curved_shape(edit rng) }
}

fn any_transform(edit rng: Rng, stretches: Bool = true) -> Transform {
  (mirror, size) = (if rng.chance(0.2) { -1.0 } else { 1.0 }, 0.6 + rng.float())
  stretch = Transform.scale(1, 0.6 + rng.float()).then(Transform.skew(number(edit rng, -20, 20)))
  Transform.scale(mirror * size, size)
    .then(if stretches { stretch } else { Transform {} })
    .then(Transform.rotate(number(edit rng, 0, 359)))
    .then(Transform.translate(coordinate(edit rng), coordinate(edit rng)))
}

fn any_stroke(edit rng: Rng, paint: Paint) -> Stroke {
  Stroke {
    paint,
    width: number(edit rng, 4, 14),
    cap: Cap.all[rng.below(3)],
    join: Join.all[rng.below(3)],
    miter_limit: number(edit rng, 1, 5),
  }
}

fn nested(edit rng: Rng, shape: Shape, style: Style, stretches: Bool = true) -> Drawing {
  under(List.filled_by(rng.below(3), _ => any_transform(edit rng, stretches)), styled(shape, style))
}

fn snug_drawing(edit rng: Rng) -> Drawing {
  stroke = any_stroke(edit rng, if rng.chance(0.5) { ramp() } else { :color(0) })
  match rng.below(8) {
    0 => nested(edit rng, Shape.line(0, 5, number(edit rng, 20, 60), 5), Style { stroke })
    1 | 2 | 3 => {
      round = Stroke { ..stroke, cap: :round, join: :round }
      nested(edit rng, curved_shape(edit rng), Style { stroke: round })
    }
    // Under a stretch, librsvg bevels some corners that SVG says to miter, and the frame has to
    // hold those miters for other viewers. So they're among the roomy drawings.
    else => nested(edit rng, simple_shape(edit rng), Style { stroke }, stroke.join != :miter)
  }
}

// These have dashes, clips, stretched miters and curves with sharp ends, where the frame may have
// room to spare.
fn roomy_drawing(edit rng: Rng) -> Drawing {
  var picture = Drawing.new()
  for _ in 0..rng.between(1, 2) {
    var stroke = any_stroke(edit rng, :color(0))
    if rng.chance(0.5) {
      stroke.dashes = [number(edit rng, 0, 9), number(edit rng, 1, 20)]
    }

    fill = Paint.gradient(Gradient.radial(Stop.evenly([0xffff00, rng.below(2)])))
    var group = Group { transform: any_transform(edit rng) }
    if rng.chance(0.4) { group.clip = any_shape(edit rng) }
    picture.place(nested(edit rng, any_shape(edit rng), Style { fill, stroke }), group)
  }

  picture
}

// These have a part that's too small for librsvg to tell from a point. One that it can just
// make out gets a spike in a random direction, which the frame doesn't hold (see README.md).
fn speck_drawing(edit rng: Rng) -> Drawing {
  size = 0.1.powi(rng.between(8, 17))
  shape = match rng.below(4) {
    0 => Shape.rect(0, 0, 40, 30, radius: size)
    1 => Shape.circle(0, 0, size)
    2 => Shape.line(0, 0, size, size)
    else => Shape.polyline([(-30, -12), (0, 0), (0, size), (-30, 12)])
  }

  nested(edit rng, shape, Style { stroke: Stroke { paint: :color(0), width: 10, cap: :square } })
}

// These have a gradient on a shape that's far thinner than a unit, and are scaled up to be seen.
fn sliver_drawing(edit rng: Rng) -> Drawing {
  paint = Paint.gradient(Gradient.linear(red_to_blue, to: (1, 1)))
  (size, rise) = (0.1.powi(rng.between(0, 4)), 0.1.powi(rng.between(0, 20)))
  var sliver = Drawing.new(), picture = Drawing.new()
  sliver.add(Shape.polygon([(0, 0), (size, 0), (size, size * rise)]), Style {
    fill: paint,
    stroke: if rise == 1 { none } else { Stroke { paint, width: size / 10, join: :round } },
  })

  picture.place(sliver, Group {
    transform: Transform.scale(100 / size).then(any_transform(edit rng)),
  })

  picture
}

// These are in map coordinates, and some are then moved back to the origin.
fn far_drawing(edit rng: Rng) -> Drawing {
  (x, y) = (rng.float() * 1e6, rng.float() * 1e7)
  shape = match rng.below(3) {
    0 => Shape.rect(x, y, 30, 12)
    1 => Shape.ellipse(x, y, 15, 6)
    else => Shape.polygon([(x, y), (x + 30, y), (x + 30, y + 12), (x, y + 12)])
  }

  plan = nested(edit rng, shape, Style { stroke: Stroke { paint: :color(0), width: 0.2 } })
  Bounds { left, top, .. } = plan.bounds() else panic("it can be seen")
  var picture = Drawing.new()
  picture.place(plan, Group {
    transform: if rng.chance(0.5) { Transform.translate(-left, -top) } else { Transform {} },
  })

  picture
}

// Half of these are pinned, and those may be in a chart's stretch. The far ones are in map
// coordinates.
fn label_drawing(edit rng: Rng, is_far: Bool) -> Drawing {
  choices = "AHgjy4Å€ç@_(%\n".char_list()
  text = List.filled_by(rng.between(0, 6), _ => "{choices[rng.below(choices.size)]}").join("")
  label = Label {
    text: text + "Q",
    at: if is_far { (rng.float() * 1e6, rng.float() * 1e7) } else { points(edit rng, 1)[0] },
    size: if is_far { 0.5 } else { number(edit rng, 8, 40) },
    paint: :color(0),
    is_bold: rng.chance(0.5),
    align: Align.all[rng.below(3)],
    anchor: Anchor.all[rng.below(4)],
    angle: number(edit rng, 0, 3) * 50,
    is_pinned: rng.chance(0.5),
  }

  transforms = List.filled_by(rng.below(3), _ => {
    is_chart = label.is_pinned and not is_far and rng.chance(0.3)
    if is_chart { Transform.scale(1e-3, -50) } else { any_transform(edit rng) }
  })

  under(transforms, drawn([label]))
}

fn labeled_drawing(edit rng: Rng) -> Drawing {
  var picture = snug_drawing(edit rng)
  picture.place(label_drawing(edit rng, false))
  picture
}

// Each level is placed inside the next, far deeper than librsvg would read.
fn spiral(shrink: Transform) -> Drawing {
  var picture = Drawing.new()
  transform = Transform.rotate(7).then(shrink).then(Transform.translate(9, 0))
  for _ in 0..1000 {
    inner = replace(edit picture, Drawing.new())
    picture.add(Shape.circle(0, 0, 4), Style { fill: :color(0) })
    picture.place(inner, Group { transform })
  }

  picture
}

// The checker would shrink a page of over 800 pixels, and librsvg paints nothing of a label that's
// under half a pixel. So pages with labels are no larger than that.
fn pages(edit rng: Rng) -> Text {
  (width, height) = (rng.between(400, 800), rng.between(400, 800))
  [
    "snug {snug_drawing(edit rng).svg(width: width)}",
    "roomy {roomy_drawing(edit rng).svg(height: height)}",
    "far {far_drawing(edit rng).svg(width: width)}",
    "fitted {labeled_drawing(edit rng).svg(0, width, height)}",
    "far {label_drawing(edit rng, true).svg(height: height / 20)}",
  ]
    .map(line => one_line(line))
    .join("")
}

fn main() -> u8 {
  var rng = random.new(1), cases = one_line("snug {spiral(Transform.scale(0.99)).svg()}")

  // Most levels of this one are squashed flat.
  cases.add(one_line("roomy {spiral(Transform.scale(0.9, 0.5)).svg()}"))
  for _ in 0..400 {
    cases.add(one_line("snug {snug_drawing(edit rng).svg()}"))
    cases.add(one_line("roomy {roomy_drawing(edit rng).svg()}"))
  }

  for _ in 0..100 { cases.add(one_line("speck {speck_drawing(edit rng).svg()}")) }

  for _ in 0..100 { cases.add(one_line("snug {sliver_drawing(edit rng).svg()}")) }

  for _ in 0..100 { cases.add(one_line("far {far_drawing(edit rng).svg()}")) }

  for _ in 0..100 {
    cases.add(one_line("snug {label_drawing(edit rng, false).svg()}"))
    cases.add(one_line("far {label_drawing(edit rng, true).svg()}"))
  }

  for _ in 0..100 { cases.add(pages(edit rng)) }

  run_checks(:ink, cases)
}
