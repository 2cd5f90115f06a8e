import ./style { Cap, Join }

const pen = Stroke { paint: :color(0), width: 2 }

fn edges(shape: Shape, stroke: Stroke, transform: Transform = Transform {}) -> [F64; 4] {
  bounds = stroke_bounds(shape, stroke, transform)
  [
    bounds.left.round_to(3),
    bounds.top.round_to(3),
    bounds.right.round_to(3),
    bounds.bottom.round_to(3),
  ]
}

test "each cap reaches as far as it's drawn" {
  line = Shape.line(0, 0, 10, 0)
  expect edges(line, pen) == [0, -1, 10, 1]
  expect edges(line, Stroke { ..pen, cap: each(:round, :square) }) == [-1, -1, 11, 1]
  expect edges(Shape.line(0, 0, 9, 9), Stroke { ..pen, cap: :square })
    == [-1.414, -1.414, 10.414, 10.414]
}

// The sides rise 5 in 12, so the miter is 13 / 5 widths long.
test "a miter counts up to its limit, whichever way the corner turns" {
  side = each(5.0, -5.0)
  corner = Shape.polyline([(0, side), (12, 0), (0, -side)])
  expect edges(corner, pen)[2] == 14.6
  expect edges(corner, Stroke { ..pen, miter_limit: 2.6 })[2] == 14.6
  expect edges(corner, Stroke { ..pen, miter_limit: 2.5 })[2] == 12.385
  expect edges(corner, Stroke { ..pen, join: :bevel })[2] == 12.385
  expect edges(corner, Stroke { ..pen, join: :round })[2] == 13
}

test "a miter counts if it's within its limit either before or after a stretch" {
  corner = Shape.polyline([(0, 5), (12, 0), (0, -5)])
  expect edges(corner, Stroke { ..pen, miter_limit: 2 }, Transform.scale(1, 2))[2] == 14.6
  expect edges(corner, Stroke { ..pen, miter_limit: 3 }, Transform.scale(1, 0.5))[2] == 14.6
}

test "a line that doubles back has no miter" {
  expect edges(Shape.polyline([(0, 0), (9, 0), (3, 0)]), Stroke { ..pen, miter_limit: 3e38 })
    == [0, -1, 9, 1]
}

test "a line that doubles back has no miter, even under a transform that's nearly flat" {
  line = Shape.polyline([(0, 0), (9, 0), (3, 1e-100)])
  expect edges(line, pen, Transform.scale(each(1e-102, 1e-110), 1)) == [0, -1, 0, 1]
}

test "a segment that single precision can't see doesn't hide the miter around it" {
  corner = Shape.polyline([(0, 1e6 + 5), (12, 1e6), (12, 1e6 - 0.01), (0, 1e6 - 5.01)])
  expect edges(corner, pen)[2] == 14.6
}

test "a closed outline has a join at its start, even if its last point repeats that, or nearly" {
  triangle: List<(F64, F64)> = [(12, 0), (0, 5), (0, -5)]
  expect edges(Shape.polygon(triangle), pen)[2] == 14.6
  expect edges(Shape.polygon(triangle + [(12, each(0, 1e-14, -1e-14))]), pen)[2] == 14.6
}

test "a curve's miter follows its tangent, even if a control point is on its end" {
  corner = Outline.from(0, 5).curve_to(0, 5, 12, 0, 12, 0).curve_to(12, 0, 12, 0, 0, -5)
  expect edges(Shape.path([corner]), pen)[2] == 14.6
}

test "a curve whose control points are both on one end is capped like a line" {
  (x, y) = each((1.0, 5.0), (12.0, 3.0))
  square = Stroke { ..pen, cap: :square }
  expect edges(Shape.path([Outline.from(1, 5).curve_to(x, y, x, y, 12, 3)]), square)
    == edges(Shape.line(1, 5, 12, 3), square)
}

test "a line of no length is a dot" {
  expect edges(Shape.line(5, 5, 5, 5), Stroke { ..pen, cap: each(:round, :square) }) == [4, 4, 6, 6]
}

test "a corner whose radius a viewer may miss has room for its miter" {
  nearly_sharp = Shape.rect(-1, -1, 2, 2, radius: each(0.1 + 0.2 - 0.3, 0.001))
  expect edges(nearly_sharp, pen, Transform.rotate(45))[2] == 2.828
  expect edges(nearly_sharp, Stroke { ..pen, join: :bevel }, Transform.rotate(45))[2] == 2.414
  expect edges(nearly_sharp, pen) == [-2, -2, 2, 2]
  expect edges(Shape.rect(-1, -1, 2, 2, radius: 0.003), pen, Transform.rotate(45))[2] == 2.413
  expect edges(Shape.polyline([(0, 5), (12, 0), (12, -1e-4), (0, -5)]), pen)[2] == 14.6
}

test "a shape that a viewer may take for a point has room for that point's caps" {
  speck = each(Shape.circle(0, 0, 1e-5), Shape.line(0, 0, 1e-5, 1e-5))
  expect edges(speck, Stroke { ..pen, cap: :square }, Transform.rotate(45))[2] == 1.414
}

test "a square dot that's slanted has room to face any way" {
  (point, square) = (Shape.line(0, 0, 0, 0), Stroke { ..pen, cap: :square })
  expect edges(point, square, Transform.rotate(20)) == [-1.414, -1.414, 1.414, 1.414]
  expect edges(point, square, Transform.rotate(90)) == [-1, -1, 1, 1]
  expect edges(point, Stroke { ..pen, cap: :round }, Transform.rotate(20)) == [-1, -1, 1, 1]
}

test "many tiny segments that add up to a bend aren't taken for a corner" {
  bend = List.filled_by(2001, step => {
    angle = (F64(step) * 0.06 - 60).to_radians()
    (angle.cos(), angle.sin())
  })

  expect edges(Shape.polyline([(-8.16, -5.866)] + bend + [(-8.16, 5.866)]), pen)[2] == 2
}

test "a stroke is stretched and turned with its shape" {
  expect edges(Shape.circle(0, 0, 4), pen, Transform.scale(10, 1)) == [-50, -5, 50, 5]
  expect edges(Shape.rect(-1, -1, 2, 2), pen, Transform.rotate(45))[2] == 2.828
  expect edges(Shape.rect(-1, -1, 2, 2, radius: 1), pen, Transform.rotate(45))[2] == 2
}

test "a dash's square cap can stick out anywhere" {
  dashed = Stroke { ..pen, cap: :square, dashes: [1, 3] }
  expect edges(Shape.circle(0, 0, 4), dashed)[2] == 5.414
  expect edges(Shape.polyline([(0, 0), (9, 0), (3, 0)]), dashed)[2] >= 10
}

// The points that SVG's specification says a stroke covers along a segment, found by sampling.
fn samples(p: [Point; 4], radius: F64) -> List<Point> {
  var points = List<Point>()
  for step in 0..=40 {
    t = F64(step) / 40
    s = 1 - t
    at = p[0] * (s * s * s) + p[1] * (3 * s * s * t) + p[2] * (3 * s * t * t) + p[3] * (t * t * t)
    velocity = (p[1] - p[0]) * (s * s) + (p[2] - p[1]) * (2 * s * t) + (p[3] - p[2]) * (t * t)
    heading = velocity.normalize() else continue
    points.append([at + heading.perpendicular() * radius, at - heading.perpendicular() * radius])
  }

  points
}

test "a curve's stroke is inside its bounds, under any transform" (
  numbers: [i8; 8],
  matrix: [i8; 4],
  width: u8,
  cap_style: Cap,
  join_style: Join,
) {
  n = numbers.map(number => F64(number))
  p = [vec2(n[0], n[1]), vec2(n[2], n[3]), vec2(n[4], n[5]), vec2(n[6], n[7])]
  curve = Outline.from(n[0], n[1]).curve_to(n[2], n[3], n[4], n[5], n[6], n[7])
  m = matrix.map(number => F64(number))
  stroke = Stroke { ..pen, width: F64(width), cap: cap_style, join: join_style }
  bounds =
    stroke_bounds(Shape.path([curve]), stroke, Transform { a: m[0], b: m[1], c: m[2], d: m[3] })
  for point in samples(p, F64(width) / 2) {
    expect bounds.left - 1e-6 <= m[0] * point.x + m[2] * point.y <= bounds.right + 1e-6
    expect bounds.top - 1e-6 <= m[1] * point.x + m[3] * point.y <= bounds.bottom + 1e-6
  }
}
