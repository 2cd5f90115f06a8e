// Compares the bounds of one shape with points on its edge, which are worked out here with angles
// from the numbers that were given. No point may be outside, and some must reach each side. Unlike
// test/rendering.stet, this needs no viewer, and tries very small and very large units.

import drawing { Bounds, Cap, Drawing, Group, Join, Outline, Shape, Stroke, Style, Transform }
import math { pi, tau }
import random { Rng }
import vectors { Vec2, vec2 }
import /test/support/building { ink_of, styled }

type Point = Vec2<F64>

// Draws lengths and points that are about `unit` in size.
data Dice { rng: Rng, unit: F64 }

fn Dice.new(seed: Int) -> Dice {
  Dice { rng: random.new(seed), unit: 1000.0.powi(seed % 3 - 1) }
}

fn Dice.between(edit self, low: F64, high: F64) -> F64 { low + @rng.float() * (high - low) }
fn Dice.length(edit self) -> F64 { @between(0.1, 1) * @unit }
fn Dice.point(edit self) -> Point { vec2(@between(-2, 2), @between(-2, 2)) * @unit }

fn Dice.transform(edit self) -> Transform {
  n = List.filled_by(4, _ => @between(-3, 3))
  shift = @point()
  Transform { a: n[0], b: n[1], c: n[2], d: n[3], e: shift.x, f: shift.y }
}

fn toward(angle: F64) -> Point { vec2(angle.cos(), angle.sin()) }
fn heading(from: Point, to: Point) -> F64 { (to.y - from.y).atan2(to.x - from.x) }
fn sampled(at: fn(F64) -> Point) -> List<Point> { List.filled_by(401, step => at(F64(step) / 400)) }

fn disc(center: Point, radius: F64) -> List<Point> {
  sampled(t => center + toward(t * tau) * radius)
}

fn moved(point: Point, by: Transform) -> Point {
  vec2(by.a * point.x + by.c * point.y + by.e, by.b * point.x + by.d * point.y + by.f)
}

fn bezier(points: [Point], t: F64) -> Point {
  if points is [only] { return only }
  bezier(List.filled_by(points.size - 1, at => points[at] * (1 - t) + points[at + 1] * t), t)
}

// How far something goes to the left, up, to the right and down.
type Reach = [F64; 4]

fn reach_of(points: [Point], transform: Transform) -> Reach {
  var reach = [-F64.infinity(); 4]
  for point in points {
    at = moved(point, transform)
    for side, far in [-at.x, -at.y, at.x, at.y] { reach[side] = max(reach[side], far) }
  }

  reach
}

// Returns the room that the shape's bounds leave beyond `reach`, on each side.
fn gaps(shape: Shape, style: Style, transform: Transform, reach: Reach) -> List<F64> {
  var picture = Drawing.new()
  picture.group(Group { transform }, (edit inner) => inner.add(copy shape, copy style))
  Bounds { left, top, right, bottom } = picture.bounds() else panic("it can be seen")
  [-left - reach[0], -top - reach[1], right - reach[2], bottom - reach[3]]
}

// The samples are close enough together to miss the true edge by less than this.
fn are_snug(found: [F64], unit: F64) -> Bool { found.all(gap => -1e-9 <= gap / unit <= 1e-3) }

type Kind = rounded_rect | ellipse | quadratic | cubic | two_outlines

fn smooth_shape(kind: Kind, edit dice: Dice) -> (Shape, List<Point>) {
  [p, q, r, s] = [dice.point(), dice.point(), dice.point(), dice.point()]
  (width, height, radius) = (dice.length(), dice.length(), dice.length())
  start = Outline.from(p.x, p.y)
  match kind {
    :rounded_rect => (
      Shape.rect(p.x - radius, p.y - radius, width + 2 * radius, height + 2 * radius, radius),
      [p, p + vec2(width, 0), p + vec2(0, height), p + vec2(width, height)].flat_map(
        center => disc(center, radius)
      ),
    )
    :ellipse => (
      Shape.ellipse(p.x, p.y, width, height),
      sampled(t => p + vec2(width * (t * tau).cos(), height * (t * tau).sin())),
    )
    :quadratic =>
      (Shape.path([start.quad_to(q.x, q.y, r.x, r.y)]), sampled(t => bezier([p, q, r], t)))
    :cubic => (
      Shape.path([start.curve_to(q.x, q.y, r.x, r.y, s.x, s.y)]),
      sampled(t => bezier([p, q, r, s], t)),
    )
    :two_outlines => (
      Shape.path([start.line_to(q.x, q.y), Outline.from(r.x, r.y).line_to(s.x, s.y)]),
      [p, q, r, s],
    )
  }
}

test "the bounds touch a fill on every side, and a round pen that's run along it" {
  var dice = Dice.new(each(0..30))
  (shape, edge) = smooth_shape(each(Kind.all), edit dice)
  transform = dice.transform()
  var reach = reach_of(edge, transform)
  expect are_snug(gaps(shape, Style { fill: :color(0) }, transform, reach), dice.unit)

  stroke = Stroke { paint: :color(0), width: dice.length(), cap: :round, join: :round }
  pen = reach_of(disc(vec2(0, 0), stroke.width / 2), Transform { ..transform, e: 0, f: 0 })
  for side in 0..4 { reach[side] += pen[side] }
  expect are_snug(gaps(shape, Style { stroke }, transform, reach), dice.unit)
}

fn sides(at: Point, angle: F64, stroke: Stroke) -> List<Point> {
  [angle + pi / 2, angle - pi / 2].map(way => at + toward(way) * (stroke.width / 2))
}

fn cap_points(at: Point, outward: F64, stroke: Stroke) -> List<Point> {
  match stroke.cap {
    :butt => []
    :round => disc(at, stroke.width / 2)
    :square => sides(at + toward(outward) * (stroke.width / 2), outward, stroke)
  }
}

fn turn_at(before: Point, at: Point, after: Point) -> F64 {
  (heading(at, after) - heading(before, at) + pi).floor_mod(tau) - pi
}

fn join_points(
  before: Point,
  at: Point,
  after: Point,
  stroke: Stroke,
  by: Transform,
) -> List<Point> {
  if stroke.join is :round { return disc(at, stroke.width / 2) }

  // Some viewers judge the limit before the transform, and some after.
  turn = turn_at(before, at, after)
  turns = [turn, turn_at(moved(before, by), moved(at, by), moved(after, by))]
  if stroke.join is :bevel or turns.all(angle => 1 / (angle / 2).cos() > stroke.miter_limit) {
    return []
  }

  outward = heading(before, at) + turn / 2 - (pi / 2).copysign(turn)
  [at + toward(outward) * (stroke.width / 2 / (turn / 2).cos())]
}

// With dashes, this has a cap at each end of every line, since a dash could end there.
fn stroke_points(corners: [Point], is_closed: Bool, stroke: Stroke, by: Transform) -> List<Point> {
  var points = List<Point>()
  count = if is_closed { corners.size } else { corners.size - 1 }
  is_dashed = not stroke.dashes.is_empty()
  for at in 0..count {
    (from, to, next) =
      (corners[at], corners[(at + 1) % corners.size], corners[(at + 2) % corners.size])
    angle = heading(from, to)
    (is_first, is_last) = (not is_closed and at == 0, not is_closed and at == count - 1)
    points += sides(from, angle, stroke) + sides(to, angle, stroke)
    if is_first or is_dashed { points += cap_points(from, angle + pi, stroke) }
    if is_last or is_dashed { points += cap_points(to, angle, stroke) }
    if not is_last { points += join_points(from, to, next, stroke, by) }
  }

  points
}

test "the bounds touch the caps, joins and dashes of straight lines on every side" {
  var dice = Dice.new(each(0..24))
  corners = List.filled_by(dice.rng.between(3, 5), _ => dice.point())
  (transform, is_closed, is_dashed) = (dice.transform(), each(false, true), each(false, true))
  stroke = Stroke {
    paint: :color(0),
    width: 3 * dice.length(),
    cap: each(Cap.all),
    join: each(Join.all),
    miter_limit: dice.between(1, 6),
    dashes: if is_dashed { [dice.length()] } else { [] },
  }

  pairs = corners.map(corner => (corner.x, corner.y))
  shape = if is_closed { Shape.polygon(pairs) } else { Shape.polyline(pairs) }
  var points = stroke_points(corners, is_closed, stroke, transform)

  // A square dash is measured as if it could face any way.
  if is_dashed and stroke.cap is :square {
    points += corners.flat_map(corner => disc(corner, stroke.width * (pi / 4).cos()))
  }

  expect are_snug(gaps(shape, Style { stroke }, transform, reach_of(points, transform)), dice.unit)
}

test "the bounds touch the tip of a miter, however slight the bend" {
  rise = each(0.01, 0.1, 1, 3) * each(1.0, -1.0)
  corners = [vec2(-1.0, 0.0), vec2(0, rise), vec2(1.0, 0.0)]
  stroke = Stroke { paint: :color(0) }
  reach = reach_of(stroke_points(corners, false, stroke, Transform {}), Transform {})
  shape = Shape.polyline(corners.map(corner => (corner.x, corner.y)))
  expect are_snug(gaps(shape, Style { stroke }, Transform {}, reach), 1)
}

// A right angle needs a limit of the square root of 2, which is just over 1.414.
test "a miter that's only just past its limit counts, since a viewer may round either way" {
  (miter_limit, top) = each((1.414, -1.41421), (1.41, -0.70711))
  stroke = Stroke { paint: :color(0), width: 2, join: :miter, miter_limit }
  corner = styled(Shape.polyline([(-10, 10), (0, 0), (10, 10)]), Style { stroke })
  expect ink_of(corner).top.is_near(top, 1e-5)
}
