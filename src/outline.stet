// One unbroken run of lines and curves.

import vectors { vec2 }
import ./bounds { Bounds }
import ./numbers { Problem, check_length, check_number, is_length, is_number }
import ./transform { Point, Transform, direction }

pub type Outline {
  internal readonly start: Point,
  internal readonly segments: List<Segment> = [],
  internal readonly is_closed: Bool = false,
}

// Each begins where the one before it ends. A curve is a cubic Bézier, with two control points.
pub type Segment = line(Point) | curve(Point, Point, Point)

// A curve of this many degrees strays from its circle by less than 5 millionths of the radius.
const degrees_per_curve = 45.0

pub fn Outline.from(x: F64, y: F64) -> Outline fails Problem {
  claim succeeds == is_point(x, y)

  Outline { start: point(x, y) }
}

// Begins with an arc, which is given as for `arc`.
pub fn Outline.from_arc(x: F64, y: F64, radius: F64, start: F64, sweep: F64) -> Outline
    fails Problem {
  check_arc(x, y, radius, start, sweep)
  first = vec2(x, y) + direction(start) * radius
  Outline.from(first.x, first.y).arc(x, y, radius, start, sweep)
}

pub fn Outline.line_to(take self, x: F64, y: F64) -> Outline fails Problem {
  claim succeeds == (not old @is_closed and is_point(x, y))
  claim if succeeds {
    identical(result.segments, old @segments + [Segment.line(vec2(x, y))])
  }

  @check_open()
  @segments.push(:line(point(x, y)))
  self
}

// Adds a quadratic Bézier curve, whose control point is (x1, y1).
pub fn Outline.quad_to(take self, x1: F64, y1: F64, x: F64, y: F64) -> Outline fails Problem {
  claim succeeds == (not old @is_closed and is_point(x1, y1) and is_point(x, y))

  @check_open()
  (control, end) = (point(x1, y1), point(x, y))
  from = @end()
  @segments.push(:curve(from + (control - from) * 2 / 3, end + (control - end) * 2 / 3, end))
  self
}

// Adds a cubic Bézier curve, whose control points are (x1, y1) and (x2, y2).
pub fn Outline.curve_to(take self, x1: F64, y1: F64, x2: F64, y2: F64, x: F64, y: F64) -> Outline
    fails Problem {
  claim succeeds
    == (not old @is_closed and is_point(x1, y1) and is_point(x2, y2) and is_point(x, y))

  @check_open()
  @segments.push(:curve(point(x1, y1), point(x2, y2), point(x, y)))
  self
}

// Adds part of the circle around (x, y), and a line to where that begins if it's needed. `start` is
// in degrees clockwise from 3 o'clock, and a negative `sweep` goes counterclockwise. As on an HTML
// canvas, it stops after one full turn.
pub fn Outline.arc(take self, x: F64, y: F64, radius: F64, start: F64, sweep: F64) -> Outline
    fails Problem {
  claim if succeeds {
    not old @is_closed
      and is_point(x, y)
      and is_length(radius)
      and is_number(start)
      and is_number(sweep)
  }

  // It keeps all that was drawn, and a line crosses any gap of over a billionth of the radius.
  spec begins = vec2(x, y) + direction(start) * radius
  spec has_gap = (begins - (old self).end()).length() > radius * 1e-9
  spec joined = old @segments + if has_gap { [Segment.line(begins)] } else { [] }
  claim if succeeds {
    result.segments.size >= joined.size and identical(result.segments[..joined.size], joined)
  }

  @check_open()
  check_arc(x, y, radius, start, sweep)
  center = vec2(x, y)
  first = center + direction(start) * radius

  // A gap that's only a rounding error would make a line with a random direction, and a spike where
  // it's joined.
  if (first - @end()).length() > radius * 1e-9 { @segments.push(:line(point(first.x, first.y))) }

  (angle, turn) = (start.floor_mod(360), sweep.clamp(-360, 360))
  count = Int((turn.abs() / degrees_per_curve).ceil())
  for index in 0..count {
    step = turn / F64(count)
    handle = radius * 4 / 3 * (step.to_radians() / 4).tan()
    from = direction(angle + step * F64(index))
    to = direction(angle + if index == count - 1 { turn % 360 } else { step * F64(index + 1) })
    [leave, arrive, end] = [
      center + from * radius + from.perpendicular() * handle,
      center + to * radius - to.perpendicular() * handle,
      center + to * radius,
    ]

    @segments.push(:curve(point(leave.x, leave.y), point(arrive.x, arrive.y), point(end.x, end.y)))
  }

  self
}

internal fn Outline.of_corners(corners: [Point; 4]) -> Outline {
  Outline { start: corners[0], segments: corners[1..].map(to => Segment.line(to)), is_closed: true }
}

internal fn Outline.moved(self, by: Point) -> Outline {
  segments = @segments.map(segment => match segment {
    :line(end) => Segment.line(end + by)
    :curve(leave, arrive, end) => :curve(leave + by, arrive + by, end + by)
  })

  Outline { start: @start + by, segments, is_closed: @is_closed }
}

// Joins the outline's end to its start, with a line if they're apart. Nothing can be added after
// that, and closing it again changes nothing.
pub fn Outline.close(take self) -> Outline {
  claim identical(result, Outline { ..old self, is_closed: true })

  @is_closed = true
  self
}

fn Outline.check_open(self) {
  if @is_closed { fail Problem.closed_outline }
}

// Returns each segment with the point that it starts from, including the line that closes it.
internal fn Outline.pieces(self) -> List<(Point, Segment)> {
  claim result.size == @segments.size + if @is_closed { 1 } else { 0 }
  claim every index, segment in @segments {
    identical(result[index], (@point_before(index), segment))
  }

  claim if @is_closed {
    identical(result[@segments.size], (@point_before(@segments.size), Segment.line(@start)))
  }

  var pieces = List.filled_by(@segments.size, index => (@point_before(index), @segments[index]))
  if @is_closed { pieces.push((@end(), :line(@start))) }
  pieces
}

fn Outline.point_before(self, index: Size) -> Point {
  require index <= @segments.size

  if index == 0 { @start } else { @segments[index - 1].end() }
}

fn Outline.end(self) -> Point { @point_before(@segments.size) }

internal fn Segment.end(self) -> Point {
  match self {
    :line(end) | :curve(_, _, end) => end
  }
}

pub spec fn is_point(x: F64, y: F64) -> Bool { is_number(x) and is_number(y) }

fn point(x: F64, y: F64) -> Point {
  check_number("x", x)
  check_number("y", y)
  vec2(x, y)
}

fn check_arc(x: F64, y: F64, radius: F64, start: F64, sweep: F64) {
  _ = point(x, y)
  check_length("radius", radius)
  check_number("start", start)
  check_number("sweep", sweep)
}

internal fn Outline.bounds(self, transform: Transform) -> Bounds {
  claim every piece in @pieces() { result.holds(piece.1.bounds(piece.0, transform)) }

  // A clip is measured for each group that uses it, so this doesn't build the list of pieces.
  var bounds = Bounds.at(transform.apply(@start))
  for index, segment in @segments {
    bounds = bounds.union(segment.bounds(@point_before(index), transform))
  }

  if @is_closed {
    bounds = bounds.union(Segment.line(@start).bounds(@end(), transform))
  }

  bounds
}

// A transformed curve is the curve of its transformed points, so each axis can be solved alone.
internal fn Segment.bounds(self, from: Point, transform: Transform) -> Bounds {
  (first, last) = (transform.apply(from), transform.apply(@end()))
  match self {
    :line(_) => Bounds.at(first).union(Bounds.at(last))
    :curve(leave, arrive, _) => {
      (second, third) = (transform.apply(leave), transform.apply(arrive))
      (left, right) = cubic_range(first.x, second.x, third.x, last.x)
      (top, bottom) = cubic_range(first.y, second.y, third.y, last.y)
      Bounds { left, top, right, bottom }
    }
  }
}

// Returns the least and the greatest value of a cubic Bézier, which are at its ends or where its
// derivative, a t² + b t + c, is 0.
fn cubic_range(first: F64, second: F64, third: F64, last: F64) -> (F64, F64) {
  (c, middle) = (second - first, third - second)
  (a, b) = (c - 2 * middle + (last - third), 2 * (middle - c))

  // This form of the roots stays accurate when a is nearly 0. A root that doesn't exist comes out
  // as NaN or infinity, and so isn't between 0 and 1.
  q = -(b + (b * b - 4 * a * c).sqrt().copysign(b)) / 2
  var low = min(first, last), high = max(first, last)
  for t in [q / a, c / q] {
    if not 0 < t < 1 { continue }
    value = first + t * (3 * c + t * (1.5 * b + t * a))
    low = min(low, value)
    high = max(high, value)
  }

  (low, high)
}
