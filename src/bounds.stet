// Upright boxes, and the frame that's fitted around one.

import vectors { vec2 }
import ./numbers { Problem, is_in_range, largest }
import ./transform { Point, Transform }

pub data Bounds { left: F64, top: F64, right: F64, bottom: F64 }
  where left <= right and top <= bottom

pub type Axis = x | y

// An SVG view box.
pub data Frame { x: F64, y: F64, width: F64, height: F64 }

internal fn Frame.longer_side(self) -> F64 { max(@width, @height) }

pub spec fn Bounds.holds(self, inner: Bounds) -> Bool {
  @left <= inner.left and @top <= inner.top and inner.right <= @right and inner.bottom <= @bottom
}

pub spec fn Bounds.surrounds(self, x: F64, y: F64) -> Bool {
  @left < x < @right and @top < y < @bottom
}

pub spec fn Frame.holds(self, inner: Bounds) -> Bool {
  @x <= inner.left
    and @y <= inner.top
    and inner.right <= @x + @width
    and inner.bottom <= @y + @height
}

// Whether there's at least the margin on each side of the box.
pub spec fn Frame.clears(self, inner: Bounds, margin: F64) -> Bool {
  @x <= inner.left - margin
    and @y <= inner.top - margin
    and inner.right + margin <= @x + @width
    and inner.bottom + margin <= @y + @height
}

// Whether no side has more room beyond `held` than the margin and two steps of rounding. A step is
// one unit, or a hundredth of the size of `inner` and its margin if that's less. `blur` is for the
// rounding of the floats themselves.
pub spec fn Frame.fits(self, inner: Bounds, held: Bounds, margin: F64, blur: F64) -> Bool {
  (left, right) = (inner.left - margin, inner.right + margin)
  (top, bottom) = (inner.top - margin, inner.bottom + margin)
  step = rounding_step(max(right - left, bottom - top))
  span_fits(@x, @width, held.left - margin, held.right + margin, step, blur)
    and span_fits(@y, @height, held.top - margin, held.bottom + margin, step, blur)
}

pub spec fn span_fits(start: F64, length: F64, low: F64, high: F64, step: F64, blur: F64) -> Bool {
  low - start <= step + blur and start + length - high <= 2 * step + blur
}

pub spec fn rounding_step(size: F64) -> F64 {
  if 0 < size < 100 { size / 100 } else { 1 }
}

// How far it reaches from the origin, along either axis.
pub spec fn Bounds.reach(self) -> F64 { max(max(-@left, @right), max(-@top, @bottom)) }

// Whether `all` holds every box, and each of its edges touches one.
pub spec fn is_smallest_around(all: Bounds?, boxes: [Bounds]) -> Bool {
  outer = all else return boxes.size == 0
  every box in boxes { outer.holds(box) }
    and any box in boxes { box.left == outer.left }
    and any box in boxes { box.top == outer.top }
    and any box in boxes { box.right == outer.right }
    and any box in boxes { box.bottom == outer.bottom }
}

internal fn Bounds.at(point: Point) -> Bounds {
  Bounds { left: point.x, top: point.y, right: point.x, bottom: point.y }
}

// Returns the smallest box that holds both.
pub fn Bounds.union(self, other: Bounds) -> Bounds {
  claim result.holds(self) and result.holds(other)
  claim every outer: Bounds {
    if outer.holds(self) and outer.holds(other) { outer.holds(result) }
  }

  Bounds {
    left: min(@left, other.left),
    top: min(@top, other.top),
    right: max(@right, other.right),
    bottom: max(@bottom, other.bottom),
  }
}

// Returns the smallest box that holds them all, or none if there are none.
pub fn enclose(boxes: [Bounds]) -> Bounds? {
  claim every box in boxes { result is some(all) and all.holds(box) }
  claim is_smallest_around(result, boxes)

  var all = try boxes.first()
  for index, box in boxes {
    invariant is_smallest_around(all, boxes[..max(index, 1)])

    all = all.union(box)
  }

  all
}

// Returns the box that's inside both, or none if they at most touch. Unlike `Patch.overlap`, it
// makes no allowance for rounding.
internal fn Bounds.overlap(self, other: Bounds) -> Bounds? {
  // A page keeps all of a pinned label that its clips let through, and no more.
  claim every x: F64 {
    every y: F64 {
      (result is some(both) and both.surrounds(x, y))
        == (@surrounds(x, y) and other.surrounds(x, y))
    }
  }

  (left, right) = (max(@left, other.left), min(@right, other.right))
  (top, bottom) = (max(@top, other.top), min(@bottom, other.bottom))
  if left < right and top < bottom { Bounds { left, top, right, bottom } } else { none }
}

internal fn Bounds.corner_toward(self, way: Point) -> Point {
  vec2(if way.x > 0 { @right } else { @left }, if way.y > 0 { @bottom } else { @top })
}

internal fn Bounds.start(self, axis: Axis) -> F64 {
  if axis is :x { @left } else { @top }
}

internal fn Bounds.end(self, axis: Axis) -> F64 {
  if axis is :x { @right } else { @bottom }
}

internal fn Bounds.size(self) -> Point { vec2(@right - @left, @bottom - @top) }

internal fn Bounds.scaled(self, scale: F64) -> Bounds {
  require scale > 0

  Bounds { left: @left * scale, top: @top * scale, right: @right * scale, bottom: @bottom * scale }
}

// Adds each edge to its like.
internal fn Bounds.plus(self, other: Bounds) -> Bounds {
  Bounds {
    left: @left + other.left,
    top: @top + other.top,
    right: @right + other.right,
    bottom: @bottom + other.bottom,
  }
}

internal fn Bounds.moved(self, shift: Point) -> Bounds { @plus(Bounds.at(shift)) }

// Returns the box, widened about its middle wherever it's smaller than this.
internal fn Bounds.at_least(self, size: Point) -> Bounds {
  lack = (size - @size()).map(length => length.max_ignoring_nan(0))
  @grown(lack.x / 2, lack.y / 2)
}

internal fn Bounds.shorter_side(self) -> F64 { min(@right - @left, @bottom - @top) }

// Returns the box that an ellipse covers, once transformed, as its center sweeps over this one.
internal fn Bounds.swept(self, x_radius: F64, y_radius: F64, transform: Transform) -> Bounds {
  claim result.holds(self)

  @grown(
    (transform.a * x_radius).hypot(transform.c * y_radius),
    (transform.b * x_radius).hypot(transform.d * y_radius),
  )
}

fn Bounds.grown(self, x: F64, y: F64) -> Bounds {
  require x >= 0, y >= 0

  Bounds { left: @left - x, top: @top - y, right: @right + x, bottom: @bottom + y }
}

// Returns a frame with `margin` on each side of `held`, which is the bounds and any room for a
// viewer's rounding. Its edges are rounded outward, to whole units if the bounds and the margin are
// at least 100 across, so that it lines up with pixels, and otherwise to a hundredth of that or
// less.
pub fn frame_around(bounds: Bounds, held: Bounds, margin: F64) -> Frame fails Problem {
  require 0 <= margin <= largest
  proved require held.holds(bounds)

  claim if succeeds { result.holds(held) }
  claim if succeeds { result.clears(held, margin) }
  claim if held.reach() <= 1e9 and margin <= 1e9 {
    succeeds and result.fits(bounds, held, margin, 0.001) and result.width > 0 and result.height > 0
  }

  // The prover loses track of rounding in numbers much larger than those.
  tested claim if succeeds {
    result.fits(bounds, held, margin, (held.reach() + margin) * 1e-12 + 1e-19)
  }

  tested claim if succeeds { result.width > 0 and result.height > 0 }
  tested claim if held.reach() + margin <= 1.6e38 { succeeds }

  padded = held.grown(margin, margin)
  if not [padded.left, padded.top, padded.right, padded.bottom].all(edge => is_in_range(edge)) {
    fail :too_large
  }

  prove padded.holds(held)
  spec is_near = held.reach() <= 1e9 and margin <= 1e9
  prove if is_near { -2e9 <= padded.left and padded.right <= 2e9 }
  prove if is_near { -2e9 <= padded.top and padded.bottom <= 2e9 }

  snug = bounds.grown(margin, margin)
  size = max(snug.right - snug.left, snug.bottom - snug.top)
  steps = steps_per_unit(size)
  (x, width) = round_outward(padded.left, padded.right, steps)
  (y, height) = round_outward(padded.top, padded.bottom, steps)

  // The proof is much quicker one axis at a time.
  spec step = rounding_step(size)
  prove if is_near { span_fits(x, width, padded.left, padded.right, step, 0.001) } by {
    step_is_small(x, width, padded.left, padded.right, size, steps)
  }

  prove if is_near { span_fits(y, height, padded.top, padded.bottom, step, 0.001) } by {
    step_is_small(y, height, padded.top, padded.bottom, size, steps)
  }

  if width > largest or height > largest { fail :too_large }
  Frame { x, y, width, height }
}

fn steps_per_unit(size: F64) -> F64 {
  claim 1 <= result <= 1e21
  claim if size >= 1e-17 { size * result >= 100 }
  claim if 0 < size < 1e-17 { result >= 1e18 }

  var steps = 1.0
  for _ in 0..20 {
    if size == 0 or size * steps >= 100 { break }
    steps *= 10
  }

  steps
}

// Returns the start and the length of a span that covers low..high.
fn round_outward(low: F64, high: F64, steps: F64) -> (F64, F64) {
  require -largest <= low <= high <= largest, 1 <= steps <= 1e21

  claim result.0 <= low and high <= result.0 + result.1
  spec is_near = -2e9 <= low and high <= 2e9
  claim if is_near { result.1 > 0 }
  claim if is_near { result.1 <= 1e10 }
  claim if is_near { low - result.0 <= 1 / steps + 1e-4 }
  claim if is_near { result.0 + result.1 - high <= 2 / steps + 1e-4 }

  first = (low * steps).floor()
  count = max((high * steps).ceil() - first, 1)
  start = min(first / steps, low)

  // The sum can be rounded down, as 0.1 + 0.7 is. One more step is then enough, unless steps are
  // too small to count this far from 0.
  if high <= start + count / steps { return (start, count / steps) }
  prove if is_near { -3e9 <= start <= 3e9 }
  prove if is_near { 1 <= count <= 1e31 }
  prove if is_near { count / steps <= 1e10 }
  prove if is_near { start + (count + 1) / steps - high <= 2 / steps + 1e-4 } by {
    one_more_step(start, count, steps, high)
  }

  if high <= start + (count + 1) / steps { return (start, (count + 1) / steps) }
  (low, high - low + (high.abs() + low.abs()) * 1e-14 + 1e-30)
}

proof fn one_more_step(start: F64, count: F64, steps: F64, high: F64) {
  require -3e9 <= start <= 3e9, -2e9 <= high <= 2e9, 1 <= steps <= 1e21, 1 <= count <= 1e31
  require count / steps <= 1e10, start + count / steps < high

  claim start + (count + 1) / steps - high <= 2 / steps + 1e-4
}

proof fn step_is_small(start: F64, length: F64, low: F64, high: F64, size: F64, steps: F64) {
  require 0 <= size <= 1e39, 1 <= steps <= 1e21, size == 0 or size * steps >= 100 or steps >= 1e18

  claim if low - start <= 1 / steps + 1e-4 and start + length - high <= 2 / steps + 1e-4 {
    span_fits(start, length, low, high, rounding_step(size), 0.001)
  }

  prove 0 <= 1 / steps <= rounding_step(size) + 1e-9
  prove 2 / steps + 1e-4 <= 2 * rounding_step(size) + 0.001
}

pub proof fn clears_what_it_holds(frame: Frame, outer: Bounds, inner: Bounds, margin: F64) {
  require frame.clears(outer, margin), outer.holds(inner), 0 <= margin <= largest

  about frame.clears(outer, margin), outer.holds(inner)

  claim frame.clears(inner, margin)
}
