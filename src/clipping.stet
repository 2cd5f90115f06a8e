// Tells boxes that overlap from boxes that only touch. Edges that meet are seldom worked out by the
// same sums, so our own rounding can leave them overlapping in their last digits.

import vectors { vec2 }
import ./bounds { Axis, Bounds }
import ./numbers { is_length }
import ./shape { Shape }
import ./transform { Point, Transform }

// An overlap of this share of the numbers that place it is taken for rounding.
const blur = 5e-13

// A box, along each axis.
pub data Patch { x: Span, y: Span }
pub data Span { start: Edge, end: Edge }

// `largest` is the largest coordinate or shift, as scaled, that goes into where it's at.
pub data Edge { at: F64, largest: F64 = 0 }

// Each number in the product of some groups is a sum, which may cancel, as in two turns that make a
// quarter. Our own rounding goes by the sum's largest term, however little is left of it. These are
// the sizes of those terms, along each axis of the drawing: for a unit of a shape's own x, for one
// of its y, and for the groups' shifts.
//
// `Lens.shift`, in slipping.stet, is for a viewer's rounding. It scales each shift by the product
// itself, so a sum that has cancelled adds nothing to it, and it goes by the groups as they're
// written, after folding.
pub data Terms { x: Point = vec2(1, 0), y: Point = vec2(0, 1), shift: Point = vec2(0, 0) }

// Returns the terms of a transform that's taken as it is.
pub fn Terms.of(transform: Transform) -> Terms {
  Transform { a, b, c, d, e, f } = transform
  Terms { x: vec2(a, b).abs(), y: vec2(c, d).abs(), shift: vec2(e, f).abs() }
}

// Returns the terms after one more group, given the product of those so far.
pub fn Terms.inside(self, group: Transform, product: Transform) -> Terms {
  // Through many turns, old terms could only be followed by a bound that grows without limit.
  gains = if group.is_slanted() { Terms.of(product) } else { self }
  Terms {
    x: gains.largest_along(vec2(group.a, group.b)),
    y: gains.largest_along(vec2(group.c, group.d)),
    shift: @largest_at(vec2(group.e, group.f)),
  }
}

// These two return the largest terms that go into a direction, and into where a point ends up.
fn Terms.largest_along(self, way: Point) -> Point { (@x * way.x).abs().max((@y * way.y).abs()) }

fn Terms.largest_at(self, point: Point) -> Point { @largest_along(point).max(@shift) }

// `box` is the shape's under `groups`, with any stroke, and `terms` are those of the groups.
pub fn Patch.of(box: Bounds, shape: Shape, groups: Transform, terms: Terms) -> Patch {
  claim result.has_edges_of(box)

  Patch {
    x: Span.of(box, :x, shape, vec2(groups.a, groups.c), terms),
    y: Span.of(box, :y, shape, vec2(groups.b, groups.d), terms),
  }
}

// `way` is the direction in the shape's own coordinates that leads along the axis.
fn Span.of(box: Bounds, axis: Axis, shape: Shape, way: Point, terms: Terms) -> Span {
  Span {
    start: Edge.of(box.start(axis), axis, terms.largest_at(shape.largest_toward(-way))),
    end: Edge.of(box.end(axis), axis, terms.largest_at(shape.largest_toward(way))),
  }
}

fn Edge.of(at: F64, axis: Axis, largest: Point) -> Edge {
  Edge { at, largest: max(at.abs(), if axis is :x { largest.x } else { largest.y }) }
}

// Returns one for which any overlap counts.
pub fn Patch.exact(box: Bounds) -> Patch {
  Patch {
    x: Span { start: Edge { at: box.left }, end: Edge { at: box.right } },
    y: Span { start: Edge { at: box.top }, end: Edge { at: box.bottom } },
  }
}

pub fn Patch.box(self) -> Bounds {
  claim if @x.start.at <= @x.end.at and @y.start.at <= @y.end.at { @has_edges_of(result) }

  Bounds.at(vec2(@x.start.at, @y.start.at)).union(Bounds.at(vec2(@x.end.at, @y.end.at)))
}

// Returns the part that's inside both, or none if they at most touch.
pub fn Patch.overlap(self, other: Patch) -> Patch? {
  claim (result is none) == (@x.overlap(other.x) is none or @y.overlap(other.y) is none)
  claim if result is some(both) {
    identical(@x.overlap(other.x), both.x) and identical(@y.overlap(other.y), both.y)
  }

  Patch { x: try @x.overlap(other.x), y: try @y.overlap(other.y) }
}

fn Span.overlap(self, other: Span) -> Span? {
  spec are_usual = @is_usual() and other.is_usual()

  // It has all that's inside both, and no more.
  claim if are_usual and result is some(both) {
    every at: F64 {
      both.surrounds(at) == (@surrounds(at) and other.surrounds(at))
    }
  }

  // Nothing that shows is cut off, and nothing that only touches is kept.
  claim if are_usual and (@holds(other) or other.holds(self)) { result is not none }
  claim if are_usual and (@reaches_into(other) or other.reaches_into(self)) { result is not none }
  claim if are_usual and (@only_touches(other) or other.only_touches(self)) { result is none }

  start = if @start.at > other.start.at { @start } else { other.start }
  end = if @end.at < other.end.at { @end } else { other.end }
  if not start.at < end.at { return none }

  // A speck that's mostly inside counts, however small it is.
  both = Span { start, end }
  if both.is_most_of(self) or both.is_most_of(other) or not start.meets(end) { both } else { none }
}

// Whether what it leaves of the whole, at each end, is no longer than it is.
fn Span.is_most_of(self, whole: Span) -> Bool {
  @start.at <= whole.start.at + @length() and whole.end.at - @length() <= @end.at
}

fn Span.length(self) -> F64 { @end.at - @start.at }

fn Edge.meets(self, other: Edge) -> Bool {
  max(other.at - @at, @at - other.at) <= max(other.largest, @largest) * blur
}

// Moves any edge that meets a pinned label's point onto it. The gap would otherwise grow with a
// page's scale, while the label didn't. `terms` are those of the label's groups.
pub fn Patch.snapped_to(self, point: Point, terms: Terms) -> Patch {
  Patch {
    x: @x.snapped_to(Edge { at: point.x, largest: terms.shift.x }),
    y: @y.snapped_to(Edge { at: point.y, largest: terms.shift.y }),
  }
}

fn Span.snapped_to(self, edge: Edge) -> Span {
  Span {
    start: if @start.meets(edge) { edge } else { @start },
    end: if @end.meets(edge) { edge } else { @end },
  }
}

// A box around all that some clips let through.
pub type Window = unclipped | within(Patch) | shut

pub fn Window.narrowed(self, clip: Patch) -> Window { :within(@cut(clip) else return :shut) }

// Returns the part of a box that shows.
pub fn Window.cut(self, patch: Patch) -> Patch? {
  match self {
    :unclipped => patch
    :within(opening) => opening.overlap(patch)
    :shut => none
  }
}

// The rest is for claims.

pub spec fn Patch.has_edges_of(self, box: Bounds) -> Bool {
  @x.start.at == box.left
    and @y.start.at == box.top
    and @x.end.at == box.right
    and @y.end.at == box.bottom
}

// Whether it has a length, and its numbers are of a size that SVG can hold.
spec fn Span.is_usual(self) -> Bool {
  -3.4e38 <= @start.at < @end.at <= 3.4e38 and is_length(@start.largest) and is_length(@end.largest)
}

spec fn Span.surrounds(self, at: F64) -> Bool { @start.at < at < @end.at }

spec fn Span.holds(self, inner: Span) -> Bool {
  @start.at <= inner.start.at and inner.end.at <= @end.at
}

// Whether it starts first and ends inside the other.
spec fn Span.enters(self, other: Span) -> Bool {
  @start.at < other.start.at < @end.at < other.end.at
}

// Whether that's by over half a trillionth of what places the two edges.
spec fn Span.reaches_into(self, other: Span) -> Bool {
  @enters(other) and @end.at - other.start.at > max(@end.largest, other.start.largest) * 5e-13
}

// Whether it ends before the other starts. Or else it enters it by no more than that, which is
// thousands of roundings, and by under half of each span.
spec fn Span.only_touches(self, other: Span) -> Bool {
  overlap = @end.at - other.start.at
  @end.at <= other.start.at
    or (@enters(other)
      and overlap <= max(@end.largest, other.start.largest) * 5e-13
      and @start.at + overlap < other.start.at
      and @end.at < other.end.at - overlap)
}
