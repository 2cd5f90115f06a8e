// Works out how far a stroke reaches. A stroke is drawn before it's transformed, so its tips and
// corners are found in the shape's own coordinates, and a round pen becomes an ellipse.

import vectors { vec2 }
import ./bounds { Bounds }
import ./numbers { largest, viewer_precision }
import ./outline { Outline, Segment }
import ./shape { Shape }
import ./style { Stroke }
import ./transform { Point, Transform }

// The two ends of a segment, and the unit vectors that it's heading along at each.
data Ends { from: Point, leaving: Point, to: Point, arriving: Point }

// A miter that's within this factor of its limit is counted, since a viewer may round either way.
const miter_allowance = 1.001

// The result holds the shape's fill too.
pub fn stroke_bounds(shape: Shape, stroke: Stroke, transform: Transform) -> Bounds {
  claim result.holds(shape.bounds(transform))

  halo = dash_reach(stroke)
  path = shape.bounds(transform)
  outlines = shape.cornered_outlines() else {
    reach = max(stroke.width / 2, halo)
    return path.swept(reach, reach, transform)
  }

  var bounds = path.swept(halo, halo, transform)
  for outline in outlines {
    bounds = bounds.union(outline_bounds(outline, stroke, transform))
  }

  bounds
}

// Every dash has caps, so with dashes a cap can be anywhere along the path.
fn dash_reach(stroke: Stroke) -> F64 {
  if stroke.dashes.is_empty() { return 0 }
  match stroke.cap {
    :butt => 0
    :round => stroke.width / 2
    :square => stroke.width / 2.0.sqrt()
  }
}

fn outline_bounds(outline: Outline, stroke: Stroke, transform: Transform) -> Bounds {
  radius = stroke.width / 2
  pieces = outline.pieces()
  var bounds = Bounds.at(transform.apply(outline.start))
  for (from, segment) in pieces {
    if segment is :curve(..) {
      bounds = bounds.union(segment.bounds(from, transform).swept(radius, radius, transform))
    }
  }

  // One viewer gives a tiny segment its own joins, and another joins its neighbors directly, so
  // there's room for both.
  for precision in [0, viewer_precision] {
    ends = pieces.filter_map(((from, segment)) => ends_of(from, segment, precision))
    for (center, reach) in extremes(outline, ends, stroke, transform) {
      bounds = bounds.union(Bounds.at(transform.apply(center)).swept(reach, reach, transform))
    }
  }

  bounds
}

// Returns none if the segment is too short to have a direction.
fn ends_of(from: Point, segment: Segment, precision: F64) -> Ends? {
  to = segment.end()
  (second, third) = match segment {
    :line(_) => (to, from)
    :curve(leave, arrive, _) => (leave, arrive)
  }

  // A control point that's on an end has no say in the direction there.
  blur = precision * max(from.max_abs_component(), to.max_abs_component())
  leaving = try [second - from, third - from, to - from].first_where(way => way.length() > blur)
  arriving = try [to - third, to - second, to - from].first_where(way => way.length() > blur)
  Ends { from, leaving: try leaving.normalize(), to, arriving: try arriving.normalize() }
}

// Returns discs, as a center and a radius, whose box is that of the stroke's straight parts, joins
// and caps. A sharp corner is a disc of radius 0.
fn extremes(
  outline: Outline,
  ends: [Ends],
  stroke: Stroke,
  transform: Transform,
) -> List<(Point, F64)> {
  first = ends.first() else {
    // SVG draws an outline of no length as its two caps, pointing along the x axis.
    return cap(outline.start, vec2(1, 0), stroke) + cap(outline.start, vec2(-1, 0), stroke)
  }

  var discs = List<(Point, F64)>()
  for index, each in ends {
    discs.append(across(each.from, each.leaving, stroke) + across(each.to, each.arriving, stroke))
    if index > 0 {
      discs.append(join(each.from, ends[index - 1].arriving, each.leaving, stroke, transform))
    }
  }

  last = ends[ends.size - 1]
  if outline.is_closed {
    return discs + join(first.from, last.arriving, first.leaving, stroke, transform)
  }

  discs + cap(first.from, -first.leaving, stroke) + cap(last.to, last.arriving, stroke)
}

// The stroke's two edges, where it passes a point.
fn across(at: Point, heading: Point, stroke: Stroke) -> List<(Point, F64)> {
  side = heading.perpendicular() * (stroke.width / 2)
  [(at + side, 0), (at - side, 0)]
}

fn cap(at: Point, outward: Point, stroke: Stroke) -> List<(Point, F64)> {
  match stroke.cap {
    :butt => []
    :round => [(at, stroke.width / 2)]
    :square => across(at + outward * (stroke.width / 2), outward, stroke)
  }
}

fn join(
  at: Point,
  arriving: Point,
  leaving: Point,
  stroke: Stroke,
  transform: Transform,
) -> List<(Point, F64)> {
  match stroke.join {
    :bevel => []
    :round => [(at, stroke.width / 2)]
    :miter => {
      if not may_be_mitered(arriving, leaving, stroke.miter_limit, transform) { return [] }
      sum = arriving + leaving
      tip = sum.perpendicular() * (stroke.width / sum.length_squared())
      [(if arriving.cross(leaving) > 0 { at - tip } else { at + tip }, 0)]
    }
  }
}

// Past its limit, a miter is drawn as a bevel. SVG says to judge that before the transform, but
// viewers that use Cairo judge it after, so under a stretch there has to be room for either.
fn may_be_mitered(arriving: Point, leaving: Point, limit: F64, transform: Transform) -> Bool {
  if miter_fits(arriving, leaving, limit) { return true }

  // A line that doubles back has no tip, however it's stretched.
  if not miter_fits(arriving, leaving, largest) { return false }
  stretch = Transform { ..transform, e: 0, f: 0 }
  stretch.apply(arriving).normalize() is some(seen_arriving)
    and stretch.apply(leaving).normalize() is some(seen_leaving)
    and miter_fits(seen_arriving, seen_leaving, limit)
}

// A miter is 2 / |arriving + leaving| stroke widths long.
fn miter_fits(arriving: Point, leaving: Point, limit: F64) -> Bool {
  (arriving + leaving).length() * limit * miter_allowance >= 2
}
