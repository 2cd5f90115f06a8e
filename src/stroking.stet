// Works out how far a stroke reaches. A stroke is drawn before it's transformed, so its tips and
// corners are found in the shape's own coordinates, and a round pen becomes an ellipse.

import vectors { vec2 }
import ./bounds { Bounds }
import ./numbers { largest, viewer_precision }
import ./outline { Outline, Segment }
import ./shape { Shape }
import ./style { Stroke }
import ./transform { Point, Transform }

// The two ends of a segment, and the unit vectors that it's heading along at each.
data Ends { from: Point, leaving: Point, to: Point, arriving: Point }

// How finely a viewer tells points apart.
type Sight = exact | single_precision | pixel_grid

// A miter that's within this factor of its limit is counted, since a viewer may round either way.
const miter_allowance = 1.001

// Cairo rounds points to 1/256 of a pixel, so it can miss a tiny curve or segment, and draw a miter
// or a cap in its place. If it misses one that's longer than this, the stroke is under four pixels
// wide.
fn speck_size(stroke: Stroke) -> F64 { stroke.width / 1000 }

// The result holds the shape's fill too.
pub fn stroke_bounds(shape: Shape, stroke: Stroke, transform: Transform) -> Bounds {
  claim result.holds(shape.bounds(transform))

  halo = dash_reach(stroke)
  path = shape.bounds(transform)
  outlines = shape.cornered_outlines() else {
    reach = max(stroke.width / 2, halo)
    smooth = path.swept(reach, reach, transform)
    collapsed = shape.collapsed_outline(speck_size(stroke)) else return smooth
    return smooth.union(outline_bounds(collapsed, stroke, transform))
  }

  var bounds = path.swept(halo, halo, transform)
  for outline in outlines {
    bounds = bounds.union(outline_bounds(outline, stroke, transform))
  }

  bounds
}

// Every dash has caps, so with dashes a cap can be anywhere along the path.
fn dash_reach(stroke: Stroke) -> F64 {
  if stroke.dashes.is_empty() { return 0 }
  match stroke.cap {
    :butt => 0
    :round => stroke.width / 2
    :square => stroke.width / 2.0.sqrt()
  }
}

fn outline_bounds(outline: Outline, stroke: Stroke, transform: Transform) -> Bounds {
  radius = stroke.width / 2
  pieces = outline.pieces()
  var bounds = Bounds.at(transform.apply(outline.start))
  for (from, segment) in pieces {
    if segment is :curve(..) {
      bounds = bounds.union(segment.bounds(from, transform).swept(radius, radius, transform))
    }
  }

  // One viewer gives a tiny segment its own joins, and another joins its neighbors directly, so
  // there's room for both.
  var measured: List<Ends>? = none
  for sight in Sight.all {
    ends = ends_seen(pieces, sight, stroke)
    if measured is some(earlier) and earlier == ends { continue }
    for (center, reach) in extremes(outline, ends, stroke, transform) {
      bounds = bounds.union(Bounds.at(transform.apply(center)).swept(reach, reach, transform))
    }

    measured = ends
  }

  bounds
}

fn ends_seen(pieces: [(Point, Segment)], sight: Sight, stroke: Stroke) -> List<Ends> {
  match sight {
    :exact => pieces.filter_map(((from, segment)) => ends_of(from, segment, 0))
    :single_precision => pieces.filter_map(((from, segment)) => {
      blur = viewer_precision * max(from.max_abs_component(), segment.end().max_abs_component())
      ends_of(from, segment, blur)
    })
    :pixel_grid => {
      // Each starts from the last one that was seen, since many specks in a row can go a long way.
      var seen = List<Ends>()
      for (_, segment) in pieces {
        from = seen.last()?.to else pieces[0].0
        seen.push(ends_of(from, segment, speck_size(stroke)) else continue)
      }

      seen
    }
  }
}

// Returns none if the segment is too short to have a direction.
fn ends_of(from: Point, segment: Segment, blur: F64) -> Ends? {
  to = segment.end()
  (second, third) = match segment {
    :line(_) => (to, from)
    :curve(leave, arrive, _) => (leave, arrive)
  }

  // A control point that's on an end has no say in the direction there.
  leaving = try [second - from, third - from, to - from].first_where(way => way.length() > blur)
  arriving = try [to - third, to - second, to - from].first_where(way => way.length() > blur)
  Ends { from, leaving: try leaving.normalize(), to, arriving: try arriving.normalize() }
}

// Returns discs, as a center and a radius, whose box is that of the stroke's straight parts, joins
// and caps. A sharp corner is a disc of radius 0.
fn extremes(
  outline: Outline,
  ends: [Ends],
  stroke: Stroke,
  transform: Transform,
) -> List<(Point, F64)> {
  first = ends.first() else return dot(outline.start, stroke, transform)
  var discs = List<(Point, F64)>()
  for index, each in ends {
    discs.append(across(each.from, each.leaving, stroke) + across(each.to, each.arriving, stroke))
    if index > 0 {
      discs.append(join(each.from, ends[index - 1].arriving, each.leaving, stroke, transform))
    }
  }

  last = ends[ends.size - 1]
  if outline.is_closed {
    return discs + join(first.from, last.arriving, first.leaving, stroke, transform)
  }

  discs + cap(first.from, -first.leaving, stroke) + cap(last.to, last.arriving, stroke)
}

// SVG draws an outline of no length as its two caps, pointing along the x axis. If that's slanted
// on the screen, librsvg rounds it to some other direction, which depends on the zoom.
fn dot(at: Point, stroke: Stroke, transform: Transform) -> List<(Point, F64)> {
  is_slanted = transform.a != 0 and transform.b != 0
  if stroke.cap is :square and is_slanted { return [(at, stroke.width / 2.0.sqrt())] }
  cap(at, vec2(1, 0), stroke) + cap(at, vec2(-1, 0), stroke)
}

// The stroke's two edges, where it passes a point.
fn across(at: Point, heading: Point, stroke: Stroke) -> List<(Point, F64)> {
  side = heading.perpendicular() * (stroke.width / 2)
  [(at + side, 0), (at - side, 0)]
}

fn cap(at: Point, outward: Point, stroke: Stroke) -> List<(Point, F64)> {
  match stroke.cap {
    :butt => []
    :round => [(at, stroke.width / 2)]
    :square => across(at + outward * (stroke.width / 2), outward, stroke)
  }
}

fn join(
  at: Point,
  arriving: Point,
  leaving: Point,
  stroke: Stroke,
  transform: Transform,
) -> List<(Point, F64)> {
  match stroke.join {
    :bevel => []
    :round => [(at, stroke.width / 2)]
    :miter => {
      if not may_be_mitered(arriving, leaving, stroke.miter_limit, transform) { return [] }
      sum = arriving + leaving
      tip = sum.perpendicular() * (stroke.width / sum.length_squared())
      [(if arriving.cross(leaving) > 0 { at - tip } else { at + tip }, 0)]
    }
  }
}

// Past its limit, a miter is drawn as a bevel. SVG says to judge that before the transform, but
// viewers that use Cairo judge it after, so under a stretch there has to be room for either.
fn may_be_mitered(arriving: Point, leaving: Point, limit: F64, transform: Transform) -> Bool {
  if miter_fits(arriving, leaving, limit) { return true }

  // A line that doubles back has no tip, however it's stretched.
  if not miter_fits(arriving, leaving, largest) { return false }
  stretch = transform.without_shift()
  stretch.apply(arriving).normalize() is some(seen_arriving)
    and stretch.apply(leaving).normalize() is some(seen_leaving)
    and miter_fits(seen_arriving, seen_leaving, limit)
}

// A miter is 2 / |arriving + leaving| stroke widths long.
fn miter_fits(arriving: Point, leaving: Point, limit: F64) -> Bool {
  (arriving + leaving).length() * limit * miter_allowance >= 2
}
