// Fits a gradient to the shape that it paints, so that a viewer paints it as it was given.
// `remedy_for` says which shapes need that, and why. The remedies come after it, and last the
// measures of a shape that it goes by.

import vectors { vec2 }
import ./bounds { Bounds }
import ./gradient { Course, Gradient, Units }
import ./numbers { power_of_two_from, viewer_precision }
import ./setting { Setting }
import ./steps { Mark }
import ./stroking { stroke_bounds }
import ./style { Paint, Stroke }
import ./transform { Point, Transform, can_be_held, rounding_of }

// Each but the first is carried out by the function of the same name.
type Remedy = as_given | across(Bounds) | coarsened | throughout

// These two return a paint of the mark's as the document has to have it.
pub fn fill_paint(mark: Mark, paint: Paint, setting: Setting) -> Paint {
  :gradient(gradient) = paint else return paint
  :gradient(fitted(gradient, mark, none, setting))
}

pub fn stroke_paint(mark: Mark, stroke: Stroke, setting: Setting) -> Paint {
  :gradient(gradient) = stroke.paint else return stroke.paint
  :gradient(fitted(gradient, mark, stroke, setting))
}

// `pen` is none for a fill.
fn fitted(gradient: Gradient, mark: Mark, pen: read Stroke?, setting: Setting) -> Gradient {
  // A label's gradient in the drawing's units is always given moves.
  claim if mark.lettering is not none and gradient.units is :drawing {
    last throughout(_, _, _, moves) returned moved and moves.size > 0 and identical(result, moved)
  }

  own = Footprint {
    box: mark.shape.box,
    transform: mark.placed(setting.transform),
    frame_size: setting.frame.longer_side(),
  }

  anchor = mark.shape.anchor()
  match remedy_for(gradient.units, mark, pen, own) {
    :as_given => gradient
    :across(box) => {
      written = Footprint { ..own, box }.drawable(pen?.width)
      across(gradient, written.box, written.coarseness(), anchor)
    }
    :coarsened => coarsened(gradient, own.coarseness())
    :throughout => match mark.lettering {
      // A viewer would lay it out on the alphabet's grid, so it's moved back from there.
      some(label) =>
        throughout(gradient, label.view_beside(setting), anchor, label.from_beside(setting))
      none => throughout(gradient, setting.view(), anchor)
    }
  }
}

// The first rule that applies decides.
fn remedy_for(units: Units, mark: Mark, pen: read Stroke?, own: Footprint) -> Remedy {
  // The drawing's units don't go by a shape's box, but a picture may span too many of them.
  if units is :drawing { return :throughout }

  // A viewer would go by the box of the pen's path. That's smaller than a label's ink, and has no
  // area on a level or upright line. Dashes are left out, since they're measured with room to
  // spare.
  if pen is some(stroke) and (mark.lettering is not none or own.is_level(stroke.width)) {
    return :across(stroke_bounds(mark.shape, Stroke { ..stroke, dashes: [] }, Transform {}))
  }

  // There's nothing to fill.
  if own.box.shorter_side() == 0 { return :as_given }

  // A viewer would find the wrong box, so it's given the right one.
  if is_mismeasured(own, pen is not none) { return :across(own.box) }

  // The viewer can find the box, so shapes can share the gradient. But if it's sideways, librsvg
  // counts such boxes across the whole picture, and may need larger ones.
  if own.is_sideways() { :coarsened } else { :as_given }
}

fn is_mismeasured(own: Footprint, is_stroke: Bool) -> Bool {
  // librsvg would find a box that's so thin that it refuses the whole document.
  if own.is_sideways_hair() or (is_stroke and own.may_be_flattened()) { return true }

  // A viewer paints nothing if it finds that the box has no area. But on a slant, librsvg measures
  // too large a box, and a shape has to look the same far from the origin as near it.
  is_slanted = own.transform.is_slanted()
  may_be_lost = own.is_lost_on_grid() or (own.is_lost_in_single_precision() and not is_slanted)
  if not own.starts_as_sliver() { return may_be_lost }

  // A fill that stays a sliver is left to the viewer (see README.md), but a stroke shows anyway.
  if own.ends_as_sliver() { return may_be_lost and is_stroke }

  // Too large a box would spoil a sliver that's stretched out.
  may_be_lost or is_slanted
}

// Far from the origin, a viewer's rounding may slide a gradient along its shape, by no more than
// its box's side divided by this.
const box_to_slide = 500.0

// The same for one in the drawing's units, and its own length or radius. It may slide further,
// since following each shape's rounding takes a definition for each.
const course_to_slide = 100.0

// librsvg paints nothing past 32,767 of a gradient's units from its origin, and counts in steps of
// 1/65,536 of one. So a picture is kept within `farthest` of them, and a course at least
// `shortest`.
const farthest = 10_000.0
const shortest = 1.0 / 16_384

// Returns a gradient that runs across this box, and not the shape's. It's written in units that are
// `coarseness` times the box's sides. `anchor` is the shape's.
fn across(gradient: Gradient, box: Bounds, coarseness: F64, anchor: Point) -> Gradient {
  claim if gradient.units is :drawing { identical(result, gradient) }
  claim identical(result, gradient) or result.refers_to(gradient)

  fit = Transform { a: box.right - box.left, d: box.bottom - box.top, e: box.left, f: box.top }
  if gradient.units is :drawing or fit.is_flat() { return gradient }
  gauge = fit.inverse().then(Transform.scale(box_to_slide))
  place = anchored(fit, anchor, gauge) + [Transform.scale(coarseness)]
  gradient.rewritten(gradient.course.in_units_of(coarseness), :drawing, place)
}

// Returns a gradient that looks the same, but is written in units that are `coarseness` times its
// shape's sides.
fn coarsened(gradient: Gradient, coarseness: F64) -> Gradient {
  claim identical(result, gradient) or result.refers_to(gradient)

  if gradient.units is :drawing or coarseness == 1 { return gradient }
  gradient.rewritten(gradient.course.in_units_of(coarseness), :shape, [Transform.scale(coarseness)])
}

// Returns a gradient in the drawing's units that can be painted anywhere in a `Setting.view`, and
// is moved by these transforms, outermost first. If the view spans too many of the drawing's units,
// it's written in units of its own, and looks the same.
fn throughout(
  gradient: Gradient,
  view: Transform,
  anchor: Point,
  moves: [Transform] = [],
) -> Gradient {
  claim identical(result, gradient) or result.refers_to(gradient)

  // One that's given moves is rewritten with those first, unless SVG can't hold a transform.
  claim if moves.size > 0 {
    last Gradient.rewritten(_, _, _, transforms) returned moved
      and identical(result, moved)
      and transforms.size >= moves.size
      and identical(transforms[..moves.size], moves)
  }

  claim if moves.size > 0 and can_be_held(moves) {
    result.refers_to(gradient) or (last in_own_units returned own and not can_be_held(own.1))
  }

  course = gradient.course.value
  if units_counted(view) <= farthest or course is :nowhere {
    return if moves.is_empty() { gradient } else { gradient.rewritten(course, :drawing, moves) }
  }

  (own_course, place) = in_own_units(course, view, anchor)
  gradient.rewritten(own_course, :drawing, moves + place)
}

// Returns the course in units of which the view spans few enough, and what takes those to the
// drawing's, outermost first.
fn in_own_units(course: Course, view: Transform, anchor: Point) -> (Course, List<Transform>) {
  // Powers of two let shapes share a definition. Across a line, colors don't change, so one unit is
  // enough for the whole view.
  axes = course.axes()
  seen = view.then(axes.inverse())
  is_round = course is :circle(..)
  along = unit_for(if is_round { units_counted(seen) } else { seen.reach().x })
  aside = if is_round { along } else { power_of_two_from(seen.reach().y) }

  gauge = axes.inverse()
    .then(Transform.scale(course_to_slide, if is_round { course_to_slide } else { 0 }))
  place = anchored(Transform.scale(along, aside).then(axes), anchor, gauge)
  (course.from_origin(max(1 / along, shortest)), place)
}

// How far from the origin librsvg may count, to paint a view. It can mix up the axes, and go as
// many of the view's longer sides along one as the origin is sides away along the other.
fn units_counted(view: Transform) -> F64 {
  sides = view.without_shift().reach()
  view.reach().over(sides).max_abs_component() * sides.max_abs_component()
}

// Returns how many courses long a unit has to be, for a view that reaches this many. A course is
// never longer than `farthest` units either.
fn unit_for(courses: F64) -> F64 { power_of_two_from(max(courses, 1) / farthest) }

// Returns transforms, outermost first, that do what `place` does. A viewer's rounding moves them as
// it does a shape with this anchor, or nearly so: `gauge` takes the largest slide that's allowed
// to 1.
fn anchored(place: Transform, anchor: Point, gauge: Transform) -> List<Transform> {
  origin = vec2(place.e, place.f)
  if is_slight(rounding_of(origin) - rounding_of(anchor), gauge) { return [place] }

  // The anchor's own digits round just as the shape's do, but other shapes can't share them.
  start = if is_slight(rounding_of(anchor), gauge) { origin + rounding_of(origin) } else { anchor }
  rest = origin - start
  [Transform.translate(start.x, start.y), Transform { ..place, e: rest.x, f: rest.y }]
}

fn is_slight(slide: Point, gauge: Transform) -> Bool {
  gauge.without_shift().apply(slide).max_abs_component() <= 1
}

// A box in a shape's own coordinates, with what takes it to the document and that document's longer
// side.
data Footprint { box: Bounds, transform: Transform, frame_size: F64 }

// A sliver is over this many times as long as it's thick.
const sliver_ratio = 1000.0

// A line is level if its pen is at least this many times as wide as it rises.
const level_ratio = 100.0

// librsvg measures a shape on a grid this fine in its own units, however it's scaled afterward, and
// then draws it on one this fine in pixels.
const grid = 1.0 / 256

// librsvg refuses a whole document if it has to paint a gradient whose box fits 32,768 times into a
// pixel, or on a slant 23,000 times. If the box is turned sideways, that goes for the whole picture
// in place of a pixel.
const most_boxes = 20_000.0

// A box that librsvg measures itself is rounded to its grid, and may come out half as thick.
const most_measured_boxes = 16_000.0

// A document has to open at its own size, and at any size from this many pixels up.
const icon_size = 16.0

fn Footprint.starts_as_sliver(self) -> Bool { is_sliver(@box.shorter_side(), @box.size()) }

fn Footprint.ends_as_sliver(self) -> Bool { is_sliver(@thickness(), @box.size().times(@lengths())) }

fn is_sliver(thickness: F64, sides: Point) -> Bool {
  thickness < sides.max_abs_component() / sliver_ratio
}

// Whether it's a level or upright line, under a pen of this width.
fn Footprint.is_level(self, width: F64) -> Bool {
  @box.shorter_side() <= width / level_ratio
    or (@is_lost_on_grid() and @starts_as_sliver() and @ends_as_sliver())
}

// These two say whether a viewer may find that the box has no area.
fn Footprint.is_lost_on_grid(self) -> Bool { @box.shorter_side() <= 2 * grid }

fn Footprint.is_lost_in_single_precision(self) -> Bool {
  may_vanish(@box.left, @box.right) or may_vanish(@box.top, @box.bottom)
}

fn may_vanish(low: F64, high: F64) -> Bool {
  high - low <= viewer_precision * max(low.abs(), high.abs())
}

// Whether librsvg may round it to a level or upright line of pixels. Turned back through a slight
// slant, that's a box of next to no thickness.
fn Footprint.may_be_flattened(self) -> Bool {
  Transform { a, b, c, d, .. } = @transform
  extent = min(vec2(a, c).abs().dot(@box.size()), vec2(b, d).abs().dot(@box.size()))
  @transform.is_slanted() and extent < 4 * grid * @largest_pixel()
}

fn Footprint.is_sideways(self) -> Bool {
  Transform { a, b, c, d, .. } = @transform
  b.abs() > a.abs() or c.abs() > d.abs()
}

// Whether it's a sliver that's turned sideways and too thin for that, even if a viewer measures it.
fn Footprint.is_sideways_hair(self) -> Bool {
  @is_sideways() and @ends_as_sliver() and @thickness() < @frame_size / most_measured_boxes
}

// Returns how many times larger than the box its gradient's units have to be, for librsvg to count
// few enough of them. That's a power of two, so that shapes can share the gradient. It's 1 for a
// sliver, whose length would be too coarse in such units, and which `drawable` widens instead.
fn Footprint.coarseness(self) -> F64 {
  if @ends_as_sliver() { return 1 }
  span = if @is_sideways() { @frame_size } else { @largest_pixel() }
  max(power_of_two_from(span / @thickness() / most_measured_boxes), 1)
}

// Widens the box about its middle, if it ends up too thin for librsvg.
fn Footprint.drawable(self, pen_width: F64?) -> Footprint {
  if @is_sideways_hair() { return @thickened(@frame_size / most_boxes) }

  // An upright speck is left to `coarseness`.
  if not (@transform.is_slanted() or @starts_as_sliver() or @ends_as_sliver()) { return self }
  least = @largest_pixel() / most_boxes
  width = pen_width else return @thickened(least)

  // A stroke is only painted once its pen is a twentieth of a pixel across, so less may do.
  @thickened(min(least, 20 * width * @lengths().max_abs_component() / most_boxes))
}

fn Footprint.thickened(self, thickness: F64) -> Footprint {
  Footprint { ..self, box: @box.at_least(vec2(thickness, thickness).over(@spacings())) }
}

fn Footprint.largest_pixel(self) -> F64 { @frame_size / @frame_size.clamp(1, icon_size) }

fn Footprint.thickness(self) -> F64 {
  gaps = @box.size().times(@spacings())
  min(gaps.x, gaps.y)
}

// How long a unit of the shape's own x ends up, and a unit of its y.
fn Footprint.lengths(self) -> Point {
  vec2(@transform.a.hypot(@transform.b), @transform.c.hypot(@transform.d))
}

// How far apart the sides of a unit square end up: its left and right, and its top and bottom.
fn Footprint.spacings(self) -> Point {
  area = @transform.determinant().abs()
  vec2(area / @lengths().y, area / @lengths().x)
}
