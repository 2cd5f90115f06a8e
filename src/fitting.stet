// Fits a gradient to the shape that it paints, so that a viewer paints it as it was given.
// `remedy_for` says which shapes need that, and why. The rest measures a shape for it, and then
// rewrites the gradient.

import vectors { vec2 }
import ./bounds { Bounds }
import ./gradient { Gradient, Units }
import ./numbers { power_of_two_from, viewer_precision }
import ./setting { Setting }
import ./steps { Mark }
import ./stroking { stroke_bounds }
import ./style { Paint, Stroke }
import ./transform { Point, Transform }

// Each but the first is carried out by the function of the same name.
type Remedy = as_given | across(Bounds) | coarsened | throughout

// These two return a paint of the mark's as the document has to have it.
pub fn fill_paint(mark: Mark, paint: Paint, setting: Setting) -> Paint {
  :gradient(gradient) = paint else return paint
  :gradient(fitted(gradient, mark, none, setting))
}

pub fn stroke_paint(mark: Mark, stroke: Stroke, setting: Setting) -> Paint {
  :gradient(gradient) = stroke.paint else return stroke.paint
  :gradient(fitted(gradient, mark, stroke, setting))
}

// `pen` is none for a fill.
fn fitted(gradient: Gradient, mark: Mark, pen: read Stroke?, setting: Setting) -> Gradient {
  own = Footprint {
    box: mark.shape.box,
    transform: mark.placed(setting.transform),
    frame_size: setting.frame.longer_side(),
  }

  anchor = mark.shape.anchor()
  match remedy_for(gradient.units, mark, pen, own) {
    :as_given => gradient
    :across(box) => {
      written = Footprint { ..own, box }.drawable(pen?.width)
      gradient.across(written.box, written.coarseness(), anchor)
    }
    :coarsened => gradient.coarsened(own.coarseness())
    :throughout => match mark.lettering {
      // A viewer would lay it out on the alphabet's grid, so it's moved back from there.
      some(label) =>
        gradient.throughout(label.view_beside(setting), anchor, label.from_beside(setting))
      none => gradient.throughout(setting.view(), anchor)
    }
  }
}

// The first rule that applies decides.
fn remedy_for(units: Units, mark: Mark, pen: read Stroke?, own: Footprint) -> Remedy {
  // The drawing's units don't go by a shape's box, but a picture may span too many of them.
  if units is :drawing { return :throughout }

  // A viewer would go by the box of the pen's path. That's smaller than a label's ink, and has no
  // area on a level or upright line. Dashes are left out, since they're measured with room to
  // spare.
  if pen is some(stroke) and (mark.lettering is not none or own.is_level(stroke.width)) {
    return :across(stroke_bounds(mark.shape, Stroke { ..stroke, dashes: [] }, Transform {}))
  }

  // There's nothing to fill.
  if own.box.shorter_side() == 0 { return :as_given }

  // A viewer would find the wrong box, so it's given the right one.
  if is_mismeasured(own, pen is not none) { return :across(own.box) }

  // The viewer can find the box, so shapes can share the gradient. But if it's sideways, librsvg
  // counts such boxes across the whole picture, and may need larger ones.
  if own.is_sideways() { :coarsened } else { :as_given }
}

fn is_mismeasured(own: Footprint, is_stroke: Bool) -> Bool {
  // librsvg would find a box that's so thin that it refuses the whole document.
  if own.is_sideways_hair() or (is_stroke and own.may_be_flattened()) { return true }

  // A viewer paints nothing if it finds that the box has no area. But on a slant, librsvg measures
  // too large a box, and a shape has to look the same far from the origin as near it.
  is_slanted = own.transform.is_slanted()
  may_be_lost = own.is_lost_on_grid() or (own.is_lost_in_single_precision() and not is_slanted)
  if not own.starts_as_sliver() { return may_be_lost }

  // A fill that stays a sliver is left to the viewer (see README.md), but a stroke shows anyway.
  if own.ends_as_sliver() { return may_be_lost and is_stroke }

  // Too large a box would spoil a sliver that's stretched out.
  may_be_lost or is_slanted
}

// A box in a shape's own coordinates, with what takes it to the document and that document's longer
// side.
data Footprint { box: Bounds, transform: Transform, frame_size: F64 }

// A sliver is over this many times as long as it's thick.
const sliver_ratio = 1000.0

// A line is level if its pen is at least this many times as wide as it rises.
const level_ratio = 100.0

// librsvg measures a shape on a grid this fine in its own units, however it's scaled afterward, and
// then draws it on one this fine in pixels.
const grid = 1.0 / 256

// librsvg refuses a whole document if it has to paint a gradient whose box fits 32,768 times into a
// pixel, or on a slant 23,000 times. If the box is turned sideways, that goes for the whole picture
// in place of a pixel.
const most_boxes = 20_000.0

// A box that librsvg measures itself is rounded to its grid, and may come out half as thick.
const most_measured_boxes = 16_000.0

// A document has to open at its own size, and at any size from this many pixels up.
const icon_size = 16.0

fn Footprint.starts_as_sliver(self) -> Bool { is_sliver(@box.shorter_side(), @box.size()) }

fn Footprint.ends_as_sliver(self) -> Bool { is_sliver(@thickness(), @box.size().times(@lengths())) }

fn is_sliver(thickness: F64, sides: Point) -> Bool {
  thickness < sides.max_abs_component() / sliver_ratio
}

// Whether it's a level or upright line, under a pen of this width.
fn Footprint.is_level(self, width: F64) -> Bool {
  @box.shorter_side() <= width / level_ratio
    or (@is_lost_on_grid() and @starts_as_sliver() and @ends_as_sliver())
}

// These two say whether a viewer may find that the box has no area.
fn Footprint.is_lost_on_grid(self) -> Bool { @box.shorter_side() <= 2 * grid }

fn Footprint.is_lost_in_single_precision(self) -> Bool {
  may_vanish(@box.left, @box.right) or may_vanish(@box.top, @box.bottom)
}

fn may_vanish(low: F64, high: F64) -> Bool {
  high - low <= viewer_precision * max(low.abs(), high.abs())
}

// Whether librsvg may round it to a level or upright line of pixels. Turned back through a slight
// slant, that's a box of next to no thickness.
fn Footprint.may_be_flattened(self) -> Bool {
  Transform { a, b, c, d, .. } = @transform
  extent = min(vec2(a, c).abs().dot(@box.size()), vec2(b, d).abs().dot(@box.size()))
  @transform.is_slanted() and extent < 4 * grid * @largest_pixel()
}

fn Footprint.is_sideways(self) -> Bool {
  Transform { a, b, c, d, .. } = @transform
  b.abs() > a.abs() or c.abs() > d.abs()
}

// Whether it's a sliver that's turned sideways and too thin for that, even if a viewer measures it.
fn Footprint.is_sideways_hair(self) -> Bool {
  @is_sideways() and @ends_as_sliver() and @thickness() < @frame_size / most_measured_boxes
}

// Returns how many times larger than the box its gradient's units have to be, for librsvg to count
// few enough of them. That's a power of two, so that shapes can share the gradient. It's 1 for a
// sliver, whose length would be too coarse in such units, and which `drawable` widens instead.
fn Footprint.coarseness(self) -> F64 {
  if @ends_as_sliver() { return 1 }
  span = if @is_sideways() { @frame_size } else { @largest_pixel() }
  max(power_of_two_from(span / @thickness() / most_measured_boxes), 1)
}

// Widens the box about its middle, if it ends up too thin for librsvg.
fn Footprint.drawable(self, pen_width: F64?) -> Footprint {
  if @is_sideways_hair() { return @thickened(@frame_size / most_boxes) }

  // An upright speck is left to `coarseness`.
  if not (@transform.is_slanted() or @starts_as_sliver() or @ends_as_sliver()) { return self }
  least = @largest_pixel() / most_boxes
  width = pen_width else return @thickened(least)

  // A stroke is only painted once its pen is a twentieth of a pixel across, so less may do.
  @thickened(min(least, 20 * width * @lengths().max_abs_component() / most_boxes))
}

fn Footprint.thickened(self, thickness: F64) -> Footprint {
  Footprint { ..self, box: @box.at_least(vec2(thickness, thickness).over(@spacings())) }
}

fn Footprint.largest_pixel(self) -> F64 { @frame_size / @frame_size.clamp(1, icon_size) }

fn Footprint.thickness(self) -> F64 {
  gaps = @box.size().times(@spacings())
  min(gaps.x, gaps.y)
}

// How long a unit of the shape's own x ends up, and a unit of its y.
fn Footprint.lengths(self) -> Point {
  vec2(@transform.a.hypot(@transform.b), @transform.c.hypot(@transform.d))
}

// How far apart the sides of a unit square end up: its left and right, and its top and bottom.
fn Footprint.spacings(self) -> Point {
  area = @transform.determinant().abs()
  vec2(area / @lengths().y, area / @lengths().x)
}
