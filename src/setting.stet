// Where a shape ends up in its document, which decides how its gradient has to be written, and
// what a pinned label has to undo.

import vectors { vec2 }
import ./bounds { Bounds, Frame }
import ./numbers { power_of_two_from }
import ./transform { Point, Transform }

// `transform` is the product of the shape's groups, and `frame` is the document's view box.
pub data Setting { transform: Transform = Transform {}, frame: Frame, nest: Frozen<Nest>? = none }

// The innermost group's own transform, and the groups around that.
pub data Nest { transform: Transform, outer: Frozen<Nest>? }

// librsvg refuses a whole document if it has to paint a gradient whose box fits 32,768 times into a
// pixel, or on a slant 23,000 times. If the box is turned sideways, that goes for the whole picture
// in place of a pixel.
const most_boxes = 20_000.0

// A box that librsvg measures itself is rounded to its grid, and may come out half as thick.
const most_measured_boxes = 16_000.0

// A document has to open at its own size, and at any size from this many pixels up.
const icon_size = 16.0

pub fn Setting.inside(self, transform: Transform) -> Setting {
  nest = Frozen.of(Nest { transform, outer: @nest })
  Setting { ..self, transform: transform.then(@transform), nest }
}

// Returns each group's own transform, outermost first.
pub fn Setting.transforms(self) -> List<Transform> {
  var found = List<Transform>(), rest = @nest
  while rest is some(nest) {
    found.push(nest.transform)
    rest = nest.outer
  }

  found.reversed()
}

// Returns what takes the square from -1 to 1 to the picture, in the shape's own coordinates. The
// picture is taken to be square, since a viewer may show more than the frame.
pub fn Setting.view(self) -> Transform {
  Frame { x, y, width, height } = @frame
  Transform.scale(@frame.longer_side() / 2)
    .then(Transform.translate(x + width / 2, y + height / 2))
    .then(@transform.inverse())
}

// Whether the box ends up over 1,000 times as long as it's thick.
pub fn Setting.leaves_sliver(self, box: Bounds) -> Bool {
  @thickness(box) < box.size().times(@lengths()).max_abs_component() / 1000
}

// Whether librsvg may round the box to a level or upright line of pixels, on its grid of 1/256 of
// one. Turned back through a slight slant, that's a box of next to no thickness.
pub fn Setting.may_flatten(self, box: Bounds) -> Bool {
  Transform { a, b, c, d, .. } = @transform
  extent = min(vec2(a, c).abs().dot(box.size()), vec2(b, d).abs().dot(box.size()))
  @transform.is_slanted() and extent < @largest_pixel() / 64
}

pub fn Setting.is_sideways(self) -> Bool {
  Transform { a, b, c, d, .. } = @transform
  b.abs() > a.abs() or c.abs() > d.abs()
}

// Whether it's a sliver that's turned sideways and too thin for that, even if a viewer measures it.
pub fn Setting.leaves_sideways_hair(self, box: Bounds) -> Bool {
  @is_sideways()
    and @leaves_sliver(box)
    and @thickness(box) < @frame.longer_side() / most_measured_boxes
}

// Returns how many times larger than the box its gradient's units have to be, for librsvg to count
// few enough of them. That's a power of two, so that shapes can share the gradient. It's 1 for a
// sliver, whose length would be too coarse in such units, and which `drawable` widens instead.
pub fn Setting.step_for(self, box: Bounds) -> F64 {
  if @leaves_sliver(box) { return 1 }
  span = if @is_sideways() { @frame.longer_side() } else { @largest_pixel() }
  max(power_of_two_from(span / @thickness(box) / most_measured_boxes), 1)
}

// Returns the box, widened about its middle if it ends up too thin for librsvg. A stroke gives its
// width as `pen`.
pub fn Setting.drawable(self, box: Bounds, pen: F64?) -> Bounds {
  if @leaves_sideways_hair(box) { return @thickened(box, @frame.longer_side() / most_boxes) }

  // An upright speck is left to `step_for`.
  if not (@transform.is_slanted() or box.is_sliver() or @leaves_sliver(box)) { return box }
  least = @largest_pixel() / most_boxes
  width = pen else return @thickened(box, least)

  // A stroke is only painted once its pen is a twentieth of a pixel across, so less may do.
  @thickened(box, min(least, 20 * width * @lengths().max_abs_component() / most_boxes))
}

fn Setting.largest_pixel(self) -> F64 {
  @frame.longer_side() / @frame.longer_side().clamp(1, icon_size)
}

fn Setting.thickened(self, box: Bounds, thickness: F64) -> Bounds {
  box.at_least(vec2(thickness, thickness).over(@spacings()))
}

fn Setting.thickness(self, box: Bounds) -> F64 {
  across = box.size().times(@spacings())
  min(across.x, across.y)
}

// How long a unit of the shape's own x ends up, and a unit of its y.
fn Setting.lengths(self) -> Point {
  vec2(@transform.a.hypot(@transform.b), @transform.c.hypot(@transform.d))
}

// How far apart the sides of a unit square end up: its left and right, and its top and bottom.
fn Setting.spacings(self) -> Point {
  area = @transform.determinant().abs()
  vec2(area / @lengths().y, area / @lengths().x)
}
