// How a shape is painted.

import ./gradient { Gradient }
import ./numbers { Problem, check_between, check_length, is_fraction, is_length, largest }

// A color, written as 0xRRGGBB.
pub type Rgb = Int where 0 <= it <= 0xffffff

pub type Paint = color(Rgb) | gradient(Gradient)

// What isn't given isn't painted. An opacity is from 0 to 1.
pub data Style { fill: Paint? = none, fill_opacity: F64 = 1, stroke: Stroke? = none }

// The fields and their defaults are SVG's. `dashes` has the lengths of dashes and gaps in turn.
pub data Stroke {
  paint: Paint,
  width: F64 = 1,
  opacity: F64 = 1,
  cap: Cap = :butt,
  join: Join = :miter,
  miter_limit: F64 = 4,
  dashes: List<F64> = [],
}

pub type Cap = butt | round | square
pub type Join = miter | round | bevel

internal fn Style.check(self) fails Problem {
  check_between("fill_opacity", @fill_opacity, 0, 1)
  stroke = @stroke else return
  check_length("width", stroke.width)
  check_between("opacity", stroke.opacity, 0, 1)
  check_between("miter_limit", stroke.miter_limit, 1, largest)
  for length in stroke.dashes { check_length("dashes", length) }
}

internal fn Style.visible_fill(self) -> read Paint? {
  claim (result is not none) == @has_fill_ink()

  paint = try @fill
  if @fill_opacity > 0 and paint.is_visible() { paint } else { none }
}

internal fn Style.visible_stroke(self) -> read Stroke? {
  claim (result is not none) == @has_stroke_ink()

  stroke = try @stroke
  if stroke.width > 0 and stroke.opacity > 0 and stroke.paint.is_visible() { stroke } else { none }
}

internal fn Paint.is_visible(self) -> Bool {
  match self {
    :color(_) => true
    :gradient(gradient) => gradient.is_visible
  }
}

// The rest is for claims. It calls none of the code above, so that one slip can't change both.

pub spec fn Style.is_valid(self) -> Bool {
  is_fraction(@fill_opacity) and if @stroke is some(stroke) { stroke.is_valid() } else { true }
}

pub spec fn Stroke.is_valid(self) -> Bool {
  is_length(@width)
    and is_fraction(@opacity)
    and is_length(@miter_limit)
    and @miter_limit >= 1
    and every length in @dashes { is_length(length) }
}

pub spec fn Style.has_fill_ink(self) -> Bool {
  @fill is some(paint) and not paint.is_clear() and @fill_opacity > 0
}

pub spec fn Style.has_stroke_ink(self) -> Bool {
  @stroke is some(stroke)
    and not stroke.paint.is_clear()
    and stroke.opacity > 0
    and stroke.width > 0
}

// `Gradient.linear` and `Gradient.radial` claim what that field says of their stops.
pub spec fn Paint.is_clear(self) -> Bool { self is :gradient(gradient) and not gradient.is_visible }
