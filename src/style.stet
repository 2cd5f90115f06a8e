// How a shape is painted.

import ./gradient { Gradient }
import ./numbers { Problem, check_between, check_length, largest }

// A color, written as 0xRRGGBB.
pub type Rgb = Int where 0 <= it <= 0xffffff

pub type Paint = color(Rgb) | gradient(Gradient)

// What isn't given isn't painted. An opacity is from 0 to 1.
pub data Style { fill: Paint? = none, fill_opacity: F64 = 1, stroke: Stroke? = none }

// The fields and their defaults are SVG's. `dashes` has the lengths of dashes and gaps in turn.
pub data Stroke {
  paint: Paint,
  width: F64 = 1,
  opacity: F64 = 1,
  cap: Cap = :butt,
  join: Join = :miter,
  miter_limit: F64 = 4,
  dashes: List<F64> = [],
}

pub type Cap = butt | round | square
pub type Join = miter | round | bevel

internal fn Style.check(self) fails Problem {
  check_between("fill_opacity", @fill_opacity, 0, 1)
  stroke = @stroke else return
  check_length("width", stroke.width)
  check_between("opacity", stroke.opacity, 0, 1)
  check_between("miter_limit", stroke.miter_limit, 1, largest)
  for length in stroke.dashes { check_length("dashes", length) }
}

internal fn Style.visible_fill(self) -> read Paint? {
  paint = try @fill
  if @fill_opacity > 0 and paint.is_visible() { paint } else { none }
}

internal fn Style.visible_stroke(self) -> read Stroke? {
  stroke = try @stroke
  if stroke.width > 0 and stroke.opacity > 0 and stroke.paint.is_visible() { stroke } else { none }
}

fn Paint.is_visible(self) -> Bool {
  match self {
    :color(_) => true
    :gradient(gradient) => gradient.is_visible
  }
}
