// How a shape is painted.

import ./numbers { Problem, check_between }

// A color, written as 0xRRGGBB.
pub type Rgb = Int where 0 <= it <= 0xffffff

pub type Paint = color(Rgb)

// What isn't given isn't painted. An opacity is from 0 to 1.
pub data Style { fill: Paint? = none, fill_opacity: F64 = 1 }

internal fn Style.check(self) fails Problem { check_between("fill_opacity", @fill_opacity, 0, 1) }

internal fn Style.visible_fill(self) -> read Paint? {
  if @fill_opacity > 0 { try @fill } else { none }
}
