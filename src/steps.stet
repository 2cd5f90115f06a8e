// What a drawing records.

import ./bounds { Bounds }
import ./numbers { Problem }
import ./shape { Shape }
import ./stroking { stroke_bounds }
import ./style { Style }
import ./transform { Transform }

// Steps are Frozen so that copying a drawing doesn't copy its shapes.
pub type Step = mark(Frozen<Mark>)

// A shape, and how it's painted.
pub data Mark { shape: Shape, style: Style }

pub fn Mark.check(self) fails Problem { @style.check() }

pub fn Mark.is_visible(self) -> Bool {
  not @shape.is_empty()
    and (@style.visible_fill() is not none or @style.visible_stroke() is not none)
}

pub fn Mark.bounds(self, transform: Transform) -> Bounds {
  stroke = @style.visible_stroke() else return @shape.bounds(transform)
  stroke_bounds(@shape, stroke, transform)
}
