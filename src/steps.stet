// What a drawing records.

import ./numbers { Problem }
import ./shape { Shape }
import ./style { Style }

// Steps are Frozen so that copying a drawing doesn't copy its shapes.
pub type Step = mark(Frozen<Mark>)

// A shape, and how it's painted.
pub data Mark { shape: Shape, style: Style }

pub fn Mark.check(self) fails Problem { @style.check() }

pub fn Mark.is_visible(self) -> Bool { not @shape.is_empty() and @style.visible_fill() is not none }
