// What sets a label's strokes apart from any other shape.

import ./attributes { attribute, text_attribute, transforms_attribute }
import ./setting { Setting }
import ./transform { Transform }
import ./undoing { undo }

// `sizing` takes the alphabet's grid to the label's size and angle. That's left to the label's own
// group, unless it's pinned.
pub data Lettering { text: Text, sizing: Transform, is_pinned: Bool }

// Returns what takes the grid to the document, given the product of all the groups.
pub fn Lettering.placed(self, groups: Transform) -> Transform {
  if @is_pinned { Transform { ..@sizing, e: groups.e, f: groups.f } } else { groups }
}

// The text is for screen readers, and no viewer draws it. A pinned label stays inside its groups,
// for their clips and fades, and so has to undo their transforms.
pub fn Lettering.attributes(self, setting: Setting) -> Text {
  pin = if @is_pinned { undo(setting.transforms(), @sizing) } else { [] }
  transforms_attribute("transform", pin)
    + attribute("role", "img")
    + text_attribute("aria-label", @text)
}
