// What sets a label's strokes apart from any other shape.

import ./attributes { attribute, text_attribute, transforms_attribute }
import ./setting { Setting }
import ./transform { Point, Transform }
import ./undoing { undo, undo_each }

// `sizing` takes the alphabet's grid to the label's size and angle. That's left to the label's own
// group, unless it's pinned.
pub data Lettering { text: Text, at: Point, sizing: Transform, is_pinned: Bool }

// Returns what takes the grid to the document, given the product of all the groups.
pub fn Lettering.placed(self, groups: Transform) -> Transform {
  if @is_pinned { Transform { ..@sizing, e: groups.e, f: groups.f } } else { groups }
}

// A pinned label stays inside its groups, for their clips and fades, and so has to undo their
// transforms.
fn Lettering.pin(self, setting: Setting) -> List<Transform> { undo(setting.transforms(), @sizing) }

// Returns what takes the coordinates of a shape beside the label to the grid, outermost first. The
// point is kept apart, so that a viewer rounds it just as it does in the label's group.
pub fn Lettering.from_beside(self, setting: Setting) -> List<Transform> {
  own = if @is_pinned { @pin(setting) } else { [@sizing] }
  undo_each(own) + [Transform.translate(-@at.x, -@at.y)]
}

// Returns the picture, as `Setting.view` does, in the coordinates of a shape beside the label.
pub fn Lettering.view_beside(self, setting: Setting) -> Transform {
  own = if @is_pinned { Transform {} } else { @sizing }
  setting.view().then(Transform { ..own, e: @at.x, f: @at.y })
}

// The text is for screen readers, and no viewer draws it.
pub fn Lettering.attributes(self, setting: Setting) -> Text {
  transforms_attribute("transform", if @is_pinned { @pin(setting) } else { [] })
    + attribute("role", "img")
    + text_attribute("aria-label", @text)
}
