// What sets a label's strokes apart from any other shape.

import ./attributes { attribute, text_attribute }

pub data Lettering { text: Text }

// The text is for screen readers. No viewer draws it.
pub fn Lettering.attributes(self) -> Text {
  attribute("role", "img") + text_attribute("aria-label", @text)
}
