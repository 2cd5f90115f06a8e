// Spells attributes. Nothing is escaped, since none of a caller's text ever gets into a document.

import ./numbers { written }
import ./style { Rgb }
import ./transform { Transform }

// Like the rest, it begins with a space, so that it can follow a tag or another attribute.
pub fn attribute(name: Str, value: Str) -> Text { " {name}=\"{value}\"" }

pub fn number_attributes(attributes: [(Str, F64)]) -> Text {
  attributes.map(((name, number)) => attribute(name, written(number))).join("")
}

pub fn color(rgb: Rgb) -> Text { "#{rgb.hex(6)}" }

pub fn spaced(values: [F64]) -> Text { values.map(number => written(number)).join(" ") }

// Returns nothing for a transform that changes nothing.
pub fn transform_attribute(name: Str, transform: Transform) -> Text {
  Transform { a, b, c, d, e, f } = transform
  if transform == Transform {} { return "" }
  if transform == Transform.translate(e, f) {
    return attribute(name, "translate({spaced([e, f])})")
  }

  attribute(name, "matrix({spaced([a, b, c, d, e, f])})")
}
