// Spells attributes. Nothing is escaped, since none of a caller's text ever gets into a document.

import ./numbers { written }

// Like the rest, it begins with a space, so that it can follow a tag or another attribute.
pub fn attribute(name: Str, value: Str) -> Text { " {name}=\"{value}\"" }

pub fn numbers(attributes: [(Str, F64)]) -> Text {
  attributes.map(((name, number)) => attribute(name, written(number))).join("")
}

pub fn spaced(values: [F64]) -> Text { values.map(number => written(number)).join(" ") }
