// Spells attributes. A caller's own text only gets into a document through `text_attribute`.

import ./numbers { written }
import ./style { Rgb }
import ./transform { Transform }

// Like the rest, it begins with a space, so that it can follow a tag or another attribute.
pub fn attribute(name: Str, value: Str) -> Text { " {name}=\"{value}\"" }

pub fn text_attribute(name: Str, text: Str) -> Text { attribute(name, escaped(text)) }

// A reader would take a plain newline for a space.
fn escaped(text: Str) -> Text {
  // No text can end its attribute, or begin a tag.
  claim every byte in result.bytes { byte != '"' and byte != '<' }

  var out = ""
  for character in text.chars {
    match character {
      '&' => out.add("&amp;")
      '<' => out.add("&lt;")
      '>' => out.add("&gt;")
      '"' => out.add("&quot;")
      '\n' => out.add("&#10;")
      else => out.push_char(character)
    }
  }

  out
}

pub fn number_attributes(attributes: [(Str, F64)]) -> Text {
  attributes.map(((name, number)) => attribute(name, written(number))).join("")
}

pub fn color(rgb: Rgb) -> Text { "#{rgb.hex(6)}" }

pub fn spaced(values: [F64]) -> Text { values.map(number => written(number)).join(" ") }

// The last one applies first. Returns nothing if none of them changes anything.
pub fn transforms_attribute(name: Str, transforms: [Transform]) -> Text {
  claim result.is_empty() == every each in transforms { each == Transform {} }

  var value = ""
  for each in transforms {
    if each == Transform {} { continue }
    if value.is_empty() { value = spelled(each) } else { value.add(" {spelled(each)}") }
  }

  if value.is_empty() { "" } else { attribute(name, value) }
}

fn spelled(transform: Transform) -> Text {
  Transform { a, b, c, d, e, f } = transform
  if transform == Transform.translate(e, f) { return "translate({spaced([e, f])})" }
  "matrix({spaced([a, b, c, d, e, f])})"
}
