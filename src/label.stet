// Words and numbers, in the built-in letters.

import ./bounds { Bounds }
import ./glyphs { has_glyph }
import ./layout { Align, Anchor, capital_height, lay_out }
import ./numbers {
  Problem, check_between, check_length, check_number, is_fraction, is_length, is_number,
}
import ./style { Paint }

// `size` is a capital's height, and `angle` turns the whole label about its point, `at`.
pub data Label {
  text: Text,
  at: (F64, F64),
  size: F64,
  paint: Paint,
  opacity: F64 = 1,
  is_bold: Bool = false,
  align: Align = :start,
  anchor: Anchor = :baseline,
  angle: F64 = 0,
}

// Returns a box that's as wide as the widest line, and as tall as all the lines. It ignores the
// angle.
pub fn Label.box(self) -> Bounds fails Problem {
  claim succeeds == @is_valid()

  check_label(self)
  layout = lay_out(@text.char_list(), @align, @anchor)
  Bounds {
    left: @at.0 + @scaled(layout.left),
    top: @at.1 + @scaled(layout.top),
    right: @at.0 + @scaled(layout.right),
    bottom: @at.1 + @scaled(layout.bottom),
  }
}

fn Label.scaled(self, units: Int) -> F64 { F64(units) * @size / F64(capital_height) }

pub fn check_label(label: Label) fails Problem {
  spec characters = label.text.char_list()

  claim succeeds == label.is_valid()
  claim if characters.find_where(each => not is_allowed(each)) is some(at) {
    fails :bad_character(character, position) and character == characters[at] and position == at + 1
  }

  for index, character in label.text.char_list() {
    if character != '\n' and not has_glyph(character) { fail :bad_character(character, index + 1) }
  }

  for number in [label.at.0, label.at.1] { check_number("at", number) }
  check_length("size", label.size)
  check_between("opacity", label.opacity, 0, 1)
  check_number("angle", label.angle)
}

// The rest is for claims.

pub spec fn Label.is_valid(self) -> Bool {
  is_number(@at.0)
    and is_number(@at.1)
    and is_length(@size)
    and is_fraction(@opacity)
    and is_number(@angle)
    and every character in @text.char_list() { is_allowed(character) }
}

pub spec fn is_allowed(character: Char) -> Bool {
  Int(character) is 0x0a | 0x20..=0x7e | 0xc0..=0xff | 0xa3 | 0xb0..=0xb3 | 0xb5 | 0x20ac | 0x2212
}
