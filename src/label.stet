// Words and numbers, in the built-in letters.

import vectors { vec2 }
import ./bounds { Bounds }
import ./glyphs { glyph_of, has_glyph }
import ./layout { Align, Anchor, capital_height, lay_out }
import ./lettering { Lettering }
import ./numbers {
  Problem, check_between, check_length, check_number, is_fraction, is_length, is_number,
}
import ./shape { Shape }
import ./steps { Group, Mark }
import ./style { Paint, Stroke, Style }
import ./transform { Transform }

// These are on the alphabet's grid, which leaves room for a pen of up to 8.
const plain_pen = 4.0
const bold_pen = 6.0

// `size` is a capital's height, and `angle` turns the whole label about its point, `at`. If it's
// pinned, its groups move that point, but its size and angle are those in the finished document.
pub data Label {
  text: Text,
  at: (F64, F64),
  size: F64,
  paint: Paint,
  opacity: F64 = 1,
  is_bold: Bool = false,
  align: Align = :start,
  anchor: Anchor = :baseline,
  angle: F64 = 0,
  is_pinned: Bool = false,
}

// Returns a box that's as wide as the widest line, and as tall as all the lines. It ignores the
// angle.
pub fn Label.box(self) -> Bounds fails Problem {
  claim succeeds == @is_valid()

  check_label(self)
  layout = lay_out(@text.char_list(), @align, @anchor)
  Bounds {
    left: @at.0 + @scaled(layout.left),
    top: @at.1 + @scaled(layout.top),
    right: @at.0 + @scaled(layout.right),
    bottom: @at.1 + @scaled(layout.bottom),
  }
}

fn Label.scaled(self, units: Int) -> F64 { F64(units) * @size / F64(capital_height) }

pub fn check_label(label: Label) fails Problem {
  spec characters = label.text.char_list()

  claim succeeds == label.is_valid()
  claim if characters.find_where(each => not is_allowed(each)) is some(at) {
    fails :bad_character(character, position) and character == characters[at] and position == at + 1
  }

  for index, character in label.text.char_list() {
    if character != '\n' and not has_glyph(character) { fail :bad_character(character, index + 1) }
  }

  for number in [label.at.0, label.at.1] { check_number("at", number) }
  check_length("size", label.size)
  check_between("opacity", label.opacity, 0, 1)
  check_number("angle", label.angle)
}

pub fn draws_nothing(label: Label) -> Bool {
  claim result == not label.has_ink()

  label.opacity <= 0
    or not label.paint.is_visible()
    or label.text.char_list().all(character => character is ' ' | '\n')
    or label.sizing().is_flat()
}

// All the letters are one stroke, so that a translucent one is no darker where it crosses itself.
// They stay on the grid, in small whole numbers that a viewer reads exactly wherever the label is.
pub fn mark_of(label: Label) -> Mark {
  claim result.lettering is some(lettering)
    and lettering.text == label.text
    and lettering.is_pinned == label.is_pinned
  claim result.style.stroke is some(pen)
    and identical((pen.paint, pen.opacity), (label.paint, label.opacity))

  outlines = lay_out(label.text.char_list(), label.align, label.anchor).cells.flat_map(cell => {
    origin = vec2(F64(cell.left), F64(cell.baseline))
    glyph_of(cell.character).outlines.map(outline => outline.moved(origin))
  })

  stroke = Stroke {
    paint: label.paint,
    width: if label.is_bold { bold_pen } else { plain_pen },
    opacity: label.opacity,
    cap: :round,
    join: :round,
  }

  lettering = Frozen.of(Lettering {
    text: label.text,
    at: vec2(label.at.0, label.at.1),
    sizing: label.sizing(),
    is_pinned: label.is_pinned,
  })

  Mark { shape: Shape.path(outlines), style: Style { stroke }, lettering }
}

// Returns the group that takes the label's Mark from the grid to its place.
pub fn group_of(label: Label) -> Group {
  claim result.clip is none and result.opacity == 1

  sizing = if label.is_pinned { Transform {} } else { label.sizing() }
  Group { transform: Transform { ..sizing, e: label.at.0, f: label.at.1 } }
}

// Takes the grid to the label's size and angle.
fn Label.sizing(self) -> Transform { Transform.scale(@scaled(1)).then(Transform.rotate(@angle)) }

// The rest is for claims.

pub spec fn Label.has_ink(self) -> Bool {
  Transform { a, b, c, d, .. } = @sizing()
  not @opacity <= 0
    and not @paint.is_clear()
    and a * d != b * c
    and any character in @text.char_list() { character != ' ' and character != '\n' }
}

pub spec fn Label.is_valid(self) -> Bool {
  is_number(@at.0)
    and is_number(@at.1)
    and is_length(@size)
    and is_fraction(@opacity)
    and is_number(@angle)
    and every character in @text.char_list() { is_allowed(character) }
}

pub spec fn is_allowed(character: Char) -> Bool {
  Int(character) is 0x0a | 0x20..=0x7e | 0xc0..=0xff | 0xa3 | 0xb0..=0xb3 | 0xb5 | 0x20ac | 0x2212
}
