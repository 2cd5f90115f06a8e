// Asks for labels' boxes, without drawing them.

import drawing { Align, Anchor, Bounds, Label, Problem }
import ./support/samples { bad_labels }
import /test/support/building { black }

fn edges(label: Label) -> [F64; 4] {
  Bounds { left, top, right, bottom } = label.box()
  [left, top, right, bottom]
}

test "a box is aligned to its point, whatever the angle or the weight" {
  year = Label { ..black("2027", 100, 50), angle: each(0, -90), is_bold: each(false, true) }
  expect edges(year) == [100, 36, 132, 54]
  expect edges(Label { ..year, align: :end, anchor: :top }) == [68, 50, 100, 68]
  expect edges(Label { ..year, align: :center, anchor: :middle }) == [84, 41, 116, 59]
  expect edges(Label { ..year, anchor: :bottom }) == [100, 32, 132, 50]
}

test "a newline begins another line even at the end, and spaces count" {
  expect edges(Label { ..black("1 000\n25\n"), align: :end }) == [-37, -14, 0, 40]
  expect edges(black("")) == [0, -14, 0, 4]
  expect edges(black("  ")) == [0, -14, 10, 4]
  expect edges(Label { ..black("12", 3, 4), size: 0 }) == [3, 4, 3, 4]
}

type Key = digit | space | letter | accent | newline

test "a box is as wide as the widest line, and as tall as all of them" (
  keys: List<Key>,
  align: Align,
  anchor: Anchor,
) {
  text = keys.map(key => ["7", " ", "W", "é", "\n"][Int(key)]).join("")
  widths = text.split('\n').map(line => line.char_list().sum(c => black("{c}").box().right))
  (width, height) = (widths.max() else 0, 18 * F64(widths.size))
  left = 3 - width * [0, 0.5, 1][Int(align)]
  top = 4 - [14, 0, height / 2, height][Int(anchor)]
  expect edges(Label { ..black(text, 3, 4), align, anchor })
    == [left, top, left + width, top + height]
}

test "a bad character or number is refused" {
  for (label, wanted) in bad_labels() { expect label.box() fails problem and problem == wanted }
}

test "a refusal names the character by its number, since it may not show" {
  expect "{Problem.bad_character('\t', 3)}" == "character 3 of the label, U+0009, can't be drawn"
  expect "{Problem.bad_character('😀', 1)}" == "character 1 of the label, U+1F600, can't be drawn"
}
