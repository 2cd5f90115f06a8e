// Puts a text's characters in lines, on the alphabet's grid. The label's point is at (0, 0).

import ./glyphs { Width, glyph_of }

// Whether each line starts at the point's x, is centered on it, or ends at it.
pub type Align = start | center | end

// What's level with the point: the first baseline, or the box's top, middle or bottom.
pub type Anchor = baseline | top | middle | bottom

pub const capital_height = 40
const line_height = 72
const ascent = 56

// The place of one character.
pub data Cell { character: Char, left: Int, width: Width, baseline: Int }

pub data Layout { cells: List<Cell>, left: Int, top: Int, right: Int, bottom: Int }

// A character, with the line that it's on and how far along that is.
data Slot { character: Char, line: Size, left: Int, width: Width }

pub fn lay_out(characters: [Char], align: Align, anchor: Anchor) -> Layout {
  // Every character has a cell, in reading order, and inside the box.
  claim result.cells.map(cell => cell.character) == characters.filter(each => each != '\n')
  claim every at in 1..result.cells.size { result.cells[at].follows(result.cells[at - 1]) }
  claim every cell in result.cells { result.holds(cell) }
  claim every cell in result.cells { cell.width == glyph_of(cell.character).width }
  claim result.bottom - result.top == 72 * (characters.count_of('\n') + 1)

  (slots, widths) = break_lines(characters)
  widest = widths.max() else panic("even an empty text has a line")
  height = widths.size * line_height
  top = match anchor {
    :baseline => -ascent
    :top => 0
    :middle => -height / 2
    :bottom => -height
  }

  cells = slots.map(slot => Cell {
    character: slot.character,
    left: align.start_of(widths[slot.line]) + slot.left,
    width: slot.width,
    baseline: top + slot.line * line_height + ascent,
  })

  left = align.start_of(widest)
  Layout { cells, left, top, right: left + widest, bottom: top + height }
}

// Also returns each line's width.
fn break_lines(characters: [Char]) -> (List<Slot>, List<Int>) {
  claim are_lines_of(result.0, result.1, characters)
  claim every slot in result.0 { slot.width == glyph_of(slot.character).width }

  var slots = List<Slot>(), widths: List<Int> = [0]
  for character in characters {
    invariant if slots.last() is some(last) and last.line == widths.size - 1 {
      widths[last.line] == last.left + last.width
    }

    if character == '\n' {
      widths.push(0)
      continue
    }

    (line, width) = (widths.size - 1, glyph_of(character).width)
    slots.push(Slot { character, line, left: widths[line], width })
    widths[line] += width
  }

  (slots, widths)
}

fn Align.start_of(self, width: Int) -> Int {
  match self {
    :start => 0
    :center => -width / 2
    :end => -width
  }
}

// The claims spell out the measures for themselves, so that they'd notice a slip in the constants.
pub spec fn Layout.holds(self, cell: Cell) -> Bool {
  @left <= cell.left
    and cell.left + cell.width <= @right
    and @top <= cell.baseline - 56
    and cell.baseline + 16 <= @bottom
}

// Whether it's just to the right of the other, or on a later line.
pub spec fn Cell.follows(self, before: Cell) -> Bool {
  (@baseline == before.baseline and @left == before.left + before.width)
    or @baseline >= before.baseline + 72
}

spec fn are_lines_of(slots: [Slot], widths: [Int], characters: [Char]) -> Bool {
  slots.map(slot => slot.character) == characters.filter(each => each != '\n')
    and widths.size == characters.count_of('\n') + 1
    and every width in widths { width >= 0 }
    and every slot in slots {
      slot.line < widths.size and 0 <= slot.left and slot.left + slot.width <= widths[slot.line]
    }
    and every at in 1..slots.size {
      (before, slot) = (slots[at - 1], slots[at])
      slot.line > before.line
        or (slot.line == before.line and slot.left == before.left + before.width)
    }
}
