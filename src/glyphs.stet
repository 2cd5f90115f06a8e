// Which characters can be drawn, and the outlines of each.

import vectors { vec2 }
import ./alphabet { accented, letters }
import ./outline { Outline }
import ./transform { Point }

// It's even, so that a centered line is on the grid too.
pub type Width = Int where 0 < it <= 100 and it % 2 == 0

// The outlines are on the alphabet's grid, from the left end of the baseline, but y points down.
pub data Glyph { width: Width, outlines: List<Outline> }

const glyphs: Map<Char, Glyph> = all_glyphs()

pub fn has_glyph(character: Char) -> Bool {
  character is ' '..='~' | 'À'..='ÿ' | '°' | '±' | '²' | '³' | 'µ' | '£' | '€' | '−'
}

pub fn glyph_of(character: Char) -> read Glyph {
  glyphs.get(character) else panic("the alphabet has all that `has_glyph` accepts")
}

fn all_glyphs() -> Map<Char, Glyph> {
  var all = Map<Char, Glyph>()
  for (letter, width, strokes) in letters {
    all[letter] = Glyph { width, outlines: traced(strokes) }
  }

  for (marked, plain, strokes) in accented {
    for index, letter in marked.char_list() {
      Glyph { width, outlines } = all[plain.char_list()[index]]
      accent = traced(strokes).map(outline => outline.moved(vec2(F64(width / 2), 0)))
      all[letter] = Glyph { width, outlines: outlines + accent }
    }
  }

  all
}

fn traced(strokes: Str) -> List<Outline> {
  if strokes.is_empty() { return [] }
  strokes.split(';').map(stroke => outline_of(stroke) catch _ { panic("its numbers are small") })
}

fn outline_of(stroke: Str) -> Outline {
  var words = stroke.words().list().reversed()
  var from = next_point(edit words)
  if words.is_empty() { return dot(from) }

  var outline = Outline.from(from.x, from.y)
  while words.last() is some(word) {
    (kind, first) = (word[0], next_point(edit words))
    (leave, arrive, to) = match kind {
      'c' => (first, next_point(edit words), next_point(edit words))
      'h' => quarter_turn(from, vec2(first.x, from.y), first)
      'v' => quarter_turn(from, vec2(from.x, first.y), first)
      else => {
        outline = outline.line_to(first.x, first.y)
        from = first
        continue
      }
    }

    outline = outline.curve_to(leave.x, leave.y, arrive.x, arrive.y, to.x, to.y)
    from = to
  }

  outline
}

// The words are in reverse order.
fn next_point(edit words: List<Str>) -> Point {
  word = words.pop() else panic("a curve has three points")
  [x, y] = word.trim_chars(ascii_set("chv")).split(',').filter_map(number => number.to_int())
    else panic("a point is two whole numbers")
  vec2(F64(x), F64(-y))
}

// Its control points are rounded to the grid, which keeps a document short.
fn quarter_turn(from: Point, corner: Point, to: Point) -> (Point, Point, Point) {
  (from.mix(corner, 0.56).map(n => n.round()), to.mix(corner, 0.56).map(n => n.round()), to)
}

// It's a little wider than the pen, or it would fade away at small sizes.
fn dot(center: Point) -> Outline {
  (left, top, right, bottom) = (center.x - 1, center.y - 1, center.x + 1, center.y + 1)
  Outline.of_corners([vec2(left, top), vec2(right, top), vec2(right, bottom), vec2(left, bottom)])
}
