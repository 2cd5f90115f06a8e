import ./transform { Transform }

fn drawable() -> List<Char> {
  List.filled_by(0x2300, code => Char.of(u32(code))).filter_map(c => c).filter(c => has_glyph(c))
}

test "the characters that are accepted are just those that have a glyph" {
  expect drawable() == glyphs.keys().sorted()
  expect drawable().size == 167
}

test "a digit is 0.8 of a capital's height wide, and a space 0.5" {
  for digit in "0123456789".chars { expect glyph_of(digit).width == 32 }
  expect glyph_of(' ').width == 20
}

test "the pen stays far enough inside each glyph's width and line" {
  for _, glyph in glyphs {
    for outline in glyph.outlines {
      box = outline.bounds(Transform {})
      expect 4 <= box.left and box.right <= F64(glyph.width - 4)
      expect -52 <= box.top and box.bottom <= 12
    }
  }
}

test "only the space has no strokes, and no two glyphs have the same" {
  for character, glyph in glyphs {
    expect glyph.outlines.is_empty() == (character == ' ')
    expect glyphs.count((_, other) => other.outlines == glyph.outlines) == 1
  }
}

test "an accented letter is its plain one, with the accent over its middle" {
  for index, letter in "ÀÁÂÃÄÅÇÈÉÊËÌÍÎÏÑÒÓÔÕÖÙÚÛÜÝàáâãäåçèéêëñòóôõöùúûüýÿ".char_list() {
    plain = glyph_of("AAAAAACEEEEIIIINOOOOOUUUUYaaaaaaceeeenooooouuuuyy".char_list()[index])
    expect glyph_of(letter).width == plain.width
    expect glyph_of(letter).outlines[..plain.outlines.size] == plain.outlines
  }

  expect glyph_of('ô').outlines[1] == Outline.from(9, -36).line_to(16, -44).line_to(23, -36)
}

test "strokes are read as lines, turns, curves and dots" {
  expect traced("1,2 3,4 h13,14 v23,24 c1,2 3,4 5,-6; 8,3") == [
    Outline.from(1, -2)
      .line_to(3, -4)
      .curve_to(9, -4, 13, -8, 13, -14)
      .curve_to(13, -20, 17, -24, 23, -24)
      .curve_to(1, -2, 3, -4, 5, 6),
    Outline.from(7, -4).line_to(9, -4).line_to(9, -2).line_to(7, -2).close(),
  ]
}
