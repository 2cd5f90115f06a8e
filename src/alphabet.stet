// The built-in letters, as the paths of a round pen.
//
// They're on a grid of 40 units to a capital's height, with y pointing up from the baseline. The
// pen runs along 2 for the baseline, 26 for the top of an x, 38 for a capital's and -10 for a tail.
// To keep bold ink in its place, it stays within -12 and 52, and 4 from either side.
//
// Strokes have semicolons between them. Each starts at a point, and is a dot if that's all. After
// that, `x,y` is a line, `hx,y` and `vx,y` are quarter turns that set off horizontally or
// vertically, and `cx,y x,y x,y` is a cubic curve.

// Each has its width and its strokes.
pub const letters: List<(Char, Int, Text)> = [
  (' ', 20, ""),
  ('!', 16, "8,38 8,14; 8,3"),
  ('"', 22, "6,38 6,28; 16,38 16,28"),
  ('#', 36, "10,2 15,38; 21,2 26,38; 5,13 30,13; 6,27 31,27"),
  ('$', 32, "25,32 c23,35 20,36 16,36 h6,28 c6,18 26,23 26,12 v16,4 c11,4 8,5 6,9; 16,43 16,-3"),
  ('%', 46, "12,38 h5,30 v12,22 h19,30 v12,38; 34,18 h27,10 v34,2 h41,10 v34,18; 12,2 34,38"),
  (
    '&',
    40,
    "35,2 13,26 c8,32 11,38 17,38 c24,38 27,30 19,25 10,19 c2,13 5,2 16,2 c25,2 31,9 33,19",
  ),
  ('\'', 12, "6,38 6,28"),
  ('(', 20, "15,42 c4,28 4,8 15,-6"),
  (')', 20, "5,42 c16,28 16,8 5,-6"),
  ('*', 28, "14,38 14,18; 5,33 23,23; 5,23 23,33"),
  ('+', 32, "5,18 27,18; 16,29 16,7"),
  (',', 16, "9,3; 9,3 6,-7"),
  ('-', 22, "5,15 17,15"),
  ('.', 16, "8,3"),
  ('/', 24, "4,-2 20,40"),
  // It's much narrower than an O. A slash or a dot would make it look like an 8 at small sizes.
  ('0', 32, "16,38 h7,26 7,14 v16,2 h25,14 25,26 v16,38"),
  ('1', 32, "7,30 17,38 17,2; 7,2 26,2"),
  ('2', 32, "6,31 c8,36 12,38 16,38 h26,29 c26,20 12,12 6,2 26,2"),
  ('3', 32, "6,34 c8,37 12,38 15,38 h25,30 v15,21 13,21 15,21 h26,12 v15,2 c11,2 8,3 6,7"),
  ('4', 32, "22,2 22,38 5,12 28,12"),
  ('5', 32, "25,38 8,38 7,22 c10,24 12,24 15,24 h26,13 v15,2 c11,2 8,3 6,6"),
  ('6', 32, "22,38 h6,18 6,13 v16,2 h26,13 v16,24 h6,14"),
  ('7', 32, "6,38 26,38 12,2"),
  ('8', 32, "16,21 h7,30 v16,38 h25,30 v16,21 h6,12 v16,2 h26,12 v16,21"),
  ('9', 32, "10,2 h26,22 26,27 v16,38 h6,27 v16,16 h26,26"),
  (':', 16, "8,24; 8,3"),
  (';', 16, "9,24; 9,3; 9,3 6,-7"),
  ('<', 32, "26,29 6,18 26,7"),
  ('=', 32, "5,24 27,24; 5,12 27,12"),
  ('>', 32, "6,29 26,18 6,7"),
  ('?', 28, "5,32 c6,36 10,38 14,38 h23,30 c23,22 14,22 14,14; 14,3"),
  ('@', 50, "32,20 v25,26 h17,16 v24,7 h32,14; 32,26 32,13 v38,7 h45,18 v25,37 h5,16 v25,-5 32,-5"),
  ('A', 36, "4,2 18,38 32,2; 8,12 28,12"),
  ('B', 34, "6,21 18,21 h29,12 v18,2 6,2 6,38 17,38 h27,30 v17,21"),
  ('C', 36, "31,32 c28,36 24,38 20,38 h5,22 5,18 v20,2 c24,2 28,4 31,8"),
  ('D', 36, "6,2 6,38 16,38 h31,22 31,18 v16,2 6,2"),
  ('E', 32, "27,38 6,38 6,2 27,2; 6,21 24,21"),
  ('F', 30, "26,38 6,38 6,2; 6,21 23,21"),
  ('G', 38, "31,32 c28,36 24,38 20,38 h5,22 5,18 v20,2 h32,12 32,19 21,19"),
  ('H', 36, "6,38 6,2; 30,38 30,2; 6,21 30,21"),
  ('I', 22, "11,38 11,2; 5,38 17,38; 5,2 17,2"),
  ('J', 28, "22,38 22,12 v13,2 c9,2 6,4 4,8"),
  ('K', 34, "6,38 6,2; 28,38 6,15; 15,24 30,2"),
  ('L', 30, "6,38 6,2 26,2"),
  ('M', 42, "6,2 6,38 21,12 36,38 36,2"),
  ('N', 36, "6,2 6,38 30,2 30,38"),
  ('O', 40, "20,38 h5,22 5,18 v20,2 h35,18 35,22 v20,38"),
  ('P', 32, "6,2 6,38 17,38 h28,28 v17,17 6,17"),
  ('Q', 40, "20,38 h5,22 5,18 v20,2 h35,18 35,22 v20,38; 23,11 35,-2"),
  ('R', 34, "6,2 6,38 17,38 h28,28 v17,19 6,19; 18,19 29,2"),
  ('S', 34, "27,33 c25,36 21,38 17,38 h6,29 c6,17 28,24 28,11 v17,2 c12,2 8,4 5,8"),
  ('T', 32, "4,38 28,38; 16,38 16,2"),
  ('U', 36, "6,38 6,14 v18,2 h30,14 30,38"),
  ('V', 34, "4,38 17,2 30,38"),
  ('W', 48, "4,38 13,2 24,34 35,2 44,38"),
  ('X', 34, "5,38 29,2; 29,38 5,2"),
  ('Y', 34, "4,38 17,18 30,38; 17,18 17,2"),
  ('Z', 34, "6,38 28,38 6,2 28,2"),
  ('[', 20, "16,42 7,42 7,-6 16,-6"),
  ('\\', 24, "4,40 20,-2"),
  (']', 20, "4,42 13,42 13,-6 4,-6"),
  ('^', 30, "6,24 15,38 24,24"),
  ('_', 32, "4,-8 28,-8"),
  ('`', 18, "5,40 12,32"),
  ('a', 30, "8,24 c10,25 12,26 15,26 h24,18 24,2; 24,16 14,16 h5,9 v13,2 h24,9"),
  ('b', 32, "6,38 6,2; 6,16 v16,26 h27,14 v16,2 h6,12"),
  ('c', 28, "23,23 c21,25 19,26 16,26 h5,14 v16,2 c19,2 21,3 23,5"),
  ('d', 32, "26,38 26,2; 26,16 v16,26 h5,14 v16,2 h26,12"),
  ('e', 30, "5,15 25,15 v15,26 h5,14 v16,2 c19,2 22,3 24,5"),
  ('f', 22, "18,38 17,38 h10,31 10,2; 4,26 18,26"),
  ('g', 32, "26,26 26,0 v15,-10 c12,-10 10,-9 8,-8; 26,16 v16,26 h5,15 v16,3 h26,13"),
  ('h', 32, "6,38 6,2; 6,16 v17,26 h26,17 26,2"),
  ('i', 14, "7,26 7,2; 7,37"),
  ('j', 16, "10,26 10,-3 v4,-10; 10,37"),
  ('k', 28, "6,38 6,2; 22,26 6,11; 13,17 24,2"),
  ('l', 18, "6,38 6,9 v13,2 14,2"),
  ('m', 46, "6,26 6,2; 6,18 v15,26 h23,18 23,2; 23,18 v32,26 h40,18 40,2"),
  ('n', 32, "6,26 6,2; 6,16 v17,26 h26,17 26,2"),
  ('o', 32, "16,26 h5,14 v16,2 h27,14 v16,26"),
  ('p', 32, "6,26 6,-10; 6,16 v16,26 h27,14 v16,2 h6,12"),
  ('q', 32, "26,26 26,-10; 26,16 v16,26 h5,14 v16,2 h26,12"),
  ('r', 24, "6,26 6,2; 6,15 v18,26"),
  ('s', 28, "22,23 c20,25 17,26 14,26 h6,20 c6,12 23,17 23,8 v14,2 c10,2 7,3 5,6"),
  ('t', 24, "10,35 10,9 v17,2 19,2; 4,26 19,26"),
  ('u', 32, "26,26 26,2; 26,12 v15,2 h6,11 6,26"),
  ('v', 28, "4,26 14,2 24,26"),
  ('w', 42, "4,26 12,2 21,24 30,2 38,26"),
  ('x', 28, "5,26 23,2; 23,26 5,2"),
  ('y', 28, "4,26 14,2; 24,26 12,-4 c10,-9 8,-10 5,-10"),
  ('z', 28, "6,26 22,26 6,2 23,2"),
  ('{', 22, "18,42 h11,35 11,25 v4,18 h11,11 11,1 v18,-6"),
  ('|', 16, "8,44 8,-10"),
  ('}', 22, "4,42 h11,35 11,25 v18,18 h11,11 11,1 v4,-6"),
  ('~', 32, "5,16 c8,23 12,22 16,18 c20,14 24,13 27,20"),
  ('£', 32, "26,33 c25,36 22,38 19,38 h11,29 11,13 c11,8 9,4 6,2 27,2; 5,20 21,20"),
  ('°', 24, "12,38 h5,31 v12,24 h19,31 v12,38"),
  ('±', 32, "5,23 27,23; 16,33 16,13; 5,2 27,2"),
  ('²', 24, "6,36 c7,39 9,40 12,40 h18,35 c18,30 10,26 6,20 18,20"),
  ('³', 24, "6,38 c8,40 10,40 12,40 h17,35 v11,31 h18,25 v12,20 c9,20 7,20 6,22"),
  ('µ', 32, "6,26 6,-10; 26,26 26,2; 26,12 v15,2 h6,11"),
  ('Æ', 50, "4,2 21,38 45,38; 26,38 26,2 45,2; 26,21 42,21; 9,12 26,12"),
  ('Ð', 40, "10,2 10,38 20,38 h35,22 35,18 v20,2 10,2; 4,21 20,21"),
  ('×', 32, "7,27 25,9; 25,27 7,9"),
  ('Ø', 40, "20,38 h5,22 5,18 v20,2 h35,18 35,22 v20,38; 6,-1 34,41"),
  ('Þ', 32, "6,38 6,2; 6,30 17,30 h28,20 v17,10 6,10"),
  ('ß', 34, "6,2 6,28 v16,38 h25,30 v17,22 h29,12 v19,2 15,2"),
  (
    'æ',
    48,
    "8,24 c10,25 12,26 15,26 h24,18 24,10 v13,2 h5,9 v14,15 43,15 v33,26 h24,14 v34,2 c37,2 40,3 42,5",
  ),
  ('ì', 18, "9,26 9,2; 4,44 11,36"),
  ('í', 18, "9,26 9,2; 7,36 14,44"),
  ('î', 22, "11,26 11,2; 4,36 11,44 18,36"),
  ('ï', 22, "11,26 11,2; 5,38; 17,38"),
  ('ð', 32, "9,39 c20,36 27,26 27,14 v16,2 h5,13 v16,23 h27,13; 12,30 25,38"),
  ('÷', 32, "5,18 27,18; 16,29; 16,7"),
  ('ø', 32, "16,26 h5,14 v16,2 h27,14 v16,26; 5,-1 27,29"),
  ('þ', 32, "6,38 6,-10; 6,16 v16,26 h27,14 v16,2 h6,12"),
  ('€', 36, "32,35 c29,37 27,38 23,38 h9,20 v23,2 c27,2 29,3 32,5; 4,25 25,25; 4,15 23,15"),
  ('−', 32, "5,18 27,18"),
]

// Each has some letters, the plain ones that they're made from, and an accent's strokes. There x is
// from the middle of the letter.
pub const accented: List<(Text, Text, Text)> = [
  ("ÀÈÒÙÌ", "AEOUI", "-6,52 2,47"),
  ("àèòù", "aeou", "-5,44 2,36"),
  ("ÁÉÓÚÝÍ", "AEOUYI", "-2,47 6,52"),
  ("áéóúý", "aeouy", "-2,36 5,44"),
  ("ÂÊÔÛÎ", "AEOUI", "-7,46 0,52 7,46"),
  ("âêôû", "aeou", "-7,36 0,44 7,36"),
  ("ÃÑÕ", "ANO", "-9,47 c-6,53 -3,52 0,49 c3,46 6,46 9,52"),
  ("ãñõ", "ano", "-9,37 c-6,43 -3,42 0,39 c3,36 6,36 9,42"),
  ("ÄËÖÜÏ", "AEOUI", "-6,49; 6,49"),
  ("äëöüÿ", "aeouy", "-6,38; 6,38"),
  ("Å", "A", "0,52 h-6,46 v0,40 h6,46 v0,52"),
  ("å", "a", "0,46 h-6,40 v0,34 h6,40 v0,46"),
  ("Çç", "Cc", "2,2 1,-4 c9,-4 9,-13 -3,-11"),
]
