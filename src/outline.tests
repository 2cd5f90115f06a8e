test "a curve is measured by itself, and not by its control points" {
  expect Outline.from(0, 0).curve_to(0, 40, 10, 40, 10, 0).bounds(Transform {})
    == Bounds { left: 0, top: 0, right: 10, bottom: 30 }
  expect Outline.from(0, 0).quad_to(3, -60, 6, 0).bounds(Transform {})
    == Bounds { left: 0, top: -30, right: 6, bottom: 0 }
}

fn bezier_at(p: [F64; 4], t: F64) -> F64 {
  s = 1 - t
  s * s * s * p[0] + 3 * s * s * t * p[1] + 3 * s * t * t * p[2] + t * t * t * p[3]
}

test "a cubic's range is that of its samples" (values: [i8; 4]) {
  p = [F64(values[0]), F64(values[1]), F64(values[2]), F64(values[3])]
  (low, high) = cubic_range(p[0], p[1], p[2], p[3])
  samples = List.filled_by(501, i => bezier_at(p, F64(i) / 500))
  expect samples.all(value => low - 1e-9 <= value <= high + 1e-9)
  expect samples.any(value => value < low + 0.01) and samples.any(value => value > high - 0.01)
}

test "an arc stays on its circle, and ends where it should" (start: i16, sweep: i16) {
  turn = F64(sweep % 361)
  outline = Outline.from_arc(0, 0, 100, F64(start), turn)
  var from = outline.start
  for segment in outline.segments {
    :curve(leave, arrive, end) = segment else panic("an arc alone has no lines")
    t = 0.2
    x = bezier_at([from.x, leave.x, arrive.x, end.x], t)
    y = bezier_at([from.y, leave.y, arrive.y, end.y], t)
    expect x.hypot(y).is_near(100, 5e-4)
    expect from.cross(end) * turn > 0
    from = end
  }

  angle = (F64(start) + turn).to_radians()
  expect (from - vec2(angle.cos(), angle.sin()) * 100).length() < 1e-9
}

test "an arc stops after a full turn, exactly where it began" {
  outline =
    Outline.from_arc(3, 4, 5, each(17.3, 0.1, 200.7, 1.0 / 3.0), each(360, -360.00001, 1e30))
  expect outline.segments.size == 8 and outline.end() == outline.start
}

test "an arc is joined to the outline by a line" {
  slice = Outline.from(0, 0).arc(0, 0, 10, 0, 90)
  expect slice.segments[0] == :line(vec2(10, 0)) and slice.end() == vec2(0, 10)
}

test "an outline's numbers are checked" {
  nan = F64.nan()
  expect Outline.from(0, nan) fails :bad_number("y")
  expect Outline.from(0, 0).line_to(nan, 0) fails :bad_number("x")
  expect Outline.from(0, 0).quad_to(nan, 0, 0, 0) fails :bad_number("x")
  expect Outline.from(0, 0).curve_to(0, 0, 0, nan, 0, 0) fails :bad_number("y")
  expect Outline.from(0, 0).arc(0, 0, 1, 0, nan) fails :bad_number("sweep")
  expect Outline.from_arc(0, 0, 1, nan, 90) fails :bad_number("start")
  expect Outline.from_arc(0, 0, -1, 0, 90) fails :bad_number("radius")
  expect Outline.from_arc(3e38, 0, 3e38, 180, 180) fails :bad_number("x")
}

fn triangle() -> Outline { Outline.from(0, 0).line_to(100, 0).line_to(100, 100).close() }

test "a line, a curve or an arc is refused once the outline is closed" {
  expect triangle().line_to(0, 100) fails :closed_outline
  expect triangle().quad_to(50, 50, 0, 100) fails :closed_outline
  expect triangle().curve_to(50, 50, 20, 70, 0, 100) fails :closed_outline
  expect triangle().arc(0, 0, 50, 0, 90) fails :closed_outline
  expect "{Problem.closed_outline}".contains("closed")
}
