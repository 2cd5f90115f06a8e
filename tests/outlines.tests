// Builds outlines from any mix of calls, and compares the path that's written with those calls.

import drawing { Drawing, Outline, Shape, Stroke, Style }
import ./support/strict_svg { numbers_in, read_document }

type Call = line | quadratic | cubic | arc | empty_arc | close

// Each call ends at (x, 0).
fn after(call: Call, take outline: Outline, x: F64) -> Outline {
  match call {
    :line => outline.line_to(x, 0)
    :quadratic => outline.quad_to(1, 2, x, 0)
    :cubic => outline.curve_to(1, 2, 3, 4, x, 0)
    :arc => outline.arc(x - 0.25, 0, 0.25, -45, 45)
    :empty_arc => outline.arc(x - 0.25, 0, 0.25, 0, 0)
    :close => outline.close()
  }
}

table commands_for(call: Call) -> Str {
  :line or :empty_arc  => "L"
  :quadratic or :cubic => "C"
  :arc                 => "LC"
  :close               => "Z"
}

fn svg_of(outline: Outline) -> Text {
  var picture = Drawing.new()
  picture.add(Shape.path([outline]), Style { stroke: Stroke { paint: :color(0), width: 2 } })
  picture.svg()
}

fn path_of(outline: Outline) -> Text { read_document(svg_of(outline)).body[0].attributes["d"] }

fn commands_in(outline: Outline) -> Text {
  path_of(outline).bytes.filter(byte => "MLCZ".has(byte)).utf8_lossy()
}

test "a path has the calls that were accepted in their order, and only a closed one refuses any" (
  calls: List<Call>,
) {
  var outline = Outline.from(0, 0).line_to(0, 1), wanted = "ML"
  for index, call in calls {
    outline = after(call, outline, F64(index + 1)) catch :closed_outline {
      expect wanted.ends_with("Z") and call is not :close
      continue
    }

    wanted.add(commands_for(call))
  }

  // A second close has nothing to draw.
  while wanted.ends_with("ZZ") { _ = wanted.pop() }
  expect commands_in(outline) == wanted
}

test "a short line joins an arc to the outline" {
  outline = Outline.from(995, 0).arc(0, 0, 1000, 0, 90)
  expect path_of(outline).starts_with("M995 0L1000 0C")
  expect svg_of(outline).contains(`viewBox="-1 -1 1002 1002"`)
}

test "an arc begins on its circle, however near to that the outline ends, and at any size" {
  (radius, start) = (each(1e-12, 1, 1000, 1e12), each(0.0, 37, 270))
  (x, y) = (radius * (2 + start.to_radians().cos()), radius * start.to_radians().sin())
  gap = radius * each(1e-8, 1e-6, 1e-4, 0.01, 1)
  (from_x, from_y) = each((x - gap, y), (x + gap, y), (x, y - gap), (x, y + gap))

  // It's the outline's end that has to be joined, and not its start.
  outline = Outline.from(x, y).line_to(from_x, from_y).arc(2 * radius, 0, radius, start, 30)
  expect commands_in(outline) == "MLLC"
  numbers = numbers_in(path_of(outline))
  expect numbers[4].is_near(x, radius * 1e-12) and numbers[5].is_near(y, radius * 1e-12)
}

test "an arc that goes on from another isn't joined by a line of rounding errors" {
  (radius, start) = (each(1e-12, 1, 1000, 1e12), each(0.1, 37.3, 200.7))
  first = Outline.from_arc(3 * radius, 0, radius, start, 33.3)
  expect commands_in(first.arc(3 * radius, 0, radius, start + 33.3 - 720, 10)) == "MCC"
}

test "no line, curve or arc is too short to be written" {
  (outline, size) = (Outline.from(1, 0), each(1e-12, 1e-6, 0.01))
  expect commands_in(outline.line_to(1 + size, 0)) == "ML"
  expect commands_in(outline.quad_to(1, size, 1 + size, 0)) == "MC"
  expect commands_in(outline.curve_to(1, size, 1, size, 1 + size, 0)) == "MC"
  expect commands_in(outline.arc(0, 0, 1, 0, size)) == "MC"
  expect commands_in(Outline.from_arc(0, 0, size, 0, 45)) == "MC"
}
