// Builds outlines from any mix of calls, and compares the path that's written with those calls.

import drawing { Drawing, Outline, Shape, Style }
import ./strict_svg { read_document }

type Call = line | quadratic | cubic | arc | empty_arc | close

// Each call ends at (x, 0).
fn after(call: Call, take outline: Outline, x: F64) -> Outline {
  match call {
    :line => outline.line_to(x, 0)
    :quadratic => outline.quad_to(1, 2, x, 0)
    :cubic => outline.curve_to(1, 2, 3, 4, x, 0)
    :arc => outline.arc(x - 0.25, 0, 0.25, -45, 45)
    :empty_arc => outline.arc(x - 0.25, 0, 0.25, 0, 0)
    :close => outline.close()
  }
}

table commands_for(call: Call) -> Str {
  :line or :empty_arc  => "L"
  :quadratic or :cubic => "C"
  :arc                 => "LC"
  :close               => "Z"
}

fn commands_in(outline: Outline) -> Text {
  var picture = Drawing.new()
  picture.add(Shape.path([outline]), Style { fill: :color(0) })
  path = read_document(picture.svg()).body[0].attributes["d"]
  path.bytes.filter(byte => "MLCZ".has(byte)).utf8_lossy()
}

test "a path has the calls that were accepted in their order, and only a closed one refuses any" (
  calls: List<Call>,
) {
  var outline = Outline.from(0, 0).line_to(0, 1), wanted = "ML"
  for index, call in calls {
    outline = after(call, outline, F64(index + 1)) catch :closed_outline {
      expect wanted.ends_with("Z") and call is not :close
      continue
    }

    wanted.add(commands_for(call))
  }

  // A second close has nothing to draw.
  while wanted.ends_with("ZZ") { _ = wanted.pop() }
  expect commands_in(outline) == wanted
}
