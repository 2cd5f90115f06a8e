// Has librsvg draw gradients that a viewer can get wrong, and checks their colors.

import drawing { Drawing, Gradient, Group, Paint, Shape, Stop, Style, Transform }
import exec

const red_to_blue = Stop.evenly([0xff0000, 0x0000ff])

// An hour of readings, in seconds and in their own unit.
const readings: List<(F64, F64)> = [
  (0, 0),
  (0, 0.002),
  (1200, 0.003),
  (2400, 0.001),
  (3600, 0.002),
  (3600, 0),
]

// Returns a line for check_colors.py.
fn check(name: Str, arguments: [Text], pictures: [Drawing]) -> Text {
  documents = pictures.map(picture => picture.svg().replace("\n", ""))
  "{name}\t{(arguments + documents).join("\t")}\n"
}

// Transforms are listed innermost first.
fn under(transforms: [Transform], shape: Shape, style: Style) -> Drawing {
  var picture = Drawing.new()
  picture.add(shape, style)
  for transform in transforms {
    inner = replace(edit picture, Drawing.new())
    picture.place(inner, Group { transform })
  }

  picture
}

fn area_chart() -> Text {
  (area, stretch, turn) =
    (Shape.polygon(readings), Transform.scale(0.1, -50_000), Transform.rotate(30))
  shaded = Style { fill: :gradient(Gradient.linear(red_to_blue)) }
  chart = under([stretch], area, shaded)
  var twice = copy chart
  twice.place(under([turn], area, shaded))

  var checks = check(
    "covers",
    [],
    [under([stretch, turn], area, shaded), under([stretch, turn], area, Style { fill: :color(0) })],
  )

  for picture in [chart, twice] {
    checks.add(check("has_color", ["2 -10", "255 0 0 255"], [picture]))
    checks.add(check("has_color", ["180 -10", "128 0 128 255"], [picture]))
    checks.add(check("has_color", ["357 -10", "0 0 255 255"], [picture]))
  }

  checks
}

fn main() -> u8 {
  checks = area_chart()
  start = exec.Start { input_permit: exec.any_input() }
  result = exec.run("python3 test/viewer/check_colors.py", start, input: checks.bytes)
  Console.print(result.unchecked_output.utf8_lossy() + result.error.utf8_lossy())
  if result.code() == 0 { 0 } else { 1 }
}
