// Builds drawings that are far larger than a viewer would like, in each way that one can grow.

import drawing { Drawing, Gradient, Group, Label, Shape, Stop, Stroke, Style, Transform }

const pen = Style { stroke: Stroke { paint: :color(0x336699), width: 2, join: :round } }

fn timed(name: Str, is_right: fn() -> Bool fails drawing.Problem) {
  start = Clock.monotonic()
  if not is_right() { panic("a large drawing came out wrong") }
  Console.print("{name}: {(Clock.monotonic() - start).ms()} ms")
}

fn many_shapes() -> Bool {
  var row = Drawing.new(), grid = Drawing.new()
  for x in 0..1000 { row.add(Shape.rect(F64(x), 0, 1, 1), pen) }
  for y in 0..500 {
    grid.place(row, Group { transform: Transform.translate(0, F64(y)) })
  }

  svg = grid.svg()
  svg.contains(`viewBox="-1 -1 1002 502"`)
    and svg.count("<rect") == 500_000
    and svg.count("stroke=") == 1
}

// This one is small beside its coordinates, so its frame has room for a viewer's rounding.
fn many_far_shapes() -> Bool {
  var row = Drawing.new(), grid = Drawing.new()
  for x in 0..1000 { row.add(Shape.rect(F64(x), 6e6, 1, 1), pen) }
  for y in 0..500 {
    grid.place(row, Group { transform: Transform.translate(0, F64(y)) })
  }

  grid.svg().contains(`viewBox="-1 5999996 1002 509"`)
}

fn many_gradients() -> Bool {
  var picture = Drawing.new()
  for index in 0..200_000 {
    gradient = Gradient.linear(Stop.evenly([0, index % 100_000]))
    picture.add(Shape.circle(0, 0, 1), Style { fill: :gradient(gradient) })
  }

  picture.svg().count("<linearGradient") == 100_000
}

fn long_path() -> Bool {
  var picture = Drawing.new()
  picture.add(Shape.polyline(List.filled_by(1_000_000, x => (F64(x), F64(x % 7)))), pen)
  picture.svg().count("L") == 999_999
}

fn deep_groups() -> Bool {
  var picture = Drawing.new()
  for _ in 0..5000 {
    inner = replace(edit picture, Drawing.new())
    picture.add(Shape.circle(0, 0, 1), pen)
    picture.place(inner, Group { transform: Transform.translate(1, 0) })
  }

  picture.svg().contains(`viewBox="-2 -2 5003 4"`)
}

fn many_labels() -> Bool {
  var picture = Drawing.new()
  for n in 0..2000 {
    at = (F64(n) / 7, F64(n) * 20.1)
    picture.label(Label { text: "Lot {100_000 + n}", at, size: 11.3, paint: :color(0) })
  }

  svg = picture.svg()
  svg.size < 3_000_000 and svg.count("aria-label") == 2000
}

fn long_label() -> Bool {
  var picture = Drawing.new()
  text = "Küche 12,5 m² ±0.3°\n".repeat(10_000)
  picture.label(Label { text, at: (0, 0), size: 10, paint: :color(0) })
  picture.svg().count("Küche") == 10_000
}

fn far_shapes_on_a_page() -> Bool {
  var row = Drawing.new(), grid = Drawing.new()
  for x in 0..1000 { row.add(Shape.rect(F64(x), 6e6, 1, 1), pen) }
  for y in 0..500 {
    grid.place(row, Group { transform: Transform.translate(0, F64(y)) })
  }

  svg = grid.svg(height: 1_000_000)
  svg.contains(`height="1000000"`) and svg.count("<rect") == 500_000
}

// Each label is in a clip of its own, which begins to show it at a different scale.
fn pinned_labels_on_a_page() -> Bool {
  var chart = Drawing.new()
  chart.add(Shape.rect(0, 0, 1, 1), pen)
  for n in 0..100_000 {
    x = F64(n) / 100
    label = Label { text: "1234", at: (x, 0), size: 10, paint: :color(0), is_pinned: true }
    clip = Shape.rect(x * 1.05, -500, 500, 1000)
    chart.group(Group { clip }, (edit inner) => inner.label(label))
  }

  svg = chart.svg(width: 600)
  svg.contains(`width="600"`) and svg.count("aria-label") == 100_000
}

fn main() {
  timed("500,000 shapes", () => many_shapes())
  timed("500,000 shapes in map coordinates", () => many_far_shapes())
  timed("100,000 gradients", () => many_gradients())
  timed("1,000,000 points", () => long_path())
  timed("5,000 levels", () => deep_groups())
  timed("2,000 labels", () => many_labels())
  timed("200,000 characters", () => long_label())
  timed("500,000 shapes in map coordinates, on a page", () => far_shapes_on_a_page())
  timed("100,000 pinned labels on a page", () => pinned_labels_on_a_page())
}
