// Has librsvg draw gradients that a viewer once got wrong, and checks their colors.
// random_gradients.stet tries many more of each kind.

import drawing { Drawing, Gradient, Paint, Shape, Stop, Stroke, Style, Transform, Units }
import ./support/building { filled, ramp, red_to_blue, styled, under }
import ./support/checking { check, run_checks }

// An hour of readings, in seconds and in their own unit.
const readings: List<(F64, F64)> = [
  (0, 0),
  (0, 0.002),
  (1200, 0.003),
  (2400, 0.001),
  (3600, 0.002),
  (3600, 0),
]

fn area_chart() -> Text {
  (area, stretch, turn) =
    (Shape.polygon(readings), Transform.scale(0.1, -50_000), Transform.rotate(30))
  chart = under([stretch], filled(area, ramp()))
  var twice = copy chart
  twice.place(under([turn], filled(area, ramp())))

  var checks = check(
    "covers",
    [],
    [under([stretch, turn], filled(area, ramp())), under([stretch, turn], filled(area))],
  )

  for picture in [chart, twice] {
    checks.add(check("has_color", ["2 -10", "255 0 0 255"], [picture]))
    checks.add(check("has_color", ["180 -10", "128 0 128 255"], [picture]))
    checks.add(check("has_color", ["357 -10", "0 0 255 255"], [picture]))
  }

  checks
}

fn no_radius() -> Text {
  stops = [Stop { offset: 1, color: 0x0000ff, opacity: 0.5 }, Stop { offset: 0, color: 0xff0000 }]
  var checks = ""
  for units in Units.all {
    paint = Paint.gradient(Gradient.radial(stops, radius: 0, units: units))
    for style in [Style { fill: paint }, Style { stroke: Stroke { paint, width: 10 } }] {
      square = styled(Shape.rect(0, 0, 100, 100), style)
      for point in ["1 1", "50 98"] {
        checks.add(check("has_color", [point, "0 0 128 128"], [copy square]))
      }
    }
  }

  checks
}

fn histogram(bar_width: Int, transform: Transform) -> Drawing {
  var bars = Drawing.new()
  for index in 0..200 {
    z = F64(index - 100) / 20
    bars.add(
      Shape.rect(F64(index * bar_width), 0, F64(bar_width), 300 * (-z * z / 2).exp()),
      Style { fill: ramp() },
    )
  }

  under([transform], bars)
}

fn sideways_histograms() -> Text {
  bell = histogram(4, Transform.rotate(-90))
  if bell.svg().count("<stop") != 2 { panic("the stops are written once") }
  var checks = check("has_view_box", ["0 -800 300 800"], [copy bell])
    + check("has_color", ["150 -401", "223 0 32 255"], [copy bell])
    + check("has_color", ["150 -404", "32 0 223 255"], [copy bell])
    + check("has_view_box", ["0 0 150 400", bell.svg(height: 400)])

  swap = Transform { a: 0, b: 1, c: 1, d: 0 }
  for turn in [Transform.rotate(-90), Transform.rotate(-89.99), Transform.rotate(90), swap] {
    for bar_width in 2..=5 {
      chart = histogram(bar_width, turn)
      for svg in [
        chart.svg(),
        chart.svg(margin: 10),
        chart.svg(height: 400),
        chart.svg(width: 600),
      ] {
        checks.add(check("opens", [svg]))
      }
    }
  }

  checks
}

// A plan of 50 by 25 meters, where a meter is this many units.
fn plan(meter: F64) -> Text {
  site = Shape.rect(0, 0, 50 * meter, 25 * meter)
  fade = Gradient.linear(red_to_blue, to: (0, 25 * meter), units: :drawing)
  glow = Gradient.radial(red_to_blue, (25 * meter, 12.5 * meter), 25 * meter, :drawing)
  shaded = filled(site, :gradient(fade)).svg(width: 600)
  lit = filled(site, :gradient(glow)).svg(width: 600)

  var checks = check("has_view_box", ["0 0 600 300", shaded])
    + check("has_color", ["300 150", "255 0 0 255", lit])
    + check("has_color", ["0 0", "0 0 255 255", lit])
    + check("has_color", ["599 299", "0 0 255 255", lit])
  for x in [0, 300, 599] {
    checks.add(check("has_color", ["{x} 0", "255 0 0 255", shaded]))
    checks.add(check("has_color", ["{x} 150", "128 0 128 255", shaded]))
    checks.add(check("has_color", ["{x} 299", "0 0 255 255", shaded]))
  }

  checks
}

fn day_in_seconds() -> Text {
  fade = Gradient.linear(red_to_blue, to: (0, 100), units: :drawing)
  band = Shape.rect(0, 0, 86_400, 100)
  day = under([Transform.scale(1.0 / 144, 1)], filled(band, :gradient(fade))).svg()
  var checks = check("has_view_box", ["0 0 600 100", day])
  for x in [0, 300, 599] {
    checks.add(check("has_color", ["{x} 0", "255 0 0 255", day]))
    checks.add(check("has_color", ["{x} 99", "0 0 255 255", day]))
  }

  checks
}

// It's under 10,000 units from the origin, but librsvg counts those in the other axis's scale.
fn stretched_sideways() -> Text {
  fade = Gradient.linear(red_to_blue, (3000, 0), (3100, 0), :drawing)
  band = filled(Shape.rect(3000, 0, 100, 2000), :gradient(fade))
  sideways = under([Transform { a: 0, b: 1.25, c: 0.05, d: 0 }], band)

  check("has_color", ["50 3812", "128 0 128 255"], [sideways])
}

// A gradient that's a billionth of its shape is an edge between two colors.
fn tiny_beside_the_picture() -> Text {
  edge = Gradient.linear(red_to_blue, (5e8, 0), (5e8 + 1, 0), :drawing)
  page = filled(Shape.rect(0, 0, 1e9, 1e9), :gradient(edge)).svg(width: 100)
  [("0 0", "255 0 0"), ("49 99", "255 0 0"), ("50 0", "0 0 255"), ("99 99", "0 0 255")]
    .map(((point, color)) => check("has_color", [point, "{color} 255", page]))
    .join("")
}

fn minute_in_unix_time() -> Text {
  t = 1_800_000_060.0
  gradients = [
    Gradient.linear(red_to_blue),
    Gradient.linear(red_to_blue, (t, 0), (t + 60, 0), :drawing),
  ]
  gradients.map(gradient => minute(t, :gradient(gradient))).join("")
}

fn minute(t: F64, paint: Paint) -> Text {
  [
    filled(Shape.polygon([(t, 0), (t + 60, 0), (t + 60, 100), (t, 100)]), paint),
    filled(Shape.rect(t, 0, 60, 100), paint),
    styled(Shape.line(t, 0, t + 60, 0), Style { stroke: Stroke { paint, width: 10 } }),
  ]
    .map(picture => check("fades_across", ["60", picture.svg()]))
    .join("")
}

// The gradient begins a minute before its shape does.
fn nine_minutes_of_ten() -> Text {
  t = 1_800_000_000.0
  fade = Gradient.linear(red_to_blue, (t, 0), (t + 600, 0), :drawing)
  svg = filled(Shape.rect(t + 60, 0, 540, 100), :gradient(fade)).svg()
  [("0", "229 0 26"), ("240", "128 0 128"), ("539", "0 0 255")]
    .map(((column, color)) => check("has_color_in_ink", ["540", column, "{color} 255", svg]))
    .join("")
}

fn circle_on_a_map() -> Text {
  glow = Paint.gradient(Gradient.radial(red_to_blue))
  page = filled(Shape.circle(500_000, 5_432_100, 0.3), glow).svg(width: 1000)
  check("has_view_box", ["0 0 1000 5509", page]) + check("glows_from_its_middle", ["540", page])
}

fn main() -> u8 {
  var checks = area_chart() + no_radius() + sideways_histograms()
  checks.add(plan(1000) + plan(1e6) + day_in_seconds())
  checks.add(stretched_sideways() + tiny_beside_the_picture())
  checks.add(minute_in_unix_time() + nine_minutes_of_ten() + circle_on_a_map())
  run_checks(:colors, checks)
}
