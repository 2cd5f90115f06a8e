// Tries each thing that can hide a shape, at zero and at every size above it. However thin, faint
// or small a shape is, a transform or a zoom can make it matter, so only zero may hide it.

import drawing { Drawing, Gradient, Group, Paint, Shape, Stop, Stroke, Style, Transform }
import ./support/strict_svg { read_document }

const black_paint = Paint.color(0)
const black_fill = Style { fill: black_paint }

// Each is a number in a drawing of one shape. `written` is what the document has just before it.
table Dial       | written: Str {
  fill_opacity   | `fill-opacity="`
  stroke_opacity | `stroke-opacity="`
  stroke_width   | `stroke-width="`
  fill_stop      | `stop-opacity="`
  stroke_stop    | `stop-opacity="`
  rect_width     | `y="0" width="`
  rect_height    | `width="9" height="`
  x_radius       | `rx="`
  y_radius       | `ry="`
  group_opacity  | `<g opacity="`
  x_scale        | `matrix(`
  y_scale        | `matrix(2 0 0 `
  clip_radius    | ` r="`
}

fn drawing_with(dial: Dial, amount: F64) -> Drawing {
  veil = Paint.gradient(Gradient.linear([Stop { offset: 0, color: 0, opacity: amount }]))
  var shape = Shape.rect(0, 0, 9, 9), style = black_fill, group = Group {}
  match dial {
    :fill_opacity => style.fill_opacity = amount
    :stroke_opacity => style = Style { stroke: Stroke { paint: black_paint, opacity: amount } }
    :stroke_width => style = Style { stroke: Stroke { paint: black_paint, width: amount } }
    :fill_stop => style.fill = veil
    :stroke_stop => style = Style { stroke: Stroke { paint: veil } }
    :rect_width => shape = Shape.rect(0, 0, amount, 9)
    :rect_height => shape = Shape.rect(0, 0, 9, amount)
    :x_radius => shape = Shape.ellipse(0, 0, amount, 9)
    :y_radius => shape = Shape.ellipse(0, 0, 9, amount)
    :group_opacity => group.opacity = amount
    :x_scale => group.transform = Transform.scale(amount, 2)
    :y_scale => group.transform = Transform.scale(2, amount)
    :clip_radius => group.clip = Shape.circle(0, 0, amount)
  }

  var picture = Drawing.new()
  picture.group(group, (edit inner) => inner.add(shape, style))
  picture
}

test "any amount above zero is framed, and written as it was given" {
  dial = each(Dial.all)
  amount = each(5e-324, 1e-30, 0.004, 0.05, 0.25, 0.5, 0.9999999999999999)
  picture = drawing_with(dial, amount)
  expect picture.bounds() is not none
  expect read_document(picture.svg()).body.size == 1
  expect picture.svg().contains("{dial.written}{amount}")
}

test "an amount of zero leaves no trace" {
  picture = drawing_with(each(Dial.all), each(0, -0.0))
  expect picture.bounds() is none
  expect picture.svg() == Drawing.new().svg()
}

test "a gradient shows if any one of its stops does" {
  opacities: [F64; 3] = [each(0, 1), each(0, 1), each(0, 1)]
  stops = List.filled_by(3, at => Stop { offset: F64(at) / 2, color: 0, opacity: opacities[at] })
  paint = Paint.gradient(each(Gradient.linear(stops), Gradient.radial(stops)))
  var picture = Drawing.new()
  picture.add(
    Shape.circle(0, 0, 9),
    each(Style { fill: paint }, Style { stroke: Stroke { paint } }),
  )

  shows = opacities != [0, 0, 0]
  expect (picture.bounds() is not none) == shows
  expect picture.svg().contains("url(#") == shows
}

test "a stroke that can't be seen takes no room beside a fill that can" {
  clear = Paint.gradient(Gradient.linear([Stop { offset: 0, color: 0, opacity: 0 }]))
  stroke =
    each(Stroke { paint: clear, width: 8 }, Stroke { paint: black_paint, width: 8, opacity: 0 })
  var picture = Drawing.new(), plain = Drawing.new()
  picture.add(Shape.circle(0, 0, 9), Style { ..black_fill, stroke })
  plain.add(Shape.circle(0, 0, 9), black_fill)
  expect picture.svg() == plain.svg()
}

test "a fill that can't be seen isn't written beside a stroke that can" {
  clear = Paint.gradient(Gradient.linear([Stop { offset: 0, color: 0, opacity: 0 }]))
  outlined = Style { stroke: Stroke { paint: black_paint } }
  style = each(
    Style { ..outlined, fill: clear },
    Style { ..outlined, fill: black_paint, fill_opacity: 0 },
  )
  var picture = Drawing.new(), plain = Drawing.new()
  picture.add(Shape.circle(0, 0, 9), style)
  plain.add(Shape.circle(0, 0, 9), outlined)
  expect picture.svg() == plain.svg()
}
