// Prints an SVG of medals that hang from a cord, over every character that a label can have.
// Nothing here says how large the picture is.

import drawing {
  Bounds, Drawing, Gradient, Group, Label, Outline, Paint, Rgb, Shape, Stop, Stroke, Style,
  Transform,
}

const ink = Paint.color(0x3b2d22)

const characters = """
  ABCDEFGHIJKLMNOPQRSTUVWXYZ 0123456789
  abcdefghijklmnopqrstuvwxyz °±²³µ£€−×÷
  !"#$%&'()*+,-./:;<=>?@[\\]^_`\{|}~
  ÀÁÂÃÄÅÆÇÈÉÊËÌÍÎÏÐÑÒÓÔÕÖØÙÚÛÜÝÞß
  àáâãäåæçèéêëìíîïðñòóôõöøùúûüýþÿ
  """

fn shading(light: Rgb, dark: Rgb) -> Paint {
  :gradient(Gradient.linear(Stop.evenly([light, dark]), to: (1, 1)))
}

fn star(radius: F64) -> Shape {
  Shape.polygon(List.filled_by(10, index => {
    (angle, reach) =
      (F64(index * 36).to_radians(), if index % 2 == 0 { radius } else { radius / 2.3 })
    (reach * angle.sin(), -reach * angle.cos())
  }))
}

// A finished drawing of its own, which hangs from (0, 0).
fn medal(name: Str, rank: Int, ribbon: Rgb, light: Rgb, dark: Rgb) -> Drawing {
  var picture = Drawing.new()

  // The stripes are far longer than the ribbon, but only what the clip shows takes room.
  cloth = Shape.polygon([(-20, 0), (20, 0), (20, 52), (0, 72), (-20, 52)])
  picture.group(Group { clip: cloth }, (edit stripes) => {
    stripes.add(cloth, Style { fill: :color(ribbon) })
    for x in [-11.0, 11.0] {
      stripes.add(Shape.line(x, -500, x, 500), Style {
        stroke: Stroke { paint: :color(0xfff8e8), width: 5 },
      })
    }
  })

  rim = Stroke { paint: :color(dark), width: 3 }
  picture.add(Shape.circle(0, 100, 36), Style { fill: shading(light, dark), stroke: rim })
  picture.group(Group { transform: Transform.translate(0, 100) }, (edit face) => {
    beads = Stroke { ..rim, width: 2.5, cap: :round, dashes: [0, 6.074] }
    face.add(Shape.circle(0, 0, 29), Style { stroke: beads })
    face.add(star(22), Style { fill: :color(0xffffff), fill_opacity: 0.85 })
    face.label(Label {
      text: "{rank}",
      at: (0, 0),
      size: 11,
      paint: ink,
      is_bold: true,
      align: :center,
      anchor: :middle,
    })
  })

  // The rank swings with the medal, but the name stays level.
  picture.label(Label {
    text: name,
    at: (0, 142),
    size: 11,
    paint: ink,
    align: :center,
    anchor: :top,
    is_pinned: true,
  })

  picture
}

// A plate that's sized to its label, and hangs from (0, 0).
fn plaque(text: Str) -> Drawing {
  label = Label { text, at: (0, 10), size: 14, paint: ink, align: :center, anchor: :top }
  Bounds { left, top, right, bottom } = label.box()
  plate = Shape.rect(left - 16, top - 10, right - left + 32, bottom - top + 20, radius: 8)
  var picture = Drawing.new()
  picture.add(plate, Style { fill: :color(0xfff8e8), stroke: Stroke { paint: ink } })
  picture.label(label)
  picture
}

fn main() {
  gold = medal("Gold", 1, 0xc0392b, 0xffe98a, 0xc48a0c)
  silver = medal("Silver", 2, 0x2563a8, 0xf4f6f8, 0x7f8a96)
  bronze = medal("Bronze", 3, 0x2e7d4f, 0xf3c39a, 0x96501f)

  var page = Drawing.new()
  for index, each in [bronze, silver, gold, silver, bronze] {
    swing = Transform.rotate(F64(2 - index) * 9, around: (0, -600))
    page.place(each, Group { transform: swing })
  }

  cord = Stroke { paint: :color(0x5b4636), width: 6, cap: :round }
  page.add(Shape.path([Outline.from_arc(0, -600, 600, 66, 48)]), Style { stroke: cord })
  below = page.bounds()?.bottom else panic("the medals can be seen")
  page.place(plaque(characters), Group { transform: Transform.translate(0, below + 16) })
  Console.print(page.svg(margin: 12).trim_end())
}
