// Builds small drawings, for the tests in tests/ and the scripts in test/.

import drawing {
  Bounds, Drawing, Gradient, Group, Label, Paint, Shape, Stop, Style, Transform, Units,
}

pub const red_to_blue = Stop.evenly([0xff0000, 0x0000ff])

// It runs from red at x = 0 to blue at x = 1.
pub fn ramp(units: Units = :shape) -> Paint {
  :gradient(Gradient.linear(red_to_blue, units: units))
}

pub fn styled(shape: Shape, style: Style) -> Drawing {
  var picture = Drawing.new()
  picture.add(shape, style)
  picture
}

pub fn filled(shape: Shape, paint: Paint = :color(0)) -> Drawing {
  styled(shape, Style { fill: paint })
}

pub fn black(text: Str, x: F64 = 0, y: F64 = 0) -> Label {
  Label { text, at: (x, y), size: 10, paint: :color(0) }
}

pub fn drawn(labels: [Label]) -> Drawing {
  var picture = Drawing.new()
  for label in labels { picture.label(label) }
  picture
}

// Groups are listed innermost first.
pub fn within(groups: [Group], take picture: Drawing) -> Drawing {
  for group in groups {
    inner = replace(edit picture, Drawing.new())
    picture.place(inner, group)
  }

  picture
}

// Each transform gets a group of its own, innermost first.
pub fn under(transforms: [Transform], take picture: Drawing) -> Drawing {
  within(transforms.map(transform => Group { transform }), picture)
}

pub fn clipped_by(clip: Shape, take picture: Drawing) -> Drawing {
  within([Group { clip }], picture)
}

pub fn ink_of(picture: Drawing) -> Bounds { picture.bounds() else panic("it can be seen") }
