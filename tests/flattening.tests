// Tries transforms that squash a drawing into a line. Unless the line is level or upright, rounding
// seldom leaves their determinant at exactly 0.

import drawing { Drawing, Group, Shape, Stroke, Style, Transform }

const outlined = Style { fill: :color(0), stroke: Stroke { paint: :color(0) } }

// Returns a card inside a group for each transform, innermost first.
fn card_under(transforms: [Transform]) -> Drawing {
  var picture = Drawing.new()
  picture.add(Shape.rect(0, 0, 100, 50), outlined)
  for transform in transforms {
    inner = replace(edit picture, Drawing.new())
    picture.place(inner, Group { transform })
  }

  picture
}

fn expect_no_trace(picture: Drawing) {
  expect picture.bounds() is none
  expect not picture.svg().contains("<rect")
}

test "a drawing that's projected onto a slanted line leaves no trace" {
  projection = Transform.rotate(45).then(Transform.scale(1, 0)).then(Transform.rotate(-45))
  expect_no_trace(card_under([each(projection, Transform.skew(45, 45), Transform.skew(85, 5))]))
}

test "a card that's flipped edge on leaves no trace, though no one group flattens it" {
  edge_on = Transform.scale(90.0.to_radians().cos(), 1)
  expect_no_trace(card_under([Transform.rotate(21), edge_on, Transform.rotate(20)]))
}
