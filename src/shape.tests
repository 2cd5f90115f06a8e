test "a rounded rectangle that's turned is measured around its corners" {
  bounds = Shape.rect(-5, -5, 10, 10, radius: 2).bounds(Transform.rotate(45))
  expect bounds.right.is_near(3 * 2.0.sqrt() + 2, 1e-12)
  expect bounds.top.is_near(-3 * 2.0.sqrt() - 2, 1e-12)
}

test "turning a circle doesn't widen its box" {
  bounds = Shape.circle(0, 0, 5).bounds(Transform.rotate(each(10, 45, 200)))
  expect bounds.left.is_near(-5, 1e-12) and bounds.bottom.is_near(5, 1e-12)
}

test "an ellipse follows a mirror and a quarter turn" {
  transform = Transform.scale(-2, 1).then(Transform.rotate(90))
  expect Shape.ellipse(1, 0, 3, 4).bounds(transform)
    == Bounds { left: -4, top: -8, right: 4, bottom: 4 }
}

test "a shape's numbers are checked" {
  expect Shape.rect(F64.nan(), 0, 1, 1) fails :bad_number("x")
  expect Shape.rect(0, 0, 1, -1) fails :bad_number("height")
  expect Shape.rect(0, 0, 1, 1, radius: -1) fails :bad_number("radius")
  expect Shape.circle(0, 1e39, 1) fails :bad_number("y")
  expect Shape.ellipse(0, 0, 1, F64.infinity()) fails :bad_number("radius")
}
