test "quarter turns are exact, and clockwise on the screen" {
  expect Transform.rotate(each(90, 450, -270)).apply(vec2(2, 0)) == vec2(0, 2)
  expect Transform.rotate(180, around: (5, 5)).apply(vec2(0, 1)) == vec2(10, 9)
  expect Transform.rotate(each(270, -90), around: (1, 2)).apply(vec2(3, 2)) == vec2(1, 0)
  expect Transform.rotate(360) == Transform {}
}

test "then does its receiver first" {
  (shift, double) = (Transform.translate(1, 0), Transform.scale(2))
  expect shift.then(double).apply(vec2(0, 1)) == vec2(2, 2)
  expect double.then(shift).apply(vec2(0, 1)) == vec2(1, 2)
}

test "a skew leans one axis, and a right angle can't be written" {
  expect (Transform.skew(45).apply(vec2(0, 1)) - vec2(1.0, 1.0)).length() < 1e-12
  expect (Transform.skew(0, 45).apply(vec2(1, 0)) - vec2(1.0, 1.0)).length() < 1e-12
  expect not Transform.skew(90).is_writable() and not Transform.rotate(F64.infinity()).is_writable()
}

test "any angle turns or leans by that much" {
  degrees = each(-80.0, -0.01, 0.01, 30, 100, 200, 400)
  (angle, point) = (degrees.to_radians(), vec2(1.0, 0.0))
  expect (Transform.rotate(degrees).apply(point) - vec2(angle.cos(), angle.sin())).length() < 1e-12
  expect Transform.skew(degrees).c.is_near(angle.tan(), 1e-12)
  expect Transform.skew(0, degrees).b.is_near(angle.tan(), 1e-12)
}

fn of_integers(numbers: [i8; 6]) -> Transform {
  [a, b, c, d, e, f] = numbers
  Transform { a: F64(a), b: F64(b), c: F64(c), d: F64(d), e: F64(e), f: F64(f) }
}

test "a composed transform does what its parts do" (first: [i8; 6], second: [i8; 6], x: i8, y: i8) {
  point = vec2(F64(x), F64(y))
  expect of_integers(first).then(of_integers(second)).apply(point)
    == of_integers(second).apply(of_integers(first).apply(point))
}

test "an inverse takes each point back, and a shift can be left out" (
  numbers: [i8; 6],
  x: i8,
  y: i8,
) {
  (transform, point) = (of_integers(numbers), vec2(F64(x), F64(y)))
  moved = transform.apply(point)
  expect transform.without_shift().apply(point) == moved - transform.apply(vec2(0, 0))
  expect (transform.determinant() == 0) == transform.is_flat()
  if not transform.is_flat() {
    expect (transform.inverse().apply(moved) - point).length() < 1e-6
  }
}
