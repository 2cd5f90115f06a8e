// Affine transforms. As in SVG, y points down, and angles are in degrees and turn clockwise.

import vectors { Vec2, vec2 }
import ./numbers { is_in_range, is_number, viewer_precision }

pub type Point = Vec2<F64>

// Takes (x, y) to (a x + c y + e, b x + d y + f), as SVG's matrix(a b c d e f) does. `Transform {}`
// changes nothing.
pub data Transform { a: F64 = 1, b: F64 = 0, c: F64 = 0, d: F64 = 1, e: F64 = 0, f: F64 = 0 }

pub fn Transform.translate(x: F64, y: F64) -> Transform { Transform { e: x, f: y } }

// A negative factor mirrors. Without `y`, both axes are scaled alike.
pub fn Transform.scale(x: F64, y: F64? = none) -> Transform { Transform { a: x, d: y else x } }

pub fn Transform.rotate(degrees: F64, around: (F64, F64) = (0, 0)) -> Transform {
  (x, y) = around
  turned = direction(degrees)
  Transform.translate(-x, -y)
    .then(Transform { a: turned.x, b: turned.y, c: -turned.y, d: turned.x })
    .then(Transform.translate(x, y))
}

// Leans the y axis toward x by `x_degrees`, and the x axis toward y by `y_degrees`.
pub fn Transform.skew(x_degrees: F64, y_degrees: F64 = 0) -> Transform {
  Transform { b: slope(y_degrees), c: slope(x_degrees) }
}

// Returns the transform that does this one first, and then `next`.
pub fn Transform.then(self, next: Transform) -> Transform {
  Transform {
    a: next.a * @a + next.c * @b,
    b: next.b * @a + next.d * @b,
    c: next.a * @c + next.c * @d,
    d: next.b * @c + next.d * @d,
    e: next.a * @e + next.c * @f + next.e,
    f: next.b * @e + next.d * @f + next.f,
  }
}

internal fn Transform.apply(self, point: Point) -> Point {
  vec2(@a * point.x + @c * point.y + @e, @b * point.x + @d * point.y + @f)
}

internal fn Transform.without_shift(self) -> Transform { Transform { ..self, e: 0, f: 0 } }

// How many times larger it makes an area. That's negative if it mirrors.
internal fn Transform.determinant(self) -> F64 { @a * @d - @b * @c }

// Returns what cancels all of it but its shift, and leaves an even scale by its determinant.
internal fn Transform.adjugate(self) -> Transform { Transform { a: @d, b: -@b, c: -@c, d: @a } }

// Returns what cancels all of it.
internal fn Transform.inverse(self) -> Transform {
  Transform.translate(-@e, -@f).then(@adjugate()).then(Transform.scale(1 / @determinant()))
}

// Returns the largest x and y, of either sign, that the square from -1 to 1 is taken to.
internal fn Transform.reach(self) -> Point {
  vec2(@a.abs() + @c.abs() + @e.abs(), @b.abs() + @d.abs() + @f.abs())
}

internal fn Transform.in_single_precision(self) -> Transform {
  Transform {
    a: single(@a),
    b: single(@b),
    c: single(@c),
    d: single(@d),
    e: single(@e),
    f: single(@f),
  }
}

fn single(number: F64) -> F64 { F64(F32(number)) }

// Returns how far a viewer moves a point, by reading it in single precision.
pub fn rounding_of(point: Point) -> Point { point.map(number => single(number)) - point }

// Whether SVG can hold all six numbers.
internal fn Transform.is_writable(self) -> Bool {
  claim result
    == (is_number(@a)
      and is_number(@b)
      and is_number(@c)
      and is_number(@d)
      and is_number(@e)
      and is_number(@f))

  [@a, @b, @c, @d, @e, @f].all(number => is_in_range(number))
}

// For claims, this says so of several, without asking `is_writable`.
pub spec fn can_be_held(transforms: [Transform]) -> Bool {
  every each in transforms {
    every number in [each.a, each.b, each.c, each.d, each.e, each.f] { is_number(number) }
  }
}

// Whether an upright box ends up with a slanted side.
internal fn Transform.is_slanted(self) -> Bool { (@a != 0 and @b != 0) or (@c != 0 and @d != 0) }

// Whether it squashes the plane into a line or a point.
internal fn Transform.is_flat(self) -> Bool { @a * @d == @b * @c }

// Whether a viewer may find that it does. Only a squash in a slanted direction counts, since it's
// written as a difference of larger numbers. An axis can be scaled by any factor but 0.
internal fn Transform.is_nearly_flat(self) -> Bool {
  @determinant().abs() <= (@a * @d).abs() * viewer_precision
}

// Returns the point at this angle on a circle of radius 1. It's exact at quarter turns, where an
// error of 1e-16 would show in the document and could widen the frame.
pub fn direction(degrees: F64) -> Point {
  angle = degrees.floor_mod(360)
  if angle == 90 { return vec2(0, 1) }
  if angle == 180 { return vec2(-1, 0) }
  if angle == 270 { return vec2(0, -1) }
  vec2(angle.to_radians().cos(), angle.to_radians().sin())
}

fn slope(degrees: F64) -> F64 {
  along = direction(degrees)
  along.y / along.x
}
