// The shapes that can be drawn. A Shape only holds numbers that SVG can.

import vectors { vec2 }
import ./bounds { Bounds }
import ./numbers { Problem, check_length, check_number }
import ./transform { Point, Transform }

pub type Shape { internal readonly form: Form }

pub type Form = rect(Rect) | ellipse(Ellipse)
pub data Rect { x: F64, y: F64, width: F64, height: F64, radius: F64 }
pub data Ellipse { center: Point, x_radius: F64, y_radius: F64 }

// `radius` rounds the corners. As in CSS, a radius of more than half the shorter side makes a pill.
pub fn Shape.rect(x: F64, y: F64, width: F64, height: F64, radius: F64 = 0) -> Shape fails Problem {
  check_number("x", x)
  check_number("y", y)
  check_length("width", width)
  check_length("height", height)
  check_length("radius", radius)
  Shape { form: :rect(Rect { x, y, width, height, radius: min(radius, min(width, height) / 2) }) }
}

// (x, y) is the center.
pub fn Shape.circle(x: F64, y: F64, radius: F64) -> Shape fails Problem {
  Shape.ellipse(x, y, radius, radius)
}

// (x, y) is the center.
pub fn Shape.ellipse(x: F64, y: F64, x_radius: F64, y_radius: F64) -> Shape fails Problem {
  check_number("x", x)
  check_number("y", y)
  check_length("radius", x_radius)
  check_length("radius", y_radius)
  Shape { form: :ellipse(Ellipse { center: vec2(x, y), x_radius, y_radius }) }
}

// SVG draws nothing for such a shape, not even its stroke.
internal fn Shape.is_empty(self) -> Bool {
  match @form {
    :rect(rect) => rect.width == 0 or rect.height == 0
    :ellipse(ellipse) => ellipse.x_radius == 0 or ellipse.y_radius == 0
  }
}

// Measures the transformed shape itself. Transforming its box would give too much after a rotation.
internal fn Shape.bounds(self, transform: Transform) -> Bounds {
  require not @is_empty()

  match @form {
    :rect(rect) => {
      [first, second, third, fourth] = rect.corner_centers()
      Bounds.at(transform.apply(first))
        .union(Bounds.at(transform.apply(second)))
        .union(Bounds.at(transform.apply(third)))
        .union(Bounds.at(transform.apply(fourth)))
        .swept(rect.radius, rect.radius, transform)
    }
    :ellipse(Ellipse { center, x_radius, y_radius }) =>
      Bounds.at(transform.apply(center)).swept(x_radius, y_radius, transform)
  }
}

// The centers of the circles that round the corners, clockwise from the top left.
fn Rect.corner_centers(self) -> [Point; 4] {
  (left, right) = (@x + @radius, @x + @width - @radius)
  (top, bottom) = (@y + @radius, @y + @height - @radius)
  [vec2(left, top), vec2(right, top), vec2(right, bottom), vec2(left, bottom)]
}
