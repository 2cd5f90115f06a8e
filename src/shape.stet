// The shapes that can be drawn. A Shape only holds numbers that SVG can.

import vectors { vec2 }
import ./attributes { attribute, number_attributes, spaced }
import ./bounds { Bounds, enclose }
import ./numbers { Problem, check_length, check_number, is_length, is_number }
import ./outline { Outline }
import ./transform { Point, Transform }

// `markup` is its tag and its geometry. It's spelled once, when it's made, and all the marks and
// clips that use the shape share that and its form. `box` is in its own coordinates.
pub type Shape {
  internal readonly form: Frozen<Form>,
  internal readonly markup: Frozen<Text>,
  internal readonly box: Bounds = Bounds { left: 0, top: 0, right: 0, bottom: 0 },
}

pub type Form = rect(Rect) | ellipse(Ellipse) | path(List<Outline>, FillRule)
pub data Rect { x: F64, y: F64, width: F64, height: F64, radius: F64 }
pub data Ellipse { center: Point, x_radius: F64, y_radius: F64 }

// Which parts of a path are inside it, where it overlaps itself. Under `even_odd`, an outline
// within another makes a hole. Under `nonzero`, it only does if it runs the other way round.
pub type FillRule = nonzero | even_odd

// For claims, this says which shapes SVG draws, without asking `is_empty`.
pub spec fn Shape.has_extent(self) -> Bool {
  match @form {
    :rect(rect) => rect.width != 0 and rect.height != 0
    :ellipse(ellipse) => ellipse.x_radius != 0 and ellipse.y_radius != 0
    :path(outlines, _) => outlines.size > 0
  }
}

// `radius` rounds the corners. As in CSS, a radius of more than half the shorter side makes a pill.
pub fn Shape.rect(x: F64, y: F64, width: F64, height: F64, radius: F64 = 0) -> Shape fails Problem {
  claim succeeds
    == (is_number(x)
      and is_number(y)
      and is_length(width)
      and is_length(height)
      and is_length(radius))
  claim if succeeds { result.has_extent() == (width > 0 and height > 0) }

  check_number("x", x)
  check_number("y", y)
  check_length("width", width)
  check_length("height", height)
  check_length("radius", radius)
  Shape.of(:rect(Rect { x, y, width, height, radius: min(radius, min(width, height) / 2) }))
}

// (x, y) is the center.
pub fn Shape.circle(x: F64, y: F64, radius: F64) -> Shape fails Problem {
  claim succeeds == (is_number(x) and is_number(y) and is_length(radius))
  claim if succeeds { result.has_extent() == (radius > 0) }

  Shape.ellipse(x, y, radius, radius)
}

// (x, y) is the center.
pub fn Shape.ellipse(x: F64, y: F64, x_radius: F64, y_radius: F64) -> Shape fails Problem {
  claim succeeds == (is_number(x) and is_number(y) and is_length(x_radius) and is_length(y_radius))
  claim if succeeds { result.has_extent() == (x_radius > 0 and y_radius > 0) }

  check_number("x", x)
  check_number("y", y)
  check_length("radius", x_radius)
  check_length("radius", y_radius)
  Shape.of(:ellipse(Ellipse { center: vec2(x, y), x_radius, y_radius }))
}

// Makes one shape of any number of outlines. One that's only a starting point draws nothing.
pub fn Shape.path(take outlines: List<Outline>, rule: FillRule = :nonzero) -> Shape {
  claim result.has_extent() == any outline in old outlines { outline.segments.size > 0 }

  outlines.retain(outline => not outline.segments.is_empty())
  Shape.of(:path(outlines, rule))
}

pub fn Shape.line(x1: F64, y1: F64, x2: F64, y2: F64) -> Shape fails Problem {
  Shape.polyline([(x1, y1), (x2, y2)])
}

pub fn Shape.polyline(points: [(F64, F64)]) -> Shape fails Problem {
  Shape.path([through(points) else return Shape.path([])])
}

pub fn Shape.polygon(points: [(F64, F64)], rule: FillRule = :nonzero) -> Shape fails Problem {
  outline = through(points) else return Shape.path([])
  Shape.path([outline.close()], rule)
}

fn through(points: [(F64, F64)]) -> Outline? {
  (first_x, first_y) = try points.first()
  var outline = Outline.from(first_x, first_y)
  for (x, y) in points[1..] { outline = outline.line_to(x, y) }
  outline
}

fn Shape.of(take form: Form) -> Shape {
  markup = Frozen.of(markup_of(form))
  var shape = Shape { form: Frozen.of(form), markup }
  if not shape.is_empty() { shape.box = shape.bounds(Transform {}) }
  shape
}

fn markup_of(form: Form) -> Text {
  match form {
    :rect(Rect { x, y, width, height, radius }) => {
      corners = if radius > 0 { number_attributes([("rx", radius)]) } else { "" }
      "rect{number_attributes([("x", x), ("y", y), ("width", width), ("height", height)])}{corners}"
    }
    :ellipse(Ellipse { center, x_radius, y_radius }) if x_radius == y_radius =>
      "circle{number_attributes([("cx", center.x), ("cy", center.y), ("r", x_radius)])}"
    :ellipse(Ellipse { center, x_radius, y_radius }) => "ellipse{number_attributes([("cx", center.x), ("cy", center.y), ("rx", x_radius), ("ry", y_radius)])}"
    :path(outlines, _) =>
      "path{attribute("d", outlines.map(outline => path_data(outline)).join(""))}"
  }
}

fn path_data(outline: Outline) -> Text {
  var out = "M{spaced([outline.start.x, outline.start.y])}"
  for segment in outline.segments {
    out.add(match segment {
      :line(end) => "L{spaced([end.x, end.y])}"
      :curve(leave, arrive, end) =>
        "C{spaced([leave.x, leave.y, arrive.x, arrive.y, end.x, end.y])}"
    })
  }

  if outline.is_closed { out + "Z" } else { out }
}

// SVG draws nothing for such a shape, not even its stroke.
internal fn Shape.is_empty(self) -> Bool {
  match @form {
    :rect(rect) => rect.width == 0 or rect.height == 0
    :ellipse(ellipse) => ellipse.x_radius == 0 or ellipse.y_radius == 0
    :path(outlines, _) => outlines.is_empty()
  }
}

// Measures the transformed shape itself. Transforming its box would give too much after a rotation.
internal fn Shape.bounds(self, transform: Transform) -> Bounds {
  require not @is_empty()

  claim if @form is :path(outlines, _) {
    every outline in outlines { result.holds(outline.bounds(transform)) }
  }

  match @form {
    :rect(rect) => {
      [first, second, third, fourth] = rect.corner_centers()
      Bounds.at(transform.apply(first))
        .union(Bounds.at(transform.apply(second)))
        .union(Bounds.at(transform.apply(third)))
        .union(Bounds.at(transform.apply(fourth)))
        .swept(rect.radius, rect.radius, transform)
    }
    :ellipse(Ellipse { center, x_radius, y_radius }) =>
      Bounds.at(transform.apply(center)).swept(x_radius, y_radius, transform)
    :path(outlines, _) =>
      enclose(outlines.map(outline => outline.bounds(transform))) else panic("it isn't empty")
  }
}

// Returns the point that a viewer finds the rest of the shape from, and so moves it by rounding.
// librsvg reads all the digits of a path.
internal fn Shape.anchor(self) -> Point {
  match @form {
    :rect(rect) => vec2(rect.x, rect.y)
    :ellipse(ellipse) => ellipse.center
    :path(..) => vec2(0, 0)
  }
}

// Returns the size of the largest x and y that go into placing a corner of the shape's box.
internal fn Shape.largest_at(self, corner: Point) -> Point { corner.abs().max(@anchor().abs()) }

// The same, for the side of the shape that's farthest this way. Any of a curve's points may go into
// that.
internal fn Shape.largest_toward(self, way: Point) -> Point {
  largest = @largest_at(@box.corner_toward(way))
  is_curved = @form is :path(outlines, _)
    and outlines.any(outline => outline.segments.any(segment => segment is :curve(..)))
  if is_curved { largest.max(@largest_at(@box.corner_toward(-way))) } else { largest }
}

// Returns none for a shape that's smooth all the way round, and so has no joins or caps.
internal fn Shape.cornered_outlines(self) -> List<Outline>? {
  match @form {
    :rect(rect) if rect.radius == 0 => [Outline.of_corners(rect.corner_centers())]
    :rect(_) | :ellipse(_) => none
    :path(outlines, _) => outlines
  }
}

// Returns what a smooth shape becomes if its radii are no more than `speck`, and a viewer takes
// them for 0.
internal fn Shape.collapsed_outline(self, speck: F64) -> Outline? {
  match @form {
    :rect(rect) if rect.radius <= speck =>
      Outline.of_corners(Rect { ..rect, radius: 0 }.corner_centers())
    :ellipse(Ellipse { center, x_radius, y_radius }) if max(x_radius, y_radius) <= speck =>
      Outline.of_corners([center; 4])
    else => none
  }
}

// The centers of the circles that round the corners, clockwise from the top left.
fn Rect.corner_centers(self) -> [Point; 4] {
  (left, right) = (@x + @radius, @x + @width - @radius)
  (top, bottom) = (@y + @radius, @y + @height - @radius)
  [vec2(left, top), vec2(right, top), vec2(right, bottom), vec2(left, bottom)]
}
