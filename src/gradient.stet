// Linear and radial gradients, as a caller gives them. fitting.stet fits one to its shape.

import vectors { vec2 }
import ./attributes { attribute, color, number_attributes, transforms_attribute }
import ./definitions { Child, Definition }
import ./numbers {
  Problem, check_between, check_length, check_number, is_fraction, is_length, is_number,
}
import ./style { Rgb }
import ./transform { Point, Transform, can_be_held }

// It's spelled once, when it's made, and every shape that uses it shares that.
pub type Gradient {
  internal readonly definition: Frozen<Definition>,
  internal readonly units: Units,
  internal readonly is_visible: Bool,
  internal readonly course: Frozen<Course>,
}

// Where a gradient's colors run. One that has no size runs nowhere.
internal type Course = line(Point, Point) | circle(Point, F64) | nowhere

// The offset and the opacity are from 0 to 1.
pub data Stop { offset: F64, color: Rgb, opacity: F64 = 1 }

// With `shape`, a gradient's coordinates run from 0 to 1 across the box of each shape that it
// paints. With `drawing`, they're the same as the shape's own.
pub type Units = shape | drawing

// librsvg takes a radius for 0 if it's a smaller share of its shape than this.
const least_radius = 1e-5

// Returns opaque stops at equal distances from each other.
pub fn Stop.evenly(colors: [Rgb]) -> List<Stop> {
  gaps = F64(max(colors.size - 1, 1))
  List.filled_by(colors.size, index => Stop { offset: F64(index) / gaps, color: colors[index] })
}

pub spec fn are_valid(stops: [Stop]) -> Bool {
  stops.size > 0 and every stop in stops { is_fraction(stop.offset) and is_fraction(stop.opacity) }
}

pub spec fn are_all_clear(stops: [Stop]) -> Bool {
  every stop in stops { stop.opacity == 0 }
}

internal spec fn Gradient.is_solid(self) -> Bool {
  @definition.children.size == 1 and @units is :drawing
}

// By default it runs across each shape from left to right.
pub fn Gradient.linear(
  stops: [Stop],
  from: (F64, F64) = (0, 0),
  to: (F64, F64) = (1, 0),
  units: Units = :shape,
) -> Gradient fails Problem {
  claim succeeds
    == (are_valid(stops)
      and is_number(from.0)
      and is_number(from.1)
      and is_number(to.0)
      and is_number(to.1))
  claim if succeeds { result.is_visible == not are_all_clear(stops) }
  claim if succeeds {
    if from == to { result.is_solid() } else { result.units == units }
  }

  for number in [from.0, from.1] { check_number("from", number) }
  for number in [to.0, to.1] { check_number("to", number) }
  if from == to { return Gradient.solid(stops) }
  Gradient.of(:line(vec2(from.0, from.1), vec2(to.0, to.1)), stops, units)
}

// By default it runs from the middle of each shape to the sides of its box.
pub fn Gradient.radial(
  stops: [Stop],
  center: (F64, F64) = (0.5, 0.5),
  radius: F64 = 0.5,
  units: Units = :shape,
) -> Gradient fails Problem {
  claim succeeds
    == (are_valid(stops) and is_number(center.0) and is_number(center.1) and is_length(radius))
  claim if succeeds { result.is_visible == not are_all_clear(stops) }
  claim if succeeds {
    if radius == 0 or (units is :shape and radius < 1e-5) {
      result.is_solid()
    } else {
      result.units == units
    }
  }

  for number in [center.0, center.1] { check_number("center", number) }
  check_length("radius", radius)
  if radius == 0 or (units is :shape and radius < least_radius) { return Gradient.solid(stops) }
  Gradient.of(:circle(vec2(center.0, center.1), radius), stops, units)
}

// SVG paints a gradient that has no size in its last stop's color, but librsvg doesn't. It does
// paint one that has only that stop, and in these units it needs no box.
fn Gradient.solid(stops: [Stop]) -> Gradient {
  whole = Gradient.of(:nowhere, stops, :drawing)
  children = copy whole.definition.children.last_items(1)
  Gradient { ..whole, definition: Frozen.of(Definition { ..whole.definition.value, children }) }
}

fn Gradient.of(course: Course, stops: [Stop], units: Units) -> Gradient {
  if stops.is_empty() { fail Problem.no_stops }
  for stop in stops {
    check_between("offset", stop.offset, 0, 1)
    check_between("opacity", stop.opacity, 0, 1)
  }

  // SVG would move a stop that's out of order. Stops that tie keep their order, and make an edge.
  children = stops.sorted_by(stop => stop.offset).map(stop => stop_element(stop))
  tag = if course is :circle(..) { "radialGradient" } else { "linearGradient" }
  attributes = course.attributes() + units_attribute(units)
  Gradient {
    definition: Frozen.of(Definition { tag, attributes, children }),
    units,
    is_visible: stops.any(stop => stop.opacity > 0),
    course: Frozen.of(course),
  }
}

// Returns a gradient that refers to this one for its stops. Transforms are listed outermost first.
// If SVG can't hold one, the gradient stays as it is.
internal fn Gradient.rewritten(
  self,
  course: Course,
  units: Units,
  transforms: [Transform],
) -> Gradient {
  claim if can_be_held(transforms) { result.refers_to(self) } else { identical(result, self) }

  if not transforms.all(each => each.is_writable()) { return self }
  attributes = course.attributes()
    + units_attribute(units)
    + transforms_attribute("gradientTransform", transforms)
  Gradient {
    ..self,
    definition: Frozen.of(Definition { tag: @definition.tag, attributes, template: @definition }),
    units,
  }
}

// Whether it's of the same kind as the other, and has no stops but the other's.
internal spec fn Gradient.refers_to(self, other: Gradient) -> Bool {
  @definition.tag == other.definition.tag
    and @definition.template == other.definition
    and @definition.children.size == 0
}

// Returns what takes a course that runs from the origin to (1, 0) to this one.
internal fn Course.axes(self) -> Transform {
  (start, way) = match self {
    :line(from, to) => (from, to - from)
    :circle(center, radius) => (center, vec2(radius, 0))
    :nowhere => return Transform {}
  }

  Transform { a: way.x, b: way.y, c: -way.y, d: way.x, e: start.x, f: start.y }
}

// Returns one of the same kind that runs from the origin, this far along the x axis.
internal fn Course.from_origin(self, length: F64) -> Course {
  if self is :circle(..) { :circle(vec2(0, 0), length) } else { :line(vec2(0, 0), vec2(length, 0)) }
}

internal fn Course.in_units_of(self, unit: F64) -> Course {
  match self {
    :line(from, to) => :line(from / unit, to / unit)
    :circle(center, radius) => :circle(center / unit, radius / unit)
    :nowhere => :nowhere
  }
}

fn Course.attributes(self) -> Text {
  match self {
    :line(from, to) =>
      number_attributes([("x1", from.x), ("y1", from.y), ("x2", to.x), ("y2", to.y)])
    :circle(center, radius) =>
      number_attributes([("cx", center.x), ("cy", center.y), ("r", radius)])
    :nowhere => ""
  }
}

fn units_attribute(units: Units) -> Text {
  match units {
    :shape => ""
    :drawing => attribute("gradientUnits", "userSpaceOnUse")
  }
}

fn stop_element(stop: Stop) -> Child {
  fade = if stop.opacity < 1 { number_attributes([("stop-opacity", stop.opacity)]) } else { "" }
  offset = number_attributes([("offset", stop.offset)])
  Child { start: Frozen.of("stop{offset}{attribute("stop-color", color(stop.color))}{fade}") }
}
