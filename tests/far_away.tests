// Checks the frame of a drawing that's small beside its own coordinates or shifts, as a plan on a
// map is. A viewer reads such numbers to about seven digits.

import drawing { Drawing, Group, Shape, Stroke, Style, Transform }
import ./strict_svg { read_document }

const walls = Style { stroke: Stroke { paint: :color(0), width: 0.2 } }

// A number as a viewer reads it.
fn single(number: F64) -> F64 { F64(F32(number)) }

fn plan_at(x: F64, y: F64) -> Shape {
  Shape.polygon([(x, y), (x + 30, y), (x + 30, y + 12), (x, y + 12)])
}

fn walled(shape: Shape, group: Group = Group {}) -> Drawing {
  var picture = Drawing.new()
  picture.group(group, (edit inner) => inner.add(copy shape, walls))
  picture
}

// (left, top) is where a viewer puts the plan's corner.
fn expect_four_walls(picture: Drawing, left: F64, top: F64) {
  [x, y, width, height] = read_document(picture.svg()).view_box.map(number => single(number))
    else panic("a view box has four numbers")
  expect x <= left - 0.1 and left + 30.1 <= x + width
  expect y <= top - 0.1 and top + 12.1 <= y + height

  (frame, box) = (picture.frame(), picture.bounds() else panic("it can be seen"))
  expect box.left - frame.x <= 0.8 and frame.x + frame.width - box.right <= 0.8
  expect box.top - frame.y <= 5.7 and frame.y + frame.height - box.bottom <= 5.7
}

test "a plan in map coordinates has all four walls" {
  // librsvg reads all the digits of a path, but not of a rectangle.
  expect_four_walls(walled(plan_at(500_000, 5_432_100.3)), 500_000, 5_432_100.3)
  expect_four_walls(walled(Shape.rect(500_000, 5_432_100.3, 30, 12)), 500_000, single(5_432_100.3))
}

test "a plan in map coordinates has exact bounds" {
  shape = each(plan_at(500_000, 5_432_100.3), Shape.rect(500_000, 5_432_100.3, 30, 12))
  box = walled(shape).bounds() else panic("it can be seen")
  expect box.left.is_near(499_999.9, 1e-6) and box.top.is_near(5_432_100.2, 1e-6)
  expect box.right.is_near(500_030.1, 1e-6) and box.bottom.is_near(5_432_112.4, 1e-6)
}

test "a plan that's moved from map coordinates to the origin has all four walls" {
  home = Group { transform: Transform.translate(-500_000, -5_432_100.3) }
  moved = walled(plan_at(500_000, 5_432_100.3), home)
  expect_four_walls(moved, 0, 5_432_100.3 - single(5_432_100.3))
}

test "a plan that's drawn at the origin takes no more room" {
  expect walled(plan_at(0, 0)).svg().contains(`viewBox="-0.1 -0.1 30.3 12.2"`)
}
