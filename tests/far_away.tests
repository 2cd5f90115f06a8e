// Checks the frame of a drawing that's small beside its own coordinates or shifts, as a plan on a
// map is. A viewer reads such numbers to about seven digits.

import drawing { Drawing, Frame, Group, Shape, Stroke, Style, Transform }
import random { Rng }
import ./support/placement { sheet_of }
import ./support/strict_svg { Element, numbers_in, read_document }
import /test/support/building { clipped_by, filled, ink_of, styled, under }

const walls = Style { stroke: Stroke { paint: :color(0), width: 0.2 } }

// A number as a viewer reads it.
fn single(number: F64) -> F64 { F64(F32(number)) }

fn plan_at(x: F64, y: F64) -> Shape {
  Shape.polygon([(x, y), (x + 30, y), (x + 30, y + 12), (x, y + 12)])
}

// (left, top) is where a viewer puts the plan's corner.
fn expect_four_walls(picture: Drawing, left: F64, top: F64) {
  [x, y, width, height] = read_document(picture.svg()).view_box.map(number => single(number))
    else panic("a view box has four numbers")
  expect x <= left - 0.1 and left + 30.1 <= x + width
  expect y <= top - 0.1 and top + 12.1 <= y + height

  (frame, box) = (picture.frame(), ink_of(picture))
  expect box.left - frame.x <= 0.8 and frame.x + frame.width - box.right <= 0.8
  expect box.top - frame.y <= 5.7 and frame.y + frame.height - box.bottom <= 5.7
}

test "a plan in map coordinates has all four walls" {
  // librsvg reads all the digits of a path, but not of a rectangle.
  expect_four_walls(styled(plan_at(500_000, 5_432_100.3), walls), 500_000, 5_432_100.3)
  rect = Shape.rect(500_000, 5_432_100.3, 30, 12)
  expect_four_walls(styled(rect, walls), 500_000, single(5_432_100.3))
}

test "a plan in map coordinates has exact bounds" {
  shape = each(plan_at(500_000, 5_432_100.3), Shape.rect(500_000, 5_432_100.3, 30, 12))
  box = ink_of(styled(shape, walls))
  expect box.left.is_near(499_999.9, 1e-6) and box.top.is_near(5_432_100.2, 1e-6)
  expect box.right.is_near(500_030.1, 1e-6) and box.bottom.is_near(5_432_112.4, 1e-6)
}

test "a plan that's moved from map coordinates to the origin has all four walls" {
  home = Transform.translate(-500_000, -5_432_100.3)
  moved = under([home], styled(plan_at(500_000, 5_432_100.3), walls))
  expect_four_walls(moved, 0, 5_432_100.3 - single(5_432_100.3))
}

test "a plan that's drawn at the origin takes no more room" {
  expect styled(plan_at(0, 0), walls).svg().contains(`viewBox="-0.1 -0.1 30.3 12.2"`)
}

test "room begins a thousand frames from the origin" {
  way = each(-1.0, 1.0)
  expect spare_room(filled(Shape.circle(way * 99_000, way * 99_000, 50))) == [0, 0, 0, 0]
  expect spare_room(filled(Shape.circle(way * 101_000, 0, 50))) == [1, 0, 1, 0]
}

type Corners = List<(F64, F64)>

// A rectangle's x, y, width and height.
type Box = [F64; 4]

fn corners_of(box: Box) -> Corners {
  [x, y, width, height] = box
  [(x, y), (x + width, y), (x + width, y + height), (x, y + height)]
}

fn rect_of(box: Box) -> Shape { Shape.rect(box[0], box[1], box[2], box[3]) }

// Moves the corners by the transforms that the document has around its one shape.
fn as_viewed(corners: Corners, elements: [Element]) -> Corners {
  group = elements.first_where(element => element.tag == "g") else return corners
  inside = as_viewed(corners, group.children)
  text = group.attributes.get("transform") else return inside
  given = numbers_in(text).map(number => single(number))
  n = if given.size == 2 { [1.0, 0, 0, 1] + given } else { given }
  inside.map(((x, y)) => (n[0] * x + n[2] * y + n[4], n[1] * x + n[3] * y + n[5]))
}

// Returns how far the box is cut off on the left, the top, the right and the bottom. Some viewers
// round its own numbers, and some don't.
fn losses(picture: Drawing, box: Box) -> [F64; 4] { losses_in(picture.svg(), box) }

fn losses_in(svg: Str, box: Box) -> [F64; 4] {
  document = read_document(svg)
  view = document.view_box.map(number => single(number))
  own = corners_of(box)
    + corners_of([single(box[0]), single(box[1]), single(box[2]), single(box[3])])
  var lost = [0.0; 4]
  for (x, y) in as_viewed(own, document.body) {
    beyond = [view[0] - x, view[1] - y, x - view[0] - view[2], y - view[1] - view[3]]
    for side in 0..4 { lost[side] = max(lost[side], beyond[side]) }
  }

  lost
}

// Returns the room beyond the bounds on each side.
fn spare_room(picture: Drawing) -> [F64; 4] {
  (frame, box) = (picture.frame(), ink_of(picture))
  [
    box.left - frame.x,
    box.top - frame.y,
    frame.x + frame.width - box.right,
    frame.y + frame.height - box.bottom,
  ]
}

// Returns a millionth of the largest coordinate or shift, as scaled, along x and along y.
fn allowances(box: Box, transforms: [Transform]) -> [F64; 2] {
  var outer = Transform {}, terms = List<(Transform, F64, F64)>()
  for transform in transforms.reversed() {
    terms.push((outer, transform.e, transform.f))
    outer = transform.then(outer)
  }

  for (x, y) in corners_of(box) { terms.push((outer, x, y)) }
  var largest = [0.0; 2]
  for (by, x, y) in terms {
    largest[0] = max(largest[0], max((by.a * x).abs(), (by.c * y).abs()))
    largest[1] = max(largest[1], max((by.b * x).abs(), (by.d * y).abs()))
  }

  [largest[0] / 1e6, largest[1] / 1e6]
}

// It's anywhere from 1 to a billion, either side of 0.
fn any_place(edit rng: Rng) -> F64 { (rng.float() * 2 - 1) * 10.0.powi(rng.between(0, 9)) }

fn any_move(edit rng: Rng, box: Box) -> Transform {
  match rng.below(5) {
    0 => Transform.translate(-box[0], -box[1])
    1 => Transform.translate(any_place(edit rng), any_place(edit rng))
    2 => Transform.rotate(F64(rng.below(24) * 15))
    3 => Transform.rotate(rng.float() * 360, around: (box[0], box[1]))
    else => Transform.scale(0.1 + rng.float() * 9, -0.1 - rng.float() * 9)
  }
}

type Role = shape | polygon | clip

fn any_scene(edit rng: Rng) -> (Box, List<Transform>, Drawing) {
  box = [any_place(edit rng), any_place(edit rng), 1 + rng.float() * 99, 1 + rng.float() * 99]
  transforms = List.filled_by(rng.below(4), _ => any_move(edit rng, box))
  picture = under(transforms, match each(Role.all) {
    :shape => filled(rect_of(box))
    :polygon => filled(Shape.polygon(corners_of(box)))
    :clip => clipped_by(rect_of(box), filled(Shape.circle(0, 0, 1e12)))
  })

  (box, transforms, picture)
}

test "wherever a shape or a clip is, a viewer sees all of it, and the frame takes only its allowance" {
  var rng = random.new(each(0..400))
  (box, transforms, picture) = any_scene(edit rng)
  bounds = ink_of(picture)
  size = max(bounds.right - bounds.left, bounds.bottom - bounds.top)
  (lost, spare, step) = (losses(picture, box), spare_room(picture), min(size / 100, 1))
  for side in 0..4 {
    allowance = allowances(box, transforms)[side % 2]
    rounding = step * if side < 2 { 1 } else { 2 }
    expect 0 <= spare[side] <= rounding + if allowance < size / 1000 { 0 } else { allowance }
    expect lost[side] <= if allowance < (size + 3 * step) / 1000 { size / 4000 } else { 0 }
  }
}

test "nothing is cut off where the roundings of many groups add up" {
  box: Box = [500_000, 5_432_100.3, 30, 12]
  pair = each(
    [Transform.translate(0, -5_432_100.2), Transform.translate(0, 5_432_100.3)],
    [Transform.translate(0, 8_000_002), Transform.translate(0, 8_000_002)],
    [Transform.scale(1.1), Transform.scale(1 / 1.1)],
    [Transform.rotate(7), Transform.rotate(-3)],
  )

  transforms = List.filled_by(each(20, 60, 150), at => pair[at % 2])
  expect losses(under(transforms, filled(rect_of(box))), box) == [0, 0, 0, 0]
}

test "shifts that a viewer reads exactly take no more room, however many there are" {
  transforms =
    List.filled_by(60, at => Transform.translate(if at % 2 == 0 { 4e6 } else { -4e6 }, 0))
  [left, top, right, bottom] = spare_room(under(transforms, filled(Shape.rect(0, 0, 100, 100))))
  expect left <= 4 and right <= 4 and top == 0 and bottom == 0
}

test "roundings that folding takes out of a document take no room" {
  inner = List.filled_by(200, at => Transform.translate(0, [-5_432_100.2, 5_432_100.3][at % 2]))
  transforms = inner + List.filled(64, Transform.translate(1, 0))
  expect spare_room(under(transforms, filled(Shape.rect(0, 0, 100, 100)))).all(room => room <= 5.5)
}

test "a shape that's just outside its clip takes no room, though it may slip inside" {
  neighbor = under([Transform.translate(-5e6, 0)], filled(Shape.rect(5e6 + 100, 0, 50, 50)))
  var picture = filled(Shape.rect(10, 10, 20, 20))
  picture.place(neighbor, Group { clip: Shape.rect(0, 0, 100, 100) })
  expect picture.frame() == Frame { x: 10, y: 10, width: 20, height: 20 }
}

test "large numbers that don't place a side of the frame take no room" {
  window = Shape.rect(0, 0, 100, 100)
  var picture = filled(Shape.rect(10, 10, 20, 20))
  picture.place(
    each(
      clipped_by(window, filled(Shape.rect(1e9, 1e9, 5, 5))),
      clipped_by(window, filled(Shape.rect(100, 0, 1e9, 1e9))),
      clipped_by(Shape.circle(0, 0, 1e9), filled(Shape.rect(10, 10, 20, 20))),
      clipped_by(Shape.rect(10, 10, 20, 20), filled(Shape.circle(0, 0, 1e9))),
      clipped_by(
        Shape.rect(-70, -70, 100, 100),
        filled(Shape.polygon([(10, 10), (1e9, 10), (10, 1e9)])),
      ),
      under([Transform.translate(-1e6, -1e6)], filled(Shape.rect(1e6 + 15, 1e6 + 15, 5, 5))),
    )
  )

  expect picture.frame() == Frame { x: 10, y: 10, width: 20, height: 20 }
}

test "the near edge of a vast shape is held, though a clip hides its large numbers" {
  // A viewer moves the horizon from 0.2 to 0, and the sky's edge from 0.3 to 0.5.
  window = Shape.rect(-5, -5, 10, 10)
  horizon = clipped_by(window, filled(Shape.circle(0, 6_371_000.2, 6_371_000))).frame()
  expect -5 <= horizon.y <= 0 and horizon.y + horizon.height <= 5.2
  sky = clipped_by(window, filled(Shape.rect(-5, -6_371_000, 10, 6_371_000.3))).frame()
  expect sky.y == -5 and 0.5 <= sky.y + sky.height

  // This one's height has no part in where its top is.
  expect clipped_by(window, filled(Shape.rect(-5, 0.5, 10, 6_371_000))).frame().y == 0.5
}

test "room on one axis leaves the other as it was, and comes on top of the margin" {
  picture = filled(Shape.rect(0.25, 5_432_100.3, 8, 9))
  frame = picture.frame()
  expect frame.x == 0.25 and frame.width == 8
  expect single(picture.frame(margin: 5).y) <= 5_432_100.3 - 5
}

test "a plan in map coordinates is all on its page, which takes only its allowance" {
  box: Box = [500_000, 5_432_100.3, 30, 12]
  plan = under(each([], [Transform.translate(-box[0], -box[1])]), filled(rect_of(box)))
  for page in [plan.svg(width: 600), plan.svg(height: 120), plan.svg(1, 600, 240)] {
    expect losses_in(page, box) == [0, 0, 0, 0]
  }

  sheet = sheet_of(plan, width: 600)
  expect sheet.transform.a >= 600.0 / 31 and sheet.size.1 <= sheet.transform.a * (12 + 2 * 5.44)
}

test "a page's room for rounding lengthens the side that's worked out, and its margin counts" {
  expect sheet_of(filled(Shape.rect(500_000, 5_432_100.3, 30, 12)), width: 600).size == (600, 344)
  upright = filled(Shape.rect(5_432_100.3, 0, 12, 30))
  expect sheet_of(upright, height: 600, margin: 10).size == (339, 600)
}

test "an hour in Unix time is shrunk to leave that room along the side that's given" {
  expect sheet_of(filled(Shape.rect(1_800_000_000, 0, 3600, 1200)), width: 600).size == (600, 133)
}

test "a page takes no room where its margin or its shape leaves enough" {
  plan = filled(Shape.rect(500_000, 5_432_100.3, 30, 12))
  expect sheet_of(plan, 400, 400, 20).runs((20, 128), (380, 272))
  expect sheet_of(plan, width: 360, margin: 30).size == (360, 180)
}

test "a long strip is all on its page, though it slips by little beside its length" {
  box: Box = [0, 900_000.03, 1000, 1]
  expect losses_in(filled(rect_of(box)).svg(height: 30), box) == [0, 0, 0, 0]
}

test "wherever a shape or a clip is, it's centered on its page, and a viewer sees all of it" {
  var rng = random.new(each(0..300))
  (box, transforms, picture) = any_scene(edit rng)
  (width, height) = (rng.between(1, 2000), rng.between(1, 2000))
  sheet = sheet_of(picture, width, height)
  ink = sheet.ink else panic("it can be seen")
  expect (ink.left + ink.right).is_near(F64(width), 0.01)
  expect (ink.top + ink.bottom).is_near(F64(height), 0.01)

  lost = losses_in(picture.svg(0, width, height), box)
  allowed = allowances(box, transforms + [sheet.transform])
  for side in 0..4 {
    expect lost[side] <= if allowed[side % 2] < 2 { 0.5 } else { 0 }
  }

  expect ink.left <= 0.01 + allowed[0] or ink.top <= 0.01 + allowed[1]
}
