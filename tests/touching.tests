// Checks that what only touches its clip takes no room, however our own arithmetic is rounded.

import drawing { Drawing, Group, Label, Outline, Shape, Stroke, Style, Transform }
import random { Rng }
import ./support/placement { sheet_of }
import /test/support/building { black, clipped_by, drawn, filled, ink_of, under, within }

// A tile of this width ends where the clip begins, if it's 24.
fn tiled(width: F64, take beside: Drawing) -> Drawing {
  beside.place(filled(Shape.rect(0, 0, width, 24)), Group { transform: Transform.translate(48, 0) })
  within([Group { transform: Transform.scale(0.8), clip: Shape.rect(72, 0, 24, 24) }], beside)
}

fn square() -> Drawing { filled(Shape.rect(82, 10, 4, 4)) }

fn expect_bounds(picture: Drawing, wanted: [F64; 4]) {
  box = ink_of(picture)
  for at, edge in [box.left, box.top, box.right, box.bottom] {
    expect edge.is_near(wanted[at], 1e-6)
  }
}

test "a tile that ends where its clip begins leaves the page to the square that shows" {
  picture = tiled(24, square())
  expect_bounds(picture, [65.6, 8, 68.8, 11.2])
  expect sheet_of(picture, 100, 100).runs((0, 0), (100, 100))
  expect sheet_of(picture, 200).size == (200, 200)
}

test "by itself, it leaves nothing to see" {
  (first, second) = (Shape.rect(0.1, 0, 0.2, 10), Shape.rect(0.3, 0, 10, 10))
  picture = each(
    tiled(24, Drawing.new()),
    clipped_by(second, filled(first)),
    within([Group { clip: first }, Group { clip: second }], filled(Shape.circle(0, 0, 50))),
    within([Group { clip: second }, Group { clip: first }], filled(Shape.circle(0, 0, 50))),
  )

  expect picture.bounds() is none and sheet_of(picture, 200).size == (200, 1)
}

test "a tile that's a little wider still takes room" {
  expect_bounds(tiled(24.001, square()), [57.6, 0, 68.8, 19.2])
}

test "a curve that just reaches its clip takes no room, though its far points place that edge" {
  curve =
    filled(Shape.path([Outline.from(-3000.6, 0).curve_to(1000.2, 0, 1000.2, 10, -3000.6, 10)]))
  expect clipped_by(Shape.rect(0, 0, 10, 10), curve).bounds() is none
  expect_bounds(clipped_by(Shape.rect(-1, 0, 10, 10), curve), [-1, 0, 0, 10])
}

// A box on a grid of whole numbers, where it's plain what overlaps.
data Cells { left: Int, top: Int, right: Int, bottom: Int }

fn any_cells(edit rng: Rng) -> Cells {
  (left, top) = (rng.between(-3, 1), rng.between(-3, 1))
  Cells { left, top, right: left + rng.between(1, 4), bottom: top + rng.between(1, 4) }
}

fn Cells.overlap(self, other: Cells) -> Cells? {
  (left, right) = (max(@left, other.left), min(@right, other.right))
  (top, bottom) = (max(@top, other.top), min(@bottom, other.bottom))
  if left < right and top < bottom { Cells { left, top, right, bottom } } else { none }
}

// Returns a shape whose box is these cells, once it's moved right by `shift` of them.
fn any_shape(edit rng: Rng, cells: Cells, unit: F64, shift: Int = 0) -> Shape {
  (x, y) = (F64(cells.left - shift) * unit, F64(cells.top) * unit)
  (width, height) = (F64(cells.right - cells.left) * unit, F64(cells.bottom - cells.top) * unit)
  (right, bottom) = (F64(cells.right - shift) * unit, F64(cells.bottom) * unit)
  match rng.below(5) {
    0 => Shape.rect(x, y, width, height)
    1 => Shape.rect(x, y, width, height, radius: unit / 7)
    2 => Shape.ellipse(x + width / 2, y + height / 2, width / 2, height / 2)
    3 => Shape.polygon([(x, y), (right, y), (x, bottom)])
    else => Shape.path([Outline.from(x, y).quad_to(right + width, y, x, bottom)])
  }
}

// Returns transforms that keep boxes upright, though two turns may leave that to rounding.
fn any_placing(edit rng: Rng) -> List<Transform> {
  angle = if rng.chance(0.5) { 0 } else { rng.float() * 90 }
  shift = if rng.chance(0.5) { 0 } else { 10.0.powi(rng.between(-1, 3)) }
  [
    Transform.rotate(angle),
    Transform.rotate(F64(rng.below(4) * 90) - angle),
    Transform.scale(0.1 + rng.float() * 3, -0.1 - rng.float() * 3),
    Transform.translate(rng.float() * shift, rng.float() * shift),
  ]
}

fn expect_same_room(picture: Drawing, model: Drawing) {
  box = model.bounds() else {
    expect picture.bounds() is none and picture.frame() == model.frame()
    expect sheet_of(picture, 200).size == (200, 1)
    return
  }

  expect_bounds(picture, [box.left, box.top, box.right, box.bottom])
  expect sheet_of(picture, 200, 200).transform.a
    .is_near(sheet_of(model, 200, 200).transform.a, 1e-3)
}

test "shapes and clips on a grid take the room that whole numbers say, however they're placed" {
  var rng = random.new(each(0..1000))
  unit = [0.1, 1.0 / 3, 0.7, 24.0][rng.below(4)]
  (cells, shift) = (any_cells(edit rng), rng.below(2) * rng.between(-100, 100))
  var tile = Drawing.new(), shown: Cells? = cells
  if rng.chance(0.8) {
    tile = filled(any_shape(edit rng, cells, unit, shift))
  } else {
    // Half a pen on each side makes up the difference.
    Cells { left, top, right, bottom } = cells
    path = Cells {
      left: 4 * left + 1,
      top: 4 * top + 1,
      right: 4 * right - 1,
      bottom: 4 * bottom - 1,
    }

    stroke = Stroke { paint: :color(0), width: unit / 2, cap: :round, join: :round }
    tile.add(any_shape(edit rng, path, unit / 4, 4 * shift), Style { stroke })
  }

  var picture = under([Transform.translate(F64(shift) * unit, 0)], tile)
  for _ in 0..rng.between(1, 3) {
    clip = any_cells(edit rng)
    picture = clipped_by(any_shape(edit rng, clip, unit), picture)
    shown = shown?.overlap(clip)
  }

  placing = any_placing(edit rng)
  model = if shown is some(part) { filled(any_shape(edit rng, part, unit)) } else { Drawing.new() }
  expect_same_room(under(placing, picture), under(placing, model))
}

test "a label that stands on its clip takes no room, pinned or not" {
  var rng = random.new(each(0..200))
  (level, lift) = (rng.float() * 100, rng.float() * 100)
  is_pinned = rng.chance(0.5)
  labels = drawn([0.0, 9.0].map(x => Label { ..black("HH", x, level - lift), is_pinned }))
  standing = within(
    [
      Group { transform: Transform.translate(0, lift) },
      Group { transform: Transform.scale(rng.float() + 0.1), clip: Shape.rect(0, level, 99, 99) },
    ],
    labels,
  )

  expect_same_room(standing, Drawing.new())
}

test "an overlap of over a trillionth takes room, and so does any speck inside its clip" {
  var rng = random.new(each(0..300))
  (edge, scale) = ((1 + rng.float()) * 10.0.powi(rng.between(-9, 12)), 0.5 + rng.float())
  shape = each(
    Shape.rect(0, 0, edge * (1 + 1.01e-12), 1),
    Shape.rect(edge, 0, edge * 1e-14, 1),
    Shape.rect(edge * 1.5, 0, edge * 1e-14, 1e-30),
  )

  // The clip's far edges place nothing here.
  group = Group { transform: Transform.scale(scale), clip: Shape.rect(edge, 0, edge * 1e9, 1e30) }
  expect ink_of(within([group], filled(shape))).left >= edge * scale
}

test "a shape that only touches its clip takes no room, however the page's scale is rounded" {
  var picture = filled(Shape.rect(1, 1, 7, 7))
  neighbor = under([Transform.translate(3, 0)], filled(Shape.rect(7, 0, 5, 10)))
  picture.place(neighbor, Group { clip: Shape.rect(0, 0, 10, 10) })
  for side in 1..100 {
    sheet = sheet_of(picture, width: side)
    expect sheet.size.1 == F64(side) and sheet.transform.e.is_near(-F64(side) / 7, 1e-9)
  }
}

test "nor does a vast one that's only just outside its clip" {
  var picture = filled(Shape.rect(1e19, 1, 1e19, 1, radius: 1))
  transform = Transform { a: 0, b: 1, c: 3.4e38, d: 0 }
  clip = Shape.polygon([(0, 0), (3.4e38, 1), (0, 0)])
  for _ in 0..2 { picture.place(picture, Group { transform, clip }) }
  expect sheet_of(picture, 300, 200).transform.a == 3e-17
}
