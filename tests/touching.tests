// Checks that what only touches its clip takes no room, however our own arithmetic is rounded.

import drawing { Drawing, Group, Shape, Transform }
import ./labels { ink_of }
import ./pages { filled, sheet_of }
import ./pinning { within }

// A tile of this width ends where the clip begins, if it's 24.
fn tiled(width: F64, take beside: Drawing) -> Drawing {
  beside.place(filled(Shape.rect(0, 0, width, 24)), Group { transform: Transform.translate(48, 0) })
  within([Group { transform: Transform.scale(0.8), clip: Shape.rect(72, 0, 24, 24) }], beside)
}

fn square() -> Drawing { filled(Shape.rect(82, 10, 4, 4)) }

fn expect_bounds(picture: Drawing, wanted: [F64; 4]) {
  box = ink_of(picture)
  for at, edge in [box.left, box.top, box.right, box.bottom] {
    expect edge.is_near(wanted[at], 1e-6)
  }
}

test "a tile that ends where its clip begins leaves the page to the square that shows" {
  picture = tiled(24, square())
  expect_bounds(picture, [65.6, 8, 68.8, 11.2])
  expect sheet_of(picture, 100, 100).runs((0, 0), (100, 100))
  expect sheet_of(picture, 200).size == (200, 200)
}

test "by itself, it leaves nothing to see" {
  (first, second) = (Shape.rect(0.1, 0, 0.2, 10), Shape.rect(0.3, 0, 10, 10))
  picture = each(
    tiled(24, Drawing.new()),
    within([Group { clip: second }], filled(first)),
    within([Group { clip: first }, Group { clip: second }], filled(Shape.circle(0, 0, 50))),
    within([Group { clip: second }, Group { clip: first }], filled(Shape.circle(0, 0, 50))),
  )

  expect picture.bounds() is none and sheet_of(picture, 200).size == (200, 1)
}

test "a tile that's a little wider still takes room" {
  expect_bounds(tiled(24.001, square()), [57.6, 0, 68.8, 19.2])
}
