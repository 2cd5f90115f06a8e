// Asks for pages of drawings whose pinned labels don't grow with them.

import drawing { Align, Anchor, Bounds, Drawing, Group, Label, Shape, Transform }
import random { Rng }
import ./support/placement { first_path, sheet_of }
import ./support/strict_svg { read_document }
import /test/support/building { black, clipped_by, drawn, filled, ink_of, under }

fn pinned(text: Str, x: F64 = 0, y: F64 = 0) -> Label {
  Label { ..black(text, x, y), is_pinned: true }
}

// The ink of "1234", about its point. It's about 30 by 10.
fn digits() -> Bounds { ink_of(drawn([black("1234")])) }

test "a pinned label keeps its size on a page, and the drawing takes the room that's left" {
  var plan = filled(Shape.rect(0, 0, 30, 12))
  plan.label(pinned("1234", 30, 12))
  width = each(60, 600)
  scale = (F64(width) - digits().right) / 30
  sheet = sheet_of(plan, width)
  expect sheet.transform.a.is_near(scale, 1e-9)
  expect sheet.size.1 == (12 * scale + digits().bottom).ceil()

  (_, seen) =
    first_path(read_document(plan.svg(width: width)).body[0].children[1..], sheet.transform, false)
  (_, plain) = first_path(read_document(drawn([black("1234")]).svg()).body, Transform {}, false)
  expect seen.a.is_near(plain.a, 1e-9) and seen.d.is_near(plain.d, 1e-9)
}

test "a page that's too small for a pinned label has no room" {
  var picture = each(Drawing.new(), filled(Shape.rect(0, 0, 300, 120)))
  picture.label(pinned("1234", 7, 9))
  expect picture.svg(width: 25) fails :no_room
  expect picture.svg(margin: 5, width: 600, height: 19) fails :no_room
}

test "one that's just large enough has room" {
  expect sheet_of(drawn([pinned("1234", 7.3, 9.1)]), height: 20, margin: 5).transform.a == 1
}

test "pinned labels at one point don't limit the scale, but have to fit together" {
  labels =
    drawn([pinned("1", 7, 9), pinned("1234", 7, 9), Label { ..pinned("1234", 7, 9), align: :end }])
  sheet = sheet_of(labels, 70, 50)
  ink = sheet.ink else panic("it can be seen")
  expect sheet.transform.a == 1 and (ink.left + ink.right).is_near(70, 1e-9)
  expect labels.svg(width: 60) fails :no_room
}

test "labels that point at each other may only fit once the drawing is enlarged" {
  labels = drawn([pinned("1234"), Label { ..pinned("1234", 1, 0), align: :end }])
  expect ink_of(labels).right - ink_of(labels).left > 60
  scale = 32 + 40 - (digits().right - digits().left)
  expect sheet_of(labels, width: 40).transform.a.is_near(scale, 1e-9)
}

test "only what its clip shows of a label, at the page's scale, takes room" {
  window = Shape.rect(0, 0, 10, 10)
  var chart = filled(window)
  chart.label(pinned("1234567890", 5, 5))
  expect sheet_of(clipped_by(window, chart), width: 20).runs((0, 0), (20, 20))

  // This one reaches into its window only while the drawing is small.
  var aside = filled(Shape.rect(20, 0, 10, 10))
  aside.place(drawn([pinned("1234", -10, 5)]), Group { clip: window })
  expect sheet_of(aside, width: 30).transform.a == 1
  expect sheet_of(aside, width: 40).transform.a == 4
}

test "a pinned label under clips that don't meet takes no room" {
  label = clipped_by(Shape.rect(0, 0, 10, 10), drawn([pinned("A", 500, 500)]))
  var plan = filled(Shape.rect(0, 0, 30, 12))
  plan.place(label, Group { clip: Shape.rect(20, 0, 10, 10) })
  expect sheet_of(plan, width: 600).size == (600, 240)
}

test "a drawing that nothing limits is shrunk if it doesn't fit unscaled" {
  label = clipped_by(Shape.rect(0, -20, 40, 40), drawn([pinned("1234", -4, 0)]))
  expect sheet_of(label, width: 40).transform.a == 1
  expect sheet_of(label, width: 20).transform.a == 0.5
}

fn any_place(edit rng: Rng) -> F64 { F64(rng.between(-20, 20)) }

fn any_rect(edit rng: Rng) -> Shape {
  Shape.rect(
    any_place(edit rng),
    any_place(edit rng),
    F64(rng.between(1, 40)),
    F64(rng.between(1, 40)),
  )
}

fn any_chart(edit rng: Rng) -> Drawing {
  var chart = filled(any_rect(edit rng))
  for _ in 0..rng.between(1, 4) {
    label = Label {
      ..pinned(
        ["-", "17", "    1", "1111"][rng.below(4)],
        any_place(edit rng),
        any_place(edit rng),
      ),
      align: Align.all[rng.below(3)],
      anchor: Anchor.all[rng.below(4)],
      angle: F64(rng.below(3) * 45),
    }

    var group = Group { transform: Transform.rotate(F64(rng.below(3) * 30)) }
    if rng.chance(0.5) { group.clip = any_rect(edit rng) }
    chart.place(drawn([label]), group)
  }

  chart
}

test "a chart is centered inside its margin, and no larger scale would fit" {
  var rng = random.new(each(0..300))
  chart = any_chart(edit rng)
  (width, height, margin) = (rng.between(12, 90), rng.between(12, 90), F64(rng.below(3)))

  var scale = 0.01
  if (sheet_of(chart, width, height, margin) catch :no_room { none }) is some(sheet) {
    ink = sheet.ink else panic("it can be seen")
    expect sheet.runs((ink.left, ink.top), (F64(width) - ink.left, F64(height) - ink.top))
    expect min(ink.left, ink.top) >= margin - 1e-5
    scale = sheet.transform.a * 1.0001
  }

  while scale < 100 {
    box = ink_of(under([Transform.scale(scale)], chart))
    expect box.right - box.left > F64(width) - 2 * margin
      or box.bottom - box.top > F64(height) - 2 * margin
    scale *= 1.15
  }
}

test "a pinned label is on its page wherever a viewer rounds its point to" {
  // Only the page's scale makes these points' rounding large beside the letters.
  y = each(1000.0, 5_432_100.3)
  labels = drawn([pinned("1234", 0, y), pinned("1234", 0, y + each(-0.001, 0.001))])
  (_, seen) = first_path(read_document(labels.svg(height: 300)).body, Transform {}, true)
  expect 0 <= seen.f + digits().top and seen.f + digits().bottom <= 300
}

// A layer in small units, whose clip hides both labels until it's enlarged.
fn layer(first: (F64, F64), second: (F64, F64)) -> Drawing {
  labels = [("A", first), ("B", second)].map(((text, at)) => Label { ..pinned(text), at, size: 12 })
  clipped_by(Shape.rect(0, 0, 0.01, 0.006), drawn(labels))
}

test "a clip that hides pinned labels before they're scaled doesn't empty their page" {
  labels = layer((0.001, 0.001), (0.009, 0.005))
  expect labels.bounds() is none
  expect sheet_of(labels, width: 600).size == (600, 308)
  expect sheet_of(labels, height: 300).size == (585, 300)

  ink = sheet_of(labels, 400, 400, 20).ink else panic("it can be seen")
  expect ink.left.is_near(20, 0.1) and ink.top.is_near(106.2, 0.1)
  expect ink.right.is_near(380, 0.1) and ink.bottom.is_near(293.8, 0.1)
}

test "labels that are outside their clip still give an empty page" {
  sheet = sheet_of(layer((0.5, 0.5), (0.9, 0.9)), width: 600)
  expect sheet.ink is none and sheet.size == (600, 1)
}

test "a lone label that its clip hides isn't enlarged, since nothing limits the scale" {
  sheet = sheet_of(layer((0.001, 0.001), (0.001, 0.001)), width: 600)
  expect sheet.ink is none and sheet.size == (600, 1)
}

// Only a scale of over 100 lets these labels show, and they're then too far apart for any page
// here.
fn far_apart() -> Drawing {
  label = clipped_by(Shape.rect(0, -20, 0.01, 40), drawn([pinned("A", 0.005, 0)]))
  var pair = copy label
  pair.place(label, Group { transform: Transform.translate(100, 0) })
  pair
}

test "a page with nothing to see, enlarged or not, leaves its drawing unscaled" {
  sheet = sheet_of(far_apart(), width: 600)
  expect sheet.ink is none and sheet.transform == Transform {}
}

test "a drawing that shows unscaled gets its largest scale, even if its clips then hide it all" {
  var picture = far_apart()
  picture.place(drawn([pinned("1234", -10, 5)]), Group { clip: Shape.rect(0, 0, 10, 10) })
  expect picture.bounds() is not none
  sheet = sheet_of(picture, width: 600)
  expect sheet.size == (600, 1) and sheet.transform.a.is_near(100, 0.001)
}

// Returns nothing but clipped pinned labels. A seed gives the same ones in any unit. Two of them
// are inside their clip, and apart along both axes, so they limit the scale of any page.
fn any_layer(seed: Int, unit: F64) -> Drawing {
  var rng = random.new(seed), labels = Drawing.new()
  for index in 0..rng.between(2, 5) {
    (x, y) = match index {
      0 => (1 + rng.float(), 1 + rng.float())
      1 => (3 + rng.float(), 3 + rng.float())
      else => (any_place(edit rng), any_place(edit rng))
    }

    label = Label {
      ..pinned(["-", "17", " 1"][rng.below(3)], x * unit, y * unit),
      align: Align.all[rng.below(3)],
      anchor: Anchor.all[rng.below(4)],
    }

    side = (5 + rng.float() * 10) * unit
    labels.place(drawn([label]), Group { clip: Shape.rect(0, 0, side, side) })
  }

  under([Transform.rotate(F64(rng.below(4) * 90))], labels)
}

test "a layer of clipped pinned labels has the same page in any units" {
  (seed, unit) = (each(0..50), each(1e-9, 1e-3, 0.1, 1, 1e6))
  (width, height): (Int?, Int?) = each((600, none), (none, 300), (400, 200))
  (sheet, model) = (
    sheet_of(any_layer(seed, unit), width, height, 5),
    sheet_of(any_layer(seed, 100), width, height, 5),
  )

  ink = model.ink else panic("it can be seen")
  expect sheet.size == model.size and sheet.runs((ink.left, ink.top), (ink.right, ink.bottom))
}
