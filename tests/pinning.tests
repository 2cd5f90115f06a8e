// Pins labels in groups, and compares them with plain labels that are in none.

import drawing { Bounds, Drawing, Group, Label, Shape, Style, Transform }
import random
import ./support/placement { first_path }
import ./support/samples { any_factor, any_transform }
import ./support/strict_svg { read_document }
import /test/support/building { black, drawn, ink_of, under, within }

const chart = Transform.scale(0.1, -50_000)

fn reading() -> Drawing {
  drawn([Label { ..black("0.003", 1200, 0.003), is_pinned: true }])
}

fn expect_same_letters(pinned: Drawing, plain: Drawing) {
  (found, wanted) = (read_document(pinned.svg()), read_document(plain.svg()))
  for is_single in [false, true] {
    (path, seen) = first_path(found.body, Transform {}, is_single)
    (model, goal) = first_path(wanted.body, Transform {}, is_single)
    expect path.attributes["d"] == model.attributes["d"]
    for error in [seen.a - goal.a, seen.b - goal.b, seen.c - goal.c, seen.d - goal.d] {
      expect error.abs() <= goal.a.hypot(goal.b) * 1e-4
    }
  }
}

fn expect_same_bounds(pinned: Drawing, plain: Drawing) {
  (found, wanted) = (ink_of(pinned), ink_of(plain))
  blur = 1e-6 + max(wanted.left.abs(), wanted.top.abs()) * 1e-12
  expect found.left.is_near(wanted.left, blur) and found.top.is_near(wanted.top, blur)
  expect found.right.is_near(wanted.right, blur) and found.bottom.is_near(wanted.bottom, blur)
}

test "a pinned label in a chart is like a plain one, however the chart is placed" {
  (outer, x, y) = each(
    (Transform {}, 120.0, -150.0),
    (Transform.rotate(90).then(Transform.scale(2)), 300.0, 240.0),
  )

  (pinned, plain) = (under([chart, outer], reading()), drawn([black("0.003", x, y)]))
  expect_same_bounds(pinned, plain)
  expect_same_letters(pinned, plain)
  expect pinned.frame() == plain.frame()
}

test "its groups still clip it, fade it and hide it" {
  clipped = within(
    [Group { transform: chart, clip: Shape.rect(0, 0, 1360, 0.004), opacity: 0.5 }],
    reading(),
  )
  expect ink_of(clipped).right == 136 and ink_of(clipped).left < 122
  [group] = read_document(clipped.svg()).body else panic("it's all in one group")
  expect group.attributes.has("clip-path") and group.attributes["opacity"] == "0.5"

  squash = [Transform.rotate(30), Transform.scale(1, 1e-9), Transform.rotate(30)]
  for hidden in [
    within([Group { opacity: 0 }], reading()),
    under([Transform.scale(1, 0)], reading()),
    under(squash, reading()),
  ] {
    expect hidden.bounds() is none and not hidden.svg().contains("<path")
  }
}

test "no groups change a pinned label's letters, or put them outside the frame" {
  var rng = random.new(each(0..300))
  transforms = List.filled_by(rng.below(5), _ => any_transform(edit rng))
  label = Label {
    ..black("L7", any_factor(edit rng), any_factor(edit rng)),
    angle: F64(rng.below(8) * 50),
  }

  pinned = under(transforms, drawn([Label { ..label, is_pinned: true }]))

  // It's hidden just when a shape would be.
  var dot = Drawing.new()
  dot.add(Shape.circle(0, 0, 1), Style { fill: :color(0) })
  expect (pinned.bounds() is none) == (under(transforms, dot).bounds() is none)
  if pinned.bounds() is none { return }

  var point = Transform.translate(label.at.0, label.at.1)
  for transform in transforms { point = point.then(transform) }
  plain = drawn([Label { ..label, at: (point.e, point.f) }])
  expect_same_bounds(pinned, plain)
  expect_same_letters(pinned, plain)
  expect_held(pinned, ink_of(drawn([Label { ..label, at: (0, 0) }])))
}

// `ink` is the label's, about its point.
fn expect_held(picture: Drawing, ink: Bounds) {
  document = read_document(picture.svg())
  (_, seen) = first_path(document.body, Transform {}, true)
  [x, y, width, height] =
    document.view_box.map(number => F64(F32(number))) else panic("a view box has four numbers")
  blur = max(width, height) / 1000
  expect x - blur <= seen.e + ink.left and seen.e + ink.right <= x + width + blur
  expect y - blur <= seen.f + ink.top and seen.f + ink.bottom <= y + height + blur
}

test "a label in map coordinates is in the frame, wherever a viewer rounds its point to" {
  room = Label { ..black("Room 12"), size: 0.5, is_pinned: each(false, true) }
  far = drawn([Label { ..room, at: (500_010, each(5_432_106.3, 5_432_106.2)) }])
  home = Transform.translate(-500_000.1, -5_432_100.2)
  expect_held(each(far, under([home], far)), ink_of(drawn([room])))
}

test "letters keep their form under a turn inside a strong stretch, and under any scale" {
  transforms: List<Transform> = each(
    [Transform.rotate(30), chart],
    [Transform.rotate(30), Transform.scale(1, 1e-9)],
    [Transform.rotate(10), Transform.rotate(20), Transform.rotate(-30), chart],
    [Transform.scale(1e-30), Transform.scale(1e-30)],
    [Transform.scale(3e38)],
    List.filled(200, Transform.rotate(7).then(Transform.scale(0.9))),
  )

  label = black("L7")
  expect_same_letters(
    under(transforms, drawn([Label { ..label, is_pinned: true }])),
    drawn([label]),
  )
}

test "an ordinary chart costs a pinned label one matrix" {
  expect under([chart, Transform.rotate(30)], reading()).svg().count("matrix(") == 3
}

test "so do a thousand groups that turn it and can't be folded" {
  groups = List.filled(1000, Group { transform: Transform.rotate(7), opacity: 0.9 })
  expect within(groups, reading()).svg().count("matrix(") == 1001
}
