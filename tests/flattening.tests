// Tries transforms that squash a drawing into a line. Unless the line is level or upright, rounding
// seldom leaves their determinant at exactly 0.

import drawing { Drawing, Shape, Stroke, Style, Transform }
import ./support/strict_svg { read_document }
import /test/support/building { styled, under }

const outlined = Style { fill: :color(0), stroke: Stroke { paint: :color(0) } }

fn card() -> Drawing { styled(Shape.rect(0, 0, 100, 50), outlined) }

fn expect_no_trace(picture: Drawing) {
  expect picture.bounds() is none
  expect not picture.svg().contains("<rect")
}

test "a drawing that's projected onto a slanted line leaves no trace" {
  projection = Transform.rotate(45).then(Transform.scale(1, 0)).then(Transform.rotate(-45))
  expect_no_trace(under([each(projection, Transform.skew(45, 45), Transform.skew(85, 5))], card()))
}

test "a card that's flipped edge on leaves no trace, though no one group flattens it" {
  edge_on = Transform.scale(90.0.to_radians().cos(), 1)
  expect_no_trace(under([Transform.rotate(21), edge_on, Transform.rotate(20)], card()))
}

table Squash | factor: F64 {
  to_nothing | 0
  edge_on    | 6.123233995736766e-17
  to_a_hair  | 1e-9
  thin       | 1e-3
  not_at_all | 1
}

// `ends_group` puts the next move in a group of its own.
data Move { degrees: u8, squash: Squash, is_upright: Bool, ends_group: Bool }
type Moves = List<Move> where it.size <= 6

fn transforms_of(moves: [Move]) -> List<Transform> {
  var transforms = List<Transform>(), pending = Transform {}
  for move in moves {
    (x, y) = if move.is_upright { (move.squash.factor, 1.0) } else { (1.0, move.squash.factor) }
    pending = pending.then(Transform.rotate(F64(move.degrees))).then(Transform.scale(x, y))
    if move.ends_group { transforms.push(replace(edit pending, Transform {})) }
  }

  transforms + [pending]
}

test "however a card is squashed, a viewer can draw the document, and it's framed if it's there" (
  moves: Moves,
) {
  picture = under(transforms_of(moves), card())
  expect read_document(picture.svg()) succeeds
  expect picture.svg().contains("<rect") == (picture.bounds() is not none)

  var area = 1.0
  for move in moves { area *= move.squash.factor }
  if area >= 1e-6 { expect picture.bounds() is not none }
}

test "a chart whose axes have very different units is kept, however it's turned" {
  units = Transform.scale(each(1e-9, 1e-20), 1)
  turn = Transform.rotate(each(0, 30, 45, 90))
  expect under(each([units, turn], [turn, units]), card()).bounds() is not none
}
