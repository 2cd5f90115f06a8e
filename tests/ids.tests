// Documents that are pasted into one HTML page share their ids, so an id mustn't stand for one
// thing in one document and for something else in another.

import drawing { Drawing, Gradient, Shape, Stop, Stroke, Style }
import ./support/strict_svg { read_document, summary }
import /test/support/building { clipped_by, filled, red_to_blue, styled }

fn square() -> Shape { Shape.rect(0, 0, 100, 100) }

fn shaded(gradient: Gradient) -> Drawing { filled(square(), :gradient(gradient)) }

// The line's gradient is given a box, and refers to the original for its stops.
fn ruled(gradient: Gradient, y: F64 = 0) -> Drawing {
  styled(Shape.line(0, y, 100, y), Style { stroke: Stroke { paint: :gradient(gradient) } })
}

fn joined(parts: [Drawing]) -> Drawing {
  var picture = Drawing.new()
  for part in parts { picture.place(part) }
  picture
}

fn ids_of(picture: Drawing) -> List<Text> { read_document(picture.svg()).definitions.keys() }

test "documents whose gradients differ only in direction have no id in common" {
  across = ids_of(shaded(Gradient.linear(red_to_blue, (0, 0), (1, 0))))
  down = ids_of(shaded(Gradient.linear(red_to_blue, (0, 0), (0, 1))))
  expect across.size == 1 and down.size == 1 and across != down
}

// For each thing that a caller can change in a definition, two of these differ in that alone.
fn variations() -> List<Drawing> {
  [red, blue] = red_to_blue else panic("there are two stops")
  stop_lists: List<List<Stop>> = [
    [red, blue],
    [red, blue, blue],
    [Stop { ..red, color: 0xff0001 }, blue],
    [red, Stop { ..blue, color: 0x0000fe }],
    [red, Stop { ..blue, offset: 0.9 }],
    [red, Stop { ..blue, opacity: 0.9 }],
  ]

  gradients = stop_lists.map(stops => Gradient.linear(stops))
    + stop_lists.map(stops => Gradient.radial(stops))
    + [
      Gradient.linear(red_to_blue, from: (0.1, 0)),
      Gradient.linear(red_to_blue, from: (0, 0.1)),
      Gradient.linear(red_to_blue, to: (0.9, 0)),
      Gradient.linear(red_to_blue, to: (1, 0.1)),
      Gradient.linear(red_to_blue, units: :drawing),
      Gradient.radial(red_to_blue, center: (0.4, 0.5)),
      Gradient.radial(red_to_blue, center: (0.5, 0.4)),
      Gradient.radial(red_to_blue, radius: 0.4),
      Gradient.radial(red_to_blue, units: :drawing),
    ]

  corners: List<(F64, F64)> = List.filled_by(40, at => (F64(at), F64(at % 2)))
  clips = [
    Shape.circle(0, 0, 9),
    Shape.circle(0, 0, 8),
    Shape.polygon(corners),
    Shape.polygon(corners, :even_odd),
    Shape.polygon(corners + [(0, 9)]),
  ]

  (first, second) = (gradients[0], gradients[1])
  gradients.map(gradient => shaded(gradient))
    + clips.map(clip => clipped_by(clip, filled(square())))
    + [
      ruled(first),
      ruled(first, y: 1),
      joined([shaded(first), shaded(second)]),
      joined([shaded(second), shaded(first)]),
      joined([shaded(first), shaded(second), ruled(first)]),
      joined([shaded(first), shaded(second), ruled(second)]),
    ]
}

test "an id means the same in every document that has it, whatever their definitions differ in" {
  other = shaded(Gradient.linear(Stop.evenly([1, 2])))
  (before, after) = each((0, 0), (1, 0), (0, 1))
  var meanings = Map<Text, Text>()
  for variation in variations() {
    picture = joined(List.filled(before, other) + [copy variation] + List.filled(after, other))
    for id, definition in read_document(picture.svg()).definitions {
      expect meanings.get_or_insert(id, summary(definition)) == summary(definition)
    }
  }
}

test "a thousand documents that each have a gradient of their own share no id" {
  ids = List.filled_by(1000, rgb => ids_of(shaded(Gradient.linear(Stop.evenly([0, rgb])))))
  expect Set.of(ids.join([])).size == 1000
}
