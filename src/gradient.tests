test "stops are put in order, and ties keep theirs" {
  gradient = Gradient.radial([
    Stop { offset: 1, color: 1, opacity: 0.5 },
    Stop { offset: 0, color: 2 },
    Stop { offset: -0.0, color: 3 },
  ])

  expect gradient.definition.children.map(child => child.markup()) == [
    `<stop offset="0" stop-color="#000002"/>`,
    `<stop offset="0" stop-color="#000003"/>`,
    `<stop offset="1" stop-color="#000001" stop-opacity="0.5"/>`,
  ]
}

test "even stops run from 0 to 1" {
  expect Stop.evenly([7, 8, 9]).map(stop => stop.offset) == [0, 0.5, 1]
  expect Stop.evenly([7]) == [Stop { offset: 0, color: 7 }]
}

test "a gradient is checked" {
  stops = Stop.evenly([0, 1])
  expect Gradient.linear([]) fails :no_stops
  expect Gradient.linear([Stop { offset: 50, color: 0 }]) fails :bad_number("offset")
  expect Gradient.linear([Stop { offset: 0, color: 0, opacity: -1 }]) fails :bad_number("opacity")
  expect Gradient.linear(stops, from: (F64.nan(), 0)) fails :bad_number("from")
  expect Gradient.linear(stops, to: (0, F64.nan())) fails :bad_number("to")
  expect Gradient.radial(stops, center: (0, 1e39)) fails :bad_number("center")
  expect Gradient.radial(stops, radius: -1) fails :bad_number("radius")
}

test "a gradient keeps all its stops unless it has no size, and then has only the last" {
  stops = [
    Stop { offset: 1, color: 1 },
    Stop { offset: 1, color: 2, opacity: 0.5 },
    Stop { offset: 0, color: 3 },
  ]

  units = each(Units.all)
  (gradient, has_size) = each(
    (Gradient.radial(stops, radius: 0, units: units), false),
    (Gradient.radial(stops, radius: -0.0, units: units), false),
    (Gradient.linear(stops, (2, 3), (2, 3), units), false),
    (Gradient.radial(stops, radius: 1e-4, units: units), true),
    (Gradient.linear(stops, (0, 3), (1e-9, 3), units), true),
    (Gradient.linear(stops, (2, 0), (2, 1e-9), units), true),
    // A group can scale a drawing's units up, but not a radius that's a share of its shape.
    (Gradient.radial(stops, radius: 1e-9, units: units), units is :drawing),
  )

  written = gradient.definition.children.map(child => child.markup())
  expect written.size == if has_size { 3 } else { 1 }
  expect written.last() == `<stop offset="1" stop-color="#000002" stop-opacity="0.5"/>`
}
