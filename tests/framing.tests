// Compares `bounds` and the view box with a plain model, which moves the corners of each rectangle
// and clip as its drawing is placed. The package works the other way, from the outside in. All the
// numbers are exact in a float, so the two have to agree exactly.

import drawing { Bounds, Drawing, Group, Shape, Stroke, Style, Transform }
import ./support/strict_svg { read_document }

type Corners = List<(F64, F64)>

table Spot | x: F64 | y: F64 | width: F64 | height: F64 {
  small    | 1      | 2      | 4          | 3
  long     | -6     | 3      | 30         | 1
  far      | 20     | -9     | 4          | 4
  large    | -40    | -30    | 90         | 70
}

type Move = stay | shift | turn | mirror | grow | shear
data Placing { move: Move = :stay, clip: Spot? = none, is_faded: Bool = false }
type Action = fill(Spot) | stroke(Spot) | begin | end(Placing)

// Many more doublings than this wouldn't be exact.
type Actions = List<Action> where it.size <= 40

data Patch { corners: Corners, clips: List<Corners> = [] }
data Model { drawing: Drawing = Drawing.new(), patches: List<Patch> = [] }

fn rect_at(spot: Spot) -> Shape { Shape.rect(spot.x, spot.y, spot.width, spot.height) }

fn corners_of(spot: Spot, border: F64 = 0) -> Corners {
  (left, right) = (spot.x - border, spot.x + spot.width + border)
  (top, bottom) = (spot.y - border, spot.y + spot.height + border)
  [(left, top), (right, top), (right, bottom), (left, bottom)]
}

fn transform_of(move: Move) -> Transform {
  match move {
    :stay => Transform {}
    :shift => Transform.translate(3, -1)
    :turn => Transform.rotate(90)
    :mirror => Transform.scale(-1, 1)
    :grow => Transform.scale(2)
    :shear => Transform { c: 1 }
  }
}

fn moved(corners: Corners, move: Move) -> Corners {
  corners.map(((x, y)) => match move {
    :stay => (x, y)
    :shift => (x + 3, y - 1)
    :turn => (-y, x)
    :mirror => (-x, y)
    :grow => (2 * x, 2 * y)
    :shear => (x + y, y)
  })
}

fn Model.fill(edit self, spot: Spot) {
  @drawing.add(rect_at(spot), Style { fill: :color(0) })
  @patches.push(Patch { corners: corners_of(spot) })
}

fn Model.stroke(edit self, spot: Spot) {
  @drawing.add(rect_at(spot), Style { stroke: Stroke { paint: :color(0), width: 0.25 } })
  @patches.push(Patch { corners: corners_of(spot, 0.125) })
}

fn Model.place(edit self, inner: Model, placing: Placing) {
  @drawing.place(inner.drawing, Group {
    transform: transform_of(placing.move),
    clip: placing.clip.map(spot => rect_at(spot)),
    opacity: if placing.is_faded { 0.01 } else { 1 },
  })

  for patch in inner.patches {
    var clips = copy patch.clips
    if placing.clip is some(spot) { clips.push(corners_of(spot)) }
    @patches.push(Patch {
      corners: moved(patch.corners, placing.move),
      clips: clips.map(clip => moved(clip, placing.move)),
    })
  }
}

fn box_around(corners: Corners) -> Bounds? {
  (xs, ys) = (corners.map(corner => corner.0), corners.map(corner => corner.1))
  Bounds { left: try xs.min(), top: try ys.min(), right: try xs.max(), bottom: try ys.max() }
}

// Returns two opposite corners of what shows, or none.
fn Patch.showing(self) -> Corners? {
  boxes = (@clips + [@corners]).filter_map(corners => box_around(corners))
  (left, right) = (try boxes.map(box => box.left).max(), try boxes.map(box => box.right).min())
  (top, bottom) = (try boxes.map(box => box.top).max(), try boxes.map(box => box.bottom).min())
  if left < right and top < bottom { [(left, top), (right, bottom)] } else { none }
}

fn Model.bounds(self) -> Bounds? {
  box_around(@patches.filter_map(patch => patch.showing()).join([]))
}

fn build(actions: [Action]) -> Model {
  var model = Model {}, outer = List<Model>()
  for action in actions {
    match action {
      :fill(spot) => model.fill(spot)
      :stroke(spot) => model.stroke(spot)
      :begin => outer.push(replace(edit model, Model {}))
      :end(placing) => {
        inner = replace(edit model, outer.pop() else Model {})
        model.place(inner, placing)
      }
    }

    expect model.drawing.bounds() == model.bounds()
  }

  model
}

test "the bounds are the model's, and the view box adds only the margin and rounding" (
  actions: Actions,
  quarters: u8,
) {
  (model, margin) = (build(actions), F64(quarters) / 4)
  frame = model.drawing.frame(margin)
  expect read_document(model.drawing.svg(margin)).view_box
    == [frame.x, frame.y, frame.width, frame.height]

  box = model.bounds() else return
  step = min((max(box.right - box.left, box.bottom - box.top) + 2 * margin) / 100, 1)
  for gap in [box.left - frame.x, box.top - frame.y] { expect margin <= gap <= margin + step }

  // A viewer adds the size to the start, and that sum can round down and cost one more step.
  for gap in [frame.x + frame.width - box.right, frame.y + frame.height - box.bottom] {
    expect margin <= gap <= margin + 2 * step
  }
}

const placings: List<Placing> = [
  Placing {},
  Placing { move: :shift },
  Placing { move: :turn },
  Placing { is_faded: true },
  Placing { clip: :small },
  Placing { clip: :far },
  Placing { move: :shear, clip: :long, is_faded: true },
]

test "each kind of group passes on what the groups around it do, until it ends" {
  var actions: List<Action> = [:stroke(:large)]
  has_neighbors = each(false, true)
  for placing in [each(placings), each(placings), each(placings)] {
    actions.push(:end(placing))
    if has_neighbors { actions.push(:fill(:small)) }
  }

  _ = build(actions)
}
