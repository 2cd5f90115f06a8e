// Fits a drawing to a page of the size that's asked for.

import vectors { vec2 }
import ./bounds { Axis, Bounds, Frame }
import ./measuring { measure, parts_of }
import ./numbers { Problem, check_between, check_length, largest, pixel_blur }
import ./scaling { Length, Limit, Part, largest_scale }
import ./steps { Group, Step }
import ./transform { Transform }

const longest_side = 1_000_000.0

// These are in pixels. A side that's none is as long as the drawing needs.
pub data Page { width: F64?, height: F64?, margin: F64 }

// A page's view box, and the transform that puts the drawing on it.
pub data Fit { frame: Frame, transform: Transform }

pub fn Page.new(width: Int?, height: Int?, margin: F64) -> Page fails Problem {
  page = Page { width: checked("width", width), height: checked("height", height), margin }
  check_length("margin", margin)
  for side in [page.width, page.height] {
    if side is some(length) and length <= 2 * margin { fail :no_room }
  }

  page
}

fn checked(name: Str, side: Int?) -> F64? fails Problem {
  length = F64(try side)
  check_between(name, length, 1, longest_side)
  length
}

pub fn Page.fit(self, steps: [Step]) -> Fit fails Problem {
  scale = @scale_for(parts_of(steps))

  // A viewer would read a smaller scale as 0.
  if scale > largest or F32(scale) == 0 { fail :too_large }
  fit = @center(measure(under(Transform.scale(scale), steps)).visible, scale)

  // This refuses a transform that SVG can't hold, by itself or with the groups inside it.
  _ = measure(under(fit.transform, steps))
  fit
}

fn Page.scale_for(self, parts: [Part]) -> F64 fails Problem {
  limits = Axis.all.filter_map(axis => {
    Limit { axis, length: Length { fixed: (try @side(axis)) - 2 * @margin } }
  })

  scale = largest_scale(parts, limits, F64.max_value()) else fail :no_room
  if scale < F64.max_value() { return scale }

  // Nothing limits it, though a label that a clip hides at a vast scale may not fit unscaled.
  largest_scale(parts, limits, 1) else fail :no_room
}

fn Page.side(self, axis: Axis) -> F64? {
  if axis is :x { @width } else { @height }
}

// `bounds` are the drawing's, at this scale.
fn Page.center(self, bounds: Bounds?, scale: F64) -> Fit fails Problem {
  box = bounds
    else return Fit { frame: @around(Bounds.at(vec2(0, 0))), transform: Transform.scale(scale) }

  frame = @around(box)
  (e, f) = ((frame.width - box.left - box.right) / 2, (frame.height - box.top - box.bottom) / 2)
  Fit { frame, transform: Transform { a: scale, d: scale, e, f } }
}

fn Page.around(self, box: Bounds) -> Frame fails Problem {
  width = @width else whole_pixels(box.size().x + 2 * @margin)
  height = @height else whole_pixels(box.size().y + 2 * @margin)
  Frame { x: 0, y: 0, width, height }
}

fn whole_pixels(length: F64) -> F64 fails Problem {
  if not length <= largest { fail :too_large }
  max((length - pixel_blur).ceil(), 1)
}

// Returns the steps in a group of their own.
pub fn under(transform: Transform, steps: [Step]) -> List<Step> {
  [Step.open(Frozen.of(Group { transform }))] + steps + [Step.close]
}
