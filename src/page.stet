// Fits a drawing to a page of the size that's asked for.

import vectors { vec2 }
import ./bounds { Axis, Bounds, Frame }
import ./measuring { Survey, measure }
import ./numbers { Problem, check_length, is_length, largest, pixel_blur }
import ./scaling { Length, Limit, Part, bounds_at, largest_scale }
import ./slipping { Extent, allow_for_slips, size_ignoring }
import ./steps { Group, Step, check_products }
import ./transform { Point, Transform }

const longest_side = 1_000_000

// A viewer would read a smaller scale as 0.
const least_scale = 1e-45

// A drawing that needs room for a viewer's rounding all but always has enough at the second try.
const most_tries = 100

// These are in pixels. A side that's none is as long as the drawing needs.
pub data Page { width: Int?, height: Int?, margin: F64 }

// A page's view box, the transform that puts the drawing on it, and the box of what then shows.
pub data Fit { frame: Frame, transform: Transform, ink: Bounds? }

pub fn Page.new(width: Int?, height: Int?, margin: F64) -> Page fails Problem {
  claim if not are_valid(width, height, margin) {
    fails :bad_number(_)
  } else if margins_meet(width, height, margin) {
    fails :no_room
  } else {
    succeeds
  }

  if width is some(side) and not 1 <= side <= longest_side { fail :bad_number("width") }
  if height is some(side) and not 1 <= side <= longest_side { fail :bad_number("height") }
  check_length("margin", margin)
  for given in [width, height] {
    if given is some(side) and F64(side) <= 2 * margin { fail :no_room }
  }

  Page { width, height, margin }
}

pub fn Page.fit(self, steps: [Step]) -> Fit fails Problem {
  claim if succeeds { result.has_size(@width, @height) and result.is_even() }

  // The drawing is measured in its own units, so that the page's shift hides no overlap.
  survey = measure(steps, :set_aside)
  parts = survey.parts()

  // `room` is for a viewer's rounding, at each end of each axis, and is in those units too. The
  // page's own transform adds to that rounding, so only a trial can show how much is needed.
  var room = vec2(0.0, 0.0), scale = @exact_scale(parts)
  for _ in 0..most_tries {
    fit = @center(parts, scale, room)
    placed = under(fit.transform, steps)
    check_products(placed)
    room = room.max(fit.room_needed(placed, survey) else return fit)
    if not room.is_finite() { fail :too_large }
    scale = @scale_for(parts, room, scale)
  }

  fail :no_room
}

// Returns the scale that would do if viewers didn't round. That's the largest that fits, even if
// clips then hide all that showed unscaled.
fn Page.exact_scale(self, parts: [Part]) -> F64 fails Problem {
  scale = @scale_for(parts, vec2(0, 0), F64.max_value())
  is_limited = scale < F64.max_value()
  if is_limited and not is_blank(parts, scale) { return scale }

  // Otherwise it's left unscaled, unless it only fits once it's shrunk and a clip hides a label.
  @scale_for(parts, vec2(0, 0), 1)
}

// Whether there's nothing to see, either at the page's scale or in the drawing as it is.
fn is_blank(parts: [Part], scale: F64) -> Bool {
  bounds_at(parts, scale) is none and bounds_at(parts, 1) is none
}

fn Page.scale_for(self, parts: [Part], room: Point, most: F64) -> F64 fails Problem {
  var limits = List<Limit>()
  for (axis, given, slip) in [(Axis.x, @width, room.x), (Axis.y, @height, room.y)] {
    side = F64(given else continue)

    // These are separate, since nothing is lost if the drawing slips into its margin.
    limits.push(Limit { axis, length: Length { fixed: side - 2 * @margin } })
    limits.push(Limit { axis, length: Length { fixed: side, scaled: -2 * slip } })
  }

  largest_scale(parts, limits, most) else fail :no_room
}

fn Page.center(self, parts: [Part], scale: F64, room: Point) -> Fit fails Problem {
  claim if succeeds { result.has_size(@width, @height) and result.is_even() }

  if not least_scale <= scale <= largest { fail :too_large }
  bounds = bounds_at(parts, scale)
  size = bounds?.size() else vec2(0.0, 0.0)
  width = side_for(@width, size.x + 2 * max(@margin, room.x * scale))
  height = side_for(@height, size.y + 2 * max(@margin, room.y * scale))
  frame = Frame { x: 0, y: 0, width, height }

  box = bounds else return Fit { frame, transform: Transform.scale(scale), ink: none }
  shift = vec2(width - box.left - box.right, height - box.top - box.bottom) / 2
  transform = Transform { a: scale, d: scale, e: shift.x, f: shift.y }
  Fit { frame, transform, ink: box.moved(shift) }
}

// Returns the room that a viewer's rounding needs, in the drawing's own units, or none if the page
// has enough. `placed` is the drawing on the page, and `survey` is of the drawing by itself.
fn Fit.room_needed(self, placed: [Step], survey: Survey) -> Point? {
  (ink, scale) = (try @ink, @transform.a)
  held = with_slips(ink, placed, survey.extents_at(scale, vec2(@transform.e, @transform.f)))
  if @shows(held) { return none }

  // The hundredth is to spare, since the next transform is rounded differently.
  pixels = vec2(ink.left - held.left, ink.top - held.top)
    .max(vec2(held.right - ink.right, held.bottom - ink.bottom))
  pixels * (1.01 / scale)
}

// A page may be far longer than it's wide, so each axis ignores a slip that's slight beside the
// drawing's length that way. It also ignores one that's slight beside the longer side, but only up
// to a pixel, since more would show. A slip of under a tenth of a pixel never does.
fn with_slips(box: Bounds, steps: [Step], extents: [Extent]) -> Bounds {
  size = box.size()
  least = size.max_abs_component().clamp(size_ignoring(0.1), size_ignoring(1))
  Bounds { left, right, .. } = allow_for_slips(box, steps, extents, max(size.x, least))
  Bounds { top, bottom, .. } = allow_for_slips(box, steps, extents, max(size.y, least))
  Bounds { left, top, right, bottom }
}

fn Fit.shows(self, box: Bounds) -> Bool {
  is_within(box.left, box.right, @frame.width) and is_within(box.top, box.bottom, @frame.height)
}

// This allows for our own rounding: a thousandth of a pixel, or a billionth of a vast side.
fn is_within(start: F64, end: F64, side: F64) -> Bool {
  blur = max(side / 1e9, 0.001)
  -blur <= start and end <= side + blur
}

fn side_for(given: Int?, needed: F64) -> F64 fails Problem {
  claim if succeeds { is_side(result, given) }

  if given is some(side) { return F64(side) }
  if not needed <= largest { fail :too_large }
  max((needed - pixel_blur).ceil(), 1)
}

// Returns the steps in a group of their own.
pub fn under(transform: Transform, steps: [Step]) -> List<Step> {
  [Step.open(Frozen.of(Group { transform }))] + steps + [Step.close]
}

// The rest is for claims.

pub spec fn are_valid(width: Int?, height: Int?, margin: F64) -> Bool {
  is_length(margin) and every given in [width, height] {
    if given is some(side) { 1 <= side <= 1_000_000 }
  }
}

pub spec fn margins_meet(width: Int?, height: Int?, margin: F64) -> Bool {
  any given in [width, height] { given is some(side) and F64(side) <= 2 * margin }
}

// Whether it scales both axes alike, and doesn't turn, skew or mirror them.
pub spec fn Fit.is_even(self) -> Bool {
  Transform { a, b, c, d, .. } = @transform
  a > 0 and a == d and b == 0 and c == 0
}

pub spec fn Fit.has_size(self, width: Int?, height: Int?) -> Bool {
  @frame.x == 0
    and @frame.y == 0
    and is_side(@frame.width, width)
    and is_side(@frame.height, height)
}

pub spec fn is_side(length: F64, given: Int?) -> Bool {
  if given is some(side) { length == F64(side) } else { length >= 1 and length == length.ceil() }
}
