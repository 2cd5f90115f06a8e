// Builds SVG drawings that work out their own frame.

pub module

import ./src/bounds { frame_around, is_smallest_around }
import ./src/numbers { check_length, is_length }
import ./src/outline as outlines
import ./src/shape as shapes
import ./src/transform as transforms
import ./src/style as styles
import ./src/gradient as gradients
import ./src/label as labels { check_label, draws_nothing, group_of, mark_of }
import ./src/layout
import ./src/flattening { drop_flattened, unflattened }
import ./src/folding { fold_deep_groups }
import ./src/slipping { allow_for_slips, needs_no_room }
import ./src/measuring { measure, visible_boxes }
import ./src/steps as recording { Mark, Step, can_be_seen, check_group, hides_everything }
import ./src/painting { Placed, is_balanced, painted, placing, wrapped }
import ./src/page { Page, are_valid, margins_meet, under }
import ./src/document

pub type Align = layout.Align
pub type Anchor = layout.Anchor
pub type Bounds = bounds.Bounds
pub type Cap = styles.Cap
pub type FillRule = shapes.FillRule
pub type Frame = bounds.Frame
pub type Gradient = gradients.Gradient
pub type Group = recording.Group
pub type Join = styles.Join
pub type Label = labels.Label
pub type Outline = outlines.Outline
pub type Paint = styles.Paint
pub type Problem = numbers.Problem
pub type Rgb = styles.Rgb
pub type Shape = shapes.Shape
pub type Stop = gradients.Stop
pub type Stroke = styles.Stroke
pub type Style = styles.Style
pub type Transform = transforms.Transform
pub type Units = gradients.Units

pub type Drawing { steps: List<Step> }
  claim is_balanced(@steps)

pub fn Drawing.new() -> Drawing {
  claim painted(result.steps).size == 0

  Drawing { steps: [] }
}

// Paints a shape over all that's there. One that can't be seen is left out.
pub fn Drawing.add(edit self, take shape: Shape, take style: Style) fails Problem {
  spec given = Mark { shape: old shape, style: old style }

  claim succeeds == given.style.is_valid()
  claim if succeeds and can_be_seen(given.shape, given.style) {
    identical(@steps, old @steps + [Step.mark(Frozen.of(given))])
  } else {
    identical(@steps, old @steps)
  }

  // It's in none of the groups that came before it.
  claim if succeeds and can_be_seen(given.shape, given.style) {
    identical(painted(@steps), painted(old @steps) + [Placed { mark: given, groups: [] }])
  }

  mark = Mark { shape, style }
  mark.check()
  if mark.is_visible() { @steps.push(:mark(Frozen.of(mark))) }
}

// Paints a label over all that's there. One that can't be seen is left out.
pub fn Drawing.label(edit self, label: Label) fails Problem {
  claim succeeds == label.is_valid()
  claim if succeeds and label.has_ink() {
    identical(
      painted(@steps),
      painted(old @steps) + [Placed { mark: mark_of(label), groups: [group_of(label)] }],
    )
  } else {
    identical(@steps, old @steps)
  }

  check_label(label)
  if draws_nothing(label) { return }
  (group, mark) = (group_of(label), Step.mark(Frozen.of(mark_of(label))))
  @steps.extend([:open(Frozen.of(group)), mark, :close])
}

// Paints another drawing over all that's there, as it is now. It can be placed any number of times.
pub fn Drawing.place(edit self, other: Drawing, take group: Group = Group {}) fails Problem {
  claim succeeds == (old group).is_valid()
  claim if succeeds and other.steps.size > 0 and (old group).lets_ink_through() {
    identical(@steps, old @steps + [Step.open(Frozen.of(old group))] + other.steps + [Step.close])
  } else {
    identical(@steps, old @steps)
  }

  claim if succeeds { @paints_over(old self, other, old group) }

  check_group(group)
  if other.steps.is_empty() or hides_everything(group) { return }
  proof placing(@steps, group, other.steps)
  @steps.push(:open(Frozen.of(group)))
  @steps.extend(other.steps)
  @steps.push(:close)
}

// Gives `draw` an empty drawing, and then places that. If `draw` fails, none of it is placed.
pub fn Drawing.group<E>(edit self, take group: Group, draw: fn(edit Drawing) fails E)
    fails Problem | E {
  claim if fails { identical(@steps, old @steps) }
  claim if succeeds {
    last drawn_by returned inner and @paints_over(old self, inner, old group)
  } except [draw]

  claim if drawn_by returned _ { succeeds == (old group).is_valid() } except [draw]

  @place(drawn_by(draw), group)
}

fn drawn_by<E>(draw: fn(edit Drawing) fails E) -> Drawing fails E {
  var inner = Drawing.new()
  draw(edit inner)
  inner
}

// Whether this has the shapes of `under` as they were, and then those of `over`, inside the group.
spec fn Drawing.paints_over(self, under: Drawing, over: Drawing, group: Group) -> Bool {
  added = if group.lets_ink_through() { wrapped(painted(over.steps), [group]) } else { [] }
  identical(painted(@steps), painted(under.steps) + added)
}

// The shapes that are measured and written.
spec fn Drawing.shown(self) -> [Placed] { unflattened(painted(@steps)) }

spec fn Drawing.shown_under(self, transform: Transform) -> [Placed] {
  unflattened(wrapped(@shown(), [Group { transform }]))
}

// Returns the box around all that can be seen, or none if nothing can. It's for laying drawings
// out, so it isn't rounded.
pub fn Drawing.bounds(self) -> Bounds? fails Problem {
  claim if succeeds { is_smallest_around(result, visible_boxes(@shown())) }

  measure(drop_flattened(@steps)).visible
}

// Returns the view box that `svg` writes if it's given no size: the bounds, with `margin` on each
// side, rounded outward. In a drawing that's far smaller than its coordinates, it has room for a
// viewer's rounding too.
pub fn Drawing.frame(self, margin: F64 = 0) -> Frame fails Problem {
  claim if succeeds {
    if @bounds() returns some(visible) { result.holds(visible) }
  }

  claim if succeeds { is_length(margin) and @is_framed_by(result, margin) }
  claim if @bounds() returns some(visible) and visible.reach() <= 1e9 and 0 <= margin <= 1e9 {
    last allow_for_slips returned held
      and if held.reach() <= 1e9 { succeeds and result.fits(visible, held, margin, 0.001) }
  }

  // A drawing that needs no room gets none. That goes by its groups as the document has them.
  claim if @bounds() returns some(visible) and visible.reach() <= 1e9 and 0 <= margin <= 1e9 {
    frame_around(visible, visible, margin) returns snug
      and if needs_no_room(fold_deep_groups(drop_flattened(@steps)), max(snug.width, snug.height)) {
        succeeds and result.fits(visible, visible, margin, 0.001)
      }
  }

  check_length("margin", margin)
  steps = drop_flattened(@steps)
  survey = measure(steps)
  box = survey.visible else Bounds { left: 0, top: 0, right: 0, bottom: 0 }
  snug = frame_around(box, box, margin)
  frame_around(
    box,
    allow_for_slips(box, steps, survey.extents, max(snug.width, snug.height)),
    margin,
  )
}

// Whether all that shows of every shape is in the frame, and at least the margin from its sides.
spec fn Drawing.is_framed_by(self, frame: Frame, margin: F64) -> Bool {
  every box in visible_boxes(@shown()) { frame.holds(box) and frame.clears(box, margin) }
}

// Returns a standalone SVG document, with one pixel to a unit. With a width or a height, it's a
// page of that many pixels instead. The drawing is then scaled evenly to fit inside the margin, and
// is centered.
pub fn Drawing.svg(self, margin: F64 = 0, width: Int? = none, height: Int? = none) -> Text
    fails Problem {
  spec is_sized = width is not none or height is not none

  claim if not is_sized { succeeds == (@frame(margin) succeeds) }
  claim if succeeds and not is_sized {
    @frame(margin) returns frame
      and @is_framed_by(frame, margin)
      and document.is_document_of(result, @shown(), frame)
  }

  // A page is the size that was asked for, and has the drawing in a group that doesn't stretch it.
  claim if succeeds and is_sized {
    last Page.fit returned fit
      and fit.has_size(width, height)
      and fit.is_even()
      and document.is_document_of(result, @shown_under(fit.transform), fit.frame)
  }

  claim if is_sized {
    if not are_valid(width, height, margin) {
      fails :bad_number(_)
    } else if margins_meet(width, height, margin) {
      fails :no_room
    }
  }

  steps = drop_flattened(@steps)
  if width is none and height is none { return document.write(steps, @frame(margin)) }
  fit = Page.new(width, height, margin).fit(steps)
  proof placing([], Group { transform: fit.transform }, steps)
  document.write(drop_flattened(under(fit.transform, steps)), fit.frame)
}
