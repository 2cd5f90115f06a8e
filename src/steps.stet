// What a drawing records.

import ./bounds { Bounds }
import ./gradient { Gradient }
import ./lettering { Lettering }
import ./numbers { Problem, check_between, is_fraction }
import ./setting { Setting }
import ./shape { Shape }
import ./stroking { stroke_bounds }
import ./style { Paint, Stroke, Style }
import ./transform { Transform }

// A group is the steps between an `open` and its `close`. A list needs no recursion however deep
// the groups go, and its items are Frozen so that placing a drawing doesn't copy its shapes.
pub type Step = mark(Frozen<Mark>) | open(Frozen<Group>) | close

// A shape, and how it's painted. A label's has `lettering` too.
pub data Mark { shape: Shape, style: Style, lettering: Frozen<Lettering>? = none }

// What's done to some shapes as a whole. Only what's inside `clip` shows. That's in the shapes' own
// coordinates, so it's transformed with them. The opacity, from 0 to 1, fades them after they've
// been painted over each other.
pub data Group { transform: Transform = Transform {}, clip: Shape? = none, opacity: F64 = 1 }

// These three are for claims, which mustn't take the word of the code below for what can be seen.
pub spec fn can_be_seen(shape: Shape, style: Style) -> Bool {
  shape.has_extent() and (style.has_fill_ink() or style.has_stroke_ink())
}

pub spec fn Group.lets_ink_through(self) -> Bool {
  Transform { a, b, c, d, .. } = @transform
  @opacity > 0 and a * d != b * c and if @clip is some(clip) { clip.has_extent() } else { true }
}

pub spec fn Group.is_valid(self) -> Bool { @transform.is_writable() and is_fraction(@opacity) }

pub fn check_group(group: Group) fails Problem {
  if not group.transform.is_writable() { fail :bad_number("transform") }
  check_between("opacity", group.opacity, 0, 1)
}

// Viewers disagree about a transform that flattens everything, and some ignore it. So such a group
// mustn't be written.
pub fn hides_everything(group: Group) -> Bool {
  group.opacity == 0 or group.transform.is_flat() or (group.clip is some(clip) and clip.is_empty())
}

pub fn Mark.check(self) fails Problem { @style.check() }

pub fn Mark.is_visible(self) -> Bool {
  not @shape.is_empty()
    and (@style.visible_fill() is not none or @style.visible_stroke() is not none)
}

// Returns what takes the shape to the document, given the product of its groups.
pub fn Mark.placed(self, groups: Transform) -> Transform {
  // Groups only move a pinned label, and do all that they say to anything else.
  claim if @lettering is some(lettering) and lettering.is_pinned {
    identical(result, Transform { ..lettering.sizing, e: groups.e, f: groups.f })
  } else {
    identical(result, groups)
  }

  if @lettering is some(lettering) { lettering.placed(groups) } else { groups }
}

pub fn Mark.bounds(self, groups: Transform) -> Bounds {
  claim result.holds(@shape.bounds(@placed(groups)))
  claim if @style.has_stroke_ink() and @style.stroke is some(pen) {
    result.holds(stroke_bounds(@shape, pen, @placed(groups)))
  }

  transform = @placed(groups)
  stroke = @style.visible_stroke() else return @shape.bounds(transform)
  stroke_bounds(@shape, stroke, transform)
}

// Returns the paint as the document has to have it, for a viewer to paint it as it was given. A
// stroke gives its width as `pen`.
pub fn Mark.fitted(self, paint: Paint, setting: Setting, pen: F64? = none) -> Paint {
  :gradient(gradient) = paint else return paint
  if gradient.units is :drawing {
    return :gradient(gradient.throughout(setting.view(), @shape.anchor()))
  }

  box = @shape.box
  if box.shorter_side() == 0 { return paint }  // There's nothing to fill.
  if needs_box(box, setting, pen is not none) {
    return :gradient(@boxed(gradient, box, setting, pen))
  }

  if setting.is_sideways() { :gradient(gradient.coarsened(setting.step_for(box))) } else { paint }
}

// A viewer paints nothing with a gradient if it finds that the shape's box has no area. Where it
// might, it's given the box, unless that's a fill that's a sliver and stays one.
fn needs_box(box: Bounds, setting: Setting, is_stroke: Bool) -> Bool {
  if setting.leaves_sideways_hair(box) or (is_stroke and setting.may_flatten(box)) { return true }

  // On a slant, librsvg measures too large a box. That would spoil a sliver that's stretched out,
  // but any other shape has to look the same far from the origin as near it.
  is_slanted = setting.transform.is_slanted()
  may_be_lost = box.is_lost_on_grid() or (box.is_lost_in_single_precision() and not is_slanted)
  if not box.is_sliver() { return may_be_lost }
  if setting.leaves_sliver(box) { may_be_lost and is_stroke } else { may_be_lost or is_slanted }
}

fn Mark.boxed(self, gradient: Gradient, box: Bounds, setting: Setting, pen: F64?) -> Gradient {
  drawable = setting.drawable(box, pen)
  gradient.across(drawable, setting.step_for(drawable), @shape.anchor())
}

// A level or upright line's box really has no area, so there the gradient is fitted to the stroke.
pub fn Mark.stroke_paint(self, stroke: Stroke, setting: Setting) -> Paint {
  :gradient(gradient) = stroke.paint else return stroke.paint
  if @lettering is some(lettering) {
    return :gradient(@shading(gradient, lettering.value, stroke, setting))
  }

  box = @shape.box
  is_level = box.shorter_side() <= stroke.width / 100
    or (box.is_lost_on_grid() and box.is_sliver() and setting.leaves_sliver(box))
  if gradient.units is :drawing or not is_level {
    return @fitted(stroke.paint, setting, stroke.width)
  }

  // Dashes are measured with room to spare, which would move the colors.
  inked = stroke_bounds(@shape, Stroke { ..stroke, dashes: [] }, Transform {})
  :gradient(@boxed(gradient, inked, setting, stroke.width))
}

// A viewer would run a label's gradient across its pen's path, or lay it out on the alphabet's
// grid.
fn Mark.shading(
  self,
  gradient: Gradient,
  lettering: Lettering,
  pen: Stroke,
  setting: Setting,
) -> Gradient {
  if gradient.units is :drawing {
    view = lettering.view_beside(setting)
    return gradient.throughout(view, @shape.anchor(), lettering.from_beside(setting))
  }

  placed = Setting { ..setting, transform: @placed(setting.transform) }
  @boxed(gradient, stroke_bounds(@shape, pen, Transform {}), placed, pen.width)
}
