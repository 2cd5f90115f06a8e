// What a drawing records.

import ./bounds { Bounds }
import ./lettering { Lettering }
import ./numbers { Problem, check_between, is_fraction }
import ./shape { Shape }
import ./stroking { stroke_bounds }
import ./style { Style }
import ./transform { Transform }

// A group is the steps between an `open` and its `close`. A list needs no recursion however deep
// the groups go, and its items are Frozen so that placing a drawing doesn't copy its shapes.
pub type Step = mark(Frozen<Mark>) | open(Frozen<Group>) | close

// A shape, and how it's painted. A label's has `lettering` too.
pub data Mark { shape: Shape, style: Style, lettering: Frozen<Lettering>? = none }

// What's done to some shapes as a whole. Only what's inside `clip` shows. That's in the shapes' own
// coordinates, so it's transformed with them. The opacity, from 0 to 1, fades them after they've
// been painted over each other.
pub data Group { transform: Transform = Transform {}, clip: Shape? = none, opacity: F64 = 1 }

// These three are for claims, which mustn't take the word of the code below for what can be seen.
pub spec fn can_be_seen(shape: Shape, style: Style) -> Bool {
  shape.has_extent() and (style.has_fill_ink() or style.has_stroke_ink())
}

pub spec fn Group.lets_ink_through(self) -> Bool {
  Transform { a, b, c, d, .. } = @transform
  @opacity > 0 and a * d != b * c and if @clip is some(clip) { clip.has_extent() } else { true }
}

pub spec fn Group.is_valid(self) -> Bool { @transform.is_writable() and is_fraction(@opacity) }

pub fn check_group(group: Group) fails Problem {
  if not group.transform.is_writable() { fail :bad_number("transform") }
  check_between("opacity", group.opacity, 0, 1)
}

// Returns the product of a group's transform and those around it. With that in range too, nothing
// that's worked out from it can overflow.
pub fn product_inside(group: Group, around: Transform) -> Transform fails Problem {
  product = group.transform.then(around)
  if not product.is_writable() { fail :too_large }
  product
}

// Refuses a transform that SVG can't hold, by itself or with the groups around it.
pub fn check_products(steps: [Step]) fails Problem {
  var product = Transform {}, outer = List<Transform>()
  for step in steps {
    match step {
      :mark(_) => {}
      :open(group) => {
        outer.push(product)
        product = product_inside(group.value, product)
      }
      :close => product = outer.pop() else panic("a group is opened before it's closed")
    }
  }
}

// Viewers disagree about a transform that flattens everything, and some ignore it. So such a group
// mustn't be written.
pub fn hides_everything(group: Group) -> Bool {
  group.opacity == 0 or group.transform.is_flat() or (group.clip is some(clip) and clip.is_empty())
}

pub fn Mark.check(self) fails Problem { @style.check() }

pub fn Mark.is_visible(self) -> Bool {
  not @shape.is_empty()
    and (@style.visible_fill() is not none or @style.visible_stroke() is not none)
}

pub fn Mark.is_pinned(self) -> Bool { @lettering is some(lettering) and lettering.is_pinned }

// Returns what takes the shape to the document, given the product of its groups.
pub fn Mark.placed(self, groups: Transform) -> Transform {
  // Groups only move a pinned label, and do all that they say to anything else.
  claim if @lettering is some(lettering) and lettering.is_pinned {
    identical(result, Transform { ..lettering.sizing, e: groups.e, f: groups.f })
  } else {
    identical(result, groups)
  }

  if @lettering is some(lettering) { lettering.placed(groups) } else { groups }
}

pub fn Mark.bounds(self, groups: Transform) -> Bounds {
  claim result.holds(@shape.bounds(@placed(groups)))
  claim if @style.has_stroke_ink() and @style.stroke is some(pen) {
    result.holds(stroke_bounds(@shape, pen, @placed(groups)))
  }

  transform = @placed(groups)
  stroke = @style.visible_stroke() else return @shape.bounds(transform)
  stroke_bounds(@shape, stroke, transform)
}
