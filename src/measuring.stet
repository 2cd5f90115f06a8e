// Works out the box that holds all that a drawing paints.

import vectors { vec2 }
import ./bounds { Bounds, enclose, is_smallest_around }
import ./folding { fold_deep_groups }
import ./numbers { Problem }
import ./painting { Placed, open_groups, painted, whole_transform }
import ./scaling { Part }
import ./shape { Shape }
import ./slipping { Slip, needs_no_room, slips_of }
import ./steps { Group, Mark, Step }
import ./transform { Transform }

// What all the open groups do to a shape, in the coordinates of the whole drawing.
data Scope { transform: Transform = Transform {}, window: Window = :unclipped }

// A box around all that the clips let through.
type Window = unclipped | within(Bounds) | shut

// `visible` is none if nothing can be seen. `unclipped` has the whole box of each shape and clip,
// in the order of their steps.
pub data Survey { visible: Bounds?, unclipped: List<Bounds> }

pub fn measure(steps: [Step]) -> Survey fails Problem {
  claim if succeeds {
    is_smallest_around(result.visible, visible_boxes(painted(steps)))
  }

  claim if fails {
    any end in 0..=steps.size { not whole_transform(open_groups(steps[..end])).is_writable() }
  }

  var boxes = List<Bounds>(), unclipped = List<Bounds>(), scope = Scope {}, outer = List<Scope>()
  for index, step in steps {
    invariant outer.size == open_groups(steps[..index]).size
    invariant scope.stands_for(open_groups(steps[..index]))
    invariant every depth, each in outer { each.stands_for(open_groups(steps[..index])[..depth]) }
    invariant boxes == visible_boxes(painted(steps[..index]))

    match step {
      :mark(mark) => {
        box = mark.bounds(scope.transform)
        unclipped.push(box)
        if scope.window.cut(box) is some(part) { boxes.push(part) }
      }
      :open(group) => {
        outer.push(scope)
        scope = scope.inside(group.value, edit unclipped)

        // Without this step, the proof needs a long search.
        prove scope.stands_for(open_groups(steps[..index]) + [group.value])
      }
      :close => scope = outer.pop() else panic("a group is opened before it's closed")
    }
  }

  Survey { visible: enclose(boxes), unclipped }
}

// Widens the steps' bounds to hold each shape that shows, wherever a viewer's rounding may put it.
// A slip of under a thousandth of `size` is ignored.
pub fn allow_for_slips(bounds: Bounds, steps: [Step], unclipped: [Bounds], size: F64) -> Bounds {
  claim result.holds(bounds)
  claim if needs_no_room(fold_deep_groups(steps), size) { identical(result, bounds) }

  // Folding changes which numbers are rounded, but keeps every shape and clip in its order.
  slips = slips_of(fold_deep_groups(steps), size)
  if slips.all(slip => slip == Slip {}) { return bounds }

  // `loose` is the window that the clips leave if they slip too.
  var held = bounds, at = 0, window = Window.unclipped, loose = Window.unclipped
  var outer = List<(Window, Window)>()
  for step in steps {
    match step {
      :mark(_) => {
        shows = window.cut(unclipped[at]) is not none
        if shows and loose.cut(slips[at].widen(unclipped[at])) is some(part) {
          held = held.union(part)
        }

        at += 1
      }
      :open(group) => {
        outer.push((window, loose))
        if group.clip is none { continue }
        window = window.narrowed(unclipped[at])
        loose = loose.narrowed(slips[at].widen(unclipped[at]))
        at += 1
      }
      :close => (window, loose) = outer.pop() else panic("a group is opened before it's closed")
    }
  }

  held
}

// A Survey that holds at any scale. `visible` has a Part for each pinned label that may show, and
// one for all else that does.
pub data Parts { visible: List<Part>, unclipped: List<Part> }

pub fn parts_of(steps: [Step]) -> Parts fails Problem {
  var visible = List<Part>(), unclipped = List<Part>(), boxes = List<Bounds>()
  var scope = Scope {}, outer = List<Scope>()
  for step in steps {
    match step {
      :mark(mark) if mark.lettering is some(lettering) and lettering.is_pinned => {
        point = vec2(scope.transform.e, scope.transform.f)
        label = Part { box: Bounds.at(point), ink: mark.bounds(Transform {}) }
        unclipped.push(label)
        match scope.window {
          :unclipped => visible.push(label)
          :within(window) => visible.push(Part { ..label, window })
          :shut => {}
        }
      }
      :mark(mark) => {
        box = mark.bounds(scope.transform)
        unclipped.push(Part { box })
        if scope.window.cut(box) is some(shown) { boxes.push(shown) }
      }
      :open(group) => {
        var clips = List<Bounds>()
        outer.push(scope)
        scope = scope.inside(group.value, edit clips)
        for box in clips { unclipped.push(Part { box }) }
      }
      :close => scope = outer.pop() else panic("a group is opened before it's closed")
    }
  }

  if enclose(boxes) is some(box) { visible.push(Part { box }) }
  Parts { visible, unclipped }
}

fn Scope.inside(self, group: Group, edit unclipped: List<Bounds>) -> Scope {
  // With this in range too, nothing that's worked out from it can overflow.
  transform = group.transform.then(@transform)
  if not transform.is_writable() { fail Problem.too_large }
  clip = group.clip else return Scope { transform, window: @window }
  box = clip.bounds(transform)
  unclipped.push(box)
  Scope { transform, window: @window.narrowed(box) }
}

fn Window.narrowed(self, clip: Bounds) -> Window { :within(@cut(clip) else return :shut) }

// Returns the part of a box that shows.
fn Window.cut(self, box: Bounds) -> Bounds? {
  match self {
    :unclipped => box
    :within(opening) => opening.overlap(box)
    :shut => none
  }
}

// The rest says what's measured, one shape at a time, for the claim above.

// The box of each shape and its stroke, through all of its transforms, less what its clips hide.
pub spec fn visible_boxes(shapes: [Placed]) -> [Bounds] {
  last = shapes.last() else return []
  before = visible_boxes(shapes[..shapes.size - 1])
  box = mark_box(last.mark, whole_transform(last.groups)) else return before
  if through_clips(box, last.groups) is some(part) { before + [part] } else { before }
}

// A clip is transformed by its own group and those around that, but not by those inside it.
pub spec fn through_clips(box: Bounds, groups: [Group]) -> Bounds? {
  last = groups.last() else return box
  part = try through_clips(box, groups[..groups.size - 1])
  clip = last.clip else return part
  part.overlap(try clip_box(clip, whole_transform(groups)))
}

// The proof stops at these two, whose geometry is only tested. To a proof they're none if they
// panic, and `measure` then panics too.
fn mark_box(mark: Mark, transform: Transform) -> Bounds? { mark.bounds(transform) }
fn clip_box(clip: Shape, transform: Transform) -> Bounds? { clip.bounds(transform) }

spec fn Scope.stands_for(self, groups: [Group]) -> Bool {
  identical(@transform, whole_transform(groups))
    and every box: Bounds { @window.cut(box) == through_clips(box, groups) }
}
