// Works out the box that holds all that a drawing paints.

import vectors { vec2 }
import ./bounds { Bounds, enclose, is_smallest_around }
import ./clipping { Patch, Terms }
import ./folding { fold_deep_groups }
import ./numbers { Problem }
import ./painting { Placed, open_groups, painted, whole_transform }
import ./scaling { Part }
import ./shape { Shape }
import ./slipping { Slip, needs_no_room, slips_of }
import ./steps { Group, Mark, Step }
import ./transform { Transform }

// What all the open groups do to a shape, in the coordinates of the whole drawing.
data Scope {
  transform: Transform = Transform {},
  terms: Terms = Terms {},
  window: Window = :unclipped,
}

// A box around all that the clips let through.
type Window = unclipped | within(Patch) | shut

// `visible` is none if nothing can be seen. `unclipped` has the whole box of each shape and clip,
// in the order of their steps, or none for a shape that its clips hide.
pub data Survey { visible: Bounds?, unclipped: List<Bounds?> }

pub fn measure(steps: [Step]) -> Survey fails Problem {
  claim if succeeds {
    is_smallest_around(result.visible, visible_boxes(painted(steps)))
  }

  claim if fails {
    any end in 0..=steps.size { not whole_transform(open_groups(steps[..end])).is_writable() }
  }

  var boxes = List<Bounds>(), unclipped = List<Bounds?>(), scope = Scope {}, outer = List<Scope>()
  for index, step in steps {
    invariant outer.size == open_groups(steps[..index]).size
    invariant scope.stands_for(open_groups(steps[..index]))
    invariant every depth, each in outer { each.stands_for(open_groups(steps[..index])[..depth]) }
    invariant boxes == visible_boxes(painted(steps[..index]))

    match step {
      :mark(mark) => {
        patch = mark_patch(mark.value, scope.transform, scope.terms)
        shown = scope.window.cut(patch)
        unclipped.push(if shown is none { none } else { patch.box() })
        if shown is some(part) { boxes.push(part.box()) }
      }
      :open(group) => {
        outer.push(scope)
        scope = scope.inside(group.value, edit unclipped)

        // Without this step, the proof needs a long search.
        prove scope.stands_for(open_groups(steps[..index]) + [group.value])
      }
      :close => scope = outer.pop() else panic("a group is opened before it's closed")
    }
  }

  Survey { visible: enclose(boxes), unclipped }
}

// Widens the steps' bounds to hold each shape that shows, wherever a viewer's rounding may put it.
// A slip of under a thousandth of `size` is ignored.
pub fn allow_for_slips(bounds: Bounds, steps: [Step], unclipped: [Bounds?], size: F64) -> Bounds {
  claim result.holds(bounds)
  claim if needs_no_room(fold_deep_groups(steps), size) { identical(result, bounds) }

  // Folding changes which numbers are rounded, but keeps every shape and clip in its order.
  slips = slips_of(fold_deep_groups(steps), size)
  if slips.all(slip => slip == Slip {}) { return bounds }

  // This is the window that the clips leave if they slip too.
  var held = bounds, at = 0, loose = Window.unclipped, outer = List<Window>()
  for step in steps {
    match step {
      :mark(_) => {
        if unclipped[at] is some(box)
            and loose.cut(Patch.exact(slips[at].widen(box))) is some(part) {
          held = held.union(part.box())
        }

        at += 1
      }
      :open(group) => {
        outer.push(loose)
        if group.clip is none { continue }
        box = unclipped[at] else panic("a clip always has its box")
        loose = loose.narrowed(Patch.exact(slips[at].widen(box)))
        at += 1
      }
      :close => loose = outer.pop() else panic("a group is opened before it's closed")
    }
  }

  held
}

// A Survey that holds at any scale. `visible` has a Part for each pinned label that may show, and
// one for all else that does.
pub data Parts { visible: List<Part>, unclipped: List<Part?> }

pub fn parts_of(steps: [Step]) -> Parts fails Problem {
  var visible = List<Part>(), unclipped = List<Part?>(), boxes = List<Bounds>()
  var scope = Scope {}, outer = List<Scope>()
  for step in steps {
    match step {
      :mark(mark) if mark.is_pinned() => {
        point = vec2(scope.transform.e, scope.transform.f)
        var label = Part { box: Bounds.at(point), ink: mark.bounds(Transform {}) }
        if scope.window is :within(window) {
          label.window = window.snapped_to(point, scope.terms).box()
        }

        unclipped.push(if scope.window is :shut { none } else { label })
        if scope.window is not :shut { visible.push(label) }
      }
      :mark(mark) => {
        patch = mark_patch(mark.value, scope.transform, scope.terms)
        shown = scope.window.cut(patch)
        unclipped.push(if shown is none { none } else { Part { box: patch.box() } })
        if shown is some(part) { boxes.push(part.box()) }
      }
      :open(group) => {
        var clips = List<Bounds?>()
        outer.push(scope)
        scope = scope.inside(group.value, edit clips)
        for clip in clips { unclipped.push(clip.map(box => Part { box })) }
      }
      :close => scope = outer.pop() else panic("a group is opened before it's closed")
    }
  }

  if enclose(boxes) is some(box) { visible.push(Part { box }) }
  Parts { visible, unclipped }
}

fn Scope.inside(self, group: Group, edit unclipped: List<Bounds?>) -> Scope {
  // With this in range too, nothing that's worked out from it can overflow.
  transform = group.transform.then(@transform)
  if not transform.is_writable() { fail Problem.too_large }
  terms = @terms.inside(group.transform, @transform)
  clip = group.clip else return Scope { transform, terms, window: @window }
  patch = clip_patch(clip, transform, terms)
  unclipped.push(patch.box())
  Scope { transform, terms, window: @window.narrowed(patch) }
}

fn mark_patch(mark: Mark, groups: Transform, terms: Terms) -> Patch {
  claim result.has_edges_of(mark.bounds(groups))

  // Only a pinned label's point goes by its groups.
  placed = mark.placed(groups)
  own = if mark.is_pinned() { Terms { ..Terms.of(placed), shift: terms.shift } } else { terms }
  Patch.of(mark.bounds(groups), mark.shape, placed, own)
}

fn clip_patch(clip: Shape, groups: Transform, terms: Terms) -> Patch {
  claim result.has_edges_of(clip.bounds(groups))

  Patch.of(clip.bounds(groups), clip, groups, terms)
}

fn Window.narrowed(self, clip: Patch) -> Window { :within(@cut(clip) else return :shut) }

// Returns the part of a box that shows.
fn Window.cut(self, patch: Patch) -> Patch? {
  match self {
    :unclipped => patch
    :within(opening) => opening.overlap(patch)
    :shut => none
  }
}

// The rest says what's measured, one shape at a time, for the claim above.

// The box of each shape and its stroke, through all of its transforms, less what its clips hide.
pub spec fn visible_boxes(shapes: [Placed]) -> [Bounds] {
  last = shapes.last() else return []
  before = visible_boxes(shapes[..shapes.size - 1])
  patch = mark_patch_or_none(last.mark, whole_transform(last.groups), whole_terms(last.groups))
    else return before
  part = through_clips(patch, last.groups) else return before
  if box_or_none(part) is some(box) { before + [box] } else { before }
}

// A clip is transformed by its own group and those around that, but not by those inside it. It's
// cut by the clips around it, and may only touch one of those.
pub spec fn through_clips(patch: Patch, groups: [Group]) -> Patch? {
  last = groups.last() else return patch
  outer = groups[..groups.size - 1]
  clip = last.clip else return through_clips(patch, outer)
  whole = try clip_patch_or_none(clip, whole_transform(groups), whole_terms(groups))
  (try through_clips(whole, outer)).overlap(patch)
}

spec fn whole_terms(groups: [Group]) -> Terms {
  last = groups.last() else return Terms {}
  outer = groups[..groups.size - 1]
  whole_terms(outer).inside(last.transform, whole_transform(outer))
}

// The proof stops at these three, whose geometry is only tested. To a proof they're none if they
// panic, and `measure` then panics too.
fn mark_patch_or_none(mark: Mark, groups: Transform, terms: Terms) -> Patch? {
  mark_patch(mark, groups, terms)
}

fn clip_patch_or_none(clip: Shape, groups: Transform, terms: Terms) -> Patch? {
  clip_patch(clip, groups, terms)
}

fn box_or_none(patch: Patch) -> Bounds? { patch.box() }

spec fn Scope.stands_for(self, groups: [Group]) -> Bool {
  identical(@transform, whole_transform(groups))
    and identical(@terms, whole_terms(groups))
    and every patch: Patch { identical(@window.cut(patch), through_clips(patch, groups)) }
}
