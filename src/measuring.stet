// Works out the box that holds all that a drawing paints.

import vectors { vec2 }
import ./bounds { Bounds, enclose, is_smallest_around }
import ./clipping { Patch, Terms, Window }
import ./numbers { Problem }
import ./painting { Placed, open_groups, painted, whole_transform }
import ./scaling { Part }
import ./shape { Shape }
import ./slipping { Extent }
import ./steps { Group, Mark, Step, product_inside }
import ./transform { Point, Transform }

// What all the open groups do to a shape, in the coordinates of the whole drawing.
data Scope {
  transform: Transform = Transform {},
  terms: Terms = Terms {},
  window: Window = :unclipped,
  clip_count: Int = 0,
}

// A pinned label doesn't grow with its drawing. So it's set aside if the scale isn't known yet.
pub type Pins = in_place | set_aside

// `visible` is none if nothing can be seen, and there's an Extent for each shape and clip, in
// order. A label that's set aside has no box in either. If it may show, it's in `pinned`, with the
// index of its Extent.
pub data Survey { visible: Bounds?, extents: List<Extent>, pinned: List<(Int, Part)> }

pub fn measure(steps: [Step], pins: Pins = :in_place) -> Survey fails Problem {
  claim if succeeds and pins is :in_place {
    is_smallest_around(result.visible, visible_boxes(painted(steps)))
  }

  claim if fails {
    any end in 0..=steps.size { not whole_transform(open_groups(steps[..end])).is_writable() }
  }

  var boxes = List<Bounds>(), extents = List<Extent>(), pinned = List<(Int, Part)>()
  var scope = Scope {}, outer = List<Scope>()
  for index, step in steps {
    invariant outer.size == open_groups(steps[..index]).size
    invariant scope.stands_for(open_groups(steps[..index]))
    invariant every depth, each in outer { each.stands_for(open_groups(steps[..index])[..depth]) }
    invariant if pins is :in_place { boxes == visible_boxes(painted(steps[..index])) }

    depth = scope.clip_count
    match step {
      :mark(mark) if pins is :set_aside and mark.is_pinned() => {
        if scope.pinned_part(mark.value) is some(part) { pinned.push((extents.size, part)) }
        extents.push(Extent { box: none, depth })
      }
      :mark(mark) => {
        patch = mark_patch(mark.value, scope.transform, scope.terms)
        shown = scope.window.cut(patch)
        extents.push(Extent { box: if shown is none { none } else { patch.box() }, depth })
        if shown is some(part) { boxes.push(part.box()) }
      }
      :open(group) => {
        outer.push(scope)
        scope = scope.inside(group.value)
        if group.clip is some(clip) {
          patch = clip_patch(clip, scope.transform, scope.terms)
          extents.push(Extent { box: patch.box(), depth, is_clip: true })
          scope = Scope { ..scope, window: scope.window.narrowed(patch), clip_count: depth + 1 }
        }

        // Without this step, the proof needs a long search.
        prove scope.stands_for(open_groups(steps[..index]) + [group.value])
      }
      :close => scope = outer.pop() else panic("a group is opened before it's closed")
    }
  }

  Survey { visible: enclose(boxes), extents, pinned }
}

// This leaves out the group's clip.
fn Scope.inside(self, group: Group) -> Scope fails Problem {
  transform = product_inside(group, @transform)
  Scope { ..self, transform, terms: @terms.inside(group.transform, @transform) }
}

// Returns none if its clips hide it at any scale.
fn Scope.pinned_part(self, label: Mark) -> Part? {
  point = vec2(@transform.e, @transform.f)
  window: Bounds? = match @window {
    :unclipped => none
    :within(opening) => opening.snapped_to(point, @terms).box()
    :shut => return none
  }

  Part { box: Bounds.at(point), ink: label.bounds(Transform {}), window }
}

// Returns a Part for each label that was set aside, and one for all else that shows.
pub fn Survey.parts(self) -> List<Part> {
  var parts = @pinned.map(((_, label)) => label)
  if @visible is some(box) { parts.push(Part { box }) }
  parts
}

// Returns the extents at a scale, with the labels that show there, and then shifted.
pub fn Survey.extents_at(self, scale: F64, shift: Point) -> List<Extent> {
  require scale > 0

  var extents = @extents.map(each => Extent {
    ..each,
    box: each.box.map(box => box.scaled(scale).moved(shift)),
  })

  for (index, label) in @pinned {
    if label.shows_at(scale) { extents[index].box = label.at(scale).moved(shift) }
  }

  extents
}

fn mark_patch(mark: Mark, groups: Transform, terms: Terms) -> Patch {
  claim result.has_edges_of(mark.bounds(groups))

  // Only a pinned label's point goes by its groups.
  placed = mark.placed(groups)
  own = if mark.is_pinned() { Terms { ..Terms.of(placed), shift: terms.shift } } else { terms }
  Patch.of(mark.bounds(groups), mark.shape, placed, own)
}

fn clip_patch(clip: Shape, groups: Transform, terms: Terms) -> Patch {
  claim result.has_edges_of(clip.bounds(groups))

  Patch.of(clip.bounds(groups), clip, groups, terms)
}

// The rest says what's measured, one shape at a time, for the claim above.

// The box of each shape and its stroke, through all of its transforms, less what its clips hide.
pub spec fn visible_boxes(shapes: [Placed]) -> [Bounds] {
  last = shapes.last() else return []
  before = visible_boxes(shapes[..shapes.size - 1])
  patch = mark_patch_or_none(last.mark, whole_transform(last.groups), whole_terms(last.groups))
    else return before
  part = through_clips(patch, last.groups) else return before
  if box_or_none(part) is some(box) { before + [box] } else { before }
}

// A clip is transformed by its own group and those around that, but not by those inside it. It's
// cut by the clips around it, and may only touch one of those.
pub spec fn through_clips(patch: Patch, groups: [Group]) -> Patch? {
  last = groups.last() else return patch
  outer = groups[..groups.size - 1]
  clip = last.clip else return through_clips(patch, outer)
  whole = try clip_patch_or_none(clip, whole_transform(groups), whole_terms(groups))
  (try through_clips(whole, outer)).overlap(patch)
}

spec fn whole_terms(groups: [Group]) -> Terms {
  last = groups.last() else return Terms {}
  outer = groups[..groups.size - 1]
  whole_terms(outer).inside(last.transform, whole_transform(outer))
}

// The proof stops at these three, whose geometry is only tested. To a proof they're none if they
// panic, and `measure` then panics too.
fn mark_patch_or_none(mark: Mark, groups: Transform, terms: Terms) -> Patch? {
  mark_patch(mark, groups, terms)
}

fn clip_patch_or_none(clip: Shape, groups: Transform, terms: Terms) -> Patch? {
  clip_patch(clip, groups, terms)
}

fn box_or_none(patch: Patch) -> Bounds? { patch.box() }

spec fn Scope.stands_for(self, groups: [Group]) -> Bool {
  identical(@transform, whole_transform(groups))
    and identical(@terms, whole_terms(groups))
    and every patch: Patch { identical(@window.cut(patch), through_clips(patch, groups)) }
}
