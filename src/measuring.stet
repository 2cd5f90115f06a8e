// Works out the box that holds all that a drawing paints.

import ./bounds { Bounds, enclose, is_smallest_around }
import ./numbers { Problem }
import ./painting { Placed, open_groups, painted, whole_transform }
import ./shape { Shape }
import ./steps { Group, Mark, Step }
import ./transform { Transform }

// What all the open groups do to a shape, in the coordinates of the whole drawing.
data Scope { transform: Transform = Transform {}, window: Window = :unclipped }

// A box around all that the clips let through.
type Window = unclipped | within(Bounds) | shut

// Returns none if nothing can be seen.
pub fn measure(steps: [Step]) -> Bounds? fails Problem {
  claim if succeeds { is_smallest_around(result, visible_boxes(painted(steps))) }
  claim if fails {
    any end in 0..=steps.size { not whole_transform(open_groups(steps[..end])).is_writable() }
  }

  var boxes = List<Bounds>(), scope = Scope {}, outer = List<Scope>()
  for index, step in steps {
    invariant outer.size == open_groups(steps[..index]).size
    invariant scope.stands_for(open_groups(steps[..index]))
    invariant every depth, each in outer { each.stands_for(open_groups(steps[..index])[..depth]) }
    invariant boxes == visible_boxes(painted(steps[..index]))

    match step {
      :mark(mark) => if scope.window.cut(mark.bounds(scope.transform)) is some(box) {
        boxes.push(box)
      }
      :open(group) => {
        outer.push(scope)
        scope = scope.inside(group.value)
      }
      :close => scope = outer.pop() else panic("a group is opened before it's closed")
    }
  }

  enclose(boxes)
}

fn Scope.inside(self, group: Group) -> Scope {
  // With this in range too, nothing that's worked out from it can overflow.
  transform = group.transform.then(@transform)
  if not transform.is_writable() { fail Problem.too_large }
  clip = group.clip else return Scope { transform, window: @window }
  opening = @window.cut(clip.bounds(transform)) else return Scope { transform, window: :shut }
  Scope { transform, window: :within(opening) }
}

// Returns the part of a box that shows.
fn Window.cut(self, box: Bounds) -> Bounds? {
  match self {
    :unclipped => box
    :within(opening) => opening.overlap(box)
    :shut => none
  }
}

// The rest says what's measured, one shape at a time, for the claim above.

// The box of each shape and its stroke, through all of its transforms, less what its clips hide.
pub spec fn visible_boxes(shapes: [Placed]) -> [Bounds] {
  last = shapes.last() else return []
  before = visible_boxes(shapes[..shapes.size - 1])
  box = mark_box(last.mark, whole_transform(last.groups)) else return before
  if through_clips(box, last.groups) is some(part) { before + [part] } else { before }
}

// A clip is transformed by its own group and those around that, but not by those inside it.
pub spec fn through_clips(box: Bounds, groups: [Group]) -> Bounds? {
  last = groups.last() else return box
  part = try through_clips(box, groups[..groups.size - 1])
  clip = last.clip else return part
  part.overlap(try clip_box(clip, whole_transform(groups)))
}

// The proof stops at these two, whose geometry is only tested. To a proof they're none if they
// panic, and `measure` then panics too.
fn mark_box(mark: Mark, transform: Transform) -> Bounds? { mark.bounds(transform) }
fn clip_box(clip: Shape, transform: Transform) -> Bounds? { clip.bounds(transform) }

spec fn Scope.stands_for(self, groups: [Group]) -> Bool {
  identical(@transform, whole_transform(groups))
    and every box: Bounds { @window.cut(box) == through_clips(box, groups) }
}
