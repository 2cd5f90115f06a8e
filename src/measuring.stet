// Works out the box that holds all that a drawing paints.

import ./bounds { Bounds, enclose }
import ./numbers { Problem }
import ./steps { Group, Step }
import ./transform { Transform }

// What all the open groups do to a shape, in the coordinates of the whole drawing.
data Scope { transform: Transform = Transform {}, window: Window = :unclipped }

// A box around all that the clips let through.
type Window = unclipped | within(Bounds) | shut

// Returns none if nothing can be seen.
pub fn measure(steps: [Step]) -> Bounds? fails Problem {
  var boxes = List<Bounds>(), scope = Scope {}, outer = List<Scope>()
  for step in steps {
    match step {
      :mark(mark) => if scope.window.cut(mark.bounds(scope.transform)) is some(box) {
        boxes.push(box)
      }
      :open(group) => {
        outer.push(scope)
        scope = scope.inside(group.value)
      }
      :close => scope = outer.pop() else panic("a group is opened before it's closed")
    }
  }

  enclose(boxes)
}

fn Scope.inside(self, group: Group) -> Scope {
  // With this in range too, nothing that's worked out from it can overflow.
  transform = group.transform.then(@transform)
  if not transform.is_writable() { fail Problem.too_large }
  clip = group.clip else return Scope { transform, window: @window }
  opening = @window.cut(clip.bounds(transform)) else return Scope { transform, window: :shut }
  Scope { transform, window: :within(opening) }
}

// Returns the part of a box that shows.
fn Window.cut(self, box: Bounds) -> Bounds? {
  match self {
    :unclipped => box
    :within(opening) => opening.overlap(box)
    :shut => none
  }
}
