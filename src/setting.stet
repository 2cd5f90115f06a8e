// Where a shape ends up in its document, which decides how its gradient has to be written, and
// what a pinned label has to undo.

import ./bounds { Frame }
import ./transform { Transform }

// `transform` is the product of the shape's groups, and `frame` is the document's view box.
pub data Setting { transform: Transform = Transform {}, frame: Frame, nest: Frozen<Nest>? = none }

// The innermost group's own transform, and the groups around that.
pub data Nest { transform: Transform, outer: Frozen<Nest>? }

pub fn Setting.inside(self, transform: Transform) -> Setting {
  nest = Frozen.of(Nest { transform, outer: @nest })
  Setting { ..self, transform: transform.then(@transform), nest }
}

// Returns each group's own transform, outermost first.
pub fn Setting.transforms(self) -> List<Transform> {
  var found = List<Transform>(), rest = @nest
  while rest is some(nest) {
    found.push(nest.transform)
    rest = nest.outer
  }

  found.reversed()
}

// Returns what takes the square from -1 to 1 to the picture, in the shape's own coordinates. The
// picture is taken to be square, since a viewer may show more than the frame.
pub fn Setting.view(self) -> Transform {
  Frame { x, y, width, height } = @frame
  Transform.scale(@frame.longer_side() / 2)
    .then(Transform.translate(x + width / 2, y + height / 2))
    .then(@transform.inverse())
}
