// Works out the box that holds all that a drawing paints.

import ./bounds { Bounds }
import ./transform { Transform }
import ./steps { Step }

// Returns none if nothing can be seen.
pub fn measure(steps: [Step]) -> Bounds? {
  enclose(steps.map(step => match step {
    :mark(mark) => mark.shape.bounds(Transform {})
  }))
}

fn enclose(boxes: [Bounds]) -> Bounds? {
  claim every box in boxes { result is some(all) and all.holds(box) }

  var all = try boxes.first()
  for box in boxes { all = all.union(box) }
  all
}
