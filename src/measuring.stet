// Works out the box that holds all that a drawing paints.

import ./bounds { Bounds, enclose }
import ./transform { Transform }
import ./steps { Step }

// Returns none if nothing can be seen.
pub fn measure(steps: [Step]) -> Bounds? {
  enclose(steps.map(step => match step {
    :mark(mark) => mark.bounds(Transform {})
  }))
}
