// Works out how far a viewer may move a shape, by reading its numbers in single precision. That
// only matters in a drawing that's small beside its own coordinates or shifts, as a plan on a map
// is.

import vectors { vec2 }
import ./bounds { Bounds }
import ./numbers { viewer_precision }
import ./shape { Shape }
import ./steps { Step }
import ./transform { Point, Transform }

// How far each side of a box may move outward.
pub data Slip { left: F64 = 0, top: F64 = 0, right: F64 = 0, bottom: F64 = 0 }
  where left >= 0 and top >= 0 and right >= 0 and bottom >= 0

pub fn Slip.widen(self, box: Bounds) -> Bounds {
  Bounds {
    left: box.left - @left,
    top: box.top - @top,
    right: box.right + @right,
    bottom: box.bottom + @bottom,
  }
}

// `exact` is the product of the open groups' transforms, and `viewed` is the product that a viewer
// gets. `shift` has their largest shift, as scaled, along each axis of the drawing.
data Lens {
  exact: Transform = Transform {},
  viewed: Transform = Transform {},
  shift: Point = vec2(0, 0),
}

// Returns the Slip of each shape and clip, in order. `frame_size` is the frame's longer side.
pub fn slips_of(steps: [Step], frame_size: F64) -> List<Slip> {
  var slips = List<Slip>(), lens = Lens {}, outer = List<Lens>()
  for step in steps {
    match step {
      :mark(mark) => slips.push(lens.slip(mark.shape, frame_size))
      :open(group) => {
        outer.push(lens)
        lens = lens.inside(group.transform)
        if group.clip is some(clip) { slips.push(lens.slip(clip, frame_size)) }
      }
      :close => lens = outer.pop() else panic("a group is opened before it's closed")
    }
  }

  slips
}

fn Lens.inside(self, transform: Transform) -> Lens {
  Transform { a, b, c, d, .. } = @exact
  Lens {
    exact: transform.then(@exact),
    viewed: transform.in_single_precision().then(@viewed),
    shift: @shift
      .max(vec2(a, b).abs() * transform.e.abs())
      .max(vec2(c, d).abs() * transform.f.abs()),
  }
}

fn Lens.slip(self, shape: Shape, frame_size: F64) -> Slip {
  Slip {
    left: @slip_toward(vec2(-1, 0), shape, frame_size),
    top: @slip_toward(vec2(0, -1), shape, frame_size),
    right: @slip_toward(vec2(1, 0), shape, frame_size),
    bottom: @slip_toward(vec2(0, 1), shape, frame_size),
  }
}

fn Lens.slip_toward(self, outward: Point, shape: Shape, frame_size: F64) -> F64 {
  // This is how far a unit of the shape's own x, and of its own y, takes it that way.
  gain = vec2(outward.dot(vec2(@exact.a, @exact.b)), outward.dot(vec2(@exact.c, @exact.d)))
  corner = shape.box.corner_toward(gain)
  largest = max(gain.times(shape.largest_at(corner)).max_abs_component(), outward.dot(@shift).abs())

  // The transforms' roundings can add up without limit, so they're followed and not estimated. The
  // view box is rounded too.
  place = outward.dot(@exact.apply(corner))
  drift = outward.dot(@viewed.apply(corner)) - place + place.abs() * F64(F32.epsilon()) / 2
  if drift.is_nan() { return F64.infinity() }  // The viewer's product has overflowed.
  if max(largest / 1e6, drift) < frame_size / 1000 { return 0 }

  // Half of the millionth that's allowed is enough, unless many groups drift the same way.
  rounding = largest * viewer_precision
  rounding + max(rounding, drift)
}
