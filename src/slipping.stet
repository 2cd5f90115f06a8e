// Works out how far a viewer may move a shape, by reading its numbers in single precision. That
// only matters in a drawing that's small beside its own coordinates or shifts, as a plan on a map
// is.

import vectors { vec2 }
import ./bounds { Bounds }
import ./clipping { Patch, Window }
import ./folding { fold_deep_groups }
import ./numbers { viewer_precision }
import ./painting { open_groups }
import ./shape { Shape }
import ./steps { Group, Mark, Step }
import ./transform { Point, Transform }

// A slip is too slight to count beside a size that's over this many times as large.
const slight_ratio = 1000.0

// The whole box of a shape or a clip, or none for a shape that its clips hide. `depth` counts the
// clips around it.
pub data Extent { box: Bounds?, depth: Int, is_clip: Bool = false }

// Widens the steps' bounds to hold each shape that shows, wherever a viewer's rounding may put it.
// `extents` are the steps'. A slip that's slight beside `size` is ignored.
pub fn allow_for_slips(bounds: Bounds, steps: [Step], extents: [Extent], size: F64) -> Bounds {
  claim result.holds(bounds)
  claim if needs_no_room(fold_deep_groups(steps), size) { identical(result, bounds) }

  // Folding changes which numbers are rounded, but keeps every shape and clip in its order.
  slips = slips_of(fold_deep_groups(steps), size)
  if slips.all(slip => slip == Slip {}) { return bounds }

  // `windows` has what the clips leave at each depth, if they slip too.
  var held = bounds, windows: List<Window> = [:unclipped]
  for index, extent in extents {
    slipped = Patch.exact(slips[index].widen(extent.box else continue))
    window = windows[extent.depth]
    if extent.is_clip {
      windows.truncate(extent.depth + 1)
      windows.push(window.narrowed(slipped))
    } else if window.cut(slipped) is some(part) {
      held = held.union(part.box())
    }
  }

  held
}

// Returns the `size` at which any smaller slip than this is ignored.
pub fn size_ignoring(slip: F64) -> F64 { slip * slight_ratio }

// How far each side of a box may move outward.
data Slip { left: F64 = 0, top: F64 = 0, right: F64 = 0, bottom: F64 = 0 }
  where left >= 0 and top >= 0 and right >= 0 and bottom >= 0

fn Slip.widen(self, box: Bounds) -> Bounds {
  Bounds {
    left: box.left - @left,
    top: box.top - @top,
    right: box.right + @right,
    bottom: box.bottom + @bottom,
  }
}

// `exact` is the product of the open groups' transforms, and `viewed` is the product that a viewer
// gets. `shift` has their largest shift, as scaled, along each axis of the drawing. `Terms`, in
// clipping.stet, is the like for our own rounding.
data Lens {
  exact: Transform = Transform {},
  viewed: Transform = Transform {},
  shift: Point = vec2(0, 0),
}

// Returns the Slip of each shape and clip, in order. `frame_size` is the frame's longer side.
fn slips_of(steps: [Step], frame_size: F64) -> List<Slip> {
  claim if needs_no_room(steps, frame_size) {
    every slip in result { slip == Slip {} }
  }

  var slips = List<Slip>(), lens = Lens {}, outer = List<Lens>()
  for index, step in steps {
    invariant outer.size == open_groups(steps[..index]).size
    invariant identical(lens, lens_of(open_groups(steps[..index])))
    invariant every depth, each in outer {
      identical(each, lens_of(open_groups(steps[..index])[..depth]))
    }

    invariant if needs_no_room(steps[..index], frame_size) {
      every slip in slips { slip == Slip {} }
    }

    match step {
      :mark(mark) => slips.push(lens.on(mark.value).slip(mark.shape, frame_size))
      :open(group) => {
        outer.push(lens)
        lens = lens.inside(group.transform)
        if group.clip is some(clip) { slips.push(lens.slip(clip, frame_size)) }
      }
      :close => lens = outer.pop() else panic("a group is opened before it's closed")
    }
  }

  slips
}

fn Lens.inside(self, transform: Transform) -> Lens {
  Transform { a, b, c, d, .. } = @exact
  Lens {
    exact: transform.then(@exact),
    viewed: transform.in_single_precision().then(@viewed),
    shift: @shift
      .max(vec2(a, b).abs() * transform.e.abs())
      .max(vec2(c, d).abs() * transform.f.abs()),
  }
}

// A pinned label slips with its point.
fn Lens.on(self, mark: Mark) -> Lens {
  Lens { ..self, exact: mark.placed(@exact), viewed: mark.placed(@viewed) }
}

fn Lens.slip(self, shape: Shape, frame_size: F64) -> Slip {
  claim if is_steady(shape, self, frame_size) { result == Slip {} }

  Slip {
    left: @slip_toward(vec2(-1, 0), shape, frame_size),
    top: @slip_toward(vec2(0, -1), shape, frame_size),
    right: @slip_toward(vec2(1, 0), shape, frame_size),
    bottom: @slip_toward(vec2(0, 1), shape, frame_size),
  }
}

fn Lens.slip_toward(self, outward: Point, shape: Shape, frame_size: F64) -> F64 {
  claim if is_steady_toward(outward, shape, self, frame_size) { result == 0 }

  // This is how far a unit of the shape's own x, and of its own y, takes it that way.
  gain = vec2(outward.dot(vec2(@exact.a, @exact.b)), outward.dot(vec2(@exact.c, @exact.d)))
  corner = shape.box.corner_toward(gain)
  largest = max(gain.times(shape.largest_at(corner)).max_abs_component(), outward.dot(@shift).abs())

  // The transforms' roundings can add up without limit, so they're followed and not estimated. The
  // view box is rounded too.
  place = outward.dot(@exact.apply(corner))
  drift = outward.dot(@viewed.apply(corner)) - place + place.abs() * F64(F32.epsilon()) / 2
  if drift.is_nan() { return F64.infinity() }  // The viewer's product has overflowed.
  if max(largest / 1e6, drift) < frame_size / slight_ratio { return 0 }

  // Half of the millionth that's allowed is enough, unless many groups drift the same way.
  rounding = largest * viewer_precision
  rounding + max(rounding, drift)
}

// The rest says which drawings need no room, for the claims.

// Whether every shape and clip is steady, in a frame whose longer side is `size`.
pub spec fn needs_no_room(steps: [Step], size: F64) -> Bool {
  last = steps.last() else return true
  needs_no_room(steps[..steps.size - 1], size) and match last {
    :mark(mark) => is_steady(mark.shape, lens_of(open_groups(steps)).on(mark.value), size)
    :open(group) => if group.clip is some(clip) {
      is_steady(clip, lens_of(open_groups(steps)), size)
    } else {
      true
    }
    :close => true
  }
}

spec fn is_steady(shape: Shape, lens: Lens, size: F64) -> Bool {
  is_steady_toward(vec2(-1, 0), shape, lens, size)
    and is_steady_toward(vec2(0, -1), shape, lens, size)
    and is_steady_toward(vec2(1, 0), shape, lens, size)
    and is_steady_toward(vec2(0, 1), shape, lens, size)
}

// A side is steady if two things are each under a thousandth of the frame: a millionth of every
// coordinate and shift that places it, as scaled, and how far a viewer's roundings move it outward.
spec fn is_steady_toward(outward: Point, shape: Shape, lens: Lens, size: F64) -> Bool {
  Lens { exact, viewed, shift } = lens
  gain = vec2(outward.dot(vec2(exact.a, exact.b)), outward.dot(vec2(exact.c, exact.d)))
  corner = shape.box.corner_toward(gain)
  largest = max(gain.times(shape.largest_at(corner)).max_abs_component(), outward.dot(shift).abs())
  place = outward.dot(exact.apply(corner))
  moved = outward.dot(viewed.apply(corner)) - place
  largest / 1e6 < size / 1000 and moved + place.abs() * F64(F32.epsilon()) / 2 < size / 1000
}

spec fn lens_of(groups: [Group]) -> Lens {
  last = groups.last() else return Lens {}
  Lens { exact, viewed, shift } = lens_of(groups[..groups.size - 1])
  Lens {
    exact: last.transform.then(exact),
    viewed: last.transform.in_single_precision().then(viewed),
    shift: shift
      .max(vec2(exact.a, exact.b).abs() * last.transform.e.abs())
      .max(vec2(exact.c, exact.d).abs() * last.transform.f.abs()),
  }
}
