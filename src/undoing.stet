// Cancels the scaling, turning, skewing and mirroring of some transforms, but not their shifts.
// Lists of transforms are outermost first here, as SVG writes them.

import ./transform { Transform }

// Returns what to write inside the transforms, so that together they do just what `goal` does.
// None of them may be flat.
pub fn undo(transforms: [Transform], goal: Transform) -> List<Transform> {
  direct = goal.then(product(transforms).inverse())
  viewed = product((transforms + [direct]).map(each => each.in_single_precision()))

  // This share of the goal is too little to see. It allows for each group's own rounding, or every
  // label in a deep drawing would take the long way.
  tolerance = 1e-5 + F64(transforms.size) * F64(F32.epsilon())
  if direct.is_writable() and is_near(viewed, goal, tolerance) { return [direct] }

  // A strong stretch around a turn magnifies a viewer's rounding, until letters lean or smear.
  undo_each(transforms) + [goal]
}

// Returns what to write inside the transforms, so that together they do nothing. It's longer than
// one matrix, but no stretch around them can magnify its rounding.
pub fn undo_each(transforms: [Transform]) -> List<Transform> {
  transforms.reversed().flat_map(each => undo_one(each))
}

// The adjugate has the transform's own numbers, so the two cancel however a viewer rounds them.
// That leaves an even scale, which may take several factors that SVG can hold.
fn undo_one(transform: Transform) -> List<Transform> {
  if transform.without_shift() == Transform {} { return [] }
  viewed = transform.in_single_precision().determinant()
  scale = if viewed != 0 { viewed } else { transform.determinant() }
  count = (scale.abs().log10().abs() / 30).ceil().to_int() else panic("it isn't flat")
  [transform.adjugate().then(Transform.scale(1.0.copysign(scale)))]
    + List.filled(count, Transform.scale(scale.abs().pow(-1 / F64(count))))
}

fn product(transforms: [Transform]) -> Transform {
  var whole = Transform {}
  for each in transforms { whole = each.without_shift().then(whole) }
  whole
}

// This is false if there's a NaN.
fn is_near(found: Transform, goal: Transform, tolerance: F64) -> Bool {
  errors = [found.a - goal.a, found.b - goal.b, found.c - goal.c, found.d - goal.d]
  errors.all(error => error.abs() <= goal.a.hypot(goal.b) * tolerance)
}
