// Leaves out what's squashed into a line, by one group or by several between them. It can't be
// seen, and a viewer may scatter its strokes, or refuse the whole document.

import ./painting { Placed, closes_in_order, is_balanced, open_groups, painted, whole_transform }
import ./steps { Group, Step }
import ./transform { Transform }

pub fn drop_flattened(steps: [Step]) -> List<Step> {
  claim identical(painted(result), unflattened(painted(steps)))
  claim if is_balanced(steps) { is_balanced(result) }

  // `whole` is the product of the open groups' transforms, or none once they've flattened.
  var out = List<Step>(), whole: Transform? = Transform {}, outer = List<Transform?>()
  for index, step in steps {
    invariant outer.size == open_groups(steps[..index]).size
    invariant stands_for(whole, open_groups(steps[..index]))
    invariant every depth, each in outer { stands_for(each, open_groups(steps[..index])[..depth]) }
    invariant identical(open_groups(out), until_flattened(open_groups(steps[..index])))
    invariant closes_in_order(out)
    invariant identical(painted(out), unflattened(painted(steps[..index])))

    if step is :open(group) {
      outer.push(whole)
      whole = inside(whole, group.transform)
    }

    if whole is not none { out.push(step) }
    if step is :close {
      whole = outer.pop() else panic("a group is opened before it's closed")
    }
  }

  out
}

fn inside(around: Transform?, transform: Transform) -> Transform? {
  product = transform.then(try around)
  if product.is_nearly_flat() { none } else { product }
}

// The rest says what's left out, for the claims.

pub spec fn unflattened(shapes: [Placed]) -> [Placed] {
  shapes.filter(each => not flatten(each.groups))
}

// Whether the outermost groups, up to any one of them, have a determinant that's within single
// precision of 0.
pub spec fn flatten(groups: [Group]) -> Bool {
  if groups.size == 0 { return false }
  Transform { a, b, c, d, .. } = whole_transform(groups)
  flatten(groups[..groups.size - 1]) or (a * d - b * c).abs() <= (a * d).abs() * 2.5e-7
}

spec fn until_flattened(groups: [Group]) -> [Group] {
  if groups.size > 0 and flatten(groups) {
    until_flattened(groups[..groups.size - 1])
  } else {
    groups
  }
}

spec fn stands_for(whole: Transform?, groups: [Group]) -> Bool {
  if whole is some(product) {
    not flatten(groups) and identical(product, whole_transform(groups))
  } else {
    flatten(groups)
  }
}
