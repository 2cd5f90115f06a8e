// What a list of steps paints. Nothing here runs: it's the meaning that claims are written in.

import ./steps { Group, Mark, Step }
import ./transform { Transform }

// A shape, with the groups around it, outermost first.
pub spec data Placed { mark: Mark, groups: List<Group> }

// All the shapes, in the order that they're painted.
pub spec fn painted(steps: [Step]) -> [Placed] {
  last = steps.last() else return []
  before = steps[..steps.size - 1]
  :mark(mark) = last else return painted(before)
  painted(before) + [Placed { mark: mark.value, groups: open_groups(before) }]
}

// The groups that are still open after these steps.
pub spec fn open_groups(steps: [Step]) -> [Group] {
  last = steps.last() else return []
  before = open_groups(steps[..steps.size - 1])
  match last {
    :mark(_) => before
    :open(group) => before + [group.value]
    :close => before[..max(before.size - 1, 0)]
  }
}

// Whether every `close` has a group to close.
pub spec fn closes_in_order(steps: [Step]) -> Bool {
  last = steps.last() else return true
  before = steps[..steps.size - 1]
  closes_in_order(before) and (last is not :close or open_groups(before).size > 0)
}

pub spec fn is_balanced(steps: [Step]) -> Bool {
  closes_in_order(steps) and open_groups(steps).size == 0
}

// The innermost group's transform applies first.
pub spec fn whole_transform(groups: [Group]) -> Transform {
  last = groups.last() else return Transform {}
  last.transform.then(whole_transform(groups[..groups.size - 1]))
}

// The same shapes, with more groups around them.
pub spec fn wrapped(shapes: [Placed], outer: [Group]) -> [Placed] {
  shapes.map(each => Placed { mark: each.mark, groups: outer + each.groups })
}

pub proof fn placing(steps: [Step], group: Group, inner: [Step]) {
  require is_balanced(steps), is_balanced(inner)

  spec whole = steps + [Step.open(Frozen.of(group))] + inner + [Step.close]

  claim is_balanced(whole)
  claim identical(painted(whole), painted(steps) + wrapped(painted(inner), [group]))

  appending(steps + [Step.open(Frozen.of(group))], inner)
}

proof fn appending(first: [Step], second: [Step]) {
  require closes_in_order(first), closes_in_order(second)

  claim closes_in_order(first + second)
  claim identical(open_groups(first + second), open_groups(first) + open_groups(second))
  claim identical(
    painted(first + second),
    painted(first) + wrapped(painted(second), open_groups(first)),
  )

  if second.size > 0 { appending(first, second[..second.size - 1]) }
}
