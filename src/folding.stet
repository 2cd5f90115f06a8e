// Keeps a document shallow enough to open. Viewers that use libxml2 refuse one that's more than 256
// elements deep, and a spiral that places each drawing inside the next soon is.

import ./steps { Group, Step }
import ./transform { Transform }

// This leaves the rest for groups that clip or fade, which can't be folded.
const kept_levels = 64

// `folded` is what the groups that were left out have done since the last one that was kept, and
// `depth` counts those that were kept.
data Level { folded: Transform = Transform {}, depth: Int = 0 }

spec fn marks(steps: [Step]) -> [Step] { steps.filter(step => step is :mark(_)) }

// Leaves out the deep groups that only transform, and puts their product around each thing in them.
pub fn fold_deep_groups(steps: [Step], limit: Int = kept_levels) -> List<Step> {
  claim identical(marks(result), marks(steps))

  var out = List<Step>(), level = Level {}, outer = List<Level>()
  for index, step in steps {
    invariant identical(marks(out), marks(steps[..index]))

    match step {
      :mark(_) => {
        opened = open_folded(edit out, level.folded)
        out.push(step)
        close(edit out, opened)
      }
      :open(group) => {
        outer.push(level)
        if level.depth >= limit and fold(group.value, level.folded) is some(folded) {
          level.folded = folded
        } else {
          opened = open_folded(edit out, level.folded)
          out.push(step)
          level = Level { depth: level.depth + opened + 1 }
        }
      }
      :close => {
        parent = outer.pop() else panic("a group is opened before it's closed")
        close(edit out, level.depth - parent.depth)
        level = parent
      }
    }
  }

  out
}

// Returns none if no single transform can stand for the group and those around it.
fn fold(group: Group, around: Transform) -> Transform? {
  if group.clip is not none or group.opacity < 1 { return none }
  product = group.transform.then(around)
  if product.is_writable() and not product.is_flat() { product } else { none }
}

// Returns how many groups it opened.
fn open_folded(edit out: List<Step>, folded: Transform) -> Int {
  if folded == Transform {} { return 0 }
  out.push(:open(Frozen.of(Group { transform: folded })))
  1
}

fn close(edit out: List<Step>, count: Int) {
  claim identical(marks(out), marks(old out))

  for _ in 0..count { out.push(:close) }
}
