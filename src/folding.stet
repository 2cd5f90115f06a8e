// Keeps a document shallow enough to open. Viewers that use libxml2 refuse one that's more than 256
// elements deep, and a spiral that places each drawing inside the next soon is.

import ./painting { Placed, closes_in_order, is_balanced, open_groups, painted, whole_transform }
import ./shape { Shape }
import ./steps { Group, Step }
import ./transform { Transform }

// This leaves the rest for groups that clip or fade, which can't be folded.
const kept_levels = 64

// `folded` is what the groups that were left out have done since the last one that was kept, and
// `depth` counts those that were kept.
data Level { folded: Transform = Transform {}, depth: Int = 0 }

spec fn marks(steps: [Step]) -> [Step] { steps.filter(step => step is :mark(_)) }

// Leaves out the deep groups that only transform, and puts their product around each shape in them.
// A clip or a fade in them takes that product into its own transform.
pub fn fold_deep_groups(steps: [Step], limit: Int = kept_levels) -> List<Step> {
  claim identical(marks(result), marks(steps))
  claim all_fold_to(painted(steps), painted(result))
  claim if is_balanced(steps) { is_balanced(result) }

  var out = List<Step>(), level = Level {}, outer = List<Level>()
  for index, step in steps {
    invariant identical(marks(out), marks(steps[..index]))
    invariant outer.size == open_groups(steps[..index]).size
    invariant level.stands_for(open_groups(steps[..index]), limit)
    invariant every depth, each in outer {
      each.stands_for(open_groups(steps[..index])[..depth], limit)
    }

    invariant identical(open_groups(out), split(open_groups(steps[..index]), limit).kept)
    invariant closes_in_order(out)
    invariant all_fold_to(painted(steps[..index]), painted(out))

    match step {
      :mark(_) => {
        proof splitting_folds(open_groups(steps[..index]), limit)
        opened = open_folded(edit out, level.folded)
        out.push(step)
        close(edit out, opened)
      }
      :open(group) => {
        outer.push(level)
        if level.depth >= limit and fold(group.value, level.folded) is some(folded) {
          level.folded = folded
        } else if merge(group.value, level.folded) is some(merged) {
          out.push(:open(Frozen.of(merged)))
          level = Level { depth: level.depth + 1 }
        } else {
          opened = open_folded(edit out, level.folded)
          out.push(step)
          level = Level { depth: level.depth + opened + 1 }
        }
      }
      :close => {
        parent = outer.pop() else panic("a group is opened before it's closed")
        close(edit out, level.depth - parent.depth)
        level = parent
      }
    }
  }

  out
}

// Returns none if no single transform can stand for the group and those around it.
fn fold(group: Group, around: Transform) -> Transform? {
  if group.clip is not none or group.opacity < 1 { return none }
  product_of(group, around)
}

// Returns the group with the transforms around it made part of its own, or none if there are none
// or that can't be written.
fn merge(group: Group, around: Transform) -> Group? {
  if around == Transform {} { return none }
  Group { ..group, transform: try product_of(group, around) }
}

fn product_of(group: Group, around: Transform) -> Transform? {
  product = group.transform.then(around)
  if product.is_writable() and not product.is_flat() { product } else { none }
}

// Returns how many groups it opened.
fn open_folded(edit out: List<Step>, folded: Transform) -> Int {
  if folded == Transform {} { return 0 }
  out.push(:open(Frozen.of(Group { transform: folded })))
  1
}

fn close(edit out: List<Step>, count: Int) {
  claim identical(marks(out), marks(old out))
  claim identical(painted(out), painted(old out))
  claim if 0 <= count <= open_groups(old out).size { has_closed(out, old out, count) }

  for done in 0..count {
    invariant if count <= open_groups(old out).size { has_closed(out, old out, done) }

    out.push(:close)
  }
}

// The rest says what folding may do, for the claims above.

pub spec fn all_fold_to(given: [Placed], written: [Placed]) -> Bool {
  given.size == written.size and every index in 0..given.size {
    identical(given[index].mark, written[index].mark)
      and folds_to(given[index].groups, written[index].groups)
  }
}

// Whether they're the same groups, except that a run of them that only transform may be made one,
// or be merged into the group that's just inside it.
pub spec fn folds_to(given: [Group], written: [Group]) -> Bool {
  decreases given.size

  last = given.last() else return written.size == 0
  is_kept = written.size > 0
    and identical(written[written.size - 1], last)
    and folds_to(given[..given.size - 1], written[..written.size - 1])
  is_merged = any start in 0..given.size {
    ends_with_merger(written, given[start..])
      and folds_to(given[..start], written[..written.size - 1])
  }

  is_kept or is_merged or any start in 0..given.size {
    ends_with_product(written, given[start..])
      and folds_to(given[..start], written[..written.size - as_one(given[start..]).size])
  }
}

pub spec fn ends_with_product(written: [Group], run: [Group]) -> Bool {
  start = written.size - as_one(run).size
  only_transform(run) and start >= 0 and identical(written[start..], as_one(run))
}

pub spec fn ends_with_merger(written: [Group], run: [Group]) -> Bool {
  inner = run.last() else return false
  only_transform(run[..run.size - 1])
    and written.size > 0
    and identical(written[written.size - 1], Group { ..inner, transform: whole_transform(run) })
}

pub spec fn only_transform(run: [Group]) -> Bool {
  every group in run { group.clip is none and not group.opacity < 1 }
}

// Transforms that undo each other need no group at all.
pub spec fn as_one(run: [Group]) -> [Group] {
  transform = whole_transform(run)
  if transform == Transform {} { [] } else { [Group { transform }] }
}

pub proof fn no_clip_or_fade_is_lost(given: [Group], written: [Group]) {
  require folds_to(given, written)

  claim identical(clips_and_fades(written), clips_and_fades(given))

  if given.size == 0 { return }
  if written.size > 0 and folds_to(given[..given.size - 1], written[..written.size - 1]) {
    no_clip_or_fade_is_lost(given[..given.size - 1], written[..written.size - 1])
  }

  prove every start in 0..given.size {
    if ends_with_product(written, given[start..])
        and folds_to(given[..start], written[..written.size - as_one(given[start..]).size]) {
      identical(clips_and_fades(written), clips_and_fades(given))
    }
  } by {
    spec end = written.size - as_one(given[start..]).size
    no_clip_or_fade_is_lost(given[..start], written[..end])
    prove clips_and_fades(given[start..]).size == 0
  }

  prove every start in 0..given.size {
    if ends_with_merger(written, given[start..])
        and folds_to(given[..start], written[..written.size - 1]) {
      identical(clips_and_fades(written), clips_and_fades(given))
    }
  } by {
    no_clip_or_fade_is_lost(given[..start], written[..written.size - 1])
    prove clips_and_fades(given[start..given.size - 1]).size == 0
  }
}

pub spec fn clips_and_fades(groups: [Group]) -> [(Shape?, F64)] {
  groups
    .filter(group => group.clip is not none or group.opacity < 1)
    .map(group => (group.clip, group.opacity))
}

// Of some open groups, `run` is the innermost ones, which have been left out so far, and `kept` is
// what was written for the others.
spec data Split { kept: List<Group>, run: List<Group> }

spec fn split(groups: [Group], limit: Int) -> Split {
  last = groups.last() else return Split { kept: [], run: [] }
  Split { kept, run } = split(groups[..groups.size - 1], limit)
  if kept.size >= limit and fold(last, whole_transform(run)) is not none {
    return Split { kept, run: run + [last] }
  }

  if merge(last, whole_transform(run)) is some(merged) {
    return Split { kept: kept + [merged], run: [] }
  }

  Split { kept: kept + as_one(run) + [last], run: [] }
}

spec fn Level.stands_for(self, groups: [Group], limit: Int) -> Bool {
  Split { kept, run } = split(groups, limit)
  @depth == kept.size and identical(@folded, whole_transform(run))
}

spec fn has_closed(after: [Step], before: [Step], count: Int) -> Bool {
  open_groups(after).size == open_groups(before).size - count
    and count >= 0
    and identical(open_groups(after), open_groups(before)[..open_groups(after).size])
    and closes_in_order(after) == closes_in_order(before)
}

proof fn splitting_folds(groups: [Group], limit: Int) {
  spec kept = split(groups, limit).kept
  spec run = split(groups, limit).run
  spec start = groups.size - run.size

  claim start >= 0
    and identical(groups[start..], run)
    and only_transform(run)
    and folds_to(groups[..start], kept)
  claim folds_to(groups, kept + as_one(run))

  if groups.size > 0 { splitting_folds(groups[..groups.size - 1], limit) }
}
