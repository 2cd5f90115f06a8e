// How a viewer reads a list of nodes. Nothing here runs: it's for the claims about documents.

import ./look { Look, Property, Value, property_count }
import ./nodes { Node, Wrapper }

// A shape, with the Looks of the groups around it, outermost first, and then its own.
pub spec data Seen { markup: Text, looks: List<Look> }

pub spec fn shapes(nodes: [Node]) -> [Node] { nodes.filter(node => node is :shape(..)) }

pub spec fn seen(nodes: [Node]) -> [Seen] {
  last = nodes.last() else return []
  before = nodes[..nodes.size - 1]
  :shape(markup, look) = last else return seen(before)
  seen(before) + [Seen { markup, looks: open_looks(before) + [look] }]
}

// The Looks of the groups that are still open after these nodes.
pub spec fn open_looks(nodes: [Node]) -> [Look] {
  last = nodes.last() else return []
  before = open_looks(nodes[..nodes.size - 1])
  match last {
    :shape(..) => before
    :open(_, look) => before + [look]
    :close => before[..max(before.size - 1, 0)]
  }
}

// The innermost element that sets a property decides it.
pub spec fn cascade(looks: [Look], at: Int) -> Value? {
  require 0 <= at < property_count

  last = looks.last() else return Value.plain(Property.all[at].initial)
  if last[at] is none { cascade(looks[..looks.size - 1], at) } else { last[at] }
}

pub spec fn is_cascade(look: Look, looks: [Look]) -> Bool {
  every at in 0..property_count { look[at] == cascade(looks, at) }
}

pub spec fn shows(shown: Seen, wanted: Node) -> Bool {
  wanted is :shape(markup, needs)
    and shown.markup == markup
    and every at in 0..property_count { needs[at] is none or cascade(shown.looks, at) == needs[at] }
}

pub spec fn all_show(shown: [Seen], wanted: [Node]) -> Bool {
  shown.size == wanted.size and every index in 0..shown.size { shows(shown[index], wanted[index]) }
}

// The groups that are still open after these nodes.
pub spec fn open_wrappers(nodes: [Node]) -> [Wrapper] {
  last = nodes.last() else return []
  before = open_wrappers(nodes[..nodes.size - 1])
  match last {
    :shape(..) => before
    :open(wrapper, _) => before + [wrapper]
    :close => before[..max(before.size - 1, 0)]
  }
}

// Leaves out the groups that only carry styles.
pub spec fn with_effect(wrappers: [Wrapper]) -> [Wrapper] {
  wrappers.filter(wrapper => wrapper.attributes.size > 0 or wrapper.clip is not none)
}

// For each shape, the groups that transform, clip or fade it, outermost first.
pub spec fn effects(nodes: [Node]) -> [[Wrapper]] {
  last = nodes.last() else return []
  before = nodes[..nodes.size - 1]
  if last is :shape(..) {
    effects(before) + [with_effect(open_wrappers(before))]
  } else {
    effects(before)
  }
}

// Whether every `close` has a group to close.
pub spec fn ends_in_order(nodes: [Node]) -> Bool {
  last = nodes.last() else return true
  before = nodes[..nodes.size - 1]
  ends_in_order(before) and (last is not :close or open_wrappers(before).size > 0)
}

pub spec fn is_tree(nodes: [Node]) -> Bool {
  ends_in_order(nodes) and open_wrappers(nodes).size == 0
}

pub spec fn differ_only_in_looks(first: [Node], second: [Node]) -> Bool {
  first.size == second.size and every index in 0..first.size {
    match first[index] {
      :shape(..) => second[index] is :shape(..)
      :open(wrapper, _) => second[index] is :open(other, _) and other == wrapper
      :close => second[index] is :close
    }
  }
}

pub proof fn looks_change_no_group(first: [Node], second: [Node]) {
  require differ_only_in_looks(first, second)

  about differ_only_in_looks(first, second)

  claim open_wrappers(first) == open_wrappers(second)
  claim effects(first) == effects(second)
  claim ends_in_order(first) == ends_in_order(second)

  if first.size > 0 {
    looks_change_no_group(first[..first.size - 1], second[..second.size - 1])
  }
}
