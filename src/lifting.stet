// Moves the styles that shapes have in common onto the groups around them.
//
// The first two passes only propose styles for groups. The last gives each shape whatever it
// doesn't then inherit, so a poor proposal can make a document longer, but can't change how it
// looks.

import ./look { Look, Property, Value, blank, property_count }
import ./nodes { Node, Wrapper }
import ./viewing {
  all_show, differ_only_in_looks, effects, ends_in_order, is_cascade, is_tree, open_looks,
  open_wrappers, seen, shapes,
}

// What the shapes in a group, at any depth, need of one property.
type Need = nothing | once(Value) | shared(Value) | mixed

// A group whose end hasn't been reached, and the position of its `open`.
data Tally { at: Size, needs: [Need; property_count] = [Need.nothing; property_count] }

pub fn lift(take nodes: List<Node>) -> List<Node> {
  // A viewer meets the same shapes in the same order, and each gets every value that it needs.
  claim all_show(seen(result), shapes(old nodes))

  // Each is under the same transforms, clips and fades.
  claim if is_tree(old nodes) { is_tree(result) and effects(result) == effects(old nodes) }

  var grouped = group_runs(nodes)
  propose(edit grouped)
  drop_inherited(grouped)
}

// Puts a group around everything, and one around each run of neighbors that look the same. Shapes
// that aren't neighbors are never brought together, since that would change what covers what.
fn group_runs(take nodes: List<Node>) -> List<Node> {
  claim shapes(result) == shapes(old nodes)
  claim if is_tree(old nodes) { is_tree(result) and effects(result) == effects(old nodes) }

  var out: List<Node> = [:open(Wrapper {}, blank)], is_in_run = false
  for index, node in nodes {
    invariant shapes(out) == shapes(nodes[..index])
    invariant if is_in_run { index < nodes.size and nodes[index] is :shape(..) }
    invariant if ends_in_order(nodes[..index]) {
      open_wrappers(out)
        == [Wrapper {}] + open_wrappers(nodes[..index]) + if is_in_run { [Wrapper {}] } else { [] }
    }

    invariant if ends_in_order(nodes[..index]) { ends_in_order(out) }
    invariant if ends_in_order(nodes[..index]) { effects(out) == effects(nodes[..index]) }

    goes_on = index + 1 < nodes.size and look_alike(node, nodes[index + 1])
    if goes_on and not is_in_run { out.push(:open(Wrapper {}, blank)) }
    out.push(node)
    if is_in_run and not goes_on { out.push(:close) }
    is_in_run = goes_on
  }

  out.push(:close)
  out
}

fn look_alike(first: Node, second: Node) -> Bool {
  first is :shape(_, first_look) and second is :shape(_, second_look) and first_look == second_look
}

// Gives each group the values that several of its shapes need, and that none of the others object
// to.
fn propose(edit nodes: List<Node>) {
  claim shapes(nodes) == shapes(old nodes)
  claim differ_only_in_looks(nodes, old nodes)

  var tallies = List<Tally>()
  for index in 0..nodes.size {
    match nodes[index] {
      :shape(_, look) => {
        edit tally = tallies.last() else panic("there's a group around everything")
        for at, value in look {
          if value is some(needed) { tally.needs[at].add(:once(needed)) }
        }
      }
      :open(..) => tallies.push(Tally { at: index })
      :close => {
        tally = tallies.pop() else panic("a group is opened before it's closed")
        if edit tallies.last() is some(outer) {
          for at, need in tally.needs { outer.needs[at].add(need) }
        }

        if edit nodes[tally.at] is :open(_, look) { look = shared_look(tally) }
      }
    }
  }
}

fn Need.add(edit self, more: Need) {
  match (self, more) {
    (_, :nothing) => {}
    (:nothing, _) => self = more
    (:shared(value), :once(other) | :shared(other)) if value == other => {}
    (:once(value), :once(other) | :shared(other)) if value == other => self = :shared(other)
    else => self = :mixed
  }
}

fn shared_look(tally: Tally) -> Look {
  var look = blank
  for at, need in tally.needs {
    if need is :shared(value) { look[at] = value }
  }

  look
}

// Leaves each element only the values that it wouldn't inherit anyway.
fn drop_inherited(take nodes: List<Node>) -> List<Node> {
  claim all_show(seen(result), shapes(old nodes))
  claim differ_only_in_looks(result, old nodes)

  var out = List<Node>(), inherited = initial_look(), outer = List<Look>()
  for index, node in take nodes {
    invariant outer.size == open_looks(out).size
    invariant is_cascade(inherited, open_looks(out))
    invariant every depth, look in outer { is_cascade(look, open_looks(out)[..depth]) }
    invariant all_show(seen(out), shapes((old nodes)[..index]))

    match take node {
      :shape(markup, look) => out.push(:shape(markup, differences(look, inherited)))
      :open(wrapper, look) => {
        own = differences(look, inherited)
        outer.push(inherited)
        inherited = overridden(inherited, own)
        out.push(:open(wrapper, own))
      }
      :close => {
        inherited = outer.pop() else panic("a group is opened before it's closed")
        out.push(:close)
      }
    }
  }

  out
}

fn initial_look() -> Look {
  claim is_cascade(result, [])

  var look = blank
  for at in 0..property_count { look[at] = :plain(Property.all[at].initial) }
  look
}

fn differences(take look: Look, inherited: Look) -> Look {
  claim every at in 0..property_count {
    result[at] == if (old look)[at] == inherited[at] { none } else { (old look)[at] }
  }

  for at in 0..property_count {
    if look[at] == inherited[at] { look[at] = none }
  }

  look
}

fn overridden(take inherited: Look, own: Look) -> Look {
  claim every at in 0..property_count {
    result[at] == if own[at] is none { (old inherited)[at] } else { own[at] }
  }

  for at in 0..property_count {
    if own[at] is not none { inherited[at] = own[at] }
  }

  inherited
}
