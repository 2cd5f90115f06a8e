// Moves the styles that shapes have in common onto the groups around them.
//
// The first two passes only propose styles for groups. The last gives each shape whatever it
// doesn't then inherit, so a poor proposal can make a document longer, but can't change how it
// looks.

import ./look { Look, Property, Value, blank, property_count }
import ./nodes { Node, Wrapper }

// What the shapes in a group, at any depth, need of one property.
type Need = nothing | once(Value) | shared(Value) | mixed

// A group whose end hasn't been reached, and the position of its `open`.
data Tally { at: Size, needs: [Need; property_count] = [Need.nothing; property_count] }

pub fn lift(take nodes: List<Node>) -> List<Node> {
  var grouped = group_runs(nodes)
  propose(edit grouped)
  drop_inherited(grouped)
}

// Puts a group around everything, and one around each run of neighbors that look the same. Shapes
// that aren't neighbors are never brought together, since that would change what covers what.
fn group_runs(take nodes: List<Node>) -> List<Node> {
  var out: List<Node> = [:open(Wrapper {}, blank)], is_in_run = false
  for index, node in nodes {
    goes_on = index + 1 < nodes.size and look_alike(node, nodes[index + 1])
    if goes_on and not is_in_run { out.push(:open(Wrapper {}, blank)) }
    out.push(node)
    if is_in_run and not goes_on { out.push(:close) }
    is_in_run = goes_on
  }

  out.push(:close)
  out
}

fn look_alike(first: Node, second: Node) -> Bool {
  first is :shape(_, first_look) and second is :shape(_, second_look) and first_look == second_look
}

// Gives each group the values that several of its shapes need, and that none of the others object
// to.
fn propose(edit nodes: List<Node>) {
  var tallies = List<Tally>()
  for index in 0..nodes.size {
    match nodes[index] {
      :shape(_, look) => {
        edit tally = tallies.last() else panic("there's a group around everything")
        for at, value in look {
          if value is some(needed) { tally.needs[at].add(:once(needed)) }
        }
      }
      :open(..) => tallies.push(Tally { at: index })
      :close => {
        tally = tallies.pop() else panic("a group is opened before it's closed")
        if edit tallies.last() is some(outer) {
          for at, need in tally.needs { outer.needs[at].add(need) }
        }

        if edit nodes[tally.at] is :open(_, look) { look = shared_look(tally) }
      }
    }
  }
}

fn Need.add(edit self, more: Need) {
  match (self, more) {
    (_, :nothing) => {}
    (:nothing, _) => self = more
    (:shared(value), :once(other) | :shared(other)) if value == other => {}
    (:once(value), :once(other) | :shared(other)) if value == other => self = :shared(other)
    else => self = :mixed
  }
}

fn shared_look(tally: Tally) -> Look {
  var look = blank
  for at, need in tally.needs {
    if need is :shared(value) { look[at] = value }
  }

  look
}

// Leaves each element only the values that it wouldn't inherit anyway.
fn drop_inherited(take nodes: List<Node>) -> List<Node> {
  var out = List<Node>(), inherited = initial_look(), outer = List<Look>()
  for node in take nodes {
    match take node {
      :shape(markup, look) => out.push(:shape(markup, differences(look, inherited)))
      :open(wrapper, look) => {
        own = differences(look, inherited)
        outer.push(inherited)
        inherited = overridden(inherited, own)
        out.push(:open(wrapper, own))
      }
      :close => {
        inherited = outer.pop() else panic("a group is opened before it's closed")
        out.push(:close)
      }
    }
  }

  out
}

fn initial_look() -> Look {
  var look = blank
  for property in Property.all { look[Int(property)] = :plain(property.initial) }
  look
}

fn differences(take look: Look, inherited: Look) -> Look {
  for at in 0..property_count {
    if look[at] == inherited[at] { look[at] = none }
  }

  look
}

fn overridden(take inherited: Look, own: Look) -> Look {
  for at in 0..property_count {
    if own[at] is not none { inherited[at] = own[at] }
  }

  inherited
}
