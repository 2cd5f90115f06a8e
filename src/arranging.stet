// Turns a drawing's steps into the elements of its document.

import ./bounds { Frame }
import ./folding { all_fold_to, fold_deep_groups }
import ./lifting { lift }
import ./nodes { Node, Wrapper, are_nodes_of, nodes_of, setting_in, shape_node, wrapper_of }
import ./painting { Placed, closes_in_order, is_balanced, open_groups, painted }
import ./steps { Group, Step }
import ./viewing {
  effects, ends_in_order, is_tree, open_wrappers, seen, shapes, shows, with_effect,
}

pub fn arrange(steps: [Step], frame: Frame) -> List<Node> {
  claim if is_balanced(steps) { depicts(result, painted(steps), frame) }

  folded = fold_deep_groups(steps)
  nodes = nodes_of(folded, frame)
  proof spelling_keeps_groups(folded, nodes, frame)
  lift(nodes)
}

// Whether a viewer of the nodes meets just the shapes that are wanted, in the same order, and each
// with its own style, transforms, clips and fades.
pub spec fn depicts(nodes: [Node], wanted: [Placed], frame: Frame) -> Bool {
  is_tree(nodes) and any folded: List<Step> {
    all_fold_to(wanted, painted(folded)) and shows_each(nodes, painted(folded), frame)
  }
}

pub spec fn shows_each(nodes: [Node], wanted: [Placed], frame: Frame) -> Bool {
  seen(nodes).size == wanted.size
    and effects(nodes).size == wanted.size
    and every index, each in wanted {
      shows(seen(nodes)[index], shape_node(each.mark, setting_in(each.groups, frame)))
        and effects(nodes)[index] == with_effect(wrappers(each.groups))
    }
}

pub spec fn wrappers(groups: [Group]) -> [Wrapper] { groups.map(group => wrapper_of(group)) }

proof fn spelling_keeps_groups(steps: [Step], nodes: [Node], frame: Frame) {
  require are_nodes_of(nodes, steps, frame)

  claim open_wrappers(nodes) == wrappers(open_groups(steps))
  claim ends_in_order(nodes) == closes_in_order(steps)
  claim shapes(nodes).size == painted(steps).size
    and effects(nodes).size == painted(steps).size
    and every index, each in painted(steps) {
      shapes(nodes)[index] == shape_node(each.mark, setting_in(each.groups, frame))
        and effects(nodes)[index] == with_effect(wrappers(each.groups))
    }

  if steps.size > 0 {
    spelling_keeps_groups(steps[..steps.size - 1], nodes[..nodes.size - 1], frame)
  }
}
