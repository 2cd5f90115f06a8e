// The elements of a document, before they're written out.

import ./bounds { Frame }
import ./painting { open_groups, whole_transform }
import ./setting { Setting }
import ./shape { Shape }
import ./steps { Group, Mark, Step }
import ./attributes { attribute, number_attributes, transforms_attribute }
import ./definitions { Child, Definition }
import ./look { Look, blank, look_of }
import ./transform { Transform }

// A shape's Text is its tag and its geometry, as in `circle cx="0" cy="0" r="5"`.
pub type Node = shape(Text, Look) | open(Wrapper, Look) | close

// What a <g> has besides its Look.
pub data Wrapper { attributes: Text = "", clip: Frozen<Definition>? = none }

pub fn nodes_of(steps: [Step], frame: Frame) -> List<Node> {
  claim are_nodes_of(result, steps, frame)

  var nodes = List<Node>(), setting = Setting { frame }, outer = List<Setting>()
  for index, step in steps {
    invariant outer.size == open_groups(steps[..index]).size
    invariant identical(setting, setting_in(open_groups(steps[..index]), frame))
    invariant every depth, each in outer {
      identical(each, setting_in(open_groups(steps[..index])[..depth], frame))
    }

    // The prover finds this by itself, but it says what the loop is for.
    invariant are_nodes_of(nodes, steps[..index], frame)

    match step {
      :mark(mark) => nodes.push(shape_node(mark.value, setting))
      :open(group) => {
        outer.push(setting)
        setting = setting.inside(group.transform)
        nodes.push(:open(wrapper_of(group.value), blank))
      }
      :close => {
        setting = outer.pop() else panic("a group is opened before it's closed")
        nodes.push(:close)
      }
    }
  }

  nodes
}

pub spec fn are_nodes_of(nodes: [Node], steps: [Step], frame: Frame) -> Bool {
  nodes.size == steps.size and every index in 0..steps.size {
    match steps[index] {
      :mark(mark) => nodes[index] is :shape(..)
        and nodes[index] == shape_node(mark.value, setting_in(open_groups(steps[..index]), frame))
      :open(group) => nodes[index] is :open(wrapper, _) and wrapper == wrapper_of(group.value)
      :close => nodes[index] is :close
    }
  }
}

pub spec fn setting_in(groups: [Group], frame: Frame) -> Setting {
  claim identical(result.transform, whole_transform(groups)) and identical(result.frame, frame)

  last = groups.last() else return Setting { frame }
  setting_in(groups[..groups.size - 1], frame).inside(last.transform)
}

pub fn shape_node(mark: Mark, setting: Setting) -> Node {
  extras = match mark.lettering {
    some(lettering) => lettering.attributes(setting)
    none => rule_attribute(mark.shape, "fill-rule")
  }

  :shape(mark.shape.markup.value + extras, look_of(mark, setting))
}

pub fn wrapper_of(group: Group) -> Wrapper {
  // The writer leaves out a group that has neither, so this mustn't make one look idle.
  claim (result.clip is none) == (group.clip is none)
  claim result.attributes.is_empty() == (group.transform == Transform {} and not group.opacity < 1)

  fade = if group.opacity < 1 { number_attributes([("opacity", group.opacity)]) } else { "" }
  clip = group.clip.map(shape => Frozen.of(clip_definition(shape)))
  Wrapper { attributes: transforms_attribute("transform", [group.transform]) + fade, clip }
}

fn clip_definition(shape: Shape) -> Definition {
  child = Child { start: shape.markup, rest: rule_attribute(shape, "clip-rule") }
  Definition { tag: "clipPath", attributes: "", children: [child] }
}

// SVG has one attribute for a fill's rule, and another for a clip's.
fn rule_attribute(shape: Shape, name: Str) -> Text {
  if shape.form is :path(_, :even_odd) { attribute(name, "evenodd") } else { "" }
}
