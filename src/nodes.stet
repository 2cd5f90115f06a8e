// The elements of a document, before they're written out.

import ./shape { Shape }
import ./steps { Group, Mark, Step }
import ./attributes { attribute, number_attributes, transform_attribute }
import ./definitions { Child, Definition }
import ./look { Look, blank, look_of }
import ./transform { Transform }

// A shape's Text is its tag and its geometry, as in `circle cx="0" cy="0" r="5"`.
pub type Node = shape(Text, Look) | open(Wrapper, Look) | close

// What a <g> has besides its Look.
pub data Wrapper { attributes: Text = "", clip: Frozen<Definition>? = none }

pub fn node_of(step: Step) -> Node {
  match step {
    :mark(mark) => shape_node(mark.value)
    :open(group) => :open(wrapper_of(group.value), blank)
    :close => :close
  }
}

pub fn shape_node(mark: Mark) -> Node {
  :shape(mark.shape.markup.value + rule_attribute(mark.shape, "fill-rule"), look_of(mark))
}

pub fn wrapper_of(group: Group) -> Wrapper {
  // The writer leaves out a group that has neither, so this mustn't make one look idle.
  claim (result.clip is none) == (group.clip is none)
  claim result.attributes.is_empty() == (group.transform == Transform {} and not group.opacity < 1)

  fade = if group.opacity < 1 { number_attributes([("opacity", group.opacity)]) } else { "" }
  clip = group.clip.map(shape => Frozen.of(clip_definition(shape)))
  Wrapper { attributes: transform_attribute("transform", group.transform) + fade, clip }
}

fn clip_definition(shape: Shape) -> Definition {
  child = Child { start: shape.markup, rest: rule_attribute(shape, "clip-rule") }
  Definition { tag: "clipPath", attributes: "", children: [child] }
}

// SVG has one attribute for a fill's rule, and another for a clip's.
fn rule_attribute(shape: Shape, name: Str) -> Text {
  if shape.form is :path(_, :even_odd) { attribute(name, "evenodd") } else { "" }
}
