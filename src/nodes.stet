// The elements of a document, before they're written out.

import ./shape { Ellipse, Rect, Shape }
import ./steps { Group, Mark, Step }
import ./attributes { attribute, number_attributes, spaced, transform_attribute }
import ./outline { Outline }
import ./definitions { Definition }
import ./look { Look, blank, look_of }
import ./transform { Transform }

// A shape's Text is its tag and its geometry, as in `circle cx="0" cy="0" r="5"`.
pub type Node = shape(Text, Look) | open(Wrapper, Look) | close

// What a <g> has besides its Look.
pub data Wrapper { attributes: Text = "", clip: Frozen<Definition>? = none }

pub fn node_of(step: Step) -> Node {
  match step {
    :mark(mark) => shape_node(mark.value)
    :open(group) => :open(wrapper_of(group.value), blank)
    :close => :close
  }
}

pub fn shape_node(mark: Mark) -> Node {
  :shape(shape_markup(mark.shape, "fill-rule"), look_of(mark))
}

pub fn wrapper_of(group: Group) -> Wrapper {
  // The writer leaves out a group that has neither, so this mustn't make one look idle.
  claim (result.clip is none) == (group.clip is none)
  claim result.attributes.is_empty() == (group.transform == Transform {} and not group.opacity < 1)

  fade = if group.opacity < 1 { number_attributes([("opacity", group.opacity)]) } else { "" }
  clip = group.clip.map(shape => Frozen.of(clip_definition(shape)))
  Wrapper { attributes: transform_attribute("transform", group.transform) + fade, clip }
}

fn clip_definition(shape: Shape) -> Definition {
  Definition {
    tag: "clipPath",
    attributes: "",
    children: ["<{shape_markup(shape, "clip-rule")}/>"],
  }
}

// SVG has one attribute for a fill's rule, and another for a clip's.
fn shape_markup(shape: Shape, rule_attribute: Str) -> Text {
  match shape.form {
    :rect(Rect { x, y, width, height, radius }) => {
      corners = if radius > 0 { number_attributes([("rx", radius)]) } else { "" }
      "rect{number_attributes([("x", x), ("y", y), ("width", width), ("height", height)])}{corners}"
    }
    :ellipse(Ellipse { center, x_radius, y_radius }) if x_radius == y_radius =>
      "circle{number_attributes([("cx", center.x), ("cy", center.y), ("r", x_radius)])}"
    :ellipse(Ellipse { center, x_radius, y_radius }) => "ellipse{number_attributes([("cx", center.x), ("cy", center.y), ("rx", x_radius), ("ry", y_radius)])}"
    :path(outlines, rule) => {
      holes = match rule {
        :nonzero => ""
        :even_odd => attribute(rule_attribute, "evenodd")
      }

      "path{attribute("d", outlines.map(outline => path_data(outline)).join(""))}{holes}"
    }
  }
}

fn path_data(outline: Outline) -> Text {
  var out = "M{spaced([outline.start.x, outline.start.y])}"
  for segment in outline.segments {
    out.add(match segment {
      :line(end) => "L{spaced([end.x, end.y])}"
      :curve(leave, arrive, end) =>
        "C{spaced([leave.x, leave.y, arrive.x, arrive.y, end.x, end.y])}"
    })
  }

  if outline.is_closed { out + "Z" } else { out }
}
