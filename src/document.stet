// Writes the document.

import ./bounds { Frame }
import ./steps { Step }
import ./attributes { attribute, numbers, spaced }
import ./look { Look, Property }
import ./nodes { Node, node_of }

// Without this, a document's size would grow with the square of its depth.
const deepest_indent = 12

pub fn write(steps: [Step], frame: Frame) -> Text {
  var out = "<svg{attribute("xmlns", "http://www.w3.org/2000/svg")}"
  out.add(numbers([("width", frame.width), ("height", frame.height)]))
  out.add("{attribute("viewBox", spaced([frame.x, frame.y, frame.width, frame.height]))}>\n")
  write_nodes(edit out, steps.map(step => node_of(step)))
  out + "</svg>\n"
}

fn write_nodes(edit out: Text, nodes: [Node]) {
  // A group that has no attributes does nothing, so its tags are left out.
  var has_tags = List<Bool>(), depth = 1
  for node in nodes {
    match node {
      :shape(markup, look) => write_line(edit out, depth, "<{markup}{look_attributes(look)}/>")
      :open(wrapper, look) => {
        attributes = wrapper.attributes + look_attributes(look)
        has_tags.push(not attributes.is_empty())
        if attributes.is_empty() { continue }
        write_line(edit out, depth, "<g{attributes}>")
        depth += 1
      }
      :close => if has_tags.pop() else panic("a group is opened before it's closed") {
        depth -= 1
        write_line(edit out, depth, "</g>")
      }
    }
  }
}

fn write_line(edit out: Text, depth: Int, line: Str) {
  out.add("{"  ".repeat(min(depth, deepest_indent))}{line}\n")
}

fn look_attributes(look: Look) -> Text {
  var out = ""
  for property in Property.all {
    value = look[Int(property)] else continue
    out.add(attribute(property.attribute, match value {
      :plain(text) => text
    }))
  }

  out
}
