// Writes the document.

import ./bounds { Frame }
import ./steps { Step }
import ./attributes { attribute, numbers, spaced }
import ./look { Look, Property }
import ./nodes { node_of }

pub fn write(steps: [Step], frame: Frame) -> Text {
  var out = "<svg{attribute("xmlns", "http://www.w3.org/2000/svg")}"
  out.add(numbers([("width", frame.width), ("height", frame.height)]))
  out.add("{attribute("viewBox", spaced([frame.x, frame.y, frame.width, frame.height]))}>\n")
  for step in steps {
    match node_of(step) {
      :shape(markup, look) => out.add("  <{markup}{look_attributes(look)}/>\n")
    }
  }

  out + "</svg>\n"
}

fn look_attributes(look: Look) -> Text {
  var out = ""
  for property in Property.all {
    value = look[Int(property)] else continue
    out.add(attribute(property.attribute, match value {
      :plain(text) => text
    }))
  }

  out
}
