// Writes the document.

import ./arranging { arrange, depicts }
import ./attributes { attribute, number_attributes, spaced }
import ./bounds { Frame }
import ./definitions { Definition, Definitions, add_definition, has_templates }
import ./look { Look, Property }
import ./nodes { Node }
import ./painting { Placed, is_balanced, painted }
import ./steps { Step }
import ./viewing { is_tree, open_wrappers, shapes }

// Without this, a document's size would grow with the square of its depth.
const deepest_indent = 12

pub fn write(steps: [Step], frame: Frame) -> Text {
  claim if is_balanced(steps) { is_document_of(result, painted(steps), frame) }

  spell(arrange(steps, frame), frame)
}

pub spec fn is_document_of(text: Str, wanted: [Placed], frame: Frame) -> Bool {
  any nodes: List<Node> {
    depicts(nodes, wanted, frame) and text == spell(nodes, frame)
  }
}

fn spell(nodes: [Node], frame: Frame) -> Text {
  definitions = Definitions.new(referenced_by(nodes))

  var out = "<svg{attribute("xmlns", "http://www.w3.org/2000/svg")}"
  out.add(number_attributes([("width", frame.width), ("height", frame.height)]))
  out.add("{attribute("viewBox", spaced([frame.x, frame.y, frame.width, frame.height]))}>\n")
  write_definitions(edit out, definitions)
  write_nodes(edit out, nodes, definitions)
  out + "</svg>\n"
}

spec fn has_links_of(all: Set<Definition>, look: Look) -> Bool {
  every value in look {
    if value is some(:link(definition)) { all.has(definition.value) }
  }
}

spec fn has_references_of(all: Set<Definition>, node: Node) -> Bool {
  match node {
    :shape(_, look) => has_links_of(all, look)
    :open(wrapper, look) => has_links_of(all, look)
      and if wrapper.clip is some(clip) { all.has(clip.value) } else { true }
    :close => true
  }
}

fn referenced_by(nodes: [Node]) -> Set<Definition> {
  claim every node in nodes { has_references_of(result, node) }
  claim has_templates(result)

  var all = Set<Definition>()
  for node in nodes {
    match node {
      :shape(_, look) => add_links(edit all, look)
      :open(wrapper, look) => {
        add_links(edit all, look)
        if wrapper.clip is some(clip) { add_definition(edit all, clip.value) }
      }
      :close => {}
    }
  }

  all
}

fn add_links(edit all: Set<Definition>, look: Look) {
  claim has_links_of(all, look) and every each in old all { all.has(each) }
  claim if has_templates(old all) { has_templates(all) }

  for value in look {
    if value is some(:link(definition)) { add_definition(edit all, definition.value) }
  }
}

fn write_definitions(edit out: Text, definitions: Definitions) {
  proved require has_templates(definitions.all)

  if definitions.all.is_empty() { return }

  // Older viewers don't know a plain `href`.
  has_links = definitions.all.any(each => each.template is not none)
  namespace = if has_links { attribute("xmlns:xlink", "http://www.w3.org/1999/xlink") } else { "" }
  write_line(edit out, 1, "<defs{namespace}>")
  for each in definitions.all {
    start = "<{each.tag}{attribute("id", definitions.id_of(each))}{each.attributes}"
    if each.template is some(template) {
      link = attribute("xlink:href", "#{definitions.id_of(template.value)}")
      write_line(edit out, 2, "{start}{link}/>")
      continue
    }

    write_line(edit out, 2, "{start}>")
    for child in each.children { write_line(edit out, 3, child.markup()) }
    write_line(edit out, 2, "</{each.tag}>")
  }

  write_line(edit out, 1, "</defs>")
}

fn write_nodes(edit out: Text, nodes: [Node], definitions: Definitions) {
  proved require every node in nodes { has_references_of(definitions.all, node) }

  // Every shape is written, in order and with its Look, and every <g> has its </g> after it.
  claim write_shape.calls.size == shapes(nodes).size
  claim before write_shape(_, _, markup, look, _) {
    shapes(nodes).get(write_shape.calls.size) is some(:shape(next, its_look))
      and next == markup
      and its_look == look
  }

  claim before write_group_end { write_group_end.calls.size < write_group_start.calls.size }
  claim if is_tree(nodes) { write_group_end.calls.size == write_group_start.calls.size }

  // A group that has no attributes does nothing, so its tags are left out.
  var has_tags = List<Bool>(), depth = 1
  for index, node in nodes {
    invariant write_shape.calls.size == shapes(nodes[..index]).size
    invariant has_tags.size == open_wrappers(nodes[..index]).size
    invariant has_tags.count_of(true) == write_group_start.calls.size - write_group_end.calls.size

    match node {
      :shape(markup, look) => write_shape(edit out, depth, markup, look, definitions)
      :open(wrapper, look) => {
        clip = match wrapper.clip {
          some(definition) => attribute("clip-path", url(definition.value, definitions))
          none => ""
        }

        attributes = wrapper.attributes + clip + look_attributes(look, definitions)
        has_tags.push(not attributes.is_empty())
        if attributes.is_empty() { continue }
        write_group_start(edit out, depth, attributes)
        depth += 1
      }
      :close => if has_tags.pop() else panic("a group is opened before it's closed") {
        depth -= 1
        write_group_end(edit out, depth)
      }
    }
  }
}

fn write_shape(edit out: Text, depth: Int, markup: Str, look: Look, definitions: Definitions) {
  proved require has_links_of(definitions.all, look)

  write_line(edit out, depth, "<{markup}{look_attributes(look, definitions)}/>")
}

fn write_group_start(edit out: Text, depth: Int, attributes: Str) {
  write_line(edit out, depth, "<g{attributes}>")
}

fn write_group_end(edit out: Text, depth: Int) { write_line(edit out, depth, "</g>") }

fn write_line(edit out: Text, depth: Int, line: Str) {
  out.add("{"  ".repeat(min(depth, deepest_indent))}{line}\n")
}

fn look_attributes(look: Look, definitions: Definitions) -> Text {
  proved require has_links_of(definitions.all, look)

  var out = ""
  for property in Property.all {
    value = look[Int(property)] else continue
    out.add(attribute(property.attribute, match value {
      :plain(text) => text
      :link(definition) => url(definition.value, definitions)
    }))
  }

  out
}

fn url(definition: Definition, definitions: Definitions) -> Text {
  proved require definitions.all.has(definition)

  "url(#{definitions.id_of(definition)})"
}
