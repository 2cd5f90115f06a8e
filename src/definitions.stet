// The section of a document that holds what shapes refer to.
//
// Until the document is written, a reference holds the definition itself and not an id. So there's
// nothing to renumber, or to clash, when drawings are combined.

import xxh

// An element without its id. Two are equal if they're spelled alike. One that has a `template`
// refers to that for its children.
pub data Definition {
  tag: Text,
  attributes: Text,
  children: List<Child> = [],
  template: Frozen<Definition>? = none,
}

// An empty element, without its brackets. `start` may be a long path, which is shared with its
// Shape.
pub data Child { start: Frozen<Text>, rest: Text = "" }

pub fn Child.markup(self) -> Text { "<{@start.value}{@rest}/>" }

pub spec fn has_templates(all: Set<Definition>) -> Bool {
  every each in all {
    if each.template is some(template) { all.has(template.value) }
  }
}

pub fn add_definition(edit all: Set<Definition>, definition: Definition) {
  claim all.has(definition) and every each in old all { all.has(each) }
  claim if has_templates(old all) { has_templates(all) }

  if definition.template is some(template) { add_definition(edit all, template.value) }
  all.add(definition)
}

pub type Definitions { pub readonly all: Set<Definition>, prefix: Text }

// Ids begin with a hash of all the definitions. Documents that are pasted into one HTML page share
// their ids, and would otherwise find each other's gradients.
pub fn Definitions.new(take all: Set<Definition>) -> Definitions {
  claim identical(result.all, old all)

  var hash = xxh.Xxh32.new()
  for each in all {
    hash.add("<{each.tag}{each.attributes}>")
    for child in each.children { hash.add(child.markup()) }
    if each.template is some(template) {
      hash.add("{all.position(template.value) else panic("a template is added with its user")}")
    }
  }

  Definitions { all, prefix: "d{hash.digest().hex(8)}-" }
}

pub fn Definitions.id_of(self, definition: Definition) -> Text {
  proved require @all.has(definition)

  "{@prefix}{@number_of(definition)}"
}

// No two definitions get the same number, since each number leads back to its own.
fn Definitions.number_of(self, definition: Definition) -> Int {
  proved require @all.has(definition)

  claim 0 <= result < @all.size and @all.key_at(result) == definition

  @all.position(definition) else panic("its callers prove that it's there")
}
