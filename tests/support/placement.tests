// Reads back where a document puts things: a path, or the whole drawing on its page.

import drawing { Bounds, Drawing, Group, Transform }
import ./strict_svg { Element, numbers_in, read_document }
import /test/support/building { under, within }

// Multiplies out an attribute's transforms, as a viewer of either precision does.
pub fn read_transforms(text: Str, take whole: Transform, is_single: Bool) -> Transform {
  for part in text.split(')') {
    given = numbers_in(part).map(number => if is_single { F64(F32(number)) } else { number })
    if given is [e, f] { whole = Transform { e, f }.then(whole) }
    if given is [a, b, c, d, e, f] { whole = Transform { a, b, c, d, e, f }.then(whole) }
  }

  whole
}

// Returns a document's first path, and all that transforms it.
pub fn first_path(elements: [Element], outer: Transform, is_single: Bool) -> (Element, Transform) {
  element = elements[0]
  whole = read_transforms(element.attributes.get("transform") else "", outer, is_single)
  if element.tag == "g" { first_path(element.children, whole, is_single) } else { (element, whole) }
}

// `transform` is the one around the whole drawing, and `ink` is what it makes of the bounds.
pub data Sheet { size: (F64, F64), transform: Transform, ink: Bounds? }

pub fn sheet_of(
  picture: Drawing,
  width: Int? = none,
  height: Int? = none,
  margin: F64 = 0,
) -> Sheet {
  // The fade keeps the drawing's own groups from being taken for the page's.
  faded = within([Group { opacity: 0.5 }], picture)
  document = read_document(faded.svg(margin, width, height))
  [x, y, across, down] = document.view_box else panic("a view box has four numbers")
  expect x == 0 and y == 0
  if width is some(given) { expect across == F64(given) }
  if height is some(given) { expect down == F64(given) }
  expect across == across.round() and down == down.round() and document.body.size <= 1

  transform = outside_fade(document.body)
  expect transform.a == transform.d and transform.a > 0 and transform.b == 0 and transform.c == 0
  Sheet { size: (across, down), transform, ink: under([transform], picture).bounds() }
}

fn outside_fade(elements: [Element], outer: Transform = Transform {}) -> Transform {
  group = elements.first_where(each => not each.attributes.has("opacity")) else return outer
  spelled = group.attributes.get("transform") else ""
  outside_fade(group.children, read_transforms(spelled, outer, false))
}

pub fn Sheet.runs(self, from: (F64, F64), to: (F64, F64)) -> Bool {
  ink = @ink else return false
  [ink.left - from.0, ink.top - from.1, ink.right - to.0, ink.bottom - to.1].all(
    error => error.abs() <= 1e-6
  )
}
