// A style as SVG spells it.

import ./attributes { color, spaced }
import ./definitions { Definition }
import ./fitting { fill_paint, stroke_paint }
import ./numbers { written }
import ./setting { Setting }
import ./steps { Mark }
import ./style { Paint, Stroke }

// The attributes that a shape inherits from its groups, and their values where nothing sets them.
pub table Property | attribute: Str      | initial: Str {
  fill             | "fill"              | "#000000"
  fill_opacity     | "fill-opacity"      | "1"
  stroke           | "stroke"            | "none"
  stroke_opacity   | "stroke-opacity"    | "1"
  width            | "stroke-width"      | "1"
  cap              | "stroke-linecap"    | "butt"
  join             | "stroke-linejoin"   | "miter"
  miter_limit      | "stroke-miterlimit" | "4"
  dashes           | "stroke-dasharray"  | "none"
}

pub const property_count = Property.all.size

pub type Value = plain(Text) | link(Frozen<Definition>)

// A value for each Property, by its position. There's none for one that doesn't matter or isn't
// set.
pub type Look = [Value?; property_count]

pub const blank: Look = [none; property_count]

pub fn look_of(mark: Mark, setting: Setting) -> Look {
  // A property that mattered and had no value would take one from whatever group was around it.
  claim result[Int(Property.fill)] is some(fill)
    and if mark.style.has_fill_ink() {
      mark.style.fill is some(paint)
        and spells(fill, fill_paint(mark, paint, setting))
        and has_number(result, :fill_opacity, mark.style.fill_opacity)
    } else {
      fill == :plain("none")
    }

  claim result[Int(Property.stroke)] is some(ink)
    and if mark.style.has_stroke_ink() {
      mark.style.stroke is some(pen)
        and spells(ink, stroke_paint(mark, pen, setting))
        and has_pen(result, pen)
    } else {
      ink == :plain("none")
    }

  style = mark.style
  var look = blank
  set(edit look, :fill, :plain("none"))
  if style.visible_fill() is some(paint) {
    set(edit look, :fill, paint_value(fill_paint(mark, paint, setting)))
    set(edit look, :fill_opacity, :plain(written(style.fill_opacity)))
  }

  set(edit look, :stroke, :plain("none"))
  if style.visible_stroke() is some(stroke) {
    set(edit look, :stroke, paint_value(stroke_paint(mark, stroke, setting)))
    set_pen(edit look, stroke)
  }

  look
}

fn set_pen(edit look: Look, stroke: Stroke) {
  set(edit look, :stroke_opacity, :plain(written(stroke.opacity)))
  set(edit look, :width, :plain(written(stroke.width)))
  set(edit look, :cap, :plain(stroke.cap.name))
  set(edit look, :join, :plain(stroke.join.name))
  if stroke.join is :miter {
    set(edit look, :miter_limit, :plain(written(stroke.miter_limit)))
  }

  set(
    edit look,
    :dashes,
    :plain(if stroke.dashes.is_empty() { "none" } else { spaced(stroke.dashes) }),
  )
}

fn set(edit look: Look, property: Property, take value: Value) { look[Int(property)] = value }

fn paint_value(paint: Paint) -> Value {
  match paint {
    :color(rgb) => :plain(color(rgb))
    :gradient(gradient) => :link(gradient.definition)
  }
}

pub spec fn spells(value: Value, paint: Paint) -> Bool {
  match paint {
    :color(rgb) => value is :plain(text) and text == color(rgb)
    :gradient(gradient) => value is :link(definition) and definition == gradient.definition
  }
}

pub spec fn has_pen(look: Look, pen: Stroke) -> Bool {
  has_number(look, :stroke_opacity, pen.opacity)
    and has_number(look, :width, pen.width)
    and has_text(look, :cap, pen.cap.name)
    and has_text(look, :join, pen.join.name)
    and (pen.join is not :miter or has_number(look, :miter_limit, pen.miter_limit))
    and if pen.dashes.size == 0 {
      has_text(look, :dashes, "none")
    } else {
      has_text(look, :dashes, spaced(pen.dashes))
    }
}

pub spec fn has_number(look: Look, property: Property, number: F64) -> Bool {
  look[Int(property)] is some(:plain(text)) and text == written(number)
}

pub spec fn has_text(look: Look, property: Property, wanted: [u8]) -> Bool {
  look[Int(property)] is some(:plain(text)) and text.bytes == wanted
}
